// Looks for a bin for each of some items. It shuffles them from where they are, which soon finds
// most arrangements that exist. If that fails, it tries the ways to fill each bin in turn.
import ./steps
import ./weights { Puzzle }

// `choices` are the bins that it may go in, best first.
pub data Item { size: Int, choices: List<Size> }

// `found` has a bin for each item.
pub type Answer = found(List<Size>) | impossible | gave_up

// `current` has the bin that each item is in, if any. It's quickest if the largest items come
// first. `effort` is about how many steps it may take. A loop is charged a step for each item that
// it looks at, and steps.stet has the price of everything else.
pub fn arrange(items: [Item], room: [Int], current: [Size?], effort: Int) -> Answer {
  claim if result is :found(bins) {
    bins.size == items.size and every at, bin in bins { items[at].choices.has(bin) }
  }

  var search = Search.new(items, room, effort)
  if search.shuffle(current) or search.fill(0) {
    return :found(search.bins.map(bin => bin else panic("every item has been placed")))
  }

  if search.effort < 0 { :gave_up } else { :impossible }
}

type Search {
  items: [Item],
  room: [Int],
  fits: List<List<Bool>>,  // for each item, whether each bin is a choice that's large enough
  last_bins: List<Size?>,  // for each item, the last of those
  bins: List<Size?>,       // for each item, where it has been put
  effort: Int,             // the steps that are left. It gives up once this is negative.
  dead_ends: Set<(Size, List<Size>)> = Set(),
}

spec fn Search.keeps_choices(self) -> Bool {
  @bins.size == @items.size and @fits.size == @items.size and every at, item in @items {
    (if @bins[at] is some(bin) { item.choices.has(bin) }) and every bin, fits in @fits[at] {
      if fits { item.choices.has(bin) }
    }
  }
}

fn Search.new(items: [Item], room: [Int], effort: Int) -> Search {
  claim identical(result.items, items) and result.keeps_choices()

  fits = items.map(item => {
    List.filled_by(room.size, bin => item.size <= room[bin] and item.choices.has(bin))
  })

  Search {
    items,
    room,
    last_bins: fits.map(row => row.find_last_where(is_fit => is_fit)),
    fits,
    bins: List.filled(items.size, none),
    effort: effort - items.size * room.size,
  }
}

fn Search.waiting(self) -> List<Size> {
  var waiting = List<Size>()
  for at, bin in @bins {
    if bin is none { waiting.push(at) }
  }

  waiting
}

// The most room that could go unused in `bin`, or none if there's plainly too little from there on.
fn Search.spare_room(self, bin: Size, waiting: [Size]) -> Int? {
  var due = List.filled(@room.size, 0)
  for at in waiting { due[try @last_bins[at]] += @items[at].size }

  var spare = 0, least = @room[bin]
  for later in bin..@room.size {
    spare += @room[later] - due[later]
    least = min(least, spare)
  }

  if least >= 0 { least } else { none }
}

// Beyond this, more rounds seldom help.
const shuffling_rounds = 100

// Has each bin in turn keep the heaviest set of its own items and those with no bin. An item gains
// weight while it has none, so in the end it puts out others that may be easier to place. If this
// fails, no item has a bin.
fn Search.shuffle(edit self, current: [Size?]) -> Bool {
  proved require @keeps_choices()
  claim identical(@items, old @items) and @keeps_choices()

  if @effort < 0 or @spare_room(0, @waiting()) is none { return false }
  for at, place in current {
    if place is some(bin) and @fits[at][bin] { @bins[at] = bin }
  }

  sizes = @items.map(item => item.size)
  var heft = copy sizes
  reserve = steps.kept_for_filling(@effort)
  for round in 0..shuffling_rounds {
    for bin in 0..@room.size {
      if @effort <= reserve { break }
      @refill(bin, sizes, heft)
    }

    waiting = @waiting()
    if waiting.is_empty() { return true }
    for at in waiting { heft[at] += sizes[at] }

    // Emptying a bin keeps the same few items from changing places forever.
    for edit place in @bins {
      if place == round % @room.size { place = none }
    }
  }

  @bins = List.filled(@items.size, none)
  false
}

fn Search.refill(edit self, bin: Size, sizes: [Int], heft: [Int]) {
  proved require @keeps_choices()
  claim identical(@items, old @items) and @keeps_choices()

  @effort -= @items.size
  var offered = List<Size>()
  for at, place in @bins {
    invariant every each in offered { @items.get(each)?.choices.has(bin) == true }

    if (place is none or place == bin) and @fits[at][bin] { offered.push(at) }
  }

  if offered.all(at => @bins[at] == bin) { return }
  kept = weights.heaviest(sizes, heft, offered, @room[bin], edit @effort)
  for at in offered {
    @bins[at] = if kept.has(at) { bin } else { none }
  }
}

// One bin's turn. The `optional` items fit in it, but could wait for a later one.
data Turn {
  bin: Size,
  waiting: List<Size>,
  optional: List<Size> = [],
  spare: Int,
  weigh_at: Int?,  // the effort left at which to try weights, unless they've been tried
  is_hopeless: Bool = false,
}

// Fills the bins from this one on. If it fails, the items are where they were.
fn Search.fill(edit self, bin: Size) -> Bool {
  proved require @keeps_choices()
  claim identical(@items, old @items) and @keeps_choices()

  waiting = @waiting()
  if waiting.is_empty() { return true }
  @effort -= steps.for_turn(@items.size, @room.size)
  if @effort < 0 { return false }
  spare = @spare_room(bin, waiting) else return false

  // A success ends the search, so a state that has been seen before has already failed.
  if not @dead_ends.put((bin, waiting)) { return false }

  // Weights are slow to find, so they wait until the search from here has taken about as long.
  weigh_at = @effort - steps.for_weighing(waiting.size + @room.size - bin)
  var turn = Turn { bin, waiting, spare, weigh_at }, left = @room[bin]
  for at in waiting {
    if not @fits[at][bin] { continue }
    if @last_bins[at] == bin {
      @bins[at] = bin
      left -= @items[at].size
    } else {
      turn.optional.push(at)
    }
  }

  if @top_up(edit turn, 0, left) { return true }
  for at in waiting { @bins[at] = none }
  false
}

// Tries each set of the optional items, from that position on, in the room that's `left`.
fn Search.top_up(edit self, edit turn: Turn, from: Size, left: Int) -> Bool {
  proved require @keeps_choices()
  proved require every at in turn.optional { @items.get(at)?.choices.has(turn.bin) == true }
  claim turn.bin == old turn.bin and turn.optional == old turn.optional
  claim identical(@items, old @items) and @keeps_choices()

  @effort -= 1 + turn.optional.size - from
  for position in from..turn.optional.size {
    if @effort < 0 or turn.is_hopeless { return false }
    at = turn.optional[position]
    if @items[at].size > left { continue }

    // Of several items that are alike, only the first few need to be tried.
    if position > from and @can_replace(turn.optional[position - 1], at, turn.bin, 0) { continue }
    @bins[at] = turn.bin
    if @top_up(edit turn, position + 1, left - @items[at].size) { return true }
    @bins[at] = none
  }

  if turn.is_hopeless or left > turn.spare or @could_do_better(turn, left) { return false }
  if @fill(turn.bin + 1) { return true }
  if turn.weigh_at is some(limit) and 0 <= @effort < limit {
    turn.weigh_at = none
    puzzle = @puzzle(turn.bin, turn.waiting)
    turn.is_hopeless = puzzle.is_overfull(edit @effort)
  }

  false
}

// Just these items and the bins from `first` on, both numbered from 0.
fn Search.puzzle(self, first: Size, waiting: [Size]) -> Puzzle {
  var takers = List.filled(@room.size - first, List<Size>())
  for position, at in waiting {
    for bin in first..@room.size {
      if @fits[at][bin] { takers[bin - first].push(position) }
    }
  }

  Puzzle { sizes: waiting.map(at => @items[at].size), room: copy @room[first..], takers }
}

// Whether the bin could also take an item that's left out, or take it in place of an easier one. If
// so, that's tried too, and works whenever this would.
fn Search.could_do_better(edit self, turn: Turn, left: Int) -> Bool {
  claim identical(self, Search { ..old self, effort: @effort })

  @effort -= turn.optional.size
  if turn.optional.any(at => @bins[at] is none and @items[at].size <= left) { return true }
  for position, taken in turn.optional {
    if @bins[taken] is none { continue }
    @effort -= position
    for other in turn.optional[..position] {
      if @bins[other] is none and @can_replace(other, taken, turn.bin, left) { return true }
    }
  }

  false
}

// Whether `item` could have the place of `other` in `bin`, using at most `left` more of its room,
// and `other` could have any place that `item` might get later.
fn Search.can_replace(self, item: Size, other: Size, bin: Size, left: Int) -> Bool {
  if not (0 <= @items[item].size - @items[other].size <= left) { return false }
  for later in bin + 1..@room.size {
    if @fits[item][later] and not @fits[other][later] { return false }
  }

  true
}
