// Fits items into bins, first come, first served. An item that has been placed may be moved to make
// room for a later one, but is never put out. The bins are numbered in order of time.

// `choices` are the bins that it may go in, best first.
pub data Item { size: Int, choices: List<Size> }

// With `no_room`, no arrangement holds the item along with those that were placed before it.
// With `gave_up`, there were too many arrangements to tell.
pub type Outcome = placed(Size) | no_room | gave_up

// How many bins one search may look at. It bounds both time and memory.
const usual_effort = 4_000_000

pub type Packer {
  items: [Item],
  effort: Int,
  free: List<Int>,
  allowed: List<List<Size>>,  // for each item, the choices that `settle` has left it
  outcomes: List<Outcome> = [],
}

// Decides which items get a bin. Nothing that's done afterward changes that.
pub fn Packer.new(capacities: [Int], items: [Item], effort: Int = usual_effort) -> Packer {
  allowed = items.map(item => item.choices)
  var packer = Packer { items, effort, free: copy capacities, allowed }
  for index in 0..items.size {
    packer.outcomes.push(:no_room)
    packer.place(index)
  }

  packer
}

// Moves an item to a bin of the lowest rank for which room can be made. From then on, others can
// only move it to bins of that rank.
pub fn Packer.settle<R: Ordered>(edit self, index: Size, rank: fn(Size) -> R) {
  choices = copy @allowed[index]
  while @outcomes[index] is :placed(current) {
    @allowed[index] = choices.filter(bin => rank(bin) < rank(current))
    @take_out(index)
    @place(index)
    if @outcomes[index] is not :placed(_) {
      @allowed[index] = choices.filter(bin => rank(bin) == rank(current))
      @move(index, current)
      return
    }
  }
}

pub fn Packer.finish(take self) -> List<Outcome> {
  while @improve() {}

  @outcomes
}

fn Packer.place(edit self, index: Size) {
  if @allowed[index].first_where(bin => @free[bin] >= @items[index].size) is some(bin) {
    @move(index, bin)
  } else {
    @make_room(index)
  }
}

fn Packer.take_out(edit self, index: Size) {
  if @outcomes[index] is :placed(from) { @free[from] += @items[index].size }
  @outcomes[index] = :no_room
}

fn Packer.move(edit self, index: Size, bin: Size) {
  @take_out(index)
  @free[bin] -= @items[index].size
  @outcomes[index] = :placed(bin)
}

// Moves items into better bins, where a rearrangement has left room that `settle` didn't claim, as
// when it gave up. Returns whether any moved.
fn Packer.improve(edit self) -> Bool {
  var moved = false
  for index, item in @items {
    :placed(current) = @outcomes[index] else continue
    best = item.choices.first_where(bin => bin == current or @free[bin] >= item.size)
    if best is some(bin) and bin != current {
      @move(index, bin)
      moved = true
    }
  }

  moved
}

// The newcomer and the items whose moving could help it, and all the bins that they may go in.
fn Packer.neighborhood(self, newcomer: Size) -> (List<Size>, List<Size>) {
  var contents = List.filled(@free.size, List<Size>())
  for index, outcome in @outcomes {
    if outcome is :placed(bin) { contents[bin].push(index) }
  }

  var movers: List<Size> = [newcomer], bins = Set<Size>(), done = 0
  while done < movers.size {
    for bin in @allowed[movers[done]] {
      if bins.add(bin) { movers.extend(contents[bin]) }
    }

    done += 1
  }

  // Those that have been narrowed down go first, so that the rest are fitted around them.
  movers.sort_by(index => {
    (@allowed[index].size == @items[index].choices.size, @items[index].last_choice(), index)
  })

  (movers, bins.keys().sorted())
}

fn Item.last_choice(self) -> Size {
  @choices.max() else panic("an item with no choices can't move")
}

fn Packer.make_room(edit self, newcomer: Size) {
  if @allowed[newcomer].is_empty() { return }
  (movers, bins) = @neighborhood(newcomer)

  // The search numbers these bins from 0. Each mover tries the one that it's in first.
  var free = bins.map(bin => @free[bin]), items = List<Item>()
  for index in movers {
    var choices = copy @allowed[index]
    if @outcomes[index] is :placed(current) {
      choices.sort_by(bin => bin != current)
      free[position(bins, current)] += @items[index].size
    }

    items.push(Item { size: @items[index].size, choices: choices.map(bin => position(bins, bin)) })
  }

  var search = Search.new(items, free, @effort)
  if search.place_from(0) {
    for at, index in movers { @move(index, bins[search.chosen[at]]) }
  } else if search.effort < 0 {
    @outcomes[newcomer] = :gave_up
  }
}

fn position(sorted: [Size], bin: Size) -> Size { sorted.partition_point(each => each < bin) }

// A depth-first search for a bin for each item.
type Search {
  items: List<Item>,
  free: List<Int>,
  effort: Int,
  smallest: Int,
  due: List<Int>,  // for each bin, the size of the unplaced items that can go in no later one
  wanted_until: List<Size>,  // for each bin, the position after the last item that may go in it
  chosen: List<Size> = [],
  dead_ends: Set<(Size, List<Int>)> = Set(),
}

fn Search.new(take items: List<Item>, take free: List<Int>, effort: Int) -> Search {
  var due = List.filled(free.size, 0), wanted_until = List.filled(free.size, Size(0))
  var smallest = Int.max_value()
  for at, item in items {
    smallest = min(smallest, item.size)
    due[item.last_choice()] += item.size
    for bin in item.choices { wanted_until[bin] = at + 1 }
  }

  Search { items, free, effort, smallest, due, wanted_until }
}

// The room that the items from `at` on could use, or none if it's plainly too little.
fn Search.usable_room(self, at: Size) -> List<Int>? {
  var usable = List<Int>(), spare = 0
  for bin, free in @free {
    room = if at < @wanted_until[bin] and free >= @smallest { free } else { 0 }
    spare += room - @due[bin]
    if spare < 0 { return none }
    usable.push(room)
  }

  usable
}

fn Search.place_from(edit self, at: Size) -> Bool {
  if at == @items.size { return true }
  @effort -= @free.size
  if @effort < 0 { return false }

  // A success ends the search, so a state that has been seen before has already failed.
  usable = @usable_room(at) else return false
  if not @dead_ends.put((at, usable)) { return false }

  item = copy @items[at]
  @due[item.last_choice()] -= item.size
  for bin in item.choices {
    if @free[bin] < item.size { continue }
    @free[bin] -= item.size
    @chosen.push(bin)
    if @place_from(at + 1) { return true }
    @chosen.truncate(at)
    @free[bin] += item.size
  }

  @due[item.last_choice()] += item.size
  false
}
