// Fits items into bins, first come, first served. An item that has been placed may be moved to make
// room for a later one, but is never put out. The bins are numbered in order of time.
import ./search { Item }
import ./steps

// With `no_room`, no arrangement holds the item along with those that were placed before it.
// With `gave_up`, there were too many arrangements to tell, and `tidy` may yet find it room.
pub type Outcome = placed(Size) | no_room | gave_up

pub type Packer {
  pub readonly items: [Item],
  effort: Int,  // how many steps each search may take
  free: List<Int>,
  allowed: List<List<Size>>,  // for each item, the choices that `settle` has left it
  pub readonly outcomes: List<Outcome> = [],  // for each item that has had its turn
}

pub spec fn Packer.outcome(self, index: Int) -> Outcome { @outcomes.get(index) else :no_room }

// Whether an item is in this bin, or may be moved there to make room for another.
pub spec fn Packer.may_be_in(self, index: Int, bin: Size) -> Bool {
  @outcome(index) == :placed(bin) or (@allowed.get(index) is some(bins) and bins.has(bin))
}

// Whether an item still has a bin if it had one, and otherwise still lacks one for the same reason.
pub spec fn is_same_verdict(was: Outcome, now: Outcome) -> Bool {
  if was is :placed(_) { now is :placed(_) } else { now == was }
}

// Whether every item has kept its verdict, and has moved only where it's allowed, if it isn't
// `newcomer`, which hasn't moved at all.
spec fn Packer.only_made_room(self, was: Packer, newcomer: Int) -> Bool {
  identical(@items, was.items)
    and @allowed == was.allowed
    and @outcomes.size == was.outcomes.size
    and every index, outcome in @outcomes {
      is_same_verdict(was.outcomes[index], outcome)
        and (index != newcomer or outcome == was.outcomes[index])
        and if outcome is :placed(bin) { was.may_be_in(index, bin) }
    }
}

// Decides which items get a bin. Nothing that's done afterward takes one away.
pub fn Packer.new(capacities: [Int], items: [Item], effort: Int? = none) -> Packer {
  claim identical(result.items, items)
  claim every index, item in items {
    every bin: Size {
      if result.may_be_in(index, bin) { item.choices.has(bin) }
    }
  }

  var packer = Packer.empty(capacities, items, effort)
  for index in 0..items.size { packer.admit(index) }

  packer
}

// What `Packer.new` would decide for the first `count` items. It stops short of the first that it
// would give up on, so that at most one search takes all of its effort.
pub fn sure_verdicts(capacities: [Int], items: [Item], count: Size, effort: Int?) -> List<Outcome> {
  var packer = Packer.empty(capacities, items, effort)
  for index in 0..count {
    packer.admit(index)
    if packer.outcomes[index] is :gave_up { return copy packer.outcomes[..index] }
  }

  packer.outcomes
}

fn Packer.empty(capacities: [Int], items: [Item], effort: Int?) -> Packer {
  Packer {
    items,
    effort: effort else steps.allowed(items.size),
    free: copy capacities,
    allowed: items.map(item => item.choices),
  }
}

fn Packer.admit(edit self, index: Size) {
  item = @items[index]
  outcome: Outcome = if @had_no_room_for_less(item) { :no_room } else { @make_room(index) }
  if outcome is :placed(bin) { @free[bin] -= item.size }
  @outcomes.push(outcome)
}

// Whether an item that's no larger, and has all of this one's choices, has been left out already.
fn Packer.had_no_room_for_less(self, item: Item) -> Bool {
  for index, outcome in @outcomes {
    other = @items[index]
    if outcome is :no_room
        and other.size <= item.size
        and item.choices.all(bin => other.choices.has(bin)) {
      return true
    }
  }

  false
}

// Moves an item to a bin of the lowest rank for which room can be made. From then on, others can
// only move it to bins of that rank. Returns false if the search gave up, now or on placing it.
pub fn Packer.settle<R: Ordered>(edit self, index: Size, rank: fn(Size) -> R) -> Bool {
  claim identical(@items, old @items)

  // No item gains or loses a bin by this, even if the search gives up.
  claim every item: Size { is_same_verdict((old self).outcome(item), @outcome(item)) }

  // Nor does one go where an earlier call has ruled out.
  claim every item: Size {
    every bin: Size {
      if @may_be_in(item, bin) { (old self).may_be_in(item, bin) }
    }
  }

  // This one is no worse off, and is now held to its rank.
  claim if (old self).outcome(index) is :placed(was) and @outcome(index) is :placed(now) {
    rank(now) <= rank(was) and every bin: Size {
      if @may_be_in(index, bin) { rank(bin) == rank(now) }
    }
  }

  choices = copy @allowed[index]
  while @outcomes[index] is :placed(current) {
    invariant identical(@items, old @items)
    invariant every item: Size { is_same_verdict((old self).outcome(item), @outcome(item)) }
    invariant every item: Size {
      every bin: Size {
        if @may_be_in(item, bin) { (old self).may_be_in(item, bin) }
      }
    }

    invariant if (old self).outcome(index) is :placed(was) and @outcome(index) is :placed(now) {
      rank(now) <= rank(was)
    }

    @allowed[index] = choices.filter(bin => rank(bin) < rank(current))
    verdict = @make_room(index)
    :placed(better) = verdict else {
      @allowed[index] = choices.filter(bin => rank(bin) == rank(current))
      return verdict is :no_room
    }

    @move(index, better)
  }

  @outcomes[index] is :no_room
}

// Whether a settled item could certainly do no better, even if `others` were free to move again.
pub fn Packer.is_best_despite<R: Ordered>(
  self,
  index: Size,
  others: [Size],
  rank: fn(Size) -> R,
) -> Bool {
  if others.is_empty() { return true }
  var trial = copy self
  for each in others + [index] { trial.allowed[each] = @items[each].choices }
  trial.settle(index, rank) and trial.outcomes[index] == @outcomes[index]
}

// Whether an item has the same verdict, or has been given a bin after the search gave up on it.
pub spec fn is_same_or_rescued(was: Outcome, now: Outcome) -> Bool {
  is_same_verdict(was, now) or (was is :gave_up and now is :placed(_))
}

// Whether an item has lost nothing, and if it has moved, it's to a bin that it likes better.
pub spec fn is_no_worse(item: Item, was: Outcome, now: Outcome) -> Bool {
  :placed(from) = was else return is_same_or_rescued(was, now)
  :placed(to) = now else return false
  to == from or (item.choices.find(to) is some(at) and not item.choices[..at].has(from))
}

// Hands out the room that rearranging has left, to items whose search for a bin, or for a better
// one, gave up. This and `trade` come last, and aren't bound by `settle`.
pub fn Packer.tidy(edit self) {
  claim identical(@items, old @items)
  claim every index, item in @items {
    is_no_worse(item, (old self).outcome(index), @outcome(index))
  }

  var has_moved = true
  while has_moved {
    has_moved = false
    for index, item in @items {
      current = @outcomes[index]
      if current is :no_room { continue }
      best = item.choices.first_where(bin => current == :placed(bin) or @free[bin] >= item.size)
      if best is some(bin) and current != :placed(bin) {
        @move(index, bin)
        has_moved = true
      }
    }
  }
}

// An item that's in bin `from` before a trade, and has to be on `day` after it.
data Mover { index: Size, from: Size, day: Int }

pub spec fn Packer.is_choice(self, index: Int, bin: Size) -> Bool {
  @items.get(index) is some(item) and item.choices.has(bin)
}

// Whether each item has kept its verdict and its choices, and all but these two their days.
pub spec fn Packer.only_traded(self, was: Packer, first: Size, second: Size, days: [Int]) -> Bool {
  identical(@items, was.items) and every index: Size {
    is_same_verdict(was.outcome(index), @outcome(index))
      and if was.outcome(index) is :placed(from) and @outcome(index) is :placed(to) {
        (to == from or @is_choice(index, to))
          and (index == first or index == second or days.get(to) == days.get(from))
      }
  }
}

// Moves each of two items to the other's day, if there's room. Any other item keeps its day, though
// it may take another of that day's bins. `days` has each bin's. Returns whether they traded.
pub fn Packer.trade(edit self, first: Size, second: Size, days: [Int]) -> Bool {
  claim @only_traded(old self, first, second, days)
  claim result or identical(self, old self)

  :placed(one) = @outcomes[first] else return false
  :placed(other) = @outcomes[second] else return false

  // The others go first, each to the bin that it's in, so a plain swap needs no search at all.
  var movers = List<Mover>()
  for index, outcome in @outcomes {
    invariant every mover in movers {
      @outcome(mover.index) == :placed(mover.from) and days.get(mover.from) == mover.day
    }

    :placed(from) = outcome else continue
    if index != first
        and index != second
        and (days[from] == days[one] or days[from] == days[other]) {
      movers.push(Mover { index, from, day: days[from] })
    }
  }

  movers.push(Mover { index: first, from: one, day: days[other] })
  movers.push(Mover { index: second, from: other, day: days[one] })

  var room = copy @free
  for mover in movers { room[mover.from] += @items[mover.index].size }
  items = movers.map(mover => {
    item = @items[mover.index]
    choices = item.choices.filter(bin => days.get(bin) == mover.day)
    Item { size: item.size, choices: choices.sorted_by(bin => bin != mover.from) }
  })

  trial = Packer(room, items)
  if trial.outcomes.any(outcome => outcome is not :placed(_)) { return false }
  prove every at, mover in movers {
    if trial.outcome(at) is :placed(bin) {
      trial.may_be_in(at, bin) and @is_choice(mover.index, bin) and days.get(bin) == mover.day
    }
  }

  for at, mover in movers {
    if trial.outcomes[at] is :placed(bin) { @move(mover.index, bin) }
  }

  true
}

fn Packer.move(edit self, index: Size, bin: Size) {
  if @outcomes[index] is :placed(from) { @free[from] += @items[index].size }
  @free[bin] -= @items[index].size
  @outcomes[index] = :placed(bin)
}

// The newcomer and the items whose moving could help it, and all the bins that they may go in.
fn Packer.neighborhood(self, newcomer: Size) -> (List<Size>, List<Size>) {
  claim every index in result.0 {
    (index == newcomer or @outcome(index) is :placed(_))
      and index < @allowed.size
      and every bin in @allowed[index] { result.1.has(bin) }
  }

  claim result.1.is_sorted()

  var contents = List.filled(@free.size, List<Size>())
  for index, outcome in @outcomes {
    invariant every held in contents {
      every item in held { @outcome(item) is :placed(_) }
    }

    if outcome is :placed(bin) and index != newcomer and @allowed[index].size > 1 {
      contents[bin].push(index)
    }
  }

  var movers: List<Size> = [newcomer], bins = Set<Size>(), done = 0
  while done < movers.size {
    invariant every index in movers { index == newcomer or @outcome(index) is :placed(_) }
    invariant every at in 0..done {
      movers[at] < @allowed.size and every bin in @allowed[movers[at]] { bins.has(bin) }
    }

    spec known = movers
    for bin in @allowed[movers[done]] {
      invariant known.is_prefix_of(movers)

      if bins.add(bin) { movers.extend(contents[bin]) }
    }

    done += 1
  }

  // The search does best with the hardest to place first.
  movers.sort_by(index => (-@items[index].size, @allowed[index].max() else 0, @allowed[index].size))
  (movers, bins.keys().sorted())
}

// Finds one of an item's allowed bins that has room for it, and moves others to make that room if
// need be. The caller then puts it there. It may be new, or be in some other bin until then.
fn Packer.make_room(edit self, newcomer: Size) -> Outcome {
  claim @only_made_room(old self, newcomer)
  claim if result is :placed(bin) { @allowed[newcomer].has(bin) }

  if @allowed[newcomer].is_empty() { return :no_room }
  if @allowed[newcomer].first_where(bin => @free[bin] >= @items[newcomer].size) is some(bin) {
    return :placed(bin)
  }

  (movers, bins) = @neighborhood(newcomer)

  // The search numbers these bins from 0, and is told their room as if all the movers were out.
  var free = bins.map(bin => @room_without(newcomer, bin))
  var items = List<Item>()
  var current = List<Size?>()
  for done, index in movers {
    invariant every at in 0..done {
      every choice in items[at].choices {
        choice < bins.size and @allowed[movers[at]].has(bins[choice])
      }
    }

    size = @items[index].size
    from: Size? = if index != newcomer and @outcomes[index] is :placed(bin) {
      position(bins, bin)
    } else {
      none
    }

    if from is some(bin) { free[bin] += size }
    current.push(from)
    items.push(Item { size, choices: @allowed[index].map(bin => position(bins, bin)) })
  }

  match search.arrange(items, free, current, @effort) {
    :impossible => :no_room
    :gave_up => :gave_up
    :found(chosen) => {
      for at, index in movers {
        if index != newcomer { @move(index, bins[chosen[at]]) }
      }

      :placed(bins[chosen[movers.find(newcomer) else panic("it's one of the movers")]])
    }
  }
}

// The room that a bin would have if this item weren't in it.
fn Packer.room_without(self, index: Size, bin: Size) -> Int {
  is_there = @outcomes.get(index) is some(:placed(own)) and own == bin
  if is_there { @free[bin] + @items[index].size } else { @free[bin] }
}

fn position(sorted: [Size], bin: Size) -> Size {
  claim if sorted.is_sorted() and sorted.has(bin) { sorted.get(result) == bin }

  sorted.partition_point(each => each < bin)
}
