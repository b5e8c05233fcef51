import random
import ./packing_model { all_fit }

fn item(size: Int, take choices: List<Size>) -> Item { Item { size, choices } }

fn pack(capacities: [Int], items: [Item], effort: Int? = none) -> List<Outcome> {
  var packer = Packer(capacities, items, effort)
  packer.tidy()
  packer.outcomes
}

test "each item gets its best bin that has room" {
  expect pack([60, 60], [item(40, [0, 1]), item(40, [0, 1]), item(20, [1, 0]), item(5, [])])
    == [:placed(0), :placed(1), :placed(1), :no_room]
}

test "items move along to make room for one that has no other bin" {
  expect pack([60, 60, 60], [item(60, [0, 1]), item(60, [1, 2]), item(60, [0]), item(1, [0, 1, 2])])
    == [:placed(1), :placed(2), :placed(0), :no_room]
}

test "a search that's cut short says so" {
  expect pack([60, 60], [item(60, [0, 1]), item(60, [0])], effort: 1) == [:placed(0), :gave_up]
}

test "an item keeps its bin if the search for a better one is cut short" {
  items = [item(60, [0, 1]), item(60, [0, 1])]
  var packer = Packer([60, 60], items, effort: 1)
  expect not packer.settle(1, bin => bin)
  packer.tidy()
  expect packer.outcomes == [:placed(0), :placed(1)]
}

test "a plain swap moves no other item, even to a bin that it likes better" {
  var packer = Packer([30, 30, 30], [item(30, [0, 2]), item(30, [0, 1]), item(30, [0, 1, 2])])
  expect packer.trade(2, 0, days: [7, 7, 14])
  expect packer.outcomes == [:placed(2), :placed(1), :placed(0)]
}

// Ten items for four bins.
fn random_items(edit rng: random.Rng) -> List<Item> {
  List.filled_by(10, _ => {
    var choices: List<Size> = [0, 1, 2, 3]
    rng.shuffle(edit choices)
    item(1 + rng.below(6), choices[..rng.below(5)])
  })
}

test "an item is left out only if no arrangement holds it" (seed: u64) {
  var rng = random.new(seed)
  capacities = List.filled_by(4, _ => 3 + rng.below(8))
  items = random_items(edit rng)
  outcomes = pack(capacities, items)
  var kept = List<Item>(), free = copy capacities
  for index, each in items {
    if outcomes[index] is :placed(bin) {
      expect each.choices.has(bin)
      free[bin] -= each.size
      kept.push(each)
    } else {
      expect outcomes[index] == :no_room and not all_fit(capacities, kept + [each])
    }
  }

  expect free.all(room => room >= 0)
  for index, each in items {
    :placed(bin) = outcomes[index] else continue
    expect each.choices.first_where(other => other == bin or free[other] >= each.size) == bin
  }
}

test "however soon the search gives up, no item is left out of room that's free" (seed: u64) {
  var rng = random.new(seed)
  for effort in 0..=1000 by 100 {
    capacities = List.filled_by(4, _ => 3 + rng.below(8))
    items = random_items(edit rng)
    var packer = Packer(capacities, items, effort)
    for index in 0..items.size { _ = packer.settle(index, bin => bin) }
    packer.tidy()
    outcomes = packer.outcomes

    var free = copy capacities
    for index, each in items {
      if outcomes[index] is :placed(bin) { free[bin] -= each.size }
    }

    expect free.all(room => room >= 0)
    for index, each in items {
      expect outcomes[index] is :placed(_) or each.choices.all(bin => free[bin] < each.size)
    }
  }
}

// Returns how many of 60 cases had to be given up on, when only about 30 fit in six evenings.
fn undecided_in_backlog(seed: u64) -> Int {
  var rng = random.new(seed)
  items = List.filled_by(60, _ => {
    last = 1 + rng.below(5)
    evenings: List<Size> = [0, 1, 2, 3, 4, 5]
    item(
      [15, 20, 30, 30, 45, 60, 90][rng.below(7)],
      evenings.filter(bin => bin <= last and rng.below(5) > 0),
    )
  })

  pack(List.filled(6, 180), items).count(outcome => outcome is :gave_up)
}

test "a heavy backlog is settled without giving up" {
  set_time_limit(120s)
  expect List.filled_by(20, seed => undecided_in_backlog(u64(seed))) == List.filled(20, 0)
}

// Few of these go two to an evening, so adding up the minutes says little about whether they fit.
test "25 cases of very different lengths are settled without giving up" {
  set_time_limit(120s)
  var rng = random.new(u64(each(0..5)))
  items = List.filled_by(25, _ => {
    evenings = List.filled_by(11, bin => Size(bin))
    item(20 + rng.below(101), evenings.filter(_ => rng.below(6) > 0))
  })

  expect not pack(List.filled(11, 150), items).has(:gave_up)
}
