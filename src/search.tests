import random
import ./packing_model { all_fit }

fn is_arrangement(items: [Item], room: [Int], bins: [Size?]) -> Bool {
  var free = copy room
  for at, item in items {
    bin = bins[at] else return false
    free[bin] -= item.size
    if not item.choices.has(bin) or free[bin] < 0 { return false }
  }

  true
}

const four_bins: [Size; 4] = [0, 1, 2, 3]

// Shuffling finds nearly every arrangement, so it would hide one that filling wrongly skips.
test "filling bins finds an arrangement just if there is one, and shuffling finds most" (
  seed: u64,
) {
  var rng = random.new(seed), possible = 0, shuffled = 0
  for _ in 0..40 {
    room = four_bins.map(_ => 7 + rng.below(6))
    var items = List.filled_by(8, _ => {
      Item { size: 2 + rng.below(5), choices: four_bins.filter(_ => rng.below(4) > 0) }
    })

    if rng.below(2) == 0 { items.sort_by(item => -item.size) }
    var filling = Search.new(items, room, 1_000_000)
    expect filling.fill(0) == all_fit(room, items)
    if not all_fit(room, items) { continue }
    expect is_arrangement(items, room, filling.bins)
    possible += 1

    var shuffling = Search.new(items, room, 1_000_000)
    if shuffling.shuffle(List.filled(items.size, none)) {
      expect is_arrangement(items, room, shuffling.bins)
      shuffled += 1
    }
  }

  expect 2 * shuffled > possible
}
