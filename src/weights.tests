import random

fn is_overfull(puzzle: Puzzle) -> Bool {
  var effort = 1_000_000
  puzzle.is_overfull(edit effort)
}

test "items can be too many though their sizes add up to less than the room" {
  takers: List<List<Size>> = [[0, 1, 2], [0, 1, 2]]
  expect is_overfull(Puzzle { sizes: [80, 80, 80], room: [150, 150], takers })
  expect not is_overfull(Puzzle { sizes: [80, 80, 70], room: [150, 150], takers })
  expect is_overfull(Puzzle { sizes: [80, 80, 70], room: [150, 150], takers: [[0, 1, 2], [2]] })
}

// Tries every arrangement of the items from this one on.
fn Puzzle.can_place(self, item: Size, free: [Int]) -> Bool {
  if item == @sizes.size { return true }
  for bin, takers in @takers {
    var left = copy free
    left[bin] -= @sizes[item]
    if takers.has(item) and left[bin] >= 0 and @can_place(item + 1, left) { return true }
  }

  false
}

// Seven items that about fill three bins.
fn random_puzzle(edit rng: random.Rng) -> Puzzle {
  all: List<Size> = [0, 1, 2, 3, 4, 5, 6]
  unit = 1 + rng.below(3)
  Puzzle {
    sizes: all.map(_ => unit * (2 + rng.below(7))),
    room: List.filled_by(3, _ => unit * 10 + rng.below(unit * 6)),
    takers: List.filled_by(3, _ => all.filter(_ => rng.below(5) > 0)),
  }
}

test "weights never rule out items that fit, and rule out most that don't" (seed: u64) {
  var rng = random.new(seed), ruled_out = 0, missed = 0
  for _ in 0..100 {
    puzzle = random_puzzle(edit rng)
    if is_overfull(puzzle) {
      expect not puzzle.can_place(0, puzzle.room)
      ruled_out += 1
    } else if not puzzle.can_place(0, puzzle.room) {
      missed += 1
    }
  }

  expect ruled_out > 2 * missed
}

test "no set that fits is heavier than the one that's found" (seed: u64) {
  var rng = random.new(seed), effort = 0
  Puzzle { sizes, room, takers } = random_puzzle(edit rng)
  weights = sizes.map(_ => rng.below(10))
  found = heaviest(sizes, weights, takers[0], room[0], edit effort)
  expect found.sum(item => sizes[item]) <= room[0] and Set.of(found).size == found.size
  for bits in 0..1 << sizes.size {
    other = takers[0].filter(item => ((bits >> item) & 1) == 1)
    if other.sum(item => sizes[item]) <= room[0] {
      expect other.sum(item => weights[item]) <= found.sum(item => weights[item])
    }
  }
}
