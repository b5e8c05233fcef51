// Shows that some items can't all fit, by giving them weights that add up to more than the bins
// could hold. For example, no bin of 150 holds two items of 80, so each of those might weigh 1 and
// smaller ones nothing. Any such weights are a proof, so the arithmetic that finds them needn't be
// exact.
import ./steps

// What there is to pack. `takers` has, for each bin, the items that may go in it.
pub data Puzzle { sizes: List<Int>, room: List<Int>, takers: List<List<Size>> }

// The heaviest set of the items `among` that fits in `room`.
pub fn heaviest(
  sizes: [Int],
  weights: [Int],
  among: [Size],
  room: Int,
  edit effort: Int,
) -> List<Size> {
  claim every item in result { among.has(item) }

  // Lengths are mostly multiples of five minutes, which makes for a smaller table.
  var unit = 0
  for item in among { unit = unit.gcd(sizes[item]) }
  if unit == 0 { return [] }

  // Each row has the best weight for each amount of room, using one more item than the row before.
  width = room / unit + 1
  effort -= steps.for_table(among.size + 1, width)
  var best = List.filled((among.size + 1) * width, 0)
  for row, item in among {
    (size, weight, above) = (sizes[item] / unit, weights[item], row * width)
    for used in 0..width {
      with_item = if used >= size { best[above + used - size] + weight } else { 0 }
      best[above + width + used] = max(best[above + used], with_item)
    }
  }

  var chosen = List<Size>(), left = width - 1
  for row, item in reverse among {
    if best[(row + 1) * width + left] > best[row * width + left] {
      chosen.push(item)
      left -= sizes[item] / unit
    }
  }

  chosen
}

fn Puzzle.load(self, bin: Size, weights: [Int], edit effort: Int) -> List<Size> {
  heaviest(@sizes, weights, @takers[bin], @room[bin], edit effort)
}

fn Puzzle.is_too_heavy(self, weights: [Int], edit effort: Int) -> Bool {
  var left_over = weights.sum()
  for bin in 0..@room.size {
    left_over -= @load(bin, weights, edit effort).sum(item => weights[item])
  }

  left_over > 0
}

// Whether there certainly isn't room for all of the items. If it's false, there may still be none.
pub fn Puzzle.is_overfull(self, edit effort: Int) -> Bool {
  var simplex = Simplex.new(@sizes, @room.size), has_improved = true
  while has_improved and effort >= 0 {
    if @is_too_heavy(simplex.weights(), edit effort) { return true }
    has_improved = false
    for bin in 0..@room.size {
      while effort >= 0 and simplex.prices.find_where(price => price < -tolerance) is some(row) {
        _ = simplex.bring_in([row], 0, edit effort)
      }

      load = @load(bin, simplex.weights(), edit effort)
      if simplex.bring_in(load + [@sizes.size + bin], load.sum(item => @sizes[item]), edit effort) {
        has_improved = true
      }
    }
  }

  false
}

const tolerance = 0.000001

// The revised simplex method, for packing as much as possible if each bin could be shared out among
// several loads. There's a row for each item and then for each bin, as each can be used only once.
type Simplex { sizes: [Int], inverse: List<List<F64>>, shares: List<F64>, prices: List<F64> }

fn Simplex.new(sizes: [Int], bins: Size) -> Simplex {
  rows = sizes.size + bins
  Simplex {
    sizes,
    inverse: List.filled_by(rows, row => {
      List.filled_by(rows, column => if row == column { 1.0 } else { 0.0 })
    }),
    // These differ a little, since ties could make it go around in circles. Stepping by 37 modulo
    // the prime 101 is just a way to scatter them that's the same on every run.
    shares: List.filled_by(rows, row => 1.0 + F64(row * 37 % 101) * tolerance),
    prices: List.filled(rows, 0.0),
  }
}

// This keeps a sum of weights from overflowing. Capping them is safe, since any weights will do.
const max_weight = 1 << 40

// An item weighs less the more readily it's packed.
fn Simplex.weights(self) -> List<Int> {
  List.filled_by(@sizes.size, item => {
    ((F64(@sizes[item]) - @prices[item]) / tolerance).to_int_clamped(0, max_weight)
  })
}

// Gives a share to a load that uses these rows and has this size. Returns false if it wouldn't
// help.
fn Simplex.bring_in(edit self, rows: [Size], size: Int, edit effort: Int) -> Bool {
  effort -= @shares.size
  gain = F64(size) - rows.sum(row => @prices[row])
  if gain <= tolerance { return false }

  uses = @inverse.map(line => rows.sum(row => line[row]))
  limits = List.filled_by(uses.size, row => {
    if uses[row] > tolerance { @shares[row] / uses[row] } else { F64.infinity() }
  })

  leaving = limits.find_min_by(limit => limit) else panic("a load has a row")
  if uses[leaving] <= tolerance { return false }

  pivot = @inverse[leaving].map(value => value / uses[leaving])
  for row, amount in uses {
    if amount == 0.0 { continue }
    effort -= steps.for_adding_rows(pivot.size)
    @shares[row] -= amount * limits[leaving]
    add_scaled(edit @inverse[row], pivot, -amount)
  }

  add_scaled(edit @prices, pivot, gain)
  @shares[leaving] = limits[leaving]
  @inverse[leaving] = pivot
  true
}

fn add_scaled(edit values: [F64], other: [F64], factor: F64) {
  for at, edit value in values { value += other[at] * factor }
}
