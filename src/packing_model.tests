// The slow model that the packer and the search are both compared with.
import ./search { Item }

// Tries every arrangement.
pub fn all_fit(free: [Int], items: [Item]) -> Bool {
  first = items.first() else return true
  first.choices.any(bin => {
    var left = copy free
    left[bin] -= first.size
    left[bin] >= 0 and all_fit(left, items[1..])
  })
}
