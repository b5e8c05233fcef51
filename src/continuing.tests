import ./helpers { sample_case, sample_town }

test "a line that may not name every loss says so, after those that it names" {
  town = sample_town([sample_case("A", 0), sample_case("B", 1)])
  expect cost(town, Losses { cases: [0, 1], is_complete: false })
    == ", but A, B would have no hearing, though not every arrangement was tried"
  expect cost(town, Losses { is_complete: false }) == ", though not every arrangement was tried"
}
