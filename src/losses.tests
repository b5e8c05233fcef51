import random
import ./helpers { day }
import ./schedule { advertised, place_cases, random_town }
import ./town { Session, Slot }

test "losses are those of the next plan, and if some are missing it says so" (seed: u64) {
  var rng = random.new(seed)
  today = day("2027-01-07")
  for _ in 0..20 {
    var town = random_town(edit rng)
    town.cases.push(advertised("opened", rng.below(20), "2027-01-05", 19 * 60))
    efforts: List<Int?> = [0, 50, 200, none]
    effort = efforts[rng.below(4)]
    before = place_cases(town, today, effort).placements

    slot = Slot { day: town.meetings[rng.below(3)].day, start: 19 * 60 }
    town.cases[town.cases.size - 1].sessions.push(Session { slot })
    var lost = List<Size>()
    for index, placement in place_cases(town, today, effort).placements {
      if before[index] is :proposed(_) and placement.slot() is none { lost.push(index) }
    }

    found = find(town, today, before, effort)
    expect found.is_complete or effort is not none
    expect found.cases == lost.filter(index => found.is_complete or found.cases.has(index))
  }
}
