// What every command starts from: where each case is heard, and what needs attention.
import ./audit
import ./concerns { Concern }
import ./days { Day }
import ./schedule { Placement, Schedule }
import ./town { Slot, Town }

// A town's cases as they stand on one day.
pub data Plan {
  town: Town,
  today: Day,
  placements: List<Placement>,
  apart_in_doubt: Set<Size>,
  concerns: List<Concern>,
}

pub spec fn Plan.needs_attention(self, index: Int) -> Bool {
  concerns.needs_attention(@town, @today, @placements, index)
}

pub fn Plan.new(take town: Town, today: Day) -> Plan {
  claim identical(result.town, old town) and result.today == today
  claim audit.keeps_rules(result.town, today, result.placements)
  claim schedule.keeps_advertised(result.town, result.placements)
  claim every index, case in result.town.cases {
    if result.needs_attention(index) {
      any concern in result.concerns { concern.heading.contains(case.id) }
    }
  }

  claim (result.concerns.size > 0)
    == any index in 0..result.town.cases.size { result.needs_attention(index) }

  Schedule { placements, apart_in_doubt } = schedule.place_cases(town, today)
  found = concerns.find(town, today, placements)
  Plan { town, today, placements, apart_in_doubt, concerns: found }
}

// The positions of the cases that are heard on `day`, in the order in which they're heard.
pub fn Plan.hearings_on(self, day: Day) -> List<(Size, Slot)> {
  claim every index, placement in @placements {
    if placement.slot() is some(slot) and slot.day == day {
      any hearing in result { hearing.0 == index and hearing.1 == slot }
    }
  }

  claim every hearing in result {
    @placements.get(hearing.0) is some(:advertised(slot) | :proposed(slot))
      and slot == hearing.1
      and slot.day == day
  }

  var hearings = List<(Size, Slot)>()
  for index, placement in @placements {
    if placement.slot() is some(slot) and slot.day == day { hearings.push((index, slot)) }
  }

  hearings.sorted_by(((_, slot)) => slot.start)
}
