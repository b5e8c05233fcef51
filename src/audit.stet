// Checks a finished calendar against the rules, and knows nothing of how it was found.
import ./days { Day }
import ./schedule { Placement }
import ./town { Case, Slot, Town }

pub fn is_sound(town: Town, today: Day, placements: [Placement]) -> Bool {
  claim if result {
    placements.size == town.cases.size and every index, case in town.cases {
      if placements[index] is :proposed(slot) { town.may_hear(case, slot.day, today) }
    }
  }

  if placements.size != town.cases.size { return false }
  for index, case in town.cases {
    :proposed(slot) = placements[index] else continue
    if town.obstacle(case, slot.day, today) is not none { return false }
    if not is_within_meeting(town, case, slot) { return false }
    if overlap(town, placements, index, slot) is not none { return false }
    if not is_with_group(town, placements, case.group, slot) { return false }
  }

  true
}

pub fn is_within_meeting(town: Town, case: Case, slot: Slot) -> Bool {
  town.meetings.any(meeting => {
    meeting.day == slot.day
      and meeting.starts <= slot.start
      and slot.start + case.length <= meeting.ends
  })
}

// Another case that's heard during the one at `index`, which begins at `slot`.
pub fn overlap(town: Town, placements: [Placement], index: Size, slot: Slot) -> Size? {
  end = slot.start + town.cases[index].length
  for other, case in town.cases {
    other_slot = placements[other].slot() else continue
    if other == index or other_slot.day != slot.day { continue }
    if other_slot.start < end and slot.start < other_slot.start + case.length { return other }
  }

  none
}

// Whether the group's cases that aren't advertised fill one stretch of the evening of `slot`.
fn is_with_group(town: Town, placements: [Placement], group: Size, slot: Slot) -> Bool {
  var start = Int(slot.start), end = Int(slot.start), total = 0
  for index, case in town.cases {
    if case.group != group or case.advertised is not none { continue }
    :proposed(other) = placements[index] else return false
    if other.day != slot.day { return false }
    start = min(start, other.start)
    end = max(end, other.start + case.length)
    total += case.length
  }

  end - start == total
}
