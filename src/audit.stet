// Checks a finished calendar against the rules, and knows nothing of how it was found.
import ./days { Day }
import ./schedule { Placement }
import ./town { Case, Slot, Town }

// Whether the whole hearing falls within the hours of a meeting.
pub spec fn keeps_hours(town: Town, case: Case, slot: Slot) -> Bool {
  any meeting in town.meetings {
    meeting.day == slot.day
      and slot.start >= meeting.starts
      and case.length <= meeting.ends - slot.start
  }
}

// Whether every other hearing that evening is over before this one, or begins after it.
pub spec fn has_the_floor(town: Town, placements: [Placement], index: Int, slot: Slot) -> Bool {
  0 <= index < town.cases.size and every other, case in town.cases {
    if other != index and placements.get(other) is some(:advertised(theirs) | :proposed(theirs)) {
      theirs.day != slot.day
        or theirs.start + case.length <= slot.start
        or slot.start + town.cases[index].length <= theirs.start
    }
  }
}

// Whether all of the group's waiting cases are proposed for this evening, and this hearing is
// either the first of them or begins just as another ends.
pub spec fn is_back_to_back(town: Town, placements: [Placement], group: Size, slot: Slot) -> Bool {
  every index, case in town.cases {
    if case.group == group and case.sessions.is_empty() {
      placements.get(index) is some(:proposed(theirs))
        and theirs.day == slot.day
        and (theirs.start >= slot.start or follows_relative(town, placements, group, slot))
    }
  }
}

spec fn follows_relative(town: Town, placements: [Placement], group: Size, slot: Slot) -> Bool {
  any index, case in town.cases {
    case.group == group
      and case.sessions.is_empty()
      and placements.get(index) is some(:proposed(theirs))
      and theirs.start + case.length == slot.start
  }
}

// Whether each proposed hearing keeps rules 1 to 3, 6 and 7 in NOTES.md.
pub spec fn keeps_rules(town: Town, today: Day, placements: [Placement]) -> Bool {
  placements.size == town.cases.size and every index, case in town.cases {
    if placements[index] is :proposed(slot) {
      slot.day >= today
        and town.may_hear(case, slot.day, today)
        and keeps_hours(town, case, slot)
        and has_the_floor(town, placements, index, slot)
        and town.is_free(slot.day, today, slot.start, slot.start + case.length)
        and is_back_to_back(town, placements, case.group, slot)
    }
  }
}

pub fn is_sound(town: Town, today: Day, placements: [Placement]) -> Bool {
  claim result == keeps_rules(town, today, placements)

  if placements.size != town.cases.size { return false }
  for index, case in town.cases {
    :proposed(slot) = placements[index] else continue
    if slot.day < today or town.obstacle(case, slot.day, today) is not none { return false }
    if not is_within_meeting(town, case, slot) { return false }
    if overlap(town, placements, index, slot) is not none { return false }
    if not is_unbooked(town, case, slot, today) { return false }
    if not is_with_group(town, placements, case.group, slot) { return false }
  }

  true
}

pub fn is_within_meeting(town: Town, case: Case, slot: Slot) -> Bool {
  claim result == keeps_hours(town, case, slot)

  town.meetings.any(meeting => {
    meeting.day == slot.day
      and meeting.starts <= slot.start
      and slot.start + case.length <= meeting.ends
  })
}

fn is_unbooked(town: Town, case: Case, slot: Slot, today: Day) -> Bool {
  claim result == town.is_free(slot.day, today, slot.start, slot.start + case.length)

  end = slot.start + case.length
  town.bookings_on(slot.day, today).all(each => each.end <= slot.start or end <= each.start)
}

// Another case that's heard during the one at `index`, which begins at `slot`.
pub fn overlap(town: Town, placements: [Placement], index: Size, slot: Slot) -> Size? {
  claim (result is none) == has_the_floor(town, placements, index, slot)

  end = slot.start + town.cases[index].length
  for other, case in town.cases {
    other_slot = placements[other].slot() else continue
    if other == index or other_slot.day != slot.day { continue }
    if other_slot.start < end and slot.start < other_slot.start + case.length { return other }
  }

  none
}

fn is_with_group(town: Town, placements: [Placement], group: Size, slot: Slot) -> Bool {
  claim result == is_back_to_back(town, placements, group, slot)

  var is_first = true, follows_another = false
  for index, case in town.cases {
    invariant if follows_another { follows_relative(town, placements, group, slot) }

    if case.group != group or not case.is_waiting() { continue }
    :proposed(other) = placements[index] else return false
    if other.day != slot.day { return false }
    if other.start < slot.start { is_first = false }
    if other.start + case.length == slot.start { follows_another = true }
  }

  is_first or follows_another
}
