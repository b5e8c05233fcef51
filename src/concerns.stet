// Finds what needs the clerk's attention: cases with no hearing, and advertised hearings in
// trouble.
import ./audit
import ./days { Day, show }
import ./notices { Notice, Timing }
import ./schedule { Group, Placement }
import ./town { Case, Meeting, Slot, Town }
import ./town_file { how_to_start_over }
import ./values { show_minute }

// A missed notice has the last safe day, if there ever was one.
pub type Progress = sent(List<Day>) | due(Timing) | missed(Day?)

// A record that breaks the rules doesn't count as sent.
pub spec fn is_given(town: Town, case: Case, notice: Notice, hearing: Day) -> Bool {
  any record in case.sent {
    record.notice == notice.name
      and notice.is_timely(town.office, case.filed, record.appears, hearing)
  }
}

pub fn progress(town: Town, case: Case, notice: Notice, hearing: Day, today: Day) -> Progress {
  claim (result is :sent(_)) == is_given(town, case, notice, hearing)
  claim if result is :sent(appears) {
    notice.is_timely(town.office, case.filed, appears, hearing)
      and any record in case.sent { record.notice == notice.name and record.appears == appears }
  }

  // The clerk is never told to act on a day that's unsafe or gone, nor that she's too late when she
  // isn't.
  claim if result is :due(timing) {
    notice.is_safe(town.office, case.filed, timing, hearing) and timing.send_by >= today
  }

  claim if result is :missed(_) { not town.has_time_for(notice, case, hearing, today) }

  // The date that she's given, whether it's to come or was missed, is the last safe one.
  claim if result is :missed(some(day)) {
    any timing: Timing {
      notice.is_safe(town.office, case.filed, timing, hearing) and timing.send_by == day
    }
  }

  claim every other: Timing {
    if notice.is_safe(town.office, case.filed, other, hearing) {
      match result {
        :due(timing) => other.send_by <= timing.send_by
        :missed(last) => last is some(day) and other.send_by <= day
        :sent(_) => true
      }
    }
  }

  for record in case.sent {
    if record.notice == notice.name
        and notice.defect(town.office, case.filed, record.appears, hearing) is none {
      return :sent(record.appears)
    }
  }

  timing = notice.last_safe(town.office, case.filed, hearing) else return :missed(none)
  if timing.send_by >= today { :due(timing) } else { :missed(timing.send_by) }
}

pub data Concern { heading: Text, details: List<Text> }

pub fn find(town: Town, today: Day, placements: [Placement]) -> List<Concern> {
  var found = List<Concern>()
  for group in schedule.waiting_groups(town) {
    placement = placements[group.cases[0]]
    if placement.slot() is none { found.push(left_off(town, group, placement, today)) }
  }

  for index, case in town.cases {
    slot = case.advertised else continue
    var details = notice_troubles(town, case, slot.day, today)
    if not town.has_enough_voters(case, slot.day) { details.push(shortage(town, case, slot.day)) }

    if slot.day >= today {
      details.append(timing_troubles(town, placements, index, slot))
    }

    if details.is_empty() { continue }
    if slot.day < today {
      details.push("If it was held, add the line 'closed: heard' to the case.")
    }

    heading =
      "{case.id} is advertised for {show(slot.day)}, and has to be heard by {show(case.deadline)}"
    found.push(Concern { heading, details: details + [how_to_start_over] })
  }

  found
}

fn left_off(town: Town, group: Group, placement: Placement, today: Day) -> Concern {
  deadline = group.deadline(town)
  var details = List<Text>()
  for meeting in town.meetings {
    if today <= meeting.day <= deadline {
      details.push("{show(meeting.day)}: {reason(town, group, placement, meeting, today)}")
    }
  }

  if deadline < today {
    details.push("That day has passed.")
  } else if details.is_empty() {
    details.push("There's no meeting by then.")
  }

  ids = group.cases.map(index => town.cases[index].id).join(", ")
  subject = if group.cases.size == 1 { "{ids} has" } else { "{ids} are related, and have" }
  Concern { heading: "{subject} no hearing, and must be heard by {show(deadline)}", details }
}

fn reason(town: Town, group: Group, placement: Placement, meeting: Meeting, today: Day) -> Text {
  for index in group.cases {
    case = town.cases[index]
    match town.obstacle(case, meeting.day, today) else continue {
      :past_deadline => return "it's after the deadline for {case.id}"
      :late_notice(name) => return "'{name}' can't go out in time for {case.id}"
      :too_few_voters => return shortage(town, case, meeting.day)
    }
  }

  minutes = group.length(town).with_noun("minute", "minutes")
  if placement is :undecided {
    "no room was found for {minutes}, though there were too many arrangements to try them all"
  } else {
    "there's no room for {minutes} before {show_minute(meeting.ends)}"
  }
}

fn shortage(town: Town, case: Case, day: Day) -> Text {
  absent = town.members.filter(member => not member.can_vote(case, day)).map(member => {
    if member.sits_out.has(case.id) { "{member.name} sits out" } else { "{member.name} is away" }
  })

  count = "{town.members.size - absent.size} of the {case.voters_needed} members needed can vote on {case.id}"
  if absent.is_empty() { count } else { "{count} ({absent.join(", ")})" }
}

fn notice_troubles(town: Town, case: Case, hearing: Day, today: Day) -> List<Text> {
  var troubles = List<Text>()
  for notice in case.notices {
    state = progress(town, case, notice, hearing, today)
    if state is :sent(_) { continue }
    for record in case.sent {
      if record.notice != notice.name { continue }
      defect = notice.defect(town.office, case.filed, record.appears, hearing) else continue
      troubles.push("the '{notice.name}' that was sent doesn't count, because {defect.message}")
    }

    match state {
      :missed(some(day)) =>
        troubles.push("'{notice.name}' was due by {show(day)}, and isn't recorded as sent")
      :missed(none) => troubles.push("there's no day on which '{notice.name}' could go out")
      :sent(_) | :due(_) => {}
    }
  }

  troubles
}

fn timing_troubles(town: Town, placements: [Placement], index: Size, slot: Slot) -> List<Text> {
  case = town.cases[index]
  var troubles = List<Text>()
  if slot.day > case.deadline { troubles.push("the hearing is after the deadline") }
  if not audit.is_within_meeting(town, case, slot) {
    troubles.push("the hearing doesn't fit in the meeting's hours")
  }

  if audit.overlap(town, placements, index, slot) is some(other) {
    troubles.push("the hearing overlaps that of {town.cases[other].id}")
  }

  troubles
}
