// Finds what needs the clerk's attention: cases with no hearing, and advertised or continued
// hearings that are past or in trouble.
import ./audit
import ./backlog { Group }
import ./days { Day, show }
import ./notices { Notice, Timing }
import ./schedule { Placement }
import ./town { Case, Meeting, Slot, Town }
import ./town_file { how_to_start_over, how_to_start_over_continued }
import ./values { show_minute }

// A missed notice has the last safe day, if there ever was one.
pub type Progress = sent(List<Day>) | due(Timing) | missed(Day?)

// A record that breaks the rules doesn't count as sent.
pub spec fn is_given(town: Town, case: Case, notice: Notice, hearing: Day) -> Bool {
  any record in case.sent {
    record.notice == notice.name
      and notice.is_timely(town.office, case.filed, record.appears, hearing)
  }
}

pub fn progress(town: Town, case: Case, notice: Notice, hearing: Day, today: Day) -> Progress {
  claim (result is :sent(_)) == is_given(town, case, notice, hearing)
  claim if result is :sent(appears) {
    notice.is_timely(town.office, case.filed, appears, hearing)
      and any record in case.sent { record.notice == notice.name and record.appears == appears }
  }

  // The clerk is never told to act on a day that's unsafe or gone, nor that she's too late when she
  // isn't.
  claim if result is :due(timing) {
    notice.is_safe(town.office, case.filed, timing, hearing) and timing.send_by >= today
  }

  claim if result is :missed(_) { not town.has_time_for(notice, case, hearing, today) }

  // The date that she's given, whether it's to come or was missed, is the last safe one.
  claim if result is :missed(some(day)) {
    any timing: Timing {
      notice.is_safe(town.office, case.filed, timing, hearing) and timing.send_by == day
    }
  }

  claim every other: Timing {
    if notice.is_safe(town.office, case.filed, other, hearing) {
      match result {
        :due(timing) => other.send_by <= timing.send_by
        :missed(last) => last is some(day) and other.send_by <= day
        :sent(_) => true
      }
    }
  }

  for record in case.sent {
    if record.notice == notice.name
        and notice.defect(town.office, case.filed, record.appears, hearing) is none {
      return :sent(record.appears)
    }
  }

  timing = notice.last_safe(town.office, case.filed, hearing) else return :missed(none)
  if timing.send_by >= today { :due(timing) } else { :missed(timing.send_by) }
}

// Whether a case is advertised, and each notice of its first session counts as sent.
pub spec fn is_noticed(town: Town, case: Case) -> Bool {
  case.sessions.first()?.slot is some(first)
    and every notice in case.notices { is_given(town, case, notice, first.day) }
}

// Words for each notice of an advertised case's first session that doesn't count as sent.
pub fn unsent_notices(town: Town, case: Case, today: Day) -> List<Text> {
  claim result.is_empty() == is_noticed(town, case)

  first = case.first_slot() else panic("the case is advertised")
  case.notices
    .filter(notice => progress(town, case, notice, first.day, today) is not :sent(_))
    .map(notice => "'{notice.name}' for {show(first.day)} doesn't count as sent")
}

// `cases` are the positions of those that it's about.
pub data Concern { cases: List<Size>, heading: Text, details: List<Text> }

// Whether a notice that hasn't been given either can't be any more, or has a record that the clerk
// may think is good.
spec fn is_in_doubt(town: Town, case: Case, notice: Notice, hearing: Day, today: Day) -> Bool {
  not is_given(town, case, notice, hearing)
    and (not town.has_time_for(notice, case, hearing, today)
      or any record in case.sent { record.notice == notice.name })
}

spec fn is_badly_timed(
  town: Town,
  placements: [Placement],
  index: Int,
  case: Case,
  slot: Slot,
) -> Bool {
  not audit.keeps_hours(town, case, slot) or not audit.has_the_floor(town, placements, index, slot)
}

// Whether the case at `index` has no hearing, or has an advertised one that's past or in trouble.
pub spec fn needs_attention(town: Town, today: Day, placements: [Placement], index: Int) -> Bool {
  case = town.cases.get(index) else return false
  if case.sessions.is_empty() { return placements.get(index) is some(:left_off | :undecided) }
  (first, slot) = (case.sessions[0].slot, case.sessions[case.sessions.size - 1].slot)
  slot.day < today
    or first.day > case.deadline
    or (case.sessions.size > 1 and case.finish_by is some(last) and slot.day > last)
    or town.voters(case, slot.day) < case.voters_needed
    or (any notice in case.notices { is_in_doubt(town, case, notice, first.day, today) })
    or is_badly_timed(town, placements, index, case, slot)
}

// Whether a concern is about some cases, all of which need attention and are named in its heading.
pub spec fn is_warranted(
  town: Town,
  today: Day,
  placements: [Placement],
  concern: Concern,
) -> Bool {
  concern.cases.size > 0 and every index in concern.cases {
    needs_attention(town, today, placements, index)
      and concern.heading.contains(town.cases[index].id)
  }
}

pub spec fn is_about(found: [Concern], index: Int) -> Bool {
  any concern in found {
    any each in concern.cases { each == index }
  }
}

pub fn find(town: Town, today: Day, placements: [Placement]) -> List<Concern> {
  claim every index in 0..town.cases.size {
    if needs_attention(town, today, placements, index) { is_about(result, index) }
  }

  claim every concern in result { is_warranted(town, today, placements, concern) }

  var found = List<Concern>()
  groups = backlog.waiting_groups(town)
  for done, group in groups {
    invariant every at in 0..done {
      every index in groups[at].cases {
        if needs_attention(town, today, placements, index) { is_about(found, index) }
      }
    }

    cases = group.cases.filter(index => placements[index].slot() is none)
    if cases.is_empty() { continue }
    found.push(left_off(town, Group { ..group, cases }, placements[cases[0]], today))
  }

  for index in 0..town.cases.size {
    invariant every other, case in town.cases {
      if needs_attention(town, today, placements, other)
          and (other < index or case.sessions.is_empty()) {
        is_about(found, other)
      }
    }

    if in_trouble(town, today, placements, index) is some(concern) { found.push(concern) }
  }

  found
}

// What's wrong with the hearing of the case at `index`, if that's advertised.
fn in_trouble(town: Town, today: Day, placements: [Placement], index: Size) -> Concern? {
  claim (result is not none)
    == (not town.cases[index].sessions.is_empty()
      and needs_attention(town, today, placements, index))
  claim if result is some(concern) {
    concern.cases == [index] and concern.heading.contains(town.cases[index].id)
  }

  case = town.cases[index]
  first = try case.first_slot()
  slot = try case.latest_slot()
  var details = notice_troubles(town, case, first.day, today)
  if not town.has_enough_voters(case, slot.day) { details.push(shortage(town, case, slot.day)) }

  if case.is_continued() and first.day > case.deadline {
    details.push("the hearing was opened after its deadline of {show(case.deadline)}")
  }

  deadline = if case.is_continued() { case.finish_by } else { case.deadline }
  if deadline is some(last) and slot.day > last {
    details.push("the hearing is after the deadline")
  }

  if slot.day < today {
    details.push("If it was held, add the line 'closed: heard' to the case.")
    details.push("If it was continued, run 'continue'.")
  } else {
    details.append(timing_troubles(town, placements, index, slot))
  }

  if details.is_empty() { return none }
  details.push(if case.is_continued() { how_to_start_over_continued } else { how_to_start_over })
  heading = "{case.id} {standing(case, slot.day)}"
  proof appears_at_starts_with(heading, case.id, 0)
  Concern { cases: [index], heading, details }
}

fn standing(case: Case, day: Day) -> Text {
  if not case.is_continued() {
    return "is advertised for {show(day)}, and has to be heard by {show(case.deadline)}"
  }

  limit = case.finish_by.map(last => ", and has to be finished by {show(last)}")
  "is continued to {show(day)}{limit else ""}"
}

fn left_off(town: Town, group: Group, placement: Placement, today: Day) -> Concern {
  claim result.cases == group.cases
  claim every index in group.cases { result.heading.contains(town.cases[index].id) }

  deadline = group.deadline(town)
  var details = List<Text>()
  for meeting in town.meetings {
    if today <= meeting.day <= deadline {
      details.push("{show(meeting.day)}: {reason(town, group, placement, meeting, today)}")
    }
  }

  if deadline < today {
    details.push("That day has passed.")
  } else if details.is_empty() {
    details.push("There's no meeting by then.")
  }

  Concern {
    cases: group.cases,
    heading: no_hearing(group.cases.map(index => town.cases[index].id), deadline),
    details,
  }
}

fn no_hearing(ids: [Text], deadline: Day) -> Text {
  claim every at in 0..ids.size { result.contains(ids[at]) }

  listed = ids.join(", ")
  verb = if ids.size == 1 { "has" } else { "are related, and have" }
  heading = "{listed} {verb} no hearing, and must be heard by {show(deadline)}"
  proof appears_at_starts_with(heading, listed, 0)
  heading
}

fn reason(town: Town, group: Group, placement: Placement, meeting: Meeting, today: Day) -> Text {
  for index in group.cases {
    case = town.cases[index]
    match town.obstacle(case, meeting.day, today) else continue {
      :past_deadline => return "it's after the deadline for {case.id}"
      :late_notice(name) => return "'{name}' can't go out in time for {case.id}"
      :too_few_voters => return shortage(town, case, meeting.day)
    }
  }

  if placement is not :undecided { return no_room(group.length(town), meeting) }
  minutes = group.length(town).with_noun("minute", "minutes")
  "no room was found for {minutes}, though there were too many arrangements to try them all"
}

pub fn no_room(minutes: Int, meeting: Meeting) -> Text {
  "there's no room for {minutes.with_noun("minute", "minutes")} before {show_minute(meeting.ends)}"
}

pub fn shortage(town: Town, case: Case, day: Day) -> Text {
  absent = town.members.filter_map(member => {
    member.absence(case, day).map(absence => "{member.name} {absence.words}")
  })

  count = "{town.members.size - absent.size} of the {case.voters_needed} members needed can vote on {case.id}"
  if absent.is_empty() { count } else { "{count} ({absent.join(", ")})" }
}

fn notice_troubles(town: Town, case: Case, hearing: Day, today: Day) -> List<Text> {
  claim (result.size > 0)
    == any notice in case.notices { is_in_doubt(town, case, notice, hearing, today) }

  var troubles = List<Text>()
  for notice in case.notices {
    state = progress(town, case, notice, hearing, today)
    if state is :sent(_) { continue }
    for record in case.sent {
      if record.notice != notice.name { continue }
      defect = notice.defect(town.office, case.filed, record.appears, hearing) else continue
      troubles.push("the '{notice.name}' that was sent doesn't count, because {defect.message}")
    }

    match state {
      :missed(some(day)) =>
        troubles.push("'{notice.name}' was due by {show(day)}, and isn't recorded as sent")
      :missed(none) => troubles.push("there's no day on which '{notice.name}' could go out")
      :sent(_) | :due(_) => {}
    }
  }

  troubles
}

fn timing_troubles(town: Town, placements: [Placement], index: Size, slot: Slot) -> List<Text> {
  claim (result.size > 0) == is_badly_timed(town, placements, index, town.cases[index], slot)

  case = town.cases[index]
  var troubles = List<Text>()
  if not audit.is_within_meeting(town, case, slot) {
    troubles.push("the hearing doesn't fit in the meeting's hours")
  }

  if audit.overlap(town, placements, index, slot) is some(other) {
    troubles.push("the hearing overlaps that of {town.cases[other].id}")
  }

  troubles
}
