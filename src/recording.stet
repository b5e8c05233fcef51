// Adds lines to the town's file, and leaves everything that the clerk typed as it is.
import time
import ./concerns { is_noticed }
import ./continuing { Hearing, JointHearing }
import ./days { Day, show }
import ./notices { Notice }
import ./report { Plan, show_all }
import ./sections { Field }
import ./town { Case, Continuance, Meeting, Minute, Session, Slot, Town }
import ./values { show_minute }

// The command can't be carried out, and nothing was recorded.
pub data Refusal { message: Text }

// A line to add to each of some cases, by their ids, and what to tell the clerk.
pub data Change {
  lines: Map<Text, Text> = Map(),
  continuances: Map<Text, Continuance> = Map(),  // what the `continued` lines have to read back as
  closed: List<Text> = [],                       // the cases that have to read back as closed
  summary: Text,
  agenda: Meeting? = none,  // It's printed after the summary, from the plan for the saved file.
}

fn file_date(day: Day) -> Text { "{time.Date.from_day_number(day)}" }

// Puts each line at the end of its case's section.
pub fn Change.apply(self, text: Str) -> Text {
  var after = Map<Int, Text>()
  for section in sections.split(text) {
    if section.word == "case" and @lines.get(section.name) is some(line) {
      after[section.fields.last()?.line else section.line] = line
    }
  }

  newline = if text.contains("\r\n") { "\r\n" } else { "\n" }
  pieces = text.split('\n').list()
  var changed = ""
  for index, piece in pieces {
    is_last = index == pieces.size - 1
    changed.add(piece)
    if not is_last { changed.add("\n") }
    line = after.get(index + 1) else continue
    if is_last { changed.add(newline) }
    changed.add("  {line}{newline}")
  }

  changed
}

fn find_meeting(plan: Plan, day: Day) -> Meeting {
  plan.town.meetings.first_where(meeting => meeting.day == day)
    else fail Refusal { message: "there's no meeting on {show(day)}" }
}

fn advertised_line(slot: Slot) -> Text {
  "advertised: {file_date(slot.day)} at {show_minute(slot.start)}"
}

// Whether `line` has the time that's planned on `day` for a case with this id that's still waiting.
spec fn is_proposed_as(plan: Plan, day: Day, id: Text, line: Text) -> Bool {
  any index, case in plan.town.cases {
    case.id == id
      and case.sessions.is_empty()
      and plan.placements.get(index) is some(:proposed(slot) | :advertised(slot))
      and slot.day == day
      and line == advertised_line(slot)
  }
}

// Fixes the hearings that are proposed for one meeting.
pub fn advertise(plan: Plan, day: Day) -> Change {
  // It's refused only if there's no meeting that day, or nothing on its agenda.
  claim if fails {
    (every meeting in plan.town.meetings { meeting.day != day })
      or every placement in plan.placements { placement.slot()?.day != day }
  }

  // Each hearing that's proposed for that evening gets a line.
  claim if succeeds {
    every index, case in plan.town.cases {
      if case.sessions.is_empty()
          and plan.placements.get(index) is some(:proposed(slot))
          and slot.day == day {
        result.lines.has(case.id)
      }
    }
  }

  // Each line has the time that was proposed, and none is for a case that's advertised already.
  claim if succeeds {
    every id, line in result.lines { is_proposed_as(plan, day, id, line) }
  }

  meeting = find_meeting(plan, day)
  hearings = plan.hearings_on(day)
  if hearings.is_empty() {
    fail Refusal { message: "no hearing is proposed for {show(day)}" }
  }

  // The notices are sent from the agenda that's printed, so it has to be the one that's being
  // fixed. A new plan starts afresh. It might propose another case for that evening, or move a
  // relative, and it would no longer know that the search gave up on a companion. So the old one is
  // patched.
  var lines = Map<Text, Text>(), fixed = copy plan
  for done, (index, slot) in hearings {
    invariant every at in 0..done {
      if plan.town.cases.get(hearings[at].0) is some(case) and case.sessions.is_empty() {
        lines.has(case.id)
      }
    }

    case = plan.town.cases[index]
    if not case.is_waiting() { continue }
    lines[case.id] = advertised_line(slot)
    fixed.town.cases[index].sessions.push(Session { slot })
  }

  news = if lines.is_empty() {
    "These hearings were advertised already."
  } else {
    "Advertised {lines.keys().join(", ")}. Send the notices from this agenda."
  }

  Change { lines, summary: "{news}\n\n{fixed.agenda(meeting)}" }
}

// The notice of `case` that a `sent` command is about, if it's about that case at all.
spec fn chosen_notice(case: Case, day: Day, name: Str, only: [Text]) -> Notice? {
  if case.sessions.first()?.slot.day == day and (only.is_empty() or only.has(case.id)) {
    case.notices.first_where(notice => notice.name == name)
  } else {
    none
  }
}

// Whether there's a meeting that day, with that notice for some case, and for each one in `only`.
spec fn names_real_hearings(plan: Plan, day: Day, name: Str, only: [Text]) -> Bool {
  (any meeting in plan.town.meetings { meeting.day == day })
    and (any case in plan.town.cases { chosen_notice(case, day, name, only) is not none })
    and every id in only {
      any case in plan.town.cases {
        case.id == id and chosen_notice(case, day, name, only) is not none
      }
    }
}

// Records that a notice has gone out for a meeting's advertised hearings, or just for those in
// `only`. With no `dates`, it was mailed or posted today, or ordered for the issues on the agenda.
pub fn sent(plan: Plan, day: Day, name: Str, only: [Text], dates: [Day]) -> Change {
  // It's refused only if it names something that isn't there, or its dates won't do for a case.
  claim if fails {
    not names_real_hearings(plan, day, name, only) or any case in plan.town.cases {
      chosen_notice(case, day, name, only) is some(notice)
        and not concerns.is_given(plan.town, case, notice, day)
        and not accepts(plan, case, notice, day, dates)
    }
  }

  claim if succeeds { names_real_hearings(plan, day, name, only) }

  // Each case that was still waiting for the notice gets a line.
  claim if succeeds {
    every case in plan.town.cases {
      if chosen_notice(case, day, name, only) is some(notice) {
        concerns.is_given(plan.town, case, notice, day)
          or (accepts(plan, case, notice, day, dates) and result.lines.has(case.id))
      }
    }
  }

  // No other case does, and no line records a notice that breaks the rules.
  claim if succeeds {
    every id, line in result.lines {
      any case in plan.town.cases {
        case.id == id
          and chosen_notice(case, day, name, only) is some(notice)
          and not concerns.is_given(plan.town, case, notice, day)
          and dates_to_record(plan, case, notice, day, dates) returns appears
          and may_record(plan, case, notice, appears, day)
          and line == sent_line(name, appears, day)
      }
    }
  }

  _ = find_meeting(plan, day)
  var lines = Map<Text, Text>(), summary = "", found = Set<Text>()
  for index, case in plan.town.cases {
    invariant every at in 0..index {
      if chosen_notice(plan.town.cases[at], day, name, only) is not none {
        found.has(plan.town.cases[at].id)
      }
    }

    invariant every id in found {
      any other in plan.town.cases {
        other.id == id and chosen_notice(other, day, name, only) is not none
      }
    }

    if case.first_slot()?.day != day or not (only.is_empty() or only.has(case.id)) { continue }
    notice = case.notices.first_where(notice => notice.name == name) else continue
    found.add(case.id)
    if concerns.progress(plan.town, case, notice, day, plan.today) is :sent(earlier) {
      summary.add("{case.id}: {name} was recorded already, for {show_all(earlier)}\n")
      continue
    }

    appears = dates_to_record(plan, case, notice, day, dates)
    lines[case.id] = sent_line(name, appears, day)
    summary.add("{case.id}: recorded {name} for {show_all(appears)}\n")
  }

  wanted = "advertised for {show(day)} with a notice named '{name}'"
  if only.first_where(id => not found.has(id)) is some(id) {
    fail Refusal { message: "{id} isn't {wanted}" }
  }

  if found.is_empty() { fail Refusal { message: "no case is {wanted}" } }
  Change { lines, summary }
}

fn sent_line(name: Str, appears: [Day], hearing: Day) -> Text {
  "sent: {name} on {appears.map(date => file_date(date)).join(", ")} for {file_date(hearing)}"
}

// Whether a notice that hasn't been given yet can be recorded, for the dates that the clerk named.
spec fn accepts(plan: Plan, case: Case, notice: Notice, hearing: Day, dates: [Day]) -> Bool {
  if not dates.is_empty() {
    return may_record(plan, case, notice, dates.sorted(), hearing)
  }

  if notice.newspaper is none { return may_record(plan, case, notice, [plan.today], hearing) }
  plan.town.has_time_for(notice, case, hearing, plan.today)
}

fn dates_to_record(
  plan: Plan,
  case: Case,
  notice: Notice,
  hearing: Day,
  dates: [Day],
) -> List<Day> {
  claim if not concerns.is_given(plan.town, case, notice, hearing) {
    succeeds == accepts(plan, case, notice, hearing, dates)
  }

  claim if succeeds { may_record(plan, case, notice, result, hearing) }
  claim if succeeds {
    if not dates.is_empty() {
      result == dates.sorted()
    } else if notice.newspaper is none {
      result == [plan.today]
    } else {
      concerns.progress(plan.town, case, notice, hearing, plan.today) is :due(timing)
        and result == timing.appears
    }
  }

  appears = if dates.is_empty() { usual_dates(plan, case, notice, hearing) } else { dates.sorted() }
  check_dates(plan, case, notice, appears, hearing)
  appears
}

fn usual_dates(plan: Plan, case: Case, notice: Notice, hearing: Day) -> List<Day> {
  if notice.newspaper is none { return [plan.today] }
  :due(timing) = concerns.progress(plan.town, case, notice, hearing, plan.today) else fail Refusal {
    message: "it's too late to order '{notice.name}' for {case.id}. If it was ordered earlier, give each issue's date with --on",
  }

  timing.appears
}

spec fn may_record(plan: Plan, case: Case, notice: Notice, appears: [Day], hearing: Day) -> Bool {
  notice.is_timely(plan.town.office, case.filed, appears, hearing)
    and (notice.newspaper is not none or every day in appears { day <= plan.today })
}

fn check_dates(plan: Plan, case: Case, notice: Notice, appears: [Day], hearing: Day) {
  claim succeeds == may_record(plan, case, notice, appears, hearing)

  subject = "'{notice.name}' for {case.id} on {show_all(appears)}"
  if notice.defect(plan.town.office, case.filed, appears, hearing) is some(defect) {
    fail Refusal { message: "{subject} doesn't count, because {defect.message}" }
  }

  // An ad is recorded when it's ordered, so only its dates may be still to come.
  if notice.newspaper is none and appears.any(day => day > plan.today) {
    fail Refusal { message: "{subject} can't be recorded until it has gone out" }
  }
}

// Whether this continues one of the joint hearing's cases, in its turn after `start`.
spec fn is_continued_as(
  joint: JointHearing,
  day: Day,
  start: Int,
  id: Text,
  continuance: Continuance,
) -> Bool {
  any at, hearing in joint.hearings {
    hearing.case.id == id
      and continuance.next.day == day
      and continuance.next.start == start + joint.minutes_of(at)
      and continuance.present == hearing.present
  }
}

// Continues a joint hearing to the meeting on `day`, at the time that the list offers.
pub fn continue_to(plan: Plan, joint: JointHearing, day: Day) -> Change {
  // Only a session that has been held, after all of its notices, goes on. All of its hearings do.
  claim if succeeds {
    joint.day <= plan.today <= day and joint.day < day and every hearing in joint.hearings {
      is_noticed(plan.town, hearing.case) and result.lines.has(hearing.case.id)
    }
  }

  // It's refused only for one of those, for a meeting with no time, or for names that get confused.
  claim if fails and joint.day <= plan.today <= day and joint.day < day {
    (every meeting in plan.town.meetings { meeting.day != day })
      or (any meeting in plan.town.meetings {
        meeting.day == day and joint.offer(plan, meeting) is :ruled_out(_)
      })
      or any hearing in joint.hearings {
        not is_noticed(plan.town, hearing.case)
          or (hearing.present is some(names) and not reads_back(plan.town, names))
      }
  }

  // The hearings go back to back from the time that the list offers. No other case gets a line.
  claim if succeeds {
    plan.town.meetings.first_where(meeting => meeting.day == day) is some(meeting)
      and any start: Minute {
        joint.is_due_at(plan, meeting, start) and every id, line in result.lines {
          result.continuances.get(id) is some(continuance)
            and is_continued_as(joint, day, start, id, continuance)
            and line == continued_line(continuance)
        }
      }
  }

  meeting = find_meeting(plan, day)
  cannot = "{joint.ids()} can't be continued"
  if day <= joint.day {
    fail Refusal {
      message: "{cannot} to {show(day)}, which isn't after the session on {show(joint.day)}",
    }
  }

  if day < plan.today {
    fail Refusal { message: "{cannot} to {show(day)}, which has passed" }
  }

  first = match joint.offer(plan, meeting) {
    :at(minute) => Slot { day, start: minute }
    :ruled_out(reason) => fail Refusal { message: "{cannot} to {show(day)}: {reason}" }
  }

  if joint.day > plan.today {
    fail Refusal {
      message: "{cannot} yet, since the session on {show(joint.day)} is still to come",
    }
  }

  // Proposed hearings give way to these, and companions join them, so unlike `advertise` this has
  // its agenda printed from the new plan.
  var change = Change {
    summary: "Continued {joint.ids()}. No new notice is needed.\n\n",
    agenda: meeting,
  }

  for at, slot in joint.slots_from(first) {
    hearing = joint.hearings[at]
    check_notices(plan, hearing.case)
    if hearing.present is some(names) and not reads_back(plan.town, names) {
      fail Refusal {
        message: "'{names.join(", ")}' could mean other members, so take the commas out of their names",
      }
    }

    continuance = Continuance { present: hearing.present, next: slot }
    change.lines[hearing.case.id] = continued_line(continuance)
    change.continuances[hearing.case.id] = continuance
  }

  change
}

fn continued_line(continuance: Continuance) -> Text {
  slot = continuance.next
  members = continuance.present.map(names => ", after a session with {names.join(", ")}")
  "continued: {file_date(slot.day)} at {show_minute(slot.start)}{members else ""}"
}

// The announcement of a new date is only good if the first session was properly noticed.
fn check_notices(plan: Plan, case: Case) {
  claim succeeds == is_noticed(plan.town, case)

  unsent = concerns.unsent_notices(plan.town, case, plan.today).first() else return
  fail Refusal { message: "{case.id} can't be continued, since its {unsent}" }
}

// If there's a member "Lee, Ann", a list of "Lee" and "Ann" would give their votes to her.
fn reads_back(town: Town, names: [Text]) -> Bool {
  listed = Field { line: 0, key: "continued", value: names.join(", ") }
  found = values.names(listed, town.members.map(member => member.name)) catch _ { return false }
  found == names
}

spec fn is_chosen(case: Case, day: Day, only: [Text]) -> Bool {
  case.sessions.last()?.slot.day == day and (only.is_empty() or only.has(case.id))
}

// Whether there's a case to close on `day`, and one for each id in `only`.
spec fn names_held_hearings(town: Town, day: Day, only: [Text]) -> Bool {
  (any case in town.cases { is_chosen(case, day, only) }) and every id in only {
    any case in town.cases { case.id == id and is_chosen(case, day, only) }
  }
}

// The cases whose latest session is on `day`, or just those in `only`, in that evening's order.
fn cases_to_close(town: Town, day: Day, only: [Text]) -> List<Case> {
  claim succeeds == names_held_hearings(town, day, only)
  claim if succeeds {
    every case in town.cases {
      if is_chosen(case, day, only) {
        any found in result { identical(found, case) }
      }
    }
  }

  claim if succeeds {
    every found in result {
      is_chosen(found, day, only) and any case in town.cases { identical(found, case) }
    }
  }

  held = town.cases.filter(case => case.latest_slot()?.day == day)
  if only.first_where(id => not held.any(case => case.id == id)) is some(id) {
    fail Refusal { message: "{id} isn't an open case whose latest session is on {show(day)}" }
  }

  if held.is_empty() {
    fail Refusal { message: "no open case has its latest session on {show(day)}" }
  }

  held.filter(case => only.is_empty() or only.has(case.id)).sorted_by(case => latest_start(case))
}

fn latest_start(case: Case) -> Minute {
  case.latest_slot()?.start else panic("a case that was heard has a session")
}

spec fn was_sound(town: Town, case: Case, day: Day) -> Bool {
  is_noticed(town, case) and town.voters(case, day) >= case.voters_needed
}

// Why a hearing whose latest session was on `day` may have to be held again, if it may.
fn flaws(plan: Plan, case: Case, day: Day) -> List<Text> {
  claim result.is_empty() == was_sound(plan.town, case, day)

  unsent = concerns.unsent_notices(plan.town, case, plan.today)
  var found = unsent.map(words => "{case.id}'s {words}")
  if not plan.town.has_enough_voters(case, day) {
    found.push(concerns.shortage(plan.town, case, day))
  }

  found
}

fn closed_summary(ids: [Text], day: Day) -> Text {
  "Closed {ids.join(", ")} as heard on {show(day)}.\n"
}

// Closes the cases that were heard at the meeting on `day`, or just those in `only`.
pub fn heard(plan: Plan, day: Day, only: [Text]) -> Change {
  // It's refused for just the reasons that README.md gives.
  claim succeeds
    == ((any meeting in plan.town.meetings { meeting.day == day })
      and day <= plan.today
      and names_held_hearings(plan.town, day, only)
      and every case in plan.town.cases {
        if is_chosen(case, day, only) { was_sound(plan.town, case, day) }
      })

  // Each chosen case is closed, and no other.
  claim if succeeds {
    every id: Text {
      result.closed.has(id)
        == any case in plan.town.cases { case.id == id and is_chosen(case, day, only) }
    }
  }

  // The cases that it says it closed are just those that get the line.
  claim if succeeds {
    result.summary == closed_summary(result.closed, day)
      and (every id in result.closed { result.lines.has(id) })
      and every id, line in result.lines { result.closed.has(id) and line == "closed: heard" }
  }

  // Nobody's case is closed while it waits for a session, or if neighbors weren't told of it, or if
  // too few members were there for some of its evidence.
  claim if succeeds {
    every id, _ in result.lines {
      any case in plan.town.cases {
        case.id == id
          and case.latest_slot() is some(last)
          and last.day <= plan.today
          and is_noticed(plan.town, case)
          and plan.town.members.count(member => not member.was_away_for_evidence(case))
            >= case.voters_needed
          and every session in case.sessions {
            if session.present is some(names) {
              plan.town.members.count(member => names.has(member.name)) >= case.voters_needed
            }
          }
      }
    }
  }

  _ = find_meeting(plan, day)
  if day > plan.today {
    fail Refusal { message: "the meeting on {show(day)} is still to come" }
  }

  cases = cases_to_close(plan.town, day, only)
  found = cases.flat_map(case => flaws(plan, case, day))
  if not found.is_empty() {
    fail Refusal {
      message: "nothing was closed, since a hearing may have to be held again: {found.join("; ")}. To close only some cases, use --case",
    }
  }

  closed = cases.map(case => copy case.id)
  var lines = Map<Text, Text>()
  for id in closed { lines[id] = "closed: heard" }
  Change { lines, summary: closed_summary(closed, day), closed }
}
