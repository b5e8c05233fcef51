// Words the calendar for the clerk.
import ./concerns { Concern }
import ./days { Day, show }
import ./notices { Notice, Timing }
import ./plan { Plan }
import ./town { Case, Meeting, Slot }
import ./values { show_minute }

// Whether `text` has a warning that names each case that needs attention.
pub spec fn is_flagged_in(plan: Plan, text: [u8]) -> Bool {
  every index, case in plan.town.cases {
    if plan.needs_attention(index) {
      any concern in plan.concerns {
        text.contains(concern.heading) and concern.heading.contains(case.id)
      }
    }
  }
}

// Whether each case either has its line on a coming agenda in `text`, or is named in a warning.
pub spec fn drops_no_case_from(plan: Plan, text: [u8]) -> Bool {
  every index, case in plan.town.cases {
    (plan.placements.get(index) is some(:advertised(slot) | :proposed(slot))
        and slot.day >= plan.today
        and text.contains(headline(case, slot)))
      or any concern in plan.concerns {
        text.contains(concern.heading) and concern.heading.contains(case.id)
      }
  }
}

// Joins the pieces of a page, and loses nothing that's in them.
pub fn page(top: Str, parts: [Text]) -> Text {
  claim every words: List<u8> {
    if top.contains(words) { result.contains(words) }
  }

  claim every part in parts {
    every words: List<u8> {
      if part.contains(words) { result.contains(words) }
    }
  }

  top + parts.join("")
}

// Puts `words` on a line of their own.
fn line(indent: Str, words: Str) -> Text {
  claim result.contains(words)

  "{indent}{words}\n"
}

pub fn calendar(plan: Plan) -> Text {
  claim every concern in plan.concerns { result.contains(concern.heading) }
  claim every meeting in plan.town.meetings {
    if meeting.day >= plan.today { is_listed_in(plan, result, meeting.day) }
  }

  meetings = plan.town.meetings.filter(meeting => meeting.day >= plan.today)
  if meetings.is_empty() {
    return page(opening(plan, "Hearing calendar"), ["\nThere are no more meetings.\n"])
  }

  page(
    opening(plan, "Hearing calendar"),
    meetings.map(meeting => page("\n", [agenda(plan, meeting)])),
  )
}

fn opening(plan: Plan, title: Str) -> Text {
  claim every concern in plan.concerns { result.contains(concern.heading) }

  top = "{plan.town.board}\n{title} as of {show(plan.today)}\n"
  if plan.concerns.is_empty() { top } else { page(top, ["\n", warnings(plan)]) }
}

pub fn warnings(plan: Plan) -> Text {
  claim every concern in plan.concerns { result.contains(concern.heading) }

  page("NEEDS ATTENTION\n", plan.concerns.map(concern => warning(concern)))
}

fn warning(concern: Concern) -> Text {
  claim result.contains(concern.heading)

  page(line("  ", concern.heading), concern.details.map(detail => line("    ", detail)))
}

// Whether `text` has the time and the name of each case that's heard on `day`.
pub spec fn is_listed_in(plan: Plan, text: [u8], day: Day) -> Bool {
  every index, case in plan.town.cases {
    if plan.placements.get(index) is some(:advertised(slot) | :proposed(slot)) and slot.day == day {
      text.contains(headline(case, slot))
    }
  }
}

pub fn agenda(plan: Plan, meeting: Meeting) -> Text {
  claim is_listed_in(plan, result, meeting.day)

  hearings = plan.hearings_on(meeting.day)
  end = hearings.map(((index, slot)) => slot.start + plan.town.cases[index].length).max()
    else return "{show(meeting.day)}: no hearings\n"

  count = hearings.size.with_noun("hearing", "hearings")
  page(
    "{show(meeting.day)}: {count}, ending at {show_minute(end)}\n",
    hearings.map(((index, slot)) => entry(plan, index, slot)),
  )
}

fn headline(case: Case, slot: Slot) -> Text {
  claim result.contains(case.id) and result.contains(show_minute(slot.start))

  status = if case.is_waiting() {
    "proposed"
  } else if case.is_continued() {
    "continued"
  } else {
    "advertised"
  }

  name = if case.title.is_empty() { case.id } else { "{case.id}  {case.title}" }
  "{show_minute(slot.start).pad_start(10)}  {name}  [{status}]"
}

fn entry(plan: Plan, index: Size, slot: Slot) -> Text {
  claim result.contains(headline(plan.town.cases[index], slot))

  page(
    line("", headline(plan.town.cases[index], slot)),
    details(plan, index, slot.day).map(detail => line("            ", detail)),
  )
}

fn dates(case: Case) -> Text {
  if case.is_continued() and case.first_slot() is some(first) {
    limit = case.finish_by.map(last => ", to be finished by {show(last)}")
    "opened {show(first.day)}{limit else ""}"
  } else {
    "to be heard by {show(case.deadline)}"
  }
}

fn details(plan: Plan, index: Size, day: Day) -> List<Text> {
  case = plan.town.cases[index]
  voters = plan.town.members.filter(member => member.can_vote(case, day)).map(member => member.name)
  var lines: List<Text> = [
    "{case.kind}, {case.length.with_noun("minute", "minutes")}, {dates(case)}",
    "can vote ({case.voters_needed} needed): {if voters.is_empty() { "nobody" } else { voters.join(", ") }}",
  ]

  related = relatives(plan, index, day)
  if not related.is_empty() { lines.push("related to {related.join(", ")}") }
  if case.is_continued() { return lines }
  for notice in case.notices {
    state = match concerns.progress(plan.town, case, notice, day, plan.today) {
      :sent(appears) => if notice.newspaper is none {
        "sent {show_all(appears)}"
      } else {
        "ordered to run {show_all(appears)}"
      }
      :due(timing) => instruction(plan, case, notice, day, timing)
      :missed(_) => "MISSED"
    }

    lines.push("{notice.name}: {state}")
  }

  lines
}

pub const caveat = ", though not every arrangement was tried"

fn relatives(plan: Plan, own: Size, day: Day) -> List<Text> {
  case = plan.town.cases[own]
  is_in_doubt = plan.placements[own] is :proposed(_) and plan.apart_in_doubt.has(case.group)
  doubt = if is_in_doubt { caveat } else { "" }
  var related = List<Text>()
  for index, other in plan.town.cases {
    if other.group != case.group or other.id == case.id { continue }
    related.push(match plan.placements[index].slot() {
      none => "{other.id} (no hearing)"
      some(slot) if slot.day != day => "{other.id} (apart, on {show(slot.day)}{doubt})"
      some(_) => other.id
    })
  }

  related
}

pub fn show_all(dates: [Day]) -> Text { dates.map(date => show(date)).join(" and ") }

fn instruction(plan: Plan, case: Case, notice: Notice, hearing: Day, timing: Timing) -> Text {
  if notice.newspaper is some(paper) {
    return "order by {show(timing.send_by)}, to run in {paper.name} {show_all(timing.appears)}"
  }

  earliest = notice.first_safe_day(plan.town.office, case.filed, hearing)
  if earliest is some(day) and day > plan.today {
    "send by {show(timing.send_by)}, but not before {show(day)}"
  } else {
    "send by {show(timing.send_by)}"
  }
}

// Notices that can go out together. They sort by these fields, in this order.
data Batch { send_by: Day, hearing: Day, is_proposed: Bool, task: Text }

Batch is Ordered

// The notices that are still to go out, the most urgent first.
pub fn notices_due(plan: Plan) -> Text {
  claim every concern in plan.concerns { result.contains(concern.heading) }

  var batches = Map<Batch, List<Text>>()
  for index, case in plan.town.cases {
    slot = plan.placements[index].slot() else continue
    if case.is_continued() { continue }
    for notice in case.notices {
      :due(timing) = concerns.progress(plan.town, case, notice, slot.day, plan.today) else continue
      batch = Batch {
        send_by: timing.send_by,
        hearing: slot.day,
        is_proposed: case.is_waiting(),
        task: "{notice.name}: {instruction(plan, case, notice, slot.day, timing)}",
      }

      batches.get_or_insert(batch, []).push(case.id)
    }
  }

  var text = "\n"
  if batches.is_empty() { text.add("No notice is waiting to go out.\n") }
  for batch in batches.keys().sorted() {
    text.add("{batch.task}\n  for {batches[batch].join(", ")}, to be heard {show(batch.hearing)}")
    text.add(if batch.is_proposed { " [proposed]\n" } else { "\n" })
  }

  page(opening(plan, "Notices to send"), [text])
}
