// Words the calendar for the clerk.
import ./audit
import ./concerns { Concern }
import ./days { Day, show }
import ./notices { Notice, Timing }
import ./schedule { Placement, Schedule }
import ./town { Case, Meeting, Slot, Town }
import ./values { show_minute }

// A town's cases as they stand on one day.
pub data Plan {
  town: Town,
  today: Day,
  placements: List<Placement>,
  apart_in_doubt: Set<Size>,
  concerns: List<Concern>,
}

pub spec fn Plan.needs_attention(self, index: Int) -> Bool {
  concerns.needs_attention(@town, @today, @placements, index)
}

// Whether `text` has a warning that names each case that needs attention.
pub spec fn Plan.is_flagged_in(self, text: [u8]) -> Bool {
  every index, case in @town.cases {
    if @needs_attention(index) {
      any concern in @concerns {
        text.contains(concern.heading) and concern.heading.contains(case.id)
      }
    }
  }
}

// Whether each case either has its line on a coming agenda in `text`, or is named in a warning.
pub spec fn Plan.drops_no_case_from(self, text: [u8]) -> Bool {
  every index, case in @town.cases {
    (@placements.get(index) is some(:advertised(slot) | :proposed(slot))
        and slot.day >= @today
        and text.contains(headline(case, slot)))
      or any concern in @concerns {
        text.contains(concern.heading) and concern.heading.contains(case.id)
      }
  }
}

pub fn Plan.new(take town: Town, today: Day) -> Plan {
  claim identical(result.town, old town) and result.today == today
  claim audit.keeps_rules(result.town, today, result.placements)
  claim schedule.keeps_advertised(result.town, result.placements)
  claim every index, case in result.town.cases {
    if result.needs_attention(index) {
      any concern in result.concerns { concern.heading.contains(case.id) }
    }
  }

  claim (result.concerns.size > 0)
    == any index in 0..result.town.cases.size { result.needs_attention(index) }

  Schedule { placements, apart_in_doubt } = schedule.place_cases(town, today)
  found = concerns.find(town, today, placements)
  Plan { town, today, placements, apart_in_doubt, concerns: found }
}

// The positions of the cases that are heard on `day`, in the order in which they're heard.
pub fn Plan.hearings_on(self, day: Day) -> List<(Size, Slot)> {
  claim every index, placement in @placements {
    if placement.slot() is some(slot) and slot.day == day {
      any hearing in result { hearing.0 == index and hearing.1 == slot }
    }
  }

  claim every hearing in result {
    @placements.get(hearing.0) is some(:advertised(slot) | :proposed(slot))
      and slot == hearing.1
      and slot.day == day
  }

  var hearings = List<(Size, Slot)>()
  for index, placement in @placements {
    if placement.slot() is some(slot) and slot.day == day { hearings.push((index, slot)) }
  }

  hearings.sorted_by(((_, slot)) => slot.start)
}

// Joins the pieces of a page, and loses nothing that's in them.
pub fn page(top: Str, parts: [Text]) -> Text {
  claim every words: List<u8> {
    if top.contains(words) { result.contains(words) }
  }

  claim every part in parts {
    every words: List<u8> {
      if part.contains(words) { result.contains(words) }
    }
  }

  top + parts.join("")
}

// Puts `words` on a line of their own.
fn line(indent: Str, words: Str) -> Text {
  claim result.contains(words)

  "{indent}{words}\n"
}

pub fn Plan.calendar(self) -> Text {
  claim every concern in @concerns { result.contains(concern.heading) }
  claim every meeting in @town.meetings {
    if meeting.day >= @today { @is_listed_in(result, meeting.day) }
  }

  meetings = @town.meetings.filter(meeting => meeting.day >= @today)
  if meetings.is_empty() {
    return page(@opening("Hearing calendar"), ["\nThere are no more meetings.\n"])
  }

  page(@opening("Hearing calendar"), meetings.map(meeting => page("\n", [@agenda(meeting)])))
}

fn Plan.opening(self, title: Str) -> Text {
  claim every concern in @concerns { result.contains(concern.heading) }

  top = "{@town.board}\n{title} as of {show(@today)}\n"
  if @concerns.is_empty() { top } else { page(top, ["\n", @warnings()]) }
}

pub fn Plan.warnings(self) -> Text {
  claim every concern in @concerns { result.contains(concern.heading) }

  page("NEEDS ATTENTION\n", @concerns.map(concern => warning(concern)))
}

fn warning(concern: Concern) -> Text {
  claim result.contains(concern.heading)

  page(line("  ", concern.heading), concern.details.map(detail => line("    ", detail)))
}

// Whether `text` has the time and the name of each case that's heard on `day`.
pub spec fn Plan.is_listed_in(self, text: [u8], day: Day) -> Bool {
  every index, case in @town.cases {
    if @placements.get(index) is some(:advertised(slot) | :proposed(slot)) and slot.day == day {
      text.contains(headline(case, slot))
    }
  }
}

pub fn Plan.agenda(self, meeting: Meeting) -> Text {
  claim @is_listed_in(result, meeting.day)

  hearings = @hearings_on(meeting.day)
  end = hearings.map(((index, slot)) => slot.start + @town.cases[index].length).max()
    else return "{show(meeting.day)}: no hearings\n"

  count = hearings.size.with_noun("hearing", "hearings")
  page(
    "{show(meeting.day)}: {count}, ending at {show_minute(end)}\n",
    hearings.map(((index, slot)) => @entry(index, slot)),
  )
}

fn headline(case: Case, slot: Slot) -> Text {
  claim result.contains(case.id) and result.contains(show_minute(slot.start))

  status = if case.is_waiting() {
    "proposed"
  } else if case.is_continued() {
    "continued"
  } else {
    "advertised"
  }

  name = if case.title.is_empty() { case.id } else { "{case.id}  {case.title}" }
  "{show_minute(slot.start).pad_start(10)}  {name}  [{status}]"
}

fn Plan.entry(self, index: Size, slot: Slot) -> Text {
  claim result.contains(headline(@town.cases[index], slot))

  page(
    line("", headline(@town.cases[index], slot)),
    @details(index, slot.day).map(detail => line("            ", detail)),
  )
}

fn dates(case: Case) -> Text {
  if case.is_continued() and case.first_slot() is some(first) {
    limit = case.finish_by.map(last => ", to be finished by {show(last)}")
    "opened {show(first.day)}{limit else ""}"
  } else {
    "to be heard by {show(case.deadline)}"
  }
}

fn Plan.details(self, index: Size, day: Day) -> List<Text> {
  case = @town.cases[index]
  voters = @town.members.filter(member => member.can_vote(case, day)).map(member => member.name)
  var lines: List<Text> = [
    "{case.kind}, {case.length.with_noun("minute", "minutes")}, {dates(case)}",
    "can vote ({case.voters_needed} needed): {if voters.is_empty() { "nobody" } else { voters.join(", ") }}",
  ]

  related = @relatives(index, day)
  if not related.is_empty() { lines.push("related to {related.join(", ")}") }
  if case.is_continued() { return lines }
  for notice in case.notices {
    state = match concerns.progress(@town, case, notice, day, @today) {
      :sent(appears) => if notice.newspaper is none {
        "sent {show_all(appears)}"
      } else {
        "ordered to run {show_all(appears)}"
      }
      :due(timing) => @instruction(case, notice, day, timing)
      :missed(_) => "MISSED"
    }

    lines.push("{notice.name}: {state}")
  }

  lines
}

pub const caveat = ", though not every arrangement was tried"

fn Plan.relatives(self, own: Size, day: Day) -> List<Text> {
  case = @town.cases[own]
  is_in_doubt = @placements[own] is :proposed(_) and @apart_in_doubt.has(case.group)
  doubt = if is_in_doubt { caveat } else { "" }
  var related = List<Text>()
  for index, other in @town.cases {
    if other.group != case.group or other.id == case.id { continue }
    related.push(match @placements[index].slot() {
      none => "{other.id} (no hearing)"
      some(slot) if slot.day != day => "{other.id} (apart, on {show(slot.day)}{doubt})"
      some(_) => other.id
    })
  }

  related
}

pub fn show_all(dates: [Day]) -> Text { dates.map(date => show(date)).join(" and ") }

fn Plan.instruction(self, case: Case, notice: Notice, hearing: Day, timing: Timing) -> Text {
  if notice.newspaper is some(paper) {
    return "order by {show(timing.send_by)}, to run in {paper.name} {show_all(timing.appears)}"
  }

  earliest = notice.first_safe_day(@town.office, case.filed, hearing)
  if earliest is some(day) and day > @today {
    "send by {show(timing.send_by)}, but not before {show(day)}"
  } else {
    "send by {show(timing.send_by)}"
  }
}

// Notices that can go out together. They sort by these fields, in this order.
data Batch { send_by: Day, hearing: Day, is_proposed: Bool, task: Text }

Batch is Ordered

// The notices that are still to go out, the most urgent first.
pub fn Plan.notices_due(self) -> Text {
  claim every concern in @concerns { result.contains(concern.heading) }

  var batches = Map<Batch, List<Text>>()
  for index, case in @town.cases {
    slot = @placements[index].slot() else continue
    if case.is_continued() { continue }
    for notice in case.notices {
      :due(timing) = concerns.progress(@town, case, notice, slot.day, @today) else continue
      batch = Batch {
        send_by: timing.send_by,
        hearing: slot.day,
        is_proposed: case.is_waiting(),
        task: "{notice.name}: {@instruction(case, notice, slot.day, timing)}",
      }

      batches.get_or_insert(batch, []).push(case.id)
    }
  }

  var text = "\n"
  if batches.is_empty() { text.add("No notice is waiting to go out.\n") }
  for batch in batches.keys().sorted() {
    text.add("{batch.task}\n  for {batches[batch].join(", ")}, to be heard {show(batch.hearing)}")
    text.add(if batch.is_proposed { " [proposed]\n" } else { "\n" })
  }

  page(@opening("Notices to send"), [text])
}
