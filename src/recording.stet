// Adds lines to the town's file, and leaves everything that the clerk typed as it is.
import time
import ./days { Day, show }
import ./report { Plan }
import ./sections
import ./town { Meeting }
import ./values { show_minute }

// The command can't be carried out, and nothing was recorded.
pub data Refusal { message: Text }

// A line to add to each of some cases, by their ids, and what to tell the clerk.
pub data Change { lines: Map<Text, Text> = Map(), summary: Text }

fn file_date(day: Day) -> Text { "{time.Date.from_day_number(day)}" }

// Puts each line at the end of its case's section.
pub fn Change.apply(self, text: Str) -> Text {
  var after = Map<Int, Text>()
  for section in sections.split(text) {
    if section.word == "case" and @lines.get(section.name) is some(line) {
      after[section.fields.last()?.line else section.line] = line
    }
  }

  newline = if text.contains("\r\n") { "\r\n" } else { "\n" }
  pieces = text.split('\n').list()
  var changed = ""
  for index, piece in pieces {
    is_last = index == pieces.size - 1
    changed.add(piece)
    if not is_last { changed.add("\n") }
    line = after.get(index + 1) else continue
    if is_last { changed.add(newline) }
    changed.add("  {line}{newline}")
  }

  changed
}

pub fn find_meeting(plan: Plan, day: Day) -> Meeting {
  plan.town.meetings.first_where(meeting => meeting.day == day)
    else fail Refusal { message: "there's no meeting on {show(day)}" }
}

// Fixes the hearings that are proposed for one meeting.
pub fn advertise(plan: Plan, day: Day) -> Change {
  meeting = find_meeting(plan, day)
  hearings = plan.hearings_on(day)
  if hearings.is_empty() {
    fail Refusal { message: "no hearing is proposed for {show(day)}" }
  }

  var lines = Map<Text, Text>(), fixed = copy plan
  for (index, slot) in hearings {
    edit case = fixed.town.cases[index]
    if case.advertised is not none { continue }
    lines[case.id] = "advertised: {file_date(day)} at {show_minute(slot.start)}"
    case.advertised = slot
  }

  news = if lines.is_empty() {
    "These hearings were advertised already."
  } else {
    "Advertised {lines.keys().join(", ")}. Send the notices from this agenda."
  }

  Change { lines, summary: "{news}\n\n{fixed.agenda(meeting)}" }
}
