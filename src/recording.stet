// Adds lines to the town's file, and leaves everything that the clerk typed as it is.
import time
import ./concerns
import ./days { Day, show }
import ./notices { Notice }
import ./report { Plan, show_all }
import ./sections
import ./town { Case, Meeting }
import ./values { show_minute }

// The command can't be carried out, and nothing was recorded.
pub data Refusal { message: Text }

// A line to add to each of some cases, by their ids, and what to tell the clerk.
pub data Change { lines: Map<Text, Text> = Map(), summary: Text }

fn file_date(day: Day) -> Text { "{time.Date.from_day_number(day)}" }

// Puts each line at the end of its case's section.
pub fn Change.apply(self, text: Str) -> Text {
  var after = Map<Int, Text>()
  for section in sections.split(text) {
    if section.word == "case" and @lines.get(section.name) is some(line) {
      after[section.fields.last()?.line else section.line] = line
    }
  }

  newline = if text.contains("\r\n") { "\r\n" } else { "\n" }
  pieces = text.split('\n').list()
  var changed = ""
  for index, piece in pieces {
    is_last = index == pieces.size - 1
    changed.add(piece)
    if not is_last { changed.add("\n") }
    line = after.get(index + 1) else continue
    if is_last { changed.add(newline) }
    changed.add("  {line}{newline}")
  }

  changed
}

fn find_meeting(plan: Plan, day: Day) -> Meeting {
  plan.town.meetings.first_where(meeting => meeting.day == day)
    else fail Refusal { message: "there's no meeting on {show(day)}" }
}

// Fixes the hearings that are proposed for one meeting.
pub fn advertise(plan: Plan, day: Day) -> Change {
  meeting = find_meeting(plan, day)
  hearings = plan.hearings_on(day)
  if hearings.is_empty() {
    fail Refusal { message: "no hearing is proposed for {show(day)}" }
  }

  var lines = Map<Text, Text>(), fixed = copy plan
  for (index, slot) in hearings {
    edit case = fixed.town.cases[index]
    if case.advertised is not none { continue }
    lines[case.id] = "advertised: {file_date(day)} at {show_minute(slot.start)}"
    case.advertised = slot
  }

  news = if lines.is_empty() {
    "These hearings were advertised already."
  } else {
    "Advertised {lines.keys().join(", ")}. Send the notices from this agenda."
  }

  Change { lines, summary: "{news}\n\n{fixed.agenda(meeting)}" }
}

// Records that a notice has gone out for a meeting's advertised hearings, or just for those in
// `only`. With no `dates`, it was mailed or posted today, or ordered for the issues on the agenda.
pub fn sent(plan: Plan, day: Day, name: Str, only: [Text], dates: [Day]) -> Change {
  _ = find_meeting(plan, day)
  var lines = Map<Text, Text>(), summary = "", found = Set<Text>()
  for case in plan.town.cases {
    if case.advertised?.day != day or not (only.is_empty() or only.has(case.id)) { continue }
    notice = case.notices.first_where(notice => notice.name == name) else continue
    found.add(case.id)
    if concerns.progress(plan.town, case, notice, day, plan.today) is :sent(earlier) {
      summary.add("{case.id}: {name} was recorded already, for {show_all(earlier)}\n")
      continue
    }

    appears = if dates.is_empty() { usual_dates(plan, case, notice, day) } else { dates.sorted() }
    check_dates(plan, case, notice, appears, day)
    written = appears.map(date => file_date(date)).join(", ")
    lines[case.id] = "sent: {name} on {written} for {file_date(day)}"
    summary.add("{case.id}: recorded {name} for {show_all(appears)}\n")
  }

  wanted = "advertised for {show(day)} with a notice named '{name}'"
  if only.first_where(id => not found.has(id)) is some(id) {
    fail Refusal { message: "{id} isn't {wanted}" }
  }

  if found.is_empty() { fail Refusal { message: "no case is {wanted}" } }
  Change { lines, summary }
}

fn usual_dates(plan: Plan, case: Case, notice: Notice, hearing: Day) -> List<Day> {
  if notice.newspaper is none { return [plan.today] }
  :due(timing) = concerns.progress(plan.town, case, notice, hearing, plan.today) else fail Refusal {
    message: "it's too late to order '{notice.name}' for {case.id}. If it was ordered earlier, give each issue's date with --on",
  }

  timing.appears
}

fn check_dates(plan: Plan, case: Case, notice: Notice, appears: [Day], hearing: Day) {
  start = "'{notice.name}' for {case.id} on {show_all(appears)}"
  if notice.defect(plan.town.office, case.filed, appears, hearing) is some(defect) {
    fail Refusal { message: "{start} doesn't count, because {defect.message}" }
  }

  // An ad is recorded when it's ordered, so only its dates may be still to come.
  if notice.newspaper is none and appears.any(day => day > plan.today) {
    fail Refusal { message: "{start} can't be recorded until it has gone out" }
  }
}
