// Adds lines to the town's file, and leaves everything that the clerk typed as it is.
import time
import ./days { Day }
import ./sections
import ./town { Case, Continuance, Meeting, Town }

// A line to add to each of some cases, by their ids, and what to tell the clerk.
pub data Change {
  lines: Map<Text, Text> = Map(),
  continuances: Map<Text, Continuance> = Map(),  // what the `continued` lines have to read back as
  closed: List<Text> = [],                       // the cases that have to read back as closed
  summary: Text,
  agenda: Meeting? = none,  // It's printed after the summary, from the plan for the saved file.
}

pub fn file_date(day: Day) -> Text { "{time.Date.from_day_number(day)}" }

// Puts each line at the end of its case's section.
pub fn Change.apply(self, text: Str) -> Text {
  var after = Map<Int, Text>()
  for section in sections.split(text) {
    if section.word == "case" and @lines.get(section.name) is some(line) {
      after[section.fields.last()?.line else section.line] = line
    }
  }

  newline = if text.contains("\r\n") { "\r\n" } else { "\n" }
  pieces = text.split('\n').list()
  var changed = ""
  for index, piece in pieces {
    is_last = index == pieces.size - 1
    changed.add(piece)
    if not is_last { changed.add("\n") }
    line = after.get(index + 1) else continue
    if is_last { changed.add(newline) }
    changed.add("  {line}{newline}")
  }

  changed
}

// Whether just the cases in `closed` have been closed, and every other has all of its sessions
// still, and no new one but those that are `added`.
pub fn changed_as_meant(
  was: Town,
  now: Town,
  added: Map<Text, Continuance> = Map(),
  closed: Set<Text> = Set(),
) -> Bool {
  if now.closed.difference(was.closed) != closed { return false }
  kept = was.cases.filter(case => not closed.has(case.id))
  kept.size == now.cases.size and every index, case in kept {
    now.cases[index].id == case.id
      and has_sessions_meant(case, now.cases[index], added.get(case.id))
  }
}

fn has_sessions_meant(was: Case, now: Case, added: Continuance?) -> Bool {
  if was.is_waiting() { return added is none and not now.is_continued() }
  continuance = added else return now.sessions == was.sessions
  var meant = copy was
  meant.go_on(continuance)
  now.sessions == meant.sessions
}
