// The command `advertise`, which fixes the dates and times of a meeting's proposed hearings.
import ./days { Day, show }
import ./plan { Plan }
import ./recording { Change, file_date }
import ./refusal { Refusal, find_meeting }
import ./report
import ./town { Session, Slot }
import ./values { show_minute }

fn advertised_line(slot: Slot) -> Text {
  "advertised: {file_date(slot.day)} at {show_minute(slot.start)}"
}

// Whether `line` has the time that's planned on `day` for a case with this id that's still waiting.
spec fn is_proposed_as(plan: Plan, day: Day, id: Text, line: Text) -> Bool {
  any index, case in plan.town.cases {
    case.id == id
      and case.sessions.is_empty()
      and plan.placements.get(index) is some(:proposed(slot) | :advertised(slot))
      and slot.day == day
      and line == advertised_line(slot)
  }
}

// Fixes the hearings that are proposed for one meeting.
pub fn advertise(plan: Plan, day: Day) -> Change {
  // It's refused only if there's no meeting that day, or nothing on its agenda.
  claim if fails {
    (every meeting in plan.town.meetings { meeting.day != day })
      or every placement in plan.placements { placement.slot()?.day != day }
  }

  // Each hearing that's proposed for that evening gets a line.
  claim if succeeds {
    every index, case in plan.town.cases {
      if case.sessions.is_empty()
          and plan.placements.get(index) is some(:proposed(slot))
          and slot.day == day {
        result.lines.has(case.id)
      }
    }
  }

  // Each line has the time that was proposed, and none is for a case that's advertised already.
  claim if succeeds {
    every id, line in result.lines { is_proposed_as(plan, day, id, line) }
  }

  meeting = find_meeting(plan.town, day)
  hearings = plan.hearings_on(day)
  if hearings.is_empty() {
    fail Refusal { message: "no hearing is proposed for {show(day)}" }
  }

  // The notices are sent from the agenda that's printed, so it has to be the one that's being
  // fixed. A new plan starts afresh. It might propose another case for that evening, or move a
  // relative, and it would no longer know that the search gave up on a companion. So the old one is
  // patched.
  var lines = Map<Text, Text>(), fixed = copy plan
  for done, (index, slot) in hearings {
    invariant every at in 0..done {
      if plan.town.cases.get(hearings[at].0) is some(case) and case.sessions.is_empty() {
        lines.has(case.id)
      }
    }

    case = plan.town.cases[index]
    if not case.is_waiting() { continue }
    lines[case.id] = advertised_line(slot)
    fixed.town.cases[index].sessions.push(Session { slot })
  }

  news = if lines.is_empty() {
    "These hearings were advertised already."
  } else {
    "Advertised {lines.keys().join(", ")}. Send the notices from this agenda."
  }

  Change { lines, summary: "{news}\n\n{report.agenda(fixed, meeting)}" }
}
