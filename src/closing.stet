// The command `heard`, which closes the cases that were heard at a meeting.
import ./concerns { is_noticed }
import ./days { Day, show }
import ./plan { Plan }
import ./recording { Change }
import ./refusal { Refusal, find_meeting }
import ./town { Case, Minute, Town }

spec fn is_chosen(case: Case, day: Day, only: [Text]) -> Bool {
  case.sessions.last()?.slot.day == day and (only.is_empty() or only.has(case.id))
}

// Whether there's a case to close on `day`, and one for each id in `only`.
spec fn names_held_hearings(town: Town, day: Day, only: [Text]) -> Bool {
  (any case in town.cases { is_chosen(case, day, only) }) and every id in only {
    any case in town.cases { case.id == id and is_chosen(case, day, only) }
  }
}

// The cases whose latest session is on `day`, or just those in `only`, in that evening's order.
fn cases_to_close(town: Town, day: Day, only: [Text]) -> List<Case> {
  claim succeeds == names_held_hearings(town, day, only)
  claim if succeeds {
    every case in town.cases {
      if is_chosen(case, day, only) {
        any found in result { identical(found, case) }
      }
    }
  }

  claim if succeeds {
    every found in result {
      is_chosen(found, day, only) and any case in town.cases { identical(found, case) }
    }
  }

  held = town.cases.filter(case => case.latest_slot()?.day == day)
  if only.first_where(id => not held.any(case => case.id == id)) is some(id) {
    fail Refusal { message: "{id} isn't an open case whose latest session is on {show(day)}" }
  }

  if held.is_empty() {
    fail Refusal { message: "no open case has its latest session on {show(day)}" }
  }

  held.filter(case => only.is_empty() or only.has(case.id)).sorted_by(case => latest_start(case))
}

fn latest_start(case: Case) -> Minute {
  case.latest_slot()?.start else panic("a case that was heard has a session")
}

spec fn was_sound(town: Town, case: Case, day: Day) -> Bool {
  is_noticed(town, case) and town.voters(case, day) >= case.voters_needed
}

// Why a hearing whose latest session was on `day` may have to be held again, if it may.
fn flaws(plan: Plan, case: Case, day: Day) -> List<Text> {
  claim result.is_empty() == was_sound(plan.town, case, day)

  unsent = concerns.unsent_notices(plan.town, case, plan.today)
  var found = unsent.map(words => "{case.id}'s {words}")
  if not plan.town.has_enough_voters(case, day) {
    found.push(concerns.shortage(plan.town, case, day))
  }

  found
}

fn closed_summary(ids: [Text], day: Day) -> Text {
  "Closed {ids.join(", ")} as heard on {show(day)}.\n"
}

// Closes the cases that were heard at the meeting on `day`, or just those in `only`.
pub fn heard(plan: Plan, day: Day, only: [Text]) -> Change {
  // It's refused for just the reasons that README.md gives.
  claim succeeds
    == ((any meeting in plan.town.meetings { meeting.day == day })
      and day <= plan.today
      and names_held_hearings(plan.town, day, only)
      and every case in plan.town.cases {
        if is_chosen(case, day, only) { was_sound(plan.town, case, day) }
      })

  // Each chosen case is closed, and no other.
  claim if succeeds {
    every id: Text {
      result.closed.has(id)
        == any case in plan.town.cases { case.id == id and is_chosen(case, day, only) }
    }
  }

  // The cases that it says it closed are just those that get the line.
  claim if succeeds {
    result.summary == closed_summary(result.closed, day)
      and (every id in result.closed { result.lines.has(id) })
      and every id, line in result.lines { result.closed.has(id) and line == "closed: heard" }
  }

  // Nobody's case is closed while it waits for a session, or if neighbors weren't told of it, or if
  // too few members were there for some of its evidence.
  claim if succeeds {
    every id, _ in result.lines {
      any case in plan.town.cases {
        case.id == id
          and case.latest_slot() is some(last)
          and last.day <= plan.today
          and is_noticed(plan.town, case)
          and plan.town.members.count(member => not member.was_away_for_evidence(case))
            >= case.voters_needed
          and every session in case.sessions {
            if session.present is some(names) {
              plan.town.members.count(member => names.has(member.name)) >= case.voters_needed
            }
          }
      }
    }
  }

  _ = find_meeting(plan.town, day)
  if day > plan.today {
    fail Refusal { message: "the meeting on {show(day)} is still to come" }
  }

  cases = cases_to_close(plan.town, day, only)
  found = cases.flat_map(case => flaws(plan, case, day))
  if not found.is_empty() {
    fail Refusal {
      message: "nothing was closed, since a hearing may have to be held again: {found.join("; ")}. To close only some cases, use --case",
    }
  }

  closed = cases.map(case => copy case.id)
  var lines = Map<Text, Text>()
  for id in closed { lines[id] = "closed: heard" }
  Change { lines, summary: closed_summary(closed, day), closed }
}
