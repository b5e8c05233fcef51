// The command `sent`, which records that a notice has gone out.
import ./concerns
import ./days { Day, show }
import ./notices { Notice }
import ./plan { Plan }
import ./recording { Change, file_date }
import ./refusal { Refusal, find_meeting }
import ./report { show_all }
import ./town { Case }

// The notice of `case` that a `sent` command is about, if it's about that case at all.
spec fn chosen_notice(case: Case, day: Day, name: Str, only: [Text]) -> Notice? {
  if case.sessions.first()?.slot.day == day and (only.is_empty() or only.has(case.id)) {
    case.notices.first_where(notice => notice.name == name)
  } else {
    none
  }
}

// Whether there's a meeting that day, with that notice for some case, and for each one in `only`.
spec fn names_real_hearings(plan: Plan, day: Day, name: Str, only: [Text]) -> Bool {
  (any meeting in plan.town.meetings { meeting.day == day })
    and (any case in plan.town.cases { chosen_notice(case, day, name, only) is not none })
    and every id in only {
      any case in plan.town.cases {
        case.id == id and chosen_notice(case, day, name, only) is not none
      }
    }
}

// Records that a notice has gone out for a meeting's advertised hearings, or just for those in
// `only`. With no `dates`, it was mailed or posted today, or ordered for the issues on the agenda.
pub fn sent(plan: Plan, day: Day, name: Str, only: [Text], dates: [Day]) -> Change {
  // It's refused only if it names something that isn't there, or its dates won't do for a case.
  claim if fails {
    not names_real_hearings(plan, day, name, only) or any case in plan.town.cases {
      chosen_notice(case, day, name, only) is some(notice)
        and not concerns.is_given(plan.town, case, notice, day)
        and not accepts(plan, case, notice, day, dates)
    }
  }

  claim if succeeds { names_real_hearings(plan, day, name, only) }

  // Each case that was still waiting for the notice gets a line.
  claim if succeeds {
    every case in plan.town.cases {
      if chosen_notice(case, day, name, only) is some(notice) {
        concerns.is_given(plan.town, case, notice, day)
          or (accepts(plan, case, notice, day, dates) and result.lines.has(case.id))
      }
    }
  }

  // No other case does, and no line records a notice that breaks the rules.
  claim if succeeds {
    every id, line in result.lines {
      any case in plan.town.cases {
        case.id == id
          and chosen_notice(case, day, name, only) is some(notice)
          and not concerns.is_given(plan.town, case, notice, day)
          and dates_to_record(plan, case, notice, day, dates) returns appears
          and may_record(plan, case, notice, appears, day)
          and line == sent_line(name, appears, day)
      }
    }
  }

  _ = find_meeting(plan.town, day)
  var lines = Map<Text, Text>(), summary = "", found = Set<Text>()
  for index, case in plan.town.cases {
    invariant every at in 0..index {
      if chosen_notice(plan.town.cases[at], day, name, only) is not none {
        found.has(plan.town.cases[at].id)
      }
    }

    invariant every id in found {
      any other in plan.town.cases {
        other.id == id and chosen_notice(other, day, name, only) is not none
      }
    }

    if case.first_slot()?.day != day or not (only.is_empty() or only.has(case.id)) { continue }
    notice = case.notices.first_where(notice => notice.name == name) else continue
    found.add(case.id)
    if concerns.progress(plan.town, case, notice, day, plan.today) is :sent(earlier) {
      summary.add("{case.id}: {name} was recorded already, for {show_all(earlier)}\n")
      continue
    }

    appears = dates_to_record(plan, case, notice, day, dates)
    lines[case.id] = sent_line(name, appears, day)
    summary.add("{case.id}: recorded {name} for {show_all(appears)}\n")
  }

  wanted = "advertised for {show(day)} with a notice named '{name}'"
  if only.first_where(id => not found.has(id)) is some(id) {
    fail Refusal { message: "{id} isn't {wanted}" }
  }

  if found.is_empty() { fail Refusal { message: "no case is {wanted}" } }
  Change { lines, summary }
}

fn sent_line(name: Str, appears: [Day], hearing: Day) -> Text {
  "sent: {name} on {appears.map(date => file_date(date)).join(", ")} for {file_date(hearing)}"
}

// Whether a notice that hasn't been given yet can be recorded, for the dates that the clerk named.
spec fn accepts(plan: Plan, case: Case, notice: Notice, hearing: Day, dates: [Day]) -> Bool {
  if not dates.is_empty() {
    return may_record(plan, case, notice, dates.sorted(), hearing)
  }

  if notice.newspaper is none { return may_record(plan, case, notice, [plan.today], hearing) }
  plan.town.has_time_for(notice, case, hearing, plan.today)
}

fn dates_to_record(
  plan: Plan,
  case: Case,
  notice: Notice,
  hearing: Day,
  dates: [Day],
) -> List<Day> {
  claim if not concerns.is_given(plan.town, case, notice, hearing) {
    succeeds == accepts(plan, case, notice, hearing, dates)
  }

  claim if succeeds { may_record(plan, case, notice, result, hearing) }
  claim if succeeds {
    if not dates.is_empty() {
      result == dates.sorted()
    } else if notice.newspaper is none {
      result == [plan.today]
    } else {
      concerns.progress(plan.town, case, notice, hearing, plan.today) is :due(timing)
        and result == timing.appears
    }
  }

  appears = if dates.is_empty() { usual_dates(plan, case, notice, hearing) } else { dates.sorted() }
  check_dates(plan, case, notice, appears, hearing)
  appears
}

fn usual_dates(plan: Plan, case: Case, notice: Notice, hearing: Day) -> List<Day> {
  if notice.newspaper is none { return [plan.today] }
  :due(timing) = concerns.progress(plan.town, case, notice, hearing, plan.today) else fail Refusal {
    message: "it's too late to order '{notice.name}' for {case.id}. If it was ordered earlier, give each issue's date with --on",
  }

  timing.appears
}

spec fn may_record(plan: Plan, case: Case, notice: Notice, appears: [Day], hearing: Day) -> Bool {
  notice.is_timely(plan.town.office, case.filed, appears, hearing)
    and (notice.newspaper is not none or every day in appears { day <= plan.today })
}

fn check_dates(plan: Plan, case: Case, notice: Notice, appears: [Day], hearing: Day) {
  claim succeeds == may_record(plan, case, notice, appears, hearing)

  subject = "'{notice.name}' for {case.id} on {show_all(appears)}"
  if notice.defect(plan.town.office, case.filed, appears, hearing) is some(defect) {
    fail Refusal { message: "{subject} doesn't count, because {defect.message}" }
  }

  // An ad is recorded when it's ordered, so only its dates may be still to come.
  if notice.newspaper is none and appears.any(day => day > plan.today) {
    fail Refusal { message: "{subject} can't be recorded until it has gone out" }
  }
}
