// Lists every calendar that a small town could have, and checks that the scheduler picks the best.
// It shares only the test of whether a case may be heard on a day.
import random
import ./days { Day }
import ./helpers { day, sample_case, sample_town, session }
import ./plan { Plan }
import ./report
import ./schedule { Placement, Schedule }
import ./town { Case, Length, Minute, Session, Slot, Span, Town }

fn slots(case: Case) -> List<Slot> { case.sessions.map(each => each.slot) }

// A run of a meeting's minutes that no advertised or continued hearing takes.
data Stretch { day: Day, start: Int, minutes: Int }

// Whether the latest session of `case` is on that evening, with no other session in between.
fn Stretch.is_next_to(self, case: Case, town: Town) -> Bool {
  slot = slots(case).last() else return false
  slot.day == @day and not town.cases.any(other => {
    slots(other).any(between => {
      between.day == @day and min(@start, slot.start) < between.start < max(@start, slot.start)
    })
  })
}

fn stretches_in(town: Town) -> List<Stretch> {
  var stretches = List<Stretch>()
  for meeting in town.meetings {
    var start = Int(meeting.starts)
    for minute in meeting.starts..=meeting.ends {
      is_taken = town.cases.any(case => {
        slots(case).any(slot => {
          slot.day == meeting.day and slot.start <= minute < slot.start + case.length
        })
      })

      if is_taken or minute == meeting.ends {
        if start < minute {
          stretches.push(Stretch { day: meeting.day, start, minutes: minute - start })
        }

        start = minute + 1
      }
    }
  }

  stretches
}

// Waiting cases that go as one, and their advertised relatives. `first` is a position in the town.
data Party { first: Size, waiting: List<Case>, advertised: List<Case> }

fn parties_in(town: Town) -> List<Party> {
  var parties = List<Party>()
  for first, case in town.cases {
    related = town.cases.filter(other => other.group == case.group)
    waiting = related.filter(other => other.sessions.is_empty())
    if waiting.first()?.id == case.id {
      advertised = related.filter(other => not other.sessions.is_empty())
      parties.push(Party { first, waiting, advertised })
    }
  }

  parties
}

fn Party.minutes(self) -> Int { @waiting.sum(case => Int(case.length)) }

fn Party.joins_in(self, stretch: Stretch?) -> Bool {
  stretch is some(heard) and @advertised.any(case => slots(case).last()?.day == heard.day)
}

// Where each party is heard, if it is.
type Arrangement = List<Stretch?>

fn all_arrangements(town: Town, parties: [Party], today: Day) -> List<Arrangement> {
  stretches = stretches_in(town)
  var arrangements: List<Arrangement> = [[]]
  for party in parties {
    allowed = stretches.filter(stretch => {
      party.waiting.all(case => town.obstacle(case, stretch.day, today) is none)
    })

    var longer = List<Arrangement>()
    for earlier in arrangements {
      longer.push(earlier + [none])
      for stretch in allowed {
        var used = party.minutes()
        for at, other in earlier {
          if other == stretch { used += parties[at].minutes() }
        }

        if used <= stretch.minutes { longer.push(earlier + [stretch]) }
      }
    }

    arrangements = longer
  }

  arrangements
}

// What's wrong with a calendar, the worst thing first. Each list is in order of filing, so the
// least of these is the calendar that the rules call for.
data Faults {
  is_left_off: List<Bool> = [],
  is_apart: List<Bool> = [],
  evenings: List<(Bool, Day)> = [],  // The Bool is false for a stretch that's next to a relative.
  starts: List<Int> = [],
}

Faults is Ordered

fn faults_of(town: Town, parties: [Party], arrangement: Arrangement) -> Faults {
  var faults = Faults {}
  for at, party in parties {
    faults.is_left_off.push(arrangement[at] is none)
    stretch = arrangement[at] else continue
    faults.is_apart.push(not party.joins_in(stretch))
    has_neighbor = party.advertised.any(case => stretch.is_next_to(case, town))
    faults.evenings.push((not has_neighbor, stretch.day))
    faults.starts.push(stretch.start)
  }

  faults
}

fn scheduled(town: Town, parties: [Party], placements: [Placement]) -> Arrangement {
  stretches = stretches_in(town)
  parties.map(party => {
    slot = placements[party.first].slot() else return none
    stretches.last_where(stretch => (stretch.day, stretch.start) <= (slot.day, Int(slot.start)))
  })
}

// Its three evenings are crowded, and about half of its waiting cases have an advertised relative.
// Some hearings are continued from one of those evenings to another.
fn crowded_town(edit rng: random.Rng) -> Town {
  var town = sample_town([])
  for meeting in town.meetings[..3] {
    var start = Int(meeting.starts)
    for _ in 0..rng.below(3) {
      if rng.below(3) == 0 { start += 15 * (1 + rng.below(3)) }
      var case = sample_case("advertised {town.cases.size}", rng.below(4))
      case.length = Length(15 * (1 + rng.below(3)))
      case.sessions.push(Session { slot: Slot { day: meeting.day, start: Minute(start) } })
      start += case.length
      town.cases.push(case)
    }

    if rng.below(3) == 0
        and edit town.cases.first_where(case => slots(case).all(slot => slot.day < meeting.day))
          is some(case) {
      case.sessions.push(Session { slot: Slot { day: meeting.day, start: Minute(start) } })
    }

    if rng.below(2) == 0 {
      town.members[0].away.push(Span { first: meeting.day, last: meeting.day })
    }
  }

  for n in 0..3 + rng.below(4) {
    var case = sample_case("{n}", if rng.below(2) == 0 { rng.below(4) } else { 4 + n })
    case.length = Length(15 * (1 + rng.below(5)))
    if rng.below(3) == 0 { case.deadline = town.meetings[rng.below(2)].day }
    if rng.below(5) == 0 { town.members[1].sits_out.add(case.id) }
    town.cases.push(case)
  }

  rng.shuffle(edit town.cases)
  town
}

test "no calendar is better than the one that's proposed" (seed: u64) {
  set_time_limit(120s)
  var rng = random.new(seed)
  today = day("2027-01-07")
  for _ in 0..10 {
    town = crowded_town(edit rng)
    parties = parties_in(town)
    best = all_arrangements(town, parties, today).map(each => faults_of(town, parties, each)).min()
    Schedule { placements, apart_in_doubt } = schedule.place_cases(town, today)
    expect faults_of(town, parties, scheduled(town, parties, placements)) == best
    expect apart_in_doubt.is_empty()
  }
}

// From giving up on every search, to giving up on few of a small town's.
const small_efforts = [0, 50, 100, 200]

fn Party.has_relatives(self) -> Bool { @waiting.size + @advertised.size > 1 }

// Whether two parties have traded evenings, and every other has kept its own.
fn is_trade(was: Arrangement, now: Arrangement, first: Size, second: Size) -> Bool {
  var evenings = was.map(stretch => stretch?.day)
  evenings.swap(first, second)
  now.map(stretch => stretch?.day) == evenings
}

// Whether a case's own entry on the agendas says that the search gave up on joining.
fn has_caveat(agendas: Str, case: Case) -> Bool {
  entry = agendas.cut_text("  {case.id}  [").1 else return false
  for line in entry.lines()[1..] {
    if not line.starts_with("            ") { break }
    if line.contains(", though not every arrangement was tried)") { return true }
  }

  false
}

// Checks that a companion says so if it's apart when it needn't be, and that no other case does.
fn check_caveats(plan: Plan, parties: [Party], arrangements: [Arrangement]) {
  agendas = report.calendar(plan)
  found = scheduled(plan.town, parties, plan.placements)
  expect not plan.town.cases.any(case => not case.sessions.is_empty() and has_caveat(agendas, case))
  for at, party in parties {
    is_apart = found[at] is not none and not party.joins_in(found[at])
    joining = arrangements.filter(other => party.joins_in(other[at]))
    could_join = joining.any(other => {
      (every each in 0..parties.size { found[each] is none or other[each] is not none })
        and every earlier in 0..at {
          not parties[earlier].joins_in(found[earlier]) or parties[earlier].joins_in(other[earlier])
        }
    })

    for case in party.waiting {
      if is_apart and could_join { expect has_caveat(agendas, case) }
      if not is_apart or joining.is_empty() { expect not has_caveat(agendas, case) }
    }
  }
}

// What giving up cost in one calendar.
data Losses { has_undecided: Bool, has_needless_parting: Bool }

// Checks what has to hold even when searches give up.
fn check_hurried(town: Town, today: Day, effort: Int) -> Losses {
  parties = parties_in(town)
  arrangements = all_arrangements(town, parties, today)
  Schedule { placements, apart_in_doubt } = schedule.place_cases(town, today, effort)
  found = scheduled(town, parties, placements)
  faults = faults_of(town, parties, found)
  expect arrangements.has(found)
  check_caveats(
    Plan { town, today, placements, apart_in_doubt, concerns: [] },
    parties,
    arrangements,
  )

  // A party is told that there's no room only if no calendar holds it and those heard before it.
  for at, party in parties {
    if placements[party.first] is not :left_off { continue }
    expect not arrangements.any(other => {
      other[at] is not none
        and every earlier in 0..at { found[earlier] is none or other[earlier] is not none }
    })
  }

  // No party could get a hearing, join its relative or be heard sooner in time that's left free.
  for at in 0..parties.size {
    for other in arrangements {
      if other[..at] == found[..at] and other[at + 1..] == found[at + 1..] {
        expect faults <= faults_of(town, parties, other)
      }
    }
  }

  // No companion that's apart could join by trading evenings with a case that has no relatives.
  for at, party in parties {
    if found[at] is none or party.joins_in(found[at]) { continue }
    for other, partner in parties {
      if partner.has_relatives() or not party.joins_in(found[other]) { continue }
      expect not arrangements.any(traded => is_trade(found, traded, at, other))
    }
  }

  // If the plan doesn't say that it gave up, just the right cases are heard.
  best =
    arrangements.map(each => faults_of(town, parties, each)).min() else panic("there's always one")
  has_undecided = placements.has(:undecided)
  expect has_undecided or faults.is_left_off == best.is_left_off
  Losses {
    has_undecided,
    has_needless_parting: not has_undecided and faults.is_apart != best.is_apart,
  }
}

test "a search that gives up still leaves a fair calendar" (seed: u64) {
  set_time_limit(120s)
  var rng = random.new(seed)
  town = crowded_town(edit rng)
  for effort in small_efforts { _ = check_hurried(town, day("2027-01-07"), effort) }
}

test "those efforts are small enough to give up, both on a hearing and on joining" {
  set_time_limit(120s)
  var rng = random.new(1)
  effort = each(small_efforts)
  losses =
    List.filled_by(400, _ => check_hurried(crowded_town(edit rng), day("2027-01-07"), effort))
  expect losses.any(each => each.has_undecided) and losses.any(each => each.has_needless_parting)
}

// C can join A only if B and D both move, and until it does, it's in the way of F's joining E.
test "a companion says that the search gave up, if that left an earlier one in its way" {
  late = Case { ..sample_case("B", 2), filed: day("2027-01-20"), length: 30 }
  town = sample_town([
    Case { ..sample_case("A", 0), sessions: [session("2027-02-09", 19 * 60)] },
    Case { ..sample_case("E", 1), sessions: [session("2027-01-26", 19 * 60)] },
    late,
    Case { ..late, id: "D", group: 3 },
    Case { ..sample_case("C", 0), deadline: day("2027-02-09") },
    sample_case("F", 1),
  ])
  expect check_hurried(town, day("2027-01-07"), effort: each(0..6)).has_needless_parting
}
