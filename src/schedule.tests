import random
import ./helpers { day, sample_case, sample_town, session }
import ./town { Case, HeardCase, Length, Session, Span }
import ./values

fn agenda(town: Town, effort: Int? = none) -> List<Text> {
  place_cases(town, day("2027-01-07"), effort).placements.map(placement => {
    slot = placement.slot() else return "off"
    "{days.show(slot.day)[9..]} {values.show_minute(slot.start)}"
  })
}

pub fn advertised(id: Str, group: Size, date: Str, start: Minute) -> Case {
  Case { ..sample_case(id, group), sessions: [session(date, start)] }
}

fn urgent(id: Str, group: Size) -> Case {
  Case { ..sample_case(id, group), deadline: day("2027-01-26") }
}

test "cases fill the soonest evenings, up to the hour and the deadline" {
  expect agenda(sample_town(List.filled_by(7, n => sample_case("{n}", n)))) == [
    "01-26 7:00 pm", "01-26 8:00 pm", "02-09 7:00 pm", "02-09 8:00 pm", "03-09 7:00 pm",
    "03-09 8:00 pm", "off",
  ]
}

test "related cases are heard back to back, on an evening that suits them all" {
  var town = sample_town([sample_case("A", 0), sample_case("B", 1), sample_case("C", 0)])
  expect agenda(town) == ["01-26 7:00 pm", "02-09 7:00 pm", "01-26 8:00 pm"]

  town.members[0].sits_out.add("C")
  town.members[1].away.push(Span { first: day("2027-01-26"), last: day("2027-01-26") })
  expect agenda(town) == ["02-09 7:00 pm", "01-26 7:00 pm", "02-09 8:00 pm"]
}

test "related cases that are too long for an evening aren't split" {
  expect agenda(sample_town(["A", "B", "C"].map(id => sample_case(id, 0)))) == ["off", "off", "off"]
}

test "a case that isn't advertised moves for a newer one with a nearer deadline" {
  expect agenda(sample_town([sample_case("A", 0), sample_case("B", 1), urgent("C", 2)]))
    == ["01-26 7:00 pm", "02-09 7:00 pm", "01-26 8:00 pm"]
}

test "an advertised case doesn't, even if the newer one then misses its deadline" {
  cases = [
    advertised("A", 0, "2027-01-26", 19 * 60),
    advertised("B", 1, "2027-01-26", 20 * 60),
    urgent("C", 2),
  ]
  expect agenda(sample_town(cases)) == ["01-26 7:00 pm", "01-26 8:00 pm", "off"]
}

test "the later filing gives way, even if its deadline is the nearer" {
  later = Case { ..sample_case("B", 1), deadline: day("2027-02-09") }
  expect agenda(sample_town([sample_case("A", 0), later, urgent("C", 2)]))
    == ["01-26 7:00 pm", "02-09 7:00 pm", "01-26 8:00 pm"]
}

test "a case fills the time before an advertised one only if it fits" {
  short = Case { ..sample_case("C", 2), length: 30 }
  cases = [advertised("A", 0, "2027-01-26", 19 * 60 + 30), sample_case("B", 1), short]
  expect agenda(sample_town(cases)) == ["01-26 7:30 pm", "02-09 7:00 pm", "01-26 7:00 pm"]
}

test "a case joins a related one that's advertised, if there's room" {
  first = advertised("A", 0, "2027-02-09", 19 * 60 + 30)
  expect agenda(sample_town([first, Case { ..sample_case("B", 0), length: 30 }]))[1]
    == "02-09 7:00 pm"
  expect agenda(sample_town([first, sample_case("B", 0)]))[1] == "01-26 7:00 pm"
}

fn taking(minutes: Length, take case: Case) -> Case { Case { ..case, length: minutes } }

test "the later filing gives way to a companion, even if its deadline is the nearer" {
  cases = [
    taking(30, advertised("A", 0, "2027-01-26", 19 * 60)),
    taking(45, sample_case("B", 1)),
    taking(45, Case { ..sample_case("D", 2), deadline: day("2027-02-09") }),
    taking(30, sample_case("C", 0)),
  ]
  expect agenda(sample_town(cases))
    == ["01-26 7:00 pm", "01-26 8:00 pm", "02-09 7:00 pm", "01-26 7:30 pm"]
}

test "nobody is put off for a companion if all fit around the advertised hearing" {
  cases = [
    taking(15, advertised("A", 0, "2027-01-26", 20 * 60)),
    taking(45, sample_case("B", 1)),
    taking(30, sample_case("D", 2)),
    taking(30, sample_case("C", 0)),
  ]
  expect agenda(sample_town(cases))
    == ["01-26 8:00 pm", "01-26 8:15 pm", "01-26 7:00 pm", "01-26 7:30 pm"]
}

test "a companion comes just before a relative that's advertised for after hours" {
  cases = [
    taking(45, advertised("E", 1, "2027-01-26", 19 * 60 + 45)),
    advertised("A", 0, "2027-01-26", 21 * 60 + 15),
    taking(30, sample_case("C", 0)),
  ]
  expect agenda(sample_town(cases))[2] == "01-26 8:30 pm"
}

fn continued(take case: Case, date: Str, start: Minute) -> Case {
  case.sessions.push(session(date, start))
  case
}

test "a continued hearing is fixed at its latest session, where a companion joins it" {
  opened = advertised("A", 0, "2027-01-26", 19 * 60)
  cases = [
    continued(continued(opened, "2027-02-09", 19 * 60), "2027-03-09", 20 * 60),
    sample_case("C", 0),
  ]
  expect agenda(sample_town(cases)) == ["03-09 8:00 pm", "03-09 7:00 pm"]
}

test "a session keeps its time once its hearing is continued, but draws no companion" {
  first = continued(advertised("A", 0, "2027-02-09", 19 * 60), "2027-03-23", 19 * 60)
  expect agenda(sample_town([first, sample_case("C", 0)]))[1] == "01-26 7:00 pm"

  others = List.filled_by(3, n => sample_case("{n}", n + 1))
  expect agenda(sample_town([first] + others))[3] == "02-09 8:00 pm"
}

// With an effort of 0 every search gives up, so a companion can only join by a trade.
test "of two that could trade with a companion, the later filing gives way" {
  cases = [
    advertised("A", 0, "2027-01-26", 19 * 60),
    taking(30, sample_case("B", 1)),
    taking(30, sample_case("D", 2)),
    taking(30, sample_case("C", 0)),
  ]
  expect agenda(sample_town(cases), effort: 0)
    == ["01-26 7:00 pm", "01-26 8:30 pm", "02-09 7:00 pm", "01-26 8:00 pm"]
}

test "the first companion filed has first claim on a trade" {
  cases = [
    taking(30, advertised("A", 0, "2027-01-26", 19 * 60)),
    taking(30, advertised("E", 1, "2027-01-26", 19 * 60 + 30)),
    sample_case("B", 2),
    sample_case("C", 0),
    sample_case("F", 1),
  ]
  expect agenda(sample_town(cases), effort: 0)[2..]
    == ["02-09 7:00 pm", "01-26 8:00 pm", "02-09 8:00 pm"]
}

test "a case takes another stretch of its evening, so that a companion can trade" {
  cases = [
    taking(30, advertised("A", 0, "2027-01-26", 20 * 60)),
    taking(30, urgent("B", 1)),
    taking(15, urgent("D", 2)),
    taking(30, sample_case("E", 3)),
    taking(45, sample_case("C", 0)),
  ]
  expect agenda(sample_town(cases), effort: 0)
    == ["01-26 8:00 pm", "01-26 8:30 pm", "01-26 7:00 pm", "02-09 7:00 pm", "01-26 7:15 pm"]
}

test "a companion that plainly can't join isn't in doubt, though an earlier one is" {
  town = sample_town([
    advertised("A", 0, "2027-02-09", 19 * 60),
    advertised("E", 1, "2027-01-26", 19 * 60),
    urgent("U", 2),
    taking(30, sample_case("B", 3)),
    taking(30, sample_case("D", 4)),
    sample_case("C", 0),
    sample_case("F", 1),
  ])
  expect agenda(town, effort: 50)[5..] == ["03-09 7:00 pm", "03-09 8:00 pm"]
  expect place_cases(town, day("2027-01-07"), effort: 50).apart_in_doubt.keys() == [0]
}

pub fn random_town(edit rng: random.Rng) -> Town {
  var town = sample_town([])
  for n in 0..rng.below(12) {
    var case = sample_case("{n}", rng.below(10))
    case.length = Length(15 * (1 + rng.below(5)))
    case.deadline = day("2027-01-20") + rng.below(70)
    if rng.below(5) == 0 {
      start = Minute(18 * 60 + 45 + 15 * rng.below(11))
      case.sessions.push(Session { slot: Slot { day: town.meetings[rng.below(4)].day, start } })
    }

    if rng.below(3) == 0 { town.members[rng.below(3)].sits_out.add(case.id) }
    town.cases.push(case)
  }

  for meeting in town.meetings {
    if rng.below(2) == 0 {
      town.members[rng.below(3)].away.push(Span { first: meeting.day, last: meeting.day })
    }
  }

  town
}

// place_cases panics if a calendar fails its audit, so this also tests that none does.
test "an unrelated new filing never costs an older case its place on the calendar" (seed: u64) {
  var rng = random.new(seed)
  var town = random_town(edit rng)
  today = day("2027-01-07") + rng.below(10)
  before = place_cases(town, today).placements
  town.cases.push(urgent("new", 99))
  after = place_cases(town, today).placements
  for index, placement in before {
    if placement is :proposed(_) {
      expect after[index] is :proposed(_)
    } else {
      expect after[index] == placement
    }
  }
}

// A file's cases all need a notice, which keeps them off today's meeting anyway.
test "no hearing is proposed on top of one that was held today, but later it may be" {
  var town = sample_town([Case { ..sample_case("A", 0), notices: [] }])
  town.heard = [HeardCase { group: 1, length: 45, sessions: [session("2027-01-26", 19 * 60)] }]
  expect place_cases(town, day("2027-01-26")).placements[0].slot()?.start == 19 * 60 + 45
  expect place_cases(town, day("2027-01-25")).placements[0].slot()?.start == 19 * 60
}
