import ./helpers { day, sample_case, sample_town, session }
import ./town { Continuance, Sent, Span }

fn lines(town: Town, today: Str) -> List<Text> {
  find(town, day(today), schedule.place_cases(town, day(today)).placements).flat_map(concern => {
    [concern.heading] + concern.details.filter(detail => detail != how_to_start_over)
  })
}

// Its letter is due by January 26.
fn advertised(id: Str, mailed: [Str] = []) -> Case {
  Case {
    ..sample_case(id, 0),
    sessions: [session("2027-02-09", 19 * 60)],
    sent: mailed.map(date => Sent { notice: "mail", appears: [day(date)] }),
  }
}

fn thin_out(edit town: Town) {
  town.members[0].sits_out.add("A")
  town.members[1].away.push(Span { first: day("2027-02-09"), last: day("2027-02-09") })
}

const shortage_line = "1 of the 2 members needed can vote on A (Ann sits out, Bo is away)"

test "a case with no hearing has a reason for each meeting before its deadline" {
  var town = sample_town([sample_case("A", 0), Case { ..sample_case("B", 0), length: 61 }])
  thin_out(edit town)
  expect lines(town, "2027-01-13") == [
    "A, B are related, and have no hearing, and must be heard by Tue 2027-03-09",
    "Tue 2027-01-26: 'mail' can't go out in time for A",
    "Tue 2027-02-09: {shortage_line}",
    "Tue 2027-03-09: there's no room for 121 minutes before 9:00 pm",
  ]

  expect lines(town, "2027-03-10")[1..] == ["That day has passed."]
  town.meetings.clear()
  expect lines(town, "2027-01-13")[1..] == ["There's no meeting by then."]
}

test "a notice is a concern once its last safe day has gone by with no record" {
  expect lines(sample_town([advertised("A")]), "2027-01-26") == []
  expect lines(sample_town([advertised("A", ["2027-01-26"])]), each("2027-01-27", "2027-02-09"))
    == []
  expect lines(sample_town([advertised("A")]), "2027-01-27") == [
    "A is advertised for Tue 2027-02-09, and has to be heard by Tue 2027-03-09",
    "'mail' was due by Tue 2027-01-26, and isn't recorded as sent",
  ]
}

test "a notice that was sent late doesn't count, even after the hearing's day" {
  expect lines(sample_town([advertised("A", ["2027-01-27"])]), "2027-02-10")[1..] == [
    "the 'mail' that was sent doesn't count, because it's too close to the hearing",
    "'mail' was due by Tue 2027-01-26, and isn't recorded as sent",
    "If it was held, add the line 'closed: heard' to the case.",
    "If it was continued, run 'continue'.",
  ]
}

test "an advertised hearing is flagged when the facts change under it" {
  late = Case { ..advertised("A"), deadline: day("2027-02-08"), length: 121 }
  var town = sample_town([late, advertised("B")])
  thin_out(edit town)
  expect lines(town, "2027-01-07")[1..5] == [
    shortage_line,
    "the hearing is after the deadline",
    "the hearing doesn't fit in the meeting's hours",
    "the hearing overlaps that of B",
  ]
}

test "a hearing whose day has passed is flagged, but not for its place in the evening" {
  on_time = advertised("A", ["2027-01-26"])
  expect lines(sample_town([on_time]), each("2027-02-10", "2027-06-01"))[1..] == [
    "If it was held, add the line 'closed: heard' to the case.",
    "If it was continued, run 'continue'.",
  ]

  late = Case { ..advertised("A"), deadline: day("2027-02-08"), length: 121 }
  var town = sample_town([late, advertised("B")])
  thin_out(edit town)
  expect lines(town, "2027-02-10")[1..6] == [
    "'mail' was due by Tue 2027-01-26, and isn't recorded as sent",
    shortage_line,
    "the hearing is after the deadline",
    "If it was held, add the line 'closed: heard' to the case.",
    "If it was continued, run 'continue'.",
  ]
}

test "a search that was given up isn't reported as a full evening" {
  found = find(sample_town([sample_case("A", 0)]), day("2027-01-07"), [:undecided])
  expect found[0].details[0].ends_with("though there were too many arrangements to try them all")
}

test "a hearing that's advertised too soon after the filing has no day for its notice" {
  hasty = Case { ..advertised("A"), filed: day("2027-02-01") }
  expect lines(sample_town([hasty]), "2027-02-01")[1..]
    == ["there's no day on which 'mail' could go out"]
}

test "a board that's too small is reported, though nobody is missing" {
  town = sample_town([Case { ..advertised("A"), voters_needed: 4 }])
  expect lines(town, "2027-01-07")[1..] == ["3 of the 4 members needed can vote on A"]
}

// It was opened on February 9, and goes on after its old deadline.
fn continued(id: Str) -> Case {
  var case = advertised(id, ["2027-01-26"])
  case.go_on(Continuance { present: ["Ann", "Bo"], next: session("2027-03-23", 19 * 60).slot })
  case
}

test "a continued hearing needs no attention up to its day to finish, if it has one" {
  limits: List<Day?> = [none, day("2027-03-23")]
  case = Case { ..continued("A"), finish_by: each(limits), deadline: day("2027-02-09") }
  expect lines(sample_town([case]), each("2027-02-09", "2027-03-23")) == []
  expect lines(
    sample_town([Case { ..advertised("A"), finish_by: day("2027-02-08") }]),
    "2027-01-07",
  ) == []
}

test "a continued hearing is flagged for the same causes as an advertised one" {
  late = Case { ..continued("A"), finish_by: day("2027-03-22"), length: 121, sent: [] }
  var town = sample_town([late, continued("B")])
  town.members[0].sits_out.add("A")
  expect lines(town, "2027-02-10")[..6] == [
    "A is continued to Tue 2027-03-23, and has to be finished by Mon 2027-03-22",
    "'mail' was due by Tue 2027-01-26, and isn't recorded as sent",
    "1 of the 2 members needed can vote on A (Ann sits out, Cy missed a session)",
    "the hearing is after the deadline",
    "the hearing doesn't fit in the meeting's hours",
    "the hearing overlaps that of B",
  ]
}

test "a continued hearing is flagged if it was opened late" {
  expect lines(sample_town([Case { ..continued("A"), deadline: day("2027-02-08") }]), "2027-02-10")
    == [
      "A is continued to Tue 2027-03-23",
      "the hearing was opened after its deadline of Mon 2027-02-08",
      "To start over, delete the case's 'advertised', 'sent' and 'continued' lines.",
    ]
}
