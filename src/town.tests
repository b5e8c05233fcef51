import ./helpers { day, sample_case, sample_town, session }

fn obstacle_on(town: Town, hearing: Str, today: Str = "2027-01-07") -> Obstacle? {
  town.obstacle(sample_case("A", 0), day(hearing), day(today))
}

test "a case may be heard on its deadline, but not after it" {
  expect obstacle_on(sample_town([]), "2027-03-09") is none
  expect obstacle_on(sample_town([]), "2027-03-10") == :past_deadline
}

test "a notice can go out on its last safe day, but not after it" {
  expect obstacle_on(sample_town([]), "2027-01-26", today: "2027-01-12") is none
  expect obstacle_on(sample_town([]), "2027-01-26", today: "2027-01-13") == :late_notice("mail")
}

test "no notice goes out before the application is filed" {
  expect obstacle_on(sample_town([]), "2027-01-15", today: "2026-12-01") == :late_notice("mail")
}

test "absences and recusals add up" {
  var town = sample_town([])
  town.members[0].away.push(Span { first: day("2027-02-09"), last: day("2027-02-11") })
  town.members[1].sits_out.add("B")
  expect obstacle_on(town, "2027-02-09") is none

  town.members[1].sits_out.add("A")
  expect obstacle_on(town, each("2027-02-09", "2027-02-11")) == :too_few_voters
  expect obstacle_on(town, each("2027-02-08", "2027-02-12")) is none
}

test "a member who's missing from any session's list can't vote, even if newly appointed" {
  slot = Slot { day: day("2027-03-09"), start: 19 * 60 }
  var case = sample_case("A", 0)
  lists: List<List<Text>?> = [["Ann", "Bo"], none, ["Ann", "Cy"], none]
  case.sessions = lists.map(present => Session { slot, present })
  expect Member { name: "Ann" }.can_vote(case, slot.day)
  expect Member { name: each("Bo", "Cy", "Di") }.absence(case, slot.day) == :missed_session
}

test "sitting out is the first reason, and being away is the last" {
  slot = Slot { day: day("2027-03-09"), start: 19 * 60 }
  var case = Case { ..sample_case("A", 0), sessions: [session("2027-02-09", 19 * 60)] }
  case.go_on(Continuance { present: ["Ann"], next: slot })
  ann = Member { name: "Ann", away: [Span { first: slot.day, last: slot.day }] }
  expect ann.absence(case, slot.day) == :away
  expect Member { ..ann, name: "Bo" }.absence(case, slot.day) == :missed_session
  expect Member { ..ann, name: "Bo", sits_out: Set.of(["A"]) }.absence(case, slot.day) == :sits_out
}
