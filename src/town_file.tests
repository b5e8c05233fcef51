import ./helpers { day, rules_text, session }
import ./town { Slot, Span }

fn case_text(id: Str, filed: Str, more: Str = "") -> Text {
  "case {id}\n  kind: variance\n  filed: {filed}\n{more}\n"
}

fn mistake_in(rest: Str) -> Text {
  _ = parse(rules_text + rest) catch e { return "{e.line}: {e.message}" }
  "no mistake"
}

const advertised = "  advertised: 2027-02-09 at 7:30 pm\n"

test "members and meetings" {
  found = parse(
    rules_text + case_text("A", "2027-01-04") + """
      member Ann Lee
        away: 2027-02-09, 2027-03-01 to 2027-03-05
        sits out: A
      meeting 2027-03-09
        ends by: 10:30 pm
      meeting 2027-02-09
      """
  )

  expect found.members[0].sits_out.has("A")
  expect found.members[0].away[1] == Span { first: day("2027-03-01"), last: day("2027-03-05") }
  expect found.meetings == [
    Meeting { day: day("2027-02-09"), starts: 19 * 60, ends: 21 * 60 },
    Meeting { day: day("2027-03-09"), starts: 19 * 60, ends: 22 * 60 + 30 },
  ]
}

test "cases come in order of filing, with deadlines by the town's rules" {
  cases = parse(
    rules_text
      + case_text("rolled", "2027-01-07")
      + case_text("plain", "2027-01-04")
      + case_text("agreed", "2027-01-07", "  deadline: 2027-04-03\n  takes: 5 minutes")
  ).cases

  expect cases.map(case => "{case.id} {days.show(case.deadline)} {case.length}")
    == ["plain Wed 2027-03-10 60", "rolled Mon 2027-03-15 60", "agreed Sat 2027-04-03 5"]
}

test "cases stay related through one that was withdrawn" {
  cases = parse(
    rules_text
      + case_text("A", "2027-01-04", "  related: B")
      + case_text("C", "2027-01-04")
      + case_text("D", "2027-01-04")
      + "case B\n  closed: withdrawn\n  related: C"
  ).cases

  expect cases.map(case => case.group == cases[0].group) == [true, true, false]
}

test "what was advertised and sent" {
  sent = "  sent: ad on 2027-01-21, 2027-01-28 for 2027-02-09"
  case = parse(
    rules_text + case_text("A", "2027-01-04", advertised + sent) + "meeting 2027-02-09"
  ).cases[0]
  expect case.sessions == [session("2027-02-09", 19 * 60 + 30)]
  expect case.sent == [Sent { notice: "ad", appears: [day("2027-01-21"), day("2027-01-28")] }]
}

test "a slip that would lose a rule or add a vote is refused" {
  expect mistake_in("member Ann\nmember ANN") == "25: member ANN: this is in the file twice"
  expect mistake_in("member Ann\naway: 2027-02-09").starts_with("25: indent this line")
  expect mistake_in("member Ann\n  sits out: Z") == "25: sits out: the file has no case named 'Z'"
  expect mistake_in("meeting 2027-02-09\n  starts: 9 pm").contains("has to end after it starts")
  expect mistake_in(case_text("A", "2027-01-04", "  related: Z")).starts_with("27: related: ")
  expect mistake_in(case_text("A", "2027-01-04", "  closed: no")).starts_with("27: closed: ")
  expect mistake_in(case_text("A", "2027-01-04", "  deadline: 2026-04-01")).contains("before")
  expect mistake_in(case_text("A", "9999-12-01")).contains("outside the years")
  expect mistake_in(case_text("A", "2027-01-04", advertised)).contains("no meeting on that day")
}

test "a closed case whose heading is lost doesn't close the case above it" {
  withdrawn = case_text("B", "2027-01-05", "  closed: withdrawn")
  expect mistake_in(case_text("A", "2027-01-04") + "# " + withdrawn)
    == "29: this line is under a heading that's commented out"
  expect mistake_in(case_text("A", "2027-01-04") + withdrawn.replace("case B", ""))
    == "29: kind: this is given twice"
}

test "no open case vanishes when a heading is lost" (are_closed: [Bool; 4]) {
  lost = each(0..=4)         // With 4, none is.
  mark = each("# ", "  # ")  // An indented comment doesn't count as a heading.
  var text: Text = rules_text, open = List<Text>()
  for n, is_closed in are_closed {
    if n == lost { text.add(mark) }
    text.add(case_text("c{n}", "2027-01-04", if is_closed { "  closed: heard" } else { "" }))
    if not is_closed { open.push("c{n}") }
  }

  found = parse(text) catch _ {
    expect lost < 4
    return
  }

  expect found.cases.map(case => case.id) == open
}

test "a notice counts only for the hearing that it named" {
  start = "meeting 2027-02-09\n" + case_text("A", "2027-01-04", advertised)
  expect mistake_in(start + "  sent: mail on 2027-01-11 for 2027-01-26")
    .contains("isn't advertised")
  expect mistake_in(start + "  sent: sign on 2027-01-11 for 2027-02-09").contains("no notice named")
  expect mistake_in(start + "  sent: mail 2027-01-11").contains("expected a line such as")
  expect mistake_in(start + "  sent: mail on for 2027-02-09").contains("expected a date")
}

// The day to finish for a case with these lines, if its kind has this one.
fn finish_by(kind_line: Str, case_lines: Str) -> Text {
  rules = rules_text.replace("  needs:", "  {kind_line}\n  needs:")
  case = parse(rules + "meeting 2027-02-09\n" + case_text("A", "2027-01-04", case_lines)).cases[0]
  case.finish_by.map(last => days.show(last)) else "no limit"
}

test "the day to finish is counted from the first session, and moved off a closed day" {
  expect finish_by("finished within: 35 calendar days", advertised) == "Tue 2027-03-16"
  expect finish_by("finished within: 32 calendar days", advertised) == "Mon 2027-03-15"
  expect finish_by("finished within: 5 business days, counting both days", advertised)
    == "Mon 2027-02-15"
  expect finish_by("finished within: 35 calendar days", "") == "no limit"
  expect finish_by("", advertised) == "no limit"
  expect finish_by("finished within: 3000000 calendar days", advertised) fails Mistake { .. }
}

test "an agreed day to finish replaces the kind's, and isn't moved" {
  agreed = "  finish by: 2027-03-27\n"
  expect finish_by(each("", "finished within: 35 calendar days"), agreed + advertised)
    == "Sat 2027-03-27"
  expect mistake_in(case_text("A", "2027-01-04", "  finish by: soon")).contains("expected a date")
  expect mistake_in(case_text("A", "2027-01-04", agreed + agreed + each("", "  closed: heard")))
    == "28: finish by: this is given twice"
}

// The case's own lines begin at line 32.
fn with_sessions(lines: Str) -> Text {
  "member Ann\nmember Bo\nmeeting 2027-02-09\nmeeting 2027-02-23\nmeeting 2027-03-09\n"
    + case_text("A", "2027-01-04", lines)
}

const to_february_23 = "  continued: 2027-02-23 at 7:00 pm\n"
const to_march_9 = "  continued: 2027-03-09 at 7:45 pm, after a session with Ann, Bo\n"

test "the sessions of a hearing that was continued" {
  case = parse(rules_text + with_sessions(to_february_23 + advertised + to_march_9)).cases[0]
  last = session("2027-03-09", 19 * 60 + 45)
  expect case.first_slot()?.day == day("2027-02-09") and case.latest_slot() == last.slot
  expect case.sessions == [
    session("2027-02-09", 19 * 60 + 30),
    Session { ..session("2027-02-23", 19 * 60), present: ["Ann", "Bo"] },
    last,
  ]
}

test "a session needs a meeting, and an earlier session to follow" {
  expect mistake_in(with_sessions(to_march_9)) == "32: continued: the case isn't advertised"
  expect mistake_in(with_sessions(advertised + to_march_9.replace("03-09", "03-10")))
    == "33: continued: there's no meeting on that day"
  expect mistake_in(with_sessions(advertised + to_march_9.replace("03-09", "02-09")))
    == "33: continued: this has to be later than the session on Tue 2027-02-09"
  expect mistake_in(with_sessions(advertised + to_march_9 + each(to_march_9, to_february_23)))
    == "34: continued: this has to be later than the session on Tue 2027-03-09"
  expect mistake_in(with_sessions(to_march_9 + to_march_9 + "  closed: heard")) == "no mistake"
}

test "a garbled list of members isn't taken for a session that nobody missed" {
  expect mistake_in(with_sessions(advertised + to_march_9.replace("Bo", "Bob")))
    == "33: continued: the file has no member named 'Bob'"
  garbled = to_march_9.replace(each(" Ann, Bo", "a session ", "after a session with "), "")
  expect mistake_in(with_sessions(advertised + garbled)).starts_with("33: continued: expected")
}
