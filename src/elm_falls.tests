// The pieces from which the commands' tests put a town's file together. All dates are in 2027.
import ./helpers { day }
import ./recording { file_date }

// Its evenings are 150 minutes long, and the first is on February 9.
pub const elm_falls = """
  board Elm Falls Zoning Board
    office open: Mon, Tue, Wed, Thu, Fri
    counting: the last day
    deadline on a closed day: next business day
    meetings start: 7:00 pm
    meetings end by: 9:30 pm
  notice letters
    at least: 14 calendar days
  kind variance
    heard within: 65 calendar days
    needs: 3 members
    takes: 45 minutes
    notices: letters
  member Ann
  member Bo
  member Cy
  meeting 2027-02-09

  """

// Here a variance needs an ad too, and its letters can be too early.
pub const elm_falls_with_ads = """
  board Elm Falls Zoning Board
    office open: Mon, Tue, Wed, Thu, Fri
    office closed: 2027-01-18, 2027-02-15
    counting: the last day
    deadline on a closed day: previous business day
    meetings start: 7:00 pm
    meetings end by: 9:30 pm
  newspaper Courier
    comes out: Thu
    no issue: 2027-02-11
    copy due: 3 business days
  notice ad
    newspaper: Courier
    at least: 14 calendar days
    runs: 2 times
    apart: 7 days
  notice letters
    at least: 10 business days, counting neither day
    at most: 30 calendar days
  kind variance
    heard within: 65 calendar days
    needs: 3 members
    takes: 45 minutes
    notices: ad, letters
  member Ann
  member Bo
  member Cy
  meeting 2027-01-26
  meeting 2027-02-23
  meeting 2027-03-09

  """

// Elm Falls with a fourth member, where a variance has this many days to finish.
pub fn finishing_in(days: Int) -> Text {
  elm_falls.replace("  needs:", "  finished within: {days} calendar days\n  needs:") + "member Di\n"
}

pub fn away(text: Str, member: Str, date: Str) -> Text {
  text.replace("member {member}\n", "member {member}\n  away: {date}\n")
}

pub const february_23 = "meeting 2027-02-23\n"
pub const march_9 = "meeting 2027-03-09\n"

pub fn meetings(dates: Str) -> Text { dates.words().map(date => "meeting 2027-{date}\n").join("") }

// A case that was filed on that day of January.
pub fn filing(id: Str, filed: Int, minutes: Int, line: Str = "") -> Text {
  "case {id}\n  kind: variance\n  filed: 2027-01-0{filed}\n  takes: {minutes} minutes\n  {line}\n"
}

// A case that was filed on January 4, and is advertised for an evening such as "02-09 at 7:00".
pub fn advertised(id: Str, when: Str, minutes: Int = 45) -> Text {
  filing(id, 4, minutes, "advertised: 2027-{when} pm")
}

// The same, with letters that went out on their last safe date.
pub fn noticed(id: Str, when: Str, minutes: Int = 45) -> Text {
  hearing = day("2027-{when.cut(' ').0}")
  advertised(id, when, minutes)
    + "  sent: letters on {file_date(hearing - 14)} for {file_date(hearing)}\n"
}

// The line that `noticed` adds for February 9.
pub const letters_sent = "  sent: letters on 2027-01-26 for 2027-02-09\n"

pub const closed_line = "  closed: heard\n"

// Elm Falls with weekly meetings, and waiting cases c0, c1 and so on that take these minutes. They
// may have any evening, unless `due_days` gives them deadlines in March.
pub fn crowded_weeks(first: Str, weeks: Size, lengths: Str, due_days: Str = "") -> Text {
  var text = elm_falls.replace("65 calendar", "400 calendar").replace("meeting 2027-02-09\n", "")
  for week in 0..weeks { text.add("meeting {file_date(day(first) + 7 * week)}\n") }
  for n, length in lengths.words().list() {
    minutes = length.to_int() else panic("a length is a number")
    deadline = due_days.words().get(n).map(due => "deadline: 2027-03-{due}")
    text.add(filing("c{n}", 4, minutes, deadline else ""))
  }

  text
}

// February 23 has room for just one of the three cases.
pub fn rivals() -> Text {
  elm_falls
    + february_23
    + noticed("A", "02-09 at 7:00", 90)
    + noticed("B", "02-09 at 8:30", 90)
    + filing("C", 4, 90)
}

pub const rival_commands = [
  "town continue A --to 2027-02-23 --today 2027-02-09",
  "town continue B --to 2027-02-23 --today 2027-02-09",
  "town advertise 2027-02-23 --today 2027-02-09",
  "town continue B --today 2027-02-09",
]
