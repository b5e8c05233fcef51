import time
import ./days { Calendar, Day, Period }
import ./notices { Notice }
import ./town { Case, Meeting, Member, Minute, Session, Slot, Town }

pub fn day(text: Str) -> Day {
  (time.Date.parse(text) else panic("not a date")).day_number()
}

// It's open from Monday to Friday, except on Monday, January 18, 2027.
pub fn office() -> Calendar {
  Calendar {
    weekdays: [:monday, :tuesday, :wednesday, :thursday, :friday],
    exceptions: Set.of([day("2027-01-18")]),
  }
}

// It takes an hour, and needs two members and a letter that's mailed 14 days ahead.
pub fn sample_case(id: Str, group: Size) -> Case {
  Case {
    id,
    kind: "variance",
    filed: day("2027-01-04"),
    deadline: day("2027-03-09"),
    length: 60,
    voters_needed: 2,
    notices: [Notice { name: "mail", at_least: Period { days: 14, unit: :calendar, ends: :last } }],
    group,
  }
}

pub fn session(date: Str, start: Minute) -> Session {
  Session { slot: Slot { day: day(date), start } }
}

// Its three members meet from 7 to 9 pm on four Tuesdays.
pub fn sample_town(take cases: List<Case>) -> Town {
  dates = ["2027-01-26", "2027-02-09", "2027-03-09", "2027-03-23"]
  Town {
    board: "Zoning Board",
    office: office(),
    members: ["Ann", "Bo", "Cy"].map(name => Member { name }),
    meetings: dates.map(date => Meeting { day: day(date), starts: 19 * 60, ends: 21 * 60 }),
    cases,
  }
}

// These are the first 23 lines of a town's file.
pub const rules_text = """
  board Zoning Board
    office open: Mon, Tue, Wed, Thu, Fri
    office closed: 2027-01-18
    counting: the last day
    deadline on a closed day: next business day
    meetings start: 7:00 pm
    meetings end by: 9:00 pm
  kind variance
    heard within: 65 calendar days
    needs: 2 members
    takes: 60 minutes
    notices: ad, mail
  notice ad
    newspaper: Courier
    at least: 14 calendar days
    runs: 2 times
    apart: 7 days
  notice mail
    at least: 10 calendar days, counting neither day
    at most: 30 calendar days
  newspaper Courier
    comes out: Thu
    copy due: 2 business days

  """
