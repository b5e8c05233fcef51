import ./days { Ends, Unit, Weekday }
import ./helpers { day, office }

fn calendar_days(days: Size, ends: Ends = :last) -> Period {
  Period { days, unit: :calendar, ends }
}

// It wants its copy two business days ahead.
fn paper(weekdays: [Weekday], skips: [Str] = []) -> Newspaper {
  Newspaper {
    name: "Courier",
    issues: Calendar { weekdays, exceptions: Set.of(skips.map(text => day(text))) },
    copy_due: Period { days: 2, unit: :business, ends: :first },
  }
}

fn weekly_ad(skips: [Str] = []) -> Notice {
  Notice {
    name: "ad",
    at_least: calendar_days(14),
    newspaper: paper([:thursday], skips),
    runs: Runs { count: 2, min_gap: 7, max_gap: 7 },
  }
}

fn last_safe(notice: Notice, hearing: Str, filed: Str = "2026-12-01") -> Text {
  timing = notice.last_safe(office(), day(filed), day(hearing)) else return "never"
  "{days.show(timing.send_by)}: {timing.appears.map(each => days.show(each)).join(", ")}"
}

test "mail goes out on the last business day that leaves enough time" {
  mail = Notice { name: "mail", at_least: calendar_days(14) }
  expect last_safe(mail, "2027-02-09") == "Tue 2027-01-26: Tue 2027-01-26"
  expect last_safe(mail, "2027-02-01") == "Fri 2027-01-15: Fri 2027-01-15"  // Monday's a holiday.
  expect last_safe(mail, "2027-02-09", filed: "2027-01-27") == "never"

  clear = Notice { name: "mail", at_least: calendar_days(14, :neither) }
  expect last_safe(clear, "2027-02-09") == "Mon 2027-01-25: Mon 2027-01-25"
}

test "a notice may have an earliest day too" {
  sign = Notice { name: "sign", at_least: calendar_days(10), at_most: calendar_days(17) }
  expect sign.first_safe_day(office(), day("2026-12-01"), day("2027-02-09")) == day("2027-01-25")
  expect sign.defect(office(), day("2026-12-01"), [day("2027-01-22")], day("2027-02-09"))
    == :too_early

  weekend = Notice { ..sign, at_least: calendar_days(9), at_most: calendar_days(10) }
  expect last_safe(weekend, "2027-02-09") == "never"
}

test "a notice's earliest day is never before the filing" {
  sign = Notice { name: "sign", at_least: calendar_days(10), at_most: calendar_days(30) }
  expect sign.first_safe_day(office(), day("2027-01-16"), day("2027-02-09")) == day("2027-01-19")
  expect sign.first_safe_day(office(), day("2027-02-10"), day("2027-02-09")) is none
}

test "an ad is ordered in time for the newspaper's last suitable issues" {
  expect last_safe(weekly_ad(), "2027-02-09") == "Tue 2027-01-19: Thu 2027-01-21, Thu 2027-01-28"
  expect last_safe(weekly_ad(), "2027-02-11") == "Tue 2027-01-26: Thu 2027-01-28, Thu 2027-02-04"
  expect last_safe(weekly_ad(), "2027-02-09", filed: "2027-01-20") == "never"
}

test "a skipped issue moves both runs" {
  expect last_safe(weekly_ad(["2027-01-28"]), "2027-02-09")
    == "Tue 2027-01-12: Thu 2027-01-14, Thu 2027-01-21"

  narrow = Notice { ..weekly_ad(["2027-01-28"]), at_most: calendar_days(21) }
  expect last_safe(narrow, "2027-02-09") == "never"
}

test "the last run has its own limit" {
  runs = Runs { count: 2, min_gap: 7, max_gap: 7, last_at_least: calendar_days(13) }
  expect last_safe(Notice { ..weekly_ad(), runs }, "2027-02-09")
    == "Tue 2027-01-12: Thu 2027-01-14, Thu 2027-01-21"
}

test "a run passes over an issue that would leave the next one out of reach" {
  runs = Runs { count: 3, min_gap: 2, max_gap: 3 }
  expect paper([:monday, :wednesday, :thursday, :sunday])
      .runs_from(day("2027-01-04"), runs, day("2027-02-01"))
    == [day("2027-01-04"), day("2027-01-07"), day("2027-01-10")]
}

type Few = Int where 0 <= it <= 12
type Gap = Int where 1 <= it <= 7

test "no pair of issues has a later first run than the one that's chosen" (
  weekdays: List<Weekday>,
  at_least: Few,
  spare: Few,
  last_at_least: Few,
  min_gap: Gap,
  slack: Few,
  unit: Unit,
  ends: Ends,
  offset: Few,
) {
  notice = Notice {
    name: "ad",
    at_least: Period { days: at_least, unit, ends },
    at_most: Period { days: at_least + spare, unit, ends },
    newspaper: paper(weekdays, ["2027-01-21"]),
    runs: Runs {
      count: 2,
      min_gap,
      max_gap: min_gap + slack,
      last_at_least: Period { days: last_at_least, unit, ends },
    },
  }

  filed = day("2026-12-01")
  hearing = day("2027-02-01") + offset
  var latest: Day? = none
  for first in filed..hearing {
    for second in first..hearing {
      if notice.defect(office(), filed, [first, second], hearing) is none { latest = first }
    }
  }

  expect notice.last_safe(office(), filed, hearing).map(timing => timing.appears[0]) == latest
}
