import time
import ./helpers { day, office }

fn count(unit: Unit, ends: Ends, first: Str, last: Str) -> Int {
  Period { days: 0, unit, ends }.count(office(), day(first), day(last))
}

fn end(days: Size, unit: Unit, ends: Ends, first: Str) -> Text {
  show(Period { days, unit, ends }.end(office(), day(first)) else return "never")
}

test "weekdays agree with the library's" (any_day: Day) {
  expect Int(weekday(any_day)) + 1 == time.Date.from_day_number(any_day).weekday()
}

test "each end of a period counts only if the rule says so" {
  expect Ends.all.map(ends => count(:calendar, ends, "2027-01-07", "2027-01-21"))
    == [14, 14, 15, 13]
  expect Ends.all.map(ends => count(:calendar, ends, "2027-01-07", "2027-01-07")) == [0, 0, 1, 0]
}

test "business days leave out weekends and holidays, even at an end" {
  expect Ends.all.map(ends => count(:business, ends, "2027-01-14", "2027-01-21")) == [4, 4, 5, 3]
  expect Ends.all.map(ends => count(:business, ends, "2027-01-16", "2027-01-21")) == [3, 2, 3, 2]
}

test "a period runs out on the day that completes its count" {
  expect end(65, :calendar, :last, "2027-01-04") == "Wed 2027-03-10"
  expect end(65, :calendar, :both, "2027-01-04") == "Tue 2027-03-09"
  expect end(65, :calendar, :neither, "2027-01-04") == "Thu 2027-03-11"
  expect end(30, :calendar, :last, "2028-02-01") == "Thu 2028-03-02"
  expect end(5, :business, :last, "2027-01-08") == "Fri 2027-01-15"
  expect end(6, :business, :last, "2027-01-08") == "Tue 2027-01-19"
  expect end(65, :calendar, :last, "9999-12-01") == "never"
}

test "a deadline on a closed day moves as the town says" {
  expect Roll.all.map(roll => roll.apply(office(), day("2027-01-16")))
    == [day("2027-01-19"), day("2027-01-15"), day("2027-01-16")]
  expect each(Roll.all).apply(office(), day("2027-01-15")) == day("2027-01-15")
}

test "a deadline has nowhere to move only at the end of the calendar" {
  mondays = Calendar { weekdays: [:monday], exceptions: Set() }
  expect Roll.forward.apply(mondays, day("9999-12-26")) == day("9999-12-27")
  expect Roll.forward.apply(mondays, day("9999-12-28")) is none
  expect Roll.backward.apply(mondays, day("0000-01-04")) == day("0000-01-03")
  expect Roll.backward.apply(mondays, day("0000-01-02")) is none
}
