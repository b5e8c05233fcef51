import ./helpers

fn field(value: Str) -> Field { Field { line: 3, key: "key", value } }

test "dates and ranges of dates" {
  first = helpers.day("2027-02-09")
  expect span(field("2027-02-09")) == Span { first, last: first }
  expect span(field("2027-02-09 to 2027-02-12")) == Span { first, last: first + 3 }
  expect span(field(each("2027-02-30", "2/9/27", "2027-02-09 to 2027-02-08", ""))) fails Mistake {
    line: 3,
    ..,
  }

  expect slot(field("2027-02-09 at 7:30 pm")) == Slot { day: first, start: 19 * 60 + 30 }
  expect slot(field("2027-02-09")) fails Mistake { .. }
}

test "times of day" {
  expect minute(field(each("7:00 pm", "7 PM", "7pm", "19:00"))) == 19 * 60
  expect minute(field("12:05 am")) == 5 and minute(field("12:05 pm")) == 12 * 60 + 5
}

test "a time that's ambiguous or impossible is refused" {
  expect minute(
    field(each("7:00", "19", "24:00", "13 pm", "0 am", "7:60 pm", "7:5 pm", "pm"))
  ) fails Mistake { .. }
}

test "every time reads back as it's shown" {
  for each_minute in 0..24 * 60 {
    expect minute(field(show_minute(each_minute))) == each_minute
  }
}

test "a period has to say which kind of day it counts" {
  expect period(field("14 calendar days"), :both)
    == Period { days: 14, unit: :calendar, ends: :both }
  expect period(field("1 Business day, counting neither day"), :both)
    == Period { days: 1, unit: :business, ends: :neither }
  expect period(
    field(each("14 days", "-1 calendar days", "3 business days, counting")),
    :both,
  ) fails Mistake { .. }
}

test "amounts, gaps and weekdays" {
  expect amount(field("1 member"), "member") == 1 and length(field("45 minutes")) == 45
  expect gaps(field("7 days")) == (7, 7) and gaps(field("2 to 10 days")) == (2, 10)
  expect weekday(field("Thu")) == :thursday and weekday(field("sunday")) == :sunday
  expect length(field(each("0 minutes", "45", "1440 minutes"))) fails Mistake { .. }
  expect gaps(field(each("0 days", "3 to 2 days"))) fails Mistake { .. }
}

test "a list of names, some of which have commas" {
  known: List<Text> = ["Ann", "Ann Lee", "Bo", "Bo, Jr."]
  expect names(field("Ann Lee,Ann, Bo"), known) == ["Ann Lee", "Ann", "Bo"]
  expect names(field("Bo, Jr., Bo"), known) == ["Bo, Jr.", "Bo"]
  expect names(
    field(each("Anne", "Ann Bo", "Ann,", "Ann,, Bo", "Ann, Jr.", "")),
    known,
  ) fails Mistake { .. }
}
