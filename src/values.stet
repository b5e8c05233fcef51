// Reads the values in the town's file: dates, times, periods and the like.
import time
import ./days { Day, Ends, Period, Unit, Weekday }
import ./notices { Positive }
import ./sections { Field, Mistake }
import ./town { Length, Minute, Slot, Span }

fn unexpected(field: Field, wanted: Str) -> Mistake {
  field.mistake("expected {wanted}, but found '{field.value}'")
}

fn parse_day(text: Str) -> Day? { (try time.Date.parse(text)).day_number() }

fn parse_number(text: Str) -> Size? { Size.of(try text.parse_digits(10)) }

fn parse_positive(text: Str) -> Positive? { Positive.of(try parse_number(text)) }

pub fn day(field: Field) -> Day {
  parse_day(field.value) else fail unexpected(field, "a date such as 2027-02-09")
}

pub fn span(field: Field) -> Span {
  (from, to) = field.value.cut_text(" to ")
  if parse_day(from) is some(first) and parse_day(to else from) is some(last) and first <= last {
    return Span { first, last }
  }

  fail unexpected(field, "a date, or dates in order such as 2027-02-09 to 2027-02-12")
}

// "7:00" is refused, since it's likelier to mean the evening than the morning.
fn parse_minute(text: Str) -> Minute? {
  lower = text.lower_ascii()
  clock = lower.strip_suffix("am") else lower.strip_suffix("pm")
  (hours, minutes) = (clock else lower).trim().cut(':')
  hour = try parse_number(hours)
  minute = try parse_number(minutes else "00")
  if minute > 59 or (minutes else "00").size != 2 { return none }
  if clock is none {
    return if hours.size == 2 and minutes is not none {
      Minute.of(hour * 60 + minute)
    } else {
      none
    }
  }

  if not (1 <= hour <= 12) { return none }
  Minute.of((hour % 12 + if lower.ends_with("pm") { 12 } else { 0 }) * 60 + minute)
}

pub fn minute(field: Field) -> Minute {
  parse_minute(field.value) else fail unexpected(field, "a time such as 7:00 pm or 19:00")
}

// As in "7:00 pm". A hearing that was lengthened by hand may end after midnight.
pub fn show_minute(minutes: Int) -> Text {
  hour = minutes / 60 % 24
  "{(hour + 11) % 12 + 1}:{(minutes % 60).zero_pad(2)} {if hour < 12 { "am" } else { "pm" }}"
}

pub fn slot(field: Field) -> Slot {
  (date, clock) = field.value.cut_text(" at ")
  if parse_day(date) is some(found) and clock is some(text) and parse_minute(text) is some(start) {
    return Slot { day: found, start }
  }

  fail unexpected(field, "a date and a time such as 2027-02-09 at 7:00 pm")
}

// Reads "Ann, Bo, Cy", where each is one of `known`. A name may have a comma of its own, as in
// "Bo, Jr.", so the longest that fits is taken.
pub fn names(field: Field, known: [Text]) -> List<Text> {
  var found = List<Text>(), rest = "{field.value},"
  while not rest.is_empty() {
    name = known.filter(each => rest.starts_with("{each},")).max_by(each => each.size)
      else fail field.mistake("the file has no member named '{rest.cut(',').0}'")

    rest = rest[name.size + 1..].trim_start()
    found.push(name)
  }

  found
}

// Reads "4 members" or "1 member".
fn parse_amount(text: Str, noun: Str) -> Positive? {
  parse_positive(try text.lower_ascii().trim_suffix("s").strip_suffix(" {noun}"))
}

pub fn amount(field: Field, noun: Str) -> Positive {
  parse_amount(field.value, noun) else fail unexpected(field, "a number such as '2 {noun}s'")
}

pub fn length(field: Field) -> Length {
  Length.of(amount(field, "minute")) else fail unexpected(field, "less than a day")
}

pub fn gaps(field: Field) -> (Positive, Positive) {
  (from, to) = field.value.cut_text(" to ")
  if parse_amount(to else from, "day") is some(longest) {
    if to is none { return (longest, longest) }
    if parse_positive(from) is some(shortest) and shortest <= longest { return (shortest, longest) }
  }

  fail unexpected(field, "a gap such as '7 days' or '2 to 10 days'")
}

pub fn weekday(field: Field) -> Weekday {
  word = field.value.lower_ascii()
  Weekday.all.first_where(each => word == each.name or word == each.name[..3])
    else fail unexpected(field, "a day of the week such as Thu")
}

// The position of the field's value among `choices`.
pub fn choice(field: Field, choices: [Str]) -> Size {
  choices.find_where(words => words.equals_no_case_ascii(field.value))
    else fail unexpected(field, choices.map(words => "'{words}'").join(" or "))
}

pub fn ends(field: Field) -> Ends { Ends.all[choice(field, Ends.all.map(each => each.words))] }

fn parse_period(text: Str, usual: Ends) -> Period? {
  (span_text, counting) = text.cut_text(", counting ")
  [number, unit, "day" | "days"] = span_text.words().list() else return none
  Period {
    days: try parse_number(number),
    unit: try Unit.from_name(unit),
    ends: if counting is some(words) {
      try Ends.all.first_where(each => each.words == words)
    } else {
      usual
    },
  }
}

// `usual` applies unless the period says how it's counted.
pub fn period(field: Field, usual: Ends) -> Period {
  parse_period(field.value.lower_ascii(), usual) else fail unexpected(
    field,
    "a period such as '14 calendar days' or '10 business days, counting neither day'",
  )
}
