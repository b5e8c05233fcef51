import time
import ./days { Calendar, Day }

pub fn day(text: Str) -> Day {
  (time.Date.parse(text) else panic("not a date")).day_number()
}

// It's open from Monday to Friday, except on Monday, January 18, 2027.
pub fn office() -> Calendar {
  Calendar {
    weekdays: [:monday, :tuesday, :wednesday, :thursday, :friday],
    exceptions: Set.of([day("2027-01-18")]),
  }
}
