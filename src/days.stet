// Counts days in the ways that a town's rules may ask for.
part proofs/days

import time

pub type Day = time.DayNumber

pub const last_day: Day = 2_932_896  // December 31, 9999

pub table Weekday | title: Str {
  monday          | "Monday"
  tuesday         | "Tuesday"
  wednesday       | "Wednesday"
  thursday        | "Thursday"
  friday          | "Friday"
  saturday        | "Saturday"
  sunday          | "Sunday"
}

// Day 0 is January 1, 1970, which was a Thursday.
pub fn weekday(day: Day) -> Weekday { Weekday.all[(day + 3).floor_mod(7)] }

// As in "Thu 2027-01-07".
pub fn show(day: Day) -> Text { "{weekday(day).title[..3]} {time.Date.from_day_number(day)}" }

// The days on which the town's office is open, or on which a newspaper comes out.
pub data Calendar { weekdays: List<Weekday>, exceptions: Set<Day> }

pub fn Calendar.has(self, day: Day) -> Bool {
  @weekdays.has(weekday(day)) and not @exceptions.has(day)
}

pub type Unit = calendar | business

// Which of the two days at the ends of a period are counted.
pub table Ends | words: Str      | counts_first: Bool | counts_last: Bool {
  last         | "the last day"  | false              | true
  first        | "the first day" | true               | false
  both         | "both days"     | true               | true
  neither      | "neither day"   | false              | false
}

pub data Period { days: Size, unit: Unit, ends: Ends }

fn Period.counts_day(self, office: Calendar, day: Day) -> Bool {
  @unit is :calendar or office.has(day)
}

// The days from `first` to `last` that the rule counts.
pub spec fn Period.counted(self, office: Calendar, first: Day, last: Day) -> Int {
  range_list(first, last + 1).count(day => @is_counted(office, first, last, day))
}

spec fn Period.is_counted(self, office: Calendar, first: Day, last: Day, day: Int) -> Bool {
  (day != first or @ends is :first | :both)
    and (day != last or @ends is :last | :both)
    and (@unit is :calendar or is_business_day(office, day))
}

pub spec fn is_business_day(office: Calendar, day: Int) -> Bool {
  Day.of(day) is some(valid) and office.has(valid)
}

// How many days there are from `first` to `last`, by this period's way of counting.
pub fn Period.count(self, office: Calendar, first: Day, last: Day) -> Int {
  claim result == @counted(office, first, last)
  claim if @unit is :calendar and first < last {
    result
      == last - first + match @ends {
        :both => 1
        :neither => -1
        :first | :last => 0
      }
  }

  var total = 0
  for day in first..last + 1 {
    if day == first and not @ends.counts_first { continue }
    if day == last and not @ends.counts_last { continue }
    if @counts_day(office, day) { total += 1 }
  }

  total
}

// Whether `last` is at least this long after `first`.
pub fn Period.has_passed(self, office: Calendar, first: Day, last: Day) -> Bool {
  @count(office, first, last) >= @days
}

// Whether `last` is at most this long after `first`.
pub fn Period.covers(self, office: Calendar, first: Day, last: Day) -> Bool {
  @count(office, first, last) <= @days
}

// Whether `end` is the first day that completes the count of a period that starts on `first`.
pub spec fn Period.runs_out_on(self, office: Calendar, first: Day, end: Day) -> Bool {
  first <= end
    and @counted(office, first, end) >= @days
    and every day in first..end { @counted(office, first, day) < @days }
}

// The day on which this period runs out, if it starts on `first`. It's none after the year 9999.
pub fn Period.end(self, office: Calendar, first: Day) -> Day? {
  claim if result is some(end) { @runs_out_on(office, first, end) }
  claim if result is none {
    every day in first..last_day + 1 { @counted(office, first, day) < @days }
  }

  var before = 0  // The days that have been counted before `day`.
  for day in first..last_day + 1 {
    invariant before == @counted_before(office, first, day)

    proof split_off_last(self, office, first, day)
    counts = @counts_day(office, day) and (day != first or @ends.counts_first)
    if before + Int(counts and @ends.counts_last) >= @days { return day }
    if counts { before += 1 }
  }

  none
}

// What happens to a deadline that falls on a day when the office is closed.
pub table Roll | words: Str {
  forward      | "next business day"
  backward     | "previous business day"
  stay         | "same day"
}

// Whether a period that runs out on `end` has its deadline on `deadline`.
pub spec fn Roll.moves(self, office: Calendar, end: Day, deadline: Day) -> Bool {
  match self {
    :stay => deadline == end
    :forward => end <= deadline
      and office.has(deadline)
      and every day in end..deadline { not office.has(day) }
    :backward => deadline <= end
      and office.has(deadline)
      and every day in deadline + 1..end + 1 { not office.has(day) }
  }
}

// It's none if the calendar has no business day in that direction.
pub fn Roll.apply(self, office: Calendar, deadline: Day) -> Day? {
  claim if self is :stay or office.has(deadline) { result == deadline }
  claim if result is some(moved) { @moves(office, deadline, moved) }
  claim if result is none {
    every day: Day {
      if office.has(day) {
        if self is :forward { day < deadline } else { day > deadline }
      }
    }
  }

  var day = deadline
  while self is not :stay and not office.has(day) {
    // The office is closed on each day that has been passed over.
    invariant match self {
      :stay => day == deadline
      :forward => deadline <= day and every passed in deadline..day { not office.has(passed) }
      :backward => day <= deadline
        and every passed in day + 1..deadline + 1 { not office.has(passed) }
    }

    day = try Day.of(if self is :forward { day + 1 } else { day - 1 })
  }

  day
}
