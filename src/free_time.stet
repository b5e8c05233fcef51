// Finds the time at coming meetings that no session has taken.
import ./days { Day }
import ./town { Booking, Meeting, Town }

// A stretch of a meeting that isn't booked. `after` and `before` are the groups of the hearings on
// either side, unless those are closed or have gone on to a later meeting.
pub data Gap { day: Day, start: Int, end: Int, after: Size?, before: Size? }

pub fn Gap.minutes(self) -> Int { @end - @start }

fn gaps_in(meeting: Meeting, town: Town, today: Day) -> List<Gap> {
  var gaps = List<Gap>()
  var rest = Gap {
    day: meeting.day,
    start: meeting.starts,
    end: meeting.ends,
    after: none,
    before: none,
  }

  for Booking { start, end, group, is_latest } in town.bookings_on(meeting.day, today).sorted() {
    neighbor: Size? = if is_latest { group } else { none }
    gaps.push(Gap { ..rest, end: min(start, rest.end), before: neighbor })
    if end >= rest.start { rest = Gap { ..rest, start: end, after: neighbor } }
  }

  gaps.push(rest)
  gaps.filter(gap => gap.start < gap.end)
}

pub fn coming_gaps(town: Town, today: Day) -> List<Gap> {
  town.meetings
    .filter(meeting => meeting.day >= today)
    .flat_map(meeting => gaps_in(meeting, town, today))
}
