// Works backward from a hearing to the last day on which each of its notices can go out.
part proofs/notices

import ./days { Calendar, Day, Period }

pub data Newspaper { name: Text, issues: Calendar, copy_due: Period }

pub type Positive = Int where 1 <= it

// How often a notice appears. The gaps are the plain difference between one date and the next.
pub data Runs {
  count: Positive = 1,
  min_gap: Positive = 1,
  max_gap: Positive = 1,
  last_at_least: Period? = none,
}

pub data Notice {
  name: Text,
  at_least: Period,              // from its first appearance to the hearing
  at_most: Period? = none,       // likewise
  newspaper: Newspaper? = none,  // Without one, the office mails or posts it.
  runs: Runs = Runs {},
} where newspaper is not none or runs.count == 1

// The clerk has to act by `send_by` for the notice to appear on these days.
pub data Timing { send_by: Day, appears: List<Day> }

// What's wrong with the days on which a notice appears.
pub table Defect | message: Str {
  wrong_count    | "it doesn't appear as many times as the rules say"
  no_issue       | "the newspaper doesn't come out on that day"
  wrong_gap      | "its runs aren't as far apart as the rules say"
  too_late       | "it's too close to the hearing"
  too_early      | "it's too long before the hearing"
  before_filing  | "it's before the application was filed"
}

fn Runs.allows_gap(self, earlier: Day, later: Day) -> Bool {
  @min_gap <= later - earlier <= @max_gap
}

// Whether a notice that appears on these days meets all of the town's rules.
pub spec fn Notice.is_timely(
  self,
  office: Calendar,
  filed: Day,
  appears: [Day],
  hearing: Day,
) -> Bool {
  if appears.size != @runs.count { return false }
  first = appears[0]
  last = appears[appears.size - 1]
  filed <= first
    and last < hearing
    and @at_least.counted(office, first, hearing) >= @at_least.days
    and (if @at_most is some(most) {
      most.counted(office, first, hearing) <= most.days
    } else {
      true
    })
    and (if @runs.last_at_least is some(least) {
      least.counted(office, last, hearing) >= least.days
    } else {
      true
    })
    and (if @newspaper is some(paper) {
      every day in appears { paper.issues.has(day) }
    } else {
      true
    })
    and every at in 1..appears.size {
      @runs.min_gap <= appears[at] - appears[at - 1] <= @runs.max_gap
    }
}

// Whether the clerk can act on `send_by`, and the notice is then in time.
pub spec fn Notice.is_safe(
  self,
  office: Calendar,
  filed: Day,
  timing: Timing,
  hearing: Day,
) -> Bool {
  if not @is_timely(office, filed, timing.appears, hearing) { return false }
  if not (office.has(timing.send_by) and filed <= timing.send_by <= timing.appears[0]) {
    return false
  }

  paper = @newspaper else return timing.appears[0] == timing.send_by
  paper.copy_due.counted(office, timing.send_by, timing.appears[0]) >= paper.copy_due.days
}

// Judges the days on which this notice appears, whether they're planned or already past.
pub fn Notice.defect(self, office: Calendar, filed: Day, appears: [Day], hearing: Day) -> Defect? {
  claim (result is none) == @is_timely(office, filed, appears, hearing)
  claim if result is some(:too_early) {
    @at_most is some(most) and most.counted(office, appears[0], hearing) > most.days
  }

  if appears.size != @runs.count { return :wrong_count }
  first = appears[0]
  last = appears[appears.size - 1]
  if @newspaper is some(paper) and not appears.all(day => paper.issues.has(day)) {
    return :no_issue
  }

  for at in 1..appears.size {
    if not @runs.allows_gap(appears[at - 1], appears[at]) { return :wrong_gap }
  }

  if first < filed { return :before_filing }
  if last >= hearing or not @at_least.has_passed(office, first, hearing) { return :too_late }
  if @runs.last_at_least is some(period) and not period.has_passed(office, last, hearing) {
    return :too_late
  }

  if @at_most is some(period) and not period.covers(office, first, hearing) { return :too_early }
  none
}

// The last safe timing for this notice, or none if no day since the filing will do.
pub fn Notice.last_safe(self, office: Calendar, filed: Day, hearing: Day) -> Timing? {
  claim if result is some(timing) { @is_safe(office, filed, timing, hearing) }

  // Whatever the rules are, nobody first hears of a hearing on its own day or after it.
  claim if result is some(timing) { timing.send_by < hearing }

  // If there's any safe way to give the notice, one is found, and none lets the clerk act later.
  claim every other: Timing {
    if @is_safe(office, filed, other, hearing) {
      result is some(timing) and other.send_by <= timing.send_by
    }
  }

  // The office can't mail or post it in time on any later day.
  claim if @newspaper is none {
    every day in filed..hearing {
      if office.has(day) and @is_timely(office, filed, [day], hearing) {
        result is some(timing) and day <= timing.send_by
      }
    }
  }

  if @newspaper is some(paper) { return @last_safe_ad(paper, office, filed, hearing) }
  day = try @last_safe_day(office, filed, hearing)
  Timing { send_by: day, appears: [day] }
}

// A notice that the office mails or posts counts from the day that it goes out.
fn Notice.last_safe_day(self, office: Calendar, filed: Day, hearing: Day) -> Day? {
  claim if result is some(last) {
    office.has(last) and @is_timely(office, filed, [last], hearing)
  }

  claim every day in filed..hearing {
    if office.has(day) and @is_timely(office, filed, [day], hearing) {
      result is some(last) and day <= last
    }
  }

  for day in reverse filed..hearing {
    if office.has(day) and @defect(office, filed, [day], hearing) is none { return day }
  }

  none
}

fn Notice.last_safe_ad(
  self,
  paper: Newspaper,
  office: Calendar,
  filed: Day,
  hearing: Day,
) -> Timing? {
  proved require identical(@newspaper, some(paper))
  claim if result is some(timing) { @is_safe(office, filed, timing, hearing) }
  claim every other: Timing {
    if @is_safe(office, filed, other, hearing) {
      result is some(timing) and other.send_by <= timing.send_by
    }
  }

  for first in reverse filed..hearing {
    // No safe ad starts on a day that has been tried.
    invariant every other: Timing {
      if @is_safe(office, filed, other, hearing) { other.appears[0] < first }
    }

    prove every other: Timing {
      if @is_safe(office, filed, other, hearing) { paper.can_run(@runs, other.appears, hearing) }
    } by {
      safe_can_run(self, paper, office, filed, other, hearing)
    }

    appears = paper.runs_from(first, @runs, hearing) else continue

    // If any safe ad starts on this day, these issues will do too.
    prove every other: Timing {
      if @is_safe(office, filed, other, hearing) and other.appears[0] == first {
        @is_timely(office, filed, appears, hearing)
      }
    } by {
      finishing_sooner_is_timely(self, paper, office, filed, other.appears, appears, hearing)
    }

    // An order that's in time for an earlier issue is in time for this one.
    prove every other: Timing {
      if @is_safe(office, filed, other, hearing) {
        paper.copy_due.counted(office, other.send_by, first) >= paper.copy_due.days
      }
    } by {
      days.longer_counts_more(
        paper.copy_due,
        office,
        other.send_by,
        other.appears[0],
        other.send_by,
        first,
      )
    }

    // If this day is too early, so is every day that's left to try.
    if @at_most is some(most) {
      prove every other: Timing {
        if @is_safe(office, filed, other, hearing) {
          most.counted(office, first, hearing) <= most.days
        }
      } by {
        days.longer_counts_more(most, office, first, hearing, other.appears[0], hearing)
      }
    }

    match @defect(office, filed, appears, hearing) {
      none => return Timing { send_by: try paper.copy_deadline(office, filed, appears[0]), appears }
      some(:too_early) => return none
      some(_) => {}
    }
  }

  none
}

// The last business day on which the clerk can order an ad for this issue.
fn Newspaper.copy_deadline(self, office: Calendar, filed: Day, issue: Day) -> Day? {
  claim if result is some(day) {
    office.has(day)
      and filed <= day <= issue
      and @copy_due.counted(office, day, issue) >= @copy_due.days
  }

  claim every day in filed..issue + 1 {
    if office.has(day) and @copy_due.counted(office, day, issue) >= @copy_due.days {
      result is some(last) and day <= last
    }
  }

  for day in reverse filed..issue + 1 {
    if office.has(day) and @copy_due.has_passed(office, day, issue) { return day }
  }

  none
}

// Whether these are issues of the newspaper, each the right distance from the one before.
spec fn Newspaper.is_series(self, runs: Runs, issues: [Day]) -> Bool {
  (every day in issues { @issues.has(day) })
    and every at in 1..issues.size { runs.min_gap <= issues[at] - issues[at - 1] <= runs.max_gap }
}

// Whether an ad could have all of its runs in these issues, before the hearing.
spec fn Newspaper.can_run(self, runs: Runs, issues: [Day], hearing: Day) -> Bool {
  issues.size == runs.count
    and @is_series(runs, issues)
    and every day in issues { issues[0] <= day < hearing }
}

// Whether each of these has `count` runs from `first`, and they're in order of their last runs.
spec fn Newspaper.are_starts(
  self,
  runs: Runs,
  first: Day,
  count: Int,
  series: [List<Day>],
) -> Bool {
  count >= 1
    and (every start in series {
      start.size == count and start[0] == first and @is_series(runs, start)
    })
    and every later in 0..series.size {
      every at in 0..later { series[at][count - 1] < series[later][count - 1] }
    }
}

// The issues for an ad that starts on `first`, chosen so that it finishes as soon as it can. Taking
// the next issue each time won't do, since that may leave no issue in reach for the run after it.
fn Newspaper.runs_from(self, first: Day, runs: Runs, hearing: Day) -> List<Day>? {
  claim if result is some(issues) {
    issues.size == runs.count and issues[0] == first and @is_series(runs, issues)
  }

  claim every other: List<Day> {
    if @can_run(runs, other, hearing) and other[0] == first {
      result is some(issues) and issues[runs.count - 1] <= other[runs.count - 1]
    }
  }

  if not @issues.has(first) { return none }

  // There's one series for each day on which the latest run could appear, soonest first.
  var series: List<List<Day>> = [[first]]
  for run in 1..runs.count {
    invariant @are_starts(runs, first, run, series)
    invariant every other: List<Day> {
      if @can_run(runs, other, hearing) and other[0] == first {
        any start in series { start[run - 1] == other[run - 1] }
      }
    }

    var longer = List<List<Day>>()
    latest = (try series.last())[run - 1]
    for day in first..hearing {
      invariant @are_starts(runs, first, run + 1, longer)
      invariant every start in longer { start[run] < day }
      invariant every other: List<Day> {
        if @can_run(runs, other, hearing) and other[0] == first and other[run] < day {
          any start in longer { start[run] == other[run] }
        }
      }

      if day - latest > runs.max_gap { break }
      if not @issues.has(day) { continue }
      start = series.first_where(start => runs.allows_gap(start[run - 1], day)) else continue
      longer.push(start + [day])
    }

    series = longer
  }

  try series.first()
}

// The first business day on which the office may mail or post this notice, if the rules have one.
pub fn Notice.first_safe_day(self, office: Calendar, filed: Day, hearing: Day) -> Day? {
  // It's the first business day since the filing that isn't too long before the hearing.
  claim if result is some(earliest) {
    @at_most is not none and filed <= earliest < hearing and office.has(earliest)
  }

  claim if @at_most is some(most) {
    every day in filed..hearing {
      if office.has(day) {
        (most.counted(office, day, hearing) <= most.days)
          == (result is some(earliest) and earliest <= day)
      }
    }
  }

  period = try @at_most
  var earliest: Day? = none
  for day in reverse filed..hearing {
    prove every sooner in filed..day {
      period.counted(office, day, hearing) <= period.counted(office, sooner, hearing)
    } by {
      days.longer_counts_more(period, office, day, hearing, sooner, hearing)
    }

    if not period.covers(office, day, hearing) { break }
    if office.has(day) { earliest = day }
  }

  earliest
}

// A clerk who mails or posts a notice between the two dates that she's given is never too early or
// too late, and no other business day will do.
pub proof fn window_is_exact(notice: Notice, office: Calendar, filed: Day, hearing: Day, day: Day) {
  require notice.newspaper is none, office.has(day)
  claim notice.is_timely(office, filed, [day], hearing)
    == (notice.last_safe(office, filed, hearing) is some(timing)
      and (notice.first_safe_day(office, filed, hearing) else filed) <= day <= timing.send_by)

  if notice.last_safe(office, filed, hearing) is some(timing) and day <= timing.send_by {
    days.longer_counts_more(notice.at_least, office, timing.send_by, hearing, day, hearing)
    if notice.runs.last_at_least is some(least) {
      days.longer_counts_more(least, office, timing.send_by, hearing, day, hearing)
    }
  }
}
