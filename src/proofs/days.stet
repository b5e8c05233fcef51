part of days

// The days before `stop` that the rule counts, if the period goes on to `stop` or beyond.
spec fn Period.counted_before(self, office: Calendar, first: Day, stop: Int) -> Int {
  range_list(first, stop).count(day => @counts_from(office, first, day))
}

spec fn Period.counts_from(self, office: Calendar, first: Day, day: Int) -> Bool {
  (day != first or @ends.counts_first) and (@unit is :calendar or is_business_day(office, day))
}

// Only a period's last day is counted differently when the period goes on.
proof fn split_off_last(period: Period, office: Calendar, first: Day, last: Day) {
  require first <= last
  claim period.counted(office, first, last)
    == period.counted_before(office, first, last)
      + Int(period.counts_from(office, first, last) and period.ends.counts_last)
}

// A period that starts sooner or ends later never counts fewer days.
pub proof fn longer_counts_more(
  period: Period,
  office: Calendar,
  first: Day,
  last: Day,
  sooner: Day,
  later: Day,
) {
  require sooner <= first, last <= later
  decreases first - sooner + later - last
  claim period.counted(office, first, last) <= period.counted(office, sooner, later)

  if sooner < first {
    start_sooner(period, office, first, last)
    longer_counts_more(period, office, first - 1, last, sooner, later)
  } else if last < later {
    longer_counts_more(period, office, first, last + 1, sooner, later)
  }
}

proof fn start_sooner(period: Period, office: Calendar, first: Day, last: Day) {
  require Day.of(first - 1) is not none
  claim period.counted(office, first, last) <= period.counted(office, first - 1, last)

  if first <= last {
    prove range_list(first - 1, last + 1) == [first - 1] + range_list(first, last + 1)
  }
}
