part of notices

proof fn safe_can_run(
  notice: Notice,
  paper: Newspaper,
  office: Calendar,
  filed: Day,
  timing: Timing,
  hearing: Day,
) {
  require identical(notice.newspaper, some(paper)), notice.is_safe(office, filed, timing, hearing)
  claim paper.can_run(notice.runs, timing.appears, hearing)
}

// Of two series of runs that start together, the one that finishes sooner is no worse.
proof fn finishing_sooner_is_timely(
  notice: Notice,
  paper: Newspaper,
  office: Calendar,
  filed: Day,
  slower: [Day],
  sooner: [Day],
  hearing: Day,
) {
  require identical(notice.newspaper, some(paper)), notice.is_timely(office, filed, slower, hearing)
  require sooner.size == notice.runs.count, paper.is_series(notice.runs, sooner)
  require sooner[0] == slower[0], sooner[sooner.size - 1] <= slower[slower.size - 1]
  claim notice.is_timely(office, filed, sooner, hearing)

  if notice.runs.last_at_least is some(least) {
    days.longer_counts_more(
      least,
      office,
      slower[slower.size - 1],
      hearing,
      sooner[sooner.size - 1],
      hearing,
    )
  }
}
