// What the clerk has entered, and the rule for when a case may be heard.
import ./days { Calendar, Day }
import ./notices { Notice, Positive, Timing }

pub type Minute = Int where 0 <= it < 24 * 60  // since midnight
pub type Length = Int where 0 < it < 24 * 60   // in minutes

pub data Span { first: Day, last: Day }

pub data Member { name: Text, away: List<Span> = [], sits_out: Set<Text> = Set() }

pub data Meeting { day: Day, starts: Minute, ends: Minute }

// When a hearing begins.
pub data Slot { day: Day, start: Minute }

// The clerk's record that a notice has gone out, or that its ad has been ordered.
pub data Sent { notice: Text, appears: List<Day> }

pub data Case {
  id: Text,
  title: Text = "",
  kind: Text,
  filed: Day,
  deadline: Day,           // the last day on which its hearing may open
  finish_by: Day? = none,  // the last day to which that may be continued
  length: Length,
  voters_needed: Positive,
  notices: List<Notice>,
  group: Size,  // Related cases have the same one.
  advertised: Slot? = none,
  sent: List<Sent> = [],
}

pub data Town {
  board: Text,
  office: Calendar,
  members: List<Member>,
  meetings: List<Meeting>,  // in order of date
  cases: List<Case>,        // the open ones, in order of filing
}

pub fn Member.can_vote(self, case: Case, day: Day) -> Bool {
  not @sits_out.has(case.id) and not @away.any(span => span.first <= day <= span.last)
}

pub fn Town.has_enough_voters(self, case: Case, day: Day) -> Bool {
  claim result == (@voters(case, day) >= case.voters_needed)

  @members.count(member => member.can_vote(case, day)) >= case.voters_needed
}

pub spec fn Town.voters(self, case: Case, day: Day) -> Int {
  @members.count(member => {
    not member.sits_out.has(case.id)
      and every span in member.away { day < span.first or day > span.last }
  })
}

// Whether there's still some way to give this notice that meets all of its rules.
pub spec fn Town.has_time_for(self, notice: Notice, case: Case, hearing: Day, today: Day) -> Bool {
  any timing: Timing {
    notice.is_safe(@office, case.filed, timing, hearing) and timing.send_by >= today
  }
}

// Whether a case may be put on the agenda for `day`.
pub spec fn Town.may_hear(self, case: Case, day: Day, today: Day) -> Bool {
  day <= case.deadline
    and @voters(case, day) >= case.voters_needed
    and every notice in case.notices { @has_time_for(notice, case, day, today) }
}

// Why a case can't be heard on some day.
pub type Obstacle = past_deadline | too_few_voters | late_notice(Text)

// What keeps a case that isn't advertised yet from being heard on `day`, if anything does.
pub fn Town.obstacle(self, case: Case, day: Day, today: Day) -> Obstacle? {
  claim (result is none) == @may_hear(case, day, today)

  if day > case.deadline { return :past_deadline }
  for notice in case.notices {
    if not @can_send(notice, case, day, today) { return :late_notice(notice.name) }
  }

  if not @has_enough_voters(case, day) { return :too_few_voters }
  none
}

fn Town.can_send(self, notice: Notice, case: Case, hearing: Day, today: Day) -> Bool {
  claim result == @has_time_for(notice, case, hearing, today)

  notice.last_safe(@office, case.filed, hearing) is some(timing) and timing.send_by >= today
}
