// What the clerk has entered, and the rule for when a case may be heard.
import ./days { Calendar, Day }
import ./notices { Notice, Positive, Timing }

pub type Minute = Int where 0 <= it < 24 * 60  // since midnight
pub type Length = Int where 0 < it < 24 * 60   // in minutes

pub data Span { first: Day, last: Day }

pub data Member { name: Text, away: List<Span> = [], sits_out: Set<Text> = Set() }

pub data Meeting { day: Day, starts: Minute, ends: Minute }

// When a hearing begins.
pub data Slot { day: Day, start: Minute }

// One evening of a case's hearing. `present` has the members who heard that evening's evidence, and
// is none if there wasn't any. They're recorded only when the hearing is continued.
pub data Session { slot: Slot, present: List<Text>? = none }

// The clerk's record that a notice has gone out, or that its ad has been ordered.
pub data Sent { notice: Text, appears: List<Day> }

pub data Case {
  id: Text,
  title: Text = "",
  kind: Text,
  filed: Day,
  deadline: Day,           // the last day on which its hearing may open
  finish_by: Day? = none,  // the last day to which that may be continued
  length: Length,
  voters_needed: Positive,
  notices: List<Notice>,
  group: Size,                   // Related cases have the same one.
  sessions: List<Session> = [],  // the one that was advertised, and then those it was continued to
  sent: List<Sent> = [],
} where sessions.last()?.present is none

// What's left of a case that's closed as heard: enough to tell what time its sessions took.
pub data HeardCase { group: Size, length: Length, sessions: List<Session> }

pub data Town {
  board: Text,
  office: Calendar,
  members: List<Member>,
  meetings: List<Meeting>,    // in order of date
  cases: List<Case>,          // the open ones, in order of filing
  closed: Set<Text> = Set(),  // the ids of the others
  heard: List<HeardCase> = [],
}

pub fn Case.is_waiting(self) -> Bool { @sessions.is_empty() }

pub fn Case.is_continued(self) -> Bool { @sessions.size > 1 }

pub fn Case.first_slot(self) -> Slot? { @sessions.first()?.slot }

pub fn Case.latest_slot(self) -> Slot? { @sessions.last()?.slot }

// What a `continued` line says: who was present at the latest session, and when the next begins.
pub data Continuance { present: List<Text>?, next: Slot }

// Records who was at the latest session, and adds the next.
pub fn Case.go_on(edit self, continuance: Continuance) {
  require not @is_waiting()
  claim identical(self, Case { ..old self, sessions: @sessions })
  claim @sessions.size == (old @sessions).size + 1 and every at, session in @sessions {
    session
      == if at == @sessions.size - 1 {
        Session { slot: continuance.next }
      } else if at == @sessions.size - 2 {
        Session { slot: (old @sessions)[at].slot, present: continuance.present }
      } else {
        (old @sessions)[at]
      }
  }

  @sessions.push(Session { slot: continuance.next })
  @sessions[@sessions.size - 2].present = continuance.present
}

// Whether none of these sessions, which each take `length`, overlaps these minutes of `day`.
spec fn are_clear_of(sessions: [Session], length: Length, day: Day, start: Int, end: Int) -> Bool {
  every session in sessions {
    session.slot.day != day or session.slot.start + length <= start or end <= session.slot.start
  }
}

// Whether these minutes overlap no session of an open case, and no hearing that was held today.
// A closed case's session at a later meeting never will be held.
pub spec fn Town.is_free(self, day: Day, today: Day, start: Int, end: Int) -> Bool {
  (every case in @cases { are_clear_of(case.sessions, case.length, day, start, end) })
    and if day == today {
      every case in @heard { are_clear_of(case.sessions, case.length, day, start, end) }
    } else {
      true
    }
}

// The minutes that one of a case's sessions takes. `is_latest` is only for an open case's.
pub data Booking { start: Int, end: Int, group: Size, is_latest: Bool }

pub Booking is Ordered

pub spec fn leave_free(bookings: [Booking], start: Int, end: Int) -> Bool {
  every each in bookings { each.end <= start or end <= each.start }
}

// The time that's taken on `day`. A session keeps its time when its hearing is continued, since
// it's still held, and so does one of today's when its case is closed as heard.
pub fn Town.bookings_on(self, day: Day, today: Day) -> List<Booking> {
  claim every start: Int {
    every end: Int {
      @is_free(day, today, start, end) == leave_free(result, start, end)
    }
  }

  heard = if day == today { @heard[..] } else { [] }
  heard.flat_map(case => book(case.sessions, case.length, case.group, day, is_open: false))
    + @cases.flat_map(case => book(case.sessions, case.length, case.group, day, is_open: true))
}

fn book(
  sessions: [Session],
  length: Length,
  group: Size,
  day: Day,
  is_open: Bool,
) -> List<Booking> {
  claim every start: Int {
    every end: Int {
      leave_free(result, start, end) == are_clear_of(sessions, length, day, start, end)
    }
  }

  var bookings = List<Booking>()
  for at, session in sessions {
    if session.slot.day != day { continue }
    start = session.slot.start
    is_latest = is_open and at == sessions.size - 1
    bookings.push(Booking { start, end: start + length, group, is_latest })
  }

  bookings
}

// Why a member can't vote on a case.
pub table Absence | words: Str {
  sits_out        | "sits out"
  missed_session  | "missed a session"
  away            | "is away"
}

pub fn Member.absence(self, case: Case, day: Day) -> Absence? {
  if @sits_out.has(case.id) { return :sits_out }
  if @missed_evidence(case) { return :missed_session }
  if @is_away(day) { :away } else { none }
}

fn Member.is_away(self, day: Day) -> Bool { @away.any(span => span.first <= day <= span.last) }

// An absence may have been entered after the `continued` line was written, so it outranks the line.
fn Member.missed_evidence(self, case: Case) -> Bool {
  claim result
    == (@was_away_for_evidence(case)
      or any session in case.sessions { session.present is some(names) and not names.has(@name) })

  case.sessions.any(session => {
    session.present is some(names) and (not names.has(@name) or @is_away(session.slot.day))
  })
}

pub fn Member.can_vote(self, case: Case, day: Day) -> Bool {
  claim result == @is_eligible(case, day)

  // A member who missed evidence is never counted, whatever has happened since.
  claim every session in case.sessions {
    if session.present is some(names) and not names.has(@name) { not result }
  }

  // Nor is one who was away for any, whatever names were written down.
  claim if @was_away_for_evidence(case) { not result }

  @absence(case, day) is none
}

// Whether a member is entered as away for a session that a `continued` line says took evidence.
pub spec fn Member.was_away_for_evidence(self, case: Case) -> Bool {
  any session in case.sessions { session.present is not none and @is_away_for(session) }
}

pub spec fn Member.is_away_for(self, session: Session) -> Bool {
  any span in @away { span.first <= session.slot.day <= span.last }
}

pub spec fn Member.is_eligible(self, case: Case, day: Day) -> Bool {
  not @sits_out.has(case.id)
    and (every span in @away { day < span.first or day > span.last })
    and not @was_away_for_evidence(case)
    and every session in case.sessions {
      if session.present is some(names) { names.has(@name) }
    }
}

pub fn Town.has_enough_voters(self, case: Case, day: Day) -> Bool {
  claim result == (@voters(case, day) >= case.voters_needed)

  @members.count(member => member.can_vote(case, day)) >= case.voters_needed
}

pub spec fn Town.voters(self, case: Case, day: Day) -> Int {
  @members.count(member => member.is_eligible(case, day))
}

// Whether there's still some way to give this notice that meets all of its rules.
pub spec fn Town.has_time_for(self, notice: Notice, case: Case, hearing: Day, today: Day) -> Bool {
  any timing: Timing {
    notice.is_safe(@office, case.filed, timing, hearing) and timing.send_by >= today
  }
}

// Whether a case may be put on the agenda for `day`.
pub spec fn Town.may_hear(self, case: Case, day: Day, today: Day) -> Bool {
  day <= case.deadline
    and @voters(case, day) >= case.voters_needed
    and every notice in case.notices { @has_time_for(notice, case, day, today) }
}

// Why a case can't be heard on some day.
pub type Obstacle = past_deadline | too_few_voters | late_notice(Text)

// What keeps a case that isn't advertised yet from being heard on `day`, if anything does.
pub fn Town.obstacle(self, case: Case, day: Day, today: Day) -> Obstacle? {
  claim (result is none) == @may_hear(case, day, today)

  if day > case.deadline { return :past_deadline }
  for notice in case.notices {
    if not @can_send(notice, case, day, today) { return :late_notice(notice.name) }
  }

  if not @has_enough_voters(case, day) { return :too_few_voters }
  none
}

fn Town.can_send(self, notice: Notice, case: Case, hearing: Day, today: Day) -> Bool {
  claim result == @has_time_for(notice, case, hearing, today)

  notice.last_safe(@office, case.filed, hearing) is some(timing) and timing.send_by >= today
}
