// What the clerk has entered, and the rule for when a case may be heard.
import ./days { Calendar, Day }
import ./notices { Notice, Positive, Timing }

pub type Minute = Int where 0 <= it < 24 * 60  // since midnight
pub type Length = Int where 0 < it < 24 * 60   // in minutes

pub data Span { first: Day, last: Day }

pub data Member { name: Text, away: List<Span> = [], sits_out: Set<Text> = Set() }

pub data Meeting { day: Day, starts: Minute, ends: Minute }

// When a hearing begins.
pub data Slot { day: Day, start: Minute }

// A hearing goes on at `slot`. `present` has the members who heard the session before, and is none
// if that took no evidence.
pub data Continuance { slot: Slot, present: List<Text>? }

// The clerk's record that a notice has gone out, or that its ad has been ordered.
pub data Sent { notice: Text, appears: List<Day> }

pub data Case {
  id: Text,
  title: Text = "",
  kind: Text,
  filed: Day,
  deadline: Day,           // the last day on which its hearing may open
  finish_by: Day? = none,  // the last day to which that may be continued
  length: Length,
  voters_needed: Positive,
  notices: List<Notice>,
  group: Size,                        // Related cases have the same one.
  advertised: Slot? = none,           // its first session
  continued: List<Continuance> = [],  // its later ones, in order of date
  sent: List<Sent> = [],
}

// A session of a case that's closed as heard.
pub data HeardSession { slot: Slot, length: Length, group: Size }

pub data Town {
  board: Text,
  office: Calendar,
  members: List<Member>,
  meetings: List<Meeting>,    // in order of date
  cases: List<Case>,          // the open ones, in order of filing
  closed: Set<Text> = Set(),  // the ids of the others
  heard: List<HeardSession> = [],
}

pub fn Case.is_continued(self) -> Bool { not @continued.is_empty() }

pub fn Case.latest_session(self) -> Slot? {
  first = try @advertised
  @continued.last()?.slot else first
}

spec fn Case.is_clear_of(self, slot: Slot, day: Day, start: Int, end: Int) -> Bool {
  slot.day != day or slot.start + @length <= start or end <= slot.start
}

spec fn Case.leaves_free(self, day: Day, start: Int, end: Int) -> Bool {
  (if @advertised is some(slot) { @is_clear_of(slot, day, start, end) } else { true })
    and every continuance in @continued { @is_clear_of(continuance.slot, day, start, end) }
}

// Whether a closed case was heard today during these minutes. At a later meeting it never will be.
spec fn HeardSession.was_held_in(self, day: Day, today: Day, start: Int, end: Int) -> Bool {
  @slot.day == day and day == today and @slot.start < end and start < @slot.start + @length
}

// Whether these minutes overlap no session of an open case, and no hearing that was held today.
pub spec fn Town.is_free(self, day: Day, today: Day, start: Int, end: Int) -> Bool {
  (every case in @cases { case.leaves_free(day, start, end) })
    and every session in @heard { not session.was_held_in(day, today, start, end) }
}

// The minutes that one of a case's sessions takes. `is_latest` is only for an open case's.
pub data Booking { start: Int, end: Int, group: Size, is_latest: Bool }

pub Booking is Ordered

fn Case.booking(self, slot: Slot) -> Booking {
  Booking {
    start: slot.start,
    end: slot.start + @length,
    group: @group,
    is_latest: slot == @latest_session(),
  }
}

pub spec fn leave_free(bookings: [Booking], start: Int, end: Int) -> Bool {
  every each in bookings { each.end <= start or end <= each.start }
}

// The time that's taken on `day`. A session keeps its time when its hearing is continued, since
// it's still held, and so does one of today's when its case is closed as heard.
pub fn Town.bookings_on(self, day: Day, today: Day) -> List<Booking> {
  claim every start: Int {
    every end: Int {
      @is_free(day, today, start, end) == leave_free(result, start, end)
    }
  }

  var bookings = @heard_today(day, today)
  spec held = bookings
  for index, case in @cases {
    invariant every start: Int {
      every end: Int {
        leave_free(bookings, start, end)
          == (leave_free(held, start, end)
            and every at in 0..index { @cases[at].leaves_free(day, start, end) })
      }
    }

    case.book(edit bookings, day)
  }

  bookings
}

fn Town.heard_today(self, day: Day, today: Day) -> List<Booking> {
  claim every start: Int {
    every end: Int {
      leave_free(result, start, end)
        == every session in @heard { not session.was_held_in(day, today, start, end) }
    }
  }

  if day != today { return [] }
  @heard.filter(session => session.slot.day == day).map(session => Booking {
    start: session.slot.start,
    end: session.slot.start + session.length,
    group: session.group,
    is_latest: false,
  })
}

fn Case.book(self, edit bookings: List<Booking>, day: Day) {
  claim every start: Int {
    every end: Int {
      leave_free(bookings, start, end)
        == (leave_free(old bookings, start, end) and @leaves_free(day, start, end))
    }
  }

  if @advertised is some(slot) and slot.day == day { bookings.push(@booking(slot)) }
  spec before = bookings
  for done, continuance in @continued {
    invariant every start: Int {
      every end: Int {
        leave_free(bookings, start, end)
          == (leave_free(before, start, end)
            and every at in 0..done { @is_clear_of(@continued[at].slot, day, start, end) })
      }
    }

    if continuance.slot.day == day { bookings.push(@booking(continuance.slot)) }
  }
}

// Why a member can't vote on a case.
pub table Absence | words: Str {
  sits_out        | "sits out"
  missed_session  | "missed a session"
  away            | "is away"
}

pub fn Member.absence(self, case: Case, day: Day) -> Absence? {
  if @sits_out.has(case.id) { return :sits_out }
  if @missed_evidence(case) { return :missed_session }
  if @is_away(day) { :away } else { none }
}

fn Member.is_away(self, day: Day) -> Bool { @away.any(span => span.first <= day <= span.last) }

// An absence may have been entered after the `continued` line was written, so it outranks the line.
fn Member.missed_evidence(self, case: Case) -> Bool {
  claim result
    == (@was_away_for_evidence(case) or any continuance in case.continued {
      continuance.present is some(names) and not names.has(@name)
    })

  var session = case.advertised
  for continuance in case.continued {
    if continuance.present is some(names) {
      if not names.has(@name) or (session is some(slot) and @is_away(slot.day)) { return true }
    }

    session = continuance.slot
  }

  false
}

pub fn Member.can_vote(self, case: Case, day: Day) -> Bool {
  claim result == @is_eligible(case, day)

  // A member who missed evidence is never counted, whatever has happened since.
  claim every continuance in case.continued {
    if continuance.present is some(names) and not names.has(@name) { not result }
  }

  // Nor is one who was away for any, whatever names were written down.
  claim if @was_away_for_evidence(case) { not result }

  @absence(case, day) is none
}

// Whether a member is entered as away for a session that a `continued` line says took evidence.
pub spec fn Member.was_away_for_evidence(self, case: Case) -> Bool {
  any at, continuance in case.continued {
    continuance.present is not none and @is_away_for(case.session_before(at))
  }
}

pub spec fn Member.is_away_for(self, session: Slot?) -> Bool {
  session is some(slot) and any span in @away { span.first <= slot.day <= span.last }
}

pub spec fn Case.session_before(self, at: Int) -> Slot? {
  if at == 0 { @advertised } else { @continued.get(at - 1)?.slot }
}

pub spec fn Member.is_eligible(self, case: Case, day: Day) -> Bool {
  not @sits_out.has(case.id)
    and (every span in @away { day < span.first or day > span.last })
    and not @was_away_for_evidence(case)
    and every continuance in case.continued {
      if continuance.present is some(names) { names.has(@name) }
    }
}

pub fn Town.has_enough_voters(self, case: Case, day: Day) -> Bool {
  claim result == (@voters(case, day) >= case.voters_needed)

  @members.count(member => member.can_vote(case, day)) >= case.voters_needed
}

pub spec fn Town.voters(self, case: Case, day: Day) -> Int {
  @members.count(member => member.is_eligible(case, day))
}

// Whether there's still some way to give this notice that meets all of its rules.
pub spec fn Town.has_time_for(self, notice: Notice, case: Case, hearing: Day, today: Day) -> Bool {
  any timing: Timing {
    notice.is_safe(@office, case.filed, timing, hearing) and timing.send_by >= today
  }
}

// Whether a case may be put on the agenda for `day`.
pub spec fn Town.may_hear(self, case: Case, day: Day, today: Day) -> Bool {
  day <= case.deadline
    and @voters(case, day) >= case.voters_needed
    and every notice in case.notices { @has_time_for(notice, case, day, today) }
}

// Why a case can't be heard on some day.
pub type Obstacle = past_deadline | too_few_voters | late_notice(Text)

// What keeps a case that isn't advertised yet from being heard on `day`, if anything does.
pub fn Town.obstacle(self, case: Case, day: Day, today: Day) -> Obstacle? {
  claim (result is none) == @may_hear(case, day, today)

  if day > case.deadline { return :past_deadline }
  for notice in case.notices {
    if not @can_send(notice, case, day, today) { return :late_notice(notice.name) }
  }

  if not @has_enough_voters(case, day) { return :too_few_voters }
  none
}

fn Town.can_send(self, notice: Notice, case: Case, hearing: Day, today: Day) -> Bool {
  claim result == @has_time_for(notice, case, hearing, today)

  notice.last_safe(@office, case.filed, hearing) is some(timing) and timing.send_by >= today
}
