// The command `continue`, which works out when hearings that have been opened can go on. It lists
// the meetings for the clerk, or with `--to` records one, and both go by `JointHearing.offer`.
import ./concerns { is_noticed }
import ./days { Day, show }
import ./losses { Losses }
import ./plan { Plan }
import ./recording { Change, file_date }
import ./refusal { Refusal, find_meeting }
import ./report
import ./sections { Field }
import ./town { Case, Continuance, Meeting, Member, Minute, Slot, Town }
import ./values { show_minute }

// What the clerk says of a session.
pub data Attendance { absent: List<Text> = [], took_evidence: Bool = true }

// The members who heard the evidence in a case on `day`, if any was taken.
fn Attendance.present(self, town: Town, case: Case, day: Day) -> List<Text>? {
  claim (result is not none) == @took_evidence
  claim if result is some(names) {
    every name: Text {
      names.has(name)
        == (not @absent.has(name)
          and any member in town.members { member.name == name and member.is_eligible(case, day) })
    }
  }

  if not @took_evidence { return none }
  town.members
    .filter(member => member.can_vote(case, day) and not @absent.has(member.name))
    .map(member => member.name)
}

// A case at its latest session. `index` is its position in the town's list.
pub data Hearing { index: Size, case: Case, start: Minute, present: List<Text>? }

// The case as it would be with another session.
fn Hearing.continued_to(self, slot: Slot) -> Case {
  claim every member: Member {
    member.is_eligible(result, slot.day) == @is_voter(member, slot.day)
  }

  var case = copy @case
  case.go_on(Continuance { present: @present, next: slot })
  case
}

// Relatives' hearings that are continued as one, in their evening's order. `day` is that of their
// latest session.
pub data JointHearing { day: Day, hearings: List<Hearing> }

// The hearing of the case with this id, and of each relative whose latest session is that evening.
pub fn find_joint_hearing(town: Town, id: Str, attendance: Attendance) -> JointHearing {
  // It has each relative whose latest session is that evening, and no other case.
  claim if succeeds {
    town.cases.first_where(case => case.id == id) is some(named)
      and named.latest_slot()?.day == result.day
      and (every index, case in town.cases {
        if case.group == named.group and case.latest_slot()?.day == result.day {
          any hearing in result.hearings { hearing.index == index }
        }
      })
      and every hearing in result.hearings {
        town.cases.get(hearing.index) is some(case)
          and identical(case, hearing.case)
          and case.group == named.group
          and case.latest_slot() == Slot { day: result.day, start: hearing.start }
          and hearing.present == attendance.present(town, case, result.day)
      }
  }

  claim if succeeds {
    every at in 1..result.hearings.size {
      result.hearings[at - 1].start <= result.hearings[at].start
    }
  }

  if town.closed.has(id) { fail Refusal { message: "{id} is closed" } }
  named = town.cases.first_where(case => case.id == id)
    else fail Refusal { message: "the file has no case named '{id}'" }

  day = named.latest_slot()?.day else fail Refusal { message: "{id} isn't advertised" }
  for name in attendance.absent {
    if not town.members.any(member => member.name == name) {
      fail Refusal { message: "the file has no member named '{name}'" }
    }
  }

  var hearings = List<Hearing>()
  for index, case in town.cases {
    // Without this, the first claim is proved only by the longer search.
    invariant every at in 0..index {
      if town.cases[at].group == named.group and town.cases[at].latest_slot()?.day == day {
        any hearing in hearings { hearing.index == at }
      }
    }

    if case.group == named.group and case.latest_slot() is some(slot) and slot.day == day {
      present = attendance.present(town, case, day)
      hearings.push(Hearing { index, case, start: slot.start, present })
    }
  }

  JointHearing { day, hearings: hearings.sorted_by(hearing => hearing.start) }
}

fn JointHearing.ids(self) -> Text { @hearings.map(hearing => hearing.case.id).join(", ") }

// Whether a hearing is in time on `day`, and enough of those who heard all its evidence can vote.
spec fn Hearing.may_go_on(self, town: Town, day: Day) -> Bool {
  (if @case.finish_by is some(last) { day <= last } else { true })
    and @voters(town, day) >= @case.voters_needed
}

spec fn Hearing.voters(self, town: Town, day: Day) -> Int {
  town.members.count(member => @is_voter(member, day))
}

spec fn Hearing.is_voter(self, member: Member, day: Day) -> Bool {
  member.is_eligible(@case, day)
    and if @present is some(names) {
      names.has(member.name)
        and not (@case.sessions.last() is some(latest) and member.is_away_for(latest))
    } else {
      true
    }
}

// How long the first `count` hearings take.
spec fn JointHearing.minutes_of(self, count: Int) -> Int {
  if 0 <= count <= @hearings.size {
    @hearings[..count].sum(hearing => Int(hearing.case.length))
  } else {
    0
  }
}

spec fn has_room(plan: Plan, meeting: Meeting, start: Int, minutes: Int) -> Bool {
  meeting.starts <= start < meeting.ends
    and start + minutes <= meeting.ends
    and plan.town.is_free(meeting.day, plan.today, start, start + minutes)
}

spec fn JointHearing.may_go_on(self, plan: Plan, meeting: Meeting, start: Int) -> Bool {
  (every hearing in @hearings { hearing.may_go_on(plan.town, meeting.day) })
    and has_room(plan, meeting, start, @minutes_of(@hearings.size))
}

// Whether `start` is the earliest time at which all of the hearings may go on at this meeting.
spec fn JointHearing.is_due_at(self, plan: Plan, meeting: Meeting, start: Int) -> Bool {
  @may_go_on(plan, meeting, start)
    and every sooner in 0..start { not @may_go_on(plan, meeting, sooner) }
}

// When the first of the hearings would begin at a meeting, or why they can't go on there.
type Offer = at(Minute) | ruled_out(Text)

fn JointHearing.offer(self, plan: Plan, meeting: Meeting) -> Offer {
  claim if result is :at(start) { @is_due_at(plan, meeting, start) }
  claim if result is :ruled_out(_) {
    every start: Int { not @may_go_on(plan, meeting, start) }
  }

  for hearing in @hearings {
    if hearing.case.finish_by is some(last) and meeting.day > last {
      return :ruled_out("{hearing.case.id} has to be finished by {show(last)}")
    }
  }

  for done, hearing in @hearings {
    invariant every at in 0..done { @hearings[at].may_go_on(plan.town, meeting.day) }

    case = hearing.continued_to(Slot { day: meeting.day, start: meeting.starts })
    if not plan.town.has_enough_voters(case, meeting.day) {
      return :ruled_out(concerns.shortage(plan.town, case, meeting.day))
    }
  }

  minutes = @hearings.sum(hearing => Int(hearing.case.length))
  start = earliest_start(plan, meeting, minutes)
    else return :ruled_out(concerns.no_room(minutes, meeting))

  :at(start)
}

fn earliest_start(plan: Plan, meeting: Meeting, minutes: Int) -> Minute? {
  claim if result is some(start) { has_room(plan, meeting, start, minutes) }
  claim every other: Int {
    if has_room(plan, meeting, other, minutes) { result is some(start) and start <= other }
  }

  bookings = plan.town.bookings_on(meeting.day, plan.today)
  for start in meeting.starts..meeting.ends {
    if minutes > meeting.ends - start { break }
    if bookings.all(each => each.end <= start or start + minutes <= each.start) { return start }
  }

  none
}

// A slot for each hearing, back to back from `first`.
fn JointHearing.slots_from(self, first: Slot) -> List<Slot> {
  claim result.size == @hearings.size
  claim every at, slot in result {
    slot.day == first.day and slot.start == first.start + @minutes_of(at)
  }

  var slots = List<Slot>(), start = Int(first.start)
  for hearing in @hearings {
    slots.push(Slot { day: first.day, start: Minute(start) })
    start += hearing.case.length
  }

  slots
}

// Whether going on to `day` could change anything for a waiting case, by taking time that it might
// use or by moving its relative.
fn JointHearing.affects_waiting_cases(self, plan: Plan, day: Day) -> Bool {
  plan.town.cases.any(case => {
    case.is_waiting()
      and (@hearings.any(hearing => hearing.case.group == case.group)
        or plan.town.obstacle(case, day, plan.today) is none)
  })
}

// The proposed hearings that would be lost if these went on at `first`.
fn JointHearing.losses(self, plan: Plan, first: Slot) -> Losses {
  if not @affects_waiting_cases(plan, first.day) { return Losses {} }
  var town = copy plan.town
  for at, slot in @slots_from(first) {
    town.cases[@hearings[at].index] = @hearings[at].continued_to(slot)
  }

  losses.find(town, plan.today, plan.placements)
}

fn cost(town: Town, lost: Losses) -> Text {
  ids = lost.cases.map(index => town.cases[index].id)
  named = if ids.is_empty() { "" } else { ", but {ids.join(", ")} would have no hearing" }
  if lost.is_complete { named } else { named + report.caveat }
}

fn day_and_time(day: Day, start: Minute) -> Text { "  {show(day)}: {show_minute(start)}" }

fn JointHearing.choice(self, plan: Plan, meeting: Meeting) -> Text {
  claim every start: Minute {
    if @is_due_at(plan, meeting, start) { result.contains(day_and_time(meeting.day, start)) }
  }

  match @offer(plan, meeting) {
    :ruled_out(reason) => "  {show(meeting.day)}: {reason}\n"
    :at(start) => {
      lost = @losses(plan, Slot { day: meeting.day, start })
      report.page(day_and_time(meeting.day, start), [cost(plan.town, lost), "\n"])
    }
  }
}

// Each meeting to come after the session, with the time that it would get or the reason against it.
pub fn JointHearing.choices(self, plan: Plan) -> Text {
  claim every meeting in plan.town.meetings {
    every start: Minute {
      if meeting.day > @day and meeting.day >= plan.today and @is_due_at(plan, meeting, start) {
        result.contains(day_and_time(meeting.day, start))
      }
    }
  }

  meetings = plan.town.meetings.filter(meeting => meeting.day > @day and meeting.day >= plan.today)
  top = "{@ids()} could be continued from {show(@day)} to:\n"
  if meetings.is_empty() { return "{top}  There are no more meetings.\n" }
  report.page(top, meetings.map(meeting => @choice(plan, meeting)))
}

// Whether this continues one of the joint hearing's cases, in its turn after `start`.
spec fn is_continued_as(
  joint: JointHearing,
  day: Day,
  start: Int,
  id: Text,
  continuance: Continuance,
) -> Bool {
  any at, hearing in joint.hearings {
    hearing.case.id == id
      and continuance.next.day == day
      and continuance.next.start == start + joint.minutes_of(at)
      and continuance.present == hearing.present
  }
}

// Continues a joint hearing to the meeting on `day`, at the time that the list offers.
pub fn continue_to(plan: Plan, joint: JointHearing, day: Day) -> Change {
  // Only a session that has been held, after all of its notices, goes on. All of its hearings do.
  claim if succeeds {
    joint.day <= plan.today <= day and joint.day < day and every hearing in joint.hearings {
      is_noticed(plan.town, hearing.case) and result.lines.has(hearing.case.id)
    }
  }

  // It's refused only for one of those, for a meeting with no time, or for names that get confused.
  claim if fails and joint.day <= plan.today <= day and joint.day < day {
    (every meeting in plan.town.meetings { meeting.day != day })
      or (any meeting in plan.town.meetings {
        meeting.day == day and joint.offer(plan, meeting) is :ruled_out(_)
      })
      or any hearing in joint.hearings {
        not is_noticed(plan.town, hearing.case)
          or (hearing.present is some(names) and not reads_back(plan.town, names))
      }
  }

  // The hearings go back to back from the time that the list offers. No other case gets a line.
  claim if succeeds {
    plan.town.meetings.first_where(meeting => meeting.day == day) is some(meeting)
      and any start: Minute {
        joint.is_due_at(plan, meeting, start) and every id, line in result.lines {
          result.continuances.get(id) is some(continuance)
            and is_continued_as(joint, day, start, id, continuance)
            and line == continued_line(continuance)
        }
      }
  }

  meeting = find_meeting(plan.town, day)
  cannot = "{joint.ids()} can't be continued"
  if day <= joint.day {
    fail Refusal {
      message: "{cannot} to {show(day)}, which isn't after the session on {show(joint.day)}",
    }
  }

  if day < plan.today {
    fail Refusal { message: "{cannot} to {show(day)}, which has passed" }
  }

  first = match joint.offer(plan, meeting) {
    :at(minute) => Slot { day, start: minute }
    :ruled_out(reason) => fail Refusal { message: "{cannot} to {show(day)}: {reason}" }
  }

  if joint.day > plan.today {
    fail Refusal {
      message: "{cannot} yet, since the session on {show(joint.day)} is still to come",
    }
  }

  // Proposed hearings give way to these, and companions join them, so unlike `advertise` this has
  // its agenda printed from the new plan.
  var change = Change {
    summary: "Continued {joint.ids()}. No new notice is needed.\n\n",
    agenda: meeting,
  }

  for at, slot in joint.slots_from(first) {
    hearing = joint.hearings[at]
    check_notices(plan, hearing.case)
    if hearing.present is some(names) and not reads_back(plan.town, names) {
      fail Refusal {
        message: "'{names.join(", ")}' could mean other members, so take the commas out of their names",
      }
    }

    continuance = Continuance { present: hearing.present, next: slot }
    change.lines[hearing.case.id] = continued_line(continuance)
    change.continuances[hearing.case.id] = continuance
  }

  change
}

fn continued_line(continuance: Continuance) -> Text {
  slot = continuance.next
  members = continuance.present.map(names => ", after a session with {names.join(", ")}")
  "continued: {file_date(slot.day)} at {show_minute(slot.start)}{members else ""}"
}

// The announcement of a new date is only good if the first session was properly noticed.
fn check_notices(plan: Plan, case: Case) {
  claim succeeds == is_noticed(plan.town, case)

  unsent = concerns.unsent_notices(plan.town, case, plan.today).first() else return
  fail Refusal { message: "{case.id} can't be continued, since its {unsent}" }
}

// If there's a member "Lee, Ann", a list of "Lee" and "Ann" would give their votes to her.
fn reads_back(town: Town, names: [Text]) -> Bool {
  listed = Field { line: 0, key: "continued", value: names.join(", ") }
  found = values.names(listed, town.members.map(member => member.name)) catch _ { return false }
  found == names
}
