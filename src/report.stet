// Words the calendar for the clerk.
import ./concerns { Concern }
import ./days { Day, show }
import ./notices { Notice, Timing }
import ./schedule { Placement }
import ./town { Case, Meeting, Slot, Town }
import ./values { show_minute }

// A town's cases as they stand on one day.
pub data Plan { town: Town, today: Day, placements: List<Placement>, concerns: List<Concern> }

pub fn Plan.new(take town: Town, today: Day) -> Plan {
  placements = schedule.place_cases(town, today)
  found = concerns.find(town, today, placements)
  Plan { town, today, placements, concerns: found }
}

// The positions of the cases that are heard on `day`, in the order in which they're heard.
pub fn Plan.hearings_on(self, day: Day) -> List<(Size, Slot)> {
  var hearings = List<(Size, Slot)>()
  for index, placement in @placements {
    if placement.slot() is some(slot) and slot.day == day { hearings.push((index, slot)) }
  }

  hearings.sorted_by(((_, slot)) => slot.start)
}

pub fn Plan.calendar(self) -> Text {
  var text = @opening("Hearing calendar")
  meetings = @town.meetings.filter(meeting => meeting.day >= @today)
  if meetings.is_empty() { text.add("\nThere are no more meetings.\n") }
  for meeting in meetings { text.add("\n{@agenda(meeting)}") }

  text
}

fn Plan.opening(self, title: Str) -> Text {
  var text = "{@town.board}\n{title} as of {show(@today)}\n"
  if not @concerns.is_empty() { text.add("\nNEEDS ATTENTION\n") }
  for concern in @concerns {
    text.add("  {concern.heading}\n")
    for detail in concern.details { text.add("    {detail}\n") }
  }

  text
}

pub fn Plan.agenda(self, meeting: Meeting) -> Text {
  hearings = @hearings_on(meeting.day)
  end = hearings.map(((index, slot)) => slot.start + @town.cases[index].length).max()
    else return "{show(meeting.day)}: no hearings\n"

  var text = "{show(meeting.day)}: {hearings.size.with_noun("hearing", "hearings")}"
  text.add(", ending at {show_minute(end)}\n")
  for (index, slot) in hearings {
    case = @town.cases[index]
    status = if case.advertised is none { "proposed" } else { "advertised" }
    name = if case.title.is_empty() { case.id } else { "{case.id}  {case.title}" }
    text.add("{show_minute(slot.start).pad_start(10)}  {name}  [{status}]\n")
    for line in @details(case, slot.day) { text.add("            {line}\n") }
  }

  text
}

fn Plan.details(self, case: Case, day: Day) -> List<Text> {
  voters = @town.members.filter(member => member.can_vote(case, day)).map(member => member.name)
  var lines: List<Text> = [
    "{case.kind}, {case.length.with_noun("minute", "minutes")}, to be heard by {show(case.deadline)}",
    "can vote ({case.voters_needed} needed): {if voters.is_empty() { "nobody" } else { voters.join(", ") }}",
  ]

  related = @relatives(case, day)
  if not related.is_empty() { lines.push("related to {related.join(", ")}") }
  for notice in case.notices {
    state = match concerns.progress(@town, case, notice, day, @today) {
      :sent(appears) => if notice.newspaper is none {
        "sent {show_all(appears)}"
      } else {
        "ordered to run {show_all(appears)}"
      }
      :due(timing) => @instruction(case, notice, day, timing)
      :missed(_) => "MISSED"
    }

    lines.push("{notice.name}: {state}")
  }

  lines
}

fn Plan.relatives(self, case: Case, day: Day) -> List<Text> {
  var related = List<Text>()
  for index, other in @town.cases {
    if other.group != case.group or other.id == case.id { continue }
    related.push(match @placements[index].slot() {
      none => "{other.id} (no hearing)"
      some(slot) if slot.day != day => "{other.id} (apart, on {show(slot.day)})"
      some(_) => other.id
    })
  }

  related
}

pub fn show_all(dates: [Day]) -> Text { dates.map(date => show(date)).join(" and ") }

fn Plan.instruction(self, case: Case, notice: Notice, hearing: Day, timing: Timing) -> Text {
  if notice.newspaper is some(paper) {
    return "order by {show(timing.send_by)}, to run in {paper.name} {show_all(timing.appears)}"
  }

  earliest = notice.first_safe_day(@town.office, case.filed, hearing)
  if earliest is some(day) and day > @today {
    "send by {show(timing.send_by)}, but not before {show(day)}"
  } else {
    "send by {show(timing.send_by)}"
  }
}

// Notices that can go out together. They sort by these fields, in this order.
data Batch { send_by: Day, hearing: Day, is_proposed: Bool, task: Text }

Batch is Ordered

// The notices that are still to go out, the most urgent first.
pub fn Plan.notices_due(self) -> Text {
  var batches = Map<Batch, List<Text>>()
  for index, case in @town.cases {
    slot = @placements[index].slot() else continue
    for notice in case.notices {
      :due(timing) = concerns.progress(@town, case, notice, slot.day, @today) else continue
      batch = Batch {
        send_by: timing.send_by,
        hearing: slot.day,
        is_proposed: case.advertised is none,
        task: "{notice.name}: {@instruction(case, notice, slot.day, timing)}",
      }

      batches.get_or_insert(batch, []).push(case.id)
    }
  }

  var text = @opening("Notices to send") + "\n"
  if batches.is_empty() { text.add("No notice is waiting to go out.\n") }
  for batch in batches.keys().sorted() {
    text.add("{batch.task}\n  for {batches[batch].join(", ")}, to be heard {show(batch.hearing)}")
    text.add(if batch.is_proposed { " [proposed]\n" } else { "\n" })
  }

  text
}
