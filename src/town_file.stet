// Reads the town's file: its rules, and then its members, meetings and cases.
import graph
import unicode
import ./days { Day, Period }
import ./rulebook { Kind, Rulebook, unknown }
import ./sections { Field, Mistake, Section, headings }
import ./town { Case, Continuance, HeardCase, Length, Meeting, Member, Sent, Session, Slot, Town }
import ./values

// Which lines take a hearing off the calendar. Both the mistakes here and the warnings say so.
pub const how_to_start_over = "To set a new date, delete the case's 'advertised' and 'sent' lines."

pub const how_to_start_over_continued =
  "To start over, delete the case's 'advertised', 'sent' and 'continued' lines."

// Whether a section is that of a case that isn't closed.
spec fn is_open_case(section: Section) -> Bool {
  section.word == "case" and every field in section.fields { field.key != "closed" }
}

pub fn parse(text: Str) -> Town {
  // No open case is lost.
  claim if succeeds {
    every section in sections.split(text) {
      if is_open_case(section) {
        any case in result.cases { case.id == section.name }
      }
    }
  }

  // The scheduler takes the order of this list for the order of filing.
  claim if succeeds {
    every at in 1..result.cases.size { result.cases[at - 1].filed <= result.cases[at].filed }
  }

  all = sections.split(text)
  check_headings(all)
  rules = rulebook.read_rules(all)
  case_sections = all.filter(section => section.word == "case")
  var positions = Map<Text, Size>()
  for position, section in case_sections { positions[section.name] = position }

  var members = List<Member>(), meetings = List<Meeting>(), cases = List<Case>()
  for section in all {
    if section.word == "member" { members.push(read_member(section, positions)) }
    if section.word == "meeting" { meetings.push(read_meeting(section, rules)) }
  }

  var closed = Set<Text>(), heard = List<HeardCase>()
  groups = read_groups(case_sections, positions)
  for position, section in case_sections {
    invariant every at in 0..position {
      if is_open_case(case_sections[at]) {
        any case in cases { case.id == case_sections[at].name }
      }
    }

    if is_open(section) {
      cases.push(read_case(section, groups[position], rules, members, meetings))
    } else {
      closed.add(section.name)
      if read_heard_case(section, groups[position], rules) is some(case) { heard.push(case) }
    }
  }

  meetings.sort_by(meeting => meeting.day)
  cases.sort_by(case => case.filed)
  Town { board: rules.board, office: rules.office, members, meetings, cases, closed, heard }
}

// Names are compared loosely here, since a member who was entered twice would have two votes.
fn check_headings(all: [Section]) {
  var seen = Set<(Text, Text)>()
  for section in all {
    if not headings.has(section.word) {
      fail Mistake {
        line: section.line,
        message: "indent this line, or begin it with one of: {headings.join(", ")}",
      }
    }

    if not seen.add((section.word, unicode.name_key(section.name))) {
      fail section.mistake("this is in the file twice")
    }
  }
}

fn read_member(section: Section, positions: Map<Text, Size>) -> Member {
  section.allow_only(["away", "sits out"])
  var member = Member {
    name: section.name,
    away: section.items("away").map(item => values.span(item)),
  }

  for item in section.items("sits out") {
    if not positions.has(item.value) { fail unknown(item, "case") }
    member.sits_out.add(item.value)
  }

  member
}

fn read_meeting(section: Section, rules: Rulebook) -> Meeting {
  section.allow_only(["starts", "ends by"])
  var meeting = Meeting {
    day: values.day(Field { line: section.line, key: "meeting", value: section.name }),
    starts: rules.meetings_start,
    ends: rules.meetings_end,
  }

  if section.optional("starts") is some(field) { meeting.starts = values.minute(field) }
  if section.optional("ends by") is some(field) { meeting.ends = values.minute(field) }
  if meeting.ends <= meeting.starts { fail section.mistake("it has to end after it starts") }
  meeting
}

// Links go both ways, and pass through closed cases, so withdrawing one doesn't part the others.
fn read_groups(case_sections: [Section], positions: Map<Text, Size>) -> List<Size> {
  var links = graph.UnionFind.new()
  for position, section in case_sections {
    for item in section.items("related") {
      _ = links.union(position, positions.get(item.value) else fail unknown(item, "case"))
    }
  }

  links.labels(case_sections.size)
}

fn is_open(section: Section) -> Bool {
  claim if succeeds {
    result == every field in section.fields { field.key != "closed" }
  }

  section.allow_only([
    "title", "kind", "filed", "takes", "deadline", "finish by", "related", "advertised", "sent",
    "continued", "closed",
  ])
  field = section.optional("closed") else return true
  _ = values.choice(field, ["heard", "withdrawn"])

  // Two cases run together if a heading is lost, and closing both would drop one in silence.
  for key in ["title", "kind", "filed", "takes", "deadline", "finish by", "advertised"] {
    _ = section.optional(key)
  }

  false
}

// A closed case's lines may be stale, so a time or a length that can't be read is no mistake.
fn read_heard_case(section: Section, group: Size, rules: Rulebook) -> HeardCase? {
  if not section.required("closed").value.equals_no_case_ascii("heard") { return none }
  length = try closed_length(section, rules)
  sessions = (section.repeated("advertised") + section.repeated("continued")).filter_map(field => {
    when = Field { ..field, value: field.value.cut_text(before_names).0 }
    slot = values.slot(when) catch _ { return none }
    Session { slot }
  })

  HeardCase { group, length, sessions }
}

fn closed_length(section: Section, rules: Rulebook) -> Length? {
  if section.optional("takes") is some(field) {
    return values.length(field) catch _ { return none }
  }

  rules.kinds.get(try section.optional("kind")?.value)?.length
}

fn read_case(
  section: Section,
  group: Size,
  rules: Rulebook,
  members: [Member],
  meetings: [Meeting],
) -> Case {
  // A case has its own kind's rules, and a deadline that's counted from its own filing.
  claim if succeeds {
    result.id == section.name
      and result.kind == section.required("kind").value
      and result.filed == values.day(section.required("filed"))
      and rules.kinds.get(result.kind) is some(kind)
      and result.voters_needed == kind.voters_needed
      and identical(result.notices, kind.notices)
      and result.deadline == read_deadline(section, result.filed, kind, rules)
      and result.finish_by
        == read_finish_by(section, result.sessions.first()?.slot.day, kind, rules)
  }

  kind_field = section.required("kind")
  kind = rules.kinds.get(kind_field.value) else fail unknown(kind_field, "kind")
  filed = values.day(section.required("filed"))
  var case = Case {
    id: section.name,
    title: section.optional("title")?.value else "",
    kind: kind_field.value,
    filed,
    deadline: read_deadline(section, filed, kind, rules),
    length: if section.optional("takes") is some(field) {
      values.length(field)
    } else {
      kind.length
    },
    voters_needed: kind.voters_needed,
    notices: kind.notices,
    group,
  }

  if section.optional("advertised") is some(field) {
    slot = values.slot(field)
    if not meetings.any(meeting => meeting.day == slot.day) {
      fail field.mistake("there's no meeting on that day. {how_to_start_over}")
    }

    case.sessions.push(Session { slot })
  }

  for field in section.repeated("continued") {
    previous = case.latest_slot() else fail field.mistake("the case isn't advertised")
    case.go_on(read_continuance(field, previous, members, meetings))
  }

  case.finish_by = read_finish_by(section, case.first_slot()?.day, kind, rules)
  for field in section.repeated("sent") { case.sent.push(read_sent(field, case)) }

  case
}

spec fn is_deadline(period: Period, rules: Rulebook, first: Day, end: Day, deadline: Day) -> Bool {
  period.runs_out_on(rules.office, first, end) and rules.roll.moves(rules.office, end, deadline)
}

fn read_deadline(section: Section, filed: Day, kind: Kind, rules: Rulebook) -> Day {
  // An agreed deadline is taken as it's written, and is refused only if it's before the filing.
  claim if section.optional("deadline") returns some(field) and values.day(field) returns agreed {
    if agreed < filed { fails } else { succeeds and result == agreed }
  }

  // Any other is the day that the kind's period runs out, moved as the town says.
  claim if section.optional("deadline") returns none {
    if succeeds {
      any end: Day { is_deadline(kind.heard_within, rules, filed, end, result) }
    } else {
      every end: Day {
        every day: Day { not is_deadline(kind.heard_within, rules, filed, end, day) }
      }
    }
  }

  if section.optional("deadline") is some(field) {
    agreed = values.day(field)
    if agreed < filed { fail field.mistake("this is before the case was filed") }
    return agreed
  }

  last_day_of(kind.heard_within, filed, rules)
    else fail section.mistake("its deadline falls outside the years 0 to 9999")
}

fn last_day_of(period: Period, first: Day, rules: Rulebook) -> Day? {
  rules.roll.apply(rules.office, try period.end(rules.office, first))
}

// `opened` is the day of the first session, if the case is advertised.
fn read_finish_by(section: Section, opened: Day?, kind: Kind, rules: Rulebook) -> Day? {
  // An agreed day is taken as it's written.
  claim if section.optional("finish by") returns some(field) and values.day(field) returns agreed {
    succeeds and result == agreed
  }

  // Any other is the day that the kind's period runs out, moved as the town says.
  claim if section.optional("finish by") returns none {
    if kind.finished_within is some(period) and opened is some(first) {
      if succeeds {
        result is some(last) and any end: Day { is_deadline(period, rules, first, end, last) }
      } else {
        every end: Day {
          every day: Day { not is_deadline(period, rules, first, end, day) }
        }
      }
    } else {
      succeeds and result is none
    }
  }

  if section.optional("finish by") is some(field) { return values.day(field) }
  last = last_day_of(try kind.finished_within, try opened, rules)
    else fail section.mistake("its day to finish falls outside the years 0 to 9999")

  last
}

const before_names = ", after a session with "

// Reads "2027-03-09 at 7:45 pm, after a session with Ann, Bo, Cy", which may end after the time.
fn read_continuance(
  field: Field,
  previous: Slot,
  members: [Member],
  meetings: [Meeting],
) -> Continuance {
  (when, names) = field.value.cut_text(before_names)
  slot = values.slot(Field { ..field, value: when })
  if not meetings.any(meeting => meeting.day == slot.day) {
    fail field.mistake("there's no meeting on that day")
  }

  if slot.day <= previous.day {
    fail field.mistake("this has to be later than the session on {days.show(previous.day)}")
  }

  known = members.map(member => member.name)
  present = names.map(value => values.names(Field { ..field, value }, known))
  Continuance { present, next: slot }
}

// Reads "ad on 2027-01-21, 2027-01-28 for 2027-02-09". The line names its hearing, so that a notice
// of one date is never taken for a notice of another.
fn read_sent(field: Field, case: Case) -> Sent {
  malformed = field.mistake("expected a line such as 'sent: mail on 2027-01-21 for 2027-02-09'")
  words = field.value.words().list()
  [.., "for", hearing] = words else fail malformed
  on = words.find_last_where(word => word == "on") else fail malformed
  if values.day(Field { ..field, value: hearing }) != case.first_slot()?.day {
    fail field.mistake("the case isn't advertised for {hearing}. {how_to_start_over}")
  }

  notice = words[..on].join(" ")
  if not case.notices.any(each => each.name == notice) {
    fail field.mistake("a {case.kind} has no notice named '{notice}'")
  }

  dates = Field { ..field, value: words[on + 1..words.size - 2].join(" ") }
  Sent { notice, appears: dates.items().map(item => values.day(item)) }
}
