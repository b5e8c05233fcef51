// Reads the town's standing rules: the sections board, newspaper, notice and kind.
import ./days { Calendar, Ends, Period, Roll }
import ./notices { Newspaper, Notice, Positive, Runs }
import ./sections { Field, Mistake, Section }
import ./town { Length, Minute }
import ./values

// The rules for one kind of application, such as a variance.
pub data Kind {
  heard_within: Period,
  finished_within: Period?,
  voters_needed: Positive,
  length: Length,
  notices: List<Notice>,
}

pub data Rulebook {
  board: Text,
  office: Calendar,
  ends: Ends,
  roll: Roll,
  meetings_start: Minute,
  meetings_end: Minute,
  newspapers: Map<Text, Newspaper> = Map(),
  notices: Map<Text, Notice> = Map(),
  kinds: Map<Text, Kind> = Map(),
}

pub fn read_rules(sections: [Section]) -> Rulebook {
  boards = sections.filter(section => section.word == "board")
  board = boards.first() else fail Mistake { line: 1, message: "the file has no 'board' section" }
  if boards.size > 1 { fail boards[1].mistake("the file can have only one board") }

  // Each loop reads sections that refer to those above it, so their order in the file is free.
  var rules = read_board(board)
  for section in sections {
    if section.word == "newspaper" { rules.newspapers[section.name] = read_newspaper(section) }
  }

  for section in sections {
    if section.word == "notice" { rules.notices[section.name] = rules.read_notice(section) }
  }

  for section in sections {
    if section.word == "kind" { rules.kinds[section.name] = rules.read_kind(section) }
  }

  rules
}

pub fn unknown(field: Field, word: Str) -> Mistake {
  field.mistake("the file has no {word} named '{field.value}'")
}

fn read_calendar(section: Section, weekdays_key: Str, exceptions_key: Str) -> Calendar {
  weekdays = section.required(weekdays_key).items().map(item => values.weekday(item))
  var calendar = Calendar { weekdays, exceptions: Set() }
  for item in section.items(exceptions_key) {
    span = values.span(item)
    for day in span.first..=span.last { calendar.exceptions.add(day) }
  }

  calendar
}

fn read_board(section: Section) -> Rulebook {
  section.allow_only([
    "office open",
    "office closed",
    "counting",
    "deadline on a closed day",
    "meetings start",
    "meetings end by",
  ])

  roll = section.required("deadline on a closed day")
  Rulebook {
    board: section.name,
    office: read_calendar(section, "office open", "office closed"),
    ends: values.ends(section.required("counting")),
    roll: Roll.all[values.choice(roll, Roll.all.map(each => each.words))],
    meetings_start: values.minute(section.required("meetings start")),
    meetings_end: values.minute(section.required("meetings end by")),
  }
}

fn read_newspaper(section: Section) -> Newspaper {
  section.allow_only(["comes out", "no issue", "copy due"])
  Newspaper {
    name: section.name,
    issues: read_calendar(section, "comes out", "no issue"),

    // This is the newspaper's rule and not the town's. Two business days before Saturday is
    // Thursday.
    copy_due: values.period(section.required("copy due"), :first),
  }
}

fn Rulebook.optional_period(self, section: Section, key: Str) -> Period? {
  values.period(try section.optional(key), @ends)
}

fn Rulebook.read_notice(self, section: Section) -> Notice {
  section.allow_only(["at least", "at most", "newspaper", "runs", "apart", "last run at least"])
  at_least = values.period(section.required("at least"), @ends)
  at_most = @optional_period(section, "at most")
  runs = @read_runs(section)
  var newspaper: Newspaper? = none
  if section.optional("newspaper") is some(field) {
    newspaper = @newspapers.get(field.value) else fail unknown(field, "newspaper")
  } else if runs.count > 1 {
    fail section.mistake("only a notice in a newspaper can run more than once")
  }

  Notice { name: section.name, at_least, at_most, newspaper, runs }
}

fn Rulebook.read_runs(self, section: Section) -> Runs {
  count = if section.optional("runs") is some(field) { values.amount(field, "time") } else { 1 }
  if count == 1 {
    field = section.optional("apart") else section.optional("last run at least")
    if field is some(stray) {
      fail stray.mistake("this needs a line such as 'runs: 2 times'")
    }

    return Runs {}
  }

  (min_gap, max_gap) = values.gaps(section.required("apart"))
  Runs { count, min_gap, max_gap, last_at_least: @optional_period(section, "last run at least") }
}

fn Rulebook.read_kind(self, section: Section) -> Kind {
  section.allow_only(["heard within", "finished within", "needs", "takes", "notices"])
  var notices = List<Notice>()
  for item in section.required("notices").items() {
    notices.push_unique(@notices.get(item.value) else fail unknown(item, "notice"))
  }

  Kind {
    heard_within: values.period(section.required("heard within"), @ends),
    finished_within: @optional_period(section, "finished within"),
    voters_needed: values.amount(section.required("needs"), "member"),
    length: values.length(section.required("takes")),
    notices,
  }
}
