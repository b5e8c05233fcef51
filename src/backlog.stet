// Gathers the waiting cases into groups of relatives, and works out which gaps each could have.
import ./days { Day }
import ./free_time { Gap, coming_gaps }
import ./search { Item }
import ./town { Town }

// A town's waiting cases and its free time, as a problem of packing. There's an item for each
// group, and a bin with the room of each gap. The plan and the losses that `continue` foretells
// both start from this, which is why they agree on who is heard.
pub data Backlog { groups: List<Group>, gaps: List<Gap>, items: List<Item>, room: List<Int> }

pub fn Backlog.new(town: Town, today: Day) -> Backlog {
  (groups, gaps) = (waiting_groups(town), coming_gaps(town, today))
  items = groups.map(group => Item {
    size: group.length(town),
    choices: group.choices(town, gaps, today),
  })

  room = gaps.map(gap => gap.minutes())
  Backlog { groups, gaps, items, room }
}

// Related cases that aren't advertised yet. `cases` are positions in the town's list, and `joins`
// has the days of their other relatives' latest sessions.
pub data Group { number: Size, cases: List<Size> = [], joins: List<Day> = [] }

pub spec fn Group.is_waiting(self, town: Town) -> Bool {
  every index in @cases {
    town.cases.get(index) is some(case) and case.sessions.is_empty() and case.group == @number
  }
}

pub spec fn Group.joins_relatives(self, town: Town) -> Bool {
  every day in @joins {
    any case in town.cases {
      case.group == @number and case.latest_slot() is some(slot) and slot.day == day
    }
  }
}

// The groups are in the order of their first filings.
pub fn waiting_groups(town: Town) -> List<Group> {
  claim every index, case in town.cases {
    if case.sessions.is_empty() {
      any group in result { group.cases.has(index) }
    }
  }

  claim every group in result { group.is_waiting(town) }
  claim every group in result { group.joins_relatives(town) }

  var groups = Map<Size, Group>()
  for index, case in town.cases {
    invariant every number, group in groups {
      group.number == number and group.is_waiting(town) and group.joins.is_empty()
    }

    if case.is_waiting() {
      groups.get_or_insert(case.group, Group { number: case.group }).cases.push(index)
    }
  }

  for case in town.cases {
    invariant every number, group in groups {
      group.number == number and group.is_waiting(town) and group.joins_relatives(town)
    }

    slot = case.latest_slot() else continue
    if edit groups.get(case.group) is some(group) { group.joins.push(slot.day) }
  }

  groups.values()
}

pub fn Group.length(self, town: Town) -> Int { @cases.sum(index => Int(town.cases[index].length)) }

pub fn Group.deadline(self, town: Town) -> Day {
  @cases.map(index => town.cases[index].deadline).min() else panic("a group has a case")
}

pub spec fn Group.joins_in(self, gaps: [Gap], at: Int) -> Bool {
  gaps.get(at) is some(gap) and @joins.has(gap.day)
}

// Whether the choices on a relative's evening all come before the others.
pub spec fn Group.prefers_to_join(self, gaps: [Gap], choices: [Size]) -> Bool {
  every later in 0..choices.size {
    every at in 0..later {
      if @joins_in(gaps, choices[later]) { @joins_in(gaps, choices[at]) }
    }
  }
}

// The gaps in which the whole group could be heard. Those on an evening when a related case is
// advertised are best, and otherwise the soonest are.
fn Group.choices(self, town: Town, gaps: [Gap], today: Day) -> List<Size> {
  claim @prefers_to_join(gaps, result)

  deadline = @deadline(town)
  var choices = List<Size>()
  for at, gap in gaps {
    if gap.day > deadline { break }
    if @cases.all(index => town.obstacle(town.cases[index], gap.day, today) is none) {
      choices.push(at)
    }
  }

  choices.sorted_by(at => (@is_apart_in(gaps[at]), not @has_neighbor_in(gaps[at])))
}

pub fn Group.is_apart_in(self, gap: Gap) -> Bool { not @joins.has(gap.day) }

pub fn Group.has_neighbor_in(self, gap: Gap) -> Bool {
  gap.after == @number or gap.before == @number
}

// A group goes first or last in a gap if that puts it beside a related hearing.
pub fn Group.rank_in(self, gap: Gap) -> Int {
  if gap.after == @number { 0 } else if gap.before == @number { 2 } else { 1 }
}
