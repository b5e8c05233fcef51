// Builds the agendas, by fitting each group of related cases into the time that's still free.
import ./audit
import ./days { Day }
import ./packing { Outcome, Packer, is_same_or_rescued, is_same_verdict }
import ./search { Item }
import ./town { Booking, Meeting, Minute, Slot, Town }

// An `advertised` case is at its latest session. A case is `undecided` if the search for room was
// given up.
pub type Placement = advertised(Slot) | proposed(Slot) | left_off | undecided

pub fn Placement.slot(self) -> Slot? {
  match self {
    :advertised(slot) | :proposed(slot) => slot
    :left_off | :undecided => none
  }
}

// There's a placement for each of the town's cases, in the same order. `apart_in_doubt` has the
// groups whose companions are apart, though not every arrangement was tried.
pub data Schedule { placements: List<Placement>, apart_in_doubt: Set<Size> }

// A stretch of a meeting that isn't booked. `after` and `before` are the groups of the hearings on
// either side, unless those are closed or have gone on to a later meeting.
data Gap { day: Day, start: Int, end: Int, after: Size?, before: Size? }

fn Gap.minutes(self) -> Int { @end - @start }

// Related cases that aren't advertised yet. `cases` are positions in the town's list, and `joins`
// has the days of their other relatives' latest sessions.
pub data Group { number: Size, cases: List<Size> = [], joins: List<Day> = [] }

pub spec fn Group.is_waiting(self, town: Town) -> Bool {
  every index in @cases {
    town.cases.get(index) is some(case) and case.sessions.is_empty() and case.group == @number
  }
}

pub spec fn Group.joins_relatives(self, town: Town) -> Bool {
  every day in @joins {
    any case in town.cases {
      case.group == @number and case.latest_slot() is some(slot) and slot.day == day
    }
  }
}

// The groups are in the order of their first filings.
pub fn waiting_groups(town: Town) -> List<Group> {
  claim every index, case in town.cases {
    if case.sessions.is_empty() {
      any group in result { group.cases.has(index) }
    }
  }

  claim every group in result { group.is_waiting(town) }
  claim every group in result { group.joins_relatives(town) }

  var groups = Map<Size, Group>()
  for index, case in town.cases {
    invariant every number, group in groups {
      group.number == number and group.is_waiting(town) and group.joins.is_empty()
    }

    if case.is_waiting() {
      groups.get_or_insert(case.group, Group { number: case.group }).cases.push(index)
    }
  }

  for case in town.cases {
    invariant every number, group in groups {
      group.number == number and group.is_waiting(town) and group.joins_relatives(town)
    }

    slot = case.latest_slot() else continue
    if edit groups.get(case.group) is some(group) { group.joins.push(slot.day) }
  }

  groups.values()
}

pub fn Group.length(self, town: Town) -> Int { @cases.sum(index => Int(town.cases[index].length)) }

pub fn Group.deadline(self, town: Town) -> Day {
  @cases.map(index => town.cases[index].deadline).min() else panic("a group has a case")
}

fn gaps_in(meeting: Meeting, town: Town, today: Day) -> List<Gap> {
  var gaps = List<Gap>()
  var rest = Gap {
    day: meeting.day,
    start: meeting.starts,
    end: meeting.ends,
    after: none,
    before: none,
  }

  for Booking { start, end, group, is_latest } in town.bookings_on(meeting.day, today).sorted() {
    neighbor: Size? = if is_latest { group } else { none }
    gaps.push(Gap { ..rest, end: min(start, rest.end), before: neighbor })
    if end >= rest.start { rest = Gap { ..rest, start: end, after: neighbor } }
  }

  gaps.push(rest)
  gaps.filter(gap => gap.start < gap.end)
}

fn coming_gaps(town: Town, today: Day) -> List<Gap> {
  town.meetings
    .filter(meeting => meeting.day >= today)
    .flat_map(meeting => gaps_in(meeting, town, today))
}

spec fn Group.joins_in(self, gaps: [Gap], at: Int) -> Bool {
  gaps.get(at) is some(gap) and @joins.has(gap.day)
}

// Whether the choices on a relative's evening all come before the others.
spec fn Group.prefers_to_join(self, gaps: [Gap], choices: [Size]) -> Bool {
  every later in 0..choices.size {
    every at in 0..later {
      if @joins_in(gaps, choices[later]) { @joins_in(gaps, choices[at]) }
    }
  }
}

// The gaps in which the whole group could be heard. Those on an evening when a related case is
// advertised are best, and otherwise the soonest are.
fn Group.choices(self, town: Town, gaps: [Gap], today: Day) -> List<Size> {
  claim @prefers_to_join(gaps, result)

  deadline = @deadline(town)
  var choices = List<Size>()
  for at, gap in gaps {
    if gap.day > deadline { break }
    if @cases.all(index => town.obstacle(town.cases[index], gap.day, today) is none) {
      choices.push(at)
    }
  }

  choices.sorted_by(at => (@is_apart_in(gaps[at]), not @has_neighbor_in(gaps[at])))
}

fn Group.item(self, town: Town, gaps: [Gap], today: Day) -> Item {
  Item { size: @length(town), choices: @choices(town, gaps, today) }
}

fn Group.is_apart_in(self, gap: Gap) -> Bool { not @joins.has(gap.day) }

fn Group.has_neighbor_in(self, gap: Gap) -> Bool { gap.after == @number or gap.before == @number }

// A group goes first or last in a gap if that puts it beside a related hearing.
fn Group.rank_in(self, gap: Gap) -> Int {
  if gap.after == @number { 0 } else if gap.before == @number { 2 } else { 1 }
}

// Whether a group is on a relative's evening, and can't be moved off it to make room for another.
spec fn has_joined(packer: Packer, index: Int, group: Group, gaps: [Gap]) -> Bool {
  packer.outcome(index) is :placed(_) and every at: Size {
    if packer.may_be_in(index, at) { group.joins_in(gaps, at) }
  }
}

// Whether one of its relatives' evenings would do for the group, if nothing else were proposed.
fn Group.might_join(self, item: Item, gaps: [Gap]) -> Bool {
  item.choices.any(at => not @is_apart_in(gaps[at]) and item.size <= gaps[at].minutes())
}

// Whether nobody has gained or lost a hearing, or can be moved to a gap that had been ruled out.
spec fn only_narrows(was: Packer, now: Packer) -> Bool {
  identical(now.items, was.items) and every index: Size {
    is_same_verdict(was.outcome(index), now.outcome(index)) and every at: Size {
      if now.may_be_in(index, at) { was.may_be_in(index, at) }
    }
  }
}

// Gives one group its turn to join an advertised relative. Returns false if the search gave up.
fn join_relative(edit packer: Packer, index: Size, group: Group, gaps: [Gap]) -> Bool {
  // It costs nobody a hearing, and parts no earlier companion from its relative.
  claim only_narrows(old packer, packer)
  claim if packer.outcome(index) is :placed(at) and group.joins_in(gaps, at) {
    has_joined(packer, index, group, gaps)
  }

  is_decided = packer.settle(index, at => group.is_apart_in(gaps[at]))

  // Without this, the second claim is proved only by the longer search.
  prove every at: Size {
    if packer.outcome(index) is :placed(now) and now < gaps.size and packer.may_be_in(index, at) {
      at < gaps.size
    }
  }

  is_decided
}

// Whether each group is an item in the packer, which keeps to its choices and likes joining best.
spec fn is_packing(packer: Packer, groups: [Group], gaps: [Gap]) -> Bool {
  packer.items.size == groups.size and every index, item in packer.items {
    groups[index].prefers_to_join(gaps, item.choices) and every at: Size {
      if packer.may_be_in(index, at) { item.choices.has(at) }
    }
  }
}

// The groups on a companion's relatives' evenings that have no advertised relative of their own.
// The soonest evening comes first, and there the last filing, since it's the one to give way.
fn Group.partners(self, outcomes: [Outcome], groups: [Group], gaps: [Gap]) -> List<Size> {
  claim every index in result { groups.get(index) is some(group) and group.joins.is_empty() }

  var partners = List<(Day, Size)>()
  for index, outcome in outcomes {
    if outcome is :placed(at) and not @is_apart_in(gaps[at]) and groups[index].joins.is_empty() {
      partners.push((gaps[at].day, index))
    }
  }

  partners.sorted_by(((day, index)) => (day, -index)).map(((_, index)) => index)
}

// Whether nobody has lost a hearing or left their choices, and no companion has left a relative.
spec fn loses_nothing(was: Packer, now: Packer, groups: [Group], gaps: [Gap]) -> Bool {
  identical(now.items, was.items) and every index, group in groups {
    is_same_or_rescued(was.outcome(index), now.outcome(index))
      and if was.outcome(index) is :placed(from) and now.outcome(index) is :placed(to) {
        (to == from or now.is_choice(index, to))
          and if group.joins_in(gaps, from) { group.joins_in(gaps, to) }
      }
  }
}

// Has the first companion that's apart, and can join by trading evenings with one group, do so.
// Returns whether there was any.
fn trade_to_join(edit packer: Packer, groups: [Group], gaps: [Gap]) -> Bool {
  claim loses_nothing(old packer, packer, groups, gaps)

  bin_days = gaps.map(gap => Int(gap.day))
  for index, group in groups {
    invariant identical(packer, old packer)

    :placed(from) = packer.outcomes[index] else continue
    if group.joins.is_empty() or not group.is_apart_in(gaps[from]) { continue }
    for partner in group.partners(packer.outcomes, groups, gaps) {
      if packer.trade(index, partner, bin_days) { return true }
    }
  }

  false
}

// Makes up for searches that gave up, with the time that's left free and with trades. Any move can
// open a trade, so this comes last. It ends, since each trade adds a companion that has joined.
fn make_amends(edit packer: Packer, groups: [Group], gaps: [Gap]) {
  proved require is_packing(packer, groups, gaps)
  claim loses_nothing(old packer, packer, groups, gaps)

  loop {
    invariant loses_nothing(old packer, packer, groups, gaps)

    packer.tidy()
    if not trade_to_join(edit packer, groups, gaps) { return }
  }
}

// Gives each group its soonest evening, and then its soonest gap in that.
fn choose_evenings(take packer: Packer, groups: [Group], gaps: [Gap]) -> List<Outcome> {
  proved require is_packing(packer, groups, gaps)
  claim keeps_verdicts(old packer, result)

  // A companion that has joined a relative stays on a relative's evening.
  claim every index, group in groups {
    if has_joined(old packer, index, group, gaps) {
      result.get(index) is some(:placed(at)) and group.joins_in(gaps, at)
    }
  }

  for index, group in groups {
    _ = packer.settle(index, at => (not group.has_neighbor_in(gaps[at]), gaps[at].day))
  }

  for index in 0..groups.size {
    invariant only_narrows(old packer, packer)

    _ = packer.settle(index, at => at)
  }

  make_amends(edit packer, groups, gaps)
  packer.outcomes
}

spec fn keeps_verdicts(packer: Packer, outcomes: [Outcome]) -> Bool {
  every index in 0..packer.items.size {
    is_same_or_rescued(packer.outcome(index), outcomes.get(index) else :no_room)
  }
}

// The packer has decided who is heard, unless it gave up. This decides who joins an advertised
// relative, and then the evenings. Each step goes in order of filing, and can't undo those before.
// It also returns the numbers of the groups that it left apart without trying every arrangement.
fn choose_gaps(take packer: Packer, groups: [Group], gaps: [Gap]) -> (List<Outcome>, Set<Size>) {
  proved require is_packing(packer, groups, gaps)
  claim keeps_verdicts(old packer, result.0)

  var in_doubt = List<Size>()
  for index, group in groups {
    is_decided = join_relative(edit packer, index, group, gaps)
    if not group.might_join(packer.items[index], gaps) { continue }

    // An earlier companion that's in doubt is held apart, where it may be in this one's way.
    is_certain =
      is_decided and packer.is_best_despite(index, in_doubt, at => group.is_apart_in(gaps[at]))
    if not is_certain { in_doubt.push(index) }
  }

  outcomes = choose_evenings(packer, groups, gaps)
  in_doubt.retain(index => outcomes[index] is :placed(at) and groups[index].is_apart_in(gaps[at]))
  (outcomes, Set.of(in_doubt.map(index => groups[index].number)))
}

// An advertised case's placement is left for the caller.
fn propose(town: Town, today: Day, effort: Int?) -> Schedule {
  claim every placement in result.placements { placement is not :advertised(_) }

  (gaps, groups) = (coming_gaps(town, today), waiting_groups(town))
  items = groups.map(group => group.item(town, gaps, today))
  packer = Packer(gaps.map(gap => gap.minutes()), items, effort)
  (outcomes, apart_in_doubt) = choose_gaps(packer, groups, gaps)

  var placements = List.filled(town.cases.size, Placement.left_off)
  var contents = List.filled(gaps.size, List<Group>())
  for at, group in groups {
    match outcomes[at] {
      :placed(gap) => contents[gap].push(group)
      :no_room => {}
      :gave_up => for index in group.cases { placements[index] = :undecided }
    }
  }

  for at, gap in gaps {
    var start = gap.start
    for group in contents[at].sorted_by(group => group.rank_in(gap)) {
      for index in group.cases {
        placements[index] = :proposed(Slot { day: gap.day, start: Minute(start) })
        start += town.cases[index].length
      }
    }
  }

  Schedule { placements, apart_in_doubt }
}

// Whether each advertised case is at its latest session, and no other passes for advertised.
pub spec fn keeps_advertised(town: Town, placements: [Placement]) -> Bool {
  placements.size == town.cases.size and every index, case in town.cases {
    if case.latest_slot() is some(slot) {
      placements[index] == :advertised(slot)
    } else {
      placements[index] is not :advertised(_)
    }
  }
}

// With a small `effort`, a test can have the search give up in a small town.
pub fn place_cases(town: Town, today: Day, effort: Int? = none) -> Schedule {
  claim keeps_advertised(town, result.placements)

  // This holds because of the audit below, and not because the search is proved.
  claim audit.keeps_rules(town, today, result.placements)

  Schedule { placements: proposals, apart_in_doubt } = propose(town, today, effort)
  placements: List<Placement> = List.filled_by(town.cases.size, index => {
    if town.cases[index].latest_slot() is some(slot) { :advertised(slot) } else { proposals[index] }
  })

  if not audit.is_sound(town, today, placements) { panic("the calendar breaks a rule") }
  Schedule { placements, apart_in_doubt }
}

// `cases` are the positions of those that would certainly lose a hearing, in order of filing.
// Unless it `is_complete`, others may too.
pub data Losses { cases: List<Size> = [], is_complete: Bool = true }

// Which of the cases that are proposed in `before` would have no hearing in the plan for `town`.
// Who is heard is decided first, and in order of filing, so it needs only the start of that plan.
pub fn losses(town: Town, today: Day, before: [Placement], effort: Int? = none) -> Losses {
  (gaps, groups) = (coming_gaps(town, today), waiting_groups(town))
  last = groups.find_last_where(group => group.is_proposed_in(before)) else return Losses {}
  items = groups.map(group => group.item(town, gaps, today))
  verdicts = packing.sure_verdicts(gaps.map(gap => gap.minutes()), items, last + 1, effort)

  var cases = List<Size>()
  for at, verdict in verdicts {
    if verdict is :no_room and groups[at].is_proposed_in(before) { cases.extend(groups[at].cases) }
  }

  Losses { cases: cases.sorted(), is_complete: verdicts.size > last }
}

fn Group.is_proposed_in(self, placements: [Placement]) -> Bool {
  @cases.any(index => placements[index] is :proposed(_))
}
