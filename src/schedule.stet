// Builds the agendas, by fitting each group of related cases into the time that's still free.
import ./audit
import ./backlog { Backlog, Group }
import ./companions { has_joined, is_packing, only_narrows }
import ./days { Day }
import ./free_time { Gap }
import ./packing { Outcome, Packer, is_same_or_rescued }
import ./town { Minute, Slot, Town }

// An `advertised` case is at its latest session. A case is `undecided` if the search for room was
// given up.
pub type Placement = advertised(Slot) | proposed(Slot) | left_off | undecided

pub fn Placement.slot(self) -> Slot? {
  match self {
    :advertised(slot) | :proposed(slot) => slot
    :left_off | :undecided => none
  }
}

// There's a placement for each of the town's cases, in the same order. `apart_in_doubt` has the
// groups whose companions are apart, though not every arrangement was tried.
pub data Schedule { placements: List<Placement>, apart_in_doubt: Set<Size> }

// Gives each group its soonest evening, and then its soonest gap in that.
fn choose_gaps(take packer: Packer, groups: [Group], gaps: [Gap]) -> List<Outcome> {
  proved require is_packing(packer, groups, gaps)
  claim keeps_verdicts(old packer, result)

  // A companion that has joined a relative stays on a relative's evening.
  claim every index, group in groups {
    if has_joined(old packer, index, group, gaps) {
      result.get(index) is some(:placed(at)) and group.joins_in(gaps, at)
    }
  }

  for index, group in groups {
    _ = packer.settle(index, at => (not group.has_neighbor_in(gaps[at]), gaps[at].day))
  }

  for index in 0..groups.size {
    invariant only_narrows(old packer, packer)

    _ = packer.settle(index, at => at)
  }

  companions.make_amends(edit packer, groups, gaps)
  packer.outcomes
}

spec fn keeps_verdicts(packer: Packer, outcomes: [Outcome]) -> Bool {
  every index in 0..packer.items.size {
    is_same_or_rescued(packer.outcome(index), outcomes.get(index) else :no_room)
  }
}

// The packer has decided who is heard, unless it gave up. This decides who joins an advertised
// relative, and then the gaps. Each step goes in order of filing, and can't undo those before.
// It also returns the numbers of the groups that it left apart without trying every arrangement.
fn settle_groups(take packer: Packer, groups: [Group], gaps: [Gap]) -> (List<Outcome>, Set<Size>) {
  proved require is_packing(packer, groups, gaps)
  claim keeps_verdicts(old packer, result.0)

  var in_doubt = companions.join_relatives(edit packer, groups, gaps)
  outcomes = choose_gaps(packer, groups, gaps)
  in_doubt.retain(index => outcomes[index] is :placed(at) and groups[index].is_apart_in(gaps[at]))
  (outcomes, Set.of(in_doubt.map(index => groups[index].number)))
}

// An advertised case's placement is left for the caller.
fn propose(town: Town, today: Day, effort: Int?) -> Schedule {
  claim every placement in result.placements { placement is not :advertised(_) }

  Backlog { groups, gaps, items, room } = Backlog(town, today)
  (outcomes, apart_in_doubt) = settle_groups(Packer(room, items, effort), groups, gaps)

  var placements = List.filled(town.cases.size, Placement.left_off)
  var contents = List.filled(gaps.size, List<Group>())
  for at, group in groups {
    match outcomes[at] {
      :placed(gap) => contents[gap].push(group)
      :no_room => {}
      :gave_up => for index in group.cases { placements[index] = :undecided }
    }
  }

  for at, gap in gaps {
    var start = gap.start
    for group in contents[at].sorted_by(group => group.rank_in(gap)) {
      for index in group.cases {
        placements[index] = :proposed(Slot { day: gap.day, start: Minute(start) })
        start += town.cases[index].length
      }
    }
  }

  Schedule { placements, apart_in_doubt }
}

// Whether each advertised case is at its latest session, and no other passes for advertised.
pub spec fn keeps_advertised(town: Town, placements: [Placement]) -> Bool {
  placements.size == town.cases.size and every index, case in town.cases {
    if case.latest_slot() is some(slot) {
      placements[index] == :advertised(slot)
    } else {
      placements[index] is not :advertised(_)
    }
  }
}

// With a small `effort`, a test can have the search give up in a small town.
pub fn place_cases(town: Town, today: Day, effort: Int? = none) -> Schedule {
  claim keeps_advertised(town, result.placements)

  // This holds because of the audit below, and not because the search is proved.
  claim audit.keeps_rules(town, today, result.placements)

  Schedule { placements: proposals, apart_in_doubt } = propose(town, today, effort)
  placements: List<Placement> = List.filled_by(town.cases.size, index => {
    if town.cases[index].latest_slot() is some(slot) { :advertised(slot) } else { proposals[index] }
  })

  if not audit.is_sound(town, today, placements) { panic("the calendar breaks a rule") }
  Schedule { placements, apart_in_doubt }
}
