// Has companions join their advertised relatives: each in its turn by a search, and at the very end
// by trades, in case that gave up.
import ./backlog { Group }
import ./days { Day }
import ./free_time { Gap }
import ./packing { Outcome, Packer, is_same_or_rescued, is_same_verdict }
import ./search { Item }

// Whether a group is on a relative's evening, and can't be moved off it to make room for another.
pub spec fn has_joined(packer: Packer, index: Int, group: Group, gaps: [Gap]) -> Bool {
  packer.outcome(index) is :placed(_) and every at: Size {
    if packer.may_be_in(index, at) { group.joins_in(gaps, at) }
  }
}

// Whether one of its relatives' evenings would do for the group, if nothing else were proposed.
fn might_join(group: Group, item: Item, gaps: [Gap]) -> Bool {
  item.choices.any(at => not group.is_apart_in(gaps[at]) and item.size <= gaps[at].minutes())
}

// Whether nobody has gained or lost a hearing, or can be moved to a gap that had been ruled out.
pub spec fn only_narrows(was: Packer, now: Packer) -> Bool {
  identical(now.items, was.items) and every index: Size {
    is_same_verdict(was.outcome(index), now.outcome(index)) and every at: Size {
      if now.may_be_in(index, at) { was.may_be_in(index, at) }
    }
  }
}

// Gives one group its turn to join an advertised relative. Returns false if the search gave up.
fn join_relative(edit packer: Packer, index: Size, group: Group, gaps: [Gap]) -> Bool {
  // It costs nobody a hearing, and parts no earlier companion from its relative.
  claim only_narrows(old packer, packer)
  claim if packer.outcome(index) is :placed(at) and group.joins_in(gaps, at) {
    has_joined(packer, index, group, gaps)
  }

  is_decided = packer.settle(index, at => group.is_apart_in(gaps[at]))

  // Without this, the second claim is proved only by the longer search.
  prove every at: Size {
    if packer.outcome(index) is :placed(now) and now < gaps.size and packer.may_be_in(index, at) {
      at < gaps.size
    }
  }

  is_decided
}

// Whether each group is an item in the packer, which keeps to its choices and likes joining best.
pub spec fn is_packing(packer: Packer, groups: [Group], gaps: [Gap]) -> Bool {
  packer.items.size == groups.size and every index, item in packer.items {
    groups[index].prefers_to_join(gaps, item.choices) and every at: Size {
      if packer.may_be_in(index, at) { item.choices.has(at) }
    }
  }
}

// Gives each group its turn to join, in order of filing. Returns the positions of those for which
// not every arrangement was tried.
pub fn join_relatives(edit packer: Packer, groups: [Group], gaps: [Gap]) -> List<Size> {
  claim only_narrows(old packer, packer)

  var in_doubt = List<Size>()
  for index, group in groups {
    is_decided = join_relative(edit packer, index, group, gaps)
    if not might_join(group, packer.items[index], gaps) { continue }

    // An earlier companion that's in doubt is held apart, where it may be in this one's way.
    is_certain =
      is_decided and packer.is_best_despite(index, in_doubt, at => group.is_apart_in(gaps[at]))
    if not is_certain { in_doubt.push(index) }
  }

  in_doubt
}

// The groups on a companion's relatives' evenings that have no advertised relative of their own.
// The soonest evening comes first, and there the last filing, since it's the one to give way.
fn partners_for(companion: Group, outcomes: [Outcome], groups: [Group], gaps: [Gap]) -> List<Size> {
  claim every index in result { groups.get(index) is some(group) and group.joins.is_empty() }

  var partners = List<(Day, Size)>()
  for index, outcome in outcomes {
    if outcome is :placed(at)
        and not companion.is_apart_in(gaps[at])
        and groups[index].joins.is_empty() {
      partners.push((gaps[at].day, index))
    }
  }

  partners.sorted_by(((day, index)) => (day, -index)).map(((_, index)) => index)
}

// Whether nobody has lost a hearing or left their choices, and no companion has left a relative.
pub spec fn loses_nothing(was: Packer, now: Packer, groups: [Group], gaps: [Gap]) -> Bool {
  identical(now.items, was.items) and every index, group in groups {
    is_same_or_rescued(was.outcome(index), now.outcome(index))
      and if was.outcome(index) is :placed(from) and now.outcome(index) is :placed(to) {
        (to == from or now.is_choice(index, to))
          and if group.joins_in(gaps, from) { group.joins_in(gaps, to) }
      }
  }
}

// Has the first companion that's apart, and can join by trading evenings with one group, do so.
// Returns whether there was any.
fn trade_to_join(edit packer: Packer, groups: [Group], gaps: [Gap]) -> Bool {
  claim loses_nothing(old packer, packer, groups, gaps)

  bin_days = gaps.map(gap => Int(gap.day))
  for index, group in groups {
    invariant identical(packer, old packer)

    :placed(from) = packer.outcomes[index] else continue
    if group.joins.is_empty() or not group.is_apart_in(gaps[from]) { continue }
    for partner in partners_for(group, packer.outcomes, groups, gaps) {
      if packer.trade(index, partner, bin_days) { return true }
    }
  }

  false
}

// Makes up for searches that gave up, with the time that's left free and with trades. Any move can
// open a trade, so this comes last. It ends, since each trade adds a companion that has joined.
pub fn make_amends(edit packer: Packer, groups: [Group], gaps: [Gap]) {
  proved require is_packing(packer, groups, gaps)
  claim loses_nothing(old packer, packer, groups, gaps)

  loop {
    invariant loses_nothing(old packer, packer, groups, gaps)

    packer.tidy()
    if not trade_to_join(edit packer, groups, gaps) { return }
  }
}
