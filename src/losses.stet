// Tells which proposed hearings a change to the town would cost, without working out a whole plan.
import ./backlog { Backlog, Group }
import ./days { Day }
import ./packing
import ./schedule { Placement }
import ./town { Town }

// `cases` are the positions of those that would certainly lose a hearing, in order of filing.
// Unless it `is_complete`, others may too.
pub data Losses { cases: List<Size> = [], is_complete: Bool = true }

// Which of the cases that are proposed in `before` would have no hearing in the plan for `town`.
// Who is heard is decided first, and in order of filing, so it needs only the start of that plan.
pub fn find(town: Town, today: Day, before: [Placement], effort: Int? = none) -> Losses {
  if not before.any(placement => placement is :proposed(_)) { return Losses {} }
  Backlog { groups, items, room, .. } = Backlog(town, today)
  last = groups.find_last_where(group => is_proposed(group, before))
    else panic("a proposed case is still waiting")

  verdicts = packing.sure_verdicts(room, items, last + 1, effort)

  var cases = List<Size>()
  for at, verdict in verdicts {
    if verdict is :no_room and is_proposed(groups[at], before) { cases.extend(groups[at].cases) }
  }

  Losses { cases: cases.sorted(), is_complete: verdicts.size > last }
}

fn is_proposed(group: Group, placements: [Placement]) -> Bool {
  group.cases.any(index => placements[index] is :proposed(_))
}
