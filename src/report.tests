// Reads the agendas and the list of notices as the clerk would, and compares them.
import random
import ./helpers { day, rules_text }
import ./town { Minute, Sent, Session, Town }
import ./town_file

// One notice that's due for one case, in the words that are printed.
data Due { task: Text, id: Text, hearing: Text, is_proposed: Bool }

Due is Ordered

fn due_on_agendas(text: Str) -> List<Due> {
  var found = List<Due>(), hearing = "", id = "", is_proposed = false
  for line in text.lines() {
    if line.starts_with("Tue ") {
      hearing = line.cut(':').0
    } else if line.words().list() is [_, "pm", name, status] {
      id = name
      is_proposed = status == "[proposed]"
    } else if line.contains(": send by ") or line.contains(": order by ") {
      found.push(Due { task: line.trim(), id, hearing, is_proposed })
    }
  }

  found
}

fn due_in_list(text: Str) -> List<Due> {
  lines = text.lines()
  var found = List<Due>()
  for at, line in lines {
    rest = line.strip_prefix("  for ") else continue
    (ids, some(hearing)) = rest.cut_text(", to be heard ") else panic("it names a hearing")
    for id in ids.split(',') {
      found.push(Due {
        task: lines[at - 1],
        id: id.trim(),
        hearing: hearing.trim_suffix(" [proposed]"),
        is_proposed: hearing.ends_with(" [proposed]"),
      })
    }
  }

  found
}

// The date in a task such as "mail: send by Tue 2027-01-26".
fn Due.last_safe_date(self) -> Day {
  day((@task.words().get(4) else panic("it has a date")).trim_suffix(","))
}

// Its cases need an ad and a letter. Some are advertised, and some of those have a letter on
// record, which may not count, or are continued.
fn busy_town(edit rng: random.Rng) -> Town {
  var text: Text = rules_text + "member Ann\nmember Bo\n"
  for date in ["02-02", "02-09", "02-16", "03-09"] { text.add("meeting 2027-{date}\n") }
  for n in 0..8 {
    text.add("case c{n}\n  kind: variance\n  filed: 2027-01-0{4 + rng.below(4)}\n")
    text.add("  takes: 40 minutes\n")
  }

  var town = town_file.parse(text)
  for edit case in town.cases {
    if rng.below(2) == 0 { continue }
    hearing = town.meetings[rng.below(4)].day
    slot = Slot { day: hearing, start: Minute(19 * 60 + 40 * rng.below(3)) }
    case.sessions.push(Session { slot })
    if rng.below(3) == 0 {
      case.sent.push(Sent { notice: "mail", appears: [hearing - 5 - rng.below(20)] })
    }

    last = Slot { day: town.meetings[3].day, start: 19 * 60 }
    if hearing < last.day and rng.below(4) == 0 { case.sessions.push(Session { slot: last }) }
  }

  town
}

test "notices lists just what the agendas show as due, the most urgent first" (seed: u64) {
  set_time_limit(120s)
  var rng = random.new(seed)
  town = busy_town(edit rng)
  expect not due_in_list(notices_due(Plan(town, day("2027-01-07")))).is_empty()

  // Each notice reaches its last safe date on one of these days.
  for today in day("2027-01-07")..day("2027-03-10") {
    plan = Plan(town, today)
    listed = due_in_list(notices_due(plan))
    expect listed.sorted() == due_on_agendas(calendar(plan)).sorted()
    expect listed.map(due => due.last_safe_date()).is_sorted()
  }
}
