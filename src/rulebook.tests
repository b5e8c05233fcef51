import ./helpers { office, rules_text }
import ./sections

fn mistake_after(from: Str, to: Str) -> Text {
  _ = read_rules(sections.split(rules_text.replace(from, to))) catch e {
    return "{e.line}: {e.message}"
  }

  "no mistake"
}

test "the rules are read in any order, and periods are counted the town's way" {
  rules = read_rules(sections.split(rules_text))
  expect rules.office == office() and rules.roll == :forward

  kind = rules.kinds["variance"]
  expect kind.heard_within == Period { days: 65, unit: :calendar, ends: :last }
  expect kind.notices[0].runs == Runs { count: 2, min_gap: 7, max_gap: 7 }
  expect kind.notices[0].newspaper?.copy_due == Period { days: 2, unit: :business, ends: :first }
  expect kind.notices[1] == Notice {
    name: "mail",
    at_least: Period { days: 10, unit: :calendar, ends: :neither },
    at_most: Period { days: 30, unit: :calendar, ends: :last },
  }
}

test "no way of counting is assumed" {
  expect mistake_after("counting: the last day", "#")
    == "1: board Zoning Board: the line 'counting:' is missing"
  expect mistake_after("next business day", "later").starts_with("5: ")
}

test "a rule that can't be followed is refused" {
  expect mistake_after("board Zoning", "boards Zoning") == "1: the file has no 'board' section"
  expect mistake_after("kind variance", "board Two").contains("only one board")
  expect mistake_after("ad, mail", "ad, male") == "12: notices: the file has no notice named 'male'"
  expect mistake_after(": Courier", ": Post").starts_with("14: newspaper: the file has no")
  expect mistake_after("newspaper: Courier", "#").contains("only a notice in a newspaper")
  expect mistake_after("runs: 2 times", "#").starts_with("17: apart: this needs")
  expect mistake_after("apart: 7 days", "#").contains("'apart:' is missing")
}
