import ./elm_falls { advertised, elm_falls, filing, march_9 }
import ./helpers { day }
import ./main { example }
import ./town { Slot }
import ./town_file

fn with_line_in_a(text: Str) -> Text {
  Change { lines: Map.of_pairs([("A", "new: 1")]), summary: "" }.apply(text)
}

test "a line is added to the end of its case, and nothing else changes" {
  expect with_line_in_a("member A\ncase  A\n\tkind: x  \n\n# about B\ncase B\n")
    == "member A\ncase  A\n\tkind: x  \n  new: 1\n\n# about B\ncase B\n"
  expect with_line_in_a("case A\n  kind: x") == "case A\n  kind: x\n  new: 1\n"
  expect with_line_in_a("case B") == "case B"
}

test "a file from Windows keeps its line endings" {
  expect with_line_in_a("\u{feff}case A\r\n  kind: x\r\ncase B\r\n")
    == "\u{feff}case A\r\n  kind: x\r\n  new: 1\r\ncase B\r\n"
}

test "the check before a save notices a hearing that has moved or gone" {
  text = example.utf8_lossy()
  was = town_file.parse(text)
  expect changed_as_meant(was, was)
  changed =
    text.replace("26 at 7:00 pm", each("26 at 7:05 pm", "26 at 7:00 pm\n  closed: withdrawn"))
  expect not changed_as_meant(was, town_file.parse(changed))
}

test "the check before a save notices a session that has moved, gone or been misread" {
  line = "  continued: 2027-03-09 at 7:45 pm, after a session with Ann, Bo\n"
  text = elm_falls + march_9 + advertised("A", "02-09 at 7:00")
  (opened, continued) = (town_file.parse(text), town_file.parse(text + line))
  next = Slot { day: day("2027-03-09"), start: 19 * 60 + 45 }
  added: Map<Text, Continuance> =
    Map.of_pairs([("A", Continuance { present: ["Ann", "Bo"], next })])
  expect changed_as_meant(opened, continued, added) and changed_as_meant(continued, continued)
  expect not changed_as_meant(opened, continued)

  other = town_file.parse(text + each("", line.replace("7:45", "7:50"), line.replace("Bo", "Cy")))
  expect not changed_as_meant(continued, other) and not changed_as_meant(opened, other, added)
}

test "the check before a save notices a case that's closed unsaid, or said to be and isn't" {
  (a, b) = (advertised("A", "02-09 at 7:00"), filing("B", 4, 45))
  was = town_file.parse(elm_falls + a + b)
  now = town_file.parse(elm_falls + a + "  closed: heard\n" + b)
  just_a: Set<Text> = Set.of(["A"])
  expect changed_as_meant(was, now, closed: just_a)
  others: List<Text> = each("", "B", "A B", "A Z").words().map(id => copy id)
  expect not changed_as_meant(was, now, closed: Set.of(others))
  expect not changed_as_meant(was, was, closed: just_a)
  expect not changed_as_meant(now, now, closed: just_a)
  expect not changed_as_meant(was, town_file.parse(elm_falls + b), closed: just_a)
}
