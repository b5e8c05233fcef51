const member = "member  Ann Lee\n\n  # a comment\n\tAway : 1, 2\n  away: 3\n  note: unit #4: rear\n"

test "a section has a heading and indented lines" {
  sections = split(member + "meeting 2027-02-09")
  expect sections.map(each => "{each.line} {each.word}/{each.name}")
    == ["1 member/Ann Lee", "7 meeting/2027-02-09"]
  expect sections[0].items("away").map(item => "{item.line} {item.value}") == ["4 1", "4 2", "5 3"]
  expect sections[0].required("note").value == "unit #4: rear"
}

test "a file that was saved on Windows reads the same" {
  expect split("\u{feff}" + member.replace("\n", "\r\n")) == split(member)
}

test "a line that can't be understood is refused" {
  expect split("  away: 1") fails Mistake { line: 1, .. }
  expect split("member") fails Mistake { line: 1, .. }
  expect split("member Ann\n  away 1") fails Mistake { line: 2, .. }
  expect split("member Ann\n  away:") fails Mistake { line: 2, .. }
  expect split("member Ann\u{1b}[2J") fails Mistake { line: 1, .. }
}

test "a comment can't hide the line that an editor shows below it" {
  expect split("member Ann\n  # surgery\r  away: 2027-02-09\n") fails Mistake { line: 2, .. }
}

test "however a line ends, the next is read or the file is refused" {
  lines = member.lines()
  at = each(1..lines.size)
  ending = each("\r\n", "\r", "\u{b}", "\u{c}", "\u{85}", "\u{2028}", "\u{2029}")
  found = split(lines[..at].join("\n") + ending + lines[at..].join("\n")) catch _ {
    expect ending != "\r\n"
    return
  }

  expect found.flat_map(section => section.fields.map(field => field.value))
    == ["1, 2", "3", "unit #4: rear"]
}

test "a line that's missing, repeated or misspelled is refused" {
  section = split(member)[0]
  expect section.required("filed") fails Mistake { line: 1, .. }
  expect section.optional("away") fails Mistake { line: 5, .. }
  expect section.allow_only(["away"]) fails Mistake { line: 6, .. }
  section.allow_only(["away", "note"])
}
