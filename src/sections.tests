const member = "member  Ann Lee\n\n  # a comment\n\tAway : 1, 2\n  away: 3\n  note: unit #4: rear\n"

test "a section has a heading and indented lines" {
  sections = split(member + "meeting 2027-02-09")
  expect sections.map(each => "{each.line} {each.word}/{each.name}")
    == ["1 member/Ann Lee", "7 meeting/2027-02-09"]
  expect sections[0].items("away").map(item => "{item.line} {item.value}") == ["4 1", "4 2", "5 3"]
  expect sections[0].required("note").value == "unit #4: rear"
}

test "a file that was saved on Windows reads the same" {
  expect split("\u{feff}" + member.replace("\n", "\r\n")) == split(member)
}

test "a line that can't be understood is refused" {
  expect split("  away: 1") fails Mistake { line: 1, .. }
  expect split("# member Ann\n  away: 1") fails Mistake {
    line: 2,
    message: "this line is under a heading that's commented out",
  }

  expect split("member") fails Mistake { line: 1, .. }
  expect split("member Ann\n  away 1") fails Mistake { line: 2, .. }
  expect split("member Ann\n  away:") fails Mistake { line: 2, .. }
  expect split("member Ann\u{1b}[2J") fails Mistake { line: 1, .. }
}

test "a comment can't hide the line that an editor shows below it" {
  expect split("member Ann\n  # surgery\r  away: 2027-02-09\n") fails Mistake { line: 2, .. }
}

test "however a line ends, the next is read or the file is refused" {
  lines = member.lines()
  at = each(1..lines.size)
  ending = each("\r\n", "\r", "\u{b}", "\u{c}", "\u{85}", "\u{2028}", "\u{2029}")
  found = split(lines[..at].join("\n") + ending + lines[at..].join("\n")) catch _ {
    expect ending != "\r\n"
    return
  }

  expect found.flat_map(section => section.fields.map(field => field.value))
    == ["1, 2", "3", "unit #4: rear"]
}

type Word = board | newspaper | notice | kind | member | meeting | case

table Marker | text: Str {
  spaced     | "# "
  bare       | "#"
  wide       | "#\t \u{a0}"
  doubled    | "## "
  repeated   | "# # "
}

// What a clerk may type on one line.
type Typed =
  | heading(Word)
  | hidden_heading(Word, Marker, in_capitals: Bool)
  | field
  | hidden_field(Word, Marker)
  | remark(Word, Marker)
  | indented_remark(Word)
  | blank

fn Typed.text(self) -> Text {
  match self {
    :heading(word) => "{word.name} A"
    :hidden_heading(word, marker, true) => "{marker.text}{word.name.upper_ascii()} A"
    :hidden_heading(word, marker, false) => "{marker.text}{word.name} A"
    :field => "  key: value"
    :hidden_field(word, marker) => "{marker.text}  {word.name}: value"
    :remark(word, marker) => "{marker.text}{word.name}s and a {word.name}"
    :indented_remark(word) => "  # {word.name} A"
    :blank => " "
  }
}

test "a line belongs to the heading that it's under, or the file is refused" (typed: List<Typed>) {
  lines = [Typed.heading(:board)] + typed
  text = lines.map(line => line.text()).join("\n")

  // The number of each field's line, and of its heading's.
  var expected = List<(Int, Int)>()
  for at, line in lines {
    if line is not :field { continue }
    above = lines[..at].find_last_where(other => other is :heading(_) | :hidden_heading(_, _, _))
      else panic("the first line is a heading")
    if lines[above] is not :heading(_) {
      message = "this line is under a heading that's commented out"
      expect split(text) fails Mistake { line: at + 1, message }
      return
    }

    expected.push((at + 1, above + 1))
  }

  expect split(text).flat_map(section => section.fields.map(field => (field.line, section.line)))
    == expected
}

test "a line that's missing, repeated or misspelled is refused" {
  section = split(member)[0]
  expect section.required("filed") fails Mistake { line: 1, .. }
  expect section.optional("away") fails Mistake { line: 5, .. }
  expect section.allow_only(["away"]) fails Mistake { line: 6, .. }
  section.allow_only(["away", "note"])
}
