fn with_line_in_a(text: Str) -> Text {
  Change { lines: Map.of_pairs([("A", "new: 1")]), summary: "" }.apply(text)
}

test "a line is added to the end of its case, and nothing else changes" {
  expect with_line_in_a("member A\ncase  A\n\tkind: x  \n\n# about B\ncase B\n")
    == "member A\ncase  A\n\tkind: x  \n  new: 1\n\n# about B\ncase B\n"
  expect with_line_in_a("case A\n  kind: x") == "case A\n  kind: x\n  new: 1\n"
  expect with_line_in_a("case B") == "case B"
}

test "a file from Windows keeps its line endings" {
  expect with_line_in_a("\u{feff}case A\r\n  kind: x\r\ncase B\r\n")
    == "\u{feff}case A\r\n  kind: x\r\n  new: 1\r\ncase B\r\n"
}
