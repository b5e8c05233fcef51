// Splits the town's file into sections, without knowing what they mean:
//
//     member Ann Lee
//       # A comment has a line to itself.
//       away: 2027-02-09

pub data Mistake { line: Int, message: Text }

pub data Field { line: Int, key: Text, value: Text }

pub data Section { line: Int, word: Text, name: Text, fields: List<Field> = [] }

pub const headings: [Str; 7] = ["board", "newspaper", "notice", "kind", "member", "meeting", "case"]

pub fn split(text: Str) -> List<Section> {
  var sections = List<Section>(), is_commented_out = false
  for index, raw in text.trim_prefix("\u{feff}").lines() {
    line = index + 1
    content = raw.replace("\t", " ").replace("\u{a0}", " ")

    // This comes first, or a comment could hide what an editor shows as the next line.
    if content.trim().char_list().any(is_line_break) {
      fail Mistake { line, message: "this line has an unusual line break, so type it again" }
    }

    if is_commented_heading(content) { is_commented_out = true }
    if content.is_blank() or content.trim().starts_with("#") { continue }
    if content.char_list().any(char => char.is_unsafe_to_print()) {
      fail Mistake { line, message: "this line has a control character" }
    }

    if content.starts_with(" ") {
      if is_commented_out {
        fail Mistake { line, message: "this line is under a heading that's commented out" }
      }

      if sections.is_empty() {
        fail Mistake { line, message: "this line is under no heading" }
      }

      sections[sections.size - 1].fields.push(read_field(line, content))
    } else {
      sections.push(read_heading(line, content))
      is_commented_out = false
    }
  }

  sections
}

fn is_line_break(char: Char) -> Bool {
  char is '\r' | '\u{b}' | '\u{c}' | '\u{85}' | '\u{2028}' | '\u{2029}'
}

// An editor may add a second `#` to a line that has one.
const comment_marks = ascii_set("# ")

fn is_commented_heading(content: Str) -> Bool {
  content.starts_with("#")
    and content.trim_chars(comment_marks).words().first() is some(word)
    and headings.has(word.lower_ascii())
}

fn single_spaced(text: Str) -> Text { text.words().list().join(" ") }

fn read_heading(line: Int, content: Str) -> Section {
  heading = single_spaced(content)
  (word, some(name)) = heading.cut(' ')
    else fail Mistake { line, message: "a heading needs a name, as in 'member Ann Lee'" }

  Section { line, word: word.lower_ascii(), name }
}

fn read_field(line: Int, content: Str) -> Field {
  (key, some(value)) = content.cut(':')
    else fail Mistake { line, message: "an indented line needs a colon, as in 'filed: 2027-01-04'" }

  field = Field { line, key: single_spaced(key).lower_ascii(), value: single_spaced(value) }
  if value.is_blank() { fail field.mistake("there's nothing after the colon") }
  field
}

pub fn Field.mistake(self, message: Str) -> Mistake {
  Mistake { line: @line, message: "{@key}: {message}" }
}

pub fn Section.mistake(self, message: Str) -> Mistake {
  Mistake { line: @line, message: "{@word} {@name}: {message}" }
}

// A misspelled line is refused, because skipping it would drop one of the town's rules.
pub fn Section.allow_only(self, keys: [Str]) {
  field = @fields.first_where(field => not keys.has(field.key)) else return
  fail field.mistake("a {@word} has no such line. It may have: {keys.join(", ")}")
}

pub fn Section.optional(self, key: Str) -> Field? {
  found = @repeated(key)
  if found.size > 1 { fail found[1].mistake("this is given twice") }
  try found.first()
}

pub fn Section.required(self, key: Str) -> Field {
  @optional(key) else fail @mistake("the line '{key}:' is missing")
}

pub fn Section.repeated(self, key: Str) -> List<Field> { @fields.filter(field => field.key == key) }

// The items of a list, which may be separated by commas and spread over several lines.
pub fn Section.items(self, key: Str) -> List<Field> {
  @repeated(key).flat_map(field => field.items())
}

pub fn Field.items(self) -> List<Field> {
  @value.split(',').map(item => Field { line: @line, key: @key, value: item.trim() })
}
