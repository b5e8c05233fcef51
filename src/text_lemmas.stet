// Facts for proving that some words reach the clerk, however much is put around them.

pub proof fn contains_itself(text: [u8]) {
  claim text.contains(text)

  prove appears_at(text, text, 0)
}

pub proof fn contains_in_either(first: [u8], second: [u8], part: [u8]) {
  claim if first.contains(part) or second.contains(part) { (first + second).contains(part) }

  prove every at in 0..first.size + 1 {
    if appears_at(first, part, at) { appears_at(first + second, part, at) }
  }

  prove every at in 0..second.size + 1 {
    if appears_at(second, part, at) { appears_at(first + second, part, first.size + at) }
  }
}

pub proof fn contains_through(text: [u8], middle: [u8], part: [u8]) {
  claim if text.contains(middle) and middle.contains(part) { text.contains(part) }

  prove every outer in 0..text.size + 1 {
    every inner in 0..middle.size + 1 {
      if appears_at(text, middle, outer) and appears_at(middle, part, inner) {
        appears_at(text, part, outer + inner)
      }
    }
  }
}

pub proof fn contains_its_start(text: [u8], start: [u8]) {
  claim if text.starts_with(start) { text.contains(start) }

  appears_at_starts_with(text, start, 0)
}

pub proof fn join_contains(parts: [[u8]], separator: [u8], at: Int) {
  require 0 <= at < parts.size
  claim parts.join(separator).contains(parts[at])

  contains_itself(parts[at])
  if parts.size > 1 {
    earlier = parts[..parts.size - 1]
    if at < earlier.size { join_contains(earlier, separator, at) }
    contains_in_either(earlier.join(separator), separator, parts[at])
    contains_in_either(earlier.join(separator) + separator, parts[parts.size - 1], parts[at])
  }
}

// Whatever is in `start` or in one of the `parts` is in the text that they make up.
pub proof fn keeps_contents(start: [u8], parts: [[u8]]) {
  claim every words: List<u8> {
    if start.contains(words) { (start + parts.join("")).contains(words) }
  }

  claim every at in 0..parts.size {
    every words: List<u8> {
      if parts[at].contains(words) { (start + parts.join("")).contains(words) }
    }
  }

  joined = parts.join("")
  prove every words: List<u8> {
    if start.contains(words) or joined.contains(words) { (start + joined).contains(words) }
  } by {
    contains_in_either(start, joined, words)
  }

  prove every at in 0..parts.size {
    every words: List<u8> {
      if parts[at].contains(words) { joined.contains(words) }
    }
  } by {
    join_contains(parts, "", at)
    contains_through(joined, parts[at], words)
  }
}
