// A slow, plain account of a text's units, written from NOTES.md. The tests judge the offers by it,
// so it mustn't use any of the program's code.

// Texts are generated from these. A bare CR or LF can meet the other when what's between them goes.
pub table Piece | text: Str {
  letter        | "a"
  space         | " "
  open          | "("
  close         | ")"
  crlf          | "\r\n"
  two_bytes     | "é"
  newline       | "\n"
  comma         | ","
  open_square   | "["
  close_square  | "]"
  braces        | `{b}`
  four_bytes    | "🐛"
  semicolon     | ";"
  tab           | "\t"
  bare_cr       | "\r"
  three_bytes   | "€"
  digit         | "1"
  underscore    | "_"
  symbol        | "="
}

pub fn text_of(pieces: [Piece]) -> Text { pieces.map(piece => piece.text).join("") }

// A text's brackets are balanced if deleting adjacent pairs leaves none.
pub fn is_balanced(text: [u8]) -> Bool {
  var left = text.filter(byte => `()[]{}`.has(byte))
  loop {
    shorter = left.replace("()", "").replace("[]", "").replace(`{}`, "")
    if shorter == left { return left.is_empty() }
    left = shorter
  }
}

// Returns the start and end of each group, at any depth. A group is balanced, and no shorter text
// that it starts with is.
pub fn all_groups(text: [u8]) -> List<(Size, Size)> {
  var found = List<(Size, Size)>()
  for start in 0..text.size {
    if not `([{`.has(text[start]) { continue }
    for end in start + 1..=text.size {
      if is_balanced(text[start..end]) {
        found.push((start, end))
        break
      }
    }
  }

  found
}

// Returns each text that's left when one group, line, word or smaller piece is removed, or one
// character of a long run, or when one group loses its brackets or gives way to one that's in it.
pub fn single_removals(text: Str) -> List<Text> {
  group_removals(text, text.bytes)
    + each_removed(text, line_size)
    + each_removed(text, word_size)
    + each_removed(text, token_size)
    + each_character_removed(text)
}

// `code` is the text, with any bytes that mean nothing blotted out.
pub fn group_removals(text: Str, code: [u8]) -> List<Text> {
  groups = all_groups(code)
  var left = List<Text>()
  for (start, end) in groups {
    var label_start = start
    while label_start > 0 and not "()[]\{},;\n".has(code[label_start - 1]) { label_start -= 1 }
    rest = text[end..]
    after_separator = rest.strip_prefix(",") else rest.strip_prefix(";") else rest

    left.push(text[..label_start] + after_separator)
    left.push(text[..start] + rest)
    if end - start > 2 { left.push(text[..start + 1] + text[end - 1..]) }

    left.push(text[..start] + text[start + 1..end - 1] + rest)
    for (inner_start, inner_end) in groups {
      is_inside = start < inner_start and inner_end < end
      if is_inside and is_balanced(code[start + 1..inner_start]) {
        left.push(text[..start] + text[inner_start..inner_end] + rest)
      }
    }
  }

  left
}

// `first_size` measures the unit that a text starts with.
fn each_removed(text: Str, first_size: fn(Str) -> Size) -> List<Text> {
  var left = List<Text>(), start = 0
  while start < text.size {
    end = start + first_size(text[start..])
    left.push(text[..start] + text[end..])
    start = end
  }

  left
}

fn line_size(text: Str) -> Size { text.find('\n').map(at => at + 1) else text.size }

fn word_size(text: Str) -> Size {
  gap = ascii_set(" \t\r\n,;")
  text.skip(text.find_in(gap) else text.size, gap)
}

fn token_size(text: Str) -> Size {
  max(max(run_size(text), text.skip(0, ascii_set(" \t"))), max(text.skip(0, ascii_set("\r\n")), 1))
}

// Measures the run of letters and digits that a text starts with.
fn run_size(text: Str) -> Size {
  text.bytes.find_where(byte => {
    not (byte.is_letter() or byte.is_digit() or byte == '_' or byte > 127)
  }) else text.size
}

fn each_character_removed(text: Str) -> List<Text> {
  var left = List<Text>(), start = 0
  while start < text.size {
    end = start + token_size(text[start..])
    if run_size(text[start..]) > 32 {
      for shorter in each_removed(text[start..end], character_size) {
        left.push(text[..start] + shorter + text[end..])
      }
    }

    start = end
  }

  left
}

// A CR LF counts as one character.
fn character_size(text: Str) -> Size {
  if text.starts_with("\r\n") { return 2 }
  (text.chars.first() else panic("no character")).utf8_size()
}

expect single_removals("") == []

expect single_removals("k: [é],\r\nx") == [
  "\r\nx", "k: ,\r\nx", "k: [],\r\nx", "k: é,\r\nx",  // the group
  "x", "k: [é],\r\n",                                 // lines
  "[é],\r\nx", "k: x", "k: [é],\r\n",                 // words
  ": [é],\r\nx", "k [é],\r\nx", "k:[é],\r\nx", "k: é],\r\nx", "k: [],\r\nx", "k: [é,\r\nx",
  "k: [é]\r\nx", "k: [é],x", "k: [é],\r\n",
]

expect single_removals("(a[b(c)]())").has(each("a[b(c)]()", "[b(c)]", "()", "(a(c)())"))
expect not single_removals("(a[b(c)]())").has("(c)")

// Whether `part` is `whole` with some characters left out.
pub fn leaves_out_whole_characters(part: [u8], whole: Str) -> Bool {
  leaves_out_some(part, split(whole, character_size))
}

// The same, but a run of letters and digits that has 32 bytes at most goes or stays as one.
pub fn keeps_short_runs_whole(part: [u8], whole: Str) -> Bool {
  leaves_out_some(part, split(whole, token_size).flat_map(token => {
    if 1 <= run_size(token) <= 32 { [token] } else { split(token, character_size) }
  }))
}

fn split(text: Str, first_size: fn(Str) -> Size) -> List<Text> {
  var units = List<Text>(), rest = text
  while not rest.is_empty() {
    size = first_size(rest)
    units.push(rest[..size])
    rest = rest[size..]
  }

  units
}

fn leaves_out_some(part: [u8], units: [Text]) -> Bool {
  var matched_sizes = Set.of([0])
  for unit in units {
    for matched in matched_sizes.keys() {
      if part[matched..].starts_with(unit) { matched_sizes.add(matched + unit.size) }
    }
  }

  matched_sizes.has(part.size)
}

expect leaves_out_whole_characters("é\r\n", "aé \r\nb")
expect leaves_out_whole_characters("\r\n", "\r(a)\n")
expect not leaves_out_whole_characters(each("a\r", "\nb", "ba"), "a\r\nb")
expect not leaves_out_whole_characters("é".bytes[..1], "é")
expect not leaves_out_whole_characters("é", "Ã©")  // Its bytes are there, but in two characters.
expect keeps_short_runs_whole("ab é", "ab+c {"é".repeat(17)}")
expect not keeps_short_runs_whole("ab é", "ab+c {"é".repeat(16)}")
