// A slow, plain account of `braces` and `indented`, written from NOTES.md. The tests judge the
// offers by it, so it mustn't use any of the program's code.
import ./model

// Texts are generated from these.
pub table Piece  | text: Str {
  letter         | "a"
  quote          | `"`
  open           | "("
  close          | ")"
  newline        | "\n"
  indent         | "\n  "
  space          | " "
  backslash      | `\`
  apostrophe     | "'"
  comma          | ","
  hash           | "#"
  slash          | "/"
  star           | "*"
  slashes        | "//"
  open_comment   | "/*"
  close_comment  | "*/"
  quotes         | `"""`
  apostrophes    | "'''"
  crlf           | "\r\n"
  tab            | "\t"
  deep_indent    | "\n    b"
  shallow_indent | "\n c"
  open_square    | "["
  close_square   | "]"
  string         | `"é;)"`
  group          | `{'🐛'}`
  bare_cr        | "\r"
}

pub fn text_of(pieces: [Piece]) -> Text { pieces.map(piece => piece.text).join("") }

// A string or a comment. `quote_size` is 0 for a comment.
pub data Literal { start: Size, end: Size, quote_size: Size }

pub fn literals(text: [u8], is_indented: Bool) -> List<Literal> {
  openers: List<Str> = if is_indented {
    [`"""`, "'''", `"`, "'", "#"]
  } else {
    [`"`, "'", "//", "/*"]
  }

  var found = List<Literal>(), start = 0
  while start < text.size {
    opener = openers.first_where(it => text[start..].starts_with(it)) else {
      start += 1
      continue
    }

    size = rest_size(text[start + opener.size..], opener)
    end = start + opener.size + (size else 0)
    if size is not none {
      quote_size = if opener is "#" | "//" | "/*" { 0 } else { opener.size }
      found.push(Literal { start, end, quote_size })
    }

    start = end
  }

  found
}

// Measures the rest of what `opener` began. Returns none if it never ends.
fn rest_size(rest: [u8], opener: Str) -> Size? {
  (line, later_lines) = rest.cut('\n')
  match opener {
    "#" | "//" => line.size - if later_lines is not none and line.ends_with("\r") { 1 } else { 0 }
    "/*" => rest.find_bytes("*/").map(at => at + 2)
    else => string_size(if opener.size == 1 { line } else { rest }, opener)
  }
}

fn string_size(rest: [u8], quote: Str) -> Size? {
  var at = 0
  while at < rest.size {
    if rest[at..].starts_with(quote) { return at + quote.size }
    at += if rest[at] == '\\' { 2 } else { 1 }
  }

  none
}

// Returns the text with each byte of its strings and comments blotted out.
fn code_of(text: [u8], is_indented: Bool) -> List<u8> {
  found = literals(text, is_indented)
  List.filled_by(text.size, at => {
    if found.any(literal => literal.start <= at < literal.end) { u8('~') } else { text[at] }
  })
}

// Returns each text that's left when the structure stage makes one try.
pub fn tries(text: Str, is_indented: Bool) -> List<Text> {
  var left = model.group_removals(text, code_of(text.bytes, is_indented))
  for literal in literals(text.bytes, is_indented) {
    left.push(text[..literal.start + literal.quote_size] + text[literal.end - literal.quote_size..])
  }

  if is_indented { left.append(block_tries(text)) }
  left.filter(smaller => smaller != text)
}

data Statement { start: Size, end: Size, indent: Size }

fn statements(text: Str) -> List<Statement> {
  spanning = model.all_groups(code_of(text.bytes, true))
    + literals(text.bytes, true).map(literal => (literal.start, literal.end))
  var found = List<Statement>(), start = 0
  for at, byte in text.bytes {
    is_open = spanning.any(((first, end)) => first <= at < end)
    if (byte == '\n' and not is_open) or at == text.size - 1 {
      line = text[start..at + 1]
      rest = line.trim_start_chars(ascii_set(" \t"))
      if not (rest is "" | "\n" | "\r\n" or rest.starts_with("#")) {
        found.push(Statement { start, end: at + 1, indent: line.size - rest.size })
      }

      start = at + 1
    }
  }

  found
}

fn block_tries(text: Str) -> List<Text> {
  all = statements(text)
  var left = List<Text>()
  for at, first in all {
    end = all[at + 1..].first_where(next => next.indent <= first.indent)?.start else text.size
    left.push(text[..first.start] + text[end..])

    inside = all[at + 1..].filter(next => next.start < end)
    if inside.first() is some(second) {
      var moved = copy text
      for statement in reverse inside {
        var indent = copy text.bytes[statement.start..][..statement.indent]
        for _ in first.indent..second.indent {
          if indent.size > first.indent {
            _ = indent.remove(first.indent)
          } else {
            _ = indent.pop()
          }
        }

        moved = moved[..statement.start]
          + indent.utf8_lossy()
          + moved[statement.start + statement.indent..]
      }

      left.push(moved[..first.start] + moved[first.end..])
    }
  }

  left
}

// Returns the places of the bytes that make the two ends of each string, comment and group. A
// comment is all ends.
pub fn ends(text: [u8], is_indented: Bool) -> List<List<Size>> {
  var found =
    model.all_groups(code_of(text, is_indented)).map(((start, end)) => places(start, end, 1))
  for literal in literals(text, is_indented) {
    size = if literal.quote_size == 0 { literal.end - literal.start } else { literal.quote_size }
    found.push(places(literal.start, literal.end, size))
  }

  found
}

fn places(start: Size, end: Size, end_size: Size) -> List<Size> {
  List<Size>.filled_by(end_size, i => start + i) + List<Size>.filled_by(end_size, i => end - 1 - i)
}
