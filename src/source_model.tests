// A slow, plain account of `braces` and `indented`, written from NOTES.md. The tests judge the
// offers by it, so it mustn't use any of the program's code.

// Texts are generated from these.
pub table Piece  | text: Str {
  letter         | "a"
  quote          | `"`
  open           | "("
  close          | ")"
  newline        | "\n"
  indent         | "\n  "
  space          | " "
  backslash      | `\`
  apostrophe     | "'"
  comma          | ","
  hash           | "#"
  slash          | "/"
  star           | "*"
  slashes        | "//"
  open_comment   | "/*"
  close_comment  | "*/"
  quotes         | `"""`
  apostrophes    | "'''"
  crlf           | "\r\n"
  tab            | "\t"
  deep_indent    | "\n    b"
  shallow_indent | "\n c"
  open_square    | "["
  close_square   | "]"
  string         | `"é;)"`
  group          | `{'🐛'}`
  bare_cr        | "\r"
}

pub fn text_of(pieces: [Piece]) -> Text { pieces.map(piece => piece.text).join("") }

// A string or a comment. `quote_size` is 0 for a comment.
pub data Literal { start: Size, end: Size, quote_size: Size }

pub fn literals(text: [u8], is_indented: Bool) -> List<Literal> {
  openers: List<Str> = if is_indented {
    [`"""`, "'''", `"`, "'", "#"]
  } else {
    [`"`, "'", "//", "/*"]
  }

  var found = List<Literal>(), start = 0
  while start < text.size {
    opener = openers.first_where(it => text[start..].starts_with(it)) else {
      start += 1
      continue
    }

    size = rest_size(text[start + opener.size..], opener)
    end = start + opener.size + (size else 0)
    if size is not none {
      quote_size = if opener is "#" | "//" | "/*" { 0 } else { opener.size }
      found.push(Literal { start, end, quote_size })
    }

    start = end
  }

  found
}

// Measures the rest of what `opener` began. Returns none if it never ends.
fn rest_size(rest: [u8], opener: Str) -> Size? {
  (line, later_lines) = rest.cut('\n')
  match opener {
    "#" | "//" => line.size - if later_lines is not none and line.ends_with("\r") { 1 } else { 0 }
    "/*" => rest.find_bytes("*/").map(at => at + 2)
    else => string_size(if opener.size == 1 { line } else { rest }, opener)
  }
}

fn string_size(rest: [u8], quote: Str) -> Size? {
  var at = 0
  while at < rest.size {
    if rest[at..].starts_with(quote) { return at + quote.size }
    at += if rest[at] == '\\' { 2 } else { 1 }
  }

  none
}
