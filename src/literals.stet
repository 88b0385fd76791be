// Finds the strings and comments of a text in `braces` or `indented`. Both count as literals here,
// since nothing inside one has any meaning.
import ./cuts { Span }
import ./formats { Format }

// Stands for each byte of a literal in an outline. It's no bracket, letter, blank or separator.
pub const mask: u8 = '"'

// A comment with no closer runs up to its line's ending.
pub table Kind       | opener: Str | closer: Str | is_string: Bool | spans_lines: Bool {
  double_quoted      | `"`         | `"`         | true            | false
  single_quoted      | "'"         | "'"         | true            | false
  long_double_quoted | `"""`       | `"""`       | true            | true
  long_single_quoted | "'''"       | "'''"       | true            | true
  slash_comment      | "//"        | ""          | false           | false
  hash_comment       | "#"         | ""          | false           | false
  star_comment       | "/*"        | "*/"        | false           | true
}

pub data Literal { kind: Kind, span: Span }

// Returns the text with its literals masked, so that whatever reads it sees only the code. Each
// byte stays where it was.
pub fn outline(text: [u8], format: Format) -> List<u8> {
  claim is_outline(result, text)
  claim every literal in all_literals(text, format) { is_masked(result, literal.span) }

  var masked = copy text
  for literal in all_literals(text, format) { hide(edit masked, literal.span) }

  masked
}

// Whether `masked` is the text with some whole characters masked.
pub spec fn is_outline(masked: [u8], text: [u8]) -> Bool {
  masked.size == text.size
    and (every at, byte in masked { byte == text[at] or byte == mask })
    and every at in 1..text.size {
      not cuts.divides_character(text, at)
        or (masked[at - 1] == mask and masked[at] == mask)
        or (masked[at - 1] == text[at - 1] and masked[at] == text[at])
    }
}

pub spec fn is_masked(masked: [u8], span: Span) -> Bool {
  every at, byte in masked {
    if span.start <= at < span.end { byte == mask }
  }
}

// Whether none of the spans starts or ends between two masked bytes.
pub spec fn keeps_masks_whole(masked: [u8], spans: [Span]) -> Bool {
  every span in spans {
    not divides_mask(masked, span.start) and not divides_mask(masked, span.end)
  }
}

spec fn divides_mask(masked: [u8], at: Int) -> Bool {
  0 < at < masked.size and masked[at - 1] == mask and masked[at] == mask
}

pub fn hide(edit masked: List<u8>, span: Span) {
  claim masked.size == (old masked).size
  claim every at, byte in masked {
    byte == if span.start <= at < span.end { mask } else { (old masked)[at] }
  }

  for at in span.start..span.end { masked[at] = mask }
}

pub fn comments(text: [u8], format: Format) -> List<Span> {
  claim cuts.keeps_characters_whole(text, result)

  var found = List<Span>()
  for literal in all_literals(text, format) {
    if not literal.kind.is_string { found.push(literal.span) }
  }

  found
}

// Returns what's between the quotes of each string, unless that's nothing.
pub fn string_contents(text: [u8], format: Format) -> List<Span> {
  claim cuts.keeps_characters_whole(text, result)

  var found = List<Span>()
  for literal in all_literals(text, format) {
    start = literal.span.start + literal.kind.opener.size
    end = literal.span.end - literal.kind.closer.size
    if literal.kind.is_string and start < end { found.push(Span { start, end }) }
  }

  found
}

pub fn all_literals(text: [u8], format: Format) -> List<Literal> {
  claim every literal in result { literal.span.end <= text.size }
  claim every literal in result {
    not cuts.divides_character(text, literal.span.start)
      and not cuts.divides_character(text, literal.span.end)
  }

  // Where the last search for each kind's closer gave up. A later opener before that place would
  // fail there too, and searching again for each of millions would take hours.
  var endless_until = List.filled(Kind.all.size, 0)
  var found = List<Literal>(), at = 0
  while at < text.size {
    kind = kind_opened_by(text[at..], format) else {
      at += 1
      continue
    }

    start = at
    at += kind.opener.size
    if start < endless_until[Int(kind)] { continue }
    match find_end(text, at, kind) {
      :ends_at(end) => {
        found.push(Literal { kind, span: Span { start, end } })
        at = end
      }
      :gave_up_at(stop) => endless_until[Int(kind)] = stop
    }
  }

  found
}

fn kind_opened_by(rest: [u8], format: Format) -> Kind? {
  match rest {
    ['"', '"', '"', ..] if format is :indented => :long_double_quoted
    ['\'', '\'', '\'', ..] if format is :indented => :long_single_quoted
    ['"', ..] => :double_quoted
    ['\'', ..] => :single_quoted
    ['#', ..] if format is :indented => :hash_comment
    ['/', '/', ..] if format is :braces => :slash_comment
    ['/', '*', ..] if format is :braces => :star_comment
    else => none
  }
}

type Outcome = ends_at(Size) | gave_up_at(Size)

// `from` is just after the opener.
fn find_end(text: [u8], from: Size, kind: Kind) -> Outcome {
  if kind.closer.is_empty() { return :ends_at(line_end(text, from)) }

  var is_escaped = false
  for at in from..text.size {
    if text[at] == '\n' and not kind.spans_lines { return :gave_up_at(at) }
    if not is_escaped and text[at..].starts_with(kind.closer) {
      return :ends_at(at + kind.closer.size)
    }

    is_escaped = kind.is_string and not is_escaped and text[at] == '\\'
  }

  :gave_up_at(text.size)
}

// Returns where the next line ending starts, or else the text's size.
fn line_end(text: [u8], from: Size) -> Size {
  at = from + (text[from..].find('\n') else return text.size)
  if at > from and text[at - 1] == '\r' { at - 1 } else { at }
}
