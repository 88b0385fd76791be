// A slow, plain account of `tags`, written from NOTES.md. The tests judge the offers by it, so it
// mustn't use any of the program's code.

// Texts are generated from these.
pub table Piece  | text: Str {
  word           | "x"
  start_a        | "<a>"
  end_a          | "</a>"
  start_b        | "<b k='>'\r\n m = é n>"
  end_b          | "</b >"
  start_longer   | "<ab>"
  end_upper      | "</A>"
  lone           | `<a k="1" j/>`
  unfinished     | "<a"
  unfinished_end | "</a"
  less           | "<"
  greater        | ">"
  space          | " "
  quote          | `"`
  apostrophe     | "'"
  equals         | "="
  slash          | "/"
  open_comment   | "<!--"
  close_comment  | "-->"
  open_cdata     | "<![CDATA["
  close_cdata    | "]]>"
  declaration    | "<!"
  instruction    | "<?"
  two_bytes      | "é"
  crlf           | "\r\n"
  group          | "(1)"
}

pub fn text_of(pieces: [Piece]) -> Text { pieces.map(piece => piece.text).join("") }

pub data Range { start: Size, end: Size }

// An unpaired tag is both the first and the last of its element.
pub data Element { first: Range, last: Range }

fn is_letter(byte: u8) -> Bool { byte.is_letter() or byte == '_' or byte > 127 }

fn is_white(byte: u8) -> Bool { " \t\r\n".has(byte) }

// Whether a quote is still open at the end of `text`.
fn ends_in_quotes(text: [u8]) -> Bool {
  at = text.find_where(byte => byte is '"' | '\'') else return false
  rest = text[at + 1..].cut(text[at]).1 else return true
  ends_in_quotes(rest)
}

// Measures the tag that a text starts with, if it does.
fn tag_size(text: [u8]) -> Size? {
  for (opener, closer) in [("<!--", "-->"), ("<![CDATA[", "]]>")] {
    if text.strip_prefix(opener) is some(rest) {
      return rest.find_bytes(closer).map(at => opener.size + at + closer.size)
    }
  }

  ['<', second, ..] = text else return none
  if not (is_letter(second) or "/!?".has(second)) { return none }
  for at, byte in text {
    if byte == '>' and not ends_in_quotes(text[..at]) { return at + 1 }
  }

  none
}

pub fn tags(text: [u8]) -> List<Range> {
  var found = List<Range>(), start = 0
  while start < text.size {
    size = tag_size(text[start..])
    if size is some(known) { found.push(Range { start, end: start + known }) }
    start += size else 1
  }

  found
}

fn name_in(rest: [u8]) -> [u8] {
  rest[..rest.find_where(byte => is_white(byte) or `"'/>`.has(byte)) else panic("no end")]
}

// In the order in which their first tags come.
pub fn elements(text: [u8]) -> List<Element> {
  var found = List<Element>(), open = List<Size>()
  for range in tags(text) {
    tag = text[range.start..range.end]
    closed = open.find_last_where(at => {
      tag[1] == '/' and name_in(tag[2..]) == name_in(text[found[at].first.start + 1..])
    })

    if closed is some(level) {
      found[open[level]].last = range
      open.truncate(level)
    } else {
      if is_letter(tag[1]) and not tag.ends_with("/>") { open.push(found.size) }
      found.push(Element { first: range, last: range })
    }
  }

  found
}

pub fn is_inside(inner: Element, outer: Element) -> Bool {
  outer.first.start < inner.first.start and inner.last.end < outer.last.end
}

pub fn attributes(text: [u8]) -> List<Range> {
  var found = List<Range>()
  for range in tags(text) {
    tag = text[range.start..range.end]
    if not is_letter(tag[1]) { continue }

    var inside = tag.strip_suffix("/>") else tag[..tag.size - 1]
    while is_white(inside[inside.size - 1]) { inside = inside[..inside.size - 1] }

    var starts = List<Size>()
    for at in 1..inside.size {
      is_gap =
        is_white(inside[at]) and not is_white(inside[at - 1]) and not ends_in_quotes(inside[..at])
      is_by_equals =
        inside[at - 1] == '=' or inside[at..].first_where(byte => not is_white(byte)) == '='
      if is_gap and (starts.is_empty() or not is_by_equals) { starts.push(at) }
    }

    for at, start in starts {
      end = starts.get(at + 1) else inside.size
      found.push(Range { start: range.start + start, end: range.start + end })
    }
  }

  found
}

// Returns each text that's left when the structure stage makes one try.
pub fn tries(text: Str) -> List<Text> {
  all = elements(text.bytes)
  var left = attributes(text.bytes).map(range => text[..range.start] + text[range.end..])
  for element in all {
    (before, after) = (text[..element.first.start], text[element.last.end..])
    left.push(before + after)
    if element.first.end < element.last.start {
      left.push(text[..element.first.end] + text[element.last.start..])
      left.push(before + text[element.first.end..element.last.start] + after)
    }

    inside = all.filter(inner => is_inside(inner, element))
    for inner in inside {
      if not inside.any(between => is_inside(inner, between)) {
        left.push(before + text[inner.first.start..inner.last.end] + after)
      }
    }
  }

  left
}

// Returns the places of the bytes that make the ends of each element's tags, and of each pair of
// quotes in a start tag.
pub fn ends(text: [u8]) -> List<List<Size>> {
  var found = List<List<Size>>()
  for element in elements(text) {
    (first, last) = (element.first, element.last)
    found.push([first.start, first.end - 1, last.start, last.end - 1])
    if not is_letter(text[first.start + 1]) { continue }

    quotes = List<Size>.filled_by(first.end - first.start, i => first.start + i).filter(at => {
      ends_in_quotes(text[first.start..at]) != ends_in_quotes(text[first.start..at + 1])
    })

    for pair in quotes.chunks(2) { found.push(pair) }
  }

  found
}
