// Finds the elements and attributes of a text in `tags`. Elements nest as bracket groups do, and
// the functions on them mirror those in brackets.stet.
import ./cuts { Span }
import ./prose

const white_space = ascii_set(" \t\r\n")
const name_ends = ascii_set(" \t\r\n\"'/>")

// Returns the elements that are inside exactly `depth` others, each with its own tags.
pub fn elements(text: [u8], depth: Size) -> List<Span> {
  claim cuts.keeps_characters_whole(text, result)

  tags = all_tags(text)
  partners = partners_of(text, tags)
  first_tags(partners, depth).map(at => Span { start: tags[at].start, end: tags[partners[at]].end })
}

// Returns what's between the tags of those elements, unless that's nothing.
pub fn contents(text: [u8], depth: Size) -> List<Span> {
  claim cuts.keeps_characters_whole(text, result)

  tags = all_tags(text)
  partners = partners_of(text, tags)
  var found = List<Span>()
  for at in first_tags(partners, depth) {
    (start, end) = (tags[at].end, tags[partners[at]].start)
    if start < end { found.push(Span { start, end }) }
  }

  found
}

// Returns the elements at every depth, from the last that closes to the first.
pub fn all_elements(text: [u8]) -> List<Span> {
  claim cuts.keeps_characters_whole(text, result)

  tags = all_tags(text)
  var found = List<Span>()
  for at, partner in reverse partners_of(text, tags) {
    if partner <= at {
      found.push(Span { start: tags[partner].start, end: tags[at].end })
    }
  }

  found
}

// Returns the two tags of each element that isn't empty, in that order too.
pub fn pairs(text: [u8]) -> List<Span> {
  claim cuts.keeps_characters_whole(text, result)

  tags = all_tags(text)
  var found = List<Span>()
  for at, partner in reverse partners_of(text, tags) {
    if tags[partner].end < tags[at].start {
      found.push(tags[partner])
      found.push(tags[at])
    }
  }

  found
}

// Returns each attribute, with its value and the white space before it.
pub fn attributes(text: [u8]) -> List<Span> {
  claim cuts.keeps_characters_whole(text, result)

  var found = List<Span>()
  for tag in all_tags(text) {
    inside = match kind_of(text, tag) {
      :start => text[..tag.end - ">".size]
      :self_closing => text[..tag.end - "/>".size]
      :end | :other => continue
    }

    var start = word_end(inside, tag.start)
    while inside.skip(start, white_space) < inside.size {
      end = attribute_end(inside, start)
      found.push(Span { start, end })
      start = end
    }
  }

  found
}

// `from` is where the white space before the attribute starts.
fn attribute_end(inside: [u8], from: Size) -> Size {
  claim is_word_end(inside, result)

  var end = word_end(inside, inside.skip(from, white_space))
  loop {
    next = inside.skip(end, white_space)
    if next == inside.size or not (inside[end - 1] == '=' or inside[next] == '=') { return end }
    end = word_end(inside, next)
  }
}

// Returns where the next white space outside quotes is, or else the size.
fn word_end(inside: [u8], from: Size) -> Size {
  claim if from >= inside.size or not white_space.has(inside[from]) { is_word_end(inside, result) }

  find_unquoted(inside, from, white_space) else inside.size
}

spec fn is_word_end(inside: [u8], at: Int) -> Bool {
  at == inside.size
    or (0 < at < inside.size and white_space.has(inside[at]) and inside[at - 1] != '\r')
}

// ## Pairing tags

// Returns, for each tag, the number of the one that it's paired with, or else its own.
fn partners_of(text: [u8], tags: [Span]) -> List<Size> {
  var partners = List<Size>.filled_by(tags.size, at => at), open = List<Size>()

  // With these, an end tag that closes nothing doesn't have to look through all that are open.
  var open_counts = Map<[u8], Int>()
  for at, tag in tags {
    kind = kind_of(text, tag)
    name = name_of(text, tag, kind)
    if kind is :start {
      open.push(at)
      open_counts.increment(name)
    } else if kind is :end and (open_counts.get(name) else 0) > 0 {
      loop {
        start = open.pop() else panic("a tag of that name is open")
        start_name = name_of(text, tags[start], :start)
        open_counts[start_name] -= 1
        if start_name == name {
          partners[start] = at
          partners[at] = start
          break
        }
      }
    }
  }

  partners
}

fn name_of(text: [u8], tag: Span, kind: TagKind) -> [u8] {
  opener = if kind is :end { "</" } else { "<" }
  rest = text[tag.start + opener.size..tag.end]
  rest[..rest.find_in_or_end(name_ends)]
}

// Returns the number of the first tag of each element that's inside exactly `depth` others.
fn first_tags(partners: [Size], depth: Size) -> List<Size> {
  var found = List<Size>(), level = 0
  for at, partner in partners {
    if partner >= at and level == depth { found.push(at) }
    level += (partner - at).sign()
  }

  found
}

// ## Reading tags

type TagKind =
  | start         // <a>
  | self_closing  // <a/>
  | end           // </a>
  | other         // A comment, CDATA, a declaration or an instruction.

fn kind_of(text: [u8], tag: Span) -> TagKind {
  second = text[tag.start + 1]
  if second == '/' { return :end }
  if not prose.is_letter(second) { return :other }
  if text[tag.end - 2] == '/' { :self_closing } else { :start }
}

spec fn is_tag(text: [u8], span: Span) -> Bool {
  span.end <= text.size and text[span.start] == '<' and text[span.end - 1] == '>'
}

fn all_tags(text: [u8]) -> List<Span> {
  claim every tag in result { is_tag(text, tag) }

  endings = Endings {
    comment: text.find_last_bytes("-->"),
    cdata: text.find_last_bytes("]]>"),
    has_end: ends_ahead(text),
  }

  var found = List<Span>(), at = 0
  while text[at..].find('<') is some(gap) {
    start = at + gap
    end = tag_end(text, start, endings)
    if end is some(known) { found.push(Span { start, end: known }) }
    at = end else start + 1
  }

  found
}

// These tell whether a tag ever ends, since a search for each of millions that don't would take
// hours. The first two are where the text's last closer of that kind starts.
data Endings { comment: Int?, cdata: Int?, has_end: List<Bool> }

// Returns none if the `<` at `start` is ordinary text.
fn tag_end(text: [u8], start: Size, endings: Endings) -> Size? {
  claim if result is some(end) { 0 < end <= text.size and text[end - 1] == '>' }

  if text[start..].starts_with("<!--") {
    return closer_end(text, start + "<!--".size, "-->", endings.comment)
  }

  if text[start..].starts_with("<![CDATA[") {
    return closer_end(text, start + "<![CDATA[".size, "]]>", endings.cdata)
  }

  second = try text.get(start + 1)
  opens_tag = (prose.is_letter(second) or second is '/' | '!' | '?') and endings.has_end[start]
  if opens_tag { find_unquoted(text, start, ">").map(at => at + 1) } else { none }
}

fn closer_end(text: [u8], from: Size, closer: Str, last_closer: Int?) -> Size? {
  if (try last_closer) < from { return none }
  from + (try text[from..].find_bytes(closer)) + closer.size
}

// Says of each place whether reading on from there comes to a `>` outside quotes.
fn ends_ahead(text: [u8]) -> List<Bool> {
  var has_end = List.filled(text.size, false)

  // The answers for a reader who arrives outside quotes, and inside each kind.
  var outside = false, in_double = false, in_single = false
  for at, byte in reverse text {
    match byte {
      '>' => outside = true
      '"' => swap(edit outside, edit in_double)
      '\'' => swap(edit outside, edit in_single)
      else => {}
    }

    has_end[at] = outside
  }

  has_end
}

fn find_unquoted(text: [u8], from: Size, wanted: AsciiSet) -> Size? {
  claim if result is some(at) {
    from <= at < text.size
      and wanted.has(text[at])
      and (at == from or not wanted.has(text[at - 1]) or text[at - 1] is '"' | '\'')
  }

  var quote: u8? = none
  for at in from..text.size {
    invariant if quote is some(open) {
      open is '"' | '\''
    } else {
      at == from or not wanted.has(text[at - 1]) or text[at - 1] is '"' | '\''
    }

    byte = text[at]
    if quote is some(open) {
      if byte == open { quote = none }
    } else if wanted.has(byte) {
      return at
    } else if byte is '"' | '\'' {
      quote = byte
    }
  }

  none
}
