// Finds the statements and blocks of a text in `indented`. Both are made of whole lines.
import ./brackets
import ./cuts { Span }
import ./literals
import ./prose

const blanks = ascii_set(" \t")

// Returns the blocks that are inside exactly `depth` others.
pub fn blocks(text: [u8], depth: Size) -> List<Span> {
  claim cuts.keeps_characters_whole(text, result)

  all_blocks(text, (level, _) => level == depth)
}

// Returns the blocks that have others inside, at every depth, each before those in it.
pub fn outer_blocks(text: [u8]) -> List<Span> {
  claim cuts.keeps_characters_whole(text, result)

  all_blocks(text, (_, has_inner) => has_inner)
}

// Returns what has to go for the blocks inside one of `outer_blocks` to take its place: its first
// statement, and the extra indent of the rest.
pub fn around_body(text: [u8], block: Span) -> List<Span> {
  claim cuts.keeps_characters_whole(text, result)

  var found = statements(text)
  found.retain(statement => block.start <= statement.start < block.end)
  body_indent = indent_of(text, found[1])
  extra = body_indent - indent_of(text, found[0])

  // Keeping the block's own indent, and what's deeper than the body's, suits mixed tabs and spaces.
  for edit statement in found[1..] {
    end = min(indent_of(text, statement), body_indent)
    statement = Span { start: statement.start + max(end - extra, 0), end: statement.start + end }
  }

  found
}

// Returns the blocks that are wanted, in the order in which they start. `is_wanted` is told how
// many others a block is inside, and whether any is inside it.
fn all_blocks(text: [u8], is_wanted: fn(Size, Bool) -> Bool) -> List<Span> {
  claim cuts.keeps_characters_whole(text, result)

  all = statements(text)
  var found = List<Span>(), open = List<OpenBlock>()
  for at, statement in all {
    indent = indent_of(text, statement)
    while open.last() is some(block) and block.indent >= indent {
      if block.place is some(place) { found[place].end = statement.start }
      _ = open.pop()
    }

    has_inner = all.get(at + 1) is some(next) and indent_of(text, next) > indent
    if is_wanted(open.size, has_inner) {
      open.push(OpenBlock { indent, place: found.size })
      found.push(Span { start: statement.start, end: text.size })
    } else {
      open.push(OpenBlock { indent, place: none })
    }
  }

  found
}

// `place` is where it is among the blocks that were found, if it's wanted.
data OpenBlock { indent: Size, place: Size? }

// A statement includes its indent and its last line's ending.
fn statements(text: [u8]) -> List<Span> {
  claim cuts.keeps_characters_whole(text, result)

  // With its groups masked as its strings are, each statement is one line.
  var outline = literals.outline(text, :indented)
  for group in brackets.groups(outline, 0) {
    invariant outline.size == text.size
      and every at, byte in outline { byte == text[at] or byte == literals.mask }

    literals.hide(edit outline, group)
  }

  var found = prose.lines(outline)
  found.retain(line => has_code(text[line.start + indent_of(text, line)..line.end]))
  found
}

// `rest` is a line without its indent.
fn has_code(rest: [u8]) -> Bool { rest is not ([] | ['#', ..] | ['\n'] | ['\r', '\n']) }

fn indent_of(text: [u8], line: Span) -> Size { text.skip(line.start, blanks) - line.start }
