// Finds balanced groups in (), [] and {}. The text's language isn't known, so a bracket in a string
// or a comment counts like any other.
import ./cuts { Span }

// Returns the groups that are inside exactly `depth` others, each with its own brackets.
pub fn groups(text: [u8], depth: Size) -> List<Span> {
  claim every group in result { is_bracketed(text, group) }

  var found = List<Span>(), level = 0, start = 0
  for at, is_paired in paired_brackets(text) {
    invariant if level > depth {
      0 <= start < text.size and closer_of(text[start]) is not none
    }

    if not is_paired { continue }
    if closer_of(text[at]) is not none {
      if level == depth { start = at }
      level += 1
    } else {
      level -= 1
      if level == depth { found.push(Span { start, end: at + 1 }) }
    }
  }

  found
}

spec fn is_bracketed(text: [u8], span: Span) -> Bool {
  span.end <= text.size
    and closer_of(text[span.start]) is not none
    and is_closer(text[span.end - 1])
}

// Returns those groups, each with the label before it and a comma or semicolon straight after it,
// as in `"key": [1],` or `call(x);`. In most formats a group can't leave without them.
pub fn entries(text: [u8], depth: Size) -> List<Span> {
  claim cuts.keeps_characters_whole(text, result)

  groups(text, depth).map(group => {
    start = text[..group.start].find_last_where(bounds_label).map(at => at + 1) else 0
    has_separator = text.get(group.end) is some(',' | ';')
    Span { start, end: if has_separator { group.end + 1 } else { group.end } }
  })
}

// Returns what's between the brackets of those groups, unless that's nothing.
pub fn contents(text: [u8], depth: Size) -> List<Span> {
  claim cuts.keeps_characters_whole(text, result)

  groups(text, depth)
    .filter(group => group.end - group.start > 2)
    .map(group => Span { start: group.start + 1, end: group.end - 1 })
}

// Says of each byte whether it opens or closes a balanced group.
fn paired_brackets(text: [u8]) -> List<Bool> {
  claim result.size == text.size
  claim every at, byte in text {
    if result[at] { closer_of(byte) is not none or is_closer(byte) }
  }

  var is_paired = List.filled(text.size, false), open = List<Size>()
  for at, byte in text {
    if closer_of(byte) is not none {
      open.push(at)
    } else if is_closer(byte) {
      if open.pop() is some(start) and closer_of(text[start]) == byte {
        is_paired[start] = true
        is_paired[at] = true
      } else {
        open.clear()  // Nothing around a stray closing bracket is balanced.
      }
    }
  }

  is_paired
}

table closer_of(byte: u8) -> u8? {
  '('  => ')'
  '['  => ']'
  '{'  => '}'
  else => none
}

fn is_closer(byte: u8) -> Bool { byte is ')' | ']' | '}' }

// A label has no brackets, so removing an entry never unbalances the text.
fn bounds_label(byte: u8) -> Bool {
  closer_of(byte) is not none or is_closer(byte) or byte is ',' | ';' | '\n'
}
