// Finds balanced groups in (), [] and {}. Every bracket counts, so to pass over those in strings
// and comments, give these functions the text's outline (literals.stet).
import ./cuts { Span }
import ./literals
import ./prose

// Returns the groups that are inside exactly `depth` others, each with its own brackets.
pub fn groups(text: [u8], depth: Size) -> List<Span> {
  claim every group in result { is_bracketed(text, group) }

  var found = List<Span>(), level = 0, start = 0
  for at, is_paired in paired_brackets(text) {
    invariant if level > depth {
      0 <= start < text.size and closer_of(text[start]) is not none
    }

    if not is_paired { continue }
    if closer_of(text[at]) is not none {
      if level == depth { start = at }
      level += 1
    } else {
      level -= 1
      if level == depth { found.push(Span { start, end: at + 1 }) }
    }
  }

  found
}

spec fn is_bracketed(text: [u8], span: Span) -> Bool {
  span.end <= text.size
    and closer_of(text[span.start]) is not none
    and is_closer(text[span.end - 1])
}

// Returns those groups, each with the label before it and a comma or semicolon straight after it,
// as in `"key": [1],` or `call(x);`. In most formats a group can't leave without them.
pub fn entries(text: [u8], depth: Size) -> List<Span> {
  claim cuts.keeps_characters_whole(text, result)
  claim literals.keeps_masks_whole(text, result)

  groups(text, depth).map(group => {
    start = text[..group.start].find_last_where(bounds_label).map(at => at + 1) else 0
    has_separator = text.get(group.end) is some(',' | ';')
    Span { start, end: if has_separator { group.end + 1 } else { group.end } }
  })
}

// Returns what's between the brackets of those groups, unless that's nothing.
pub fn contents(text: [u8], depth: Size) -> List<Span> {
  claim cuts.keeps_characters_whole(text, result)
  claim literals.keeps_masks_whole(text, result)

  groups(text, depth)
    .filter(group => group.end - group.start > 2)
    .map(group => Span { start: group.start + 1, end: group.end - 1 })
}

// ## Unwrapping
//
// Each function returns two spans for each way to unwrap something: what goes before the part that
// stays, and what goes after it. All but `lifts` cover every depth, and a group comes before those
// inside it.

// Returns what surrounds each group in the one that it's directly inside. Of equal groups in a row,
// only one is listed, since they'd all leave the same text. So `text` can't be an outline, in which
// groups with different strings look equal. `nested` is in the order that `all_groups` gives.
pub fn around_inner_groups(text: [u8], nested: [Span]) -> List<Span> {
  claim if cuts.keeps_characters_whole(text, nested) { cuts.keeps_characters_whole(text, result) }
  claim every part: Span {
    if cuts.keeps_whole(part, nested) { cuts.keeps_whole(part, result) }
  }

  var found = List<Span>(), enclosing = List<Span>()
  for group in nested {
    invariant if cuts.keeps_characters_whole(text, nested) {
      cuts.keeps_characters_whole(text, found) and cuts.keeps_characters_whole(text, enclosing)
    }

    invariant every part: Span {
      if cuts.keeps_whole(part, nested) {
        cuts.keeps_whole(part, found) and cuts.keeps_whole(part, enclosing)
      }
    }

    var neighbor: Span? = none
    while enclosing.last() is some(last) and last.start > group.start { neighbor = enclosing.pop() }

    is_repeat =
      neighbor is some(next) and text[next.start..next.end] == text[group.start..group.end]
    if enclosing.last() is some(outer) and not is_repeat {
      found.push(Span { start: outer.start, end: group.start })
      found.push(Span { start: group.end, end: outer.end })
    }

    enclosing.push(group)
  }

  found
}

// Returns what surrounds, in the largest of `tops`, a group that's 1 level below it, then 2, 4 and
// so on. Trying them from the last, and taking each that works, adds up to any number of levels.
pub fn lifts(tops: [Span], nested: [Span]) -> List<Span> {
  claim every span in result {
    any top in tops {
      any inner in nested {
        (span.start == top.start and span.end == inner.start)
          or (span.start == inner.end and span.end == top.end)
      }
    }
  }

  top = tops.max_by(size_of) else return []
  path = largest_path(top, nested)
  var found = List<Span>(), levels = 1
  while path.get(levels - 1) is some(inner) {
    found.push(Span { start: top.start, end: inner.start })
    found.push(Span { start: inner.end, end: top.end })
    levels *= 2
  }

  found
}

// Returns the largest group that's directly in `top`, the largest in that, and so on. A step into
// any other group at least halves the size, so the way to a bad word can't have many of those.
fn largest_path(top: Span, nested: [Span]) -> List<Span> {
  claim every group in result { nested.has(group) }

  var path = List<Span>()
  for group in nested {
    if not (top.start < group.start < top.end) { continue }

    // A group that's deeper than this, off the path, is inside one that was too small itself.
    level = path.partition_point(outer => outer.start < group.start)
    if level == path.size or size_of(group) > size_of(path[level]) {
      path.truncate(level)
      path.push(group)
    }
  }

  path
}

fn size_of(group: Span) -> Int { group.end - group.start }

// Returns the brackets of each group that isn't empty.
pub fn pairs(text: [u8]) -> List<Span> {
  claim cuts.keeps_characters_whole(text, result)
  claim literals.keeps_masks_whole(text, result)

  var found = List<Span>()
  for group in all_groups(text) {
    if group.end - group.start > 2 {
      found.push(Span { start: group.start, end: group.start + 1 })
      found.push(Span { start: group.end - 1, end: group.end })
    }
  }

  found
}

// Returns those brackets along with the letters that touch them outside, if there are any.
// Without its brackets alone, `call(x)` would be `callx`, which is too short ever to be divided.
pub fn named_pairs(text: [u8]) -> List<Span> {
  claim cuts.keeps_characters_whole(text, result)
  claim literals.keeps_masks_whole(text, result)

  var found = List<Span>()
  for group in all_groups(text) {
    start = prose.run_start(text, group.start)
    end = prose.run_end(text, group.end)
    if group.end - group.start > 2 and (start < group.start or end > group.end) {
      found.push(Span { start, end: group.start + 1 })
      found.push(Span { start: group.end - 1, end })
    }
  }

  found
}

// Returns the groups at every depth, from the last that closes to the first.
pub fn all_groups(text: [u8]) -> List<Span> {
  claim every group in result { is_bracketed(text, group) }

  var found = List<Span>(), open = List<Size>()
  for at, is_paired in paired_brackets(text) {
    if not is_paired { continue }
    if closer_of(text[at]) is not none {
      open.push(at)
    } else {
      start = open.pop() else panic("a paired bracket was opened")
      found.push(Span { start, end: at + 1 })
    }
  }

  found.reverse()
  found
}

// ## Reading brackets

// Says of each byte whether it opens or closes a balanced group.
fn paired_brackets(text: [u8]) -> List<Bool> {
  claim result.size == text.size
  claim every at, byte in text {
    if result[at] { closer_of(byte) is not none or is_closer(byte) }
  }

  var is_paired = List.filled(text.size, false), open = List<Size>()
  for at, byte in text {
    if closer_of(byte) is not none {
      open.push(at)
    } else if is_closer(byte) {
      if open.pop() is some(start) and closer_of(text[start]) == byte {
        is_paired[start] = true
        is_paired[at] = true
      } else {
        open.clear()  // Nothing around a stray closing bracket is balanced.
      }
    }
  }

  is_paired
}

table closer_of(byte: u8) -> u8? {
  '('  => ')'
  '['  => ']'
  '{'  => '}'
  else => none
}

fn is_closer(byte: u8) -> Bool { byte is ')' | ']' | '}' }

// A label has no brackets, so removing an entry never unbalances the text.
fn bounds_label(byte: u8) -> Bool {
  closer_of(byte) is not none or is_closer(byte) or byte is ',' | ';' | '\n'
}
