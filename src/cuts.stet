// Removing parts of a text. This is the only way in which the search makes a candidate.

// The bytes of a text from `start` up to, but not including, `end`.
pub data Span { start: Size, end: Size } where start < end

// Whether `at` is between a CR and its LF, or between two bytes of one valid UTF-8 character.
pub spec fn divides_character(text: [u8], at: Int) -> Bool {
  0 < at < text.size
    and ((text[at - 1] == '\r' and text[at] == '\n')
      or character_size(text, at - 1) > 1
      or character_size(text, at - 2) > 2
      or character_size(text, at - 3) > 3)
}

// The size of the valid character that starts at `at`, or 0 if none does.
spec fn character_size(text: [u8], at: Int) -> Int {
  if 0 <= at < text.size and utf8_whole(text, at) { utf8_width(text[at]) } else { 0 }
}

pub spec fn keeps_characters_whole(text: [u8], spans: [Span]) -> Bool {
  every span in spans {
    not divides_character(text, span.start) and not divides_character(text, span.end)
  }
}

// Whether none of the spans starts or ends inside `part`, so that each has all of it or none.
pub spec fn keeps_whole(part: Span, spans: [Span]) -> Bool {
  every span in spans {
    not (part.start < span.start < part.end) and not (part.start < span.end < part.end)
  }
}

// Whether `part` is `whole` with some bytes left out, and the rest in their order.
pub spec fn is_subsequence(part: [u8], whole: [u8]) -> Bool {
  if part.size == 0 { return true }
  if whole.size == 0 { return false }
  rest = whole[..whole.size - 1]
  is_subsequence(part, rest)
    or (part[part.size - 1] == whole[whole.size - 1]
      and is_subsequence(part[..part.size - 1], rest))
}

// So however often a text is cut, what's left is the original with bytes left out.
pub proof fn subsequences_chain(small: [u8], middle: [u8], large: [u8]) {
  claim if is_subsequence(small, middle) and is_subsequence(middle, large) {
    is_subsequence(small, large)
  }

  decreases large.size

  if small.size > 0 and middle.size > 0 and large.size > 0 {
    subsequences_chain(small, middle, large[..large.size - 1])
    subsequences_chain(small, middle[..middle.size - 1], large[..large.size - 1])
    subsequences_chain(small[..small.size - 1], middle[..middle.size - 1], large[..large.size - 1])
  }
}

pub proof fn subsequence_is_no_larger(part: [u8], whole: [u8]) {
  claim if is_subsequence(part, whole) { part.size <= whole.size }
}

// The bytes before `end` that are in none of the cuts.
pub spec fn uncut(text: [u8], cuts: [Span], end: Int) -> [u8] {
  last = cuts.last() else return text.slice(0, end) else []
  uncut(text, cuts[..cuts.size - 1], last.start) + (text.slice(last.end, end) else [])
}

// Returns the text without the cuts, which have to be in order, apart and inside it.
pub fn without(text: [u8], cuts: [Span]) -> List<u8> {
  claim result == uncut(text, cuts, text.size)
  claim is_subsequence(result, text)
  claim if cuts.is_empty() { result == text } else { result.size < text.size }

  var kept = List<u8>(), from = 0
  for at, cut in cuts {
    invariant every end in from..=text.size {
      kept + text[from..end] == uncut(text, cuts[..at], end)
    }

    invariant 0 <= from and is_subsequence(kept, text[..min(from, text.size)])

    proof keeping_more(kept, text, from, cut.start)
    kept.extend(text[from..cut.start])
    proof leaving_out_more(kept, text, cut.start, min(cut.end, text.size))
    from = cut.end
  }

  proof keeping_more(kept, text, from, text.size)
  kept.extend(text[from..])
  kept
}

proof fn keeping_more(kept: [u8], text: [u8], from: Int, to: Int) {
  claim if 0 <= from <= to <= text.size and is_subsequence(kept, text[..from]) {
    is_subsequence(kept + text[from..to], text[..to])
  }

  decreases to - from

  if from < to { keeping_more(kept, text, from, to - 1) }
}

proof fn leaving_out_more(kept: [u8], text: [u8], from: Int, to: Int) {
  claim if 0 <= from <= to <= text.size and is_subsequence(kept, text[..from]) {
    is_subsequence(kept, text[..to])
  }

  decreases to - from

  if from < to { leaving_out_more(kept, text, from, to - 1) }
}

// Whether some cuts would leave `part`. Each byte takes the last place that's left for it, which
// leaves the most room for those before it.
pub fn can_leave(text: [u8], part: [u8]) -> Bool {
  claim result == is_subsequence(part, text)

  var end = text.size
  for at, byte in reverse part {
    // The answer is the same for the bytes that are still to be placed, in the text that is left.
    invariant is_subsequence(part, text) == is_subsequence(part[..at], text[..end])

    proof matching_last(part[..at + 1], text[..end])
    end = text[..end].find_last(byte) else return false
  }

  true
}

// A part's last byte may as well take its last place in the text.
proof fn matching_last(part: [u8], text: [u8]) {
  require part.size > 0

  claim if not text.has(part[part.size - 1]) { not is_subsequence(part, text) }
  claim every at in 0..text.size {
    if text[at] == part[part.size - 1]
        and every later in at + 1..text.size { text[later] != text[at] } {
      is_subsequence(part, text) == is_subsequence(part[..part.size - 1], text[..at])
    }
  }

  decreases text.size

  if text.size > 0 {
    matching_last(part, text[..text.size - 1])
    dropping_last(part, text[..text.size - 1])
  }
}

proof fn dropping_last(part: [u8], text: [u8]) {
  require part.size > 0

  claim if is_subsequence(part, text) { is_subsequence(part[..part.size - 1], text) }

  decreases text.size

  if text.size > 0 { dropping_last(part, text[..text.size - 1]) }
}

// Joins the spans that touch, so that a run of lines or words is one cut.
pub fn joined(spans: [Span]) -> List<Span> {
  claim every text: List<u8> {
    if keeps_characters_whole(text, spans) { keeps_characters_whole(text, result) }
  }

  claim every part: Span {
    if keeps_whole(part, spans) { keeps_whole(part, result) }
  }

  var cuts = List<Span>()
  for span in spans {
    if edit cuts.last() is some(last) and last.end == span.start {
      last.end = span.end
    } else {
      cuts.push(span)
    }
  }

  cuts
}
