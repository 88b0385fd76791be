// Removing parts of a text. This is the only way in which a candidate is made.

// The bytes of a text from `start` up to, but not including, `end`.
pub data Span { start: Size, end: Size } where start < end

// Whether `part` is `whole` with some bytes left out, and the rest in their order.
pub spec fn is_subsequence(part: [u8], whole: [u8]) -> Bool {
  if part.size == 0 { return true }
  if whole.size == 0 { return false }
  rest = whole[..whole.size - 1]
  is_subsequence(part, rest)
    or (part[part.size - 1] == whole[whole.size - 1]
      and is_subsequence(part[..part.size - 1], rest))
}

// Returns the text without the cuts, which have to be in order, apart and inside it.
pub fn without(text: [u8], cuts: [Span]) -> List<u8> {
  claim is_subsequence(result, text)
  claim if cuts.is_empty() { result == text } else { result.size < text.size }

  var kept = List<u8>(), from = 0
  for cut in cuts {
    invariant 0 <= from and is_subsequence(kept, text[..min(from, text.size)])

    proof keeping_more(kept, text, from, cut.start)
    kept.extend(text[from..cut.start])
    proof leaving_out_more(kept, text, cut.start, min(cut.end, text.size))
    from = cut.end
  }

  proof keeping_more(kept, text, from, text.size)
  kept.extend(text[from..])
  kept
}

proof fn keeping_more(kept: [u8], text: [u8], from: Int, to: Int) {
  claim if 0 <= from <= to <= text.size and is_subsequence(kept, text[..from]) {
    is_subsequence(kept + text[from..to], text[..to])
  }

  decreases to - from

  if from < to { keeping_more(kept, text, from, to - 1) }
}

proof fn leaving_out_more(kept: [u8], text: [u8], from: Int, to: Int) {
  claim if 0 <= from <= to <= text.size and is_subsequence(kept, text[..from]) {
    is_subsequence(kept, text[..to])
  }

  decreases to - from

  if from < to { leaving_out_more(kept, text, from, to - 1) }
}

// Joins the spans that touch, so that a run of lines or words is one cut.
pub fn joined(spans: [Span]) -> List<Span> {
  var cuts = List<Span>()
  for span in spans {
    if edit cuts.last() is some(last) and last.end == span.start {
      last.end = span.end
    } else {
      cuts.push(span)
    }
  }

  cuts
}
