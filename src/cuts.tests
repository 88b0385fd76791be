fn spans(pairs: [(Size, Size)]) -> List<Span> { pairs.map(((start, end)) => Span { start, end }) }

expect without("abcdef", []) == "abcdef"
expect without("abcdef", spans([(0, 1), (2, 4)])) == "bef"
expect without("abcdef", spans([(0, 3), (3, 6)])) == ""
expect joined(spans([(0, 1), (1, 3), (4, 5)])) == spans([(0, 3), (4, 5)])

test "exactly the bytes that are cut are removed" (marked: List<(u8, Bool)>) {
  var cuts = List<Span>()
  for at, (_, is_cut) in marked {
    if is_cut { cuts.push(Span { start: at, end: at + 1 }) }
  }

  text = marked.map(((byte, _)) => byte)
  expected = marked.filter(((_, is_cut)) => not is_cut).map(((byte, _)) => byte)
  expect without(text, cuts) == expected
  expect without(text, joined(cuts)) == expected
}

test can_leave {
  "abc", "ac"   => true
  "abc", ""     => true
  "", ""        => true
  "abab", "aab" => true
  "abc", "ca"   => false
  "abc", "aa"   => false
  "abc", "x"    => false
  "", "a"       => false
}

// The low bits of `bits`, as a text of two letters.
fn spelled(bits: Int, size: Size) -> List<u8> { List.filled_by(size, at => "ab"[(bits >> at) & 1]) }

test "a text can be left exactly if some choice of bytes to keep gives it" {
  text = spelled(each(0..32), 5)
  var left: List<List<u8>> = [[]]
  for byte in text { left = left + left.map(part => part + [byte]) }

  for size in 0..=6 {
    for bits in 0..(1 << size) {
      expect can_leave(text, spelled(bits, size)) == left.has(spelled(bits, size))
    }
  }
}
