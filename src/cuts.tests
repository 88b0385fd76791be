fn spans(pairs: [(Size, Size)]) -> List<Span> { pairs.map(((start, end)) => Span { start, end }) }

expect without("abcdef", []) == "abcdef"
expect without("abcdef", spans([(0, 1), (2, 4)])) == "bef"
expect without("abcdef", spans([(0, 3), (3, 6)])) == ""
expect joined(spans([(0, 1), (1, 3), (4, 5)])) == spans([(0, 3), (4, 5)])

test "exactly the bytes that are cut are removed" (marked: List<(u8, Bool)>) {
  var cuts = List<Span>()
  for at, (_, is_cut) in marked {
    if is_cut { cuts.push(Span { start: at, end: at + 1 }) }
  }

  text = marked.map(((byte, _)) => byte)
  expected = marked.filter(((_, is_cut)) => not is_cut).map(((byte, _)) => byte)
  expect without(text, cuts) == expected
  expect without(text, joined(cuts)) == expected
}
