fn parts(text: Str, depth: Size, find: fn([u8], Size) -> List<Span>) -> List<Str> {
  find(text.bytes, depth).map(span => text[span.start..span.end])
}

expect parts(`a(b[c]){}d`, 0, groups) == ["(b[c])", `{}`]
expect parts(`a(b[c]){}d`, 1, groups) == ["[c]"]
expect parts(`a(b[c]){}d`, 2, groups) == []
expect parts(`a(b[c]){}d`, 0, contents) == ["b[c]"]
expect parts(`{"a":1,"b":[2],"c":{}}`, 1, entries) == [`"b":[2],`, `"c":{}`]
expect parts("x\n  f(1); g(2)(3)", 0, entries) == ["  f(1);", " g(2)", "(3)"]

test "stray brackets are in no group, and don't hide the groups near them" {
  expect parts("((a) [b]", 0, groups) == ["(a)", "[b]"]
  expect parts("(a)) [b]", 0, groups) == ["(a)", "[b]"]
  expect parts("([(a))] (b)", 0, groups) == ["(a)", "(b)"]
  expect parts("(x(a)", 0, entries) == ["x(a)"]
}

// A plain model: a text's brackets are balanced if deleting adjacent pairs leaves none.
fn is_balanced(text: Str) -> Bool {
  var left = text.bytes.filter(byte => `()[]{}`.has(byte))
  loop {
    shorter = left.replace("()", "").replace("[]", "").replace(`{}`, "")
    if shorter == left { return left.is_empty() }
    left = shorter
  }
}

// A group is balanced, and no shorter text that it starts with is.
fn all_groups(text: Str) -> List<Span> {
  var found = List<Span>()
  for start in 0..text.size {
    if not `([{`.has(text[start]) { continue }
    for end in start + 1..=text.size {
      if is_balanced(text[start..end]) {
        found.push(Span { start, end })
        break
      }
    }
  }

  found
}

fn expect_model_agrees(text: Str) {
  all = all_groups(text)
  for depth in 0..3 {
    expected = all.filter(group => {
      all.count(outer => outer.start < group.start and group.end < outer.end) == depth
    })

    expect groups(text.bytes, depth) == expected
    expect parts(text, depth, entries).all(is_balanced)
    expect parts(text, depth, contents).all(is_balanced)

    found = entries(text.bytes, depth)
    for at in 1..found.size { expect found[at - 1].end <= found[at].start }
  }
}

test "every text of six bytes has the groups that the model finds" {
  alphabet = "()[]a,"
  for number in 0..alphabet.size.pow(6) {
    var text = ""
    for place in 0..6 {
      text.push(alphabet[number / alphabet.size.pow(place) % alphabet.size])
    }

    expect_model_agrees(text)
  }
}
