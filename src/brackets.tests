import ./model

fn parts(text: Str, depth: Size, find: fn([u8], Size) -> List<Span>) -> List<Str> {
  find(text.bytes, depth).map(span => text[span.start..span.end])
}

expect parts(`a(b[c]){}d`, 0, groups) == ["(b[c])", `{}`]
expect parts(`a(b[c]){}d`, 1, groups) == ["[c]"]
expect parts(`a(b[c]){}d`, 2, groups) == []
expect parts(`a(b[c]){}d`, 0, contents) == ["b[c]"]
expect parts(`{"a":1,"b":[2],"c":{}}`, 1, entries) == [`"b":[2],`, `"c":{}`]
expect parts("x\n  f(1); g(2)(3)", 0, entries) == ["  f(1);", " g(2)", "(3)"]

// Returns the text that's left by each way to unwrap something.
fn unwrapped(text: Str, find: fn([u8]) -> List<Span>) -> List<Text> {
  find(text.bytes).chunks(2).map(pair => cuts.without(text.bytes, pair).utf8_lossy())
}

expect unwrapped("(a[b(c)]) ()", pairs) == ["a[b(c)] ()", "(ab(c)) ()", "(a[bc]) ()"]
expect unwrapped("+é_1(a)b [c] f()", named_pairs) == ["+a [c] f()"]

fn replaced(text: Str) -> List<Text> {
  unwrapped(text, bytes => around_inner_groups(bytes, all_groups(bytes)))
}

expect replaced("x(a[b(c)],[d])") == ["x[d]", "x[b(c)]", "x(a(c),[d])"]
expect replaced("([] [],[][a]) ([])") == ["([] [],[][a]) []", "[a] ([])", "[] ([])"]

fn lifted(text: Str, depth: Size) -> List<Text> {
  unwrapped(text, bytes => lifts(groups(bytes, depth), all_groups(bytes)))
}

test lifted {
  "(1(2(3(4(5(6))))))", 0      => ["(2(3(4(5(6)))))", "(3(4(5(6))))", "(5(6))"]
  "([] [(a) (b [c]) ()] x)", 1 => ["([] (b [c]) x)", "([] [c] x)"]
  "(a b c d) ([])", 0          => []
  "()", 1                      => []
}

test "stray brackets are in no group, and don't hide the groups near them" {
  expect parts("((a) [b]", 0, groups) == ["(a)", "[b]"]
  expect parts("(a)) [b]", 0, groups) == ["(a)", "[b]"]
  expect parts("([(a))] (b)", 0, groups) == ["(a)", "(b)"]
  expect parts("(x(a)", 0, entries) == ["x(a)"]
}

fn expect_model_agrees(text: Str) {
  all = model.all_groups(text.bytes).map(((start, end)) => Span { start, end })
  for depth in 0..3 {
    expected = all.filter(group => {
      all.count(outer => outer.start < group.start and group.end < outer.end) == depth
    })

    expect groups(text.bytes, depth) == expected
    expect parts(text, depth, entries).all(part => model.is_balanced(part.bytes))
    expect parts(text, depth, contents).all(part => model.is_balanced(part.bytes))

    found = entries(text.bytes, depth)
    for at in 1..found.size { expect found[at - 1].end <= found[at].start }
  }
}

test "every text of six bytes has the groups that the model finds" {
  alphabet = "()[]a,"
  for number in 0..alphabet.size.pow(6) {
    var text = ""
    for place in 0..6 {
      text.push(alphabet[number / alphabet.size.pow(place) % alphabet.size])
    }

    expect_model_agrees(text)
  }
}
