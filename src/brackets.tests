import ./model
import ./spans { parts }

fn groups_in(text: Str, depth: Size) -> List<Str> { parts(text, groups(text.bytes, depth)) }
fn contents_in(text: Str, depth: Size) -> List<Str> { parts(text, contents(text.bytes, depth)) }
fn entries_in(text: Str, depth: Size) -> List<Str> { parts(text, entries(text.bytes, depth)) }

expect groups_in(`a(b[c]){}d`, 0) == ["(b[c])", `{}`]
expect groups_in(`a(b[c]){}d`, 1) == ["[c]"]
expect groups_in(`a(b[c]){}d`, 2) == []
expect contents_in(`a(b[c]){}d`, 0) == ["b[c]"]
expect entries_in(`{"a":1,"b":[2],"c":{}}`, 1) == [`"b":[2],`, `"c":{}`]
expect entries_in("x\n  f(1); g(2)(3)", 0) == ["  f(1);", " g(2)", "(3)"]

// Returns the text that's left by each way to unwrap something.
fn unwrapped(text: Str, find: fn([u8]) -> List<Span>) -> List<Text> {
  find(text.bytes).chunks(2).map(pair => cuts.without(text.bytes, pair).utf8_lossy())
}

expect unwrapped("(a[b(c)]) ()", pairs) == ["a[b(c)] ()", "(ab(c)) ()", "(a[bc]) ()"]
expect unwrapped("+é_1(a)b [c] f()", named_pairs) == ["+a [c] f()"]

fn replaced(text: Str) -> List<Text> {
  unwrapped(text, bytes => around_inner_groups(bytes, all_groups(bytes)))
}

expect replaced("x(a[b(c)],[d])") == ["x[d]", "x[b(c)]", "x(a(c),[d])"]
expect replaced("([] [],[][a]) ([])") == ["([] [],[][a]) []", "[a] ([])", "[] ([])"]

fn lifted(text: Str, depth: Size) -> List<Text> {
  unwrapped(text, bytes => lifts(groups(bytes, depth), all_groups(bytes)))
}

test lifted {
  "(1(2(3(4(5(6))))))", 0      => ["(2(3(4(5(6)))))", "(3(4(5(6))))", "(5(6))"]
  "([] [(a) (b [c]) ()] x)", 1 => ["([] (b [c]) x)", "([] [c] x)"]
  "(a b c d) ([])", 0          => []
  "()", 1                      => []
}

test "stray brackets are in no group, and don't hide the groups near them" {
  expect groups_in("((a) [b]", 0) == ["(a)", "[b]"]
  expect groups_in("(a)) [b]", 0) == ["(a)", "[b]"]
  expect groups_in("([(a))] (b)", 0) == ["(a)", "(b)"]
  expect entries_in("(x(a)", 0) == ["x(a)"]
}

fn expect_model_agrees(text: Str) {
  all = model.all_groups(text.bytes).map(((start, end)) => Span { start, end })
  for depth in 0..3 {
    expected = all.filter(group => {
      all.count(outer => outer.start < group.start and group.end < outer.end) == depth
    })

    expect groups(text.bytes, depth) == expected
    expect entries_in(text, depth).all(part => model.is_balanced(part.bytes))
    expect contents_in(text, depth).all(part => model.is_balanced(part.bytes))

    found = entries(text.bytes, depth)
    for at in 1..found.size { expect found[at - 1].end <= found[at].start }
  }
}

test "every text of six bytes has the groups that the model finds" {
  alphabet = "()[]a,"
  for number in 0..alphabet.size.pow(6) {
    var text = ""
    for place in 0..6 {
      text.push(alphabet[number / alphabet.size.pow(place) % alphabet.size])
    }

    expect_model_agrees(text)
  }
}
