import sha256
import ./markup_model
import ./model { Piece }
import ./parsers {
  has_bad_number, has_bad_record, has_balanced_bug, has_no_size, is_python_with_bug, is_unlucky,
}
import ./source_model

// One proposal, and the example that it was made for. It isn't offered if its text has been judged.
data Try { stage: Str, example: Frozen<Text>, cuts: Frozen<List<Span>>, is_offered: Bool }

// A run's texts would take too much memory to keep, so each is built when it's needed.
fn Try.text(self) -> Text {
  cuts.without(@example.bytes, @cuts).into_text() else panic("a character was divided")
}

// The submitted text isn't among the tries, and doesn't count as an offer.
data Run { smallest: Text, tries: List<Try>, offer_count: Size }

// Returns the stage and the text of each offer.
fn Run.offers(self) -> List<(Str, Text)> {
  @tries.filter(it => it.is_offered).map(it => (it.stage, it.text()))
}

// Searches as a session does, for a reporter who judges by `shows_failure`. It stops when there's
// nothing left to try, or after `max_offers`.
fn shrink(
  original: Str,
  shows_failure: fn(Str) -> Bool,
  format: Format? = none,
  from: Position? = none,
  max_offers: Int = Int.max_value(),
) -> Run {
  var example = Frozen.of(copy original), position = from else start(original.bytes, format)
  var tries = List<Try>(), judged = Set<[u8; 32]>()
  while judged.size < max_offers and propose(example.bytes, position, format) is some(proposal) {
    position = proposal.position
    var next = Try { stage: position.stage(), example, cuts: proposal.cuts, is_offered: false }
    text = next.text()
    expect text.size < example.size
    next.is_offered = judged.add(sha256.sha256(text))
    if next.is_offered and shows_failure(text) { example = Frozen.of(text) }
    tries.push(next)
  }

  Run { smallest: example.value, tries, offer_count: judged.size }
}

// Returns the example. Fails unless the search is complete within this many offers, counting the
// submitted text's.
fn shrink_within(
  max_offers: Int,
  original: Str,
  shows_failure: fn(Str) -> Bool,
  format: Format? = none,
  from: Position? = none,
) -> Text {
  run = shrink(original, shows_failure, format, from, max_offers)
  expect run.offer_count < max_offers
  run.smallest
}

fn expect_every_unit_tried(text: Str) {
  offered = shrink(text, _ => false).offers().map(((_, offer)) => offer)
  for smaller in model.single_removals(text) { expect offered.has(smaller) }
}

// Nests are generated from these. Each has one pair of square brackets.
table Level  | before: Str | after: Str {
  bare       | "["         | "]"
  labeled    | "k: ["      | "],"
  in_object  | `{"a":[`    | "]}"
  with_calls | "f(x), ["   | "] g(y);"
  own_lines  | "[1,\r\n"   | "\n]"
}

type Count = Int where 1 <= it <= 16

type Place = Int where 0 <= it < 2000

// ## What a round tries

test "groups are tried first, then lines, then words" {
  run = shrink("f(x) y\nz", _ => false)
  expect run.offers()[..9] == [
    ("brackets", " y\nz"),
    ("brackets", "f y\nz"),
    ("brackets", "f() y\nz"),
    ("brackets", "x y\nz"),
    ("brackets", "fx y\nz"),
    ("lines", ""),
    ("lines", "f(x) y\n"),
    ("lines", "z"),
    ("words", "f(x) "),
  ]
  expect run.offers()[9..].all(((stage, _)) => stage == "words")
  expect run.smallest == "f(x) y\nz"
}

expect shrink("", _ => true).offers() == []
expect shrink("a (b)\nc", _ => true).smallest == ""
expect shrink("one\ntwo f(3, [BUG]) four\n", text => text.contains("BUG")).smallest == "BUG"

test "a later round removes a group that only a word kept in place" {
  run = shrink("(x) use BUG", text => {
    text.contains("BUG")
      and text.count("(") == text.count(")")
      and (text.contains("(x)") or not text.contains("use"))
  })

  expect run.smallest == "BUG"
}

test "a window of bracket groups is never wider than the limit" {
  text = "(a) ".repeat(max_scattered_units + 1)
  position = Position { ..start(text.bytes), pass: :contents }
  expect propose(text.bytes, position)?.cuts.size == max_scattered_units
}

test "no single unit can be removed from the result" (pieces: List<Piece>, seed: u8) {
  original = model.text_of(pieces.first_items(24))
  smallest = shrink(original, text => is_unlucky(text.bytes, seed)).smallest
  for smaller in model.single_removals(smallest) { expect not is_unlucky(smaller.bytes, seed) }
}

// A result is usually tiny, and lacks most kinds of unit. Here it's the whole text.
test "if nothing can be removed, every single unit has been tried" (pieces: [Piece; 24]) {
  expect_every_unit_tried(model.text_of(pieces))
}

test "no offer divides a character or a CR LF" (pieces: [Piece; 16], seed: u8) {
  for attempt in shrink(model.text_of(pieces), text => is_unlucky(text.bytes, seed)).tries {
    expect model.leaves_out_whole_characters(attempt.text().bytes, attempt.example)
  }
}

// ## Finding the bad part among many

test "one bad line in 10,000 is found in a few dozen offers" {
  lines = List.filled_by(10_000, i => "line {i}\n")
  run = shrink(lines.join(""), text => text.contains("line 4321\n"))
  expect run.smallest == "line 4321\n"
  expect run.offer_count <= 40
}

test "a failure that needs many equal lines is narrowed without going through each line" {
  run = shrink("\n".repeat(5_000), text => text.size >= 3_001)
  expect run.smallest.size == 3_001
  expect run.offer_count <= 40 and run.tries.count(it => not it.is_offered) <= 40
}

test "JSON that has to stay valid shrinks in few offers, with or without line breaks" {
  gap = each("", "\n  ")
  records = List.filled_by(500, i => {
    value = if i == 321 { "1e999" } else { "7" }
    "{gap}\"k{i}\":\{{gap}\"id\":{i},{gap}\"xs\":[1,{value},3]}"
  })

  run = shrink("\{{records.join(",")}}", has_bad_number)
  expect run.smallest.size <= 40
  expect run.offer_count <= 200
}

test "one bad record in 2,000 is found and unwrapped in few offers" {
  (bad, size, too_many) = each((0, 27, 272), (1234, 30, 272), (1999, 27, 198))
  records = List.filled_by(2000, i => {
    width = if i == bad { "1e999" } else { "7" }
    "\{\"id\":{i},\"tags\":[{i},{i + 1}],\"size\":\{\"width\":{width}}}"
  })

  run = shrink("[{records.join(",")}]", has_bad_number)
  expect run.smallest.size <= size and run.offer_count < too_many
}

test "a group with 2,000 groups in it doesn't cost an offer for each" (level: Level, bad: Place) {
  inner = List.filled_by(2000, i => {
    "{level.before}{if i == bad { "BUG" } else { "{i}" }}{level.after}"
  })

  // Each inner group could stand in for the outer one, if it weren't for the word beside it.
  run = shrink("(needed {inner.join(" ")})", text => {
    text.contains("needed") and has_balanced_bug(text)
  })

  expect run.smallest.size <= 10 and run.offer_count <= 150
}

// ## Turns on lines

// Returns the stage and the cuts of each of the first tries, when none is confirmed.
fn first_tries(count: Size, text: Str, from: Position) -> List<(Str, List<Span>)> {
  shrink(text, _ => false, from: from).tries[..count].map(it => (it.stage, it.cuts.value))
}

test "groups have the first turn, and then they and lines each go on from where they were" {
  text = List.filled_by(100, i => "({i})\n").join("")
  tries = first_tries(128, text, start(text.bytes))
  lines = first_tries(32, text, Position { ..start(text.bytes), pass: :lines })
  expect tries[48..64] + tries[112..] == lines
  expect (tries[..48] + tries[64..112]).all(((stage, _)) => stage == "brackets")
  expect tries[47].1 == brackets.groups(text.bytes, 0)[16..20]
  expect tries[64].1 == brackets.groups(text.bytes, 0)[12..16]
}

// Lines have had turns by then, and those mustn't stand in for the round's own pass.
test "taking turns leaves no unit untried" {
  expect_every_unit_tried(List.filled_by(each(8, 20, 40), i => "f({i}) [a]\n").join(""))
}

fn access_log(bad: Int) -> Text {
  List
    .filled_by(20_000, i => {
      size = if i == bad { "-" } else { "512" }
      "10.0.0.1 - - [09/Jan/2027:03:00:00 +0000] \"GET /{i} HTTP/1.1\" 200 {size}\n"
    })
    .join("")
}

fn each_format() -> Format? {
  each(none, some(Format.braces), some(:indented), some(:tags))
}

test "a log of 20,000 lines shrinks to its bad line" {
  set_time_limit(120s)
  example = shrink_within(1000, access_log(each(19_999, 0, 10_000)), has_no_size, each_format())
  expect example.lines().size == 1 and example.size < 30
}

test "JSON Lines shrink to their bad line" {
  set_time_limit(120s)
  text =
    List.filled_by(11_999, i => "\{\"id\":{i},\"n\":1}\n").join("") + "\{\"id\":0,\"n\":1e999}\n"
  example = shrink_within(1000, text, has_bad_record, each(none, some(Format.braces)))
  expect example.lines().size == 1 and example.size <= 16
}

test "JSON whose lines can't go by themselves still shrinks in few offers" {
  records = List.filled_by(2000, i => {
    "\{\n\"id\":{i},\n\"n\":{if i == 1234 { "1e999" } else { "1" }}\n}"
  })

  text = "[\n{records.join(",\n")}\n]"
  format = each(none, some(Format.braces))
  expect shrink_within(
    200,
    text,
    offer => has_bad_number(offer, allow_duplicates: true),
    format,
  ).size <= 10
}

// Whatever a line is made of, the reporter accepts no text in which one is damaged. So each try
// that isn't on whole lines is a verdict wasted.
test "when any line can go but one, they don't use up my verdicts, whatever is in them" (
  format: Format?,
  source: [source_model.Piece; 4],
  markup: [markup_model.Piece; 3],
  levels: [Level; 2],
  bad: Place,
) {
  before = source_model.text_of(source) + levels.map(level => level.before).join("")
  after = levels.reversed().map(level => level.after).join("") + markup_model.text_of(markup)
  lines = List.filled_by(2000, i => "{before}{i}{after}".replace("\n", " ") + "\n")
  whole_lines = Set.of(lines)
  alone = shrink(lines[bad], _ => false, format).offer_count
  example = shrink_within(alone + 150, lines.join(""), text => {
    text.contains(lines[bad])
      and text.ends_with("\n")
      and text[..text.size - 1].split('\n').all(line => whole_lines.has("{line}\n"))
  }, format)

  expect example == lines[bad]
}

// ## Nests

test "every unit is tried in a deep nest, and among equal neighbors" {
  expect_every_unit_tried(
    each("{"k: [f(".repeat(10)}x{"), y];".repeat(10)}", "a a a b\r\na a a b\r\n()()(a)(a)(b)==-")
  )
}

test "looking ahead in a nest skips no level" {
  depth = each(15, 16, 17, 32, 33, 34, 70)
  expect_every_unit_tried("{"(a".repeat(depth)}{"b)".repeat(depth)}")
}

// Returns the size of the example after this many offers, for a parser whose stack overflows on
// well-formed text that has `fatal_depth` levels of square brackets.
fn nest_size_after(offer_count: Int, original: Str, fatal_depth: Int) -> Size {
  run = shrink(
    original,
    text => text.count("[") >= fatal_depth and text.count("[") == text.count("]"),
    max_offers: offer_count,
  )

  run.smallest.size
}

test "a nest that overflows a parser's stack is cut down without an offer for each level" {
  text = "[".repeat(10_000) + "]".repeat(10_000)
  expect nest_size_after(50, text, fatal_depth: 1000) < 4000
}

type FatalDepth = Int where 300 <= it <= 1000

test "however deep a nest has to be, few offers bring it within twice that" (
  levels: [Level; 3],
  fatal_depth: FatalDepth,
) {
  before = levels.map(level => level.before).join("")
  after = levels.reversed().map(level => level.after).join("")
  text = before.repeat(2 * fatal_depth) + after.repeat(2 * fatal_depth)

  needed_size = (before.size + after.size) * fatal_depth.ceil_div(levels.size)
  expect nest_size_after(200, text, fatal_depth) <= 2 * needed_size
}

test "a nest of elements that has to be deep is cut down without an offer for each level" {
  run = shrink("<a>".repeat(2000) + "</a>".repeat(2000), text => {
    depth = text.count("<a>")
    depth >= 100 and text == "<a>".repeat(depth) + "</a>".repeat(depth)
  }, :tags)

  expect run.offers()[..50].any(((_, offer)) => offer == "<a>".repeat(129) + "</a>".repeat(129))
  expect run.smallest.count("<a>") == 100
}

expect shrink("((((BUG))))", has_balanced_bug).smallest == "BUG"

test "a bad number comes out of 200 levels of JSON" {
  run = shrink(`{"a":[`.repeat(100) + "1e999" + "]}".repeat(100), has_bad_number)
  expect run.smallest.size <= 10 and run.offer_count < 1000
}

test "any nest is taken from around a bad word, in a few offers for each level" (
  levels: [Level; 3],
  count: Count,
) {
  before = levels.map(level => level.before).join("").repeat(count)
  after = levels.reversed().map(level => level.after).join("").repeat(count)
  run = shrink("{before}call(BUG){after}", has_balanced_bug)
  expect run.smallest == "BUG" and run.offer_count <= 30 + 10 * before.count("[")
}

test "a bad word comes out of 100,000 levels" {
  set_time_limit(120s)
  (format, opener, closer) =
    each((none, "[", "]"), (some(Format.braces), "[", "]"), (some(:tags), "<a>", "</a>"))
  text = opener.repeat(100_000) + "BUG" + closer.repeat(100_000)
  expect shrink_within(1000, text, has_balanced_bug, format) == "BUG"
}

type Depth = Int where 0 <= it <= 300

// The word is under 600 levels or more. It may have others below it, and a deeper nest beside it.
test "wherever a bad word is in a nest, levels that it doesn't need don't cost an offer each" (
  format: Format?,
  levels: [Level; 2],
  depths: [Depth; 3],
  has_elements: Bool,
) {
  (opener, closer) = if format == :tags and has_elements { ("<a>", "</a>") } else { ("", "") }
  before = levels.map(level => level.before + opener).join("")
  after = levels.reversed().map(level => closer + level.after).join("")
  [above, below, beside] = depths
  bottom = "(BUG){before.repeat(below)}{after.repeat(below)}"
  fork =
    "{before.repeat(50)}{bottom}{after.repeat(50)}{before.repeat(beside)}{after.repeat(beside)}"
  text = "{before.repeat(250 + above)}{fork}{after.repeat(250 + above)}"
  expect shrink_within(600, text, has_balanced_bug, format) == "BUG"
}

// ## Long runs of letters and digits

// `shrink` panics if an offer isn't valid UTF-8.
test "Chinese that fails on one character is cut down to a few" {
  text = "汉字测试，没有空格。".repeat(500) + "𠮷" + "更多的文字。".repeat(500)
  run = shrink(text, offer => offer.contains("𠮷"))
  expect text.size == 24_004 and run.smallest.size <= 32 and run.offer_count < 100
}

test "a number that has too many digits keeps just enough of them" {
  run = shrink("7".repeat(1_000_000), text => text.size > 4300)
  expect run.smallest.size == 4301 and run.offer_count < 200
}

test "a run of 32 bytes is never divided, and one of 33 is" {
  name = "x".repeat(16) + "B" + "x".repeat(15)
  run = shrink(name, text => text.contains("B"))
  expect run.offers() == [("lines", "")] and run.smallest == name

  longer = shrink("{name}x", text => text.contains("B"))
  expect longer.smallest.size < 33 and longer.offers()[1..].all(((stage, _)) => stage == "words")
}

table Letter  | text: Str {
  ascii       | "x"
  two_bytes   | "é"
  digit       | "7"
  three_bytes | "汉"
  underscore  | "_"
  four_bytes  | "𠮷"
}

// Two runs of up to 128 bytes each, with whatever comes after them.
type Runs = [([(Letter, Count); 2], Piece); 2]

fn text_of_runs(runs: Runs) -> Text {
  runs
    .map(((letters, after)) => {
      letters.map(((letter, count)) => letter.text.repeat(count)).join("") + after.text
    })
    .join("")
}

test "if nothing can be removed, each character of a long run has been tried" (runs: Runs) {
  expect_every_unit_tried(text_of_runs(runs))
}

test "only long runs are divided, until no character can go from one" (runs: Runs, seed: u8) {
  run = shrink(text_of_runs(runs), text => is_unlucky(text.bytes, seed))
  for attempt in run.tries {
    expect model.keeps_short_runs_whole(attempt.text().bytes, attempt.example)
  }

  for smaller in model.single_removals(run.smallest) { expect not is_unlucky(smaller.bytes, seed) }
}

// ## The structure stage

// Returns the stage's offers when none is confirmed, after checking that they all come first, apart
// from the turns that lines have.
fn structure_offers(format: Format, text: Str) -> List<Text> {
  offers = shrink(text, _ => false, format).offers().filter(((stage, _)) => stage != "lines")
  count = offers.count(((stage, _)) => stage == "structure")
  expect offers[..count].all(((stage, _)) => stage == "structure")
  offers[..count].map(((_, offer)) => offer)
}

test "as braces, brackets and quotes in strings and comments mean nothing" {
  offers = structure_offers(:braces, "f(\")\", /* ] */ 1) // it's (\n")
  expect offers.has(
    each(
      "f() // it's (\n",
      "f(\"\", /* ] */ 1) // it's (\n",
      "f(\")\",  1) // it's (\n",
      "f(\")\", /* ] */ 1) \n",
    )
  )
  expect offers.all(offer => offer.count(`"`) % 2 == 0)
}

expect structure_offers(:braces, "a,\"b,]\" /*;\n*/: [1],c")[0] == "a,c"
expect structure_offers(:braces, "'a'f('(')x").has("'a''('")

test "groups that differ only in their strings each get to replace the one around them" {
  expect structure_offers(:braces, `[["a"],["b"]]`).has(each(`["a"]`, `["b"]`))
}

fn json_with_smiles() -> Text {
  records = List.filled_by(2000, i => {
    x = if i == 1234 { "1e999" } else { "{i}" }
    `{"id":N,"note":"thanks :) \"[\"","geo":{"x":X}}`.replace("N", "{i}").replace("X", x)
  })

  "[{records.join(",")}]"
}

test "as braces, JSON with brackets in its strings shrinks in few offers" {
  run = shrink(json_with_smiles(), text => has_bad_number(text, allow_duplicates: true), :braces)
  expect run.smallest.size <= 10 and run.offer_count < 300
}

test "with no format, the brackets in those strings count, and that JSON takes 8,693 offers" {
  set_time_limit(120s)
  run = shrink(json_with_smiles(), text => has_bad_number(text, allow_duplicates: true))
  expect 1 + run.offer_count == 8693
}

test "as indented, blocks are removed and unwrapped, and their further lines go with them" {
  offers = structure_offers(:indented, "if a:  # (\n  s = \"\"\"\n x\n\"\"\"\n  t = [1,\n2]\nz\n")
  expect offers.has(
    each(
      "z\n",
      "if a:  # (\n  t = [1,\n2]\nz\n",
      "if a:  # (\n  s = \"\"\"\n x\n\"\"\"\nz\n",
      "s = \"\"\"\n x\n\"\"\"\nt = [1,\n2]\nz\n",
    )
  )
}

test "blocks are tried from the outside in, and before groups, comments and strings" {
  expect structure_offers(:indented, "a #b\n ()'c'\n")
    == ["", "a #b\n", "()'c'\n", "a #b\n'c'\n", "a #b\n 'c'\n", "a \n ()'c'\n", "a #b\n ()''\n"]
}

test "as indented, Python that has to stay valid shrinks to its bad line" {
  classes = List.filled_by(500, i => {
    "class C{i}:\n  def f():\n    if a:\n      {if i == 321 { "BUG" } else { "x" }}\n    y\n"
  })

  run = shrink(classes.join(""), is_python_with_bug, :indented)
  expect run.smallest == "BUG" and run.offer_count < 200
}

test "as tags, elements are removed, emptied and unwrapped, and attributes are removed" {
  expect structure_offers(:tags, `<p k="a>b">a<br>b</i><!-- </p> --></p>`).has(
    each(
      `<p k="a>b"></p>`,
      `a<br>b</i><!-- </p> -->`,
      `<br>`,
      `<p k="a>b">a<br>b<!-- </p> --></p>`,
      `<p>a<br>b</i><!-- </p> --></p>`,
    )
  )
}

expect structure_offers(:tags, "f(x) [y]") == []

test "a text that's malformed, or in another format, still shrinks all the way" {
  run = shrink(`it's ("a BUG") <b`, text => text.contains("BUG"), each(Format.all))
  expect run.smallest == "BUG"
}

test "thousands of needless parts don't cost an offer each" {
  (format, part) = each(
    (Format.braces, "/* N */ a "),
    (:braces, "'N' + "),
    (:braces, "f(')', N);"),
    (:indented, "a # N\n"),
    (:indented, "# N\n"),
    (:indented, "if a:\n  b(\n)\n  N\n"),
    (:tags, "<a><b k='>'/> N </a>"),
    (:tags, "<br k='N'>"),
  )
  text =
    List.filled_by(3000, i => part.replace("N", if i == 1234 { "BUG" } else { "{i}" })).join("")
  run = shrink(text, offer => offer.contains("BUG"), format)
  expect run.smallest == "BUG" and run.offer_count <= 100
}

test "a later round empties a string that only a word kept full" {
  run = shrink("'a b' use", text => text is "'a b' " | "'a b'" | "''", :braces)
  expect run.smallest == "''" and run.offers().has(("structure", "''"))
}

// A generated text, and the format to read it in.
type Sample =
  | braces([source_model.Piece; 20])
  | indented([source_model.Piece; 20])
  | tags([markup_model.Piece; 16])

fn Sample.read(self) -> (Format, Text) {
  match self {
    :braces(pieces) => (:braces, source_model.text_of(pieces))
    :indented(pieces) => (:indented, source_model.text_of(pieces))
    :tags(pieces) => (:tags, markup_model.text_of(pieces))
  }
}

fn model_tries(format: Format, text: Str) -> List<Text> {
  if format is :tags { return markup_model.tries(text) }
  source_model.tries(text, is_indented: format is :indented)
}

fn model_ends(format: Format, text: [u8]) -> List<List<Size>> {
  if format is :tags { return markup_model.ends(text) }
  source_model.ends(text, is_indented: format is :indented)
}

test "if nothing can be removed, the stage has made each of its tries" (sample: Sample) {
  (format, text) = sample.read()
  offers = structure_offers(format, text)
  for smaller in model_tries(format, text) { expect offers.has(smaller) }
}

test "a complete example is one by the rules of its format, and by those of none" (
  sample: Sample,
  seed: u8,
) {
  (format, original) = sample.read()
  smallest = shrink(original, text => is_unlucky(text.bytes, seed), format).smallest
  for smaller in model_tries(format, smallest) + model.single_removals(smallest) {
    expect not is_unlucky(smaller.bytes, seed)
  }
}

test "the stage never removes one end of something and leaves the other" (
  sample: Sample,
  seed: u8,
) {
  (format, original) = sample.read()
  for attempt in shrink(original, text => is_unlucky(text.bytes, seed), format).tries {
    if attempt.stage == "structure" {
      for places in model_ends(format, attempt.example.bytes) {
        removed = places.count(at => attempt.cuts.any(cut => cut.start <= at < cut.end))
        expect removed == 0 or removed == places.size
      }
    }

    expect model.leaves_out_whole_characters(attempt.text().bytes, attempt.example)
  }
}

// ## Outdated rounds
//
// These positions are of edition 0, whose rounds may lack passes.

test "an outdated round isn't the last, so it doesn't end with brackets that can go" {
  pass = each(Pass.items, :groups, :contents, :look_ahead, :lines, :words, :tokens)
  saved = Position { size_before_round: 7, pass, depth: if pass is :look_ahead { 32 } else { 0 } }
  expect shrink("((BUG))", has_balanced_bug, from: saved).smallest == "BUG"
}

test "an outdated round that's deep in a nest doesn't go on a level at a time" {
  (pass, depth) = each((Pass.contents, 1500), (:look_ahead, 64), (:inner_groups, 0))
  text = "[".repeat(2000) + "BUG" + "]".repeat(2000)
  saved = Position { size_before_round: text.size, pass, depth }
  expect shrink_within(1000, text, has_balanced_bug, from: saved) == "BUG"
}
