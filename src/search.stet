// Chooses what to try removing next. It only proposes cuts, and knows nothing of verdicts: after a
// cut is accepted, it's simply given the shorter text.
//
// A *round* makes the passes in `next_pass`'s order. A *pass* divides the text into units, and
// sweeps a window over them: first over all of them, then over half as many at a time, and so on
// down to one. Rounds are repeated until one removes nothing.
//
// A pass that *unwraps* removes what's on both sides of something, and so has two units for each
// try. Its tries overlap, so its window only ever covers one. An accepted one may renumber the
// rest, and whatever is missed that way is tried in the next round. A block takes any number of
// cuts to unwrap, so there the unit is the block itself.
//
// With a format, a round begins with the *structure* stage. That makes the passes on groups as the
// format reads them, along with some passes of its own. One that the format lacks has no units.
//
// The stages before `lines` can take several offers for each line, so they take *turns* with a
// pass on lines that keeps its own place. A round still makes its whole pass on lines after them.
import server/store
import ./blocks
import ./brackets
import ./cuts { Span }
import ./formats { Format }
import ./literals
import ./prose
import ./tags

// Groups and a format's parts seldom touch, so each is a cut of its own. An offer's cuts are saved,
// so one try removes no more than this many.
const max_scattered_units = 1 << 16

// After 16 levels, the search looks ahead: it tries emptying the groups at depth 32, then 64, and
// so on, before it goes on from the level that it left. A failure that needs a deep nest would
// otherwise take an offer and a scan of the whole text for each level, before anything was removed.
const look_ahead_from = 15
const first_look_ahead_depth = 32

// After each run of this many levels, it tries lifting a deep group into the place of one that it
// has reached. What's at the bottom of a nest would otherwise take offers for each level too.
const levels_between_lifts = 16

// Raise this when a round gains a pass.
const edition = 1

// The tries in one turn. A text whose lines can't go only takes a third more of them for this.
const group_turn_size = 48
const line_turn_size = 16

// What a pass's units are made from.
type Subject =
  | groups        // Bracket groups, or in `tags`, elements.
  | format_parts  // What only a format can find, so the other stages have none.
  | lines
  | words

// How a window goes over a pass's units.
table Sweep      | max_width: Size     | unwraps: Bool {
  remove_any     | Size.max_items()    | false
  remove_limited | max_scattered_units | false
  unwrap_sides   | 2                   | true
  unwrap_block   | 1                   | true
}

// These are in the order in which a stage first comes to them. They're saved by name.
pub table Pass | subject: Subject | sweep: Sweep {
  blocks       | :format_parts    | :remove_limited
  outer_blocks | :format_parts    | :unwrap_block

  // These are made level by level, from the outside in. An item is a group with its label and its
  // separator, or an element, which has neither.
  items        | :groups          | :remove_limited
  groups       | :groups          | :remove_limited
  contents     | :groups          | :remove_limited
  look_ahead   | :groups          | :remove_limited
  lifts        | :groups          | :unwrap_sides

  // These come afterwards, so that they spend no offers on groups that can simply be removed. They
  // go from the inside out, so that one sweep can raise a value through any number of levels.
  inner_groups | :groups          | :unwrap_sides
  named_pairs  | :groups          | :unwrap_sides
  pairs        | :groups          | :unwrap_sides

  comments     | :format_parts    | :remove_limited
  strings      | :format_parts    | :remove_limited
  attributes   | :format_parts    | :remove_limited

  lines        | :lines           | :remove_any
  words        | :words           | :remove_any
  tokens       | :words           | :remove_any
  characters   | :words           | :remove_any
}

Pass is store.Row { items as "entries" }

type Width = Int where it >= 1

// Covers `width` units before the one at `end`. A sweep goes from the last unit to the first, so
// that a removal doesn't renumber the units that are still to be tried.
pub data Window { width: Width, end: Size }

pub data Position {
  size_before_round: Size,
  pass: Pass = :items,
  depth: Size = 0,
  window: Window? = none,  // none until the pass has begun

  // Of the build that began this round. An earlier one's may lack passes, so it can't be the last.
  edition: Size = 0,

  is_in_structure: Bool = false,

  // The tries that each side has had since the groups' latest turn began.
  group_tries: Size = 0,
  line_tries: Size = 0,

  // Where the turns on lines have got to.
  line_window: Window? = none,
}

Position is store.Row { removed = ["has_unwrapped"] }

fn Pass.is_before_lines(self) -> Bool { @subject is :groups | :format_parts }

// What the reporter is told of the try that led here.
pub fn Position.stage(self) -> Str {
  subject = if @is_in_line_turn() { Subject.lines } else { @pass.subject }
  match subject {
    :groups => if @is_in_structure { "structure" } else { "brackets" }
    :format_parts => "structure"
    :lines => "lines"
    :words => "words"
  }
}

// `position` is where the search goes on from, whatever the verdict is. There can be millions of
// cuts, and they're frozen so that reading a session doesn't copy them.
pub data Proposal { cuts: Frozen<List<Span>>, position: Position }

pub fn start(text: [u8], format: Format? = none) -> Position {
  plain = Position { size_before_round: text.size, edition }
  if format is none { plain } else { Position { ..plain, pass: :blocks, is_in_structure: true } }
}

// Returns none when there's nothing left to try. A proposal may give the same text as an earlier
// one, and the caller has to skip those.
pub fn propose(text: [u8], from: Position, format: Format? = none) -> Proposal? {
  claim if result is some(proposal) { cuts.keeps_characters_whole(text, proposal.cuts) }

  // In the structure stage, a try on groups takes all of a string or comment, or none of it.
  claim if result is some(proposal)
      and proposal.position.stage() == "structure"
      and proposal.position.pass.subject is :groups
      and format is some(language)
      and language is not :tags {
    every literal in literals.all_literals(text, language) {
      cuts.keeps_whole(literal.span, proposal.cuts)
    }
  }

  var position = if from.needs_restart() { start(text, format) } else { from }
  found = try_in_line_turn(text, edit position) else try try_in_round(text, format, edit position)
  Proposal { cuts: Frozen.of(found), position }
}

// An earlier build may have gone thousands of levels down a nest, past where it's lifted.
fn Position.needs_restart(self) -> Bool { @is_outdated() and @pass.is_before_lines() }

fn Position.is_outdated(self) -> Bool { @edition < edition }

// ## Taking turns

// Whether the latest try was made in a turn on lines, and not by the round's own pass.
fn Position.is_in_line_turn(self) -> Bool { @line_tries > 0 }

// Returns the cuts of the next try on lines, or none if it's the groups' turn. That comes early if
// the lines have all been tried, and their next turn then begins their pass again.
fn try_in_line_turn(text: [u8], edit position: Position) -> List<Span>? {
  claim if result is some(found) {
    cuts.keeps_characters_whole(text, found) and position.is_in_line_turn()
  }

  if position.group_tries < group_turn_size { return none }
  if position.line_tries < line_turn_size {
    if next_try(text, :lines, prose.lines(text), position.line_window) is some((found, rest)) {
      position.line_window = rest
      position.line_tries += 1
      return found
    }

    position.line_window = none
  }

  position.group_tries = 0
  position.line_tries = 0
  none
}

// ## Going through a round

// Returns the cuts of the next try, in this pass or else in the first later one that has any.
fn try_in_round(text: [u8], format: Format?, edit position: Position) -> List<Span>? {
  claim if result is some(found) { cuts.keeps_characters_whole(text, found) }
  claim if result is some(found)
      and position.is_in_structure
      and position.pass.subject is :groups
      and format is some(language)
      and language is not :tags {
    every literal in literals.all_literals(text, language) { cuts.keeps_whole(literal.span, found) }
  }

  loop {
    reading = if position.is_in_structure { format } else { none }
    units = match reading {
      none => plain_units(text, position.pass, position.depth)
      some(:tags) => markup_units(text, position.pass, position.depth)
      some(language) => source_units(text, language, position.pass, position.depth)
    }

    if next_try(text, position.pass, units, position.window) is some((found, rest)) {
      position.window = rest
      if position.pass.is_before_lines() { position.group_tries += 1 }
      return found
    }

    position = try next_pass(text, format, position, has_units: not units.is_empty())
  }
}

fn next_pass(text: [u8], format: Format?, done: Position, has_units: Bool) -> Position? {
  match done.pass {
    :blocks if has_units => done.begin(:blocks, done.depth + 1)
    :blocks => done.begin(:outer_blocks)
    :outer_blocks => done.begin(:items)

    // Each level of groups, until there's none that deep.
    :items if has_units => done.begin(:groups, done.depth)
    :items => done.begin(:inner_groups)
    :groups => done.begin(:contents, done.depth)
    :contents if done.depth == look_ahead_from => done.begin(:look_ahead, first_look_ahead_depth)
    :contents => done.leave_level(done.depth)
    :look_ahead if has_units => done.begin(:look_ahead, 2 * done.depth)
    :look_ahead => done.leave_level(look_ahead_from)
    :lifts => done.begin(:items, done.depth + 1)

    :inner_groups => done.begin(:named_pairs)
    :named_pairs => done.begin(:pairs)
    :pairs => done.begin(if done.is_in_structure { :comments } else { :lines })

    // The structure stage ends with these, and then the groups are read again with no format.
    :comments => done.begin(:strings)
    :strings => done.begin(:attributes)
    :attributes => Position { ..done.begin(:items), is_in_structure: false }

    :lines => done.begin(:words)
    :words => done.begin(:tokens)
    :tokens => done.begin(:characters)
    :characters if text.size < done.size_before_round or done.is_outdated() => start(text, format)
    :characters => none
  }
}

// Goes on to the next level, after lifting into this one if that's due.
fn Position.leave_level(self, depth: Size) -> Position {
  if (depth + 1) % levels_between_lifts == 0 {
    @begin(:lifts, depth)
  } else {
    @begin(:items, depth + 1)
  }
}

fn Position.begin(self, pass: Pass, depth: Size = 0) -> Position {
  Position { ..self, pass, depth, window: none }
}

// ## Finding a pass's units

fn plain_units(text: [u8], pass: Pass, depth: Size) -> List<Span> {
  claim cuts.keeps_characters_whole(text, result)

  match pass {
    :items | :groups | :contents | :look_ahead | :lifts | :inner_groups | :named_pairs | :pairs =>
      bracket_units(text, none, pass, depth)
    :lines => prose.lines(text)
    :words => prose.words(text)
    :tokens => prose.tokens(text)
    :characters => prose.long_run_characters(text)
    :blocks | :outer_blocks | :comments | :strings | :attributes => []
  }
}

fn source_units(text: [u8], format: Format, pass: Pass, depth: Size) -> List<Span> {
  claim cuts.keeps_characters_whole(text, result)
  claim if pass.subject is :groups {
    every literal in literals.all_literals(text, format) { cuts.keeps_whole(literal.span, result) }
  }

  match pass {
    :blocks => if format is :indented { blocks.blocks(text, depth) } else { [] }
    :outer_blocks => if format is :indented { blocks.outer_blocks(text) } else { [] }
    :items | :groups | :contents | :look_ahead | :lifts | :inner_groups | :named_pairs | :pairs =>
      bracket_units(text, format, pass, depth)
    :comments => literals.comments(text, format)
    :strings => literals.string_contents(text, format)
    :attributes | :lines | :words | :tokens | :characters => []
  }
}

fn bracket_units(text: [u8], format: Format?, pass: Pass, depth: Size) -> List<Span> {
  claim cuts.keeps_characters_whole(text, result)
  claim if format is some(language) {
    every literal in literals.all_literals(text, language) {
      cuts.keeps_whole(literal.span, result)
    }
  }

  match pass {
    :items => in_code(text, format, code => brackets.entries(code, depth))
    :groups => in_code(text, format, code => brackets.groups(code, depth))
    :contents | :look_ahead => in_code(text, format, code => brackets.contents(code, depth))
    :lifts => {
      (tops, nested) =
        in_code(text, format, code => (brackets.groups(code, depth), brackets.all_groups(code)))
      brackets.lifts(tops, nested)
    }
    :inner_groups => brackets.around_inner_groups(text, in_code(text, format, brackets.all_groups))
    :named_pairs => in_code(text, format, brackets.named_pairs)
    :pairs => in_code(text, format, brackets.pairs)
    :blocks | :outer_blocks | :comments | :strings | :attributes => []
    :lines | :words | :tokens | :characters => []
  }
}

// Has `find` read the text, or with a format, its outline. An outline is as large as the text, so
// it's freed here, before what was found is used to build more.
inline fn in_code<R: Owned>(text: [u8], format: Format?, find: fn([u8]) -> R) -> R {
  if format is some(language) { find(literals.outline(text, language)) } else { find(text) }
}

// An element takes the place of a group.
fn markup_units(text: [u8], pass: Pass, depth: Size) -> List<Span> {
  claim cuts.keeps_characters_whole(text, result)

  match pass {
    :items => tags.elements(text, depth)
    :contents | :look_ahead => tags.contents(text, depth)
    :inner_groups => brackets.around_inner_groups(text, tags.all_elements(text))
    :lifts => brackets.lifts(tags.elements(text, depth), tags.all_elements(text))
    :pairs => tags.pairs(text)
    :attributes => tags.attributes(text)
    :blocks | :outer_blocks | :groups | :named_pairs | :comments | :strings => []
    :lines | :words | :tokens | :characters => []
  }
}

// ## Sweeping

// Returns the cuts of a pass's next try, and the window that it goes on from.
fn next_try(text: [u8], pass: Pass, units: [Span], from: Window?) -> (List<Span>, Window)? {
  var next = if from is some(saved) {
    settled(pass.sweep, saved, units.size)
  } else {
    first_window(pass.sweep, units.size)
  }

  while next is some(window) {
    first = max(window.end - window.width, 0)
    rest = Window { ..window, end: first }
    if pass.sweep.unwraps or not repeats_previous(text, units, first, window.end) {
      return (cuts_for(text, pass, units[first..window.end]), rest)
    }

    next = settled(pass.sweep, rest, units.size)
  }

  none
}

fn cuts_for(text: [u8], pass: Pass, units: [Span]) -> List<Span> {
  claim if cuts.keeps_characters_whole(text, units) { cuts.keeps_characters_whole(text, result) }

  if pass is :outer_blocks { blocks.around_body(text, units[0]) } else { cuts.joined(units) }
}

fn first_window(sweep: Sweep, unit_count: Size) -> Window? {
  if unit_count == 0 { return none }
  Window { width: min(unit_count, sweep.max_width), end: unit_count }
}

// Fits a window to the units that are left, and starts a narrower sweep if its own is over. Returns
// none after the pass's narrowest sweep.
fn settled(sweep: Sweep, window: Window, unit_count: Size) -> Window? {
  end = min(window.end, unit_count)
  if end > 0 { return Window { ..window, end } }
  if sweep.unwraps { return none }

  // With powers of two, units that come in pairs, such as keys and values, stay together.
  wider = min(window.width, unit_count)
  if wider <= 1 { return none }
  var width = 1
  while 2 * width < wider { width *= 2 }

  Window { width, end: unit_count }
}

// Whether removing the units in `first..end` leaves the same text as removing the next as many,
// which the sweep has just tried. Otherwise, a million equal lines would have to be skipped as a
// million copies of one candidate, each of them built and hashed.
fn repeats_previous(text: [u8], units: [Span], first: Size, end: Size) -> Bool {
  previous_end = end + (end - first)
  if previous_end > units.size { return false }
  [both] = cuts.joined(units[first..previous_end]) else return false
  middle = units[end].start
  text[both.start..middle] == text[middle..both.end]
}
