import tasks

const ann: SessionId = "ann"
const bob: SessionId = "bob"
const now = Moment.epoch()

fn submitted(text: Str) -> State {
  var state = State {}
  state.submit(ann, 0, Frozen.of(copy text.bytes), now)
  state
}

fn confirmed(text: Str) -> State {
  var state = submitted(text)
  state.judge(ann, 1, :same, now)
  state
}

fn removing(start: Size, end: Size) -> Proposal {
  Proposal { cuts: Frozen.of([cuts.Span { start, end }]), position: search.start("") }
}

// Returns the open offer's number and text.
fn offered(state: State, id: SessionId) -> Text {
  :offer(number, _, text) = state.status(id) else return "nothing"
  "{number} {text.utf8_lossy()}"
}

test "the submitted text is offered first, and a session ends unless it's confirmed" {
  var state = submitted("abc")
  expect offered(state, ann) == "1 abc"
  state.judge(ann, 1, each(Verdict.different, Verdict.works), now)
  state.advance(ann, 2, none)
  expect state.status(ann) is :unconfirmed
}

test "only the same failure makes an offer the example" {
  var state = confirmed("abc")
  state.advance(ann, 2, removing(0, 1))
  expect offered(state, ann) == "2 bc"

  verdict = each(Verdict.all)
  state.judge(ann, 2, verdict, now)
  state.advance(ann, 3, none)
  expect state.status(ann) is :done(:complete, example)
    and example.utf8_lossy() == if verdict is :same { "bc" } else { "abc" }
}

test "a text that was judged can't be offered again, even by another cut" {
  var state = confirmed("aab")
  state.advance(ann, 2, removing(0, 1))
  state.judge(ann, 2, each(Verdict.different, Verdict.works), now)
  expect state.advance(ann, 3, removing(1, 2)) fails AlreadyJudged {}
  expect state.advance(ann, 3, Proposal {
    ..removing(0, 1),
    cuts: Frozen.of([]),
  }) fails AlreadyJudged {}
}

test "a verdict counts once, and only for the open offer" {
  var state = confirmed("abc")
  expect state.judge(ann, each(1, 2), :same, now) fails Rejection.stale
  state.advance(ann, 2, removing(0, 1))
  expect state.judge(ann, each(0, 1, 3), :same, now) fails Rejection.stale
  expect state.judge(bob, 2, :same, now) fails Rejection.unknown
  expect offered(state, ann) == "2 bc"
}

test "a search that finishes late doesn't replace an offer" {
  var state = confirmed("abc")
  state.advance(ann, 2, removing(0, 1))
  state.advance(ann, 2, removing(1, 2))
  expect offered(state, ann) == "2 bc"

  state.judge(ann, 2, :works, now)
  state.advance(ann, 2, none)
  expect state.status(ann) is :searching(3, _, _, _)
}

test "sessions with the same text don't share verdicts" {
  var state = confirmed("abc")
  state.submit(bob, 0, Frozen.of(copy "abc".bytes), now)
  expect offered(state, bob) == "1 abc"
  expect state.has_judged(ann, digest_of("abc")) and not state.has_judged(bob, digest_of("abc"))
}

test "forgetting a session leaves nothing of it, and all of the others" {
  var state = confirmed("abc")
  state.submit(bob, 0, Frozen.of(copy "xyz".bytes), now)
  state.judge(bob, 1, :same, now)
  state.forget(ann)
  expect state.sessions.all().keys() == [bob] and state.samples.all().keys() == [bob]
  expect state.verdicts.all().keys() == [(bob, digest_of("xyz"))]
}

fn filler(size: Size) -> Frozen<List<u8>> { Frozen.of(List.filled(size, u8('x'))) }

test "an address's texts have a quota, and shrinking one makes room" {
  var state = confirmed("x".repeat((1 << 20) + 1))
  state.submit(bob, 0, filler(254 << 20), now)
  one_byte = filler(1)
  expect state.submit("cy", 0, one_byte, now) fails Rejection.quota
  state.submit("di", 1, one_byte, now)

  state.advance(ann, 2, removing(0, 1))
  state.judge(ann, 2, :same, now)
  state.submit("cy", 0, one_byte, now)
}

test "an unconfirmed session counts as one session and 1 MiB" {
  var state = State {}
  state.submit(ann, 0, filler(2 << 20), now)
  state.judge(ann, 1, each(Verdict.different, Verdict.works), now)
  expect state.usage(0) == Usage { sessions: 1, total_size: 1 << 20 }
}

// Someone who shares Ann's address can submit texts of any size, and see which are refused.
test "the quota doesn't give away the size of a small text, or the verdicts on it" {
  var state = confirmed(each("", "abc", "x".repeat(1 << 20)))
  if state.best(ann).size > 0 and each(false, true) {
    state.advance(ann, 2, removing(0, 1))
    state.judge(ann, 2, :same, now)
  }

  expect state.submit(bob, 0, filler((255 << 20) + 1), now) fails Rejection.quota
  state.submit(bob, 0, filler(255 << 20), now)
}

test "after its last allowed verdict, a session ends with its best example, and says why" {
  var state = confirmed("abc")
  _ = state.sessions.update(ann, session => { session.verdict_count = max_verdicts - 1 })
  state.advance(ann, max_verdicts, removing(0, 1))
  state.judge(ann, max_verdicts, :same, now)
  state.advance(ann, max_verdicts + 1, removing(0, 1))
  expect state.status(ann) is :done(:cut_short, example) and example.utf8_lossy() == "bc"
}

test "a verdict saves a session that was about to expire" {
  var state = submitted("abc")
  late = now + 24h + 1s
  expect state.expired(now + 24h) == [] and state.expired(late) == [ann]
  state.judge(ann, 1, :same, late)
  state.expire(ann, late)
  expect state.best(ann).utf8_lossy() == "abc"
}

// ## Suggestions

fn frozen(text: Str) -> Frozen<List<u8>> { Frozen.of(copy text.bytes) }

fn completed(text: Str) -> State {
  var state = confirmed(text)
  state.advance(ann, 2, none)
  state
}

// Offer 2 is open, and is "ac".
fn suggesting() -> State {
  var state = completed("abc")
  state.suggest(ann, frozen("ac"))
  state
}

test "a suggestion is the next offer, and only the same failure makes it the example" {
  var state = suggesting()
  expect offered(state, ann) == "2 ac" and state.best(ann).utf8_lossy() == "abc"

  verdict = each(Verdict.all)
  state.judge(ann, 2, verdict, now)
  if verdict is :same {
    expect state.status(ann) == :searching(3, frozen("ac"), search.start("ac"), none)
  } else {
    expect state.status(ann) == :done(:complete, frozen("abc"))
  }
}

test "only a complete session takes a suggestion, however unsuitable it is" {
  var state = confirmed("abc")
  set_session(
    edit state,
    1,
    each(
      Step.confirming,
      Step.unconfirmed,
      Step.searching(search.start("")),
      Step.offering(removing(0, 1)),
      Step.finished(:cut_short),
      Step.suggested(frozen("a")),
    ),
  )

  expect state.suggest(ann, frozen(each("ac", "abcd"))) fails Rejection.not_complete
  expect state.suggest(bob, frozen("ac")) fails Rejection.unknown
}

test "a suggestion has to be smaller, unjudged, and the example with bytes left out" {
  var state = suggesting()
  state.judge(ann, 2, each(Verdict.different, Verdict.works), now)
  expect state.suggest(ann, frozen(each("abc", "abcd", "ac", "ca", "x"))) fails Rejection.unsuitable
  expect state.status(ann) == :done(:complete, frozen("abc"))

  state.suggest(ann, frozen(""))
  expect offered(state, ann) == "3 "
}

test "a suggestion may take a session's last verdict, and then there can be no other" {
  var state = completed("abc")
  set_session(edit state, max_verdicts - 1, :finished(:complete))
  state.suggest(ann, frozen("ac"))
  state.judge(ann, max_verdicts, each(Verdict.all), now)
  state.advance(ann, max_verdicts + 1, none)
  expect state.status(ann) is :done(:complete, _)
  expect state.suggest(ann, frozen("a")) fails Rejection.unsuitable
}

test "a search that finishes late doesn't replace a suggestion, or reopen the session after it" {
  var state = suggesting()
  state.advance(ann, 2, each(none, some(removing(0, 1))))
  expect offered(state, ann) == "2 ac"

  state.judge(ann, 2, :works, now)
  state.advance(ann, each(2, 3), removing(0, 1))
  expect state.status(ann) is :done(:complete, _)
}

// ## The rules of every change

// Returns the rule that this edit breaks.
fn broken_rule(before: State, make_edit: fn(edit State)) -> Text? {
  var after = copy before, tx = saved_state.fake_tx("", now)
  make_edit(edit after)
  saved_state.run_rules(before, after, edit tx)
  tx.broken_rule.map(rule => copy Str(rule.text()))
}

// Returns whether the rules allow this edit of a session whose text has been confirmed.
fn is_allowed(make_edit: fn(edit State)) -> Bool {
  broken_rule(confirmed("abc"), make_edit) is none
}

test "a verdict can't be changed, or removed without its session" {
  expect is_allowed(state => state.forget(ann))
  expect not is_allowed(state => state.verdicts.put((ann, digest_of("abc")), :works))
  expect not is_allowed(state => state.verdicts.remove((ann, digest_of("abc"))))
}

// Offer 2 is open, and is "bc".
fn offering() -> State {
  var state = confirmed("abc")
  state.advance(ann, 2, removing(0, 1))
  state
}

fn set_session(edit state: State, verdict_count: Size, step: Step) {
  state.sessions.put(ann, Session { step, active_at: now, verdict_count })
}

const offer_rule = "an offer stays open until its number is used up"

test "an open offer can't be replaced, or withdrawn so that its number is free again" {
  other = Step.offering(removing(1, 2))
  step = each(other, Step.confirming, Step.searching(search.start("")), Step.finished(:complete))
  expect broken_rule(offering(), state => set_session(edit state, 1, step)) == offer_rule
  expect broken_rule(suggesting(), state => set_session(edit state, 1, step)) == offer_rule
  expect broken_rule(submitted("abc"), state => set_session(edit state, 0, other)) == offer_rule
}

test "the count of verdicts can't go back, skip a number, or rise with no offer open" {
  step = Step.offering(removing(0, 1))
  expect broken_rule(offering(), state => set_session(edit state, each(0, 3), step)) == offer_rule
  expect broken_rule(confirmed("abc"), state => set_session(edit state, each(0, 2), step))
    == offer_rule
}

test "the example can't change under an open offer" {
  sample = Sample { source: 0, text: Frozen.of(copy "ab".bytes) }
  expect broken_rule(offering(), state => state.samples.put(ann, sample))
    == "an example changes only with a verdict"
}

test "a session's format can't be changed" {
  expect broken_rule(offering(), state => {
    _ = state.sessions.update(ann, session => { session.format = each(Format.all) })
  }) == "a session keeps its format"
}

test "the rules allow an offer to be opened, judged and kept from expiring" {
  expect is_allowed(state => state.advance(ann, 2, removing(0, 1)))
  expect broken_rule(offering(), state => state.judge(ann, 2, each(Verdict.all), now)) is none
  expect broken_rule(offering(), state => {
    _ = state.sessions.update(ann, session => { session.active_at = now + 1s })
  }) is none
}

// ## What a request costs

// Fails the test unless `work` fits in far less memory than a copy of the largest text.
fn in_little_memory(state: State, work: fn(edit State)) {
  tasks.isolated(limits: tasks.Limits { memory: 1 << 20 }, () => {
    var draft = copy state
    work(edit draft)
  })
}

// It's refused inside a change, while every other reporter's verdict waits.
test "a stale verdict is refused without building the open offer" {
  var large = State {}
  large.submit(ann, 0, filler(16 << 20), now)
  in_little_memory(large, state => { expect state.judge(ann, 9, :same, now) fails Rejection.stale })
}

// Unwrapping a block takes a cut for each of its statements, and there can be millions.
test "a short request doesn't copy the open offer's cuts" {
  var large = confirmed("x".repeat(1 << 20))
  many = List.filled_by(1 << 18, i => cuts.Span { start: 2 * i, end: 2 * i + 1 })
  large.advance(ann, 2, Proposal { ..removing(0, 1), cuts: Frozen.of(many) })
  in_little_memory(large, state => {
    expect state.judge(ann, 9, :same, now) fails Rejection.stale
    state.advance(ann, 2, removing(0, 1))
    _ = state.best(ann)
    state.expire(ann, now)
  })
}

test "a short request doesn't copy the open suggestion" {
  var large = completed("x".repeat(4 << 20))
  large.suggest(ann, filler(2 << 20))
  in_little_memory(large, state => {
    expect state.judge(ann, 9, :same, now) fails Rejection.stale
    expect state.suggest(ann, frozen("x")) fails Rejection.not_complete
    state.advance(ann, 2, removing(0, 1))
    _ = state.best(ann)
    state.expire(ann, now)
  })
}

// A reporter pays for an offer by receiving it. Nothing else may cost as much, however short the
// line that asks for it.
test "a text is only built to open, send or judge an offer" {
  var large = State {}
  large.submit(ann, 0, filler(16 << 20), now)
  step = each(
    Step.confirming,
    Step.unconfirmed,
    Step.searching(search.start("")),
    Step.offering(removing(0, 1)),
    Step.finished(:complete),
  )
  set_session(edit large, 1, step)

  is_open = step is :confirming | :offering(_)
  (number, verdict) = (each(0..=3), each(Verdict.all))
  in_little_memory(large, state => {
    if not (is_open and number == 2) {
      expect state.judge(ann, number, verdict, now) fails Rejection.stale
    }

    if not (step is :searching(_) and number == 2) { state.advance(ann, number, removing(0, 1)) }
    if not is_open { _ = state.status(ann) }
    _ = state.best(ann) catch _ {}
    expect state.offer_size(ann) == if is_open { 16 << 20 } else { 0 }
    state.expire(ann, now)
    state.forget(ann)
  })
}
