// Proves that what a session is told depends on that session alone. Nothing calls this code.
//
// Each proof takes two states that agree on one session, and may differ in anything else: which
// other sessions there are, and their tokens, texts and verdicts. Every read gives the same answer
// in both, and every change has the same outcome and leaves them agreeing. Add any new one here.
part of state

// Whether this session's rows are the same in both states.
pub spec fn State.agrees_on(self, other: State, id: SessionId) -> Bool {
  identical(@sessions.row(id), other.sessions.row(id))
    and identical(@samples.row(id), other.samples.row(id))
    and every digest: Digest {
      @verdicts.row((id, digest)) == other.verdicts.row((id, digest))
    }
}

spec fn State.differs_only_in(self, earlier: State, id: SessionId) -> Bool {
  every other: SessionId { other == id or @agrees_on(earlier, other) }
}

// A refusal could give something away too, so it's compared like a reply.
type Outcome<T, E> = replied(T) | refused(E)

fn outcome<T, E>(f: fn() -> T fails E) -> Outcome<T, E> {
  :replied(f() catch failure { return :refused(failure) })
}

pub fn reads_ignore_other_sessions(
  one: State,
  other: State,
  id: SessionId,
  digest: Digest,
) -> ProofOnly<Bool> fails nothing {
  claim if one.agrees_on(other, id) { result }

  statuses = (outcome(() => one.status(id)), outcome(() => other.status(id)))
  bests = (outcome(() => one.best(id)), outcome(() => other.best(id)))
  sizes = (outcome(() => one.offer_size(id)), outcome(() => other.offer_size(id)))
  proof_only(
    identical(statuses.0, statuses.1)
      and identical(bests.0, bests.1)
      and identical(sizes.0, sizes.1)
      and one.has_judged(id, digest) == other.has_judged(id, digest)
  )
}

pub type Change =
  | judge(number: Int, verdict: Verdict, now: Moment)
  | advance(number: Int, proposal: Proposal?)
  | suggest(text: Frozen<List<u8>>)
  | forget
  | expire(now: Moment)

fn State.apply(edit self, id: SessionId, change: Change) {
  match change {
    :judge(number, verdict, now) => @judge(id, number, verdict, now)
    :advance(number, proposal) => @advance(id, number, proposal)
    :suggest(text) => @suggest(id, text)
    :forget => @forget(id)
    :expire(now) => @expire(id, now)
  }
}

pub fn changes_ignore_other_sessions(
  edit one: State,
  edit other: State,
  id: SessionId,
  change: Change,
) -> ProofOnly<Bool> fails nothing {
  claim if (old one).agrees_on(old other, id) { result and one.agrees_on(other, id) }

  first = outcome(() => one.apply(id, change))
  second = outcome(() => other.apply(id, change))
  proof_only(identical(first, second))
}

// This is the one exception: the quotas make a submission depend on how much its address is using.
// That decides whether it's accepted, and nothing about the session that it starts.
pub fn submissions_see_only_usage(
  edit one: State,
  edit other: State,
  id: SessionId,
  source: Source,
  text: Frozen<List<u8>>,
  now: Moment,
  format: Format?,
) -> ProofOnly<Bool> fails nothing {
  claim if (old one).agrees_on(old other, id) { result }

  has_same_usage = one.usage(source) == other.usage(source)
  first = outcome(() => one.submit(id, source, text, now, format))
  second = outcome(() => other.submit(id, source, text, now, format))
  proof_only(if identical(first, second) { one.agrees_on(other, id) } else { not has_same_usage })
}
