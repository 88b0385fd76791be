// The saved sessions, and every way in which one can change. Nothing here waits.
part history, privacy

import codec
import sha256
import server/saved_state
import server/store
import ./cuts
import ./formats { Format }
import ./rejection { Rejection }
import ./search { Position, Proposal }

// The quotas of one address.
const max_sessions = 100
const max_total_size = 256 << 20

// What a text counts for, which is a whole number of MiB. Anyone at the same address can measure
// the total by seeing what's refused, and exact sizes would show them each removal that's
// confirmed.
fn quota_size(size: Size) -> Size {
  claim size <= result <= size + (1 << 20) and result % (1 << 20) == 0
  claim if size <= 1 << 20 { result == 1 << 20 }

  max(size, 1).round_up(1 << 20)
}

// Each verdict is kept in memory, and a session's are all removed in one change.
const max_verdicts = 100_000

// The address that a session was submitted from. It's only for quotas.
pub type Source = u64

// The hash of a session's token. The token itself isn't saved.
pub type SessionId = Text where it.size <= 64

pub fn session_id(token: Str) -> SessionId { codec.hex(sha256.sha256(token)) }

// Stands for a text that has been judged, which would be too large to keep.
pub type Digest = [u8; 32]

pub type Verdict =
  | same       // The original failure occurred.
  | different  // Some other failure occurred.
  | works      // Nothing failed.

pub type Ending =
  | complete   // There's nothing left to try.
  | cut_short  // The session has had as many verdicts as it may.

type Step =
  | confirming           // The submitted text is on offer.
  | unconfirmed          // It didn't show the failure, so there's nothing to shrink.
  | searching(Position)  // The latest offer was judged, and the next hasn't been chosen.
  | offering(Proposal)
  | finished(Ending)
  | suggested(Frozen<List<u8>>)  // It was complete, and the reporter's own idea is on offer.

data Session { step: Step, active_at: Moment, verdict_count: Size = 0, format: Format? = none }
data SessionIndexes { expires_at: store.Index<Moment> }

SessionIndexes is store.Indexes<SessionId, Session> {
  fn add_keys(edit self, _id: SessionId, session: Session) { @expires_at.add(session.expires_at()) }
}

// `active_at` is the time of the submission or the latest verdict. A session with no confirmed text
// goes early, since its reporter may be unable to use it or to forget it.
fn Session.expires_at(self) -> Moment {
  match @step {
    :confirming | :unconfirmed => @active_at + 24h
    :searching(_) | :offering(_) | :finished(_) | :suggested(_) => @active_at + 24h * 30
  }
}

// The submitted text, until a smaller one is confirmed or the session is unconfirmed. It has a
// table of its own so that it isn't written again for each verdict.
data Sample { source: Source, text: Frozen<List<u8>> }
data SampleIndexes { source: store.Index<Source> }

SampleIndexes is store.Indexes<SessionId, Sample> {
  fn add_keys(edit self, _id: SessionId, sample: Sample) {
    @source.add_amount(sample.source, quota_size(sample.text.size))
  }
}

pub type State {
  sessions: store.Table<SessionId, Session, store.InMemory, SessionIndexes> = store.Table(),
  samples: store.Table<SessionId, Sample, store.InMemory, SampleIndexes> = store.Table(),
  verdicts: store.Table<(SessionId, Digest), Verdict> = store.Table(),
}

pub State is store.Tables

pub const database = saved_state.Database<State>.new()

pub State is saved_state.Stored {
  // Every change has to prove these, including any that's added later.
  fn rules(before: State, after: State, edit tx: saved_state.Tx) {
    verdicts_last = after.verdicts.all_changes(before.verdicts, ((id, _), was, _) => {
      was is none or not after.sessions.has(id)
    })

    kept_verdicts = tx.keeps_rule("a verdict stands for as long as its session", verdicts_last)
    proved require kept_verdicts

    // An offer is its session's step applied to its sample, so neither may change under it.
    steps_in_order = after.sessions.all_changes(before.sessions, (_, was, now) => {
      if was is some(earlier) and now is some(later) { earlier.may_become(later) } else { true }
    })

    kept_offers = tx.keeps_rule("an offer stays open until its number is used up", steps_in_order)
    proved require kept_offers

    samples_wait = after.samples.all_changes(before.samples, (id, was, now) => {
      was is none or now is none or after.verdict_count(id) > before.verdict_count(id)
    })

    kept_samples = tx.keeps_rule("an example changes only with a verdict", samples_wait)
    proved require kept_samples

    formats_last = after.sessions.all_changes(before.sessions, (_, was, now) => {
      if was is some(earlier) and now is some(later) {
        later.format == earlier.format
      } else {
        true
      }
    })

    kept_formats = tx.keeps_rule("a session keeps its format", formats_last)
    proved require kept_formats

    if not tx.skips_proof {
      proved require if before.is_sound() { after.is_sound() }

      // history.stet says what follows from this over any number of changes.
      proved require every id: SessionId {
        if before.is_sound() and before.has_session(id) and after.has_session(id) {
          before.leads_to(after, id)
        }
      }

      // Only a text that was on offer can get a verdict.
      proved require every id: SessionId {
        every digest: Digest {
          if before.verdicts.row((id, digest)) is none
              and after.verdicts.row((id, digest)) is not none {
            before.has_on_offer(id, digest)
          }
        }
      }

      // A session that can never have an example gives up its text.
      proved require every id: SessionId {
        if after.is_unconfirmed(id) and not before.is_unconfirmed(id) {
          after.sample_text(id).size == 0
        }
      }

      // An example is only ever replaced by itself with bytes left out.
      proved require every id: SessionId {
        if before.is_sound()
            and before.samples.row(id) is some(was)
            and after.samples.row(id) is some(now) {
          now.text == was.text or cuts.is_subsequence(now.text, was.text)
        }
      }
    }
  }
}

fn Session.has_open_offer(self) -> Bool { @step is :confirming | :offering(_) | :suggested(_) }

// The open offer's number is one more than the count of verdicts.
fn Session.may_become(self, next: Session) -> Bool {
  is_open = @has_open_offer()
  if next.verdict_count == @verdict_count { return not is_open or next.step == @step }
  is_open and next.verdict_count - 1 == @verdict_count
}

fn State.verdict_count(self, id: SessionId) -> Size { @sessions.get(id)?.verdict_count else 0 }

// ## What the proofs say of the tables

pub proof fn new_state_is_sound() { claim State {}.is_sound() }

pub spec fn State.is_sound(self) -> Bool {
  every id: SessionId { @is_sound_at(id) }
}

spec fn State.is_sound_at(self, id: SessionId) -> Bool {
  has_no_verdicts = every digest: Digest { @verdicts.row((id, digest)) is none }
  session = @sessions.row(id) else return has_no_verdicts
  sample = @samples.row(id) else return false
  is_confirmed = @verdict_on(id, sample.text) == some(:same)
  match session.step {
    :confirming => has_no_verdicts
    :unconfirmed => not @has_confirmed_text(id)
    :offering(offer) => is_confirmed
      and @verdict_on(id, cuts.uncut(sample.text, offer.cuts, sample.text.size)) is none
    :suggested(text) =>
      is_confirmed and @verdict_on(id, text) is none and cuts.is_subsequence(text, sample.text)
    :searching(_) | :finished(_) => is_confirmed
  }
}

pub spec fn State.verdict_on(self, id: SessionId, text: [u8]) -> Verdict? {
  if text.size > Size.max_items() { return none }
  @verdicts.row((id, digest_of(text)))
}

spec fn State.has_confirmed_text(self, id: SessionId) -> Bool {
  any digest: Digest { @verdicts.row((id, digest)) == some(:same) }
}

spec fn State.active_at(self, id: SessionId) -> Moment? { @sessions.row(id)?.active_at }

spec fn State.format(self, id: SessionId) -> Format? { @sessions.row(id)?.format }

pub spec fn State.open_offer(self, id: SessionId) -> Int? {
  session = try @sessions.row(id)
  if session.step is :confirming | :offering(_) | :suggested(_) {
    session.verdict_count + 1
  } else {
    none
  }
}

// The text of the open offer, if there is one.
pub spec fn State.offered_text(self, id: SessionId) -> [u8] {
  text = @sample_text(id)
  session = @sessions.row(id) else return text
  match session.step {
    :offering(offer) => cuts.uncut(text, offer.cuts, text.size)
    :suggested(suggestion) => suggestion
    else => text
  }
}

spec fn State.has_on_offer(self, id: SessionId, digest: Digest) -> Bool {
  text = @offered_text(id)
  @open_offer(id) is not none and text.size <= Size.max_items() and digest_of(text) == digest
}

// Whether the offer with this number is the next to be chosen.
spec fn State.is_due(self, id: SessionId, number: Int) -> Bool {
  @sessions.row(id) is some(session)
    and session.step is :searching(_)
    and number == session.verdict_count + 1
}

spec fn State.is_unconfirmed(self, id: SessionId) -> Bool {
  @sessions.row(id) is some(session) and session.step is :unconfirmed
}

spec fn State.is_complete(self, id: SessionId) -> Bool {
  @sessions.row(id) is some(session) and session.step is :finished(:complete)
}

pub spec fn State.has_session(self, id: SessionId) -> Bool { @sessions.row(id) is not none }

pub spec fn State.sample_text(self, id: SessionId) -> [u8] {
  if @samples.row(id) is some(sample) { sample.text } else { [] }
}

// ## Reading

// What to tell the reporter, or for `:searching`, what has to be worked out first. Offers are
// numbered from 1.
pub type Status =
  | offer(number: Int, stage: Text, text: List<u8>)
  | searching(number: Int, text: Frozen<List<u8>>, position: Position, format: Format?)
  | done(ending: Ending, example: Frozen<List<u8>>)
  | unconfirmed

pub fn State.status(self, id: SessionId) -> Status {
  claim succeeds == @has_session(id)

  // It shows the open offer whenever there is one, under its own number.
  claim if succeeds {
    match result {
      :offer(number, _, text) => @open_offer(id) == some(number) and text == @offered_text(id)
      :searching(number, text, _, format) =>
        @is_due(id, number) and text.value == @sample_text(id) and format == @format(id)
      :done(_, _) | :unconfirmed => @open_offer(id) is none
    }
  }

  // An offer only leaves bytes out, and has never been judged.
  claim if succeeds and @is_sound() and result is :offer(_, _, text) {
    cuts.is_subsequence(text, @sample_text(id)) and @verdict_on(id, text) is none
  }

  // The final example was confirmed.
  claim if succeeds and @is_sound() and result is :done(_, example) {
    example.value == @sample_text(id) and @verdict_on(id, example) == some(:same)
  }

  session = @session(id)
  number = session.verdict_count + 1
  text = @sample(id).text
  match session.step {
    :confirming => :offer(number, "original", copy text.value)
    :offering(offer) => :offer(number, offer.position.stage(), cuts.without(text, offer.cuts))
    :suggested(suggestion) => :offer(number, "suggested", copy suggestion.value)
    :searching(position) => :searching(number, text, position, session.format)
    :finished(ending) => :done(ending, text)
    :unconfirmed => :unconfirmed
  }
}

// Returns the smallest text that has been confirmed so far.
pub fn State.best(self, id: SessionId) -> Frozen<List<u8>> {
  claim if @is_sound() { succeeds == @has_confirmed_text(id) }
  claim if succeeds and @is_sound() {
    result.value == @sample_text(id) and @verdict_on(id, result) == some(:same)
  }

  match @session(id).step {
    :confirming | :unconfirmed => fail Rejection.unconfirmed
    :searching(_) | :offering(_) | :finished(_) | :suggested(_) => @sample(id).text
  }
}

// The open offer is no larger than this, which is 0 if there's none.
pub fn State.offer_size(self, id: SessionId) -> Size {
  if @session(id).has_open_offer() { @sample(id).text.size } else { 0 }
}

pub fn State.expired(self, now: Moment) -> List<SessionId> {
  @sessions.all_by(it => it.expires_at).before(now).keys()
}

pub fn digest_of(text: [u8]) -> Digest { sha256.sha256(text) }

pub fn State.has_judged(self, id: SessionId, digest: Digest) -> Bool { @verdicts.has((id, digest)) }

data Usage { sessions: Int, total_size: Size }

fn State.usage(self, source: Source) -> Usage {
  Usage {
    sessions: @samples.count_by(it => it.source, source),
    total_size: @samples.sum_by(it => it.source, source),
  }
}

fn State.session(self, id: SessionId) -> Session { @sessions.get(id) else fail Rejection.unknown }

fn State.sample(self, id: SessionId) -> Sample {
  @samples.get(id) else panic("every session has a sample")
}

// ## Changing

pub fn State.submit(
  edit self,
  id: SessionId,
  source: Source,
  text: Frozen<List<u8>>,
  now: Moment,
  format: Format? = none,
) {
  claim @differs_only_in(old self, id)
  claim if succeeds {
    @sample_text(id) == text.value and @open_offer(id) == some(1) and @active_at(id) == some(now)
  }

  claim if succeeds { @format(id) == format }

  used = @usage(source)
  if used.sessions >= max_sessions or used.total_size + quota_size(text.size) > max_total_size {
    fail Rejection.quota
  }

  @sessions.insert(id, Session { step: :confirming, active_at: now, format })
  @samples.insert(id, Sample { source, text })
}

// Records the verdict on the offer with this number, which has to be the one that's open.
pub fn State.judge(edit self, id: SessionId, number: Int, verdict: Verdict, now: Moment) {
  claim @differs_only_in(old self, id)

  // It's accepted exactly when it names the open offer.
  claim succeeds == (old @open_offer(id) == some(number))

  // It's recorded for the text that was offered, which becomes the example if it failed the same
  // way. Otherwise the example stays, unless the session is left with no use for one.
  claim if succeeds and (old self).status(id) returns :offer(offered_number, _, offered) {
    offered_number == number
      and @verdict_on(id, offered) == some(verdict)
      and (@is_unconfirmed(id)
        or @sample_text(id) == if verdict is :same { offered } else { old @sample_text(id) })
  }

  // That only happens when the submitted text is rejected.
  claim if succeeds {
    @is_unconfirmed(id)
      == (verdict is not :same and (old self).sessions.row(id)?.step is some(:confirming))
  }

  // The search starts a new round from a suggestion that's confirmed, and stays over otherwise.
  claim if succeeds and (old self).sessions.row(id)?.step is some(:suggested(suggestion)) {
    if verdict is :same {
      @sessions.row(id)?.step == some(:searching(search.start(suggestion, @format(id))))
    } else {
      @is_complete(id) and @sample_text(id) == old @sample_text(id)
    }
  }

  // The session's time starts again.
  claim if succeeds { @active_at(id) == some(now) }

  // No other text gets a verdict, in this session or another.
  claim if succeeds and (old self).status(id) returns :offer(_, _, offered) {
    @verdicts.differs_only_at(old @verdicts, (id, digest_of(offered)))
  }

  // The offer is closed, and the next one has a new number.
  claim if succeeds {
    @open_offer(id) is none and @sessions.row(id)?.verdict_count == some(number)
  }

  // `status` builds the offer's text, which is too slow to do for a verdict that's then refused.
  var session = @session(id)
  if number != session.verdict_count + 1 { fail Rejection.stale }
  :offer(_, _, text) = @status(id) else fail Rejection.stale

  session.verdict_count += 1
  session.active_at = now
  session.step = session.step_after(verdict, text) else fail Rejection.stale
  @sessions.put(id, session)
  @verdicts.insert((id, digest_of(text)), verdict)
  if verdict is :same {
    @samples.put(id, Sample { ..@sample(id), text: Frozen.of(text) })
  } else if session.step is :unconfirmed {
    @samples.put(id, Sample { ..@sample(id), text: Frozen.of([]) })
  }
}

// Returns the step that follows a verdict on the open offer, whose text is `offered`, or none if no
// offer is open.
fn Session.step_after(self, verdict: Verdict, offered: [u8]) -> Step? {
  new_round = Step.searching(search.start(offered, @format))
  match @step {
    :confirming => if verdict is :same { new_round } else { :unconfirmed }
    :suggested(_) => if verdict is :same { new_round } else { :finished(:complete) }
    :offering(offer) => :searching(offer.position)
    :unconfirmed | :searching(_) | :finished(_) => none
  }
}

// Opens the offer with this number, or finishes the session if there's no proposal. Does nothing if
// another connection got there first.
pub fn State.advance(edit self, id: SessionId, number: Int, proposal: Proposal?) {
  claim @differs_only_in(old self, id)

  // It never touches an open offer, a used number, a verdict, an example or the session's time.
  claim if fails or not old @is_due(id, number) { identical(self, old self) }
  claim identical(@verdicts, old @verdicts) and identical(@samples, old @samples)
  claim @active_at(id) == old @active_at(id)

  // If that offer is due, it's what was proposed. A session is only complete when nothing was.
  claim if succeeds and old @is_due(id, number) {
    @sessions.row(id) is some(now) and now.verdict_count == number - 1 and match proposal {
      some(offer) if number <= max_verdicts => now.step == :offering(offer)
      some(_) => now.step is :finished(:cut_short)
      none => now.step is :finished(:complete)
    }
  }

  // It only refuses a text that has been judged.
  claim if fails and old @has_session(id) {
    proposal is some(offer)
      and @verdict_on(id, cuts.uncut(@sample_text(id), offer.cuts, @sample_text(id).size))
        is not none
  }

  var session = @session(id)
  if session.step is not :searching(_) or number != session.verdict_count + 1 { return }

  if proposal is some(offer) {
    if @has_judged(id, digest_of(cuts.without(@sample(id).text, offer.cuts))) {
      fail AlreadyJudged {}
    }

    session.step = if number <= max_verdicts { :offering(offer) } else { :finished(:cut_short) }
  } else {
    session.step = :finished(:complete)
  }

  @sessions.put(id, session)
}

pub data AlreadyJudged {}

// Opens an offer of the reporter's own text, in a session that's complete.
pub fn State.suggest(edit self, id: SessionId, text: Frozen<List<u8>>) {
  claim @differs_only_in(old self, id)

  // It never touches a verdict, an example or the session's time, and a refusal changes nothing.
  claim if fails { identical(self, old self) }
  claim identical(@verdicts, old @verdicts) and identical(@samples, old @samples)
  claim @active_at(id) == old @active_at(id)

  claim if old @sessions.row(id) is some(was) {
    if not old @is_complete(id) {
      fails Rejection.not_complete
    } else if text.size < @sample_text(id).size
        and was.verdict_count < max_verdicts
        and @verdict_on(id, text) is none
        and cuts.is_subsequence(text, @sample_text(id)) {
      succeeds
        and @open_offer(id) == some(was.verdict_count + 1)
        and @offered_text(id) == text.value
    } else {
      fails Rejection.unsuitable
    }
  }

  var session = @session(id)
  if session.step is not :finished(:complete) { fail Rejection.not_complete }

  example = @sample(id).text
  if text.size >= example.size or session.verdict_count >= max_verdicts {
    fail Rejection.unsuitable
  }

  // Like any other offer, it has to be a new text that only leaves bytes out.
  if @has_judged(id, digest_of(text)) or not cuts.can_leave(example, text) {
    fail Rejection.unsuitable
  }

  session.step = :suggested(text)
  @sessions.put(id, session)
}

pub fn State.forget(edit self, id: SessionId) {
  claim @differs_only_in(old self, id)
  claim not @has_session(id) and @samples.row(id) is none
  claim every digest: Digest { @verdicts.row((id, digest)) is none }

  @sessions.remove(id)
  @samples.remove(id)
  _ = @verdicts.remove_range(:under(id))
}

// A verdict may have arrived since `expired` listed the session, so this looks again.
pub fn State.expire(edit self, id: SessionId, now: Moment) {
  claim @differs_only_in(old self, id)

  // A session with a confirmed text is left alone for 30 days, and any other for one. Then it goes.
  claim if (old self).is_sound() and old @active_at(id) is some(active_at) {
    lifetime = if (old self).has_confirmed_text(id) { 720h } else { 24h }
    if now - active_at <= lifetime { identical(self, old self) } else { not @has_session(id) }
  }

  if @sessions.get(id) is some(session) and session.expires_at() < now { @forget(id) }
}
