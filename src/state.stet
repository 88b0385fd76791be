// The saved sessions, and every way in which one can change. Nothing here waits.
import sha256
import server/saved_state
import server/store
import ./cuts
import ./rejection { Rejection }
import ./search { Position, Proposal }

// The quotas of one address.
const max_sessions = 100
const max_total_size = 256 << 20

// Each verdict is kept in memory, and a session's are all removed in one change.
const max_verdicts = 100_000

// The address that a session was submitted from. It's only for quotas.
pub type Source = u64

// The hash of a session's token. The token itself isn't saved.
pub type SessionId = [u8; 32]

// Stands for a text that has been judged, which would be too large to keep.
pub type Digest = [u8; 32]

pub type Verdict =
  | same       // The original failure occurred.
  | different  // Some other failure occurred.
  | works      // Nothing failed.

pub type Ending =
  | complete   // There's nothing left to try.
  | cut_short  // The session has had as many verdicts as it may.

type Step =
  | confirming           // The submitted text is on offer.
  | unconfirmed          // It didn't show the failure, so there's nothing to shrink.
  | searching(Position)  // The latest offer was judged, and the next hasn't been chosen.
  | offering(Proposal)
  | finished(Ending)

data Session { step: Step, active_at: Moment, verdict_count: Size = 0 }
data SessionIndexes { active_at: store.Index<Moment> }

SessionIndexes is store.Indexes<SessionId, Session> {
  fn add_keys(edit self, _id: SessionId, session: Session) { @active_at.add(session.active_at) }
}

// The submitted text, until a smaller one is confirmed. It has a table of its own so that it isn't
// written again for each verdict.
data Sample { source: Source, text: Frozen<List<u8>> }
data SampleIndexes { source: store.Index<Source> }

SampleIndexes is store.Indexes<SessionId, Sample> {
  fn add_keys(edit self, _id: SessionId, sample: Sample) {
    @source.add_amount(sample.source, sample.text.size)
  }
}

pub type State {
  sessions: store.Table<SessionId, Session, store.InMemory, SessionIndexes> = store.Table(),
  samples: store.Table<SessionId, Sample, store.InMemory, SampleIndexes> = store.Table(),
  verdicts: store.Table<(SessionId, Digest), Verdict> = store.Table(),
}

pub State is store.Tables

pub const database = saved_state.Database<State>.new()

pub State is saved_state.Stored {
  fn rules(_before: State, _after: State, edit _tx: saved_state.Tx) {}
}

// ## Reading

// What to tell the reporter, or for `:searching`, what has to be worked out first. Offers are
// numbered from 1.
pub type Status =
  | offer(number: Int, stage: Text, text: List<u8>)
  | searching(number: Int, text: Frozen<List<u8>>, position: Position)
  | done(ending: Ending, example: Frozen<List<u8>>)
  | unconfirmed

pub fn State.status(self, id: SessionId) -> Status {
  session = @session(id)
  number = session.verdict_count + 1
  text = @sample(id).text
  match session.step {
    :confirming => :offer(number, "original", cuts.without(text, []))
    :offering(offer) => :offer(number, offer.position.pass.stage, cuts.without(text, offer.cuts))
    :searching(position) => :searching(number, text, position)
    :finished(ending) => :done(ending, text)
    :unconfirmed => :unconfirmed
  }
}

// Returns the smallest text that has been confirmed so far.
pub fn State.best(self, id: SessionId) -> Frozen<List<u8>> {
  match @session(id).step {
    :confirming | :unconfirmed => fail Rejection.unconfirmed
    :searching(_) | :offering(_) | :finished(_) => @sample(id).text
  }
}

pub fn State.idle_since(self, cutoff: Moment) -> List<SessionId> {
  @sessions.all_by(it => it.active_at).before(cutoff).keys()
}

pub fn digest_of(text: [u8]) -> Digest { sha256.sha256(text) }

pub fn State.has_judged(self, id: SessionId, digest: Digest) -> Bool { @verdicts.has((id, digest)) }

fn State.session(self, id: SessionId) -> Session { @sessions.get(id) else fail Rejection.unknown }

fn State.sample(self, id: SessionId) -> Sample {
  @samples.get(id) else panic("every session has a sample")
}

// ## Changing

pub fn State.submit(edit self, id: SessionId, source: Source, text: Frozen<List<u8>>, now: Moment) {
  if @samples.count_by(it => it.source, source) >= max_sessions
      or @samples.sum_by(it => it.source, source) + text.size > max_total_size {
    fail Rejection.quota
  }

  @sessions.insert(id, Session { step: :confirming, active_at: now })
  @samples.insert(id, Sample { source, text })
}

// Records the verdict on the offer with this number, which has to be the one that's open.
pub fn State.judge(edit self, id: SessionId, number: Int, verdict: Verdict, now: Moment) {
  :offer(open_number, _, text) = @status(id) else fail Rejection.stale
  if number != open_number { fail Rejection.stale }

  var session = @session(id)
  session.verdict_count += 1
  session.active_at = now
  session.step = match session.step {
    :offering(offer) => :searching(offer.position)
    else => if verdict is :same { :searching(search.start(text)) } else { :unconfirmed }
  }

  @sessions.put(id, session)
  @verdicts.put((id, digest_of(text)), verdict)
  if verdict is :same {
    @samples.put(id, Sample { ..@sample(id), text: Frozen.of(text) })
  }
}

// Opens the offer with this number, or finishes the session if there's no proposal. Does nothing if
// another connection got there first.
pub fn State.advance(edit self, id: SessionId, number: Int, proposal: Proposal?) {
  var session = @session(id)
  if session.step is not :searching(_) or number != session.verdict_count + 1 { return }

  if proposal is some(offer) {
    if @has_judged(id, digest_of(cuts.without(@sample(id).text, offer.cuts))) {
      fail AlreadyJudged {}
    }

    session.step = if number <= max_verdicts { :offering(offer) } else { :finished(:cut_short) }
  } else {
    session.step = :finished(:complete)
  }

  @sessions.put(id, session)
}

pub data AlreadyJudged {}

pub fn State.forget(edit self, id: SessionId) {
  @sessions.remove(id)
  @samples.remove(id)
  _ = @verdicts.remove_range(:under(id))
}

// A verdict may have arrived since `idle_since` listed the session, so this looks again.
pub fn State.expire(edit self, id: SessionId, cutoff: Moment) {
  if @sessions.get(id) is some(session) and session.active_at < cutoff { @forget(id) }
}
