// Handles one connection. A request gets its reply only once its effect is safely on disk.
// room.stet says what happens at each point where memory can run short.
import addr
import codec
import cores
import error
import net
import server/listener
import server/rules
import server/saved_state
import server/slots
import ./cuts
import ./formats { Format }
import ./protocol { TextSize }
import ./rejection { Rejection }
import ./room
import ./search { Position, Proposal }
import ./state { AlreadyJudged, database, digest_of, session_id, SessionId, Source, State, Status }

// How long a connection that has a session may be silent. The session itself outlasts it.
const time_to_judge = 1h

pub const options: listener.Options = listener.Options {
  request_read_timeout: 10m,
  shutdown_timeout: 4s,
  files_per_connection: 0,
}

pub fn handle_connection(edit connection: listener.Connection) {
  var session: SessionId? = none
  loop {
    if session is not none { connection.idle_timeout = time_to_judge }
    connection.mark_idle()  // A shutdown doesn't wait for a connection that is between requests.
    line = connection.read_line(protocol.max_line_size)
    respond(edit connection, edit session, line) catch e {
      rejection = match e {
        listener.EndReason(reason) => fail reason
        Rejection(reason) => reason
        error.Error(failure) => {
          Log.line("can't save a change: {failure}")
          Rejection.down
        }
      }

      connection.send(rejection.reply())
      if rejection.closes_connection { return }
    }
  }
}

fn respond(edit connection: listener.Connection, edit session: SessionId?, line: [u8]) {
  // A connection only gets a session by giving its token, or by starting it.
  claim if session is some(id) and session != old session {
    is_token_of(id, line) or State.submit(id: id) returned _
  }

  // It's told about no other session.
  claim before send_status(_, id) {
    is_token_of(id, line)
      or State.submit(id: id) returned _
      or State.judge(id: id) returned _
      or State.suggest(id: id) returned _
  }

  // A change only returns once it and all earlier ones are on disk. So a status is never behind a
  // verdict that has reached the store, from this connection or another.
  claim before send_status(_, _) { saved_state.Database.change returned _ }

  claim never uses send_text except [send_status, send_best]

  // It acts on its own session alone, and records just the verdict that it was sent.
  claim before State.best(_, id) { old session == some(id) }
  claim before State.forget(_, id) {
    old session == some(id) and protocol.parse(line) returns :forget
  }

  claim before State.judge(_, id, number, verdict, _) {
    old session == some(id)
      and protocol.parse(line) returns :judge(sent_number, sent_verdict)
      and number == sent_number
      and verdict == sent_verdict
  }

  claim before State.suggest(_, id, text) {
    old session == some(id) and any read_text(_, _) returned sent { text == sent }
  }

  // A session gets just the format that its reporter named.
  claim before State.submit(_, _, _, _, _, format) {
    protocol.parse(line) returns :submit(_, named) and format == named
  }

  match protocol.parse(line) {
    :submit(size, format) => {
      session = none  // If this fails, a verdict that follows mustn't reach the previous session.
      text = read_text(edit connection, size)
      token = codec.hex(Random.bytes(16))
      id = session_id(token)
      source = source_of(connection.address())
      database.change(rules.no_caller(), (state, tx) => {
        state.submit(id, source, text, tx.now, format)
      })

      session = id
      connection.send("SESSION {token}\n")
      send_status(edit connection, id)
    }
    :resume(token) => {
      id = session_id(token)
      session = id

      // This saves nothing. It waits for any verdict that's still on its way to disk.
      database.change(rules.no_caller(), (_, tx) => tx.allow_when_full())
      send_status(edit connection, id)
    }
    :judge(number, verdict) => {
      id = session else fail Rejection.no_session
      room.if_it_fits(() => {
        database.change(rules.no_caller(), (state, tx) => state.judge(id, number, verdict, tx.now))
      }) else fail Rejection.down

      send_status(edit connection, id)
    }
    :suggest(size) => {
      text = read_text(edit connection, size)  // Even a refusal leaves the connection open.
      id = session else fail Rejection.no_session
      database.change(rules.no_caller(), (state, _) => state.suggest(id, text))
      send_status(edit connection, id)
    }
    :best => send_best(edit connection, session else fail Rejection.no_session)
    :forget => {
      id = session else fail Rejection.no_session
      database.change(rules.no_caller(), (state, tx) => {
        tx.allow_when_full()
        state.forget(id)
      })

      session = none
      connection.send("FORGOTTEN\n")
    }
  }
}

spec fn is_token_of(id: SessionId, line: [u8]) -> Bool {
  line.size <= Size.max_items()
    and protocol.parse(line) returns :resume(token)
    and id == session_id(token)
}

// One IPv4 address or IPv6 /48 shares a quota. `connection.source()` can't be saved for this, since
// it gives an address a new key at each start.
fn source_of(address: addr.Addr?) -> Source {
  match address {
    some(:v4(number)) => (1 << 48) | u64(number)
    some(:v6(high, _)) => high >> 16
    none => 0
  }
}

// Sends the open offer or the session's outcome, after choosing the next offer if that's due.
fn send_status(edit connection: listener.Connection, id: SessionId) {
  claim before State.status(_, asked) { asked == id }
  claim before State.advance(_, advanced, _, _) { advanced == id }

  // The slot is held for a whole search, so it has to be this session's alone.
  claim before slots.run_when_free(key, _, _, _, _) { key == id }

  // A text goes out just as `status` gave it, and an offer under its own number.
  claim before send_text(_, heading, text, _) {
    last State.status returned status and match status {
      :offer(number, stage, offered) => heading == "TRY {number} {stage}" and text == offered
      :done(ending, example) => heading == "DONE {ending.name}" and text == example.value
      :searching(_, _, _, _) | :unconfirmed => false
    }
  }

  // A session's connections take turns, so that one of them searches and the rest get its result.
  status = slots.run_when_free(id, () => 1, forever, () => settled_status(edit connection, id))
    else fail listener.EndReason.aborted

  match status {
    :offer(number, stage, text) => send_text(edit connection, "TRY {number} {stage}", text, :whole)
    :done(ending, example) => send_text(edit connection, "DONE {ending.name}", example, :in_pieces)
    :unconfirmed => connection.send("UNCONFIRMED\n")
    :searching(_, _, _, _) => panic("the status has settled")
  }
}

// Returns the session's status, after choosing the next offer if that's due.
fn settled_status(edit connection: listener.Connection, id: SessionId) -> Status {
  claim if succeeds { result is not :searching(_, _, _, _) }
  claim if succeeds {
    last State.status returned status and identical(status, result)
  }

  loop {
    room.reserve_for_offer(edit connection, database.state().offer_size(id))
    status = database.state().status(id)
    :searching(number, text, position, format) = status else return status

    proposal = next_unjudged(id, text, position, format)
    room.if_it_fits(() => {
      database.change(
        rules.no_caller(),
        (state, _) => state.advance(id, number, proposal),
      ) catch AlreadyJudged {} {
        panic("verdicts don't change during a search")
      }
    }) else fail Rejection.busy
  }
}

fn send_best(edit connection: listener.Connection, id: SessionId) {
  // However full the memory is, the example doesn't wait for any.
  claim listener.Connection.reserve_memory never called
  claim before send_text(_, _, text, _) { last State.best returned best and text == best.value }

  best = database.state().best(id)
  send_text(edit connection, "BEST", best, :in_pieces)
}

// Dividing a large text takes a while, so it's done on another thread, and outside any change.
// There can be minutes of judged texts to skip, so each try is a step that has room for itself
// alone.
fn next_unjudged(
  id: SessionId,
  text: Frozen<List<u8>>,
  from: Position,
  format: Format?,
) -> Proposal? {
  var position = from
  loop {
    step_from = position
    found = room.for_step(text.size, () => {
      // Others may be waiting for this room.
      claim search.propose.calls.size <= 1

      cores.compute(() => {
        proposal = try search.propose(text, step_from, format)
        some((proposal, digest_of(cuts.without(text, proposal.cuts))))
      }) else fail listener.EndReason.aborted
    }) else fail Rejection.busy

    (proposal, digest) = try found
    if not database.state().has_judged(id, digest) { return proposal }
    position = proposal.position
  }
}

fn send_text(
  edit connection: listener.Connection,
  heading: Str,
  text: [u8],
  sending: room.Sending,
) {
  connection.send("{heading} {text.size}\n")
  room.send(edit connection, text, sending)
  connection.send("\n")
}

// A line ending has to follow the text, which catches most sizes that were miscounted.
fn read_text(edit connection: listener.Connection, size: TextSize) -> Frozen<List<u8>> {
  text = connection.read_exact(size)
  if not connection.read_line(protocol.max_line_size).is_empty() { fail Rejection.syntax }
  Frozen.of(text)
}

// The listener calls this whenever a connection ends, unless handle_connection returned normally.
pub fn send_goodbye(socket: net.Conn, reason: listener.EndReason) {
  match reason {
    :full => _ = Net.write(socket, Rejection.busy.reply())
    :too_long => _ = Net.write(socket, Rejection.syntax.reply())
    :draining | :idle | :stopped(_) | :closed | :aborted => {}
  }
}
