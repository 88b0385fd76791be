// Handles one connection. A request gets its reply only once its effect is safely on disk.
import codec
import error
import net
import sha256
import server/listener
import server/rules
import ./protocol { TextSize }
import ./rejection { Rejection }
import ./state { database }

pub const options: listener.Options = listener.Options {
  request_read_timeout: 10m,
  shutdown_timeout: 4s,
  files_per_connection: 0,
}

pub fn handle_connection(edit connection: listener.Connection) {
  loop {
    connection.mark_idle()  // A shutdown doesn't wait for a connection that is between requests.
    line = connection.read_line(protocol.max_line_size)
    respond(edit connection, line) catch e {
      match e {
        listener.EndReason(reason) => fail reason
        Rejection(reason) => {
          connection.send("ERR {reason.name}\n")
          if reason.closes_connection { return }
        }
        error.Error(failure) => {
          Log.line("can't save a change: {failure}")
          return connection.send("ERR down\n")
        }
      }
    }
  }
}

fn respond(edit connection: listener.Connection, line: [u8]) {
  match protocol.parse(line) {
    :submit(size) => {
      text = read_text(edit connection, size)
      token = codec.hex(Random.bytes(16))
      id = sha256.sha256(token)
      database.change(rules.no_caller(), (state, _) => state.submit(id, text))
      connection.send("SESSION {token}\n")
    }
  }
}

// A line ending has to follow the text, which catches most sizes that were miscounted.
fn read_text(edit connection: listener.Connection, size: TextSize) -> Frozen<List<u8>> {
  text = connection.read_exact(size)
  if not connection.read_line(protocol.max_line_size).is_empty() { fail Rejection.syntax }
  Frozen.of(text)
}

// The listener calls this whenever a connection ends, unless handle_connection returned normally.
pub fn send_goodbye(socket: net.Conn, reason: listener.EndReason) {
  match reason {
    :full => _ = Net.write(socket, "ERR busy\n")
    :too_long => _ = Net.write(socket, "ERR syntax\n")
    :draining | :idle | :stopped(_) | :closed | :aborted => {}
  }
}
