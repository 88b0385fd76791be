// Plays reporters against the built server, with the largest texts that it accepts.
import exec
import net
import tasks
import unix
import server/listener
import ./support/built_server { kill, server_port, start_server }
import ./support/client { read_words }
import ./support/reporting { expect_shrinks, Reporter }
import ./support/texts { around }

fn main() {
  port = server_port()
  server = start_server()

  expect_shrinks("log lines", around("[info] all is well\n", "BUG\n"), "BUG")
  expect_shrinks("records", around(`{"a":[1,2]},`, `{"b":BUG},`), "BUG")
  expect_shrinks("the most lines", around("\n", "BUG"), "BUG")
  expect_shrinks("the most tokens", around("(", "BUG"), "BUG")

  long_culprit = "BUG".repeat(11)  // A shorter one could keep some of the letters around it.
  expect_shrinks("the longest word", around("x", long_culprit), long_culprit)

  _ = tasks.map_index(20, i => {
    filler = "f({i}, [x]) y\n".repeat(500)
    expect_shrinks("reporter {i}", concat([filler, "g(BUG{i}_)\n", filler]), "BUG{i}_")
  })

  // The server is killed in the middle of a large session.
  var reporter = Reporter(around("all is well\n", "BUG\n"))
  if reporter.judge("BUG", max_verdicts: 1) { panic("it finished too soon") }
  fill_quota(port)
  kill(server)
  restarted = start_server()

  // A scene can't show this, since the listener's keys for addresses only change in a real restart.
  if has_quota_left(port) { panic("the restart gave this address a new quota") }
  reporter.expect_finishes("BUG")

  // On Windows, :term is a kill.
  stopped = exec.stop(restarted, :term, 10s)
  if stopped is not :exited(0) and Process.system() is not :windows {
    panic("the server didn't stop cleanly")
  }
}

fn fill_quota(port: net.Port) {
  for _ in 0..=100 {
    if not has_quota_left(port) { return }
  }

  panic("there's no quota")
}

// Finds out by submitting a text.
fn has_quota_left(port: net.Port) -> Bool {
  socket = net.connect("127.0.0.1", port)
  var connection = listener.wrap_outgoing(socket.id(), 1m)
  connection.send("SUBMIT 1\na\n")
  match read_words(edit connection) {
    ["SESSION", _] => true
    ["ERR", "quota"] => false
    else => panic("an unexpected reply")
  }
}
