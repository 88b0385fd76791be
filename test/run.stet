// Plays reporters against the built server, with the largest texts that it accepts.
import exec
import tasks
import unix
import ./support/built_server { kill, start_server }
import ./support/client { Client }
import ./support/reporting { expect_shrinks, Reporter }
import ./support/texts { around }

fn main() {
  server = start_server()

  expect_shrinks("log lines", around("[info] all is well\n", "BUG\n"), "BUG")
  expect_shrinks("records", around(`{"a":[1,2]},`, `{"b":BUG},`), "BUG")
  expect_shrinks("the most lines", around("\n", "BUG"), "BUG")
  expect_shrinks("the most tokens", around("(", "BUG"), "BUG")

  long_culprit = "BUG".repeat(11)  // A shorter one could keep some of the letters around it.
  expect_shrinks("the longest word", around("x", long_culprit), long_culprit)

  _ = tasks.map_index(20, i => {
    filler = "f({i}, [x]) y\n".repeat(500)
    expect_shrinks("reporter {i}", concat([filler, "g(BUG{i}_)\n", filler]), "BUG{i}_")
  })

  // The server is killed in the middle of a large session.
  var reporter = Reporter(around("all is well\n", "BUG\n"))
  if reporter.judge("BUG", max_verdicts: 1) { panic("it finished too soon") }
  fill_quota()
  kill(server)
  restarted = start_server()

  // A scene can't show this, since the listener's keys for addresses only change in a real restart.
  if has_quota_left() { panic("the restart gave this address a new quota") }
  reporter.expect_finishes("BUG")

  // On Windows, :term is a kill.
  stopped = exec.stop(restarted, :term, 10s)
  if stopped is not :exited(0) and Process.system() is not :windows {
    panic("the server didn't stop cleanly")
  }
}

fn fill_quota() {
  for _ in 0..=100 {
    if not has_quota_left() { return }
  }

  panic("there's no quota")
}

// Finds out by submitting a text.
fn has_quota_left() -> Bool {
  var client = Client()
  match client.ask("SUBMIT 1\na").words().list() {
    ["SESSION", _] => true
    ["ERR", "quota"] => false
    else => panic("an unexpected reply")
  }
}
