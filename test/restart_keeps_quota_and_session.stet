// Kills the server in the middle of a large session, with the quota full. Both have to be there
// after a restart, and then the server has to stop cleanly.
import exec
import unix
import ./support/built_server { kill, start_server }
import ./support/client { Client }
import ./support/reporting { Reporter }
import ./support/texts { around }

fn main() {
  server = start_server()
  var reporter = Reporter(around("all is well\n", "BUG\n"))
  if reporter.judge("BUG", max_verdicts: 1) { panic("it finished too soon") }
  fill_quota()
  kill(server)
  restarted = start_server()

  // A scene can't show this, since the listener's keys for addresses only change in a real restart.
  if has_quota_left() { panic("the restart gave this address a new quota") }
  reporter.expect_finishes("BUG")

  // On Windows, :term is a kill.
  stopped = exec.stop(restarted, :term, 10s)
  if stopped is not :exited(0) and Process.system() is not :windows {
    panic("the server didn't stop cleanly")
  }
}

fn fill_quota() {
  for _ in 0..=100 {
    if not has_quota_left() { return }
  }

  panic("there's no quota")
}

// Finds out by submitting a text.
fn has_quota_left() -> Bool {
  var client = Client()
  match client.ask("SUBMIT 1\na").words().list() {
    ["SESSION", _] => true
    ["ERR", "quota"] => false
    else => panic("an unexpected reply")
  }
}
