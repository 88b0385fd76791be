// Plays reporters against the built server, with the largest texts that it accepts. Each reporter
// checks the rules for itself, with none of the server's code.
import exec
import net
import sha256
import tasks
import unix
import server/listener
import ./client { read_text, read_words, server_port, start_server }

const max_text_size = 16 << 20

// What a reporter remembers, through any number of connections.
type Reporter { token: Text, best: List<u8>, judged: Set<[u8; 32]> = Set() }

fn main() {
  port = server_port()
  server = start_server(port)

  expect_shrinks(port, "log lines", around("[info] all is well\n", "BUG\n"), "BUG")
  expect_shrinks(port, "records", around(`{"a":[1,2]},`, `{"b":BUG},`), "BUG")
  expect_shrinks(port, "the most groups", around("()", "BUG"), "BUG")
  expect_shrinks(port, "the most lines", around("\n", "BUG"), "BUG")
  expect_shrinks(port, "the most tokens", around("(", "BUG"), "BUG")
  _ = tasks.map_index(20, i => {
    filler = "f({i}, [x]) y\n".repeat(500)
    expect_shrinks(port, "reporter {i}", concat([filler, "g(BUG{i}_)\n", filler]), "BUG{i}_")
  })

  // The server is killed in the middle of a large session.
  var reporter = submit(port, around("all is well\n", "BUG\n"))
  if judge(port, edit reporter, "BUG", max_verdicts: 1) { panic("it finished too soon") }
  fill_quota(port)
  _ = exec.stop(server, :kill, 10s)
  restarted = start_server(port)

  // A scene can't show this, since the listener's keys for addresses only change in a real restart.
  if has_quota_left(port) { panic("the restart gave this address a new quota") }
  expect_finishes(port, edit reporter, "BUG")

  // On Windows, :term is a kill.
  stopped = exec.stop(restarted, :term, 10s)
  if stopped is not :exited(0) and Process.system() is not :windows {
    panic("the server didn't stop cleanly")
  }
}

// Returns a text of the largest size, with `culprit` about a third of the way through the filler.
fn around(filler: Str, culprit: Str) -> List<u8> {
  before = filler.repeat(max_text_size / filler.size / 3)
  var text = concat([before, culprit, before, before, filler.repeat(3)])
  text.truncate(max_text_size)
  text
}

fn expect_shrinks(port: net.Port, name: Str, text: [u8], culprit: Str) {
  began = Clock.monotonic()
  var reporter = submit(port, text)
  expect_finishes(port, edit reporter, culprit)
  Console.print("{name}: {reporter.judged.size} offers in {Clock.monotonic() - began}")
}

fn expect_finishes(port: net.Port, edit reporter: Reporter, culprit: Str) {
  if not judge(port, edit reporter, culprit, max_verdicts: 500) { panic("too many offers") }
  if reporter.best != culprit.bytes { panic("the example could be smaller") }
}

fn submit(port: net.Port, text: [u8]) -> Reporter {
  socket = net.connect("127.0.0.1", port)
  var connection = listener.wrap_outgoing(socket.id(), 1m)
  connection.send(concat(["SUBMIT {text.size}\n", text, "\n"]))
  ["SESSION", token] = read_words(edit connection) else panic("no session")
  Reporter { token, best: text }
}

fn fill_quota(port: net.Port) {
  for _ in 0..=100 {
    if not has_quota_left(port) { return }
  }

  panic("there's no quota")
}

// Finds out by submitting a text.
fn has_quota_left(port: net.Port) -> Bool {
  socket = net.connect("127.0.0.1", port)
  var connection = listener.wrap_outgoing(socket.id(), 1m)
  connection.send("SUBMIT 1\na\n")
  match read_words(edit connection) {
    ["SESSION", _] => true
    ["ERR", "quota"] => false
    else => panic("an unexpected reply")
  }
}

// Resumes the session, and reports the same failure for any text that has `culprit`. Returns
// whether the session finished.
fn judge(port: net.Port, edit reporter: Reporter, culprit: Str, max_verdicts: Int) -> Bool {
  socket = net.connect("127.0.0.1", port)
  var connection = listener.wrap_outgoing(socket.id(), 1m), verdict_count = 0
  connection.send("RESUME {reporter.token}\n")
  loop {
    match read_words(edit connection) {
      ["TRY", number, _, size] => {
        text = read_text(edit connection, size)
        if verdict_count == max_verdicts { return false }
        if not reporter.judged.add(sha256.sha256(text)) { panic("a text was offered again") }
        if not is_subsequence(text, reporter.best) { panic("an offer didn't only remove bytes") }

        is_same = text.contains(culprit)
        if is_same { reporter.best = text }
        connection.send("{if is_same { "SAME" } else { "WORKS" }} {number}\n")
        verdict_count += 1
      }
      ["DONE", "complete", size] => {
        if read_text(edit connection, size) != reporter.best { panic("not the last one confirmed") }
        return true
      }
      else => panic("an unexpected reply")
    }
  }
}

fn is_subsequence(part: [u8], whole: [u8]) -> Bool {
  var matched = 0
  for byte in whole {
    if part.get(matched) == byte { matched += 1 }
  }

  matched == part.size
}
