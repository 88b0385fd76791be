// A reporter who checks the rules for itself, with none of the server's code.
import net
import sha256
import server/listener
import ./client { read_text, read_words }

// What a reporter remembers, through any number of connections.
pub type Reporter { pub token: Text, best: List<u8>, judged: Set<[u8; 32]> = Set() }

pub fn expect_shrinks(port: net.Port, name: Str, text: [u8], culprit: Str, format: Str? = none) {
  began = Clock.monotonic()
  var reporter = submit(port, text, format)
  expect_finishes(port, edit reporter, culprit)
  Console.print("{name}: {reporter.judged.size} offers in {Clock.monotonic() - began}")
}

pub fn expect_finishes(port: net.Port, edit reporter: Reporter, culprit: Str) {
  if not judge(port, edit reporter, culprit, max_verdicts: 500) { panic("too many offers") }
  if reporter.best != culprit.bytes { panic("the example could be smaller") }
}

pub fn submit(port: net.Port, text: [u8], format: Str? = none) -> Reporter {
  socket = net.connect("127.0.0.1", port)
  var connection = listener.wrap_outgoing(socket.id(), 1m)
  ending = if format is some(name) { " {name}\n" } else { "\n" }
  connection.send(concat(["SUBMIT {text.size}{ending}", text, "\n"]))
  ["SESSION", token] = read_words(edit connection) else panic("no session")
  Reporter { token, best: text }
}

// Resumes the session, and reports the same failure for any text that has `culprit`. Returns
// whether the session finished.
pub fn judge(port: net.Port, edit reporter: Reporter, culprit: Str, max_verdicts: Int) -> Bool {
  socket = net.connect("127.0.0.1", port)
  var connection = listener.wrap_outgoing(socket.id(), 1m), verdict_count = 0
  connection.send("RESUME {reporter.token}\n")
  loop {
    match read_words(edit connection) {
      ["TRY", number, _, size] => {
        text = read_text(edit connection, size)
        if verdict_count == max_verdicts { return false }
        if not reporter.judged.add(sha256.sha256(text)) { panic("a text was offered again") }
        if not is_subsequence(text, reporter.best) { panic("an offer didn't only remove bytes") }

        is_same = text.contains(culprit)
        if is_same { reporter.best = text }
        connection.send("{if is_same { "SAME" } else { "WORKS" }} {number}\n")
        verdict_count += 1
      }
      ["DONE", "complete", size] => {
        if read_text(edit connection, size) != reporter.best { panic("not the last one confirmed") }
        return true
      }
      else => panic("an unexpected reply")
    }
  }
}

fn is_subsequence(part: [u8], whole: [u8]) -> Bool {
  var matched = 0
  for byte in whole {
    if part.get(matched) == byte { matched += 1 }
  }

  matched == part.size
}
