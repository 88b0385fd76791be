// A reporter who checks the rules for itself, with none of the server's code.
import sha256
import ./client { Client, offer_number, verdict }

// What a reporter remembers, through any number of connections.
pub type Reporter { token: Text, best: List<u8>, judged: Set<[u8; 32]> = Set() }

// Starts a session, and leaves without reading its first offer.
pub fn Reporter.new(text: [u8], format: Str? = none) -> Reporter {
  var client = Client()
  client.begin_session(text, format)
  Reporter { token: client.token, best: text }
}

pub fn expect_shrinks(name: Str, text: [u8], culprit: Str, format: Str? = none) {
  began = Clock.monotonic()
  var reporter = Reporter(text, format)
  reporter.expect_finishes(culprit)
  Console.print("{name}: {reporter.judged.size} offers in {Clock.monotonic() - began}")
}

pub fn Reporter.expect_finishes(edit self, culprit: Str) {
  if not @judge(culprit, max_verdicts: 500) { panic("too many offers") }
  if @best != culprit.bytes { panic("the example could be smaller") }
}

// Resumes the session, and reports the same failure for any text that has `culprit`. Returns
// whether the session finished.
pub fn Reporter.judge(edit self, culprit: Str, max_verdicts: Int) -> Bool {
  var client = Client(), status = client.ask("RESUME {@token}"), verdict_count = 0
  while offer_number(status) is some(number) {
    if verdict_count == max_verdicts { return false }
    if not @judged.add(sha256.sha256(client.text)) { panic("a text was offered again") }
    if not is_subsequence(client.text, @best) { panic("an offer didn't only remove bytes") }

    is_same = client.text.contains(culprit)
    if is_same { @best = client.text }
    status = client.ask(verdict(number, is_same))
    verdict_count += 1
  }

  if status != "DONE complete" { panic("got {status}") }
  if client.text != @best { panic("not the last one confirmed") }
  true
}

fn is_subsequence(part: [u8], whole: [u8]) -> Bool {
  var matched = 0
  for byte in whole {
    if part.get(matched) == byte { matched += 1 }
  }

  matched == part.size
}
