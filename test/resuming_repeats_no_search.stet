// A reply can take a long while, when the search has many judged texts to skip. This checks that
// resuming in the meantime, as a client that times out does, doesn't multiply the server's work.
import tasks
import ./support/built_server { kill, start_server }
import ./support/client { Client }
import ./support/slow_search { begin_slow_session, longest_wait, reject_offers, search_patience }

const retry_count = 100

fn main() {
  server = start_server()
  alone = longest_wait()
  token = begin_slow_session()
  _ = reject_offers(token, last: alone.number - 1)
  began = Clock.monotonic()
  _ = tasks.all(
    () => reject_offers(token, last: alone.number),
    () => tasks.map_index(retry_count, _ => resume_until_past(token, alone.number)),
  )

  crowded = Clock.monotonic() - began
  kill(server)
  Console.print("one search took {alone.time}, and with {retry_count} retries {crowded}")
  if crowded > alone.time * 10 { panic("the retries repeated the search") }
}

fn resume_until_past(token: Str, number: Int) {
  var client = Client(patience: search_patience)
  loop {
    offered = client.expect_offer("RESUME {token}")
    if offered == number + 1 { return }
    if offered != number { panic("an unexpected offer") }
  }
}
