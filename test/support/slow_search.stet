// A session in which one reply takes seconds, because the search has many judged texts to skip.
import ./client { Client, only_original }
import ./texts { numbers }

// How long a client waits for that reply.
pub const search_patience = 5m

// A verdict, when it was sent, and how long its reply took.
pub data Wait { number: Int, began: MonotonicTime, time: Duration }

// Plays a new session until it's past that reply.
pub fn longest_wait() -> Wait {
  reject_offers(begin_slow_session(), last: 2500).max_by(wait => wait.time) else panic("no offers")
}

// Returns the session's token.
pub fn begin_slow_session() -> Text {
  // Each line is one word, so the words stage begins by skipping all that the lines stage offered.
  var client = Client()
  client.begin_session(numbers(1000, 201_000))
  client.token
}

// Confirms only the submitted text, and stops after the verdict on offer `last`.
pub fn reject_offers(token: Str, last: Int) -> List<Wait> {
  var client = Client(patience: search_patience), waits = List<Wait>()
  var number = client.expect_offer("RESUME {token}")
  while number <= last {
    began = Clock.monotonic()
    next = client.expect_offer(only_original(number))
    waits.push(Wait { number, began, time: Clock.monotonic() - began })
    number = next
  }

  waits
}
