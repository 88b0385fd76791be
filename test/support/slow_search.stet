// A session in which one reply takes seconds, because the search has many judged texts to skip.
import net
import server/listener
import ./client { read_text, read_words }

// A verdict, when it was sent, and how long its reply took.
pub data Wait { number: Int, began: MonotonicTime, time: Duration }

// Plays a new session until it's past that reply.
pub fn longest_wait(port: net.Port) -> Wait {
  reject_offers(port, begin_slow_session(port), last: 2500).max_by(wait => wait.time)
    else panic("no offers")
}

// Returns the session's token.
pub fn begin_slow_session(port: net.Port) -> Text {
  // Each line is one word, so the words stage begins by skipping all that the lines stage offered.
  text = List.filled_by(1000, i => "{i.zero_pad(200)}\n").join("")

  socket = net.connect("127.0.0.1", port)
  var connection = listener.wrap_outgoing(socket.id(), 1m)
  connection.send("SUBMIT {text.size}\n{text}\n")
  ["SESSION", token] = read_words(edit connection) else panic("no session")
  token
}

// Confirms only the submitted text, and stops after the verdict on offer `last`.
pub fn reject_offers(port: net.Port, token: Str, last: Int) -> List<Wait> {
  socket = net.connect("127.0.0.1", port)
  var connection = listener.wrap_outgoing(socket.id(), 5m), waits = List<Wait>()
  var number = ask(edit connection, "RESUME {token}")
  while number <= last {
    began = Clock.monotonic()
    next = ask(edit connection, "{if number == 1 { "SAME" } else { "WORKS" }} {number}")
    waits.push(Wait { number, began, time: Clock.monotonic() - began })
    number = next
  }

  waits
}

// Returns the number of the offer that comes back.
pub fn ask(edit connection: listener.Connection, request: Str) -> Int {
  connection.send("{request}\n")
  ["TRY", number, _, size] = read_words(edit connection) else panic("an unexpected reply")
  _ = read_text(edit connection, size)
  number.to_int() else panic("no number")
}
