// A reply can take a long while, when the search has many judged texts to skip. This checks that
// resuming in the meantime, as a client that times out does, doesn't multiply the server's work.
import exec
import net
import tasks
import server/listener
import ./client { read_text, read_words, server_port, start_server }

const retry_count = 100

// A verdict, and how long its reply took.
data Wait { number: Int, time: Duration }

fn main() {
  port = server_port()
  server = start_server(port)

  // Each line is one word, so the words stage begins by skipping all that the lines stage offered.
  text = List.filled_by(1000, i => "{i.zero_pad(200)}\n").join("")
  alone = reject_offers(port, submit(port, text), last: 2500).max_by(wait => wait.time)
    else panic("no offers")

  token = submit(port, text)
  _ = reject_offers(port, token, last: alone.number - 1)
  began = Clock.monotonic()
  _ = tasks.all(
    () => reject_offers(port, token, last: alone.number),
    () => tasks.map_index(retry_count, _ => resume_until_past(port, token, alone.number)),
  )

  crowded = Clock.monotonic() - began
  _ = exec.stop(server, :kill, 10s)
  Console.print("one search took {alone.time}, and with {retry_count} retries {crowded}")
  if crowded > alone.time * 10 { panic("the retries repeated the search") }
}

// Returns the session's token.
fn submit(port: net.Port, text: Str) -> Text {
  socket = net.connect("127.0.0.1", port)
  var connection = listener.wrap_outgoing(socket.id(), 1m)
  connection.send("SUBMIT {text.size}\n{text}\n")
  ["SESSION", token] = read_words(edit connection) else panic("no session")
  token
}

// Confirms only the submitted text, and stops after the verdict on offer `last`.
fn reject_offers(port: net.Port, token: Str, last: Int) -> List<Wait> {
  socket = net.connect("127.0.0.1", port)
  var connection = listener.wrap_outgoing(socket.id(), 5m), waits = List<Wait>()
  var number = ask(edit connection, "RESUME {token}")
  while number <= last {
    began = Clock.monotonic()
    next = ask(edit connection, "{if number == 1 { "SAME" } else { "WORKS" }} {number}")
    waits.push(Wait { number, time: Clock.monotonic() - began })
    number = next
  }

  waits
}

fn resume_until_past(port: net.Port, token: Str, number: Int) {
  socket = net.connect("127.0.0.1", port)
  var connection = listener.wrap_outgoing(socket.id(), 5m)
  loop {
    offered = ask(edit connection, "RESUME {token}")
    if offered == number + 1 { return }
    if offered != number { panic("an unexpected offer") }
  }
}

// Returns the number of the offer that comes back.
fn ask(edit connection: listener.Connection, request: Str) -> Int {
  connection.send("{request}\n")
  ["TRY", number, _, size] = read_words(edit connection) else panic("an unexpected reply")
  _ = read_text(edit connection, size)
  number.to_int() else panic("no number")
}
