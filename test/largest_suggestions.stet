// Suggests texts for the largest example that the built server accepts.
import net
import server/listener
import ./support/built_server { kill, server_port, start_server }
import ./support/client { read_text, read_words }
import ./support/reporting { submit }
import ./support/texts { max_text_size }

fn main() {
  port = server_port()
  server = start_server()
  example = "a".repeat(max_text_size)
  token = submit(port, example).token
  complete_and_suggest(port, token, example)
  kill(server)

  restarted = start_server()
  socket = net.connect("127.0.0.1", port)
  var connection = listener.wrap_outgoing(socket.id(), 1m)
  expect_reply(edit connection, "RESUME {token}", "TRY 27 suggested", example[..10_000_000])
  expect_reply(edit connection, "WORKS 27", "DONE complete", example)

  // The search has offered the texts that are one and two bytes shorter.
  largest = example[..max_text_size - 3]
  expect_reply(edit connection, suggesting(largest), "TRY 28 suggested", largest)
  expect_reply(edit connection, "DIFFERENT 28", "DONE complete", example)

  connection.send("{suggesting("b" + largest)}\n{suggesting(example)}\nSUGGEST 16777217\n")
  for reason in ["unsuitable", "unsuitable", "too_large"] {
    if read_words(edit connection) != ["ERR", reason] { panic("it wasn't refused") }
  }

  kill(restarted)
}

// Confirms only the submitted text, and leaves a suggestion open.
fn complete_and_suggest(port: net.Port, token: Str, example: Str) {
  socket = net.connect("127.0.0.1", port)
  var connection = listener.wrap_outgoing(socket.id(), 1m)
  connection.send("RESUME {token}\n")
  for number in 1..=26 {
    ["TRY", _, _, size] = read_words(edit connection) else panic("no offer")
    _ = read_text(edit connection, size)
    if number < 26 {
      connection.send("{if number == 1 { "SAME" } else { "WORKS" }} {number}\n")
    }
  }

  expect_reply(edit connection, "WORKS 26", "DONE complete", example)
  idea = example[..10_000_000]
  expect_reply(edit connection, suggesting(idea), "TRY 27 suggested", idea)
}

fn suggesting(text: Str) -> Text { "SUGGEST {text.size}\n{text}" }

fn expect_reply(edit connection: listener.Connection, request: Str, heading: Str, text: Str) {
  began = Clock.monotonic()
  connection.send("{request}\n")
  if read_words(edit connection).join(" ") != "{heading} {text.size}" { panic("the wrong status") }
  if read_text(edit connection, "{text.size}") != text.bytes { panic("the wrong text") }
  if Clock.monotonic() - began > 10s { panic("a reply was slow") }
}
