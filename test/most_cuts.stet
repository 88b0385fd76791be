// Unwraps the block that has the most statements, which is the largest offer that's ever saved.
import net
import server/listener
import ./support/built_server { kill, server_port, start_server }
import ./support/client { read_text, read_words }
import ./support/reporting { submit }
import ./support/texts { max_text_size }

fn main() {
  port = server_port()
  server = start_server()
  count = (max_text_size - 2) / 3
  token = submit(port, "a\n" + " b\n".repeat(count), "indented").token
  unwrapped = "b\n".repeat(count)
  number = reject_until(port, token, unwrapped)
  kill(server)

  restarted = start_server()
  if reject_until(port, token, unwrapped) != number { panic("the offer wasn't saved") }
  kill(restarted)
}

// Confirms only the submitted text. Returns the number under which `wanted` is offered.
fn reject_until(port: net.Port, token: Str, wanted: [u8]) -> Text {
  socket = net.connect("127.0.0.1", port)
  var connection = listener.wrap_outgoing(socket.id(), 1m)
  connection.send("RESUME {token}\n")
  loop {
    ["TRY", number, "original" | "structure", size] =
      read_words(edit connection) else panic("the stage didn't offer it")
    if read_text(edit connection, size) == wanted { return number }
    connection.send("{if number == "1" { "SAME" } else { "WORKS" }} {number}\n")
  }
}
