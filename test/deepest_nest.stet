// Shrinks the deepest nest that the server accepts, for a parser whose stack overflows on it.
import net
import server/listener
import ./support/built_server { kill, server_port, start_server }
import ./support/client { read_text, read_words }

const fatal_depth = 1000

fn nest(depth: Size) -> Text { "[".repeat(depth) + "]".repeat(depth) }

fn overflows(text: [u8]) -> Bool {
  text.size >= 2 * fatal_depth and text == nest(text.size / 2).bytes
}

fn main() {
  port = server_port()
  server = start_server()
  socket = net.connect("127.0.0.1", port)
  var connection = listener.wrap_outgoing(socket.id(), 1m), best = nest(8 << 20).into_bytes()
  connection.send(concat(["SUBMIT {best.size}\n", best, "\n"]))
  if read_words(edit connection) is not ["SESSION", _] { panic("no session") }

  loop {
    match read_words(edit connection) {
      ["TRY", number, _, size] => {
        if number == "50" and best.size > 4 * fatal_depth { panic("it's still large") }
        text = read_text(edit connection, size)
        is_same = overflows(text)
        if is_same { best = text }
        connection.send("{if is_same { "SAME" } else { "WORKS" }} {number}\n")
      }
      ["DONE", "complete", size] => {
        if read_text(edit connection, size) != nest(fatal_depth).bytes {
          panic("the wrong example")
        }

        break
      }
      else => panic("an unexpected reply")
    }
  }

  kill(server)
}
