// Plays a reporter whose test script is broken, and so never confirms the largest sample.
import net
import server/listener
import ./support/built_server { kill, server_port, start_server }
import ./support/client { read_text, read_words }

fn main() {
  port = server_port()
  server = start_server()
  sample = "x".repeat(16 << 20)
  tokens = List.filled_by(20, _ => submit_and_reject(port, sample))
  kill(server)

  restarted = start_server()
  socket = net.connect("127.0.0.1", port)
  var connection = listener.wrap_outgoing(socket.id(), 1m)
  connection.send("RESUME {tokens[0]}\nBEST\n")
  if read_words(edit connection) is not ["UNCONFIRMED"] { panic("the status changed") }
  if read_words(edit connection) is not ["ERR", "unconfirmed"] { panic("there's an example") }

  _ = submit_and_reject(port, sample)
  kill(restarted)
}

// Returns the session's token.
fn submit_and_reject(port: net.Port, text: Str) -> Text {
  socket = net.connect("127.0.0.1", port)
  var connection = listener.wrap_outgoing(socket.id(), 1m)
  connection.send("SUBMIT {text.size}\n{text}\n")
  ["SESSION", token] = read_words(edit connection) else panic("the text was refused")
  ["TRY", "1", _, size] = read_words(edit connection) else panic("no first offer")
  _ = read_text(edit connection, size)

  connection.send("WORKS 1\n")
  if read_words(edit connection) is not ["UNCONFIRMED"] { panic("the session went on") }
  token
}
