// Sends a whole session in one write, and closes the sending side. Each request gets its reply.
import ./support/built_server { kill, start_server }
import ./support/client { Client }

fn main() {
  server = start_server()
  var client = Client()
  client.send("SUBMIT 3\na b\nSAME 1\nWORKS 2\nSAME 2\nBEST\nFORGET")
  client.stop_sending()

  if not client.receive().starts_with("SESSION ") { panic("no session") }
  client.expect_next("TRY 1 original", "a b".bytes)
  client.expect_next("TRY 2 lines", "".bytes)
  client.expect_next("TRY 3 words", "a ".bytes)
  client.expect_next("ERR stale")
  client.expect_next("BEST", "a b".bytes)
  client.expect_next("FORGOTTEN")
  kill(server)
}
