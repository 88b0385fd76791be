// Plays a reporter whose test script is broken, and so never confirms the largest sample.
import ./support/built_server { kill, start_server }
import ./support/client { Client }
import ./support/texts { max_text_size }

fn main() {
  server = start_server()
  sample = "x".repeat(max_text_size)
  tokens = List.filled_by(20, _ => submit_and_reject(sample))
  kill(server)

  restarted = start_server()
  var client = Client()
  client.send("RESUME {tokens[0]}\nBEST")
  client.expect_next("UNCONFIRMED")
  client.expect_next("ERR unconfirmed")

  _ = submit_and_reject(sample)
  kill(restarted)
}

// Returns the session's token.
fn submit_and_reject(text: Str) -> Text {
  var client = Client()
  if client.submit(text) != "TRY 1 original" { panic("no first offer") }
  client.expect_reply("WORKS 1", "UNCONFIRMED")
  client.token
}
