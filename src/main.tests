// These tests run the real main on a simulated network, disk and clock.
import server/scenarios { checkpoint, send_sigterm, write_bytes }

with scenarios

fn with_server(scenario: fn()) {
  scenarios.run(main, settings: ["--listen", "127.0.0.1:8090"], scenario)
}

// Sends text on the named connection, which stays open. Returns the reply, which is empty if there
// wasn't one.
fn send(connection: Str, text: Str) -> Text {
  write_bytes(connection, text, 10s).bytes().utf8_lossy()
}

// Starts a session, and returns its token.
fn submit(connection: Str, text: Str) -> Text {
  reply = send(connection, "SUBMIT {text.size}\n{text}\n")
  reply.cut('\n').0.strip_prefix("SESSION ") else panic("no session: {reply}")
}

test "each submission gets a token of its own" {
  with_server(() => {
    (first, second) = (submit("ann", "a b"), submit("ann", "a b"))
    expect first.size == 32 and second.size == 32 and first != second
  })
}

test "a malformed request closes the connection, and the lines after it aren't run" {
  with_server(() => {
    for at, (request, rejection) in [
      ("HELLO", "syntax"),
      ("", "syntax"),
      ("SUBMIT", "syntax"),
      ("SUBMIT -1", "syntax"),
      ("SUBMIT 2\nabc", "syntax"),
      ("SUBMIT 16777217", "too_large"),
      ("SUBMIT {"0".repeat(200)}"[..], "syntax"),
    ] {
      reply = write_bytes("client-{at}", "{request}\nSUBMIT 1\na\n", 10s)
      expect reply.bytes() == "ERR {rejection}\n"
      expect reply.is_closed()
    }
  })
}

test "a shutdown doesn't wait for an idle client" {
  with_server(() => {
    _ = submit("ann", "a b")
    since = checkpoint()
    send_sigterm()
    expect since.exit_codes() == [0]
    elapsed_ms = checkpoint().at - since.at
    expect elapsed_ms < 1000
  })
}
