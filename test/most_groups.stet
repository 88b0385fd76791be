// Shrinks the text that has the most groups, which takes too long to share a script.
import exec
import ./support/client { server_port, start_server }
import ./support/reporting { around, expect_shrinks }

fn main() {
  port = server_port()
  server = start_server(port)
  expect_shrinks(port, "the most groups", around("()", "BUG"), "BUG")
  _ = exec.stop(server, :kill, 10s)
}
