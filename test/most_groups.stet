// Shrinks the text that has the most groups, which takes too long to share a script.
import ./support/built_server { kill, server_port, start_server }
import ./support/reporting { expect_shrinks }
import ./support/texts { around }

fn main() {
  port = server_port()
  server = start_server()
  expect_shrinks(port, "the most groups", around("()", "BUG"), "BUG")
  kill(server)
}
