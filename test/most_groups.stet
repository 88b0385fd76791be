// Shrinks the text that has the most groups, which takes too long to share a script.
import ./support/built_server { kill, start_server }
import ./support/reporting { expect_shrinks }
import ./support/texts { around }

fn main() {
  server = start_server()
  expect_shrinks("the most groups", around("()", "BUG"), "BUG")
  kill(server)
}
