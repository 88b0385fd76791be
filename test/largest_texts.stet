// Shrinks texts of the largest size, with no format.
import ./support/built_server { kill, start_server }
import ./support/reporting { expect_shrinks }
import ./support/texts { around }

fn main() {
  server = start_server()
  expect_shrinks("log lines", around("[info] all is well\n", "BUG\n"), "BUG")
  expect_shrinks("records", around(`{"a":[1,2]},`, `{"b":BUG},`), "BUG")
  expect_shrinks("the most lines", around("\n", "BUG"), "BUG")
  expect_shrinks("the most tokens", around("(", "BUG"), "BUG")

  long_culprit = "BUG".repeat(11)  // A shorter one could keep some of the letters around it.
  expect_shrinks("the longest word", around("x", long_culprit), long_culprit)
  kill(server)
}
