// Checks that slow searches don't make me wait, where memory can hold mine too.
import ./support/built_server { with_memory }
import ./support/slow_neighbors { expect_no_wait }
import ./support/texts { max_text_size }

fn main() {
  with_memory("1G", () => expect_no_wait(1, max_text_size, line_count: 32))
}
