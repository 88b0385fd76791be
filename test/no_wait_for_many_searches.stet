// Checks that no number of slow searches makes me wait for one, however much memory they could
// take.
import ./support/built_server { with_memory }
import ./support/slow_neighbors { expect_no_wait }

fn main() {
  with_memory("256M", () => expect_no_wait(1, 4 << 20, line_count: 128))
  with_memory("256M", () => expect_no_wait(3, 2 << 20, line_count: 128))
  with_memory("256M", () => expect_no_wait(12, 1 << 20, line_count: 64))
}
