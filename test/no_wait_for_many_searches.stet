// Checks that no number of slow searches makes me wait for one, however much memory they could
// take.
import ./support/callers { with_memory }
import ./support/client { server_port }
import ./support/slow_neighbors { expect_no_wait }

fn main() {
  port = server_port()
  with_memory(port, "256M", () => expect_no_wait(port, 1, 4 << 20, line_count: 128))
  with_memory(port, "256M", () => expect_no_wait(port, 3, 2 << 20, line_count: 128))
  with_memory(port, "256M", () => expect_no_wait(port, 12, 1 << 20, line_count: 64))
}
