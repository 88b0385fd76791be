// Checks that slow searches don't make me wait, where memory can hold mine too.
import ./support/callers { with_memory }
import ./support/client { server_port }
import ./support/reporting { max_text_size }
import ./support/slow_neighbors { expect_no_wait }

fn main() {
  port = server_port()
  with_memory(port, "1G", () => expect_no_wait(port, 1, max_text_size, line_count: 32))
}
