// The same as test/long_wait.stet, with a search that takes over a minute. After `stet build`, run
// this from an empty folder, with PROGRAM and PORT set.
import ../test/callers { with_memory }
import ../test/client { server_port }
import ../test/reporting { max_text_size }
import ../test/slow_neighbors { expect_no_wait }

fn main() {
  port = server_port()
  with_memory(port, "1G", () => expect_no_wait(port, 1, max_text_size, line_count: 512))
}
