// The same as test/no_wait_for_largest_search.stet, with a search that takes over a minute. After
// `stet build`, run this from an empty folder, with PROGRAM and PORT set.
import ../test/support/callers { with_memory }
import ../test/support/client { server_port }
import ../test/support/reporting { max_text_size }
import ../test/support/slow_neighbors { expect_no_wait }

fn main() {
  port = server_port()
  with_memory(port, "1G", () => expect_no_wait(port, 1, max_text_size, line_count: 512))
}
