// The same as test/no_wait_for_largest_search.stet, with a search that takes over a minute. After
// `stet build`, run this from an empty folder, with PROGRAM and PORT set.
import ../test/support/built_server { with_memory }
import ../test/support/slow_neighbors { expect_no_wait }
import ../test/support/texts { max_text_size }

fn main() {
  with_memory("1G", () => expect_no_wait(1, max_text_size, line_count: 512))
}
