// Times my replies while another address's searches are slow, on a server with limited memory.
import tasks
import ./client { confirm, mine, theirs }
import ./texts { numbers }

// Each of their `session_count` texts has `size` bytes in `line_count` lines, a power of two. A
// line is one word, so their words stage begins by skipping all that the lines stage offered.
pub fn expect_no_wait(session_count: Size, size: Size, line_count: Size) {
  text = numbers(line_count, size)
  var neighbors = List.filled_by(session_count, _ => confirm(theirs, text))
  tasks.each(edit neighbors, (_, neighbor) => {
    for number in 2..2 * line_count {
      neighbor.expect_reply("WORKS {number}", "TRY {number + 1} lines")
    }
  })

  lines = List.filled_by(100_000, i => "line {i}\n").join("")
  var sessions = [3000, 1 << 20].map(my_size => confirm(mine, lines.bytes[..my_size]))
  tasks.cancel_when_with(
    edit neighbors,
    () => {
      _ = tasks.sleep(300ms)
      for edit me in sessions {
        began = Clock.monotonic()
        me.expect_reply("WORKS 2", "TRY 3 lines")
        if Clock.monotonic() - began > 5s { panic("my reply was slow") }
      }
    },
    lent => tasks.each(edit lent, (_, neighbor) => {
      _ = neighbor.ask("WORKS {2 * line_count}") catch _ { "" }
      if not tasks.is_canceled() { panic("their reply came before mine") }
    }),
  )
}
