// Shrinks the largest text where others' texts, or a low limit, leave little memory to search it.
import net
import ./support/callers { Caller, confirm, mine, numbers, theirs, with_memory }
import ./support/client { server_port }
import ./support/reporting { max_text_size }

fn main() {
  port = server_port()
  text = numbers(1 << 21, max_text_size)
  with_memory(port, "1G", () => beside_a_stranger(port, text))
  with_memory(port, "512M", () => {
    var me = confirm(port, mine, text)
    expect_way_out(port, edit me, text, "TRY 2 lines")
  })
}

fn beside_a_stranger(port: net.Port, text: [u8]) {
  var me = confirm(port, mine, text), stranger = Caller(port, theirs)
  for _ in 0..16 {
    if stranger.submit(text) != "TRY 1 original" { panic("the stranger was refused") }
  }

  me.expect_reply("WORKS 2", "TRY 3 lines")
  expect_way_out(port, edit me, text, "TRY 3 lines")
}

fn expect_way_out(port: net.Port, edit me: Caller, example: [u8], status: Str) {
  me.expect_best(example)

  var again = Caller(port, mine)
  again.expect_reply("RESUME {me.token}", status)
  again.expect_best(example)
  again.expect_reply("FORGET", "FORGOTTEN")
}
