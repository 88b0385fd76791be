// Shrinks the largest text where others' texts, or a low limit, leave little memory to search it.
import ./support/built_server { with_memory }
import ./support/client { Client, confirm, long_wait, mine, theirs }
import ./support/texts { max_text_size, numbers }

fn main() {
  text = numbers(1 << 21, max_text_size)
  with_memory("1G", () => beside_a_stranger(text))
  with_memory("512M", () => {
    var me = confirm(mine, text)
    expect_way_out(edit me, text, "TRY 2 lines")
  })
}

fn beside_a_stranger(text: [u8]) {
  var me = confirm(mine, text), stranger = Client(theirs, long_wait)
  for _ in 0..16 {
    if stranger.submit(text) != "TRY 1 original" { panic("the stranger was refused") }
  }

  me.expect_reply("WORKS 2", "TRY 3 lines")
  expect_way_out(edit me, text, "TRY 3 lines")
}

fn expect_way_out(edit me: Client, example: [u8], status: Str) {
  me.expect_best(example)

  var again = Client(mine, long_wait)
  again.expect_reply("RESUME {me.token}", status)
  again.expect_best(example)
  again.expect_reply("FORGET", "FORGOTTEN")
}
