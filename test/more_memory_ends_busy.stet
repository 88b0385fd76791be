// A search that doesn't fit gets ERR busy, and goes on after a restart with more memory.
import ./support/built_server { kill, start_server }
import ./support/client { Client, confirm, long_wait, mine }
import ./support/texts { max_text_size }

fn main() {
  server = start_server("256M")
  text = "x".repeat(max_text_size).into_bytes()
  var me = confirm(mine, text)
  me.expect_reply("WORKS 2", "ERR busy")
  me.expect_best(text)
  kill(server)

  restarted = start_server("1G")
  var again = Client(mine, long_wait)
  again.expect_reply("RESUME {me.token}", "TRY 3 words", text[..8_388_608])
  kill(restarted)
}
