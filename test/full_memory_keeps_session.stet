// However full strangers make the memory, and wherever my session has got to, I keep my connection
// and can fetch my example, forget my session, or go on once they've left.
import net
import ./support/callers { Caller, mine, numbers, theirs, with_memory }
import ./support/client { server_port }

const size = 4 << 20

fn main() {
  port = server_port()

  // One long word takes the most memory to search, and lines take little.
  for text in ["x".repeat(size).into_bytes(), numbers(1 << 10, size)] {
    for number in 1..=3 {
      // With a few more than this, the server has no room to read their texts.
      for stranger_count in [77, 92] {
        with_memory(port, "160M", () => play(port, text, number, stranger_count))
      }
    }
  }
}

// The strangers come while offer `number` is open.
fn play(port: net.Port, text: [u8], number: Int, stranger_count: Int) {
  var me = reach(port, text, number), twin = reach(port, text, number)
  var strangers = crowd(port, stranger_count)

  reply = me.ask(verdict(number))
  Console.print("with {strangers.size} MiB from strangers, {verdict(number)} got {reply}")
  is_saved = reply != "ERR down"
  if is_saved and reply != "ERR busy" and not is_offer(reply, number + 1) { panic("got {reply}") }
  if is_saved or number > 1 { me.expect_best(text) }

  var again = Caller(port, mine)
  for token in [copy me.token, copy twin.token] {
    resumed = again.ask("RESUME {token}")
    if resumed != "ERR busy" and not resumed.starts_with("TRY ") { panic("got {resumed}") }
    if number > 1 { again.expect_best(text) }
  }

  again.expect_reply("FORGET", "FORGOTTEN")

  for edit stranger in strangers { stranger.expect_reply("FORGET", "FORGOTTEN") }
  resumed = me.ask("RESUME {me.token}")
  if not is_offer(resumed, if is_saved { number + 1 } else { number }) { panic("got {resumed}") }
}

// Only the submitted text is confirmed.
fn verdict(number: Int) -> Text { "{if number == 1 { "SAME" } else { "WORKS" }} {number}" }

fn is_offer(reply: Str, number: Int) -> Bool { reply.starts_with("TRY {number} ") }

fn reach(port: net.Port, text: [u8], number: Int) -> Caller {
  var caller = Caller(port, mine), reply = caller.submit(text)
  for judged in 1..number { reply = caller.ask(verdict(judged)) }
  if not is_offer(reply, number) { panic("got {reply} with memory to spare") }
  caller
}

// Each submits 1 MiB.
fn crowd(port: net.Port, count: Int) -> List<Caller> {
  List.filled_by(count, _ => {
    var stranger = Caller(port, theirs)
    reply = stranger.submit(numbers(1, 1 << 20))
    if stranger.token.is_empty() { panic("a stranger got {reply}") }
    stranger
  })
}
