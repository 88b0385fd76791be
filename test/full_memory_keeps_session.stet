// However full strangers make the memory, and wherever my session has got to, I keep my connection
// and can fetch my example, forget my session, or go on once they've left.
import ./support/built_server { with_memory }
import ./support/client { Client, long_wait, mine, offer_number, only_original, theirs }
import ./support/texts { numbers }

const size = 4 << 20

fn main() {
  // One long word takes the most memory to search, and lines take little.
  for text in ["x".repeat(size).into_bytes(), numbers(1 << 10, size)] {
    for number in 1..=3 {
      // With a few more than this, the server has no room to read their texts.
      for stranger_count in [77, 92] {
        with_memory("160M", () => play(text, number, stranger_count))
      }
    }
  }
}

// The strangers come while offer `number` is open.
fn play(text: [u8], number: Int, stranger_count: Int) {
  var me = reach(text, number), twin = reach(text, number)
  var strangers = crowd(stranger_count)

  reply = me.ask(only_original(number))
  Console.print("with {strangers.size} MiB from strangers, {only_original(number)} got {reply}")
  is_saved = reply != "ERR down"
  if is_saved and reply != "ERR busy" and offer_number(reply) != number + 1 { panic("got {reply}") }
  if is_saved or number > 1 { me.expect_best(text) }

  var again = Client(mine, long_wait)
  for token in [copy me.token, copy twin.token] {
    resumed = again.ask("RESUME {token}")
    if resumed != "ERR busy" and offer_number(resumed) is none { panic("got {resumed}") }
    if number > 1 { again.expect_best(text) }
  }

  again.expect_reply("FORGET", "FORGOTTEN")

  for edit stranger in strangers { stranger.expect_reply("FORGET", "FORGOTTEN") }
  resumed = me.ask("RESUME {me.token}")
  open = if is_saved { number + 1 } else { number }
  if offer_number(resumed) != open { panic("got {resumed}") }
}

fn reach(text: [u8], number: Int) -> Client {
  var client = Client(mine, long_wait), reply = client.submit(text)
  for judged in 1..number { reply = client.ask(only_original(judged)) }
  if offer_number(reply) != number { panic("got {reply} with memory to spare") }
  client
}

// Each submits 1 MiB.
fn crowd(count: Int) -> List<Client> {
  List.filled_by(count, _ => {
    var stranger = Client(theirs, long_wait)
    _ = stranger.submit(numbers(1, 1 << 20))
    stranger
  })
}
