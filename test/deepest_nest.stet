// Shrinks the deepest nest that the server accepts, for a parser whose stack overflows on it.
import ./support/built_server { kill, start_server }
import ./support/client { Client, offer_number, verdict }

const fatal_depth = 1000

fn nest(depth: Size) -> Text { "[".repeat(depth) + "]".repeat(depth) }

fn overflows(text: [u8]) -> Bool {
  text.size >= 2 * fatal_depth and text == nest(text.size / 2).bytes
}

fn main() {
  server = start_server()
  var client = Client(), best = nest(8 << 20).into_bytes(), status = client.submit(best)
  while offer_number(status) is some(number) {
    if number == 50 and best.size > 4 * fatal_depth { panic("it's still large") }
    is_same = overflows(client.text)
    if is_same { best = client.text }
    status = client.ask(verdict(number, is_same))
  }

  if status != "DONE complete" { panic("got {status}") }
  if client.text != nest(fatal_depth).bytes { panic("the wrong example") }
  kill(server)
}
