// Unwraps the block that has the most statements, which is the largest offer that's ever saved.
import ./support/built_server { kill, start_server }
import ./support/client { Client, offer_number, only_original }
import ./support/texts { max_text_size }

fn main() {
  server = start_server()
  count = (max_text_size - 2) / 3
  var client = Client()
  _ = client.submit("a\n" + " b\n".repeat(count), "indented")
  unwrapped = "b\n".repeat(count)
  number = reject_until(client.token, unwrapped)
  kill(server)

  restarted = start_server()
  if reject_until(client.token, unwrapped) != number { panic("the offer wasn't saved") }
  kill(restarted)
}

// Confirms only the submitted text. Returns the number under which `wanted` is offered.
fn reject_until(token: Str, wanted: [u8]) -> Int {
  var client = Client(), status = client.ask("RESUME {token}")
  while offer_number(status) is some(number)
      and (status.ends_with(" original") or status.ends_with(" structure")) {
    if client.text == wanted { return number }
    status = client.ask(only_original(number))
  }

  panic("the stage didn't offer it")
}
