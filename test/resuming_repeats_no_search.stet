// A reply can take a long while, when the search has many judged texts to skip. This checks that
// resuming in the meantime, as a client that times out does, doesn't multiply the server's work.
import net
import tasks
import server/listener
import ./support/built_server { kill, server_port, start_server }
import ./support/slow_search { ask, begin_slow_session, longest_wait, reject_offers }

const retry_count = 100

fn main() {
  port = server_port()
  server = start_server()
  alone = longest_wait(port)
  token = begin_slow_session(port)
  _ = reject_offers(port, token, last: alone.number - 1)
  began = Clock.monotonic()
  _ = tasks.all(
    () => reject_offers(port, token, last: alone.number),
    () => tasks.map_index(retry_count, _ => resume_until_past(port, token, alone.number)),
  )

  crowded = Clock.monotonic() - began
  kill(server)
  Console.print("one search took {alone.time}, and with {retry_count} retries {crowded}")
  if crowded > alone.time * 10 { panic("the retries repeated the search") }
}

fn resume_until_past(port: net.Port, token: Str, number: Int) {
  socket = net.connect("127.0.0.1", port)
  var connection = listener.wrap_outgoing(socket.id(), 5m)
  loop {
    offered = ask(edit connection, "RESUME {token}")
    if offered == number + 1 { return }
    if offered != number { panic("an unexpected offer") }
  }
}
