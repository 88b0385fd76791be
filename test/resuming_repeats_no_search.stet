// A reply can take a long while, when the search has many judged texts to skip. This checks that
// resuming in the meantime, as a client that times out does, doesn't multiply the server's work.
import exec
import net
import tasks
import server/listener
import ./support/client { server_port, start_server }
import ./support/slow_search { ask, reject_offers }

const retry_count = 100

fn main() {
  port = server_port()
  server = start_server(port)
  alone = slow_search.longest_wait(port)
  token = slow_search.submit(port)
  _ = reject_offers(port, token, last: alone.number - 1)
  began = Clock.monotonic()
  _ = tasks.all(
    () => reject_offers(port, token, last: alone.number),
    () => tasks.map_index(retry_count, _ => resume_until_past(port, token, alone.number)),
  )

  crowded = Clock.monotonic() - began
  _ = exec.stop(server, :kill, 10s)
  Console.print("one search took {alone.time}, and with {retry_count} retries {crowded}")
  if crowded > alone.time * 10 { panic("the retries repeated the search") }
}

fn resume_until_past(port: net.Port, token: Str, number: Int) {
  socket = net.connect("127.0.0.1", port)
  var connection = listener.wrap_outgoing(socket.id(), 5m)
  loop {
    offered = ask(edit connection, "RESUME {token}")
    if offered == number + 1 { return }
    if offered != number { panic("an unexpected offer") }
  }
}
