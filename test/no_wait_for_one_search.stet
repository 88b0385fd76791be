// Checks that a small session gets its replies while another session's slow search is running.
import net
import tasks
import server/listener
import ./support/built_server { kill, server_port, start_server }
import ./support/client { read_text, read_words, verdict }
import ./support/slow_search { longest_wait, Wait }

shared port Finishes = Times { add, count_during }

// When each small session ended.
type Times { all: List<MonotonicTime> = [] }

fn Times.add(edit self, time: MonotonicTime) { @all.push(time) }

fn Times.count_during(self, wait: Wait) -> Int {
  @all.count(time => wait.began < time < wait.began + wait.time)
}

fn main() {
  port = server_port()
  server = start_server()
  with Finishes = Times {} {
    slowest = tasks.cancel_when(
      () => longest_wait(),
      () => {
        keep_playing(port) catch e {
          if not tasks.is_canceled() { panic("a small session failed: {e}") }
        }
      },
    )

    count = Finishes.count_during(slowest)
    kill(server)
    Console.print("{count} small sessions ended during a search that took {slowest.time}")

    // One could end just before the search starts, and one just after it's over.
    if count <= 2 { panic("the small sessions waited for the search") }
  }
}

fn keep_playing(port: net.Port) {
  socket = net.connect("127.0.0.1", port)
  var connection = listener.wrap_outgoing(socket.id(), 5m)
  while tasks.sleep(20ms) is :woke {
    play_small_session(edit connection)
    Finishes.add(Clock.monotonic())
  }
}

fn play_small_session(edit connection: listener.Connection) {
  connection.send("SUBMIT 3\na b\n")
  if read_words(edit connection) is not ["SESSION", _] { panic("no session") }
  for verdict in ["SAME 1", "SAME 2"] {
    ["TRY", _, _, size] = read_words(edit connection) else panic("no offer")
    _ = read_text(edit connection, size)
    connection.send("{verdict}\n")
  }

  if read_words(edit connection) is not ["DONE", "complete", "0"] { panic("it didn't finish") }
  _ = read_text(edit connection, "0")
  connection.send("FORGET\n")
  if read_words(edit connection) is not ["FORGOTTEN"] { panic("it wasn't forgotten") }
}
