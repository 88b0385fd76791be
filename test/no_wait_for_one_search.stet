// Checks that a small session gets its replies while another session's slow search is running.
import tasks
import ./support/built_server { kill, start_server }
import ./support/client { Client }
import ./support/slow_search { longest_wait, search_patience, Wait }

shared port Finishes = Times { add, count_during }

// When each small session ended.
type Times { all: List<MonotonicTime> = [] }

fn Times.add(edit self, time: MonotonicTime) { @all.push(time) }

fn Times.count_during(self, wait: Wait) -> Int {
  @all.count(time => wait.began < time < wait.began + wait.time)
}

fn main() {
  server = start_server()
  with Finishes = Times {} {
    slowest = tasks.cancel_when(
      () => longest_wait(),
      () => {
        keep_playing() catch e {
          if not tasks.is_canceled() { panic("a small session failed: {e}") }
        }
      },
    )

    count = Finishes.count_during(slowest)
    kill(server)
    Console.print("{count} small sessions ended during a search that took {slowest.time}")

    // One could end just before the search starts, and one just after it's over.
    if count <= 2 { panic("the small sessions waited for the search") }
  }
}

fn keep_playing() {
  var client = Client(patience: search_patience)
  while tasks.sleep(20ms) is :woke {
    play_small_session(edit client)
    Finishes.add(Clock.monotonic())
  }
}

fn play_small_session(edit client: Client) {
  if client.submit("a b") != "TRY 1 original" { panic("no first offer") }
  client.expect_reply("SAME 1", "TRY 2 lines")
  client.expect_reply("SAME 2", "DONE complete", "".bytes)
  client.expect_reply("FORGET", "FORGOTTEN")
}
