// shrink --listen HOST:PORT [--data DIR]
//
// Shrinks a troublesome text by asking its reporter about smaller versions of it. README.md
// describes the protocol.
import cli
import net
import system
import tasks
import server/listener
import server/saved_state
import server/slots
import ./expiry
import ./room
import ./search
import ./state { database, State }
import ./talk

// However many connections wait for an offer, they mustn't each search for it. So a search is only
// made in a slot, and only if the session still needed one after that slot was taken.
claim never uses search.propose except [talk.next_unjudged]

claim before talk.next_unjudged(id, _, _, _) inside slots.run_when_free {
  last State.status(_, id) returned :searching(_, _, _, _)
}

// A try can take much memory, so it's only made in a step that has been given room.
claim before search.propose(_, _, _) inside room.for_step { true }

// A session only goes when its reporter asks, or when its time is up.
claim never uses State.forget except [talk.respond, State.expire]

data Options is cli.Cli {
  listen: net.Address,  // where reporters connect
  data: cli.File?,      // the folder that holds the sessions (data by default)
}

fn run_listener(address: net.Address) {
  has_listened = listener.serve(
    address.host,
    address.port,
    talk.options,
    port => Console.line("listening on {address.line_with_port(port)}"),
    connection => talk.handle_connection(edit connection),
    talk.send_goodbye,
    background: expiry.run,
  )
  if not has_listened { tasks.quit(1) }
}

// The exit code is 2 for a bad option, 3 if the data is in use, 4 if it's damaged, and 1 for any
// other failure.
fn main() {
  system.private_file_modes()  // so that this machine's other users can't read the reports
  options = cli.read<Options>("shrink")
  data: Path = options.data?.path() else "data"
  with saved_state.Store = database.open_in(data, saved_state.Options {}) {
    database.upkeep().run(() => run_listener(options.listen))
  }
}
