// How the server shares out the memory that the saved sessions leave free, and what it does when
// that runs short. README.md gives the rules in numbers.
//
// A request can need much memory at four points:
//
// - Reading a text. The listener finds room for it, or else closes the connection with `ERR busy`.
// - Saving a change. A verdict, and the choice of the next offer, each build an offer's text,
//   though only a short line asked for it. So they run in `if_it_fits`, and are refused with
//   `ERR down` and `ERR busy`. A submission or a suggestion builds no text, and saves the one that
//   the listener has just found room for, so it runs as it is. If saving that text doesn't fit
//   after all, the connection is reset, which README.md lists among the limits.
// - Searching. Each step runs in `for_step`, and gets `ERR busy` if it doesn't fit.
// - Sending a text. An offer needs `reserve_for_offer`, and an example needs nothing (`Sending`).
import runtime
import tasks
import server/config
import server/listener
import server/slots
import ./rejection { Rejection }

// Returns none if `work` runs out of memory, which would otherwise end the connection.
pub fn if_it_fits<R: Copy + Owned, E: Copy>(
  memory: Size = Size.max_items(),
  work: concurrent fn() -> R fails E,
) -> R? {
  some(tasks.isolated(limits: tasks.Limits { memory }, work) catch tasks.StopReport(report) {
    if report.reason is :memory { return none }
    fail listener.EndReason.stopped(report.reason)
  })
}

// ## Searching

// At worst every byte is a unit of 16 bytes, in a list that has just doubled.
const search_memory_per_byte = 32

// However full the memory is, the runtime lets small tasks run.
const min_size = 1 << 20

// The runtime begins to stop large tasks once this much of the memory limit is in use.
fn usable_part(limit: Int) -> Int { limit / 4 * 3 }

// The most of the room that one step may take. The rest is left for smaller searches, and for other
// reporters' verdicts and offers.
fn largest_step(room_size: Size) -> Size { room_size / 4 * 3 }

fn size() -> Size {
  limit = runtime.read(:memory_limit) else return Size.max_items()
  max(usable_part(limit) - (runtime.read(:memory_long_lived) else 0), min_size)
}

// Runs one step of a search, once the most that it could need fits beside the other searches'
// steps. Most take far less than that, so it only returns none if this one really doesn't fit.
pub fn for_step<R: Copy + Owned>(
  text_size: Size,
  step: concurrent fn() -> R fails listener.EndReason,
) -> R? {
  all = size()
  share = largest_step(all)
  most_needed = min(search_memory_per_byte * text_size, share)
  slots.run_when_free_by_size("search", most_needed, all, forever, () => if_it_fits(share, step))
    else fail listener.EndReason.aborted
}

// ## Sending

// The listener copies what it sends, and has room for this much however full the memory is.
const small_write_size = 64 << 10

// One short line can ask for a large offer to be built, so many clients have to take turns at the
// memory. It's built once, and copied once as it's sent.
pub fn reserve_for_offer(edit connection: listener.Connection, offer_size: Size) {
  bytes = 2 * offer_size

  // If it's the sessions that fill the memory, waiting for other replies is unlikely to help.
  patience = if config.has_memory_for_growth(bytes) { forever } else { 1s }
  tasks.limit_waits(patience, () => connection.reserve_memory(bytes)) catch reason {
    if reason is :full | :idle { fail Rejection.busy }  // It's :idle if the time ran out.
    fail reason
  }
}

// An example is in memory already, so in pieces it needs no more. An offer holds its own until it's
// read. It goes whole, since the listener only hurries a client that leaves a large write unread.
pub type Sending = whole | in_pieces

pub fn send(edit connection: listener.Connection, text: [u8], sending: Sending) {
  match sending {
    :whole => connection.send(text)
    :in_pieces => for piece in text.chunks(small_write_size) { connection.send(piece) }
  }
}
