// Shares out the memory that the saved sessions leave free. README.md gives the rules in numbers.
import runtime
import tasks
import server/listener
import server/slots

// At worst every byte is a unit of 16 bytes, in a list that has just doubled.
const search_memory_per_byte = 32

// However full the memory is, the runtime lets small tasks run.
const min_size = 1 << 20

// The runtime begins to stop large tasks once three quarters of the memory limit is in use.
fn size() -> Size {
  limit = runtime.read(:memory_limit) else return Size.max_items()
  max(limit / 4 * 3 - (runtime.read(:memory_long_lived) else 0), min_size)
}

// Runs one step of a search, once the most that it could need fits beside the other searches'
// steps. Most take far less than that, so it only returns none if this one really doesn't fit.
pub fn for_step<R: Copy + Owned>(
  text_size: Size,
  step: concurrent fn() -> R fails listener.EndReason,
) -> R? {
  all = size()

  // The rest is left for smaller searches, and for other reporters' verdicts and offers.
  share = all / 4 * 3
  most_needed = min(search_memory_per_byte * text_size, share)
  slots.run_when_free_by_size("search", most_needed, all, forever, () => if_it_fits(share, step))
    else fail listener.EndReason.aborted
}

// Returns none if `work` runs out of memory, which would otherwise end the connection.
pub fn if_it_fits<R: Copy + Owned, E: Copy>(
  memory: Size = Size.max_items(),
  work: concurrent fn() -> R fails E,
) -> R? {
  some(tasks.isolated(limits: tasks.Limits { memory }, work) catch tasks.StopReport(report) {
    if report.reason is :memory { return none }
    fail listener.EndReason.stopped(report.reason)
  })
}
