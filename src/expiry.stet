// Removes the sessions that their reporters have left, so that their quotas are freed.
import tasks
import server/rules
import ./state { database }

// This is counted from a session's submission or its latest verdict.
const session_lifetime = 24h * 30

pub fn run() {
  loop {
    remove_expired() catch e { Log.line("can't remove an expired session: {e}") }
    if tasks.sleep(1h) is not :woke { return }
  }
}

fn remove_expired() {
  cutoff = Clock.now() - session_lifetime
  for id in database.state().idle_since(cutoff) {
    database.change(rules.no_caller(), (state, tx) => {
      tx.allow_when_full()
      state.expire(id, cutoff)
    })
  }
}
