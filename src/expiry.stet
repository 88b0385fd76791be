// Removes the sessions that their reporters have left, so that their quotas are freed.
import tasks
import server/rules
import ./state { database }

pub fn run() {
  loop {
    remove_expired() catch e { Log.line("can't remove an expired session: {e}") }
    if tasks.sleep(1h) is not :woke { return }
  }
}

fn remove_expired() {
  for id in database.state().expired(Clock.now()) {
    database.change(rules.no_caller(), (state, tx) => {
      tx.allow_when_full()
      state.expire(id, tx.now)
    })
  }
}
