// The saved sessions.
import server/saved_state
import server/store

// The hash of a session's token. The token itself isn't saved.
pub type SessionId = [u8; 32]

data Sample { text: Frozen<List<u8>> }

pub type State { samples: store.Table<SessionId, Sample> = store.Table() }

pub State is store.Tables

pub const database = saved_state.Database<State>.new()

pub State is saved_state.Stored {
  fn rules(_before: State, _after: State, edit _tx: saved_state.Tx) {}
}

pub fn State.submit(edit self, id: SessionId, text: Frozen<List<u8>>) {
  @samples.insert(id, Sample { text })
}
