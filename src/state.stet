// The stored data, and the rules that every change to it has to follow.
import server/saved_state
import server/store
import ./units { Height, Name }

// A mark that's meant to be fixed. Its level is its surveyed height, in the site's datum.
pub data Reference { level: Height }

pub data State { references: store.Table<Name, Reference> = store.Table() }

pub State is store.Tables

pub const database = saved_state.Database<State>.new()

pub State is saved_state.Stored {
  // This runs after every change, and nothing is saved if a rule is broken.
  fn rules(_before: State, _after: State, edit _tx: saved_state.Tx) {}
}
