// What's saved: the sightings that are held.
import server/saved_state
import server/store
import ./records { Record }

// A row's key is the number of rows that its table was given before it.
pub type Ledger { held: store.Table<Int, Record> = store.Table(), ever_held: Int = 0 }

pub Ledger is store.Tables

pub Ledger is saved_state.Stored {
  fn rules(_before: Ledger, _after: Ledger, edit _tx: saved_state.Tx) {}
}

// Returns false if `max_held` are already held.
pub fn Ledger.hold(edit self, record: Record, max_held: Size) -> Bool {
  if @held.size() >= max_held { return false }
  @held.insert(@ever_held, record)
  @ever_held += 1
  true
}
