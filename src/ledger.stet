// What's saved: the sightings that are held, and the latest that have been released.
import time { Date }
import server/saved_state
import server/store
import ./records { Record, Revisions }
import ./schedule { Hold }

pub data Released { record: Record, on: Date }

// A row's key is the number of rows that its table was given before it.
pub type Ledger {
  held: store.Table<Int, Record> = store.Table(),
  ever_held: Int = 0,
  released: store.Table<Int, Released> = store.Table(),
  pub readonly ever_released: Int = 0,
}

pub Ledger is store.Tables

pub Ledger is saved_state.Stored {
  fn rules(_before: Ledger, _after: Ledger, edit _tx: saved_state.Tx) {}
}

pub fn Ledger.new() -> Ledger { Ledger {} }

pub fn Ledger.held_records(self) -> List<Record> { @held.all().values() }

pub fn Ledger.all_records(self) -> List<Record> {
  @held_records() + @released.all().values().map(released => released.record)
}

// Returns false if `max_held` are already held.
pub fn Ledger.hold(edit self, record: Record, max_held: Size) -> Bool {
  if @held.size() >= max_held { return false }
  @held.insert(@ever_held, record)
  @ever_held += 1
  true
}

// Moves every sighting that's due. It's all one change, so a crash can't split a release.
pub fn Ledger.release(edit self, hold: Hold, revisions: Revisions, release: Moment, today: Date) {
  for record in records.in_release_order(@take_due(hold, revisions, release)) {
    @released.insert(@ever_released, Released { record, on: today })
    @ever_released += 1
  }
}

fn Ledger.take_due(edit self, hold: Hold, revisions: Revisions, release: Moment) -> List<Record> {
  var due = List<Record>()
  for (key, published) in @held.all().to_list() {
    record = revisions.apply(published)
    if hold.is_due(record.period(), release) {
      due.push(record)
      @held.remove(key)
    }
  }

  due
}

pub fn Ledger.forget_before(edit self, first_kept: Int) {
  _ = @released.remove_range(:before(first_kept))
}

// Those that are still kept, in the order released.
pub fn Ledger.released_between(self, start: Int, end: Int) -> List<Released> {
  @released.all().from(start).before(end).values()
}
