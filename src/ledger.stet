// What's saved: the sightings that are held, the latest that have been released, and the latest
// keys of both.
import time { Date }
import server/saved_state
import server/store
import ./keys { Fingerprint }
import ./records { Record, Revisions }
import ./schedule { Hold }

pub data Released { record: Record, on: Date }

// A row's key is the number of rows that its table was given before it.
pub type Ledger {
  held: store.Table<Int, Record> = store.Table(),
  ever_held: Int = 0,
  released: store.Table<Int, Released> = store.Table(),
  pub readonly ever_released: Int = 0,
  keys: store.Table<Int, Fingerprint, store.InMemory, KeyIndexes> = store.Table(),
  ever_keyed: Int = 0,
}

data KeyIndexes { fingerprint: store.Index<Fingerprint> }

KeyIndexes is store.Indexes<Int, Fingerprint> {
  fn add_keys(edit self, _number: Int, key: Fingerprint) { @fingerprint.add_unique(key) }
}

pub Ledger is store.Tables

pub Ledger is saved_state.Stored {
  fn rules(_before: Ledger, _after: Ledger, edit _tx: saved_state.Tx) {}
}

pub fn Ledger.new() -> Ledger { Ledger {} }

pub fn Ledger.held_records(self) -> List<Record> { @held.all().values() }

pub fn Ledger.all_records(self) -> List<Record> {
  @held_records() + @released.all().values().map(released => released.record)
}

pub fn Ledger.is_full(self, max_held: Size) -> Bool { @held.size() >= max_held }

// Returns false if `max_held` are already held.
pub fn Ledger.hold(edit self, record: Record, max_held: Size) -> Bool {
  claim result == (old @held.size() < max_held)
  claim if result {
    (old @held).row(old @ever_held) is none
      and @held.row(old @ever_held) == record
      and @held.differs_only_at(old @held, old @ever_held)
  } else {
    identical(self, old self)
  }

  if @is_full(max_held) { return false }
  @held.insert(@ever_held, record)
  @ever_held += 1
  true
}

pub fn Ledger.has_key(self, key: Fingerprint) -> Bool {
  @keys.find(it => it.fingerprint, key) is not none
}

pub fn Ledger.add_key(edit self, key: Fingerprint, max_keys: Size) {
  claim identical(self, Ledger { ..old self, keys: @keys, ever_keyed: old @ever_keyed + 1 })

  // The latest `max_keys` are kept, and no older ones.
  claim every number: Int {
    @keys.row(number)
      == if @ever_keyed - number > max_keys {
        none
      } else if number == old @ever_keyed {
        some(key)
      } else {
        (old @keys).row(number)
      }
  }

  @keys.insert(@ever_keyed, key)
  @ever_keyed += 1
  _ = @keys.remove_range(:before(@ever_keyed - max_keys))
}

// Moves every sighting that's due. It's all one change, so a crash can't split a release.
pub fn Ledger.release(edit self, hold: Hold, revisions: Revisions, release: Moment, today: Date) {
  claim identical(@keys, old @keys) and @ever_keyed == old @ever_keyed
  claim Ledger.take_due.calls.size == 1 and Ledger.add_released.calls.size == 1
  claim before Ledger.add_released(_, sorted, _) {
    last Ledger.take_due(_, hold, _, release) returned due
      and sorted == records.in_release_order(due)
  }

  due = @take_due(hold, revisions, release)
  @add_released(records.in_release_order(due), today)
}

fn Ledger.add_released(edit self, due: [Record], today: Date) {
  claim identical(@held, old @held) and @ever_released == old @ever_released + due.size
  claim every at, record in due {
    @released.row(old @ever_released + at) == Released { record, on: today }
  }

  for record in due {
    @released.insert(@ever_released, Released { record, on: today })
    @ever_released += 1
  }
}

fn Ledger.take_due(edit self, hold: Hold, revisions: Revisions, release: Moment) -> List<Record> {
  // Each sighting either stays as it was, or is due and is taken once.
  claim every key: Int {
    if (old @held).row(key) is some(record)
        and hold.is_due(revisions.apply(record).period(), release) {
      @held.row(key) is none
    } else {
      @held.row(key) == (old @held).row(key)
    }
  }

  claim result
    == (old @held).entries()
      .filter(row => hold.is_due(revisions.apply(row.1).period(), release))
      .map(row => revisions.apply(row.1))

  rows = @held.all().to_list()
  prove identical(rows, @held.entries())
  due = rows.filter(row => hold.is_due(revisions.apply(row.1).period(), release))
  keys = due.map(row => row.0)
  prove every row in due {
    @held.row(row.0) == row.1 and hold.is_due(revisions.apply(row.1).period(), release)
  }

  prove every key in keys {
    @held.row(key) is some(record) and hold.is_due(revisions.apply(record).period(), release)
  }

  prove every key: Int {
    if @held.row(key) is some(record) { rows.has((key, record)) }
  }

  prove every row in rows {
    if hold.is_due(revisions.apply(row.1).period(), release) { keys.has(row.0) }
  }

  @remove_held(keys)
  due.map(row => revisions.apply(row.1))
}

fn Ledger.remove_held(edit self, keys: [Int]) {
  claim every key: Int {
    @held.row(key) == if keys.has(key) { none } else { (old @held).row(key) }
  }

  for key in keys { @held.remove(key) }
}

pub fn Ledger.forget_before(edit self, first_kept: Int) {
  _ = @released.remove_range(:before(first_kept))
}

// Those that are still kept, in the order released.
pub fn Ledger.released_between(self, start: Int, end: Int) -> List<Released> {
  @released.all().from(start).before(end).values()
}
