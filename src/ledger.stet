// What's saved: the sightings that are held, the latest that have been released, and the
// fingerprints of their latest keys. A key itself is never saved.
import time { Date }
import server/saved_state
import server/store
import ./keys { Fingerprint }
import ./records { Record, Revisions }
import ./schedule { Hold }

pub data Released { record: Record, on: Date }

// A row's number is how many rows its table was given before it.
pub type Ledger {
  held: store.Table<Int, Record> = store.Table(),
  ever_held: Int = 0,
  released: store.Table<Int, Released> = store.Table(),
  pub readonly ever_released: Int = 0,
  fingerprints: store.Table<Int, Fingerprint, store.InMemory, FingerprintIndexes> = store.Table(),
  ever_fingerprinted: Int = 0,
}

data FingerprintIndexes { fingerprint: store.Index<Fingerprint> }

FingerprintIndexes is store.Indexes<Int, Fingerprint> {
  // The library names this, after the keys of its indexes.
  fn add_keys(edit self, _number: Int, fingerprint: Fingerprint) {
    @fingerprint.add_unique(fingerprint)
  }
}

// These keep the names that existing data folders have for them.
pub Ledger is store.Tables { fingerprints as "keys", ever_fingerprinted as "ever_keyed" }

pub Ledger is saved_state.Stored {
  fn rules(_before: Ledger, _after: Ledger, edit _tx: saved_state.Tx) {}
}

pub fn Ledger.new() -> Ledger { Ledger {} }

pub fn Ledger.held_records(self) -> List<Record> { @held.all().values() }

pub fn Ledger.all_records(self) -> List<Record> {
  @held_records() + @released.all().values().map(released => released.record)
}

pub fn Ledger.is_full(self, max_held: Size) -> Bool { @held.size() >= max_held }

// Returns false if `max_held` are already held.
pub fn Ledger.hold(edit self, record: Record, max_held: Size) -> Bool {
  claim result == (old @held.size() < max_held)
  claim if result {
    (old @held).row(old @ever_held) is none
      and @held.row(old @ever_held) == record
      and @held.differs_only_at(old @held, old @ever_held)
  } else {
    identical(self, old self)
  }

  if @is_full(max_held) { return false }
  @held.insert(@ever_held, record)
  @ever_held += 1
  true
}

pub fn Ledger.has_fingerprint(self, fingerprint: Fingerprint) -> Bool {
  @fingerprints.find(it => it.fingerprint, fingerprint) is not none
}

pub fn Ledger.add_fingerprint(edit self, fingerprint: Fingerprint, max_keys: Size) {
  claim identical(self, Ledger {
    ..old self,
    fingerprints: @fingerprints,
    ever_fingerprinted: old @ever_fingerprinted + 1,
  })

  // The latest `max_keys` are kept, and no older ones.
  claim every number: Int {
    @fingerprints.row(number)
      == if @ever_fingerprinted - number > max_keys {
        none
      } else if number == old @ever_fingerprinted {
        some(fingerprint)
      } else {
        (old @fingerprints).row(number)
      }
  }

  @fingerprints.insert(@ever_fingerprinted, fingerprint)
  @ever_fingerprinted += 1
  _ = @fingerprints.remove_range(:before(@ever_fingerprinted - max_keys))
}

// Moves every sighting that's due. It's all one change, so a crash can't split a release.
pub fn Ledger.release(edit self, hold: Hold, revisions: Revisions, release: Moment, today: Date) {
  claim identical(@fingerprints, old @fingerprints)
    and @ever_fingerprinted == old @ever_fingerprinted
  claim Ledger.take_due.calls.size == 1 and Ledger.add_released.calls.size == 1
  claim before Ledger.add_released(_, sorted, _) {
    last Ledger.take_due(_, hold, _, release) returned due
      and sorted == records.in_release_order(due)
  }

  due = @take_due(hold, revisions, release)
  @add_released(records.in_release_order(due), today)
}

fn Ledger.add_released(edit self, due: [Record], today: Date) {
  claim identical(@held, old @held) and @ever_released == old @ever_released + due.size
  claim every at, record in due {
    @released.row(old @ever_released + at) == Released { record, on: today }
  }

  for record in due {
    @released.insert(@ever_released, Released { record, on: today })
    @ever_released += 1
  }
}

fn Ledger.take_due(edit self, hold: Hold, revisions: Revisions, release: Moment) -> List<Record> {
  // Each sighting either stays as it was, or is due and is taken once.
  claim every number: Int {
    if (old @held).row(number) is some(record)
        and hold.is_due(revisions.apply(record).period(), release) {
      @held.row(number) is none
    } else {
      @held.row(number) == (old @held).row(number)
    }
  }

  claim result
    == (old @held).entries()
      .filter(row => hold.is_due(revisions.apply(row.1).period(), release))
      .map(row => revisions.apply(row.1))

  rows = @held.all().to_list()
  prove identical(rows, @held.entries())
  due = rows.filter(row => hold.is_due(revisions.apply(row.1).period(), release))
  numbers = due.map(row => row.0)
  prove every row in due {
    @held.row(row.0) == row.1 and hold.is_due(revisions.apply(row.1).period(), release)
  }

  prove every number in numbers {
    @held.row(number) is some(record) and hold.is_due(revisions.apply(record).period(), release)
  }

  prove every number: Int {
    if @held.row(number) is some(record) { rows.has((number, record)) }
  }

  prove every row in rows {
    if hold.is_due(revisions.apply(row.1).period(), release) { numbers.has(row.0) }
  }

  @remove_held(numbers)
  due.map(row => revisions.apply(row.1))
}

fn Ledger.remove_held(edit self, numbers: [Int]) {
  claim every number: Int {
    @held.row(number) == if numbers.has(number) { none } else { (old @held).row(number) }
  }

  for number in numbers { @held.remove(number) }
}

pub fn Ledger.forget_before(edit self, first_kept: Int) {
  _ = @released.remove_range(:before(first_kept))
}

// Those that are still kept, in the order released.
pub fn Ledger.released_between(self, start: Int, end: Int) -> List<Released> {
  @released.all().from(start).before(end).values()
}
