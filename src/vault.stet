// How connections reach the ledger, which only a server that holds sightings has.
import server/rules
import server/saved_state
import ./keys { Fingerprint }
import ./ledger { Ledger }
import ./records { Record }

pub const database = saved_state.Database<Ledger>.new()

// What's on disk. A replay goes back `max_kept` sightings, though the ledger may still have more.
pub data Snapshot { ledger: Frozen<Ledger>, max_kept: Size }

pub port Vault {
  // `saved` means that it would survive a power cut. The key is saved just if the record is.
  hold(record: Record, key: Fingerprint?) keeps within forever -> saved | not_saved | unknown

  has_key(key: Fingerprint) readonly -> Bool

  snapshot() readonly -> Snapshot
}

// It holds up to `capacity` sightings, and keeps as many that have been released.
pub data OnDisk { capacity: Size, max_keys: Size }

pub OnDisk is Vault {
  fn hold(self, record: Record, key: Fingerprint?) -> Vault.hold {
    claim if result is :saved { saved_state.Database<Ledger>.change<Bool> returned true }

    had_room = database.change(rules.no_caller(), (ledger, _) => {
      is_held = ledger.hold(record, @capacity)
      if is_held and key is some(given) { ledger.add_key(given, @max_keys) }
      is_held
    }) catch e {
      return if e.had_no_effect() { :not_saved } else { :unknown }
    }

    if had_room { :saved } else { :not_saved }
  }

  fn has_key(self, key: Fingerprint) -> Bool { database.state().has_key(key) }

  fn snapshot(self) -> Snapshot { Snapshot { ledger: database.state(), max_kept: @capacity } }
}

// For a policy with no `hold`.
pub data Absent {}

pub Absent is Vault {
  fn hold(self, _record: Record, _key: Fingerprint?) -> Vault.hold { :not_saved }
  fn has_key(self, _key: Fingerprint) -> Bool { false }
  fn snapshot(self) -> Snapshot { Snapshot { ledger: Frozen.of(Ledger()), max_kept: 0 } }
}
