// How connections reach the ledger, which only a server that holds sightings has.
import server/rules
import server/saved_state
import ./keys { Fingerprint }
import ./ledger { Ledger }
import ./limits { Limits }
import ./records { Record }

pub const database = saved_state.Database<Ledger>.new()

// What's on disk. A replay goes back `max_held` sightings, though the ledger may still have more.
pub data Snapshot { ledger: Frozen<Ledger>, max_held: Size }

pub port Vault {
  // `saved` means that it would survive a power cut. The key is saved just if the record is.
  hold(record: Record, key: Fingerprint?) keeps within forever -> saved | not_saved | unknown

  // Take the key's turn before either call, so that it's not being saved meanwhile.
  find_key(key: Fingerprint) within forever -> used | unused | unknown

  snapshot() readonly -> Snapshot
}

// The keys of saves that aren't known to have ended either way. The ledger may not show one yet.
pub shared port Doubts = Set<Fingerprint> { add, has, swap_remove }

// For a policy that has a `hold`.
pub data OnDisk { limits: Limits }

pub OnDisk is Vault {
  fn hold(self, record: Record, key: Fingerprint?) -> Vault.hold {
    claim if result is :saved { saved_state.Database<Ledger>.change<Bool> returned true }

    // A key is in doubt from before its save begins, and stays so if the outcome is unknown.
    claim before saved_state.Database.change(_, _, _) {
      if key is some(given) { Doubts.add(given) called }
    }

    claim if result is :unknown { Doubts.swap_remove never called }

    // This comes first, since the task may be stopped while it waits.
    if key is some(given) { _ = Doubts.add(given) }
    was_saved = database.change(rules.no_caller(), (ledger, _) => {
      claim result == Ledger.hold returned true
      claim (result and key is not none) == Ledger.add_key called
      claim before Ledger.add_key(_, added, _) { key == added }

      is_held = ledger.hold(record, @limits.max_held)
      if is_held and key is some(given) { ledger.add_key(given, @limits.max_keys) }
      is_held
    }) catch e {
      if not e.had_no_effect() { return :unknown }
      false
    }

    if key is some(given) { _ = Doubts.swap_remove(given) }
    if was_saved { :saved } else { :not_saved }
  }

  fn find_key(self, key: Fingerprint) -> Vault.find_key {
    claim (result is :used) == Ledger.has_key(_, key) returned true
    claim (result is :unused) == Ledger.has_key(_, key) returned false
    claim before saved_state.Database.state(_) {
      Doubts.has(key) returned false or saved_state.Database.change returned _
    }

    claim before Doubts.swap_remove(_) { saved_state.Database.change returned _ }

    if Doubts.has(key) {
      // Even an empty change succeeds only once those before it have been synced or undone.
      database.change(rules.no_caller(), (_, _) => {}) catch _ { return :unknown }
      _ = Doubts.swap_remove(key)
    }

    if database.state().has_key(key) { :used } else { :unused }
  }

  fn snapshot(self) -> Snapshot {
    Snapshot { ledger: database.state(), max_held: @limits.max_held }
  }
}

// For a policy with no `hold`.
pub data Absent {}

pub Absent is Vault {
  fn hold(self, _record: Record, _key: Fingerprint?) -> Vault.hold { :not_saved }
  fn find_key(self, _key: Fingerprint) -> Vault.find_key { :unused }
  fn snapshot(self) -> Snapshot { Snapshot { ledger: Frozen.of(Ledger()), max_held: 0 } }
}
