// How connections reach the ledger, which only a server that holds sightings has.
import server/rules
import server/saved_state
import ./keys { Fingerprint }
import ./ledger { Ledger }
import ./limits { Limits }
import ./records { Record }

pub const database = saved_state.Database<Ledger>.new()

// What's on disk. A replay goes back `max_held` sightings, though the ledger may still have more.
pub data Snapshot { ledger: Frozen<Ledger>, max_held: Size }

pub port Vault {
  // `saved` means that it would survive a power cut. A fingerprint is saved just if its record is.
  hold(record: Record, fingerprint: Fingerprint?) keeps within forever
    -> saved | not_saved | unknown

  // Take the fingerprint's turn before either call, so that it's not being saved meanwhile.
  find_fingerprint(fingerprint: Fingerprint) within forever -> used | unused | unknown

  snapshot() readonly -> Snapshot
}

// The fingerprints of saves that aren't known to have ended either way. The ledger may not show one
// yet.
pub shared port Doubts = Set<Fingerprint> { add, has, swap_remove }

// For a policy that has a `hold`.
pub data OnDisk { limits: Limits }

pub OnDisk is Vault {
  fn hold(self, record: Record, fingerprint: Fingerprint?) -> Vault.hold {
    claim if result is :saved { saved_state.Database<Ledger>.change<Bool> returned true }

    // A fingerprint is in doubt from before its save begins, and stays so if the outcome is
    // unknown.
    claim before saved_state.Database.change(_, _, _) {
      if fingerprint is some(given) { Doubts.add(given) called }
    }

    claim if result is :unknown { Doubts.swap_remove never called }

    // This comes first, since the task may be stopped while it waits.
    if fingerprint is some(given) { _ = Doubts.add(given) }
    was_saved = database.change(rules.no_caller(), (ledger, _) => {
      claim result == Ledger.hold returned true
      claim (result and fingerprint is not none) == Ledger.add_fingerprint called
      claim before Ledger.add_fingerprint(_, added, _) { fingerprint == added }

      is_held = ledger.hold(record, @limits.max_held)
      if is_held and fingerprint is some(given) { ledger.add_fingerprint(given, @limits.max_keys) }
      is_held
    }) catch e {
      if not e.had_no_effect() { return :unknown }
      false
    }

    if fingerprint is some(given) { _ = Doubts.swap_remove(given) }
    if was_saved { :saved } else { :not_saved }
  }

  fn find_fingerprint(self, fingerprint: Fingerprint) -> Vault.find_fingerprint {
    claim (result is :used) == Ledger.has_fingerprint(_, fingerprint) returned true
    claim (result is :unused) == Ledger.has_fingerprint(_, fingerprint) returned false
    claim before saved_state.Database.state(_) {
      Doubts.has(fingerprint) returned false or saved_state.Database.change returned _
    }

    claim before Doubts.swap_remove(_) { saved_state.Database.change returned _ }

    if Doubts.has(fingerprint) {
      // Even an empty change succeeds only once those before it have been synced or undone.
      database.change(rules.no_caller(), (_, _) => {}) catch _ { return :unknown }
      _ = Doubts.swap_remove(fingerprint)
    }

    if database.state().has_fingerprint(fingerprint) { :used } else { :unused }
  }

  fn snapshot(self) -> Snapshot {
    Snapshot { ledger: database.state(), max_held: @limits.max_held }
  }
}

// For a policy with no `hold`.
pub data Absent {}

pub Absent is Vault {
  fn hold(self, _record: Record, _fingerprint: Fingerprint?) -> Vault.hold { :not_saved }
  fn find_fingerprint(self, _fingerprint: Fingerprint) -> Vault.find_fingerprint { :unused }
  fn snapshot(self) -> Snapshot { Snapshot { ledger: Frozen.of(Ledger()), max_held: 0 } }
}
