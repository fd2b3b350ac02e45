// How connections reach the ledger, which only a server that holds sightings has.
import server/rules
import server/saved_state
import ./ledger { Ledger }
import ./records { Record }

pub const database = saved_state.Database<Ledger>.new()

pub port Vault {
  // `saved` means that it would survive a power cut.
  hold(record: Record) keeps within forever -> saved | not_saved | unknown
}

pub data OnDisk { max_held: Size }

pub OnDisk is Vault {
  fn hold(self, record: Record) -> Vault.hold {
    had_room = database.change(
      rules.no_caller(),
      (ledger, _) => ledger.hold(record, @max_held),
    ) catch e {
      return if e.had_no_effect() { :not_saved } else { :unknown }
    }

    if had_room { :saved } else { :not_saved }
  }
}

// For a policy with no `hold`.
pub data Absent {}

pub Absent is Vault {
  fn hold(self, _record: Record) -> Vault.hold { :not_saved }
}
