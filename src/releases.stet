// Makes each release when its time comes, and warns when only a release can make room.
import shared_state
import tasks
import time
import server/rules
import ./feed { Shared }
import ./gate
import ./records { Revisions }
import ./schedule { Hold }
import ./taxa { Tree }
import ./vault { database }

// How soon it notices that the clock was set, that a release was saved after all, or that the
// ledger is full.
const check_interval = 1s

// This runs until the server stops. Releases from before it began are skipped. The ledger holds up
// to `max_held` sightings, and keeps as many that have been released.
pub fn run(hold: Hold, tree: Tree, revisions: Revisions, max_held: Size) {
  var previous = hold.latest_release(Clock.now())
  var warned_at: Int? = none
  loop {
    warn_if_full(max_held, edit warned_at)
    pass = gate.enter() else return
    latest = hold.latest_release(Clock.now())
    if latest > previous { save(hold, revisions, latest, max_held) }
    previous = latest
    announce(tree)
    _ = take pass

    time_left = hold.next_release(latest) - Clock.now()
    if tasks.sleep(min(time_left, check_interval)) is not :woke { return }
  }
}

// `warned_at` is how many had been released at the last warning. That shows whether room has been
// made since, even if it was filled again between two checks.
fn warn_if_full(max_held: Size, edit warned_at: Int?) {
  ledger = database.state()
  if not ledger.is_full(max_held) or warned_at == ledger.ever_released { return }
  Log.line("{max_held} sightings are held, which is the limit, so more will get not_saved")
  warned_at = ledger.ever_released
}

// A release that fails isn't tried again, since it would then be at a time of its own.
fn save(hold: Hold, revisions: Revisions, release: Moment, max_held: Size) {
  announced = shared_state.read(Shared, state => state.ever_released)
  database.change(rules.no_caller(), (ledger, tx) => {
    tx.allow_when_full()
    ledger.forget_before(announced - max_held)
    ledger.release(hold, revisions, release, time.date(tx.now))
  }) catch e {
    Log.line("the release of {release} may not have been saved: {e}")
  }
}

// This goes by what's on disk and not by how `save` ended, since a save that fails may still last.
fn announce(tree: Tree) {
  announced = shared_state.read(Shared, state => state.ever_released)
  ledger = database.state()
  if ledger.ever_released == announced { return }
  views = ledger.released_between(announced, ledger.ever_released).map(released => {
    released.record.view(tree) else panic("every held taxon is in the tree")
  })

  shared_state.change(Shared, (state, tx) => state.add_release(edit tx, views))
}
