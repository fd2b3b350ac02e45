// Makes each release when its time comes.
import shared_state
import tasks
import time
import server/rules
import ./feed { Shared }
import ./gate
import ./records { Revisions }
import ./schedule { Hold }
import ./taxa { Tree }
import ./vault { database }

// How soon it notices that the clock was set, or that a release was saved after all.
const check_interval = 1s

// This runs until the server stops. Releases from before it began are skipped.
pub fn run(hold: Hold, tree: Tree, revisions: Revisions, max_kept: Size) {
  var previous = hold.latest_release(Clock.now())
  loop {
    pass = gate.enter() else return
    latest = hold.latest_release(Clock.now())
    if latest > previous { save(hold, revisions, latest, max_kept) }
    previous = latest
    announce(tree)
    _ = take pass

    time_left = hold.next_release(latest) - Clock.now()
    if tasks.sleep(min(time_left, check_interval)) is not :woke { return }
  }
}

// A release that fails isn't tried again, since it would then be at a time of its own.
fn save(hold: Hold, revisions: Revisions, release: Moment, max_kept: Size) {
  announced = shared_state.read(Shared, state => state.ever_released)
  database.change(rules.no_caller(), (ledger, tx) => {
    tx.allow_when_full()
    ledger.forget_before(announced - max_kept)
    ledger.release(hold, revisions, release, time.date(tx.now))
  }) catch e {
    Log.line("the release of {release} may not have been saved: {e}")
  }
}

// This goes by what's on disk and not by how `save` ended, since a save that fails may still last.
fn announce(tree: Tree) {
  announced = shared_state.read(Shared, state => state.ever_released)
  ledger = database.state()
  if ledger.ever_released == announced { return }
  views = ledger.released_between(announced, ledger.ever_released).map(released => {
    released.record.view(tree) else panic("every held taxon is in the tree")
  })

  shared_state.change(Shared, (state, tx) => state.add_release(edit tx, views))
}
