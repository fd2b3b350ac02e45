// The released sightings that a client has asked to have replayed.
import time { Date }
import ./ledger { Ledger, Released }
import ./records { Revisions }
import ./sightings { Notes, View }
import ./subscriptions { Subscription }
import ./taxa { Tree }

const max_batch_size = 128  // This bounds a connection's memory during a replay.

// It has the ledger as it was at the request, so later releases can't change what a slow client
// gets. `position` and `end` are row numbers of that ledger's released sightings.
pub data History {
  ledger: Frozen<Ledger>,
  position: Int,
  end: Int,
  since: Date,
  wanted: Subscription,
}

pub fn History.has_more(self) -> Bool { @position < @end }

// Moves on by a few released sightings, and returns those to send.
pub fn History.take_batch(edit self, tree: Tree, revisions: Revisions) -> List<View> {
  next = min(@position + max_batch_size, @end)
  batch = @ledger.released_between(@position, next)
  @position = next
  batch.filter_map(released => @delivery(released, tree, revisions))
}

fn History.delivery(self, released: Released, tree: Tree, revisions: Revisions) -> View? {
  // Nothing is replayed that the present policy blurs more, or in any but its released version.
  claim if result is some(view) {
    revisions.apply(released.record) == released.record
      and released.record.view(tree) == view
      and view.notes == Notes {}
  }

  if released.on < @since or revisions.apply(released.record) != released.record { return none }
  view = try released.record.view(tree)
  if @wanted.matches(view) { view } else { none }
}
