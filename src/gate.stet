// Lets a stop finish what has begun, and begin nothing more. Whatever may add to the feed holds a
// Pass meanwhile. Once the gate has closed and the last Pass has gone, the feed is final.
import net { Signal }
import tasks { Notify }
import ./feed

pub shared port Gate = Passes { enter, leave, close, is_closed, is_feed_final }

// It has an id, since a cleanup that's interrupted runs again, and mustn't count as a second pass.
pub unique type Pass { id: Notify } cleanup Gate.leave(id)

pub type Passes { has_closed: Bool = false, in_use: Set<Notify> = Set() }
  claim every method {
    if old @has_closed { @has_closed }
  }

pub fn Passes.new() -> Passes { Passes {} }

fn Passes.is_closed(self) -> Bool { @has_closed }

fn Passes.is_feed_final(self) -> Bool { @has_closed and @in_use.is_empty() }

fn Passes.enter(edit self, id: Notify) -> Pass? {
  claim (result is none) == old @has_closed
  claim every other: Notify {
    @in_use.has(other) == ((old @in_use).has(other) or (result is some(pass) and pass.id == other))
  }

  if @has_closed { return none }
  @in_use.add(id)
  Pass { id }
}

fn Passes.leave(edit self, id: Notify) {
  claim every other: Notify {
    @in_use.has(other) == (other != id and (old @in_use).has(other))
  }

  @in_use.swap_remove(id)
  if @is_feed_final() { feed.changed.wake_all() }
}

fn Passes.close(edit self) {
  @has_closed = true
  feed.changed.wake_all()
}

// Returns none once the server is stopping.
pub fn enter() -> Pass? { Gate.enter(Notify.new()) }

// Waits for SIGTERM or SIGINT.
pub fn close_at_stop() {
  if Signal.wait_for_term() is :stop { Gate.close() }
}
