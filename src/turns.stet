// Has the requests with one key go one at a time. While a sighting is being saved, a resend can
// neither be refused, since the save may fail, nor accepted, since it may not.
import tasks { Notify }
import ./keys { Fingerprint }

const turn_ended = Notify.new()

pub shared port Turns = Desk { begin, end, is_taken }

// It has an id, since a cleanup that's interrupted runs again, and mustn't end a later turn.
pub unique type Turn { key: Fingerprint, id: Notify } cleanup Turns.end(key, id)

pub type Desk { taken: Map<Fingerprint, Notify> = Map() }

pub fn Desk.new() -> Desk { Desk {} }

fn Desk.is_taken(self, key: Fingerprint) -> Bool { @taken.has(key) }

fn Desk.begin(edit self, key: Fingerprint, id: Notify) -> Turn? {
  claim (result is none) == (old @taken).has(key)
  claim if result is some(turn) { turn.key == key and turn.id == id }
  claim every other: Fingerprint {
    @taken.get(other)
      == if other == key and result is not none { some(id) } else { (old @taken).get(other) }
  }

  if @taken.has(key) { return none }
  @taken[key] = id
  Turn { key, id }
}

fn Desk.end(edit self, key: Fingerprint, id: Notify) {
  claim every other: Fingerprint {
    @taken.get(other)
      == if other == key and (old @taken).get(key) == id { none } else { (old @taken).get(other) }
  }

  if @taken.get(key) == id { _ = @taken.swap_remove(key) }
  turn_ended.wake_all()
}

// Returns none if the task is canceled first.
pub fn wait_for(key: Fingerprint) -> Turn? {
  claim if result is not none { Turns.begin(key, _) returned some(_) }

  loop {
    turn = Turns.begin(key, Notify.new())
    if turn is not none { return turn }
    if not turn_ended.wait_until(() => not Turns.is_taken(key)) { return none }
  }
}
