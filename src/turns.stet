// Has the requests with one fingerprint go one at a time. While a sighting is being saved, a resend
// can neither be refused, since the save may fail, nor accepted, since it may not.
import tasks { Notify }
import ./keys { Fingerprint }

const turn_ended = Notify.new()

pub shared port Turns = Desk { begin, end, is_taken }

// It has an id, since a cleanup that's interrupted runs again, and mustn't end a later turn.
pub unique type Turn { fingerprint: Fingerprint, id: Notify } cleanup Turns.end(fingerprint, id)

pub type Desk { taken: Map<Fingerprint, Notify> = Map() }

pub fn Desk.new() -> Desk { Desk {} }

fn Desk.is_taken(self, fingerprint: Fingerprint) -> Bool { @taken.has(fingerprint) }

fn Desk.begin(edit self, fingerprint: Fingerprint, id: Notify) -> Turn? {
  claim (result is none) == (old @taken).has(fingerprint)
  claim if result is some(turn) { turn.fingerprint == fingerprint and turn.id == id }
  claim every other: Fingerprint {
    @taken.get(other)
      == if other == fingerprint and result is not none {
        some(id)
      } else {
        (old @taken).get(other)
      }
  }

  if @taken.has(fingerprint) { return none }
  @taken[fingerprint] = id
  Turn { fingerprint, id }
}

fn Desk.end(edit self, fingerprint: Fingerprint, id: Notify) {
  claim every other: Fingerprint {
    @taken.get(other)
      == if other == fingerprint and (old @taken).get(fingerprint) == id {
        none
      } else {
        (old @taken).get(other)
      }
  }

  if @taken.get(fingerprint) == id { _ = @taken.swap_remove(fingerprint) }
  turn_ended.wake_all()
}

// Returns none if the task is canceled first.
pub fn wait_for(fingerprint: Fingerprint) -> Turn? {
  claim if result is not none { Turns.begin(fingerprint, _) returned some(_) }

  loop {
    turn = Turns.begin(fingerprint, Notify.new())
    if turn is not none { return turn }
    if not turn_ended.wait_until(() => not Turns.is_taken(fingerprint)) { return none }
  }
}
