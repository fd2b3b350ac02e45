// Has the requests with one key go one at a time. While a sighting is being saved, a resend can
// neither be refused, since the save may fail, nor accepted, since it may not.
import tasks { Notify }
import ./keys { Fingerprint }

const turn_ended = Notify.new()

pub shared port Turns = Desk { begin, end }

// It has an id, since a cleanup that's interrupted runs again, and mustn't end a later turn.
pub unique type Turn { key: Fingerprint, id: Notify } cleanup Turns.end(key, id)

pub type Desk { taken: Map<Fingerprint, Notify> = Map() }

pub fn Desk.new() -> Desk { Desk {} }

fn Desk.begin(edit self, key: Fingerprint, id: Notify) -> Turn? {
  if @taken.has(key) { return none }
  @taken[key] = id
  Turn { key, id }
}

fn Desk.end(edit self, key: Fingerprint, id: Notify) {
  if @taken.get(key) == id { _ = @taken.swap_remove(key) }
  turn_ended.wake_all()
}

// Returns none if the task is canceled first.
pub fn wait_for(key: Fingerprint) -> Turn? {
  :ok(turn) = turn_ended.wait_for_item(() => Turns.begin(key, Notify.new())) else return none
  turn
}
