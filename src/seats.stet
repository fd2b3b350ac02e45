// Limits the public to its share of the connections, so that there's room for volunteers and
// rangers. Each connection that counts as the public's holds a Seat.
import tasks { Notify }

pub shared port Public = Share { reserve, give_back }

// It has an id, since a cleanup that's interrupted runs again, and mustn't free a second seat.
pub unique type Seat { id: Notify } cleanup Public.give_back(id)

pub type Share { max_connections: Size, taken: Set<Notify> = Set() }
  claim 4 * @taken.size <= 3 * @max_connections

pub fn Share.new(max_connections: Size) -> Share { Share { max_connections } }

fn Share.reserve(edit self, id: Notify) -> Seat? {
  claim (result is none) == (4 * ((old @taken).size + 1) > 3 * @max_connections)
  claim every other: Notify {
    @taken.has(other) == ((old @taken).has(other) or (result is some(seat) and seat.id == other))
  }

  if @taken.size >= @max_connections * 3 / 4 { return none }
  @taken.add(id)
  Seat { id }
}

fn Share.give_back(edit self, id: Notify) {
  claim every other: Notify {
    @taken.has(other) == (other != id and (old @taken).has(other))
  }

  @taken.swap_remove(id)
}

// Returns none if the public has its whole share.
pub fn reserve() -> Seat? { Public.reserve(Notify.new()) }
