// Limits the public to its share of the connections, so that there's room for volunteers and
// rangers. Each connection that counts as the public's holds a Seat.
import tasks { Notify }

pub shared port Public = Share { reserve, release }

// It has a key, since a cleanup that's interrupted runs again, and mustn't free a second seat.
pub unique type Seat { key: Notify } cleanup Public.release(key)

pub type Share { max_connections: Size, held: Set<Notify> = Set() }
  claim 4 * @held.size <= 3 * @max_connections

pub fn Share.new(max_connections: Size) -> Share { Share { max_connections } }

fn Share.reserve(edit self, key: Notify) -> Seat? {
  claim (result is none) == (4 * ((old @held).size + 1) > 3 * @max_connections)
  claim every other: Notify {
    @held.has(other) == ((old @held).has(other) or (result is some(seat) and seat.key == other))
  }

  if @held.size >= @max_connections * 3 / 4 { return none }
  @held.add(key)
  Seat { key }
}

fn Share.release(edit self, key: Notify) {
  claim every other: Notify {
    @held.has(other) == (other != key and (old @held).has(other))
  }

  @held.swap_remove(key)
}

// Returns none if the public has its whole share.
pub fn reserve() -> Seat? { Public.reserve(Notify.new()) }
