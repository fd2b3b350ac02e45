// What a subscriber has asked for. This module never sees a sighting, only a View of one.
import ./places { Area }
import ./sightings { View }
import ./taxa { Taxon }

pub const max_per_connection = 100

// With no taxon or no area, it's for all taxa or for everywhere.
pub data Subscription { id: Text, taxon: Taxon? = none, area: Area? = none }

// Any overlap with the cell is a match, so a small area misses nothing, and learns nothing that a
// large one wouldn't.
pub fn Subscription.matches(self, view: View) -> Bool {
  (@taxon is not some(group) or view.taxon.is_within(group))
    and (@area is not some(area) or area.overlaps(view.area))
}

pub type Subscriptions { pub readonly all: List<Subscription> = [] }
  claim @all.size <= max_per_connection
  claim every i in 0..@all.size {
    every j in 0..i { @all[i].id != @all[j].id }
  }

pub data TooMany {}

pub fn Subscriptions.new() -> Subscriptions { Subscriptions {} }

// Replaces the one with the same id, if there is one.
pub fn Subscriptions.put(edit self, take subscription: Subscription) fails TooMany {
  spec given = old subscription
  spec is_new = every other in old @all { other.id != given.id }

  claim fails == (is_new and (old @all).size == max_per_connection)
  claim if fails { identical(self, old self) }
  claim if succeeds {
    every other: Subscription {
      @all.has(other) == if other.id == given.id { other == given } else { (old @all).has(other) }
    }
  }

  if @all.find_where(other => other.id == subscription.id) is some(at) {
    @all[at] = subscription
    return
  }

  if @all.size >= max_per_connection { fail TooMany {} }
  @all.push(subscription)
}

// Returns false if none has that id.
pub fn Subscriptions.remove(edit self, id: Str) -> Bool {
  claim result == any other in old @all { other.id == id }
  claim if not result { identical(self, old self) }
  claim every other: Subscription {
    @all.has(other) == (other.id != id and (old @all).has(other))
  }

  at = @all.find_where(subscription => subscription.id == id) else return false
  _ = @all.remove(at)
  true
}

pub fn Subscriptions.want(self, view: View) -> Bool {
  @all.any(subscription => subscription.matches(view))
}
