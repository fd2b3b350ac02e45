// Carries out a request to publish. It waits only to save a held sighting, or for another request
// with the same key.
import shared_state
import time
import ./access { Member }
import ./feed { Feed, Post, Shared }
import ./keys { Fingerprint }
import ./policy { Policy }
import ./protections { Occurrence }
import ./protocol { Publish, Refusal, look_up }
import ./records { Record, record_of }
import ./sightings { Notes, Sighting }
import ./turns { Turn }
import ./vault { Vault }

// The Chatham Islands are 13 hours and 45 minutes ahead of UTC in summer.
const largest_utc_offset = 13h + 45m

// It doesn't say who was reached, which would show where the rangers are watching.
pub type Outcome = sent | held

// A sighting may or may not have been saved, so no reply would be true.
pub data InDoubt {}

pub fn publish(observer: Member, request: Publish, policy: Policy) -> Outcome {
  claim if succeeds { shared_state.change.calls.size == 1 and Feed.add called }
  claim before Feed.add(_, _, added, _) {
    last Post.new returned blurred and identical(added, blurred)
  }

  // With a hold, just the blurred sightings are held, and nobody hears of one until it's saved.
  claim before Feed.add(_, _, added, is_held) {
    is_held == (policy.hold is not none and added.for_public.level is not :exact)
      and is_held == Vault.hold returned :saved
  }

  // Only the public's version is saved, just once, and never if the request is then refused.
  claim before Vault.hold(record, _) {
    last Post.new returned blurred and record_of(blurred.for_public) == record
  }

  claim Vault.hold.calls.size <= 1
  claim if fails Refusal { Vault.hold never called or Vault.hold returned :not_saved }

  // It's the request that's blurred, under all of the protections, with each note in its own place.
  claim before Post.new(given, all) {
    all == policy.protections
      and policy.tree.find(request.taxon) is some(taxon)
      and given.seen == Occurrence { taxon, place: request.place, date: request.date }
      and given.notes.public_note == request.public_note
      and given.notes.ranger_note == request.ranger_note
      and given.notes.observer == observer.name
  }

  // Nothing from outside the bounds reaches the feed, and nothing inside is refused for its place.
  spec is_in_bounds = if policy.bounds is some(areas) {
    any area in areas { area.has(request.place) }
  }

  claim before shared_state.change(_, _) { is_in_bounds }
  claim before Vault.hold(_, _) { is_in_bounds }
  claim if fails Refusal { code: :out_of_bounds, .. } { not is_in_bounds }

  // A sighting with a key is saved or sent only during its fingerprint's turn, in which neither
  // the feed nor the vault was found to have it.
  claim before Vault.hold(_, _) { is_free_to_publish(fingerprint_of(observer, request)) }
  claim before Feed.add(_, _, _, _) { is_free_to_publish(fingerprint_of(observer, request)) }
  claim before Feed.has_fingerprint(_, asked) { has_turn(asked) }
  claim before Vault.find_fingerprint(asked) { has_turn(asked) }

  // Its fingerprint is remembered along with it, and in no other way.
  claim before Vault.hold(_, saved) { saved == fingerprint_of(observer, request) }
  claim before Feed.add_fingerprint(_, added) {
    fingerprint_of(observer, request) == added and Feed.add called and Vault.hold never called
  }

  claim if succeeds and request.key is not none {
    Vault.hold returned :saved or Feed.add_fingerprint called
  }

  // It's refused as a resend just if its own fingerprint was found, and no other refusal comes
  // first.
  claim (fails Refusal { code: :already_published, .. })
    == (fingerprint_of(observer, request) is some(own)
      and (Feed.has_fingerprint(_, own) returned true
        or Vault.find_fingerprint(own) returned :used))
  claim if fails Refusal { code: :already_published, .. } {
    is_in_bounds and policy.tree.find(request.taxon) is not none
  }

  // A mistyped month could take a sighting out of its season. This catches those that it can.
  if request.date > time.date(Clock.now() + largest_utc_offset) {
    fail Refusal { code: :future_date, reason: "{request.date} hasn't begun in New Zealand" }
  }

  taxon = look_up(policy.tree, request.taxon)
  if not policy.is_in_bounds(request.place) {
    reason = "that place is out of bounds, so check its minus signs"
    fail Refusal { code: :out_of_bounds, reason }
  }

  fingerprint = request.key.map(key => observer.keyspace.fingerprint(key))
  _turn = fingerprint.map(given => reserve(given))  // It lasts until this function ends.

  sighting = Sighting {
    seen: Occurrence { taxon, place: request.place, date: request.date },
    notes: Notes {
      public_note: request.public_note,
      ranger_note: request.ranger_note,
      observer: observer.name,
    },
  }

  post = Post(sighting, policy.protections)
  to_hold = if policy.hold is none { none } else { record_of(post.for_public) }
  if to_hold is some(record) { hold(record, fingerprint) }
  shared_state.change(Shared, (state, tx) => {
    claim Feed.add.calls.size == 1  // This is for each draft, since a change may be run again.

    state.add(edit tx, post, is_held: to_hold is not none)
    if to_hold is none and fingerprint is some(given) { state.add_fingerprint(given) }
  })

  if to_hold is none { :sent } else { :held }
}

spec fn fingerprint_of(observer: Member, request: Publish) -> Fingerprint? {
  if request.key is some(key) { observer.keyspace.fingerprint(key) } else { none }
}

spec fn has_turn(fingerprint: Fingerprint) -> Bool {
  turns.wait_for(fingerprint) returned some(_) and turns.Turns.end never called
}

spec fn is_free_to_publish(fingerprint: Fingerprint?) -> Bool {
  if fingerprint is some(given) {
    has_turn(given)
      and last Feed.has_fingerprint(_, given) returned false
      and last Vault.find_fingerprint(given) returned :unused
  }
}

// Refuses a resend. Otherwise no other request can use this fingerprint until the turn ends.
fn reserve(fingerprint: Fingerprint) -> Turn {
  turn = turns.wait_for(fingerprint) else fail InDoubt {}
  if is_used(fingerprint) {
    fail Refusal { code: :already_published, reason: "a sighting with that key has been accepted" }
  }

  turn
}

fn is_used(fingerprint: Fingerprint) -> Bool {
  if shared_state.read(Shared, state => state.has_fingerprint(fingerprint)) { return true }
  match Vault.find_fingerprint(fingerprint) {
    :used => true
    :unused => false
    :unknown | :timed_out | :canceled | :malformed => fail InDoubt {}
  }
}

fn hold(record: Record, fingerprint: Fingerprint?) {
  match Vault.hold(record, fingerprint) {
    :saved => {}
    :not_saved => fail Refusal { code: :not_saved, reason: "it can't be held now, so try later" }
    :unknown | :timed_out | :canceled | :malformed => fail InDoubt {}
  }
}
