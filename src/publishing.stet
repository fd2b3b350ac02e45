// Carries out a request to publish. It waits only to save a held sighting, or for another request
// with the same key.
import shared_state
import time
import ./access { Member }
import ./feed { Feed, Post, Shared }
import ./keys { Fingerprint }
import ./policy { Policy }
import ./protections { Occurrence, Protection }
import ./protocol { Publish, Refusal, look_up }
import ./records { Record, record_of }
import ./sightings { Notes, Sighting }
import ./turns { Turn }
import ./vault { Vault }

// The Chatham Islands are 13 hours and 45 minutes ahead of UTC in summer.
const largest_utc_offset = 13h + 45m

// It doesn't say who was reached, which would show where the rangers are watching.
pub type Outcome = sent | held

// A sighting may or may not have been saved, so no reply would be true.
pub data InDoubt {}

// The spec functions at the end of this file spell out these claims.
pub fn publish(observer: Member, request: Publish, policy: Policy) -> Outcome {
  spec own = fingerprint_of(observer, request)
  spec is_in_bounds = has_place_in_bounds(request, policy)

  claim before Post.new(sighting, all) { is_as_requested(sighting, all, observer, request, policy) }
  claim before Vault.hold(record, saved) { is_in_bounds and may_save(record, own) and saved == own }
  claim before shared_state.change(_, _) { is_in_bounds }
  claim before Feed.add(_, _, post, is_held) { may_send(post, is_held, own, policy) }
  claim before Feed.add_fingerprint(_, added) { own == added and was_sent_without_saving() }
  claim Vault.hold.calls.size <= 1
  claim if succeeds { was_published_once(request) }
  claim if fails Refusal { Vault.hold never called or Vault.hold returned :not_saved }
  claim if fails Refusal { code: :out_of_bounds, .. } { not is_in_bounds }
  claim (fails Refusal { code: :already_published, .. }) == was_found(own)
  claim if fails Refusal { code: :already_published, .. } {
    is_in_bounds and policy.tree.find(request.taxon) is not none
  }

  claim before Feed.has_fingerprint(_, asked) { has_turn(asked) }
  claim before Vault.find_fingerprint(asked) { has_turn(asked) }

  sighting = checked_sighting(observer, request, policy)
  fingerprint = request.key.map(key => observer.keyspace.fingerprint(key))
  _turn = fingerprint.map(given => take_turn(given))  // It lasts until this function ends.
  post = Post(sighting, policy.protections)
  if record_to_hold(post, policy) is some(record) {
    save(record, fingerprint)
    send_to_rangers(post)
    :held
  } else {
    send_to_everyone(post, fingerprint)
    :sent
  }
}

// ## The steps

fn checked_sighting(observer: Member, request: Publish, policy: Policy) -> Sighting {
  // A mistyped month could take a sighting out of its season. This catches those that it can.
  if request.date > time.date(Clock.now() + largest_utc_offset) {
    fail Refusal { code: :future_date, reason: "{request.date} hasn't begun in New Zealand" }
  }

  taxon = look_up(policy.tree, request.taxon)
  if not policy.is_in_bounds(request.place) {
    reason = "that place is out of bounds, so check its minus signs"
    fail Refusal { code: :out_of_bounds, reason }
  }

  Sighting {
    seen: Occurrence { taxon, place: request.place, date: request.date },
    notes: Notes {
      public_note: request.public_note,
      ranger_note: request.ranger_note,
      observer: observer.name,
    },
  }
}

// Refuses a resend. Otherwise no other request can use this fingerprint until the turn ends.
fn take_turn(fingerprint: Fingerprint) -> Turn {
  turn = turns.wait_for(fingerprint) else fail InDoubt {}
  if is_used(fingerprint) {
    fail Refusal { code: :already_published, reason: "a sighting with that key has been accepted" }
  }

  turn
}

fn is_used(fingerprint: Fingerprint) -> Bool {
  if shared_state.read(Shared, state => state.has_fingerprint(fingerprint)) { return true }
  match Vault.find_fingerprint(fingerprint) {
    :used => true
    :unused => false
    :unknown | :timed_out | :canceled | :malformed => fail InDoubt {}
  }
}

// Returns none for a sighting that goes out at once.
fn record_to_hold(post: Post, policy: Policy) -> Record? {
  if policy.hold is none { none } else { record_of(post.for_public) }
}

fn save(record: Record, fingerprint: Fingerprint?) {
  match Vault.hold(record, fingerprint) {
    :saved => {}
    :not_saved => fail Refusal { code: :not_saved, reason: "it can't be held now, so try later" }
    :unknown | :timed_out | :canceled | :malformed => fail InDoubt {}
  }
}

fn send_to_rangers(post: Post) {
  shared_state.change(Shared, (state, tx) => {
    claim Feed.add.calls.size == 1  // This is for each draft, since a change may be run again.

    state.add(edit tx, post, is_held: true)
  })
}

// Nothing is saved of this sighting, so the feed remembers its fingerprint.
fn send_to_everyone(post: Post, fingerprint: Fingerprint?) {
  shared_state.change(Shared, (state, tx) => {
    claim Feed.add.calls.size == 1

    state.add(edit tx, post, is_held: false)
    if fingerprint is some(given) { state.add_fingerprint(given) }
  })
}

// ## The terms of publish's claims

spec fn fingerprint_of(observer: Member, request: Publish) -> Fingerprint? {
  if request.key is some(key) { observer.keyspace.fingerprint(key) } else { none }
}

spec fn has_place_in_bounds(request: Publish, policy: Policy) -> Bool {
  if policy.bounds is some(areas) {
    any area in areas { area.has(request.place) }
  }
}

// It's the request that's blurred, under all of the protections, with each note in its own place.
spec fn is_as_requested(
  sighting: Sighting,
  all: [Protection],
  observer: Member,
  request: Publish,
  policy: Policy,
) -> Bool {
  all == policy.protections
    and policy.tree.find(request.taxon) is some(taxon)
    and sighting.seen == Occurrence { taxon, place: request.place, date: request.date }
    and sighting.notes.public_note == request.public_note
    and sighting.notes.ranger_note == request.ranger_note
    and sighting.notes.observer == observer.name
}

// Only the public's version is saved.
spec fn may_save(record: Record, fingerprint: Fingerprint?) -> Bool {
  last Post.new returned blurred
    and record_of(blurred.for_public) == record
    and is_free_to_publish(fingerprint)
}

// With a hold, just the blurred sightings are held, and nobody hears of one until it's saved.
spec fn may_send(post: Post, is_held: Bool, fingerprint: Fingerprint?, policy: Policy) -> Bool {
  last Post.new returned blurred
    and identical(post, blurred)
    and is_held == (policy.hold is not none and post.for_public.level is not :exact)
    and is_held == Vault.hold returned :saved
    and is_free_to_publish(fingerprint)
}

// A sighting with a key is saved or sent only during its fingerprint's turn, in which neither the
// feed nor the vault was found to have that.
spec fn is_free_to_publish(fingerprint: Fingerprint?) -> Bool {
  if fingerprint is some(given) {
    has_turn(given)
      and last Feed.has_fingerprint(_, given) returned false
      and last Vault.find_fingerprint(given) returned :unused
  }
}

spec fn has_turn(fingerprint: Fingerprint) -> Bool {
  turns.wait_for(fingerprint) returned some(_) and turns.Turns.end never called
}

spec fn was_found(fingerprint: Fingerprint?) -> Bool {
  fingerprint is some(given)
    and (Feed.has_fingerprint(_, given) returned true
      or Vault.find_fingerprint(given) returned :used)
}

spec fn was_sent_without_saving() -> Bool { Feed.add called and Vault.hold never called }

// The feed was changed once, and the fingerprint of any key was remembered with the sighting.
spec fn was_published_once(request: Publish) -> Bool {
  shared_state.change.calls.size == 1
    and Feed.add called
    and (if request.key is not none { Vault.hold returned :saved or Feed.add_fingerprint called })
}
