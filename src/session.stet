// Answers one client's requests, and works out which sightings it's sent. Nothing here waits,
// except to save a held sighting, or for another request with the same key.
import net
import shared_state
import time
import ./access { Member, Roster }
import ./feed { Feed, Post, Shared }
import ./history { History }
import ./keys { Fingerprint }
import ./policy { Policy }
import ./protections { Occurrence }
import ./protocol { Message, Publish, Refusal, Replay, Request, SignedIn, Subscribe, TaxonList }
import ./records { Record, Revisions, record_of }
import ./sightings { Notes, Sighting, View }
import ./subscriptions { Subscription, Subscriptions }
import ./taxa { Taxon, Tree }
import ./turns { Turn }
import ./vault { Vault }

// The Chatham Islands are 13 hours and 45 minutes ahead of UTC in summer.
const largest_utc_offset = 13h + 45m

// What the server reads at startup. The tree is encoded just once, since it can take megabytes and
// anyone may ask for it.
pub type Setup {
  pub readonly policy: Policy,
  roster: Roster,
  pub readonly revisions: Revisions,
  pub readonly tree_line: Text,
}

pub fn Setup.new(take policy: Policy, take roster: Roster, saved: [Record]) -> Setup {
  claim identical(result.policy, old policy)

  tree_line = Message.taxa(TaxonList { taxa: policy.tree.roots }).line()
  revisions = Revisions(saved, policy)
  Setup { policy, roster, revisions, tree_line }
}

// `saved` is the `ok` for a held sighting.
pub type Reply = tree | saved | message(Message) | replay(History)

// A sighting may or may not have been saved, so no reply would be true.
pub data InDoubt {}

pub type Session {
  member: Member? = none,
  wanted: Subscriptions = Subscriptions(),
  position: Int = 0,  // in its audience's lane of the feed
}

pub fn Session.new() -> Session { Session {} }

pub fn Session.has_signed_in(self) -> Bool { @member is not none }

// True if the client has neither signed in nor subscribed.
pub fn Session.is_passing_by(self) -> Bool { @member is none and @wanted.all.is_empty() }

pub fn Session.has_news(self) -> Bool {
  claim if not @wanted.all.is_empty() {
    last Feed.end(_, access.audience_of(@member)) returned end and result == (@position < end)
  }

  claim if @wanted.all.is_empty() { not result }  // So only a subscriber can fall behind.

  not @wanted.all.is_empty() and @position < @end_of_feed()
}

fn Session.end_of_feed(self) -> Int {
  audience = access.audience_of(@member)
  shared_state.read(Shared, state => state.end(audience))
}

// Moves on by a few posts, and returns the lines to send for them.
pub fn Session.take_news(edit self) -> Text fails Refusal {
  claim before Feed.read_from(_, position, _, wanted) {
    position == old @position and identical(wanted, old @wanted)
  }

  claim before Feed.read_from(_, _, audience, _) {
    (audience is :rangers) == (old @member is some(member) and member.role is :ranger)
  }

  claim fails == Feed.read_from failed _
  claim if succeeds {
    last Feed.read_from returned batch
      and identical(self, Session { ..old self, position: batch.next })
      and result == lines_for(batch.views)
  }

  audience = access.audience_of(@member)
  batch = shared_state.read(
    Shared,
    state => state.read_from(@position, audience, @wanted),
  ) catch _ {
    fail Refusal { code: :fell_behind, reason: "sightings were missed, as you read too slowly" }
  }

  @position = batch.next
  lines_for(batch.views)
}

fn lines_for(views: [View]) -> Text {
  claim result.bytes == views.flat_map(view => Message.sighting(protocol.report(view)).line().bytes)

  views.map(view => Message.sighting(protocol.report(view)).line()).join("")
}

// Take all the news first, so that a request affects only the sightings that are published after
// it.
pub fn Session.answer(edit self, line: [u8], socket: net.Conn, setup: Setup) -> Reply
    fails Refusal | InDoubt {
  // A request that's refused has no effect.
  claim if fails { identical(self, old self) }
  claim if fails { shared_state.change never called }

  // One that's accepted does what it asks.
  claim if succeeds {
    last protocol.parse_request(line) returned request
      and has_obeyed(request, old @wanted, @wanted, setup.policy.tree)
      and (if request is :publish(given) { publish(_, given, setup.policy) returned _ })
  }

  // No request makes a subscriber skip a post, or read one again. It has read all of its lane, so
  // if its audience changes, it goes on from the end of the other.
  claim if access.audience_of(@member) != access.audience_of(old @member) {
    last Feed.end(_, access.audience_of(@member)) returned end and @position == end
  } else if not (old @wanted).all.is_empty() {
    @position == old @position
  }

  // Only a client that has signed in can publish, and only in its own name.
  claim before shared_state.change(_, _) { old @member is not none }
  claim before publish(observer, _, _) {
    old @member is some(member) and identical(observer, member)
  }

  // A request is published just once, under the server's policy.
  claim publish.calls.size <= 1
  claim before publish(_, given, its_policy) {
    identical(its_policy, setup.policy)
      and last protocol.parse_request(line) returned request
      and request is :publish(asked)
      and given == asked
  }

  // Signing in always takes effect, even if it lowers the role, and nothing else changes that.
  claim if succeeds {
    last protocol.parse_request(line) returned request
      and if request is :sign_in(given) {
        last Roster.sign_in(_, _, given.token) returned member
          and @member is some(its)
          and identical(its, member)
      } else {
        identical(@member, old @member)
      }
  }

  message = match protocol.parse_request(line) {
    :taxa => return :tree
    :replay(request) => return :replay(history_for(request, setup.policy.tree))
    :sign_in(request) => @sign_in(request.token, socket, setup.roster)
    :publish(request) => {
      member = @member else fail Refusal { code: :not_signed_in, reason: "sign in to publish" }
      return publish(member, request, setup.policy)
    }
    :subscribe(request) => @subscribe(request, setup.policy.tree)
    :unsubscribe(request) => @unsubscribe(request.id)
  }

  :message(message)
}

// A request changes only the subscription that it names, and to just what it says.
spec fn has_obeyed(
  request: Request,
  before: Subscriptions,
  after: Subscriptions,
  tree: Tree,
) -> Bool {
  match request {
    :taxa | :sign_in(_) | :publish(_) | :replay(_) => identical(after, before)
    :unsubscribe(given) => every other: Subscription {
      after.all.has(other) == (other.id != given.id and before.all.has(other))
    }
    :subscribe(given) => every other: Subscription {
      after.all.has(other)
        == if other.id == given.id {
          other == asked_for(given, tree)
        } else {
          before.all.has(other)
        }
    }
  }
}

spec fn asked_for(request: Subscribe, tree: Tree) -> Subscription {
  taxon: Taxon? = if request.taxon is some(name) { tree.find(name) } else { none }
  Subscription { id: request.id, taxon, area: request.area }
}

fn Session.sign_in(edit self, token: Str, socket: net.Conn, roster: Roster) -> Message {
  member = roster.sign_in(socket, token) catch e {
    fail match e {
      :wrong_token => Refusal { code: :wrong_token, reason: "that token isn't known" }
      :try_later => Refusal { code: :try_later, reason: "there have been too many wrong tokens" }
    }
  }

  changes_audience = access.audience_of(member) != access.audience_of(@member)
  @member = member
  if changes_audience { @position = @end_of_feed() }
  :signed_in(SignedIn { name: member.name, role: member.role })
}

fn Session.subscribe(edit self, request: Subscribe, tree: Tree) -> Message {
  claim if succeeds and (old @wanted).all.is_empty() {
    last Feed.end returned end and @position == end
  }

  taxon = request.taxon.map(name => look_up(tree, name))
  if @wanted.all.is_empty() { @position = @end_of_feed() }
  @wanted.put(Subscription { id: request.id, taxon, area: request.area }) catch _ {
    reason = "a connection is limited to {subscriptions.max_per_connection} subscriptions"
    fail Refusal { code: :too_many_subscriptions, reason }
  }

  :ok
}

fn Session.unsubscribe(edit self, id: Str) -> Message {
  if not @wanted.remove(id) {
    fail Refusal { code: :unknown_subscription, reason: "no subscription has that id" }
  }

  :ok
}

// It ends where the feed's releases do. So a client that subscribes while a release is being saved,
// and then asks for a replay, gets that release once.
fn history_for(request: Replay, tree: Tree) -> History {
  taxon = request.taxon.map(name => look_up(tree, name))
  saved = Vault.snapshot()
  end = shared_state.read(Shared, state => state.ever_released)
  History {
    ledger: saved.ledger,
    position: max(end - saved.max_held, 0),
    end,
    since: request.since,
    wanted: Subscription { id: "", taxon, area: request.area },
  }
}

// The reply doesn't say who was reached, which would show where the rangers are watching.
fn publish(observer: Member, request: Publish, policy: Policy) -> Reply {
  claim if succeeds { shared_state.change.calls.size == 1 and Feed.add called }
  claim before Feed.add(_, _, added, _) {
    last Post.new returned blurred and identical(added, blurred)
  }

  // With a hold, just the blurred sightings are held, and nobody hears of one until it's saved.
  claim before Feed.add(_, _, added, is_held) {
    is_held == (policy.hold is not none and added.for_public.level is not :exact)
      and is_held == Vault.hold returned :saved
  }

  // Only the public's version is saved, just once, and never if the request is then refused.
  claim before Vault.hold(record, _) {
    last Post.new returned blurred and record_of(blurred.for_public) == record
  }

  claim Vault.hold.calls.size <= 1
  claim if fails Refusal { Vault.hold never called or Vault.hold returned :not_saved }

  // It's the request that's blurred, under all of the protections, with each note in its own place.
  claim before Post.new(given, all) {
    all == policy.protections
      and policy.tree.find(request.taxon) is some(taxon)
      and given.seen == Occurrence { taxon, place: request.place, date: request.date }
      and given.notes.public_note == request.public_note
      and given.notes.ranger_note == request.ranger_note
      and given.notes.observer == observer.name
  }

  // Nothing from outside the bounds reaches the feed, and nothing inside is refused for its place.
  spec is_in_bounds = if policy.bounds is some(areas) {
    any area in areas { area.has(request.place) }
  }

  claim before shared_state.change(_, _) { is_in_bounds }
  claim before Vault.hold(_, _) { is_in_bounds }
  claim if fails Refusal { code: :out_of_bounds, .. } { not is_in_bounds }

  // A sighting with a key is saved or sent only during that key's turn, in which neither the feed
  // nor the vault was found to have it.
  claim before Vault.hold(_, _) { is_free_to_publish(key_of(observer, request)) }
  claim before Feed.add(_, _, _, _) { is_free_to_publish(key_of(observer, request)) }
  claim before Feed.has_key(_, asked) { has_turn(asked) }
  claim before Vault.find_key(asked) { has_turn(asked) }

  // Its key is remembered along with it, and in no other way.
  claim before Vault.hold(_, saved) { saved == key_of(observer, request) }
  claim before Feed.add_key(_, added) {
    key_of(observer, request) == added and Feed.add called and Vault.hold never called
  }

  claim if succeeds and request.key is not none {
    Vault.hold returned :saved or Feed.add_key called
  }

  // It's refused as a resend just if its own key was found, and no other refusal comes first.
  claim (fails Refusal { code: :already_published, .. })
    == (key_of(observer, request) is some(own)
      and (Feed.has_key(_, own) returned true or Vault.find_key(own) returned :used))
  claim if fails Refusal { code: :already_published, .. } {
    is_in_bounds and policy.tree.find(request.taxon) is not none
  }

  // A mistyped month could take a sighting out of its season. This catches those that it can.
  if request.date > time.date(Clock.now() + largest_utc_offset) {
    fail Refusal { code: :future_date, reason: "{request.date} hasn't begun in New Zealand" }
  }

  taxon = look_up(policy.tree, request.taxon)
  if not policy.is_in_bounds(request.place) {
    reason = "that place is out of bounds, so check its minus signs"
    fail Refusal { code: :out_of_bounds, reason }
  }

  key = request.key.map(text => observer.keys.fingerprint(text))
  _turn = key.map(given => reserve(given))  // It lasts until this function ends.

  sighting = Sighting {
    seen: Occurrence { taxon, place: request.place, date: request.date },
    notes: Notes {
      public_note: request.public_note,
      ranger_note: request.ranger_note,
      observer: observer.name,
    },
  }

  post = Post(sighting, policy.protections)
  to_hold = if policy.hold is none { none } else { record_of(post.for_public) }
  if to_hold is some(record) { hold(record, key) }
  shared_state.change(Shared, (state, tx) => {
    claim Feed.add.calls.size == 1  // This is for each draft, since a change may be run again.

    state.add(edit tx, post, is_held: to_hold is not none)
    if to_hold is none and key is some(given) { state.add_key(given) }
  })

  if to_hold is none { :message(:ok) } else { :saved }
}

spec fn key_of(observer: Member, request: Publish) -> Fingerprint? {
  if request.key is some(text) { observer.keys.fingerprint(text) } else { none }
}

spec fn has_turn(key: Fingerprint) -> Bool {
  turns.wait_for(key) returned some(_) and turns.Turns.end never called
}

spec fn is_free_to_publish(key: Fingerprint?) -> Bool {
  if key is some(given) {
    has_turn(given)
      and last Feed.has_key(_, given) returned false
      and last Vault.find_key(given) returned :unused
  }
}

// Refuses a key that has been used. Otherwise no other request can use it until the turn ends.
fn reserve(key: Fingerprint) -> Turn {
  turn = turns.wait_for(key) else fail InDoubt {}
  if is_used(key) {
    fail Refusal { code: :already_published, reason: "a sighting with that key has been accepted" }
  }

  turn
}

fn is_used(key: Fingerprint) -> Bool {
  if shared_state.read(Shared, state => state.has_key(key)) { return true }
  match Vault.find_key(key) {
    :used => true
    :unused => false
    :unknown | :timed_out | :canceled | :malformed => fail InDoubt {}
  }
}

fn hold(record: Record, key: Fingerprint?) {
  match Vault.hold(record, key) {
    :saved => {}
    :not_saved => fail Refusal { code: :not_saved, reason: "it can't be held now, so try later" }
    :unknown | :timed_out | :canceled | :malformed => fail InDoubt {}
  }
}

// This isn't given the whole policy, so its refusal can't give away a site.
fn look_up(tree: Tree, name: Str) -> Taxon {
  tree.find(name) else fail Refusal { code: :unknown_taxon, reason: "{name} isn't in the tree" }
}
