// Answers one client's requests, and works out which sightings it's sent. Nothing here waits,
// except for a sighting to be published.
import net
import shared_state
import ./access { Member, Roster }
import ./feed { Feed, Shared }
import ./history { History }
import ./policy { Policy }
import ./protocol { Message, Refusal, Replay, Request, SignedIn, Subscribe, TaxonList, look_up }
import ./publishing { InDoubt, publish }
import ./records { Record, Revisions }
import ./sightings { View }
import ./subscriptions { Subscription, Subscriptions }
import ./taxa { Taxon, Tree }
import ./vault { Vault }

// What the server reads at startup. The tree is encoded just once, since it can take megabytes and
// anyone may ask for it.
pub type Setup {
  pub readonly policy: Policy,
  roster: Roster,
  pub readonly revisions: Revisions,
  pub readonly tree_line: Text,
}

pub fn Setup.new(take policy: Policy, take roster: Roster, saved: [Record]) -> Setup {
  claim identical(result.policy, old policy)

  tree_line = Message.taxa(TaxonList { taxa: policy.tree.roots }).line()
  revisions = Revisions(saved, policy)
  Setup { policy, roster, revisions, tree_line }
}

// A connection gathers the replies to requests that arrive together, and writes them all at once.
// `urgent_ok` is written without that wait, so a held sighting's `ok` isn't delayed by later saves.
pub type Reply = tree | urgent_ok | message(Message) | replay(History)

pub type Session {
  member: Member? = none,
  wanted: Subscriptions = Subscriptions(),
  position: Int = 0,  // in its audience's lane of the feed
}

pub fn Session.new() -> Session { Session {} }

pub fn Session.has_signed_in(self) -> Bool { @member is not none }

// True if the client has neither signed in nor subscribed.
pub fn Session.is_passing_by(self) -> Bool { @member is none and @wanted.all.is_empty() }

pub fn Session.has_news(self) -> Bool {
  claim if not @wanted.all.is_empty() {
    last Feed.end(_, access.audience_of(@member)) returned end and result == (@position < end)
  }

  claim if @wanted.all.is_empty() { not result }  // So only a subscriber can fall behind.

  not @wanted.all.is_empty() and @position < @end_of_feed()
}

fn Session.end_of_feed(self) -> Int {
  audience = access.audience_of(@member)
  shared_state.read(Shared, state => state.end(audience))
}

// Moves on by a few views, and returns the lines to send for them.
pub fn Session.take_news(edit self) -> Text fails Refusal {
  claim before Feed.read_from(_, position, _, wanted) {
    position == old @position and identical(wanted, old @wanted)
  }

  claim before Feed.read_from(_, _, audience, _) {
    (audience is :rangers) == (old @member is some(member) and member.role is :ranger)
  }

  claim fails == Feed.read_from failed _
  claim if succeeds {
    last Feed.read_from returned batch
      and identical(self, Session { ..old self, position: batch.next })
      and result == lines_for(batch.views)
  }

  audience = access.audience_of(@member)
  batch = shared_state.read(
    Shared,
    state => state.read_from(@position, audience, @wanted),
  ) catch _ {
    fail Refusal { code: :fell_behind, reason: "sightings were missed, as you read too slowly" }
  }

  @position = batch.next
  lines_for(batch.views)
}

fn lines_for(views: [View]) -> Text {
  claim result.bytes == views.flat_map(view => Message.sighting(protocol.report(view)).line().bytes)

  views.map(view => Message.sighting(protocol.report(view)).line()).join("")
}

// Take all the news first, so that a request affects only the sightings that are published after
// it.
pub fn Session.answer(edit self, line: [u8], socket: net.Conn, setup: Setup) -> Reply
    fails Refusal | InDoubt {
  // A request that's refused has no effect.
  claim if fails { identical(self, old self) }
  claim if fails { shared_state.change never called }

  // One that's accepted does what it asks.
  claim if succeeds {
    last protocol.parse_request(line) returned request
      and has_obeyed(request, old @wanted, @wanted, setup.policy.tree)
      and (if request is :publish(given) { publish(_, given, setup.policy) returned _ })
  }

  // No request makes a subscriber skip a view, or read one again. It has read all of its lane, so
  // if its audience changes, it goes on from the end of the other.
  claim if access.audience_of(@member) != access.audience_of(old @member) {
    last Feed.end(_, access.audience_of(@member)) returned end and @position == end
  } else if not (old @wanted).all.is_empty() {
    @position == old @position
  }

  // Only a client that has signed in can publish, and only in its own name.
  claim before shared_state.change(_, _) { old @member is not none }
  claim before publish(observer, _, _) {
    old @member is some(member) and identical(observer, member)
  }

  // A request is published just once, under the server's policy.
  claim publish.calls.size <= 1
  claim before publish(_, given, its_policy) {
    identical(its_policy, setup.policy)
      and last protocol.parse_request(line) returned request
      and request is :publish(asked)
      and given == asked
  }

  // Signing in always takes effect, even if it lowers the role, and nothing else changes that.
  claim if succeeds {
    last protocol.parse_request(line) returned request
      and if request is :sign_in(given) {
        last Roster.sign_in(_, _, given.token) returned member
          and @member is some(its)
          and identical(its, member)
      } else {
        identical(@member, old @member)
      }
  }

  message = match protocol.parse_request(line) {
    :taxa => return :tree
    :replay(request) => return :replay(history_for(request, setup.policy.tree))
    :sign_in(request) => @sign_in(request.token, socket, setup.roster)
    :publish(request) => {
      member = @member else fail Refusal { code: :not_signed_in, reason: "sign in to publish" }
      match publish(member, request, setup.policy) {
        :sent => Message.ok
        :held => return :urgent_ok
      }
    }
    :subscribe(request) => @subscribe(request, setup.policy.tree)
    :unsubscribe(request) => @unsubscribe(request.id)
  }

  :message(message)
}

// A request changes only the subscription that it names, and to just what it says.
spec fn has_obeyed(
  request: Request,
  before: Subscriptions,
  after: Subscriptions,
  tree: Tree,
) -> Bool {
  match request {
    :taxa | :sign_in(_) | :publish(_) | :replay(_) => identical(after, before)
    :unsubscribe(given) => every other: Subscription {
      after.all.has(other) == (other.id != given.id and before.all.has(other))
    }
    :subscribe(given) => every other: Subscription {
      after.all.has(other)
        == if other.id == given.id {
          other == asked_for(given, tree)
        } else {
          before.all.has(other)
        }
    }
  }
}

spec fn asked_for(request: Subscribe, tree: Tree) -> Subscription {
  taxon: Taxon? = if request.taxon is some(name) { tree.find(name) } else { none }
  Subscription { id: request.id, taxon, area: request.area }
}

fn Session.sign_in(edit self, token: Str, socket: net.Conn, roster: Roster) -> Message {
  member = roster.sign_in(socket, token) catch e {
    fail match e {
      :wrong_token => Refusal { code: :wrong_token, reason: "that token isn't known" }
      :try_later => Refusal { code: :try_later, reason: "there have been too many wrong tokens" }
    }
  }

  changes_audience = access.audience_of(member) != access.audience_of(@member)
  @member = member
  if changes_audience { @position = @end_of_feed() }
  :signed_in(SignedIn { name: member.name, role: member.role })
}

fn Session.subscribe(edit self, request: Subscribe, tree: Tree) -> Message {
  claim if succeeds and (old @wanted).all.is_empty() {
    last Feed.end returned end and @position == end
  }

  taxon = request.taxon.map(name => look_up(tree, name))
  if @wanted.all.is_empty() { @position = @end_of_feed() }
  @wanted.put(Subscription { id: request.id, taxon, area: request.area }) catch _ {
    reason = "a connection is limited to {subscriptions.max_per_connection} subscriptions"
    fail Refusal { code: :too_many_subscriptions, reason }
  }

  :ok
}

fn Session.unsubscribe(edit self, id: Str) -> Message {
  if not @wanted.remove(id) {
    fail Refusal { code: :unknown_subscription, reason: "no subscription has that id" }
  }

  :ok
}

// It ends where the feed's releases do. So a client that subscribes while a release is being saved,
// and then asks for a replay, gets that release once.
fn history_for(request: Replay, tree: Tree) -> History {
  taxon = request.taxon.map(name => look_up(tree, name))
  saved = Vault.snapshot()
  end = shared_state.read(Shared, state => state.ever_released)
  History {
    ledger: saved.ledger,
    position: max(end - saved.max_held, 0),
    end,
    since: request.since,
    wanted: Subscription { id: "", taxon, area: request.area },
  }
}
