// The latest sightings, already blurred for each audience. Every subscriber reads the one feed from
// its own position, so a slow subscriber delays nobody and has no backlog of its own in memory.
import shared_state { KeyQueue, Queue, SharedState, Table, Tx, Visitor }
import tasks
import ./keys { Fingerprint }
import ./limits { Limits }
import ./protections { Audience, Protection }
import ./sightings { Sighting, View, blur }
import ./subscriptions { Subscriptions }

const max_batch_size = 16  // This bounds a connection's memory while it catches up.

pub const changed = tasks.Notify.new()  // It has been added to, or the server is stopping.

// A sighting's view for each audience, on its way to the feed, which keeps each in its own lane.
pub type Post { pub readonly for_public: View, for_rangers: View }

pub fn Post.new(sighting: Sighting, all: [Protection]) -> Post {
  claim result.for_public == blur(sighting, all, :public)

  Post { for_public: blur(sighting, all, :public), for_rangers: blur(sighting, all, :rangers) }
}

// What a subscriber is sent for this post, if anything.
spec fn Post.delivery(self, audience: Audience, wanted: Subscriptions) -> View? {
  view = match audience {
    :public => @for_public
    :rangers => @for_rangers
  }

  if wanted.want(view) { view } else { none }
}

pub proof fn equal_public_versions_reach_the_same_subscribers(
  first: Sighting,
  second: Sighting,
  all: [Protection],
  wanted: Subscriptions,
) {
  require blur(first, all, :public) == blur(second, all, :public)

  claim Post(first, all).delivery(:public, wanted) == Post(second, all).delivery(:public, wanted)
}

pub proof fn a_subscriber_gets_only_its_own_version(
  sighting: Sighting,
  all: [Protection],
  audience: Audience,
  wanted: Subscriptions,
) {
  claim if Post(sighting, all).delivery(audience, wanted) is some(view) {
    view == blur(sighting, all, audience)
  }
}

pub proof fn blurring_never_hides_a_sighting_from_its_own_area(
  sighting: Sighting,
  all: [Protection],
  audience: Audience,
  wanted: Subscriptions,
) {
  require any subscription in wanted.all {
    (if subscription.taxon is some(group) { sighting.seen.taxon.is_within(group) })
      and (if subscription.area is some(area) { area.has(sighting.seen.place) })
  }

  claim Post(sighting, all).delivery(audience, wanted) is not none
}

pub proof fn a_subscriber_gets_only_what_it_asked_for(
  post: Post,
  audience: Audience,
  wanted: Subscriptions,
) {
  claim if post.delivery(audience, wanted) is some(view) {
    any subscription in wanted.all {
      (if subscription.taxon is some(group) { view.taxon.is_within(group) })
        and (if subscription.area is some(area) { area.overlaps(view.area) })
    }
  }
}

pub shared port Shared = SharedState<Feed>

// Each audience has its own lane, so nobody falls behind because of what only others may hear.
pub type Feed {
  public: Lane,
  rangers: Lane,
  pub readonly ever_released: Int,  // how many of the ledger's released sightings have gone out
  fingerprints: KeyQueue<Fingerprint> = KeyQueue(),  // of the latest sightings not held
  max_keys: Size,
}

// A view's position is the number of views before it. It's live if it went out as soon as it was
// published. A lane keeps `max_behind` live views, and has room for a release of `max_held` too.
type Lane {
  max_behind: Size,
  max_held: Size,
  views: Table<Int, View> = Table(),  // by position
  live: Queue<Int> = Queue(),         // the positions of the latest live views
  start: Int = 0,                     // It has every view from here up to `end`.
  end: Int = 0,
}

fn Lane.visit_tables(edit self, edit visitor: Visitor) {
  @views.visit(edit visitor)
  @live.visit(edit visitor)
}

fn Feed.visit_tables(edit self, edit visitor: Visitor) {
  @public.visit_tables(edit visitor)
  @rangers.visit_tables(edit visitor)
  @fingerprints.visit(edit visitor)
}

pub fn new(limits: Limits, ever_released: Int) -> SharedState<Feed> {
  feed = Feed {
    public: Lane { max_behind: limits.max_behind, max_held: limits.max_held },
    rangers: Lane { max_behind: limits.max_behind, max_held: 0 },  // No release goes to rangers.
    ever_released,
    max_keys: limits.max_keys,
  }

  shared_state.new(feed, Feed.visit_tables)
}

fn Feed.lane(self, audience: Audience) -> read Lane {
  match audience {
    :public => @public
    :rangers => @rangers
  }
}

// The position that this audience's next view will have.
pub fn Feed.end(self, audience: Audience) -> Int { @lane(audience).end }

pub fn Feed.add(edit self, edit tx: Tx, take post: Post, is_held: Bool) {
  claim if is_held { identical(@public, old @public) }

  // Each lane is given its own audience's version.
  claim if not is_held {
    identical(@public, (old @public).with_live(old post.for_public))
  }

  claim identical(@rangers, (old @rangers).with_live(old post.for_rangers))

  if not is_held { @public.add(post.for_public, is_live: true) }
  @rangers.add(post.for_rangers, is_live: true)
  tx.wake_all(changed)
}

pub fn Feed.add_release(edit self, edit tx: Tx, views: [View]) {
  claim identical(@rangers, old @rangers)

  for view in views { @public.add(view, is_live: false) }
  @ever_released += views.size
  tx.wake_all(changed)
}

pub fn Feed.has_fingerprint(self, fingerprint: Fingerprint) -> Bool {
  @fingerprints.has(fingerprint)
}

pub fn Feed.add_fingerprint(edit self, fingerprint: Fingerprint) {
  @fingerprints.push_back(fingerprint)
  if @fingerprints.size() > @max_keys { _ = @fingerprints.pop_front() }
}

// This runs within a connection's memory limit, so it drops two views at most. `start` may jump
// past many released ones, and each of those stays until it's a whole lane old.
fn Lane.add(edit self, take view: View, is_live: Bool) {
  @views.put(@end, view)
  if is_live { @live.push_back(@end) }
  if @live.size() > @max_behind and @live.pop_front() is some(oldest) { @drop(oldest) }
  @drop(@end - @max_behind - @max_held)
  @end += 1
}

fn Lane.drop(edit self, position: Int) {
  @views.remove(position)
  @start = max(@start, position + 1)
}

spec fn Lane.with_live(self, view: View) -> Lane {
  var lane = self
  lane.add(view, is_live: true)
  lane
}

// `next` is the position to read from after this.
pub data Batch { views: List<View>, next: Int }

pub data FellBehind {}

// What a subscriber is sent for the next few positions in its audience's lane.
pub fn Feed.read_from(self, position: Int, audience: Audience, wanted: Subscriptions) -> Batch {
  spec own = if audience is :rangers { @rangers } else { @public }
  claim fails == (position < own.start)
  claim if succeeds and position < @end(audience) { position < result.next <= @end(audience) }
  claim if succeeds {
    result.views == range_list(position, result.next).flat_map(at => own.deliveries(at, wanted))
  }

  lane = @lane(audience)
  if position < lane.start { fail FellBehind {} }
  next = min(position + max_batch_size, @end(audience))
  var views = List<View>()
  for at in position..next {
    view = lane.views.get(at) else panic("a lane has every view from its start to its end")
    if wanted.want(view) { views.push(view) }
  }

  Batch { views, next }
}

// What a subscriber is sent for this position, which is one view or nothing.
spec fn Lane.deliveries(self, position: Int, wanted: Subscriptions) -> [View] {
  if @views.get(position) is some(view) and wanted.want(view) { [view] } else { [] }
}
