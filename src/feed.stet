// The latest sightings, already blurred for each audience. Every subscriber reads the one feed from
// its own position, so a slow subscriber delays nobody and has no backlog of its own in memory.
import shared_state { KeyQueue, Queue, SharedState, Tx, Visitor }
import tasks
import ./keys { Fingerprint }
import ./protections { Audience, Protection }
import ./sightings { Sighting, View, blur }
import ./subscriptions { Subscriptions }

const max_batch_size = 16  // This bounds a connection's memory while it catches up.

pub const post_added = tasks.Notify.new()

pub type Post { pub readonly for_public: View, for_rangers: View }

pub fn Post.new(sighting: Sighting, all: [Protection]) -> Post {
  claim result.for_public == blur(sighting, all, :public)

  Post { for_public: blur(sighting, all, :public), for_rangers: blur(sighting, all, :rangers) }
}

// What a subscriber is sent for this post, if anything.
spec fn Post.delivery(self, audience: Audience, wanted: Subscriptions) -> View? {
  view = match audience {
    :public => @for_public
    :rangers => @for_rangers
  }

  if wanted.want(view) { view } else { none }
}

pub proof fn equal_public_versions_reach_the_same_subscribers(
  first: Sighting,
  second: Sighting,
  all: [Protection],
  wanted: Subscriptions,
) {
  require blur(first, all, :public) == blur(second, all, :public)

  claim Post(first, all).delivery(:public, wanted) == Post(second, all).delivery(:public, wanted)
}

pub proof fn a_subscriber_gets_only_its_own_version(
  sighting: Sighting,
  all: [Protection],
  audience: Audience,
  wanted: Subscriptions,
) {
  claim if Post(sighting, all).delivery(audience, wanted) is some(view) {
    view == blur(sighting, all, audience)
  }
}

pub proof fn blurring_never_hides_a_sighting_from_its_own_area(
  sighting: Sighting,
  all: [Protection],
  audience: Audience,
  wanted: Subscriptions,
) {
  require any subscription in wanted.all {
    (if subscription.taxon is some(group) { sighting.seen.taxon.is_within(group) })
      and (if subscription.area is some(area) { area.has(sighting.seen.place) })
  }

  claim Post(sighting, all).delivery(audience, wanted) is not none
}

pub proof fn a_subscriber_gets_only_what_it_asked_for(
  post: Post,
  audience: Audience,
  wanted: Subscriptions,
) {
  claim if post.delivery(audience, wanted) is some(view) {
    any subscription in wanted.all {
      (if subscription.taxon is some(group) { view.taxon.is_within(group) })
        and (if subscription.area is some(area) { area.overlaps(view.area) })
    }
  }
}

pub shared port Shared = SharedState<Feed>

// Each audience has its own lane, so nobody falls behind because of what only others may hear.
pub type Feed {
  public: Lane,
  rangers: Lane,
  pub readonly ever_released: Int = 0,  // how many of the ledger's released sightings have gone out
  keys: KeyQueue<Fingerprint> = KeyQueue(),  // of the latest sightings that weren't held
  max_keys: Size = 0,
}

// An entry's position is the number of entries before it, counting those that have been dropped. A
// lane keeps `capacity` live entries, and has room for the largest release as well.
type Lane {
  capacity: Size,
  max_release: Size = 0,
  entries: Queue<Entry> = Queue(),
  live_count: Int = 0,
  dropped: Int = 0,
}

// It's live if it went out as soon as it was published.
data Entry { view: View, is_live: Bool }

fn Feed.visit_tables(edit self, edit visitor: Visitor) {
  @public.entries.visit(edit visitor)
  @rangers.entries.visit(edit visitor)
  @keys.visit(edit visitor)
}

pub fn new(
  capacity: Size,
  max_release: Size = 0,
  ever_released: Int = 0,
  max_keys: Size = 0,
) -> SharedState<Feed> {
  feed = Feed {
    public: Lane { capacity, max_release },
    rangers: Lane { capacity },
    ever_released,
    max_keys,
  }

  shared_state.new(feed, Feed.visit_tables)
}

fn Feed.lane(self, audience: Audience) -> read Lane {
  match audience {
    :public => @public
    :rangers => @rangers
  }
}

// The position that this audience's next view will have.
pub fn Feed.end(self, audience: Audience) -> Int {
  lane = @lane(audience)
  lane.dropped + lane.entries.size()
}

pub fn Feed.add(edit self, edit tx: Tx, take post: Post, is_held: Bool) {
  claim if is_held { identical(@public, old @public) }

  // Each lane is given its own audience's version.
  claim if not is_held {
    identical(@public, (old @public).with_live(old post.for_public))
  }

  claim identical(@rangers, (old @rangers).with_live(old post.for_rangers))

  if not is_held { @public.add(Entry { view: post.for_public, is_live: true }) }
  @rangers.add(Entry { view: post.for_rangers, is_live: true })
  tx.wake_all(post_added)
}

pub fn Feed.add_release(edit self, edit tx: Tx, views: [View]) {
  claim identical(@rangers, old @rangers)

  for view in views { @public.add(Entry { view, is_live: false }) }
  @ever_released += views.size
  tx.wake_all(post_added)
}

pub fn Feed.has_key(self, key: Fingerprint) -> Bool { @keys.has(key) }

pub fn Feed.add_key(edit self, key: Fingerprint) {
  @keys.push_back(key)
  if @keys.size() > @max_keys { _ = @keys.pop_front() }
}

fn Lane.add(edit self, take entry: Entry) {
  if entry.is_live { @live_count += 1 }
  @entries.push_back(entry)
  while @live_count > @capacity or @entries.size() > @capacity + @max_release {
    if @entries.first()?.is_live == true { @live_count -= 1 }
    @entries.pop_front()
    @dropped += 1
  }
}

spec fn Lane.with_live(self, view: View) -> Lane {
  var lane = self
  lane.add(Entry { view, is_live: true })
  lane
}

// `next` is the position to read from after this.
pub data Batch { views: List<View>, next: Int }

pub data FellBehind {}

// What a subscriber is sent for the next few positions in its audience's lane.
pub fn Feed.read_from(self, position: Int, audience: Audience, wanted: Subscriptions) -> Batch {
  spec own = if audience is :rangers { @rangers } else { @public }
  claim fails == (position < own.dropped)
  claim if succeeds and position < @end(audience) { position < result.next <= @end(audience) }
  claim if succeeds {
    result.views == range_list(position, result.next).flat_map(at => own.deliveries(at, wanted))
  }

  lane = @lane(audience)
  if position < lane.dropped { fail FellBehind {} }
  next = min(position + max_batch_size, @end(audience))
  var views = List<View>()
  for at in position..next {
    entry = lane.entries.get(at - lane.dropped) else panic("a lane has every entry up to its end")
    if wanted.want(entry.view) { views.push(entry.view) }
  }

  Batch { views, next }
}

// What a subscriber is sent for this position, which is one view or nothing.
spec fn Lane.deliveries(self, position: Int, wanted: Subscriptions) -> [View] {
  if not (0 <= position - @dropped < @entries.size()) { return [] }
  if @entries.get(position - @dropped) is some(entry) and wanted.want(entry.view) {
    [entry.view]
  } else {
    []
  }
}
