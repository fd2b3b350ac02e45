// The latest sightings, already blurred for each audience. Every subscriber reads the one feed from
// its own position, so a slow subscriber delays nobody and has no backlog of its own in memory.
import shared_state { Queue, SharedState, Tx, Visitor }
import tasks
import ./protections { Audience, Protection }
import ./sightings { Sighting, View, blur }
import ./subscriptions { Subscriptions }

const max_batch_size = 16  // This bounds a connection's memory while it catches up.

pub const post_added = tasks.Notify.new()

pub type Post { for_public: View, for_rangers: View }

pub fn Post.new(sighting: Sighting, all: [Protection]) -> Post {
  Post { for_public: blur(sighting, all, :public), for_rangers: blur(sighting, all, :rangers) }
}

// What a subscriber is sent for this post, if anything.
fn Post.delivery(self, audience: Audience, wanted: Subscriptions) -> View? {
  view = match audience {
    :public => @for_public
    :rangers => @for_rangers
  }

  if wanted.want(view) { view } else { none }
}

pub proof fn equal_public_versions_reach_the_same_subscribers(
  first: Sighting,
  second: Sighting,
  all: [Protection],
  wanted: Subscriptions,
) {
  require blur(first, all, :public) == blur(second, all, :public)

  claim Post(first, all).delivery(:public, wanted) == Post(second, all).delivery(:public, wanted)
}

pub proof fn a_subscriber_gets_only_its_own_version(
  sighting: Sighting,
  all: [Protection],
  audience: Audience,
  wanted: Subscriptions,
) {
  claim if Post(sighting, all).delivery(audience, wanted) is some(view) {
    view == blur(sighting, all, audience)
  }
}

pub proof fn blurring_never_hides_a_sighting_from_its_own_area(
  sighting: Sighting,
  all: [Protection],
  audience: Audience,
  wanted: Subscriptions,
) {
  require any subscription in wanted.all {
    (if subscription.taxon is some(group) { sighting.seen.taxon.is_within(group) })
      and (if subscription.area is some(area) { area.has(sighting.seen.place) })
  }

  claim Post(sighting, all).delivery(audience, wanted) is not none
}

pub proof fn a_subscriber_gets_only_what_it_asked_for(
  post: Post,
  audience: Audience,
  wanted: Subscriptions,
) {
  claim if post.delivery(audience, wanted) is some(view) {
    any subscription in wanted.all {
      (if subscription.taxon is some(group) { view.taxon.is_within(group) })
        and (if subscription.area is some(area) { area.overlaps(view.area) })
    }
  }
}

pub shared port Shared = SharedState<Feed>

// A post's position is the number of posts before it, counting those that have been dropped.
pub type Feed { capacity: Size, posts: Queue<Post> = Queue(), dropped: Int = 0 }

fn Feed.visit_tables(edit self, edit visitor: Visitor) { @posts.visit(edit visitor) }

pub fn new(capacity: Size) -> SharedState<Feed> {
  shared_state.new(Feed { capacity }, Feed.visit_tables)
}

// The position that the next post will have.
pub fn Feed.end(self) -> Int { @dropped + @posts.size() }

pub fn Feed.add(edit self, edit tx: Tx, take post: Post) {
  @posts.push_back(post)
  if @posts.size() > @capacity {
    @posts.pop_front()
    @dropped += 1
  }

  tx.wake_all(post_added)
}

// `next` is the position to read from after this.
pub data Batch { views: List<View>, next: Int }

pub data FellBehind {}

// What a subscriber is sent for the next few posts.
pub fn Feed.read_from(self, position: Int, audience: Audience, wanted: Subscriptions) -> Batch {
  claim fails == (position < @dropped)
  claim if succeeds and position < @end() { position < result.next <= @end() }
  claim if succeeds {
    result.views
      == range_list(position, result.next).flat_map(at => @deliveries(at, audience, wanted))
  }

  if position < @dropped { fail FellBehind {} }
  next = min(position + max_batch_size, @end())
  var views = List<View>()
  for at in position..next {
    post = @posts.get(at - @dropped) else panic("the feed has every post up to its end")
    if post.delivery(audience, wanted) is some(view) { views.push(view) }
  }

  Batch { views, next }
}

// What a subscriber is sent for the post at this position, which is one view or nothing.
spec fn Feed.deliveries(self, position: Int, audience: Audience, wanted: Subscriptions) -> [View] {
  if not (0 <= position - @dropped < @posts.size()) { return [] }
  if @posts.get(position - @dropped) is some(post)
      and post.delivery(audience, wanted) is some(view) {
    [view]
  } else {
    []
  }
}
