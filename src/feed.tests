import ./samples { example_policy, named, seen }
import ./sightings { Notes }
import ./subscriptions { Subscription }

// Every third sighting is a kea, and the rest are tui. Each has its position as its note.
fn feed_of(count: Int, max_behind: Size) -> Feed {
  lane = Lane { max_behind, max_held: 0 }
  var feed = Feed { public: lane, rangers: lane, ever_released: 0, max_keys: 0 }, tx = Tx.for_test()
  all = example_policy().protections
  kea = seen("kea")
  tui = seen("tui")
  for i in 0..count {
    sighting = Sighting {
      seen: if i % 3 == 0 { kea } else { tui },
      notes: Notes { ranger_note: "{i}" },
    }

    feed.add(edit tx, Post(sighting, all), is_held: false)
  }

  feed
}

pub fn small_feed(max_behind: Size, max_held: Size) -> SharedState<Feed> {
  new(Limits { max_behind, max_held, max_keys: 0 }, ever_released: 0)
}

fn wanting_kea() -> Subscriptions {
  var wanted = Subscriptions()
  for id in ["a", "b"] { wanted.put(Subscription { id, taxon: named("kea") }) }
  wanted
}

test "a reader gets each view that it wants once and in order, over several batches" {
  feed = feed_of(100, max_behind: 91)
  var position = 9, notes = List<Text>()
  while position < feed.end(:rangers) {
    batch = feed.read_from(position, :rangers, wanting_kea())
    notes.append(batch.views.filter_map(view => view.notes.ranger_note))
    position = batch.next
  }

  expect notes == List.filled_by(31, i => "{9 + 3 * i}")
  expect position == 100
}

test "a reader whose next view has been dropped is told so" {
  expect feed_of(100, max_behind: 91).read_from(8, :public, wanting_kea()) fails FellBehind {}
}

type Count = Int where 1 <= it <= 40
type Step = add(Count) | read_batch
type Steps = List<Step> where it.size <= 16

// Table has no claims that `add` could be proved from, so this is what checks it.
test "the shared feed agrees with a list of every view" (max_behind: Count, steps: Steps) {
  tui = seen("tui")
  var wanted = Subscriptions(), published = List<Text>(), position = 0
  wanted.put(Subscription { id: "all" })
  with Shared = small_feed(max_behind, max_held: 0) {
    for step in steps {
      match step {
        :add(count) => for _ in 0..count {
          note = "{published.size}"
          post = Post(Sighting { seen: tui, notes: Notes { public_note: note } }, [])
          shared_state.change(Shared, (state, tx) => state.add(edit tx, post, is_held: false))
          published.push(note)
        }
        :read_batch => {
          if published.size - position > max_behind {
            expect read_shared(position, wanted) fails FellBehind {}
            position = published.size - max_behind  // Carry on from the oldest that's left.
          }

          batch = read_shared(position, wanted)
          expect batch.next == min(position + 16, published.size)
          expect batch.views.filter_map(view => view.notes.public_note)
            == published[position..batch.next]
          position = batch.next
        }
      }
    }
  }
}

fn read_shared(position: Int, wanted: Subscriptions) -> Batch {
  shared_state.read(Shared, state => state.read_from(position, :public, wanted))
}

type Arrival = live(Count) | held(Count) | release(Count)
type Arrivals = List<Arrival> where it.size <= 8

test "the public can be a whole feed and the largest release behind, and no further" (
  max_behind: Count,
  arrivals: Arrivals,
) {
  post = Post(Sighting { seen: seen("kea"), notes: Notes {} }, [])
  wanted = wanting_kea()
  var are_live = List<Bool>()
  with Shared = small_feed(max_behind, max_held: 40) {
    for arrival in arrivals {
      match arrival {
        :live(count) | :held(count) => for _ in 0..count {
          shared_state.change(Shared, (state, tx) => state.add(edit tx, post, arrival is :held(_)))
          if arrival is :live(_) { are_live.push(true) }
        }
        :release(count) => {
          views = List.filled(count, post.for_public)
          shared_state.change(Shared, (state, tx) => state.add_release(edit tx, views))
          are_live.grow_by(count, false)
        }
      }
    }

    for position in 0..are_live.size {
      unread = are_live[position..]
      if unread.count(is_live => is_live) > max_behind or unread.size > max_behind + 40 {
        expect read_shared(position, wanted) fails FellBehind {}
      } else {
        expect read_shared(position, wanted).views.size == min(16, unread.size)
      }
    }

    // Only live views have notes, so it's those that take most of the memory.
    kept = shared_state.read(Shared, state => state.public.views.keys())
    expect kept.size <= max_behind + 40 and kept.count(position => are_live[position]) <= max_behind
  }
}

// A connection that runs out of memory gets no reply, and its change is dropped, so the next one
// would meet the same feed. Releases here are 100 times as large as their steps say.
test "a sighting takes little memory to add, whatever came before it" (
  max_behind: Count,
  arrivals: Arrivals,
) {
  post = Post(Sighting { seen: seen("kea"), notes: Notes {} }, [])
  with Shared = small_feed(max_behind, max_held: 4000) {
    for arrival in arrivals + [Arrival.live(max_behind), Arrival.live(1)] {
      match arrival {
        :live(count) | :held(count) => for _ in 0..count {
          tasks.isolated(limits: tasks.Limits { memory: 64 << 10 }, () => {
            shared_state.change(
              Shared,
              (state, tx) => state.add(edit tx, post, arrival is :held(_)),
            )
          })
        }
        :release(count) => {
          views = List.filled(100 * count, post.for_public)
          shared_state.change(Shared, (state, tx) => state.add_release(edit tx, views))
        }
      }
    }
  }
}
