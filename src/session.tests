import ./feed { Post }
import ./samples { example_policy, seen }
import ./sightings { Notes, Sighting }

fn publish_tui(note: Str) {
  post = Post(Sighting { seen: seen("tui"), notes: Notes { public_note: note } }, [])
  shared_state.change(Shared, (state, tx) => state.add(edit tx, post, is_held: false))
}

fn Session.subscribe_to_all(edit self, id: Str) {
  _ = @subscribe(Subscribe { id, taxon: none, area: none }, example_policy().tree)
}

test "only a client's first subscription starts from the end of the feed"
    with Shared = feed.small_feed(max_behind: 10, max_held: 0) {
  var client = Session()
  publish_tui("before")
  client.subscribe_to_all("a")
  publish_tui("between")
  client.subscribe_to_all(each("a", "b"))
  news = client.take_news()
  expect news.lines().size == 1 and news.contains("between")
  expect not client.has_news()
}

test "a client can be a whole feed behind, and no further"
    with Shared = feed.small_feed(max_behind: 3, max_held: 0) {
  var slow = Session(), slower = Session()
  slow.subscribe_to_all("a")
  slower.subscribe_to_all("a")
  for note in ["1", "2", "3"] { publish_tui(note) }
  expect slow.take_news().lines().size == 3

  publish_tui("4")
  expect slower.take_news() fails Refusal { code: :fell_behind, .. }
}
