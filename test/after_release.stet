// Publishes exact sightings on the built server until they've pushed released ones out of its feed.
import exec
import net
import settings
import tasks
import ./support/example { expect_lines, ok, sighting, sign_in, subscribe }

// Each volunteer publishes `count` sightings, and each subscriber has to hear them all.
fn publish(volunteers: [net.Conn], count: Int, taxon: Str, subscribers: [net.Conn]) {
  _ = tasks.all(
    () => tasks.each_index(volunteers.size, at => {
      for _ in 0..count {
        _ = Net.write(volunteers[at], sighting(taxon))
        expect_lines(volunteers[at], 1, ok)
      }
    }),
    () => tasks.each_index(subscribers.size, at => {
      expect_lines(subscribers[at], volunteers.size * count, "\"{taxon}\"")
    }),
  )
}

fn main() {
  port = settings.port("PORT") else panic("PORT isn't set")
  for (rounds, keas) in [(1, 10_000), (10, 1000)] {
    server = example.start(port, "{rounds}-of-{keas}", every_seconds: 1)
    subscribers = [subscribe(port), subscribe(port, "rewi")]
    var volunteers = List<net.Conn>()
    for _ in 0..50 { volunteers.push(sign_in(port, "ann")) }
    for _ in 0..rounds { publish(volunteers, keas / 50, "kea", subscribers) }

    publish(volunteers[..1], 10_001, "tui", subscribers)
    publish([sign_in(port, "ann")], 1, "tui", subscribers)
    _ = exec.stop(server, :kill, 10s)
  }
}
