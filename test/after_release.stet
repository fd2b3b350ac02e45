// Publishes exact sightings on the built server until they've pushed released ones out of its feed.
import net
import tasks
import ./support/client { ask, expect_lines, new_subscriber, ok, sighting, sign_in }
import ./support/server

// Each volunteer publishes `count` sightings, and each subscriber has to hear them all.
fn publish(volunteers: [net.Conn], count: Int, taxon: Str, subscribers: [net.Conn]) {
  _ = tasks.all(
    () => tasks.each_index(volunteers.size, at => {
      for _ in 0..count {
        if ask(volunteers[at], sighting(taxon)) != ok { panic("a {taxon} was refused") }
      }
    }),
    () => tasks.each_index(subscribers.size, at => {
      expect_lines(subscribers[at], volunteers.size * count, "\"{taxon}\"")
    }),
  )
}

fn main() {
  for (rounds, keas) in [(1, 10_000), (10, 1000)] {
    running = server.start(server.example_policy(every_seconds: 1), "{rounds}-of-{keas}")
    subscribers = [new_subscriber(), new_subscriber("rewi")]
    var volunteers = List<net.Conn>()
    for _ in 0..50 { volunteers.push(sign_in("ann")) }
    for _ in 0..rounds { publish(volunteers, keas / 50, "kea", subscribers) }

    publish(volunteers[..1], 10_001, "tui", subscribers)
    publish([sign_in("ann")], 1, "tui", subscribers)
    server.kill(running)
  }
}
