// Runs the built server with the largest policy, the longest requests and the slowest subscribers.
import exec
import net
import tasks
import unix
import ./support/client {
  ask, connect, next_line, ok, reader_of, sighting, sign_in, subscribe, subscribe_request,
  with_field,
}
import ./support/server

const max_line_size = 16 << 20  // enough for the species tree
const max_behind = 10_000
const sighting_count = 16_000  // enough to fill the feed and a stalled client's socket

// 100,000 species in 100 groups, 5,000 sites, and 1,000 bounds, of which only the last holds any.
fn large_policy() -> Text {
  groups = List.filled_by(100, group => {
    members = List.filled_by(1000, i => "\{\"name\":\"species-{group}-{i}\"\}")
    "\{\"name\":\"group-{group}\",\"members\":[{members.join(",")}]\}"
  })

  sites = List.filled_by(5000, i => {
    lat = "-45.{i.zero_pad(4)}"
    area = "\{\"south\":{lat},\"west\":170,\"north\":{lat},\"east\":170\}"
    `{"name":"","blur":{"public":"district","rangers":"local"},"area":` + area + "\}"
  })

  bounds = `{"south":-50,"west":-177,"north":-40,"east":-176},`.repeat(999)
    + `{"south":-50,"west":166,"north":-40,"east":175}`
  "\{\"taxa\":[{groups.join(",")}],\"bounds\":[{bounds}],\"sites\":[{sites.join(",")}]\}"
}

// A request of the greatest length, whose note begins with its number.
fn largest_sighting(number: Int) -> Text {
  start = with_field(sighting("species-7-7", "-41", "174"), "public_note", "{number} ")
  start.trim_suffix(`"}`).pad_end(4094, 'x') + `"}`
}

fn group_request(id: Int, group: Str) -> Text {
  with_field(subscribe_request("{id}"), "taxon", group)
}

fn publish_all(volunteer: net.Conn, start: Int, end: Int) {
  tree = ask(volunteer, `{"type":"taxa"}`, max_line_size)
  if not tree.contains("species-99-999") { panic("no tree") }
  for number in start..end {
    if ask(volunteer, largest_sighting(number)) != ok { panic("a sighting was refused") }
  }
}

// Reads sightings until it has them all, or else returns the first line that isn't the next one.
fn follow(socket: net.Conn, count: Int = sighting_count) -> Text? {
  var reader = reader_of(socket)
  for number in 0..count {
    line = next_line(edit reader, max_line_size)
    if not line.contains("\"public_note\":\"{number} ") { return line }
  }

  none
}

fn main() {
  running = server.start(large_policy())

  // These have all the subscriptions that they may, and none of them will match.
  var bystanders = List<net.Conn>()
  for _ in 0..50 { bystanders.push(connect()) }
  for socket in bystanders {
    for id in 0..100 { subscribe(socket, group_request(id, "group-8")) }
    if not ask(socket, group_request(100, "group-8")).contains("too_many") {
      panic("there's no limit")
    }
  }

  follower = connect()
  stalled = connect()
  late = connect()
  subscribe(follower, group_request(0, "group-7"))
  subscribe(stalled, group_request(0, "group-7"))
  subscribe(late, group_request(0, "group-7"))
  volunteer = sign_in("ann")
  (_, interruption) = tasks.all(
    () => {
      publish_all(volunteer, 0, max_behind)
      if follow(late, max_behind) is not none {
        panic("a client within the limit missed a sighting")
      }

      // It reads no more, and would hold up the shutdown.
      subscribe(late, group_request(0, "group-8"))
      publish_all(volunteer, max_behind, sighting_count)
    },
    () => follow(follower),
  )
  if interruption is not none { panic("a client that kept up missed a sighting") }
  if not (follow(stalled) else "").contains("fell_behind") { panic("a stalled client wasn't told") }

  // On Windows, :term is a kill.
  stopped = exec.stop(running, :term, 10s)
  if stopped is not :exited(0) and Process.system() is not :windows {
    panic("the server didn't stop cleanly")
  }
}
