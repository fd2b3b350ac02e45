// Runs the built server at its largest sizes, over real sockets. It's started in an empty folder,
// with the program's path in PROGRAM and a free port in PORT.
import exec
import io
import net
import settings
import tasks
import unix
import server/listener { Connection }

const ok = `{"type":"ok"}`
const max_behind = 10_000
const sighting_count = 16_000  // enough to fill the feed and a stalled client's socket

// 100,000 species in 100 groups, 5,000 sites, and 1,000 bounds, of which only the last holds any.
fn large_policy() -> Text {
  groups = List.filled_by(100, group => {
    members = List.filled_by(1000, i => "\{\"name\":\"species-{group}-{i}\"\}")
    "\{\"name\":\"group-{group}\",\"members\":[{members.join(",")}]\}"
  })

  sites = List.filled_by(5000, i => {
    lat = "-45.{i.zero_pad(4)}"
    area = "\{\"south\":{lat},\"west\":170,\"north\":{lat},\"east\":170\}"
    `{"name":"","blur":{"public":"district","rangers":"local"},"area":` + area + "\}"
  })

  bounds = `{"south":-50,"west":-177,"north":-40,"east":-176},`.repeat(999)
    + `{"south":-50,"west":166,"north":-40,"east":175}`
  "\{\"taxa\":[{groups.join(",")}],\"bounds\":[{bounds}],\"sites\":[{sites.join(",")}]\}"
}

// A request of the greatest length, whose note begins with its number.
fn largest_sighting(number: Int) -> Text {
  start = `{"type":"publish","taxon":"species-7-7","place":{"lat":-41,"lon":174},`
    + `"date":"2024-11-14","public_note":"`
  "{start}{number} ".pad_end(4094, 'x') + `"}`
}

fn next_line(edit client: Connection) -> Text { client.read_line(16 << 20).utf8_lossy() }

fn ask(edit client: Connection, request: Str) -> Text {
  client.send("{request}\n")
  next_line(edit client)
}

fn subscribe(socket: net.Conn, id: Int, taxon: Str) -> Text {
  var client = listener.wrap_outgoing(socket.id(), 60s)
  ask(edit client, "\{\"type\":\"subscribe\",\"id\":\"{id}\",\"taxon\":\"{taxon}\"\}")
}

fn publish_all(socket: net.Conn, start: Int, end: Int) {
  var client = listener.wrap_outgoing(socket.id(), 60s)
  _ = ask(edit client, `{"type":"sign_in","token":"token-of-ann-0123456789"}`)
  if not ask(edit client, `{"type":"taxa"}`).contains("species-99-999") { panic("no tree") }
  for number in start..end {
    if ask(edit client, largest_sighting(number)) != ok { panic("a sighting was refused") }
  }
}

// Reads sightings until it has them all, or else returns the first line that isn't the next one.
fn follow(socket: net.Conn, count: Int = sighting_count) -> Text? {
  var client = listener.wrap_outgoing(socket.id(), 60s)
  for number in 0..count {
    line = next_line(edit client)
    if not line.contains("\"public_note\":\"{number} ") { return line }
  }

  none
}

fn main() {
  program = Env.get("PROGRAM") else panic("PROGRAM isn't set")
  port = settings.port("PORT") else panic("PORT isn't set")
  io.save("policy.json", large_policy())
  io.save("tokens.txt", "ann 1 token-of-ann-0123456789\n")
  arguments: List<Text> = [
    "--listen",
    "127.0.0.1:{port}",
    "--policy",
    "policy.json",
    "--tokens",
    "tokens.txt",
  ]
  :started(server) = exec.start(exec.any_program(program, arguments), exec.Start {
    output: :pipe,
    error: :inherit,
  }) else panic("the server didn't start")

  if Exec.stream(server, :output)?.next() is none { panic("the server didn't start") }

  // These have all the subscriptions that they may, and none of them will match.
  var bystanders = List<net.Conn>()
  for _ in 0..50 { bystanders.push(net.connect("127.0.0.1", port)) }
  for socket in bystanders {
    for id in 0..100 {
      if subscribe(socket, id, "group-8") != ok { panic("a subscription was refused") }
    }

    if not subscribe(socket, 100, "group-8").contains("too_many") { panic("there's no limit") }
  }

  follower = net.connect("127.0.0.1", port)
  stalled = net.connect("127.0.0.1", port)
  late = net.connect("127.0.0.1", port)
  _ = subscribe(follower, 0, "group-7")
  _ = subscribe(stalled, 0, "group-7")
  _ = subscribe(late, 0, "group-7")
  volunteer = net.connect("127.0.0.1", port)
  (_, interruption) = tasks.all(
    () => {
      publish_all(volunteer, 0, max_behind)
      if follow(late, max_behind) is not none {
        panic("a client within the limit missed a sighting")
      }

      _ = subscribe(late, 0, "group-8")  // It reads no more, and would hold up the shutdown.
      publish_all(volunteer, max_behind, sighting_count)
    },
    () => follow(follower),
  )
  if interruption is not none { panic("a client that kept up missed a sighting") }
  if not (follow(stalled) else "").contains("fell_behind") { panic("a stalled client wasn't told") }

  // On Windows, :term is a kill.
  stopped = exec.stop(server, :term, 10s)
  if stopped is not :exited(0) and Process.system() is not :windows {
    panic("the server didn't stop cleanly")
  }
}
