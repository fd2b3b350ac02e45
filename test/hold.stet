// Holds, releases and replays as many sightings as the built server can, over real sockets.
import exec
import io
import net
import settings
import tasks
import time
import server/listener { Connection }
import ./support/example

const ok = `{"type":"ok"}`
const capacity = 100_000
const volunteer_count = 50
const kea = "kea".pad_end(100, 'a')  // the longest name

fn policy(days: Int, every_seconds: Int) -> Text {
  `{"taxa":[{"name":"tui"},{"name":"KEA"}],`.replace("KEA", kea)
    + `"sensitive":[{"taxon":"KEA","blur":{"public":"local","rangers":"exact"}}],`.replace(
      "KEA",
      kea,
    )
    + "\"hold\":\{\"days\":{days},\"every_seconds\":{every_seconds}\}\}"
}

// Each number has its own cell, and they're released in the order of their numbers.
fn corner(number: Int) -> (Text, Text) {
  ("{10 + number / 10_000}.{(number / 100 % 100).zero_pad(2)}", "170.{(number % 100).zero_pad(2)}")
}

fn sighting(taxon: Str, number: Int, date: time.Date) -> Text {
  (lat, lon) = corner(number)
  "\{\"type\":\"publish\",\"taxon\":\"{taxon}\",\"place\":\{\"lat\":{lat},\"lon\":{lon}\},"
    + "\"date\":\"{date}\"\}"
}

fn next_line(edit client: Connection) -> Text { client.read_line(4096).utf8_lossy() }

fn ask(socket: net.Conn, request: Str) -> Text {
  var client = listener.wrap_outgoing(socket.id(), 60s)
  client.send("{request}\n")
  next_line(edit client)
}

fn sign_in(port: net.Port, name: Str) -> net.Conn {
  socket = net.connect("127.0.0.1", port)
  _ = ask(socket, "\{\"type\":\"sign_in\",\"token\":\"token-of-{name}-0123456789\"\}")
  socket
}

fn subscribe(socket: net.Conn) {
  if ask(socket, `{"type":"subscribe","id":"all"}`) != ok { panic("a subscriber didn't get ok") }
}

fn publish_all(port: net.Port, date: time.Date) {
  tasks.each_index(volunteer_count, first => {
    volunteer = sign_in(port, "ann")
    for number in first..capacity by volunteer_count {
      if ask(volunteer, sighting(kea, capacity - 1 - number, date)) != ok {
        panic("a kea was refused")
      }
    }
  })
}

// Reads every kea in order, and then the `ok` of a replay.
fn read_all(socket: net.Conn, message_type: Str, date: time.Date) {
  var client = listener.wrap_outgoing(socket.id(), 60s)
  for number in 0..capacity {
    (lat, lon) = corner(number)
    line = next_line(edit client)
    parts = ["\"{message_type}\"", "\"south\":{lat}0000,\"west\":{lon}0000", "{date}"]
    if not parts.all(part => line.contains(part)) { panic("a kea was missed") }
  }

  if message_type == "past_sighting" and next_line(edit client) != ok { panic("there was no ok") }
}

// These push a whole release out of the feed.
fn publish_exact(port: net.Port, date: time.Date, public: net.Conn, ranger: net.Conn) {
  volunteer = sign_in(port, "ann")
  for _ in 0..30 {
    _ = Net.write(volunteer, "{sighting("tui", 0, date)}\n".repeat(1000))
    example.expect_lines(volunteer, 1000, ok)
    example.expect_lines(public, 1000, "tui")
    example.expect_lines(ranger, 1000, "tui")
  }
}

fn start(port: net.Port, policy_text: Str, log: exec.Stdio = :inherit) -> exec.Child {
  program = Env.get("PROGRAM") else panic("PROGRAM isn't set")
  io.save("policy.json", policy_text)
  command = "--listen 127.0.0.1:{port} --policy policy.json --tokens tokens.txt --data saved/here"
  arguments = command.words().map(word => "{word}")
  :started(server) = exec.start(exec.any_program(program, arguments), exec.Start {
    output: :pipe,
    error: log,
  }) else panic("the server didn't start")

  if Exec.stream(server, :output)?.next() is none { panic("the server didn't start") }
  server
}

fn expect_warning(server: exec.Child) {
  warning = "100000 sightings are held, which is the limit, so more will get not_saved"
  log = Exec.stream(server, :error) else panic("the log is a pipe")
  tasks.limit_waits(5s, () => {
    var text = ""
    while not text.lines().has(warning) {
      text.add((log.next() else panic("the limit wasn't logged")).utf8_lossy())
    }
  })
}

// An interval whose next release leaves 15 seconds or so for the server to start.
fn interval_with_time_to_start() -> Int {
  now = Clock.now().seconds()
  var interval = 15
  while not (15 <= interval - now % interval <= 18) { interval += 1 }
  interval
}

fn main() {
  port = settings.port("PORT") else panic("PORT isn't set")
  io.save("tokens.txt", "ann 1 token-of-ann-0123456789\nrewi 2 token-of-rewi-0123456789\n")
  date = time.date(Clock.now() - 48h)

  holding = start(port, policy(365, 1), log: :pipe)
  publish_all(port, date)
  expect_warning(holding)
  volunteer = sign_in(port, "ann")
  if not ask(volunteer, sighting(kea, 0, date)).contains("not_saved") { panic("there's no limit") }
  if ask(volunteer, sighting("tui", 0, date)) != ok { panic("an exact sighting was refused") }
  _ = exec.stop(holding, :kill, 10s)

  releasing = start(port, policy(0, interval_with_time_to_start()))
  public = net.connect("127.0.0.1", port)
  late = net.connect("127.0.0.1", port)
  ranger = sign_in(port, "rewi")
  subscribe(public)
  subscribe(late)
  subscribe(ranger)
  read_all(public, "sighting", date)
  read_all(late, "sighting", date)
  subscribe(public)  // So they're still connected, and have heard nothing else.
  subscribe(ranger)
  publish_exact(port, date, public, ranger)
  _ = exec.stop(releasing, :kill, 10s)

  // A replay stalls while all that it's to give is pushed out by later releases.
  replaying = start(port, policy(0, 1))
  request = `{"type":"replay","since":"1970-01-01"}` + "\n"
  stalled = net.connect("127.0.0.1", port)
  _ = Net.write(stalled, request)
  other_date = time.date(Clock.now() - 240h)
  publish_all(port, other_date)
  _ = tasks.sleep(3s)
  read_all(stalled, "past_sighting", date)
  _ = exec.stop(replaying, :kill, 10s)
}
