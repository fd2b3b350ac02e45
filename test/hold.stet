// Holds, releases and replays as many sightings as the built server can, over real sockets.
import exec
import net
import tasks
import time
import ./support/client {
  ask, connect, expect_lines, new_subscriber, next_line, ok, reader_of, replay_request, send,
  sighting, sign_in, subscribe,
}
import ./support/server

const max_held = 100_000
const volunteer_count = 50
const folder = "saved/here"
const kea = "kea".pad_end(100, 'a')  // the longest name

fn policy(days: Int, every_seconds: Int) -> Text {
  `{"taxa":[{"name":"tui"},{"name":"KEA"}],`.replace("KEA", kea)
    + `"sensitive":[{"taxon":"KEA","blur":{"public":"local","rangers":"exact"}}],`.replace(
      "KEA",
      kea,
    )
    + "\"hold\":\{\"days\":{days},\"every_seconds\":{every_seconds}\}\}"
}

// Each number has its own cell, and they're released in the order of their numbers.
fn corner(number: Int) -> (Text, Text) {
  ("{10 + number / 10_000}.{(number / 100 % 100).zero_pad(2)}", "170.{(number % 100).zero_pad(2)}")
}

fn sighting_in_cell(taxon: Str, number: Int, date: time.Date) -> Text {
  (lat, lon) = corner(number)
  sighting(taxon, lat, lon, "{date}")
}

fn publish_all(date: time.Date) {
  tasks.each_index(volunteer_count, first => {
    volunteer = sign_in("ann")
    for number in first..max_held by volunteer_count {
      if ask(volunteer, sighting_in_cell(kea, max_held - 1 - number, date)) != ok {
        panic("a kea was refused")
      }
    }
  })
}

// Reads every kea in order, and then the `ok` of a replay.
fn read_all(socket: net.Conn, message_type: Str, date: time.Date) {
  var reader = reader_of(socket)
  for number in 0..max_held {
    (lat, lon) = corner(number)
    line = next_line(edit reader)
    parts = ["\"{message_type}\"", "\"south\":{lat}0000,\"west\":{lon}0000", "{date}"]
    if not parts.all(part => line.contains(part)) { panic("a kea was missed") }
  }

  if message_type == "past_sighting" and next_line(edit reader) != ok { panic("there was no ok") }
}

// These push a whole release out of the feed.
fn publish_exact(date: time.Date, public: net.Conn, ranger: net.Conn) {
  volunteer = sign_in("ann")
  for _ in 0..30 {
    send(volunteer, sighting_in_cell("tui", 0, date), copies: 1000)
    expect_lines(volunteer, 1000, ok)
    expect_lines(public, 1000, "tui")
    expect_lines(ranger, 1000, "tui")
  }
}

fn expect_warning(running: exec.Child) {
  warning = "100000 sightings are held, which is the limit, so more will get not_saved"
  log = Exec.stream(running, :error) else panic("the log is a pipe")
  tasks.limit_waits(5s, () => {
    var text = ""
    while not text.lines().has(warning) {
      text.add((log.next() else panic("the limit wasn't logged")).utf8_lossy())
    }
  })
}

// An interval whose next release leaves 15 seconds or so for the server to start.
fn interval_with_time_to_start() -> Int {
  now = Clock.now().seconds()
  var interval = 15
  while not (15 <= interval - now % interval <= 18) { interval += 1 }
  interval
}

fn main() {
  date = time.date(Clock.now() - 48h)

  holding = server.start(policy(365, 1), folder, log: :pipe)
  publish_all(date)
  expect_warning(holding)
  volunteer = sign_in("ann")
  if not ask(volunteer, sighting_in_cell(kea, 0, date)).contains("not_saved") {
    panic("there's no limit")
  }

  if ask(volunteer, sighting_in_cell("tui", 0, date)) != ok {
    panic("an exact sighting was refused")
  }

  server.kill(holding)

  releasing = server.start(policy(0, interval_with_time_to_start()), folder)
  public = new_subscriber()
  late = new_subscriber()
  ranger = new_subscriber("rewi")
  read_all(public, "sighting", date)
  read_all(late, "sighting", date)
  subscribe(public)  // So they're still connected, and have heard nothing else.
  subscribe(ranger)
  publish_exact(date, public, ranger)
  server.kill(releasing)

  // A replay stalls while all that it's to give is pushed out by later releases.
  replaying = server.start(policy(0, 1), folder)
  stalled = connect()
  send(stalled, replay_request)
  other_date = time.date(Clock.now() - 240h)
  publish_all(other_date)
  _ = tasks.sleep(3s)
  read_all(stalled, "past_sighting", date)
  server.kill(replaying)
}
