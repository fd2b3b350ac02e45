// Stops the built server in the middle of uploads, over real sockets.
import exec
import net
import settings
import tasks
import ./support/example { expect_lines, next_line, ok, sighting, sign_in, subscribe, wrap }

const count = 500

// Keeps reading until the server ends the connection. `on_line` is told how many have come so far.
fn read_to_end(socket: net.Conn, on_line: fn(Int)) -> List<Text> {
  var client = wrap(socket), lines = List<Text>()
  loop {
    lines.push(next_line(edit client) catch _ { return lines })
    on_line(lines.size)
  }
}

fn hear_all(socket: net.Conn) -> List<Text> {
  read_to_end(socket, _ => {})
}

fn expect_exit(server: exec.Child, limit: Duration) {
  if tasks.limit_waits(limit, () => exec.wait_for_end(server)) is not :exited(0) {
    panic("the server didn't exit with 0 within {limit}")
  }
}

fn check_nests(heard: [Text], start: Int, end: Int) {
  if heard.size != end - start {
    panic("the ranger heard {heard.size} of {end - start} nests")
  }

  for at, line in heard {
    if not line.contains("\"nest {start + at + 1}\"") { panic("a nest was out of order") }
  }
}

fn stop_during_keas(port: net.Port) {
  requests = List
    .filled_by(count, at => {
      sighting("kea")
        .replace(`"date"`, "\"key\":\"{at + 1}\",\"ranger_note\":\"nest {at + 1}\",\"date\"")
    })
    .join("")

  first = example.start(port, "keas", every_seconds: 604_800)
  (volunteer, ranger) = (sign_in(port, "ann"), subscribe(port, "rewi"))
  _ = Net.write(volunteer, requests)
  (replies, heard) = tasks.all(
    () => read_to_end(volunteer, size => if size == 5 {
      _ = Exec.signal(first, :term, group: false)
    }),
    () => hear_all(ranger),
  )
  expect_exit(first, 5s)
  if replies.any(reply => reply != ok) { panic("a kea was refused") }
  check_nests(heard, 0, replies.size)

  second = example.start(port, "keas", every_seconds: 604_800)
  (resender, ranger_again) = (sign_in(port, "ann"), subscribe(port, "rewi"))
  _ = Net.write(resender, requests)
  var client = wrap(resender)
  for at in 0..count {
    expected = if at < replies.size { "already_published" } else { ok }
    if not next_line(edit client).contains(expected) { panic("a resend didn't get {expected}") }
  }

  // Now every client is idle.
  _idle = [subscribe(port), net.connect("127.0.0.1", port)]
  _ = Exec.signal(second, :term, group: false)
  (_, rest) = tasks.all(() => expect_exit(second, 1s), () => hear_all(ranger_again))
  check_nests(rest, replies.size, count)
}

// Sends a subscriber more than its socket holds.
fn stall(port: net.Port) -> net.Conn {
  (stalled, volunteer) = (subscribe(port), sign_in(port, "ann"))
  request = sighting("tui").replace(`"date"`, "\"public_note\":\"{"x".repeat(3900)}\",\"date\"")
  for _ in 0..5000 {
    _ = Net.write(volunteer, request)
    expect_lines(volunteer, 1, ok)
  }

  stalled
}

fn stop_during_tui(port: net.Port) {
  server = example.start(port, "tui", every_seconds: 604_800)
  _stalled = stall(port)
  subscribers = [subscribe(port), subscribe(port, "rewi")]
  volunteers = [sign_in(port, "ann"), sign_in(port, "ann"), sign_in(port, "ann")]
  nuisance = sign_in(port, "ann")
  (replies, heard, _, _) = tasks.all(
    () => tasks.map_index(3, at => {
      _ = Net.write(volunteers[at], sighting("tui").repeat(count))
      read_to_end(volunteers[at], size => if at == 0 and size == 1 {
        _ = Exec.signal(server, :int, group: false)
        expect_exit(server, 5s)
      })
    }),
    () => tasks.map_index(2, at => hear_all(subscribers[at])),
    () => hear_all(nuisance),
    () => while Net.write(nuisance, "\{\}\n".repeat(100)) is :sent { _ = tasks.sleep(0s) },
  )
  accepted = replies.sum(lines => lines.count(line => line == ok))
  for lines in heard {
    if lines.size != accepted { panic("a subscriber heard {lines.size} of {accepted} tui") }
  }
}

fn main() {
  port = settings.port("PORT") else panic("PORT isn't set")
  stop_during_keas(port)
  stop_during_tui(port)
}
