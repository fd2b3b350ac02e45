// Stops the built server in the middle of uploads, over real sockets.
import exec
import net
import tasks
import ./support/client {
  ask, connect, new_subscriber, next_line, ok, reader_of, send, sighting, sign_in, with_field,
}
import ./support/server

const count = 500
const policy = server.example_policy(every_seconds: 604_800)

// Keeps reading until the server ends the connection. `on_line` is told how many have come so far.
fn read_to_end(socket: net.Conn, on_line: fn(Int)) -> List<Text> {
  var reader = reader_of(socket), lines = List<Text>()
  loop {
    lines.push(next_line(edit reader) catch _ { return lines })
    on_line(lines.size)
  }
}

fn hear_all(socket: net.Conn) -> List<Text> {
  read_to_end(socket, _ => {})
}

fn expect_exit(running: exec.Child, limit: Duration) {
  if tasks.limit_waits(limit, () => exec.wait_for_end(running)) is not :exited(0) {
    panic("the server didn't exit with 0 within {limit}")
  }
}

fn check_nests(heard: [Text], start: Int, end: Int) {
  if heard.size != end - start {
    panic("the ranger heard {heard.size} of {end - start} nests")
  }

  for at, line in heard {
    if not line.contains("\"nest {start + at + 1}\"") { panic("a nest was out of order") }
  }
}

fn stop_during_keas() {
  requests = List
    .filled_by(count, at => {
      with_field(with_field(sighting("kea"), "key", "{at + 1}"), "ranger_note", "nest {at + 1}")
    })
    .join("\n")

  first = server.start(policy, "keas")
  (volunteer, ranger) = (sign_in("ann"), new_subscriber("rewi"))
  send(volunteer, requests)
  (replies, heard) = tasks.all(
    () => read_to_end(volunteer, size => if size == 5 {
      _ = Exec.signal(first, :term, group: false)
    }),
    () => hear_all(ranger),
  )
  expect_exit(first, 5s)
  if replies.any(reply => reply != ok) { panic("a kea was refused") }
  check_nests(heard, 0, replies.size)

  second = server.start(policy, "keas")
  (resender, ranger_again) = (sign_in("ann"), new_subscriber("rewi"))
  send(resender, requests)
  var reader = reader_of(resender)
  for at in 0..count {
    expected = if at < replies.size { "already_published" } else { ok }
    if not next_line(edit reader).contains(expected) { panic("a resend didn't get {expected}") }
  }

  // Now every client is idle.
  _idle = [new_subscriber(), connect()]
  _ = Exec.signal(second, :term, group: false)
  (_, rest) = tasks.all(() => expect_exit(second, 1s), () => hear_all(ranger_again))
  check_nests(rest, replies.size, count)
}

// Sends a subscriber more than its socket holds.
fn stall() -> net.Conn {
  (stalled, volunteer) = (new_subscriber(), sign_in("ann"))
  request = with_field(sighting("tui"), "public_note", "x".repeat(3900))
  for _ in 0..5000 {
    if ask(volunteer, request) != ok { panic("a tui was refused") }
  }

  stalled
}

fn stop_during_tui() {
  running = server.start(policy, "tui")
  _stalled = stall()
  subscribers = [new_subscriber(), new_subscriber("rewi")]
  volunteers = [sign_in("ann"), sign_in("ann"), sign_in("ann")]
  nuisance = sign_in("ann")
  (replies, heard, _, _) = tasks.all(
    () => tasks.map_index(3, at => {
      send(volunteers[at], sighting("tui"), copies: count)
      read_to_end(volunteers[at], size => if at == 0 and size == 1 {
        _ = Exec.signal(running, :int, group: false)
        expect_exit(running, 5s)
      })
    }),
    () => tasks.map_index(2, at => hear_all(subscribers[at])),
    () => hear_all(nuisance),
    () => while Net.write(nuisance, "\{\}\n".repeat(100)) is :sent { _ = tasks.sleep(0s) },
  )
  accepted = replies.sum(lines => lines.count(line => line == ok))
  for lines in heard {
    if lines.size != accepted { panic("a subscriber heard {lines.size} of {accepted} tui") }
  }
}

fn main() {
  stop_during_keas()
  stop_during_tui()
}
