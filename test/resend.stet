// Has the built server remember as many keys of each kind as it can, over real sockets.
import exec
import io
import net
import settings
import tasks
import time
import server/listener

const ok = `{"type":"ok"}`
const capacity = 100_000
const volunteer_count = 50

// Each is of the greatest length.
fn key(taxon: Str, number: Int) -> Text { "{taxon} {number} ".pad_end(64, 'x') }

// Returns the error's code, or else the whole reply.
fn ask(socket: net.Conn, request: Str) -> Text {
  var client = listener.wrap_outgoing(socket.id(), 60s)
  client.send("{request}\n")
  reply = client.read_line(4096).utf8_lossy()
  "{reply.cut_text(`"code":"`).1?.cut('"').0 else reply}"
}

fn publish(socket: net.Conn, taxon: Str, number: Int) -> Text {
  start = `{"type":"publish","place":{"lat":-42.945123,"lon":171.565432},`
  date = time.date(Clock.now() - 48h)
  ask(socket, "{start}\"date\":\"{date}\",\"taxon\":\"{taxon}\",\"key\":\"{key(taxon, number)}\"\}")
}

fn check(socket: net.Conn, taxon: Str, number: Int, expected: Str) {
  reply = publish(socket, taxon, number)
  if reply != expected { panic("{taxon} {number} got {reply}, and not {expected}") }
}

fn sign_in(port: net.Port) -> net.Conn {
  socket = net.connect("127.0.0.1", port)
  _ = ask(socket, `{"type":"sign_in","token":"token-of-ann-0123456789"}`)
  socket
}

// Keys 1 and 2 are the oldest. Two volunteers race to send each of the others.
fn publish_all(port: net.Port, taxon: Str) {
  for number in [1, 2] { check(sign_in(port), taxon, number, ok) }
  counts = tasks.map_index(2 * volunteer_count, index => {
    volunteer = sign_in(port)
    var accepted = 0
    for number in (3 + index / 2)..=capacity by volunteer_count {
      reply = publish(volunteer, taxon, number)
      if reply == ok { accepted += 1 } else if reply != "already_published" { panic("got {reply}") }
    }

    accepted
  })

  if counts.sum() != capacity - 2 { panic("{counts.sum()} of the races had a winner") }
}

fn check_only_oldest_is_forgotten(socket: net.Conn, taxon: Str) {
  check(socket, taxon, 1, "already_published")
  check(socket, taxon, capacity + 1, ok)
  check(socket, taxon, 2, "already_published")
  check(socket, taxon, 1, ok)
}

fn start(port: net.Port, days: Int) -> exec.Child {
  program = Env.get("PROGRAM") else panic("PROGRAM isn't set")
  io.save(
    "policy.json",
    `{"taxa":[{"name":"tui"},{"name":"kea"}],`
      + `"sensitive":[{"taxon":"kea","blur":{"public":"local","rangers":"exact"}}],`
      + "\"hold\":\{\"days\":{days},\"every_seconds\":1\}\}",
  )
  command = "--listen 127.0.0.1:{port} --policy policy.json --tokens tokens.txt --data saved"
  arguments = command.words().map(word => "{word}")
  :started(server) = exec.start(exec.any_program(program, arguments), exec.Start {
    output: :pipe,
    error: :inherit,
  }) else panic("the server didn't start")

  if Exec.stream(server, :output)?.next() is none { panic("the server didn't start") }
  server
}

fn wait_for_release(port: net.Port) {
  for _ in 0..300 {
    if ask(net.connect("127.0.0.1", port), `{"type":"replay","since":"1970-01-01"}`) != ok {
      return
    }

    _ = tasks.sleep(200ms)
  }

  panic("there was no release")
}

fn main() {
  port = settings.port("PORT") else panic("PORT isn't set")
  io.save("tokens.txt", "ann 1 token-of-ann-0123456789\n")

  holding = start(port, days: 365)
  for taxon in ["kea", "tui"] { publish_all(port, taxon) }
  before = sign_in(port)
  check(before, "kea", 1, "already_published")
  check(before, "kea", capacity + 1, "not_saved")
  check_only_oldest_is_forgotten(before, "tui")
  _ = exec.stop(holding, :kill, 10s)

  releasing = start(port, days: 0)
  after = sign_in(port)
  wait_for_release(port)
  check_only_oldest_is_forgotten(after, "kea")
  check(after, "tui", capacity, ok)
  _ = exec.stop(releasing, :kill, 10s)
}
