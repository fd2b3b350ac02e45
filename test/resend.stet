// Has the built server remember as many keys of each kind as it can, over real sockets.
import net
import tasks
import time
import ./support/client {
  ask, connect, next_line, ok, reader_of, replay_request, send, sighting, sign_in, with_field,
}
import ./support/server

const max_keys = 100_000  // The ledger is full with as many sightings.
const volunteer_count = 50

// Each is of the greatest length.
fn key(taxon: Str, number: Int) -> Text { "{taxon} {number} ".pad_end(64, 'x') }

// Returns the error's code, or else the whole reply.
fn publish(socket: net.Conn, taxon: Str, number: Int) -> Text {
  request = sighting(taxon, date: "{time.date(Clock.now() - 48h)}")
  reply = ask(socket, with_field(request, "key", key(taxon, number)))
  "{reply.cut_text(`"code":"`).1?.cut('"').0 else reply}"
}

fn check(socket: net.Conn, taxon: Str, number: Int, expected: Str) {
  reply = publish(socket, taxon, number)
  if reply != expected { panic("{taxon} {number} got {reply}, and not {expected}") }
}

// Keys 1 and 2 are the oldest. Two volunteers race to send each of the others.
fn publish_all(taxon: Str) {
  for number in [1, 2] { check(sign_in("ann"), taxon, number, ok) }
  counts = tasks.map_index(2 * volunteer_count, index => {
    volunteer = sign_in("ann")
    var accepted = 0
    for number in (3 + index / 2)..=max_keys by volunteer_count {
      reply = publish(volunteer, taxon, number)
      if reply == ok { accepted += 1 } else if reply != "already_published" { panic("got {reply}") }
    }

    accepted
  })

  if counts.sum() != max_keys - 2 { panic("{counts.sum()} of the races had a winner") }
}

fn check_only_oldest_is_forgotten(socket: net.Conn, taxon: Str) {
  check(socket, taxon, 1, "already_published")
  check(socket, taxon, max_keys + 1, ok)
  check(socket, taxon, 2, "already_published")
  check(socket, taxon, 1, ok)
}

fn policy(days: Int) -> Text {
  `{"taxa":[{"name":"tui"},{"name":"kea"}],`
    + `"sensitive":[{"taxon":"kea","blur":{"public":"local","rangers":"exact"}}],`
    + "\"hold\":\{\"days\":{days},\"every_seconds\":1\}\}"
}

fn wait_for_release() {
  for _ in 0..300 {
    socket = connect()
    send(socket, replay_request)
    var reader = reader_of(socket)
    if next_line(edit reader) != ok { return }
    _ = tasks.sleep(200ms)
  }

  panic("there was no release")
}

fn main() {
  holding = server.start(policy(days: 365), "saved")
  for taxon in ["kea", "tui"] { publish_all(taxon) }
  before = sign_in("ann")
  check(before, "kea", 1, "already_published")
  check(before, "kea", max_keys + 1, "not_saved")
  check_only_oldest_is_forgotten(before, "tui")
  server.kill(holding)

  releasing = server.start(policy(days: 0), "saved")
  after = sign_in("ann")
  wait_for_release()
  check_only_oldest_is_forgotten(after, "kea")
  check(after, "tui", max_keys, ok)
  server.kill(releasing)
}
