// What a scene's clients do. A connection goes by a name, and opens when that's first used.
import net
import tasks
import server/scenarios { write_bytes }
import ./messages {
  a_kea, a_tui, already_published, ok, replay_request, sighting, sign_in_request, subscribe_request,
  token_of, unsubscribe_request,
}

// Writes on the named connection, and returns what arrives within a second, followed by "[closed]"
// if the server then closes it.
pub fn exchange(connection: Str, text: Str) -> Text {
  reply = write_bytes(connection, text, 1s)
  reply.bytes().utf8_lossy().trim_end() + if reply.is_closed() { "[closed]" } else { "" }
}

pub fn send(connection: Str, line: Str) -> Text { exchange(connection, "{line}\n") }

pub fn receive(connection: Str) -> Text { exchange(connection, "") }

// Sends each request on a connection of its own, all at the same time.
pub fn send_at_once(requests: [Text]) -> List<Text> {
  tasks.map_index(requests.size, i => send("{i}", requests[i]))
}

// Keeps reading until the server closes the connection, and returns the whole lines.
pub fn hear_to_the_end(connection: Str, text: Str = "") -> List<Text> {
  reply = scenarios.write_bytes_until(connection, text, 10s, _ => false)
  expect reply.is_closed()
  reply.bytes().utf8_lossy().lines().map(line => "{line}")
}

// A connection that the test reads and writes itself.
pub fn connect() -> net.Conn {
  net.connect("127.0.0.1", 8090) catch _ { panic("the server is listening") }
}

// ## Requests

pub fn sign_in_with(connection: Str, token: Str) -> Text {
  send(connection, sign_in_request(token))
}

pub fn sign_in(connection: Str, name: Str) -> Text { sign_in_with(connection, token_of(name)) }

pub fn subscribe(connection: Str, id: Str = "all", fields: Str = "") -> Text {
  send(connection, subscribe_request(id, fields))
}

pub fn unsubscribe(connection: Str, id: Str = "all") -> Text {
  send(connection, unsubscribe_request(id))
}

pub fn replay(connection: Str, since: Str = "2027-03-01", fields: Str = "") -> Text {
  send(connection, replay_request(since, fields))
}

// ## The usual audience

// Signs in "volunteer", and subscribes "public" and "ranger" to everything.
pub fn gather_audience() {
  _ = sign_in("volunteer", "ann")
  _ = sign_in("ranger", "rewi")
  for name in ["public", "ranger"] { expect subscribe(name) == ok }
}

pub fn publish(request: Str) { expect send("volunteer", request) == ok }

pub fn publish_many(count: Int, request: Str) {
  for _ in 0..count { publish(request) }
}

pub fn expect_repeat(request: Str) { expect send("volunteer", request) == already_published }

pub fn publish_walk() {
  publish(a_tui)
  publish(a_kea)
  publish(sighting("kaka", "-42.9448", "171.5658"))
}

pub fn publish_in_wellington() {
  for taxon in ["tuatara", "korora", "kakapo"] {
    publish(sighting(taxon, "-41.29", "174.75", "2027-03-01"))
  }
}

// Publishes tui until the server can't send any more to a client that isn't reading, and then
// several batches more. Returns the lines that the public is owed.
pub fn publish_backlog() -> List<Text> {
  _ = sign_in("volunteer", "ann")
  expect subscribe("keeping up") == ok
  List.filled_by(100, number => {
    note = "{number} ".pad_end(3500, 'x')
    publish(sighting("tui").replace("by the hut", note))
    heard = receive("keeping up")
    expect heard.ends_with("\"public_note\":\"{note}\"\}")
    heard
  })
}
