// Talks to the built server over real sockets.
import net
import server/listener { Connection }
import ./server

pub const ok = `{"type":"ok"}`

// A request to publish. Under the example policy, a kea of that date is held, and is already due.
pub fn sighting(
  taxon: Str,
  lat: Str = "-42.9455",
  lon: Str = "171.565",
  date: Str = "2024-11-14",
) -> Text {
  "\{\"type\":\"publish\",\"taxon\":\"{taxon}\",\"place\":\{\"lat\":{lat},\"lon\":{lon}\},"
    + "\"date\":\"{date}\"\}"
}

pub fn with_field(request: Str, name: Str, text: Str) -> Text {
  "{request.trim_suffix("\}")},\"{name}\":\"{text}\"\}"
}

pub fn subscribe_request(id: Str = "all") -> Text { `{"type":"subscribe","id":"` + id + `"}` }

pub const replay_request = `{"type":"replay","since":"1970-01-01"}`

pub fn connect() -> net.Conn { net.connect("127.0.0.1", server.port()) }

// Writes the request, or several copies at once, and doesn't wait for a reply.
pub fn send(socket: net.Conn, request: Str, copies: Size = 1) {
  _ = Net.write(socket, "{request}\n".repeat(copies))
}

// What this reads ahead is dropped with it, so use one for a whole run of lines.
pub fn reader_of(socket: net.Conn) -> Connection { listener.wrap_outgoing(socket.id(), 60s) }

pub fn next_line(edit reader: Connection, max_bytes: Int = 4096) -> Text {
  reader.read_line(max_bytes).utf8_lossy()
}

// Returns the reply, which has to be all that comes.
pub fn ask(socket: net.Conn, request: Str, max_bytes: Int = 4096) -> Text {
  send(socket, request)
  var reader = reader_of(socket)
  reply = next_line(edit reader, max_bytes)
  if reader.buffered_size() > 0 { panic("there was more than one reply to {request}") }
  reply
}

// The next `count` lines have to contain `part`.
pub fn expect_lines(socket: net.Conn, count: Int, part: Str) {
  var reader = reader_of(socket)
  for number in 1..=count {
    line = next_line(edit reader)
    if not line.contains(part) { panic("line {number} of {count} was {line}, without {part}") }
  }

  if reader.buffered_size() > 0 { panic("there were more than {count} lines with {part}") }
}

pub fn sign_in(name: Str) -> net.Conn {
  socket = connect()
  _ = ask(socket, "\{\"type\":\"sign_in\",\"token\":\"token-of-{name}-0123456789\"\}")
  socket
}

pub fn subscribe(socket: net.Conn, request: Str = subscribe_request()) {
  if ask(socket, request) != ok { panic("a subscriber didn't get ok") }
}

// It hears everything, as one of the public if there's no name.
pub fn new_subscriber(name: Str? = none) -> net.Conn {
  socket = if name is some(given) { sign_in(given) } else { connect() }
  subscribe(socket)
  socket
}
