// Runs the built server on the example policy, and talks to it over real sockets.
import exec
import io
import net
import server/listener { Connection }

const policy_file: [u8] = embed "../../policy.example.json"

pub const ok = `{"type":"ok"}`

pub fn start(port: net.Port, folder: Str, every_seconds: Int) -> exec.Child {
  program = Env.get("PROGRAM") else panic("PROGRAM isn't set")
  io.save("policy.json", policy_file.replace("86400", "{every_seconds}"))
  io.save("tokens.txt", "ann 1 token-of-ann-0123456789\nrewi 2 token-of-rewi-0123456789\n")
  command = "--listen 127.0.0.1:{port} --policy policy.json --tokens tokens.txt --data {folder}"
  arguments = command.words().map(word => "{word}")
  :started(server) = exec.start(exec.any_program(program, arguments), exec.Start {
    output: :pipe,
    error: :inherit,
  }) else panic("the server didn't start")

  if Exec.stream(server, :output)?.next() is none { panic("the server didn't start") }
  server
}

// A request to publish. A kea of that date is held, and is already due.
pub fn sighting(taxon: Str) -> Text {
  `{"type":"publish","place":{"lat":-42.9455,"lon":171.565},"date":"2024-11-14",`
    + "\"taxon\":\"{taxon}\"\}\n"
}

pub fn wrap(socket: net.Conn) -> Connection { listener.wrap_outgoing(socket.id(), 60s) }

pub fn next_line(edit client: Connection) -> Text { client.read_line(4096).utf8_lossy() }

fn ask(socket: net.Conn, request: Str) -> Text {
  var client = wrap(socket)
  client.send("{request}\n")
  next_line(edit client)
}

pub fn sign_in(port: net.Port, name: Str) -> net.Conn {
  socket = net.connect("127.0.0.1", port)
  _ = ask(socket, "\{\"type\":\"sign_in\",\"token\":\"token-of-{name}-0123456789\"\}")
  socket
}

// Subscribes to everything, as one of the public if there's no name.
pub fn subscribe(port: net.Port, name: Str? = none) -> net.Conn {
  socket = if name is some(given) { sign_in(port, given) } else { net.connect("127.0.0.1", port) }
  if ask(socket, `{"type":"subscribe","id":"all"}`) != ok { panic("a subscriber didn't get ok") }
  socket
}

// The next `count` lines have to contain `part`.
pub fn expect_lines(socket: net.Conn, count: Int, part: Str) {
  var client = wrap(socket)
  for number in 1..=count {
    line = next_line(edit client)
    if not line.contains(part) { panic("line {number} of {count} was {line}, without {part}") }
  }

  if client.buffered_size() > 0 { panic("there were more than {count} lines with {part}") }
}
