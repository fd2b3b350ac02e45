// Starts the built server. A script runs in an empty folder, with the program's path in PROGRAM and
// a free port in PORT.
import exec
import io
import net
import settings

const example_file: [u8] = embed "../../policy.example.json"

pub fn port() -> net.Port { settings.port("PORT") else panic("PORT isn't set") }

pub fn example_policy(every_seconds: Int) -> Text {
  example_file.utf8_lossy().replace("86400", "{every_seconds}")
}

// Returns once it's listening. It knows ann as a volunteer, and rewi as a ranger.
pub fn start(policy: Str, folder: Str? = none, log: exec.Stdio = :inherit) -> exec.Child {
  program = Env.get("PROGRAM") else panic("PROGRAM isn't set")
  io.save("policy.json", policy)
  io.save("tokens.txt", "ann 1 token-of-ann-0123456789\nrewi 2 token-of-rewi-0123456789\n")
  var command = "--listen 127.0.0.1:{port()} --policy policy.json --tokens tokens.txt"
  if folder is some(given) { command.add(" --data {given}") }
  arguments = command.words().map(word => "{word}")
  :started(server) = exec.start(exec.any_program(program, arguments), exec.Start {
    output: :pipe,
    error: log,
  }) else panic("the server didn't start")

  if Exec.stream(server, :output)?.next() is none { panic("the server didn't start") }
  server
}

pub fn kill(server: exec.Child) { _ = exec.stop(server, :kill, 10s) }
