// Handles one connection: it reads each request, and sends the reply.
import net
import tasks
import server/listener
import ./protocol { Message, Refusal }
import ./session { Session, Setup }

const max_line_size = 4096

pub const options: listener.Options = listener.Options {
  files_per_connection: 0,
  shutdown_timeout: 4s,
  limits: tasks.Limits { cpu: :per_slice(10s), memory: 16 << 20 },
}

pub fn handle_connection(edit connection: listener.Connection, setup: Setup) {
  var client = Session()
  loop {
    connection.mark_idle()  // A shutdown doesn't wait for a connection that is between requests.
    line = connection.read_line(max_line_size)
    reply = client.answer(line, connection.socket, setup) catch refusal { Message.error(refusal) }
    connection.send(reply.line())
    if reply is :error(refusal) and refusal.code.ends_connection { return }
  }
}

// The listener calls this whenever a connection ends, unless handle_connection returned normally.
pub fn send_goodbye(socket: net.Conn, reason: listener.EndReason) {
  refusal = match reason {
    :full => Refusal { code: :full, reason: "there are too many connections" }
    :idle => Refusal { code: :idle, reason: "the connection was idle" }
    :too_long => Refusal { code: :too_long, reason: "a line is limited to {max_line_size} bytes" }
    :draining | :stopped(_) | :closed | :aborted => return
  }

  _ = Net.write(socket, Message.error(refusal).line())
}
