// Handles one connection: it reads each request, and sends the reply.
import net
import tasks
import server/listener
import ./access { Member, Roster }
import ./policy { Policy }
import ./protocol { Message, Refusal, SignedIn, TaxonList }

const max_line_size = 4096

pub const options: listener.Options = listener.Options {
  files_per_connection: 0,
  shutdown_timeout: 4s,
  limits: tasks.Limits { cpu: :per_slice(10s), memory: 16 << 20 },
}

// What the server reads at startup.
pub data Setup { policy: Policy, roster: Roster }

type Session { member: Member? = none }

pub fn handle_connection(edit connection: listener.Connection, setup: Setup) {
  var session = Session {}
  loop {
    connection.mark_idle()  // A shutdown doesn't wait for a connection that is between requests.
    line = connection.read_line(max_line_size)
    reply = session.answer(line, connection.socket, setup) catch refusal { Message.error(refusal) }
    connection.send(reply.line())
    if reply is :error(refusal) and refusal.code.ends_connection { return }
  }
}

fn Session.answer(edit self, line: [u8], socket: net.Conn, setup: Setup) -> Message fails Refusal {
  match protocol.parse_request(line) {
    :taxa => :taxa(TaxonList { taxa: setup.policy.tree.roots })
    :sign_in(request) => @sign_in(request.token, socket, setup.roster)
  }
}

fn Session.sign_in(edit self, token: Str, socket: net.Conn, roster: Roster) -> Message {
  member = roster.sign_in(socket, token) catch e {
    fail match e {
      :wrong_token => Refusal { code: :wrong_token, reason: "that token isn't known" }
      :try_later => Refusal { code: :try_later, reason: "there have been too many wrong tokens" }
    }
  }

  @member = member
  :signed_in(SignedIn { name: member.name, role: member.role })
}

// The listener calls this whenever a connection ends, unless handle_connection returned normally.
pub fn send_goodbye(socket: net.Conn, reason: listener.EndReason) {
  refusal = match reason {
    :full => Refusal { code: :full, reason: "there are too many connections" }
    :idle => Refusal { code: :idle, reason: "the connection was idle" }
    :too_long => Refusal { code: :too_long, reason: "a line is limited to {max_line_size} bytes" }
    :draining | :stopped(_) | :closed | :aborted => return
  }

  _ = Net.write(socket, Message.error(refusal).line())
}
