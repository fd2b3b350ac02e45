// Handles one connection: it reads requests, and sends replies and sightings.
import net
import shared_state
import tasks
import server/auth_throttle
import server/listener
import server/saved_state
import ./feed
import ./gate { Gate }
import ./history { History }
import ./protocol { Message, Refusal }
import ./publishing { InDoubt }
import ./seats { Seat }
import ./session { Reply, Session, Setup }

const max_line_size = 4096
const max_silence = 60s

pub const options: listener.Options = listener.Options {
  idle_timeout: max_silence,
  read_timeout: max_silence,
  files_per_connection: 0,
  memory_per_connection: 256 << 10,  // a batch of the largest sightings, and all its subscriptions
  shutdown_timeout: 4s,
  limits: tasks.Limits { cpu: :per_slice(10s), memory: 2 << 20 },
}

// The server is stopping, so no more requests are begun.
data Stopping {}

pub fn handle_connection(edit connection: listener.Connection, setup: Setup) {
  // A request is answered only once all the earlier sightings have been sent, so it can't affect
  // them.
  claim before Session.answer(_, _, _, _) { last Session.has_news returned false }
  claim after Session.take_news(_) returned news { listener.Connection.send(_, news) called }

  // A client that has missed a sighting gets no more of them, and no more answers.
  claim before Session.take_news(_) { Session.take_news never failed }
  claim before Session.answer(_, _, _, _) { Session.take_news never failed }

  // The public's share is never held against a client that has signed in.
  claim before seats.reserve() { last Session.has_signed_in returned false }

  // Only these libraries log anything, so none of our code can put a place or a token on disk.
  claim never uses Console
  claim never uses Stdout
  claim never uses Stderr
  claim never uses shared_state.Tx.log_after_commit
  claim never uses saved_state.Tx.log_after_commit
  claim never uses Log except [
    listener.Connection.send,
    auth_throttle.verify_token_text,
    shared_state.change,
    saved_state.Database.change,
  ]

  var client = Session()
  var seat: Seat? = none
  {
    loop {
      // A connection counts as the public's just when it's been answered without signing in.
      invariant (seat is not none) == (Session.answer called and not client.has_signed_in())

      line = next_request(edit connection, edit client)
      reply = answer(edit client, line, connection.socket, setup)

      // The public can change only its own session, so ending that leaves the request with no
      // effect.
      if client.has_signed_in() {
        seat = none
      } else if seat is none {
        seat = seats.reserve() else fail listener.EndReason.full
      }

      send_reply(edit connection, reply, setup)
    }
  } catch ending {
    match ending {
      Stopping(_) => finish_for_stop(edit connection, edit client)
      Refusal(refusal) => send_last(edit connection, refusal)
      InDoubt(_) => connection.flush()  // Only the requests before this one get replies.
      listener.EndReason(reason) => fail reason
    }
  }
}

// This is how a connection ends in a stop. It gets no more answers, but other connections and a
// release may still be adding to the feed, so it's kept until it has heard all of that. One that's
// only passing by, and is waiting for a request, is ended by the listener instead.
fn finish_for_stop(edit connection: listener.Connection, edit client: Session) {
  loop {
    send_news(edit connection, edit client) catch Refusal(refusal) {
      return send_last(edit connection, refusal)
    }

    has_heard_all = Gate.is_feed_final()  // More may be added during the flush.
    connection.flush()
    if has_heard_all { return }
    if not feed.changed.wait_until(() => client.has_news() or Gate.is_feed_final()) {
      fail listener.EndReason.draining
    }
  }
}

// Sends the client its sightings until a request has arrived, and none are left.
fn next_request(edit connection: listener.Connection, edit client: Session) -> List<u8> {
  while not Gate.is_closed() {
    request = read_request(edit connection, client)
    send_news(edit connection, edit client)
    if take request is some(line) { return line }
  }

  fail Stopping {}
}

// Returns none if it's woken first, by news for the client or by a stop.
fn read_request(edit connection: listener.Connection, client: Session) -> List<u8>? {
  if client.is_passing_by() {
    connection.mark_idle()  // So a stop ends it at once.
    connection.idle_timeout = max_silence
    connection.evict_when_full = options.evict_when_full
    return connection.read_line(max_line_size)
  }

  // This isn't marked idle, or a stop would end it while a sighting was still being saved.
  connection.idle_timeout = forever  // TCP keepalive drops a dead client.
  connection.evict_when_full = :never
  connection.read_line_or(max_line_size, feed.changed, () => client.has_news() or Gate.is_closed())
}

// Fails with a Refusal if the client has fallen behind.
fn send_news(edit connection: listener.Connection, edit client: Session) {
  while client.has_news() {
    connection.send(client.take_news())
    let_others_run()
  }
}

// A refusal is the reply, unless it ends the connection. The pass doesn't last until the reply has
// been sent, or a client that didn't read could keep it.
fn answer(edit client: Session, line: [u8], socket: net.Conn, setup: Setup) -> Reply {
  claim before Session.answer(_, _, _, _) {
    Gate.enter returned some(_) and Gate.leave never called
  }

  claim (fails Stopping) == Session.answer never called

  _pass = gate.enter() else fail Stopping {}
  client.answer(line, socket, setup) catch Refusal(refusal) {
    if refusal.code.ends_connection { fail refusal }
    Reply.message(:error(refusal))
  }
}

fn send_reply(edit connection: listener.Connection, take reply: Reply, setup: Setup) {
  match take reply {
    :tree => connection.send(setup.tree_line)
    :urgent_ok => send_now(edit connection, :ok)
    :message(message) => connection.send(message.line())
    :replay(history) => send_replay(edit connection, history, setup)
  }
}

fn send_replay(edit connection: listener.Connection, take history: History, setup: Setup) {
  while history.has_more() {
    views = history.take_batch(setup.policy.tree, setup.revisions)
    connection.send(views.map(view => Message.past_sighting(protocol.report(view)).line()).join(""))
    let_others_run()
  }

  connection.send(Message.ok.line())
}

// Going through a large release or replay needn't wait for the client, as when none of it matches.
fn let_others_run() {
  if not tasks.yield_now() { fail listener.EndReason.aborted }
}

// The listener would flush too, but only once the seat had been given up, so a client that didn't
// read could keep its connection without being counted.
fn send_last(edit connection: listener.Connection, refusal: Refusal) {
  send_now(edit connection, :error(refusal))
}

fn send_now(edit connection: listener.Connection, message: Message) {
  connection.send(message.line())
  connection.flush()
}

// The listener calls this whenever a connection ends, unless handle_connection returned normally.
pub fn send_goodbye(socket: net.Conn, reason: listener.EndReason) uses Net {
  refusal = match reason {
    :full => Refusal { code: :full, reason: "there are too many connections" }
    :idle => Refusal { code: :idle, reason: "the connection was idle" }
    :too_long => Refusal { code: :too_long, reason: "a line is limited to {max_line_size} bytes" }
    :draining | :stopped(_) | :closed | :aborted => return
  }

  _ = Net.write(socket, Message.error(refusal).line())
}
