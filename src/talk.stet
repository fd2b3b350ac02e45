// Handles one connection: it reads requests, and sends replies and sightings.
import net
import shared_state
import tasks
import server/auth_throttle
import server/listener
import server/saved_state
import ./feed
import ./gate { Gate }
import ./history { History }
import ./protocol { Message, Refusal }
import ./seats { Seat }
import ./session { Reply, Session, Setup }

const max_line_size = 4096
const max_silence = 60s

pub const options: listener.Options = listener.Options {
  idle_timeout: max_silence,
  read_timeout: max_silence,
  files_per_connection: 0,
  memory_per_connection: 256 << 10,  // a batch of the largest sightings, and all its subscriptions
  shutdown_timeout: 4s,
  limits: tasks.Limits { cpu: :per_slice(10s), memory: 2 << 20 },
}

pub fn handle_connection(edit connection: listener.Connection, setup: Setup) {
  // A request is answered only once all the earlier sightings have been sent, so it can't affect
  // them.
  claim before Session.answer(_, _, _, _) { last Session.has_news returned false }
  claim after Session.take_news(_) returned news { listener.Connection.send(_, news) called }

  // A client that has missed a sighting gets no more of them, and no more answers.
  claim before Session.take_news(_) { Session.take_news never failed }
  claim before Session.answer(_, _, _, _) { Session.take_news never failed }

  // The public's share is never held against a client that has signed in.
  claim before seats.reserve() { last Session.has_signed_in returned false }

  // Only these libraries log anything, so none of our code can put a place or a token on disk.
  claim never uses Console
  claim never uses Stdout
  claim never uses Stderr
  claim never uses shared_state.Tx.log_after_commit
  claim never uses saved_state.Tx.log_after_commit
  claim never uses Log except [
    listener.Connection.send,
    auth_throttle.verify_token_text,
    shared_state.change,
    saved_state.Database.change,
  ]

  var client = Session()
  var seat: Seat? = none
  loop {
    // A connection counts as the public's just when it's been answered without signing in.
    invariant (seat is not none) == (Session.answer called and not client.has_signed_in())

    request = wait_for_request(edit connection, client)
    while client.has_news() {
      news = client.take_news() catch refusal { return send_last(edit connection, refusal) }
      connection.send(news)
      let_others_run()
    }

    if Gate.is_feed_final() { return connection.flush() }
    line = request else continue
    answered = answer_unless_stopping(edit client, line, connection.socket, setup) catch e {
      Refusal(refusal) = e else return connection.flush()  // A save in doubt gets no reply.
      if refusal.code.ends_connection { return send_last(edit connection, refusal) }
      Reply.message(:error(refusal))
    }

    reply = answered else continue

    // The public can change only its own session, so ending that leaves the request with no effect.
    if client.has_signed_in() {
      seat = none
    } else if seat is none {
      seat = seats.reserve() else fail listener.EndReason.full
    }

    match reply {
      :tree => connection.send(setup.tree_line)
      :urgent_ok => send_now(edit connection, :ok)
      :message(message) => connection.send(message.line())
      :replay(history) => send_replay(edit connection, history, setup)
    }
  }
}

// The pass doesn't last until the reply has been sent, or a client that didn't read could keep it.
fn answer_unless_stopping(
  edit client: Session,
  line: [u8],
  socket: net.Conn,
  setup: Setup,
) -> Reply? {
  claim before Session.answer(_, _, _, _) {
    Gate.enter returned some(_) and Gate.leave never called
  }

  claim if succeeds { (result is not none) == Session.answer called }

  _pass = try gate.enter()
  client.answer(line, socket, setup)
}

fn send_replay(edit connection: listener.Connection, take history: History, setup: Setup) {
  while history.has_more() {
    views = history.take_batch(setup.policy.tree, setup.revisions)
    connection.send(views.map(view => Message.past_sighting(protocol.report(view)).line()).join(""))
    let_others_run()
  }

  connection.send(Message.ok.line())
}

// Going through a large release or replay needn't wait for the client, as when none of it matches.
fn let_others_run() {
  if not tasks.yield_now() { fail listener.EndReason.aborted }
}

// The listener would flush too, but only once the seat had been given up, so a client that didn't
// read could keep its connection without being counted.
fn send_last(edit connection: listener.Connection, refusal: Refusal) {
  send_now(edit connection, :error(refusal))
}

fn send_now(edit connection: listener.Connection, message: Message) {
  connection.send(message.line())
  connection.flush()
}

// Returns none if there's news for the client first, or if the server is stopping.
fn wait_for_request(edit connection: listener.Connection, client: Session) -> List<u8>? {
  if Gate.is_closed() {
    connection.flush()
    if feed.changed.wait_until(() => client.has_news() or Gate.is_feed_final()) { return none }
    fail listener.EndReason.draining
  }

  if client.is_passing_by() {
    connection.mark_idle()  // So a stop ends it at once.
    connection.idle_timeout = max_silence
    connection.evict_when_full = options.evict_when_full
    return connection.read_line(max_line_size)
  }

  // This isn't marked idle, or a stop would end it while a sighting was still being saved.
  connection.idle_timeout = forever  // TCP keepalive drops a dead client.
  connection.evict_when_full = :never
  connection.read_line_or(max_line_size, feed.changed, () => client.has_news() or Gate.is_closed())
}

// The listener calls this whenever a connection ends, unless handle_connection returned normally.
pub fn send_goodbye(socket: net.Conn, reason: listener.EndReason) uses Net {
  refusal = match reason {
    :full => Refusal { code: :full, reason: "there are too many connections" }
    :idle => Refusal { code: :idle, reason: "the connection was idle" }
    :too_long => Refusal { code: :too_long, reason: "a line is limited to {max_line_size} bytes" }
    :draining | :stopped(_) | :closed | :aborted => return
  }

  _ = Net.write(socket, Message.error(refusal).line())
}
