// When the server ends a connection, and when it mustn't.
import net
import tasks
import server/scenarios { wait }
import ../main { holding_launch, with_server, with_small_server }
import ./support/clients {
  connect, exchange, publish, publish_backlog, receive, send, sign_in, subscribe, unsubscribe,
}
import ./support/messages {
  a_kea, a_tui, blurred_kea, is_last_error, ok, sign_in_request, signed_in, subscribe_request,
  taxa_request, token_of,
}

test "a line that isn't JSON, or is too long, closes the connection" with scenarios {
  (line, code) =
    each(("hello", "not_json"), ("", "not_json"), (" ", "not_json"), ("x".repeat(4097), "too_long"))
  with_server(() => {
    expect is_last_error(send("a", "{line}\n{taxa_request}"), code)
  })
}

// Closes the client's sending side, and returns all that it's sent until the server closes too.
fn hear_after_shutdown(socket: net.Conn) -> Text {
  Net.shutdown(socket)
  var heard = List<u8>()
  loop {
    outcome = tasks.limit_waits(1s, () => Net.read(socket, edit heard, 4096))
    if outcome is :closed { return heard.utf8_lossy() }
    expect outcome is :ok(_)
  }
}

test "closing its sending side ends a client, and a request without its line break is lost"
    with scenarios {
  with_server(holding_launch, () => {
    (volunteer, ranger) = (connect(), connect())
    _ = Net.write(ranger, "{sign_in_request(token_of("rewi"))}\n{subscribe_request()}\n")
    wait(1s)
    _ = Net.write(volunteer, "{sign_in_request(token_of("ann"))}\n{a_tui}")
    expect hear_after_shutdown(volunteer) == "{signed_in("ann", "volunteer")}\n"
    wait(1s)
    expect hear_after_shutdown(ranger) == "{signed_in("rewi", "ranger")}\n{ok}\n"
  })
}

// ## Silence

test "a silent client is disconnected" with scenarios {
  with_server(() => {
    _ = send("a", taxa_request)
    wait(61s)
    expect is_last_error(receive("a"), "idle")
  })
}

test "a visitor may be silent for a minute, and a member or a subscriber for ever" with scenarios {
  with_server(() => {
    tree = send("visitor", taxa_request)
    _ = sign_in("volunteer", "ann")
    expect subscribe("subscriber") == ok
    wait(58s)
    expect send("visitor", taxa_request) == tree
    wait(48h)
    publish(a_kea)
    expect receive("subscriber") == blurred_kea

    expect unsubscribe("subscriber") == ok
    wait(61s)
    expect is_last_error(receive("subscriber"), "idle")
  })
}

test "a sighting can arrive partway through a request, but the rest has to follow" with scenarios {
  with_server(() => {
    _ = sign_in("a", "ann")
    expect subscribe("b") == ok
    expect exchange("b", `{"type":"unsubscribe",`) == ""
    expect send("a", a_kea) == ok
    expect receive("b") == blurred_kea
    if each(false, true) {
      wait(55s)
      expect send("b", `"id":"all"}`) == ok
    } else {
      wait(61s)
      expect is_last_error(receive("b"), "idle")
    }
  })
}

test "a subscriber that reads nothing for a minute is disconnected" with scenarios {
  with_server(() => {
    expect subscribe("stalled") == ok
    owed = publish_backlog().join("\n")
    wait(61s)
    heard = receive("stalled")
    expect heard.ends_with("[closed]") and owed.starts_with(heard.trim_suffix("[closed]"))
  })
}

// ## A full server

test "a full server turns a newcomer away, and keeps its subscribers" with scenarios {
  with_small_server(() => {
    _ = sign_in("a", "ann")
    for name in ["b", "c", "d"] { expect subscribe(name) == ok }
    expect is_last_error(subscribe("e"), "full")
    expect send("a", a_kea) == ok
    for name in ["b", "c", "d"] { expect receive(name) == blurred_kea }
  })
}

test "a subscriber whose request is slow to arrive isn't dropped to make room" with scenarios {
  with_small_server(() => {
    _ = sign_in("a", "ann")
    for name in ["b", "c", "d"] { expect subscribe(name) == ok }
    for part in [`{"type":`, `"subscribe",`, `"id":`] {
      expect exchange("b", part) == ""
      wait(40s)
    }

    expect is_last_error(subscribe("e"), "full")
    expect send("b", `"all"}`) == ok
  })
}
