// Catching up on released sightings with `replay`.
import net
import server/listener
import server/scenarios { wait }
import ../main {
  holding_policy, policy_without_kea, restart, stricter_policy, unprotected_policy,
  with_holding_server,
}
import ./support/calendar { jump_to, release_of }
import ./support/clients {
  connect, publish, publish_many, publish_walk, receive, replay, send, sign_in,
}
import ./support/messages {
  a_kea, as_replay, blurred_kea, is_error, ok, regional_kea, replay_request, sighting, square,
  subscribe_request, taxa_in,
}

test "a replay gives anyone the released version, matched as a subscription is" with scenarios {
  with_holding_server(() => {
    publish_walk()
    for name in ["public", "ranger"] { _ = receive(name) }
    kea = as_replay(release_of("2027-03-02"))
    expect kea == as_replay(blurred_kea)
    for name in ["public", "volunteer", "ranger", "newcomer"] { expect replay(name) == kea }
    expect replay("public", fields: ",{square(-42_990_000, 171_510_000, 1)}") == kea
    expect replay("public", fields: ",{square(-42_900_000, 171_510_000, 1)}") == ok
    expect is_error(replay("public", fields: `,"taxon":"moa"`), "unknown_taxon")
    expect is_error(replay("public", fields: `,"area":{}`), "bad_request")
    expect is_error(replay("public", "2027-02-29"), "bad_request")
    expect is_error(send("public", `{"type":"replay"}`), "bad_request")
    expect replay("public", "0000-01-01") == kea and replay("public", "9999-12-31") == ok

    publish(sighting("tui"))
    expect taxa_in(receive("public")) == ["tui"] and receive("newcomer") == ""
  })
}

test "a replay leaves out just what the present policy would blur more, or can't name"
    with scenarios {
  with_holding_server(() => {
    publish(a_kea)
    _ = release_of("2027-03-02")
    for policy_text in [stricter_policy, policy_without_kea] {
      restart(policy_text)
      expect replay("ranger") == ok
    }

    restart(unprotected_policy)
    expect replay("ranger") == as_replay(blurred_kea)
  })
}

test "a sighting is replayed at the level of its release, and not of its publishing"
    with scenarios {
  with_holding_server(() => {
    publish(sighting("kea", date: "2027-01-20"))
    restart(stricter_policy)
    _ = release_of("2027-04-08")
    if each(false, true) { restart() }
    expect replay("public") == as_replay(regional_kea)
  })
}

test "only the latest are kept, but a slow replay loses none of them" with scenarios {
  taxon = "tuatara".pad_end(100, 'a')  // Its replay is then more than a socket takes.
  with_holding_server(holding_policy.replace("tuatara", taxon), () => {
    scenarios.close("ranger")
    publish_many(300, sighting(taxon))
    first = release_of("2027-03-02")
    socket = connect()
    _ = Net.write(socket, "{replay_request("2027-01-01")}\n")

    publish_many(299, a_kea)
    second = release_of("2027-03-03")
    latest = as_replay("{first.lines()[299]}\n{second}")
    expect replay("public") == latest
    expect release_of("2027-03-04") == ""
    expect scenarios.stored_rows("released").size == 300

    var slow = listener.wrap_outgoing(socket.id(), 1s)
    for line in as_replay(first).lines() {
      expect (slow.read_line(4096).utf8_lossy() catch _ { panic("it was cut short") }) == line
    }

    _ = sign_in("ranger", "rewi")
    restart(holding_policy.replace("tuatara", taxon))
    expect replay("public") == latest
  })
}

test "a client that subscribes and catches up while a release is being saved gets it once"
    with scenarios {
  with_holding_server(() => {
    publish(a_kea)
    jump_to("2027-03-01", "23:59:59.9")
    scenarios.set_disk_fault(:slow(200ms))
    wait(each(0ms, 99ms, 101ms, 200ms, 400ms))
    first = send("newcomer", "{subscribe_request()}\n{replay_request("2027-01-01")}")
    expect (first + receive("newcomer")).count("kea") == 1
  })
}
