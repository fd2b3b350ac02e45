// The public's share of the connections.
import net
import server/scenarios { wait }
import ../main { with_small_server }
import ./support/clients {
  connect, publish_backlog, receive, send, send_at_once, sign_in, subscribe,
}
import ./support/messages {
  a_kea, is_error, is_last_error, ok, replay_request, sighting, sign_in_request, signed_in, square,
  subscribe_request, taxa_request, token_of, unsubscribe_request,
}

// Fills the public's share, and checks that there was just that much room.
fn expect_room_for(count: Int) {
  for i in 0..count { expect subscribe("newcomer {i}") == ok }
  expect is_last_error(subscribe("one too many"), "full")
}

test "the public gets 240 of 320 connections, and gets back each that it gives up" with scenarios {
  with_small_server(max_connections: 320, () => {
    for i in 0..240 { expect subscribe("{i}") == ok }
    for request in [subscribe_request(), taxa_request, `{"type":"shout"}`] {
      expect is_last_error(send("next", request), "full")
    }

    expect sign_in("ranger", "rewi") == signed_in("rewi", "ranger")
    expect send("ranger", sighting("tui", "-41.29", "174.75")) == ok
    for i in 0..240 {
      expect receive("{i}").contains(square(-41_290_000, 174_750_000, 1))
    }

    expect sign_in("0", "ann") == signed_in("ann", "volunteer")
    scenarios.close("1")
    expect is_last_error(send("2", "x".repeat(4097)), "too_long")
    for name in ["a", "b", "c"] { expect subscribe(name) == ok }
    expect is_last_error(subscribe("d"), "full")
  })
}

test "clients that race for the public's last connection don't both get it" with scenarios {
  with_small_server(max_connections: 12, () => {
    for i in 0..8 { expect subscribe("early {i}") == ok }
    replies = simulate(only: [], () => send_at_once(List.filled(3, subscribe_request())))
    expect replies.count(reply => reply == ok) == 1
    expect replies.count(reply => is_last_error(reply, "full")) == 2
  })
}

test "the public gets back a connection that was idle, stalled or too far behind" with scenarios {
  with_small_server(max_connections: 8, () => {
    _ = send("idle", taxa_request)
    for name in ["stalled", "behind"] { expect subscribe(name) == ok }
    for _ in 0..2 { _ = publish_backlog() }
    expect receive("behind").contains("fell_behind")
    wait(65s)
    expect_room_for(5)  // "keeping up" is still there.
  })
}

test "a connection still counts while its last replies are unread" with scenarios {
  with_small_server(() => {
    ending = each(Act.guess, Act.not_json, Act.too_long)
    padding = " ".repeat(each(0, 60, 150, 300))  // This changes what the server reads at once.
    socket = connect()

    // The replies to one batch fit in the socket, and those to the second are left with the server.
    batch = "{taxa_request}{padding}\n".repeat(100)
    _ = Net.write(socket, batch)
    wait(1s)
    _ = Net.write(socket, "{batch}{ending.line}\nmore\n")
    wait(30s)
    expect_room_for(2)
    _ = take socket
    wait(1s)
    expect subscribe("next") == ok
  })
}

// ## Any mix of clients

table Act     | line: Text                               | closes_with: Str? {
  subscribe   | subscribe_request("a", `,"taxon":"tui"`) | none
  unsubscribe | unsubscribe_request("a")                 | none
  taxa        | taxa_request                             | none
  replay      | replay_request("2027-01-01")             | none
  bad_request | `{"type":"sign_in"}`                     | none
  publish     | a_kea                                    | none
  sign_in     | sign_in_request(token_of("ann"))         | none
  guess       | sign_in_request("guess")                 | "wrong_token"
  not_json    | "hello"                                  | "not_json"
  too_long    | "x".repeat(4097)                         | "too_long"
}

type Caller = Int where 0 <= it < 8
type Capacity = Int where 1 <= it <= 9
type Visit = act(Caller, Act) | hang_up(Caller)
type Visits = List<Visit> where it.size <= 40

test "the public holds just its share, whatever its clients do" (capacity: Capacity, visits: Visits)
    with scenarios {
  share = [0, 1, 2, 3, 3, 4, 5, 6, 6][capacity - 1]
  with_small_server(max_connections: capacity, () => {
    var public = Set<Int>(), members = Set<Int>()
    for visit in visits {
      match visit {
        :hang_up(caller) => {
          if public.swap_remove(caller) or members.swap_remove(caller) {
            scenarios.close("{caller}")
          }

          wait(10ms)
        }
        :act(caller, act) => {
          public.swap_remove(caller)
          is_member = members.swap_remove(caller) or act is :sign_in
          reply = send("{caller}", act.line)
          if public.size + members.size == capacity {
            expect is_last_error(reply, "full")
          } else if act.closes_with is some(code) {
            expect is_last_error(reply, code)
          } else if not is_member and public.size == share {
            expect is_last_error(reply, "full")
          } else {
            expect reply.ends_with("\}") and not is_error(reply, "full")
            if is_member { members.add(caller) } else { public.add(caller) }
          }
        }
      }
    }

    for caller in members { scenarios.close("{caller}") }
    wait(10ms)
    expect_room_for(share - public.size)
    expect sign_in("ranger", "rewi") == signed_in("rewi", "ranger")
    for caller in public { expect subscribe("{caller}") == ok }
  })
}
