// What a subscriber hears, and when its requests take effect.
import server/scenarios { wait }
import ../main { with_server, with_small_server }
import ./support/clients {
  publish, publish_backlog, receive, send, send_at_once, sign_in, subscribe, unsubscribe,
}
import ./support/messages {
  a_kea, blurred_kea, exact_kea, is_error, is_last_error, ok, sighting, sign_in_request, signed_in,
  subscribe_request, taxa_request, token_of, unsubscribe_request,
}

test "anyone can ask for the species tree" with scenarios {
  with_server(() => {
    reply = send("a", taxa_request)
    expect reply.starts_with(`{"type":"taxa","taxa":[{"name":"birds","members":[{"name":"parrots",`)
    expect not reply.contains("Rangatira") and not reply.contains("south")
  })
}

test "a subscription lasts from its ok until it's ended, however quiet it is" with scenarios {
  with_server(() => {
    _ = sign_in("a", "ann")
    _ = send("a", a_kea)
    expect is_error(subscribe("b", fields: `,"taxon":"moa"`), "unknown_taxon")
    expect subscribe("b", fields: `,"taxon":"parrots"`) == ok
    wait(5m)
    for taxon in ["tui", "kea"] { expect send("a", sighting(taxon)) == ok }
    expect receive("b") == blurred_kea

    expect unsubscribe("b") == ok
    _ = send("a", a_kea)
    expect is_error(unsubscribe("b"), "unknown_subscription")
    expect subscribe("b") == ok
  })
}

test "a refused request leaves the subscriptions and the role as they were" with scenarios {
  (request, code) = each(
    (`{"type":"subscribe","id":"all","taxon":"moa"}`, "unknown_taxon"),
    (`{"type":"subscribe","id":"new","taxon":"moa"}`, "unknown_taxon"),
    (`{"type":"subscribe","id":"all","taxon":"tui","area":{}}`, "bad_request"),
    (`{"type":"subscribe","id":"` + "x".repeat(65) + `"}`, "bad_request"),
    (`{"type":"unsubscribe","id":"al"}`, "unknown_subscription"),
    (`{"type":"unsubscribe","id":"all","taxon":"kea"}`, "bad_request"),
    (`{"type":"subscribe","id":"all","taxon":"kea","taxon":"tui"}`, "bad_request"),
    (`{"type":"subscribe","id":"all","type":"unsubscribe"}`, "bad_request"),
    (`{"type":"taxa","type":"taxa"}`, "bad_request"),
    (`{"type":"sign_in"}`, "bad_request"),
    (sighting("moa"), "unknown_taxon"),
  )
  with_server(() => {
    _ = sign_in("a", "ann")
    _ = sign_in("ranger", "rewi")
    expect subscribe("ranger", fields: `,"taxon":"kea"`) == ok
    expect is_error(send("ranger", request), code)
    for taxon in ["tui", "kea"] { expect send("a", sighting(taxon)) == ok }
    expect receive("ranger") == exact_kea
  })
}

test "the 101st subscription is refused, and pushes none of the others out" with scenarios {
  with_server(() => {
    _ = sign_in("a", "ann")
    for i in 0..100 {
      expect subscribe("b", i.zero_pad(64), `,"taxon":"kea"`) == ok
    }

    expect is_error(subscribe("b", "one more"), "too_many_subscriptions")
    for taxon in ["tui", "kea"] { expect send("a", sighting(taxon)) == ok }
    expect receive("b") == blurred_kea
    for i in 0..100 { expect unsubscribe("b", i.zero_pad(64)) == ok }
  })
}

test "changing a subscription while others publish loses and repeats nothing" with scenarios {
  with_server(() => {
    for name in ["0", "1"] { _ = sign_in(name, "ann") }
    expect subscribe("2") == ok
    changes = "{subscribe_request("new")}\n{unsubscribe_request()}"
    requests = [a_kea, a_kea, changes]
    replies = simulate(only: [], () => send_at_once(requests))
    expect replies[0] == ok and replies[1] == ok
    heard = "{replies[2]}\n{receive("2")}"
    expect heard.trim().lines().sorted() == [ok, ok, blurred_kea, blurred_kea]
  })
}

test "requests that arrive together each affect only the sightings after them" with scenarios {
  requests: List<Text> = [
    a_kea,
    subscribe_request(),
    a_kea,
    unsubscribe_request(),
    a_kea,
    subscribe_request(),
  ]
  with_server(() => {
    _ = sign_in("a", "ann")
    expect send("a", requests.join("\n")) == "{ok}\n{ok}\n{ok}\n{blurred_kea}\n{ok}\n{ok}\n{ok}"
  })
}

// ## Slow subscribers

test "a request doesn't affect the sightings that a slow client is still owed" with scenarios {
  (request, reply) = each(
    (unsubscribe_request(), ok),
    (`{"type":"subscribe","id":"all","taxon":"kea"}`, ok),
    (`{"type":"subscribe","id":"new","taxon":"kea"}`, ok),
    (sign_in_request(token_of("rewi")), signed_in("rewi", "ranger")),
  )
  with_server(() => {
    expect subscribe("slow", fields: `,"taxon":"tui"`) == ok
    owed = publish_backlog()
    publish(a_kea)
    heard = send("slow", request)
    expect heard.lines().size == owed.size + 1
    expect heard == "{owed.join("\n")}\n{reply}"
  })
}

test "a slow client gets everything, or else a run with no gaps and is disconnected"
    with scenarios {
  with_small_server(() => {
    for name in ["slow", "slower"] { expect subscribe(name) == ok }
    owed = publish_backlog()
    expect receive("slow") == owed.join("\n")

    _ = publish_backlog()
    heard = send("slower", taxa_request)
    (sightings, last_line) = heard.cut_last('\n')
    expect sightings == owed.first_items(sightings.lines().size).join("\n")
    expect is_last_error(last_line else "", "fell_behind")
  })
}

test "newcomers are served once the feed has begun to drop sightings" with scenarios {
  with_small_server(() => {
    _ = sign_in("a", "ann")
    for _ in 0..101 { expect send("a", a_kea) == ok }
    expect sign_in("b", "ann") == signed_in("ann", "volunteer")
    expect subscribe("c") == ok
    expect send("b", a_kea) == ok
    expect receive("c") == blurred_kea
  })
}
