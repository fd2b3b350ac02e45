// These tests run the real main on a simulated network and clock.
import tasks
import server/scenarios { checkpoint, move_clock, run_command, send_sigterm, wait, write_bytes }
import ./samples { policy_file }

const arguments = "--listen 127.0.0.1:8090 --policy policy.json --tokens tokens.txt"
const tokens_file = "ann 1 token-of-ann-0123456789\nrewi 2 token-of-rewi-0123456789\n"

const ok = `{"type":"ok"}`

fn with_server(scenario: fn()) {
  scenarios.run(
    main,
    settings: arguments.words().list(),
    files: [("policy.json", policy_file), ("tokens.txt", tokens_file)],
    scenario,
  )
}

// Writes on the named connection, and returns what arrives within a second, followed by "[closed]"
// if the server then closes it.
fn exchange(connection: Str, text: Str) -> Text {
  reply = write_bytes(connection, text, 1s)
  reply.bytes().utf8_lossy().trim_end() + if reply.is_closed() { "[closed]" } else { "" }
}

fn send(connection: Str, line: Str) -> Text { exchange(connection, "{line}\n") }
fn receive(connection: Str) -> Text { exchange(connection, "") }

fn is_error(reply: Str, code: Str) -> Bool {
  reply.starts_with(`{"type":"error","code":"` + code + `"`) and reply.lines().size == 1
}

fn is_last_error(reply: Str, code: Str) -> Bool {
  is_error(reply, code) and reply.ends_with("[closed]")
}

fn sign_in(connection: Str, name: Str) -> Text {
  send(connection, `{"type":"sign_in","token":"token-of-` + name + `-0123456789"}`)
}

// A request to publish, with both kinds of note.
fn sighting(
  taxon: Str,
  lat: Str = "-42.945123",
  lon: Str = "171.565432",
  date: Str = "2026-11-14",
) -> Text {
  `{"type":"publish","taxon":"`
    + taxon
    + `","place":{"lat":`
    + lat
    + `,"lon":`
    + lon
    + `},"date":"`
    + date
    + `","public_note":"by the hut","ranger_note":"nest 12"}`
}

// `fields` is the rest of the request's JSON, such as `,"taxon":"kea"`.
fn subscribe(connection: Str, id: Str = "all", fields: Str = "") -> Text {
  send(connection, `{"type":"subscribe","id":"` + id + `"` + fields + `}`)
}

test "anyone can ask for the species tree" with scenarios {
  with_server(() => {
    reply = send("a", `{"type":"taxa"}`)
    expect reply.starts_with(`{"type":"taxa","taxa":[{"name":"birds","members":[{"name":"parrots",`)
    expect not reply.contains("Rangatira")
  })
}

test "a token gives its owner's role, and a wrong one closes the connection" with scenarios {
  with_server(() => {
    expect sign_in("a", "ann") == `{"type":"signed_in","name":"ann","role":"volunteer"}`
    expect sign_in("b", "rewi") == `{"type":"signed_in","name":"rewi","role":"ranger"}`
    expect is_last_error(sign_in("c", "eve"), "wrong_token")
  })
}

test "volunteers and rangers can publish, and the public can't" with scenarios {
  with_server(() => {
    expect is_error(send("a", sighting("kea")), "not_signed_in")
    _ = sign_in("a", each("ann", "rewi"))
    expect send("a", sighting("kea")) == ok
  })
}

test "a faulty sighting is refused, and the connection carries on" with scenarios {
  (request, code) = each(
    (sighting("moa"), "unknown_taxon"),
    (sighting("kea", lat: "171.5", lon: "-42.9"), "bad_request"),
    (sighting("kea", lat: "-42.9451234"), "bad_request"),
    (sighting("kea", lat: "1e400"), "bad_request"),
    (sighting("kea", date: "2026-02-29"), "bad_request"),
    (sighting("kea", date: "9999-12-31"), "future_date"),
    (sighting("kea").replace("ranger_note", "note"), "bad_request"),
    (`{"type":"shout"}`, "bad_request"),
  )
  with_server(() => {
    _ = sign_in("a", "ann")
    expect is_error(send("a", request), code)
    expect send("a", sighting("kea")) == ok
  })
}

// A test's clock starts just after 09:00 UTC on 2027-03-01.
test "a date is accepted once it has begun in the Chatham Islands" with scenarios {
  with_server(() => {
    _ = sign_in("a", "ann")
    move_clock(70m)
    expect is_error(send("a", sighting("kea", date: "2027-03-02")), "future_date")
    move_clock(6m)
    expect send("a", sighting("kea", date: "2027-03-02")) == ok
  })
}

const blurred_kea = `{"type":"sighting","taxon":"kea","blur":"district",`
  + `"area":{"south":-43.000000,"west":171.500000,"north":-42.900001,"east":171.599999},`
  + `"dates":{"from":"2026-11-01","to":"2026-11-30"}}`

const exact_kea = `{"type":"sighting","taxon":"kea","blur":"exact",`
  + `"area":{"south":-42.945123,"west":171.565432,"north":-42.945123,"east":171.565432},`
  + `"dates":{"from":"2026-11-14","to":"2026-11-14"},`
  + `"public_note":"by the hut","ranger_note":"nest 12","observer":"ann"}`

test "only rangers get the exact version of a breeding kea" with scenarios {
  with_server(() => {
    _ = sign_in("volunteer", "ann")
    _ = sign_in("ranger", "rewi")
    for name in ["public", "volunteer", "ranger"] { expect subscribe(name) == ok }
    expect send("volunteer", sighting("kea")) == "{ok}\n{blurred_kea}"
    expect receive("public") == blurred_kea
    expect receive("ranger") == exact_kea

    // The role is looked at for each sighting, and not kept with the subscription.
    _ = sign_in("ranger", "ann")
    _ = send("volunteer", sighting("kea"))
    expect receive("ranger") == blurred_kea
  })
}

test "a tiny area on the nest hears the same as one elsewhere in the cell" with scenarios {
  with_server(() => {
    on_nest = `,"area":{"south":-42.945123,"west":171.565432,"north":-42.945123,"east":171.565432}`
    expect subscribe("on", fields: on_nest) == ok
    expect subscribe("off", fields: `,"area":{"south":-43,"west":171.5,"north":-43,"east":171.5}`)
      == ok
    _ = sign_in("a", "ann")
    _ = send("a", sighting("kea"))
    _ = send("a", sighting("kea", lat: "-42.91", lon: "171.51", date: "2026-11-01"))
    expect receive(each("on", "off")) == "{blurred_kea}\n{blurred_kea}"
  })
}

test "a subscription lasts from its ok until it's ended, however quiet it is" with scenarios {
  with_server(() => {
    _ = sign_in("a", "ann")
    _ = send("a", sighting("kea"))
    expect is_error(subscribe("b", fields: `,"taxon":"moa"`), "unknown_taxon")
    expect subscribe("b", fields: `,"taxon":"parrots"`) == ok
    wait(5m)
    for taxon in ["tui", "kea"] { expect send("a", sighting(taxon)) == ok }
    expect receive("b") == blurred_kea

    expect send("b", `{"type":"unsubscribe","id":"all"}`) == ok
    _ = send("a", sighting("kea"))
    expect is_error(send("b", `{"type":"unsubscribe","id":"all"}`), "unknown_subscription")
    expect subscribe("b") == ok
  })
}

test "a note can't pass for another message" with scenarios {
  with_server(() => {
    _ = sign_in("a", "ann")
    _ = subscribe("b")
    _ = send("a", sighting("tui").replace("by the hut", `kōkako?\"}\n{`))
    expect receive("b").ends_with(`"to":"2026-11-14"},"public_note":"kōkako?\"}\n{"}`)
  })
}

test "sightings that are published at once reach everyone once, in one order" with scenarios {
  with_server(() => {
    for name in ["0", "1", "2"] { _ = sign_in(name, "ann") }
    for name in ["a", "b"] { _ = subscribe(name) }
    requests = ["tui", "kaka", "korora"].map(taxon => sighting(taxon))
    replies = simulate(only: [], () => tasks.map_index(3, i => send("{i}", requests[i])))
    expect replies == [ok, ok, ok]

    heard = receive("a")
    expect receive("b") == heard and heard.lines().size == 3
    expect ["tui", "kaka", "korora"].all(taxon => heard.count(taxon) == 1)
  })
}

test "a line that isn't JSON, or is too long, closes the connection" with scenarios {
  (line, code) = each(("hello", "not_json"), ("x".repeat(4097), "too_long"))
  with_server(() => {
    expect is_last_error(send("a", "{line}\n" + `{"type":"taxa"}`), code)
  })
}

test "a silent client is disconnected" with scenarios {
  with_server(() => {
    _ = send("a", `{"type":"taxa"}`)
    wait(61s)
    expect is_last_error(receive("a"), "idle")
  })
}

test "the server doesn't start with an invalid policy or role" with scenarios {
  (policy_text, tokens_text, complaint) = each(
    (`{"taxa": [], "season": []}`, "#\n", "the policy is invalid"),
    (`{"taxa": []}`, "ann 3 token-of-ann-0123456789\n", "has to be 1 or 2"),
    (`{"taxa": []}`, "ann 1 token-of-ann-0123456789\nann 2 another-0123456789\n", "two roles"),
  )
  files: List<(Str, [u8])> = [("policy.json", policy_text), ("tokens.txt", tokens_text)]
  scenarios.run(main, autostart: false, files: files, () => {
    outcome = run_command(arguments)
    expect outcome.exit_code == 2
    expect outcome.stderr.contains(complaint)
  })
}

test "a shutdown doesn't wait for an idle client" with scenarios {
  with_server(() => {
    _ = send("a", `{"type":"taxa"}`)
    since = checkpoint()
    send_sigterm()
    expect since.exit_codes() == [0]
    elapsed_ms = checkpoint().at - since.at
    expect elapsed_ms < 1000
  })
}
