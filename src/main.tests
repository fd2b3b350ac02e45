// These tests run the real main on a simulated network and clock.
import server/scenarios { checkpoint, move_clock, run_command, send_sigterm, wait, write_bytes }
import ./samples { policy_file }

const arguments = "--listen 127.0.0.1:8090 --policy policy.json --tokens tokens.txt"
const tokens_file = "ann 1 token-of-ann-0123456789\nrewi 2 token-of-rewi-0123456789\n"

const ok = `{"type":"ok"}`

fn with_server(scenario: fn()) {
  scenarios.run(
    main,
    settings: arguments.words().list(),
    files: [("policy.json", policy_file), ("tokens.txt", tokens_file)],
    scenario,
  )
}

// Writes on the named connection, and returns what arrives within a second, followed by "[closed]"
// if the server then closes it.
fn exchange(connection: Str, text: Str) -> Text {
  reply = write_bytes(connection, text, 1s)
  reply.bytes().utf8_lossy().trim_end() + if reply.is_closed() { "[closed]" } else { "" }
}

fn send(connection: Str, line: Str) -> Text { exchange(connection, "{line}\n") }
fn receive(connection: Str) -> Text { exchange(connection, "") }

fn is_error(reply: Str, code: Str) -> Bool {
  reply.starts_with(`{"type":"error","code":"` + code + `"`) and reply.lines().size == 1
}

fn is_last_error(reply: Str, code: Str) -> Bool {
  is_error(reply, code) and reply.ends_with("[closed]")
}

fn sign_in(connection: Str, name: Str) -> Text {
  send(connection, `{"type":"sign_in","token":"token-of-` + name + `-0123456789"}`)
}

// A request to publish, with both kinds of note.
fn sighting(
  taxon: Str,
  lat: Str = "-42.945123",
  lon: Str = "171.565432",
  date: Str = "2026-11-14",
) -> Text {
  `{"type":"publish","taxon":"`
    + taxon
    + `","place":{"lat":`
    + lat
    + `,"lon":`
    + lon
    + `},"date":"`
    + date
    + `","public_note":"by the hut","ranger_note":"nest 12"}`
}

test "anyone can ask for the species tree" with scenarios {
  with_server(() => {
    reply = send("a", `{"type":"taxa"}`)
    expect reply.starts_with(`{"type":"taxa","taxa":[{"name":"birds","members":[{"name":"parrots",`)
    expect not reply.contains("Rangatira")
  })
}

test "a token gives its owner's role, and a wrong one closes the connection" with scenarios {
  with_server(() => {
    expect sign_in("a", "ann") == `{"type":"signed_in","name":"ann","role":"volunteer"}`
    expect sign_in("b", "rewi") == `{"type":"signed_in","name":"rewi","role":"ranger"}`
    expect is_last_error(sign_in("c", "eve"), "wrong_token")
  })
}

test "volunteers and rangers can publish, and the public can't" with scenarios {
  with_server(() => {
    expect is_error(send("a", sighting("kea")), "not_signed_in")
    _ = sign_in("a", each("ann", "rewi"))
    expect send("a", sighting("kea")) == ok
  })
}

test "a faulty sighting is refused, and the connection carries on" with scenarios {
  (request, code) = each(
    (sighting("moa"), "unknown_taxon"),
    (sighting("kea", lat: "171.5", lon: "-42.9"), "bad_request"),
    (sighting("kea", lat: "-42.9451234"), "bad_request"),
    (sighting("kea", lat: "1e400"), "bad_request"),
    (sighting("kea", date: "2026-02-29"), "bad_request"),
    (sighting("kea", date: "9999-12-31"), "future_date"),
    (sighting("kea").replace("ranger_note", "note"), "bad_request"),
    (`{"type":"shout"}`, "bad_request"),
  )
  with_server(() => {
    _ = sign_in("a", "ann")
    expect is_error(send("a", request), code)
    expect send("a", sighting("kea")) == ok
  })
}

// A test's clock starts just after 09:00 UTC on 2027-03-01.
test "a date is accepted once it has begun in the Chatham Islands" with scenarios {
  with_server(() => {
    _ = sign_in("a", "ann")
    move_clock(70m)
    expect is_error(send("a", sighting("kea", date: "2027-03-02")), "future_date")
    move_clock(6m)
    expect send("a", sighting("kea", date: "2027-03-02")) == ok
  })
}

test "a line that isn't JSON, or is too long, closes the connection" with scenarios {
  (line, code) = each(("hello", "not_json"), ("x".repeat(4097), "too_long"))
  with_server(() => {
    expect is_last_error(send("a", "{line}\n" + `{"type":"taxa"}`), code)
  })
}

test "a silent client is disconnected" with scenarios {
  with_server(() => {
    _ = send("a", `{"type":"taxa"}`)
    wait(61s)
    expect is_last_error(receive("a"), "idle")
  })
}

test "the server doesn't start with an invalid policy or role" with scenarios {
  (policy_text, tokens_text, complaint) = each(
    (`{"taxa": [], "season": []}`, "#\n", "the policy is invalid"),
    (`{"taxa": []}`, "ann 3 token-of-ann-0123456789\n", "has to be 1 or 2"),
    (`{"taxa": []}`, "ann 1 token-of-ann-0123456789\nann 2 another-0123456789\n", "two roles"),
  )
  files: List<(Str, [u8])> = [("policy.json", policy_text), ("tokens.txt", tokens_text)]
  scenarios.run(main, autostart: false, files: files, () => {
    outcome = run_command(arguments)
    expect outcome.exit_code == 2
    expect outcome.stderr.contains(complaint)
  })
}

test "a shutdown doesn't wait for an idle client" with scenarios {
  with_server(() => {
    _ = send("a", `{"type":"taxa"}`)
    since = checkpoint()
    send_sigterm()
    expect since.exit_codes() == [0]
    elapsed_ms = checkpoint().at - since.at
    expect elapsed_ms < 1000
  })
}
