// These tests run the real main on a simulated network and clock.
import server/scenarios { checkpoint, run_command, send_sigterm, wait, write_bytes }

const test_policy = `{"taxa": [{"name": "parrots", "members": [{"name": "kea"}]}]}`

fn with_server(scenario: fn()) {
  scenarios.run(
    main,
    settings: ["--listen", "127.0.0.1:8090", "--policy", "policy.json"],
    files: [("policy.json", test_policy)],
    scenario,
  )
}

// Sends a line on the named connection, which stays open, and returns what arrives within a second.
fn send(connection: Str, line: Str) -> Text {
  write_bytes(connection, "{line}\n", 1s).bytes().utf8_lossy().trim_end()
}

fn receive(connection: Str) -> Text {
  write_bytes(connection, "", 1s).bytes().utf8_lossy().trim_end()
}

fn is_closed(connection: Str) -> Bool { write_bytes(connection, "", 1s).is_closed() }

fn is_error(reply: Str, code: Str) -> Bool {
  reply.starts_with(`{"type":"error","code":"` + code + `"`) and reply.lines().size == 1
}

test "anyone can ask for the species tree" with scenarios {
  with_server(() => {
    expect send("a", `{"type":"taxa"}`)
      == `{"type":"taxa","taxa":[{"name":"parrots","members":[{"name":"kea","members":[]}]}]}`
  })
}

test "a line that isn't a request closes the connection" with scenarios {
  (line, code) = each(("hello", "bad_request"), ("x".repeat(4097), "too_long"))
  with_server(() => {
    reply = write_bytes("a", "{line}\n" + `{"type":"taxa"}` + "\n", 1s)
    expect is_error(reply.bytes().utf8_lossy(), code)
    expect reply.is_closed()
  })
}

test "a silent client is disconnected" with scenarios {
  with_server(() => {
    _ = send("a", `{"type":"taxa"}`)
    wait(61s)
    expect is_error(receive("a"), "idle")
  })
}

test "the server doesn't start with an invalid policy" with scenarios {
  files: List<(Str, [u8])> = [("policy.json", `{"taxa": [], "season": []}`)]
  scenarios.run(main, autostart: false, files: files, () => {
    outcome = run_command("--listen 127.0.0.1:8090 --policy policy.json")
    expect outcome.exit_code == 2
    expect outcome.stderr.contains("the policy is invalid")
  })
}

test "a shutdown doesn't wait for an idle client" with scenarios {
  with_server(() => {
    _ = send("a", `{"type":"taxa"}`)
    since = checkpoint()
    send_sigterm()
    expect since.exit_codes() == [0]
    elapsed_ms = checkpoint().at - since.at
    expect elapsed_ms < 1000
  })
}
