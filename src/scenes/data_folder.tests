// Which data folders the server opens, and which it refuses.
import server/scenarios { run_command, send_sigterm }
import ../main { data_folder, holding_launch, policy_without_kea, restart, with_server }
import ./support/calendar { release_of }
import ./support/clients { expect_repeat, gather_audience, publish, replay }
import ./support/messages {
  a_kea, another_kea, as_replay, blurred_kea, keyed, taxa_in, todays_korora,
}

// Earlier builds wrote these. Each has a released kea and a held kakapo, which in the second have
// ann's keys "1" and "2".
const folder_before_keys = embed "../../test/before_keys/"
const folder_with_keys = embed "../../test/with_keys/"

fn with_server_on(folder: [(Str, [u8])], scenario: fn()) {
  with_server(holding_launch, autostart: false, () => {
    for (name, bytes) in folder { scenarios.write_file("{data_folder}/{name}", bytes) }
    scenarios.start([])
    gather_audience()
    scenario()
  })
}

test "a folder from before there were keys opens, and loses nothing" with scenarios {
  with_server_on(folder_before_keys, () => {
    publish(keyed(todays_korora, "1"))
    restart()
    expect_repeat(keyed(todays_korora, "1"))
    expect replay("public", "2027-01-01") == as_replay(blurred_kea)
    expect taxa_in(release_of("2027-03-09")) == ["korora"]
    expect taxa_in(release_of("2027-04-08")) == ["kakapo"]
  })
}

test "a folder with keys opens, and still remembers them in their order" with scenarios {
  with_server_on(folder_with_keys, () => {
    publish(keyed(todays_korora, "3"))
    for key in ["1", "2", "3"] { expect_repeat(keyed(a_kea, key)) }
    expect scenarios.stored_rows("keys").map(row => row.key) == ["0", "1", "2"]
    expect replay("public", "2027-01-01") == as_replay(blurred_kea)
    expect taxa_in(release_of("2027-03-09")) == ["korora"]
    expect taxa_in(release_of("2027-04-08")) == ["kakapo"]
  })
}

test "the server doesn't start without a held sighting's taxon, and keeps the sighting"
    with scenarios {
  with_server(holding_launch, () => {
    gather_audience()
    publish(a_kea)
    send_sigterm()
    scenarios.write_file("policy.json", policy_without_kea)
    outcome = run_command(holding_launch.command())
    expect outcome.exit_code == 2 and outcome.stderr.contains("kea")

    restart()
    expect release_of("2027-03-02") == blurred_kea
  })
}

test "a second server on the same folder exits with 3, and doesn't disturb the first"
    with scenarios {
  with_server(holding_launch, () => {
    gather_audience()
    publish(keyed(another_kea, "1"))
    expect run_command(holding_launch.command().replace("8090", "8091")).exit_code == 3
    expect_repeat(keyed(another_kea, "1"))
    publish(keyed(another_kea, "2"))
  })
}

fn every_file() -> Map<Text, List<u8>> { scenarios.main_host().edit_disk(disk => copy disk.files) }

test "the server exits with 4 if its folder is damaged, and leaves it as it was" with scenarios {
  with_server(holding_launch, () => {
    gather_audience()
    publish(another_kea)
    send_sigterm()
    for name in ["state.0", "state.1"] {
      scenarios.write_file("{data_folder}/{name}", "not a ledger\n")
    }

    before = every_file()
    expect before.has("{data_folder}/state.end")
    expect run_command(holding_launch.command()).exit_code == 4
    expect every_file() == before
  })
}
