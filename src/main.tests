// Starts and stops the real main, on a simulated network and disk, for the tests in scenes/.
import server/scenarios { checkpoint, run_command, send_sigterm }
import ./samples { example_hold, holding_policy_file, policy_file }
import ./scenes/support/clients { gather_audience }

// ## What it's started with

pub const plain_policy = policy_file.utf8_lossy()
pub const holding_policy = holding_policy_file.utf8_lossy()
pub const stricter_policy = holding_policy.replace(`"taxon": "kakapo"`, `"taxon": "kea"`)
pub const unprotected_policy = `{"taxa":[{"name":"kea"}],"hold":` + example_hold + `}`
pub const policy_without_kea = unprotected_policy.replace("kea", "tui")
pub const data_folder = "saved/here"
pub const tokens_file = "ann 1 token-of-ann-0123456789\nrewi 2 token-of-rewi-0123456789\n"

pub type Owner = ann | rewi  // the names in that file

// What the server is started with.
pub data Launch {
  policy: Text = plain_policy,
  tokens: Text = tokens_file,
  is_piped: Bool = false,  // The tokens come through a pipe.
  has_folder: Bool = false,
}

// The simulated disk has no pipes, but the server treats a device in the same way.
fn Launch.tokens_path(self) -> Str {
  if @is_piped { "/dev/tokens" } else { "tokens.txt" }
}

fn Launch.files(self) -> List<(Str, [u8])> { [("policy.json", @policy), (@tokens_path(), @tokens)] }

pub fn Launch.command(self) -> Text {
  "--listen 127.0.0.1:8090 --policy policy.json --tokens {@tokens_path()}"
    + if @has_folder { " --data {data_folder}" } else { "" }
}

pub const holding_launch = Launch { policy: holding_policy, has_folder: true }

// ## Starting and stopping it

pub fn with_server(launch: Launch = Launch {}, autostart: Bool = true, scenario: fn()) {
  command = launch.command()
  scenarios.run(main, autostart, command.words().list(), launch.files(), scenario)
}

// What the server prints as it refuses to start, and exits with 2.
pub fn complaint_about(launch: Launch) -> Text {
  var complaint = ""
  with_server(launch, autostart: false, () => {
    outcome = run_command(launch.command())
    expect outcome.exit_code == 2
    complaint = outcome.stderr
  })

  complaint
}

fn small_main(limits: Limits, max_connections: Int) -> u8 {
  run(limits, listener.Options { ..talk.options, max_connections }) catch _ { return 1 }
  0
}

// A subscriber can be 100 sightings behind.
pub fn with_small_server(
  launch: Launch = Launch {},
  max_connections: Int = 4,
  max_held: Size = 300,
  max_keys: Size = 300,
  scenario: fn(),
) {
  command = launch.command()
  scenarios.run(
    () => small_main(Limits { max_behind: 100, max_held, max_keys }, max_connections),
    settings: command.words().list(),
    files: launch.files(),
    scenario,
  )
}

// A small server with a data folder. The usual audience is already gathered.
pub fn with_holding_server(
  policy_text: Str = holding_policy,
  max_held: Size = 300,
  max_keys: Size = 300,
  scenario: fn(),
) {
  launch = Launch { ..holding_launch, policy: policy_text }
  with_small_server(launch, max_connections: 20, max_held, max_keys, () => {
    gather_audience()
    scenario()
  })
}

pub fn restart(policy_text: Str = holding_policy) {
  for name in ["volunteer", "ranger", "public"] { scenarios.close(name) }
  scenarios.write_file("policy.json", policy_text)
  scenarios.start([])
  gather_audience()
}

pub fn stop_within(limit: Duration) {
  since = checkpoint()
  send_sigterm()
  expect since.exit_codes() == [0]
  expect Duration.from_ms(checkpoint().at - since.at) < limit
}
