// What the server refuses to start with, and how it then exits.
import json
import server/scenarios { run_command }
import ../main {
  Launch, complaint_about, data_folder, holding_launch, holding_policy, plain_policy, with_server,
}
import ../samples { example_hold }
import ./support/clients { send }
import ./support/messages { taxa_request }

test "the server doesn't start with an invalid policy or role" with scenarios {
  (policy_text, tokens_text, complaint) = each(
    (`{"taxa": [], "season": []}`, "#\n", "the policy is invalid"),
    (`{"taxa": []}`, "ann 3 token-of-ann-0123456789\n", "has to be 1 or 2"),
    (`{"taxa": []}`, "ann 1 token-of-ann-0123456789\nann 2 another-0123456789\n", "two roles"),
    (`{"taxa": []}`, "rewi 2 token-of-rewi-0123456789\nrewi 0 another-0123456789\n", "1 or 2"),
    (`{"taxa": []}`, "ann\t7\tanother-0123456789\nann 1 token-of-ann-0123456789\n", "1 or 2"),
    (`{"taxa": []}`, "ann 1 token-of-ann-0123456789\nrewi 2 token-of-ann-0123456789\n", "token"),
  )
  expect complaint_about(Launch { policy: policy_text, tokens: tokens_text }).contains(complaint)
}

test "the server doesn't start with faulty bounds, or a site outside them" with scenarios {
  faults: List<(Text, Str)> = [
    (`{"taxa": [], "bounds": []}`, "can't be empty"),
    (
      plain_policy.replace(
        `-177.0, "north": -43.5, "east": -175.7`,
        `-175.7, "north": -43.5, "east": -177.0`,
      ),
      "west and east swapped",
    ),
    (plain_policy.replace("-176.19", "176.16").replace("-176.16", "176.19"), "Rangatira Island"),
  ]
  (text, complaint) = each(faults)
  expect complaint_about(Launch { policy: text }).contains(complaint)
}

test "the server doesn't start with a faulty hold, or just one of a hold and a folder"
    with scenarios {
  faults: List<(Text, Bool, Str)> = [
    (holding_policy, false, "--data is needed"),
    (plain_policy, true, "--data needs"),
    (holding_policy.replace(example_hold, "null"), true, "hold"),
    (holding_policy.replace(`"days": 7`, `"days": 366`), true, "hold.days"),
    (holding_policy.replace("86400", "0"), true, "hold.every_seconds"),
  ]
  (text, has_folder, complaint) = each(faults)
  expect complaint_about(Launch { policy: text, has_folder }).contains(complaint)
}

// What the server prints as it refuses this policy, after the words that it always begins with.
fn policy_complaint(text: Str) -> Text {
  complaint = complaint_about(Launch { ..holding_launch, policy: text })
  start = "error: the policy is invalid: "
  expect complaint.starts_with(start) and complaint.lines().size == 1
  complaint.trim_prefix(start).trim_suffix("\n")
}

fn policy_with_stray_site(name: Str) -> Text {
  holding_policy
    .replace(`"Rangatira Island"`, json.encode(copy name))
    .replace(
      `"south": -44.36, "west": -176.19, "north": -44.33, "east": -176.16`,
      `"south": 44, "west": 170, "north": 45, "east": 171`,
    )
}

test "a refused policy's reason is plain text, on one line" with scenarios {
  cases: List<(Text, Str)> = [
    (`{"taxa": [], "bounds": []}`, `"bounds": can't be empty`),
    (holding_policy.replace(`"days": 7`, `"days": 400`), `"hold.days": must be 0 to 365`),
    (holding_policy.replace(`"taxon": "kakapo"`, `"taxon": "keaa"`), "keaa isn't in the tree"),
    (policy_with_stray_site(`Ōkārito "north"`), `the site Ōkārito "north" is out of bounds`),
    (policy_with_stray_site("Ōkārito\nnorth"), `the site Ōkārito\x0anorth is out of bounds`),
  ]
  (text, reason) = each(cases)
  expect policy_complaint(text) == reason
}

fn launch_with_site(west: Str, east: Str) -> Launch {
  area = "\{\"south\":-1,\"west\":{west},\"north\":1,\"east\":{east}\}"
  site = `{"name":"wide","blur":{"public":"district","rangers":"exact"},"area":` + area + `}`
  Launch { policy: `{"taxa":[],"sites":[` + site + `]}` }
}

test "the server starts with a site that's just under 180 degrees wide" with scenarios {
  (west, east) = each(("0", "179.999999"), ("90.000001", "-90"))
  with_server(launch_with_site(west, east), () => {
    expect send("a", taxa_request) == `{"type":"taxa","taxa":[]}`
  })
}

test "the server doesn't start with a site that's 180 degrees wide" with scenarios {
  (west, east) = each(("0", "180"), ("90", "-90"))
  expect complaint_about(launch_with_site(west, east))
    == `error: the policy is invalid: "sites[0].area": goes halfway round the globe or more, `
      + "so it may have its west and east swapped\n"
}

test "the server exits with 1 without its policy file" with scenarios {
  with_server(holding_launch, autostart: false, () => {
    expect run_command(holding_launch.command().replace("policy.json", "missing.json")).exit_code
      == 1
  })
}

test "the server exits with 1 if its port is in use" with scenarios {
  with_server(holding_launch, () => {
    expect run_command(holding_launch.command().replace(data_folder, "other")).exit_code == 1
  })
}

test "the server doesn't start without its tokens file" with scenarios {
  with_server(autostart: false, () => {
    expect run_command(Launch {}.command().replace("tokens.txt", "missing.txt")).exit_code == 2
  })
}
