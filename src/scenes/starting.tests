// The policies and options that the server refuses to start with.
import json
import server/scenarios { run_command }
import ../main {
  Launch, complaint_about, holding_launch, holding_policy, plain_policy, with_server,
}
import ../samples { example_hold }

test "the server doesn't start with an invalid policy or role" with scenarios {
  (policy_text, tokens_text, complaint) = each(
    (`{"taxa": [], "season": []}`, "#\n", "the policy is invalid"),
    (`{"taxa": []}`, "ann 3 token-of-ann-0123456789\n", "has to be 1 or 2"),
    (`{"taxa": []}`, "ann 1 token-of-ann-0123456789\nann 2 another-0123456789\n", "two roles"),
    (`{"taxa": []}`, "rewi 2 token-of-rewi-0123456789\nrewi 0 another-0123456789\n", "1 or 2"),
    (`{"taxa": []}`, "ann\t7\tanother-0123456789\nann 1 token-of-ann-0123456789\n", "1 or 2"),
    (`{"taxa": []}`, "ann 1 token-of-ann-0123456789\nrewi 2 token-of-ann-0123456789\n", "token"),
  )
  expect complaint_about(Launch { policy: policy_text, tokens: tokens_text }).contains(complaint)
}

test "the server doesn't start with faulty bounds, or a site outside them" with scenarios {
  faults: List<(Text, Str)> = [
    (`{"taxa": [], "bounds": []}`, "can't be empty"),
    (
      plain_policy.replace(
        `-177.0, "north": -43.5, "east": -175.7`,
        `-175.7, "north": -43.5, "east": -177.0`,
      ),
      "west and east swapped",
    ),
    (plain_policy.replace("-176.19", "176.16").replace("-176.16", "176.19"), "Rangatira Island"),
  ]
  (text, complaint) = each(faults)
  expect complaint_about(Launch { policy: text }).contains(complaint)
}

test "the server doesn't start with a faulty hold, or just one of a hold and a folder"
    with scenarios {
  faults: List<(Text, Bool, Str)> = [
    (holding_policy, false, "--data is needed"),
    (plain_policy, true, "--data needs"),
    (holding_policy.replace(example_hold, "null"), true, "hold"),
    (holding_policy.replace(`"days": 7`, `"days": 366`), true, "hold.days"),
    (holding_policy.replace("86400", "0"), true, "hold.every_seconds"),
  ]
  (text, has_folder, complaint) = each(faults)
  expect complaint_about(Launch { policy: text, has_folder }).contains(complaint)
}

// What the server prints as it refuses this policy, after the words that it always begins with.
fn policy_complaint(text: Str) -> Text {
  complaint = complaint_about(Launch { ..holding_launch, policy: text })
  start = "error: the policy is invalid: "
  expect complaint.starts_with(start) and complaint.lines().size == 1
  complaint.trim_prefix(start).trim_suffix("\n")
}

fn policy_with_stray_site(name: Str) -> Text {
  holding_policy
    .replace(`"Rangatira Island"`, json.encode(copy name))
    .replace(
      `"south": -44.36, "west": -176.19, "north": -44.33, "east": -176.16`,
      `"south": 44, "west": 170, "north": 45, "east": 171`,
    )
}

test "a refused policy's reason is plain text, on one line" with scenarios {
  cases: List<(Text, Str)> = [
    (`{"taxa": [], "bounds": []}`, `"bounds": can't be empty`),
    (holding_policy.replace(`"days": 7`, `"days": 400`), `"hold.days": must be 0 to 365`),
    (holding_policy.replace(`"taxon": "kakapo"`, `"taxon": "keaa"`), "keaa isn't in the tree"),
    (policy_with_stray_site(`Ōkārito "north"`), `the site Ōkārito "north" is out of bounds`),
    (policy_with_stray_site("Ōkārito\nnorth"), `the site Ōkārito\x0anorth is out of bounds`),
  ]
  (text, reason) = each(cases)
  expect policy_complaint(text) == reason
}

test "the server doesn't start without its tokens file" with scenarios {
  with_server(autostart: false, () => {
    expect run_command(Launch {}.command().replace("tokens.txt", "missing.txt")).exit_code == 2
  })
}
