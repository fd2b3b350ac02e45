// sightings --listen HOST:PORT --policy FILE
//
// A broker that shares wildlife sightings, blurred for each audience. README.md has the protocol.

import cli
import io
import net
import tasks
import server/config
import server/listener
import ./policy
import ./talk

data Options is cli.Cli {
  listen: net.Address,  // where clients connect
  policy: cli.File,     // the species tree, breeding seasons and protected sites, as JSON
}

// The exit code is 2 for a bad option or policy, and 1 for any other failure.
fn main() {
  Options { listen: address, policy: policy_file } = cli.read<Options>("sightings")
  loaded_policy = policy.parse(io.read(policy_file.path())) catch policy.InvalidPolicy(e) {
    fail config.exit_error(2, "the policy is invalid: {e.reason}")
  }

  has_listened = listener.serve(
    address.host,
    address.port,
    talk.options,
    port => Console.line("listening on {address.line_with_port(port)}"),
    connection => talk.handle_connection(edit connection, loaded_policy),
    talk.send_goodbye,
  )
  if not has_listened { tasks.quit(1) }
}
