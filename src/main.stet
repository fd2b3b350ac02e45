// sightings --listen HOST:PORT --policy FILE --tokens FILE [--data DIR]
//
// A broker that shares wildlife sightings, blurred for each audience. README.md has the protocol.

import cli
import io
import net
import system
import tasks
import server/config
import server/listener
import server/saved_state
import ./access
import ./feed
import ./gate { Gate }
import ./ledger { Ledger }
import ./limits { Limits, standard_limits }
import ./policy
import ./releases
import ./seats
import ./session { Setup }
import ./talk
import ./taxa { Tree }
import ./turns
import ./vault { Vault, database }

// The claims on these functions say who may publish, how it's blurred, what's saved and who gets
// which version, so nothing may go round them.
claim never uses session.publish except [session.Session.answer]
claim never uses session.Session.answer except [talk.answer_unless_stopping]
claim never uses feed.Feed.add except [session.publish]
claim never uses Vault.hold except [session.publish]

claim never uses saved_state.Database.change except [
  vault.OnDisk.hold,
  vault.OnDisk.find_key,
  releases.save,
]

claim never uses feed.Feed.add_key except [session.publish]
claim never uses ledger.Ledger.add_key except [vault.OnDisk.hold]
claim never uses feed.Feed.add_release except [releases.announce]
claim never uses feed.Feed.read_from except [session.Session.take_news]

data Options is cli.Cli {
  listen: net.Address,  // where clients connect
  policy: cli.File,     // the species tree, breeding seasons and protected sites, as JSON
  tokens: cli.File,     // a line for each volunteer and ranger
  data: cli.File?,      // the folder for held sightings, if the policy has a hold
}

// The exit code is 2 for a bad option or policy, 3 if another server has the data folder, 4 if that
// is damaged, and 1 for any other failure.
fn main() { run(standard_limits, talk.options) }

fn run(limits: Limits, listener_options: listener.Options) {
  options = cli.read<Options>("sightings")
  loaded_policy = policy.parse(io.read(options.policy.path())) catch policy.InvalidPolicy(e) {
    fail config.exit_error(2, "the policy is invalid: {system.unquoted_line(e.reason)}")
  }

  roster = access.read_roster(options.tokens.path())
  hold = loaded_policy.hold else {
    if options.data is not none {
      fail config.exit_error(2, "--data needs a policy that has a hold")
    }

    setup = Setup(loaded_policy, roster, saved: [])
    with Vault = vault.Absent {},
        Gate = gate.Passes(),
        feed.Shared = feed.new(limits, ever_released: 0) {
      serve(options.listen, listener_options, setup, listener.no_background)
    }

    return
  }

  folder = options.data else fail config.exit_error(2, "the policy has a hold, so --data is needed")
  with saved_state.Store = database.open_in(folder.path()) {
    check_held_taxa(database.state(), loaded_policy.tree)
    setup = Setup(loaded_policy, roster, database.state().all_records())
    new_feed = feed.new(limits, database.state().ever_released)
    with vault.Doubts = Set(),
        Vault = vault.OnDisk { limits },
        Gate = gate.Passes(),
        feed.Shared = take new_feed {
      database.upkeep().run(() => serve(options.listen, listener_options, setup, () => {
        releases.run(hold, setup.policy.tree, setup.revisions, limits.max_held)
      }))
    }
  }
}

// A sighting whose taxon has gone couldn't be blurred or matched, and so couldn't be released.
fn check_held_taxa(ledger: Ledger, tree: Tree) {
  if ledger.held_records().first_where(record => tree.find(record.taxon) is none) is some(stray) {
    fail config.exit_error(2, "a sighting of {stray.taxon} is held, but that isn't in the tree")
  }
}

fn serve(
  address: net.Address,
  listener_options: listener.Options,
  setup: Setup,
  background: concurrent fn(),
) {
  share = seats.Share(listener_options.effective_max_connections())
  with seats.Public = take share, turns.Turns = turns.Desk() {
    has_listened = listener.serve(
      address.host,
      address.port,
      listener_options,
      port => Console.line("listening on {address.line_with_port(port)}"),
      connection => talk.handle_connection(edit connection, setup),
      talk.send_goodbye,
      () => { _ = tasks.all(background, gate.close_at_stop) },
    )
    if not has_listened { tasks.quit(1) }
  }
}
