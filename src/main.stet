// sightings --listen HOST:PORT --policy FILE --tokens FILE [--data DIR]
//
// A broker that shares wildlife sightings, blurred for each audience. README.md has the protocol.

import cli
import io
import net
import system
import tasks
import server/config
import server/listener
import server/saved_state
import ./access
import ./feed
import ./gate { Gate }
import ./ledger { Ledger }
import ./limits { Limits, standard_limits }
import ./policy { Policy }
import ./publishing
import ./releases
import ./schedule { Hold }
import ./seats
import ./session { Setup }
import ./talk
import ./taxa { Tree }
import ./turns
import ./vault { Vault, database }

// The claims on these functions say who may publish, how it's blurred, what's saved and who gets
// which version, so nothing may go round them.
claim never uses publishing.publish except [session.Session.answer]
claim never uses session.Session.answer except [talk.answer]
claim never uses feed.Feed.add except [publishing.publish]
claim never uses Vault.hold except [publishing.publish]

claim never uses saved_state.Database.change except [
  vault.OnDisk.hold,
  vault.OnDisk.find_fingerprint,
  releases.save,
]

claim never uses feed.Feed.add_fingerprint except [publishing.publish]
claim never uses ledger.Ledger.add_fingerprint except [vault.OnDisk.hold]
claim never uses feed.Feed.add_release except [releases.announce]
claim never uses feed.Feed.read_from except [session.Session.take_news]

data Options is cli.Cli {
  listen: net.Address,  // where clients connect
  policy: cli.File,     // the species tree, breeding seasons and protected sites, as JSON
  tokens: cli.File,     // a line for each volunteer and ranger
  data: cli.File?,      // the folder for held sightings, if the policy has a hold
}

// The exit code is 2 for a bad option, policy or tokens file, 3 if another server has the data
// folder, and 4 if that's damaged. It's 1 for any other failure, such as a policy file that can't
// be read or a port that's in use.
fn main() { run(standard_limits, talk.options) }

fn run(limits: Limits, listener_options: listener.Options) {
  options = cli.read<Options>("sightings")
  loaded_policy = read_policy(options.policy.path())
  roster = access.read_roster(options.tokens.path())
  var holding = open_data_folder(loaded_policy, options)

  ledger = saved_ledger(edit holding)
  check_held_taxa(ledger, loaded_policy.tree)
  setup = Setup(loaded_policy, roster, ledger.all_records())
  new_feed = feed.new(limits, ledger.ever_released)
  _ = take ledger  // Or these rows would stay in memory for as long as the server runs.

  with Gate = gate.Passes(), feed.Shared = take new_feed {
    match take holding {
      none => with Vault = vault.Absent {} {
        serve(options.listen, listener_options, setup, listener.no_background)
      }
      some(Holding { hold, store }) => {
        with saved_state.Store = take store, vault.Doubts = Set(), Vault = vault.OnDisk { limits } {
          database.upkeep().run(() => serve(options.listen, listener_options, setup, () => {
            releases.run(hold, setup.policy.tree, setup.revisions, limits.max_held)
          }))
        }
      }
    }
  }
}

fn read_policy(file: Path) -> Policy {
  policy.parse(io.read(file)) catch policy.InvalidPolicy(e) {
    fail config.exit_error(2, "the policy is invalid: {system.unquoted_line(e.reason)}")
  }
}

type Holding { hold: Hold, store: saved_state.OpenStore<Ledger> }

// Returns none for a server that holds nothing.
fn open_data_folder(loaded_policy: Policy, options: Options) -> Holding? {
  hold = loaded_policy.hold else {
    if options.data is none { return none }
    fail config.exit_error(2, "--data needs a policy that has a hold")
  }

  folder = options.data else fail config.exit_error(2, "the policy has a hold, so --data is needed")
  Holding { hold, store: database.open_in(folder.path()) }
}

fn saved_ledger(edit holding: Holding?) -> Frozen<Ledger> {
  edit opened = holding else return Frozen.of(Ledger())
  with saved_state.Store = edit opened.store { database.state() }
}

// A sighting whose taxon has gone couldn't be blurred or matched, and so couldn't be released.
fn check_held_taxa(ledger: Ledger, tree: Tree) {
  if ledger.held_records().first_where(record => tree.find(record.taxon) is none) is some(stray) {
    fail config.exit_error(2, "a sighting of {stray.taxon} is held, but that isn't in the tree")
  }
}

fn serve(
  address: net.Address,
  listener_options: listener.Options,
  setup: Setup,
  background: concurrent fn(),
) {
  share = seats.Share(listener_options.effective_max_connections())
  with seats.Public = take share, turns.Turns = turns.Desk() {
    has_listened = listener.serve(
      address.host,
      address.port,
      listener_options,
      port => Console.line("listening on {address.line_with_port(port)}"),
      connection => talk.handle_connection(edit connection, setup),
      talk.send_goodbye,
      () => { _ = tasks.all(background, gate.close_at_stop) },
    )
    if not has_listened { tasks.quit(1) }
  }
}
