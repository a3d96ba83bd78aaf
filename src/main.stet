// sinking --listen HOST:PORT [--data DIR] [--tolerance MM] [--stale-after DURATION]
//
// Collects survey heights around an excavation. README.md describes the protocol.
// INSTRUMENT_TOKEN and ENGINEER_TOKEN hold the tokens that clients sign in with.
import cli
import net
import system
import tasks
import server/listener
import server/saved_state
import server/saved_state_disk
import ./access { Keys }
import ./settings { Settings }
import ./state { database }
import ./talk
import ./units { Tolerance }

// Nothing reads or changes the site's records without going through the check of its role.
claim never uses saved_state.Database.state except [talk.respond]
claim never uses saved_state.Database.change except [talk.carry_out]
claim never uses talk.carry_out except [talk.respond]
claim never uses talk.respond except [talk.handle_connection]

data Options is cli.Cli {
  listen: net.Address,         // where the instrument and the engineer connect
  data: cli.File?,             // the folder that holds the site's records (data by default)
  tolerance: Tolerance = 1,    // how many millimeters a reference may be off and still agree
  stale_after: Duration = 2h,  // how old the latest round may be for the site to be safe
}

fn run_listener(address: net.Address, keys: Keys, settings: Settings) {
  has_listened = listener.serve(
    address.host,
    address.port,
    talk.options,
    port => Console.line("listening on {address.line_with_port(port)}"),
    connection => talk.handle_connection(edit connection, keys, settings),
    talk.send_goodbye,
  )
  if not has_listened { tasks.quit(1) }
}

// The exit code is 2 for a bad setting, 3 if the data is in use, 4 if it's damaged, and 1 for any
// other failure.
fn main() { run(catch_up_time: 500ms) }

fn run(catch_up_time: Duration) {
  system.private_file_modes()  // so that this machine's other users can't read what it saves
  options = cli.read<Options>("sinking")
  keys = access.keys_from_env()
  settings = Settings {
    tolerance: options.tolerance,
    stale_after: options.stale_after,
    catch_up_time,
  }

  data: Path = options.data?.path() else "data"
  with saved_state.Store = saved_state_disk.open_in(database, data) {
    database.upkeep().run(() => run_listener(options.listen, keys, settings))
  }
}
