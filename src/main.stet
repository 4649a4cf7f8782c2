// FEED_TOKENS=NAME:TOKEN broker --listen HOST:PORT [--data DIR]
//
// Decides which of an account's devices hear about a recovery attempt, and how much each is told.
// README.md has the protocol.
import cli
import net
import system
import tasks
import server/config
import server/listener
import server/saved_state
import server/saved_state_disk
import ./seats { Holders, Seats }
import ./state { database }
import ./talk

data Options is cli.Cli {
  listen: net.Address,  // where the feed and the devices connect
  data: cli.File?,      // the folder that holds the history (data by default)
}

fn run_listener(address: net.Address, limits: listener.Options, feed_tokens: config.Tokens) {
  has_listened = listener.serve(
    address.host,
    address.port,
    limits,
    port => Console.line("listening on {address.line_with_port(port)}"),
    connection => talk.handle_connection(edit connection, feed_tokens),
    talk.send_goodbye,
  )
  if not has_listened { tasks.quit(1) }
}

fn run_broker(limits: listener.Options) {
  system.private_file_modes()  // The history holds contact details and objection codes.
  options = cli.read<Options>("broker")
  feed_tokens = config.tokens_from_env("FEED_TOKENS")
  data: Path = options.data?.path() else "data"
  with saved_state.Store = saved_state_disk.open_in(database, data),
      Seats = Holders(limits.effective_max_connections()) {
    database.upkeep().run(() => run_listener(options.listen, limits, feed_tokens))
  }
}

// The exit code is 2 for a bad setting, 3 if the data is in use, 4 if it's damaged, and 1 for any
// other failure.
fn main() { run_broker(talk.options) }
