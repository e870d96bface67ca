// fill-panel --listen HOST:PORT
//
// The interlock server for a dive shop's fill panel. README.md describes its protocol.
// STATION_TOKENS and STAFF_TOKENS say who may sign in, as name:token pairs with commas between.
import cli
import net
import tasks
import server/config
import server/listener
import server/mailbox
import ./owner
import ./sessions
import ./talk

data Options is cli.Cli {
  listen: net.Address,  // where stations and staff connect
}

fn read_tokens() -> talk.Tokens {
  stations = config.tokens_from_env("STATION_TOKENS")
  staff = config.tokens_from_env("STAFF_TOKENS")
  if stations.overlaps(staff) {
    fail config.exit_error(2, "a token is in both STATION_TOKENS and STAFF_TOKENS")
  }

  talk.Tokens { stations, staff }
}

// The exit code is 2 for a bad setting, and 1 for any other failure.
fn main() {
  Options { listen: address } = cli.read<Options>("fill-panel")
  tokens = read_tokens()
  with owner.Calls = mailbox.new(), sessions.Sessions = sessions.Roster.new() {
    has_listened = listener.serve(
      address.host,
      address.port,
      talk.options,
      port => Console.line("listening on {address.line_with_port(port)}"),
      connection => talk.handle_connection(edit connection, tokens),
      talk.send_goodbye,
      background: owner.run,
    )
    if not has_listened { tasks.quit(1) }
  }
}
