// fill-panel --listen HOST:PORT
//
// The interlock server for a dive shop's fill panel. README.md describes its protocol.
import cli
import net
import tasks
import server/listener
import server/mailbox
import ./owner
import ./talk

data Options is cli.Cli {
  listen: net.Address,  // where stations and staff connect
}

// The exit code is 2 for a bad option, and 1 for any other failure.
fn main() {
  Options { listen: address } = cli.read<Options>("fill-panel")
  with owner.Requests = mailbox.new() {
    has_listened = listener.serve(
      address.host,
      address.port,
      talk.options,
      port => Console.line("listening on {address.line_with_port(port)}"),
      connection => talk.handle_connection(edit connection),
      talk.send_goodbye,
      background: owner.run,
    )
    if not has_listened { tasks.quit(1) }
  }
}
