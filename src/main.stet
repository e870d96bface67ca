// fill-panel --listen HOST:PORT --bank NAME=PERCENT... [--silence 10s]
//
// The interlock server for a dive shop's fill panel. README.md describes its protocol.
// STATION_TOKENS and STAFF_TOKENS say who may sign in, as name:token pairs with commas between.
import cli
import net
import tasks
import server/config
import server/listener
import server/mailbox
import ./owner
import ./panel
import ./sessions
import ./talk
import ./units { Bank, BankName, OxygenShare, Percent }
import ./valves

// A station that is silent for longer than its idle timeout is dropped anyway.
type Silence = Duration where 0s < it <= talk.station_idle_timeout

data Options {
  listen: net.Address,     // where stations and staff connect
  banks: List<Text>,       // a bank and its percentage of oxygen, such as ean32=32
  silence: Silence = 10s,  // how long an open valve may go without a reading
}

Options is cli.Cli { banks as "--bank" }

fn parse_bank(text: Str) -> Bank? {
  (name, percent) = text.cut('=')
  Bank { name: try BankName.of(name), oxygen: try OxygenShare.of(try Percent.read(try percent)) }
}

fn parse_banks(texts: [Text]) -> List<Bank> {
  if texts.is_empty() {
    fail config.exit_error(2, "name each bank, as in --bank air=21")
  }

  var banks = List<Bank>()
  for text in texts {
    bank = parse_bank(text) else fail config.exit_error(2, "--bank {text} isn't NAME=PERCENT")
    if banks.any(other => other.name == bank.name) {
      fail config.exit_error(2, "two banks are named {bank.name}")
    }

    banks.push(bank)
  }

  banks
}

fn read_tokens() -> talk.Tokens {
  stations = config.tokens_from_env("STATION_TOKENS")
  staff = config.tokens_from_env("STAFF_TOKENS")
  if stations.overlaps(staff) {
    fail config.exit_error(2, "a token is in both STATION_TOKENS and STAFF_TOKENS")
  }

  talk.Tokens { stations, staff }
}

// The exit code is 2 for a bad setting, and 1 for any other failure.
fn main() {
  options = cli.read<Options>("fill-panel")
  address = options.listen
  setup = panel.Setup { banks: parse_banks(options.banks), max_silence: options.silence }
  tokens = read_tokens()
  with owner.Calls = mailbox.new(),
      sessions.Sessions = sessions.Roster.new(),
      valves.Valves = valves.LoggedValves {} {
    has_listened = listener.serve(
      address.host,
      address.port,
      talk.options,
      port => Console.line("listening on {address.line_with_port(port)}"),
      connection => talk.handle_connection(edit connection, tokens),
      talk.send_goodbye,
      background: () => owner.run(setup),
    )
    if not has_listened { tasks.quit(1) }
  }
}
