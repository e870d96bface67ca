// fill-panel --listen HOST:PORT --bank NAME=PERCENT... [--silence 10s] [--data DIR]
//   [--require-record rich|all] [--gauge-step BAR]
//
// The interlock server for a dive shop's fill panel. README.md describes its protocol.
// STATION_TOKENS and STAFF_TOKENS say who may sign in, as name:token pairs with commas between.
import cli
import net
import system
import tasks
import server/config
import server/saved_state
import ./inspection { Requirement }
import ./owner
import ./panel { Setup }
import ./service
import ./staff_data { database }
import ./stopping
import ./talk
import ./units { Bank, BankName, GaugeStep, OxygenShare, Percent }
import ./valves

// Only the owner moves a valve, so its claims cover every movement.
claim never uses valves.Valves except [owner.run]

// A station that is silent for longer than its idle timeout is dropped anyway.
type Silence = Duration where 0s < it <= talk.station_idle_timeout

data Options {
  listen: net.Address,  // where stations and staff connect
  banks: List<Text>,  // a bank and its percentage of oxygen, such as ean32=32
  silence: Silence = 10s,  // how long an open valve may go without a reading
  data: cli.File?,  // the folder that holds the records, marks and limit (data by default)
  require_record: Requirement?,  // which gas only goes into a cylinder that has a record
  gauge_step: GaugeStep = 0,  // the step of the coarsest gauge, in bar
}

Options is cli.Cli {
  banks as "--bank", require_record as "--require-record", gauge_step as "--gauge-step"
}

fn parse_bank(text: Str) -> Bank? {
  (name, percent) = text.cut('=')
  Bank { name: try BankName.of(name), oxygen: try OxygenShare.of(try Percent.read(try percent)) }
}

fn parse_banks(texts: [Text]) -> List<Bank> {
  if texts.is_empty() {
    fail config.exit_error(2, "name each bank, as in --bank air=21")
  }

  var banks = List<Bank>()
  for text in texts {
    bank = parse_bank(text) else fail config.exit_error(
      2,
      "--bank {text} isn't NAME=PERCENT: write a percentage, as in ean32=32, and not a fraction",
    )
    if banks.any(other => other.name == bank.name) {
      fail config.exit_error(2, "two banks are named {bank.name}")
    }

    banks.push(bank)
  }

  banks
}

fn read_tokens() -> talk.Tokens {
  stations = config.tokens_from_env("STATION_TOKENS")
  staff = config.tokens_from_env("STAFF_TOKENS")
  if stations.overlaps(staff) {
    fail config.exit_error(2, "a token is in both STATION_TOKENS and STAFF_TOKENS")
  }

  // A station's name is one column of the reply to VALVES.
  if stations.names().any(name => name.words().count() != 1) {
    fail config.exit_error(2, "a name in STATION_TOKENS has a space in it")
  }

  talk.Tokens { stations, staff }
}

// The exit code is 2 for a bad setting, 3 if the data is in use, 4 if it's damaged, and 1 for any
// other failure.
fn main() {
  system.private_file_modes()
  options = cli.read<Options>("fill-panel")
  setup = Setup {
    banks: parse_banks(options.banks),
    max_silence: options.silence,
    require_record: options.require_record,
    gauge_step: options.gauge_step,
  }

  tokens = read_tokens()
  data: Path = options.data?.path() else "data"

  stopping.catch_ctrl_z(() => {
    with saved_state.Store = database.open_in(data),
        valves.Valves = valves.LoggedValves {},
        Signal = stopping.StopSignals {} {
      database.upkeep().run(() => {
        if not service.run(options.listen, setup, tokens) { tasks.quit(1) }
      })
    }
  })
}
