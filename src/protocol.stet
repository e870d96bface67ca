// Parses a line into a request. README.md lists the commands.
import ./refusal { Refusal }
import ./units { Bar, Pressure, Serial }

pub type Request = register(serial: Serial, rated: Pressure, is_clean: Bool, pressure: Pressure)

pub fn parse(line: [u8]) -> Request {
  text = line.utf8() else fail Refusal.unknown_command
  match text.words().list() {
    ["REGISTER", serial, rated, mark, pressure] => :register(
      parse_serial(serial),
      parse_pressure(rated),
      parse_mark(mark),
      parse_pressure(pressure),
    )
    ["REGISTER", ..] => fail Refusal.bad_arguments
    else => fail Refusal.unknown_command
  }
}

pub fn refusal_line(reason: Refusal) -> Text { "ERR {reason.name} {reason.explanation}\n" }

fn parse_serial(word: Str) -> Serial { Serial.of(word.upper_ascii()) else fail Refusal.bad_serial }

fn parse_pressure(word: Str) -> Pressure {
  bar = Bar.read(word) else fail Refusal.bad_pressure
  Pressure.of(bar) else fail Refusal.bad_pressure
}

fn parse_mark(word: Str) -> Bool {
  match word {
    "clean" => true
    "unclean" => false
    else => fail Refusal.bad_arguments
  }
}
