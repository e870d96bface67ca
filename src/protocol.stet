// Parses a line into a request. README.md lists the commands.
import time
import ./inspection { Inspection }
import ./refusal { Refusal }
import ./sessions { Role }
import ./units { Bar, FillLimit, Pressure, Serial }

pub type Request = ping | show_record(Serial) | station(StationRequest) | staff(StaffRequest)

pub type StationRequest =
  | register(serial: Serial, rated: Pressure, is_clean: Bool, pressure: Pressure)
  | unregister(serial: Serial)
  | open(serial: Serial, bank: Text)
  | close(serial: Serial)
  | reading(serial: Serial, pressure: Pressure)
  | bad_reading(serial: Serial)  // The owner has to hear of this too, so that it closes the valve.

pub type StaffRequest = list_valves | list_due(by: Moment?) | show_limit | change(Change)

pub type Change =
  | mark_clean(Serial)
  | withdraw_mark(Serial)
  | set_limit(FillLimit)
  | inspect(serial: Serial, inspection: Inspection, is_clean: Bool)
  | forget(Serial)

// The change withdraws that cylinder's clean mark.
pub spec fn Change.withdraws(self, serial: Serial) -> Bool {
  self is :withdraw_mark(named) | :inspect(named, _, false) and named == serial
}

// The change marks that cylinder clean.
pub spec fn Change.cleans(self, serial: Serial) -> Bool {
  self is :mark_clean(named) | :inspect(named, _, true) and named == serial
}

// Parses a connection's first line, and returns the role that it asks for and its token.
pub fn parse_sign_in(line: [u8]) -> (Role, Str) {
  text = line.utf8() else fail Refusal.not_signed_in
  match text.words().list() {
    ["STATION", token] => (:station, token)
    ["STAFF", token] => (:staff, token)
    else => fail Refusal.not_signed_in
  }
}

pub fn parse(line: [u8], sender: Str) -> Request {
  // No line calls a cylinder clean unless it has the word for that.
  claim if succeeds and result is :station(:register(_, _, is_clean, _)) {
    line.word_list().size == 5 and is_clean == (line.word_list()[3] == "clean")
  }

  claim if succeeds and result is :staff(:change(:mark_clean(_))) {
    line.word_list().size == 2 and line.word_list()[0] == "CLEAN"
  }

  claim if succeeds and result is :staff(:change(:inspect(_, inspection, is_clean))) {
    line.word_list().size == 5
      and is_clean == (line.word_list()[3] == "clean")
      and inspection.inspector == sender
  }

  text = line.utf8() else fail Refusal.unknown_command
  match text.words().list() {
    ["PING"] => :ping
    ["REGISTER", serial, rated, mark, pressure] => :station(
      :register(
        parse_serial(serial),
        parse_pressure(rated),
        parse_mark(mark),
        parse_pressure(pressure),
      )
    )
    ["UNREGISTER", serial] => :station(:unregister(parse_serial(serial)))
    ["OPEN", serial, bank] => :station(:open(parse_serial(serial), bank))
    ["CLOSE", serial] => :station(:close(parse_serial(serial)))
    ["READING", serial, word] if read_pressure(word) is some(pressure) =>
      :station(:reading(parse_serial(serial), pressure))
    ["READING", serial, ..] => :station(:bad_reading(parse_serial(serial)))
    ["VALVES"] => :staff(:list_valves)
    ["CLEAN", serial] => :staff(:change(:mark_clean(parse_serial(serial))))
    ["UNCLEAN", serial] => :staff(:change(:withdraw_mark(parse_serial(serial))))
    ["LIMIT"] => :staff(:show_limit)
    ["LIMIT", limit] => :staff(:change(:set_limit(parse_limit(limit))))
    ["INSPECT", serial, rated, mark, due] => :staff(
      :change(
        :inspect(
          parse_serial(serial),
          Inspection { rated: parse_pressure(rated), due: parse_time(due), inspector: sender },
          parse_mark(mark),
        )
      )
    )
    ["FORGET", serial] => :staff(:change(:forget(parse_serial(serial))))
    ["RECORD", serial] => :show_record(parse_serial(serial))
    ["DUE"] => :staff(:list_due(none))
    ["DUE", by] => :staff(:list_due(parse_time(by)))
    [word, ..] if is_command(word) => fail Refusal.bad_arguments
    else => fail Refusal.unknown_command
  }
}

fn is_command(word: Str) -> Bool {
  word is "PING" | "REGISTER" | "UNREGISTER" | "OPEN" | "CLOSE" | "READING" | "VALVES" | "CLEAN"
    | "UNCLEAN" | "LIMIT" | "INSPECT" | "FORGET" | "RECORD" | "DUE"
}

pub fn refusal_line(reason: Refusal) -> Text { "ERR {reason.name} {reason.explanation}\n" }

fn parse_serial(word: Str) -> Serial { Serial.of(word.upper_ascii()) else fail Refusal.bad_serial }

fn read_pressure(word: Str) -> Pressure? { Pressure.of(try Bar.read(word)) }

fn parse_pressure(word: Str) -> Pressure { read_pressure(word) else fail Refusal.bad_pressure }

fn parse_limit(word: Str) -> FillLimit {
  number = word.parse_digits(10) else fail Refusal.bad_limit
  FillLimit.of(number) else fail Refusal.bad_limit
}

// This is stricter than `time.parse`, which takes offsets and fractions too.
fn parse_time(word: Str) -> Moment {
  (day, rest) = word.cut('T')
  date = time.Date.parse(day) else fail Refusal.bad_date
  if not (2_000 <= date.year <= 2_999) { fail Refusal.bad_date }

  clock = (rest else "00:00:00Z").strip_suffix("Z") else fail Refusal.bad_date
  if clock.size != "HH:MM:SS".size { fail Refusal.bad_date }
  date.at(time.TimeOfDay.parse(clock) else fail Refusal.bad_date)
}

fn parse_mark(word: Str) -> Bool {
  match word {
    "clean" => true
    "unclean" => false
    else => fail Refusal.bad_arguments
  }
}
