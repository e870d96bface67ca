// What the simulated shop's stations know of their cylinders, from the lines that they have sent
// and heard. It shares no code with the server.

// A pressure that the server took, at some time between `sent` and `answered`.
pub data Reading { bars: F64?, sent: MonotonicTime, answered: MonotonicTime }

pub data Gauge { latest: Reading, previous: Reading? }

data Question { station: Text, words: List<Text>, sent: MonotonicTime }

fn Question.is_about_gauge(self, serial: Str) -> Bool {
  @words is ["REGISTER" | "READING", named, ..] and named == serial
}

pub type Gauges {
  waiting: List<Question> = [],
  abandoned: List<Question> = [],            // Their connection is gone, but they may still arrive.
  gauges: Map<(Text, Text), Gauge> = Map(),  // By station and serial.
}

pub fn Gauges.new() -> Gauges { Gauges {} }

pub fn Gauges.note_sent(edit self, station: Str, line: Str, now: MonotonicTime) {
  @waiting.push(Question { station, words: line.words().map(word => copy word), sent: now })
}

pub fn Gauges.note_hang_up(edit self, station: Str) {
  @abandoned += @waiting.filter(question => question.station == station)
  @waiting.retain(question => question.station != station)
}

pub fn Gauges.note_heard(edit self, station: Str, line: Str, now: MonotonicTime) {
  if line.starts_with("CLOSED ") or line.starts_with("BYE ") { return }

  at = @waiting.find_where(each => each.station == station) else panic("nothing asked for {line}")
  question = @waiting.remove(at)
  if not line.starts_with("OK") and not line.starts_with("ERR bad_pressure") { return }

  if question.words is ["REGISTER", serial, _, _, word] | ["READING", serial, word] {
    key: (Text, Text) = (station, serial)
    latest = Reading { bars: word.to_float(), sent: question.sent, answered: now }
    @gauges[key] = Gauge { latest, previous: @gauges.get(key)?.latest }
  }
}

// Returns none while the station can't tell which of its readings the server has.
pub fn Gauges.known(self, station: Text, serial: Text) -> Gauge? {
  is_in_doubt = (@waiting + @abandoned).any(question => {
    question.station == station and question.is_about_gauge(serial)
  })

  if is_in_doubt { return none }
  @gauges.get((station, serial)) else panic("{station} never registered {serial}")
}
