fn parse_line(line: [u8]) -> Request { parse(line, "ann") }

expect parse_line("REGISTER al-80 207 clean 50.25")
  == :station(:register("AL-80", 207, true, 50.25))

test "every pressure and limit is read just as it was written" (
  rated: Pressure,
  pressure: Pressure,
  limit: FillLimit,
) {
  expect parse_line("REGISTER a {rated} unclean {pressure}")
    == :station(:register("A", rated, false, pressure))
  expect parse_line("READING a {pressure}") == :station(:reading("A", pressure))
  expect parse_line("LIMIT {limit}") == :staff(:change(:set_limit(limit)))
}

test "a pressure that is malformed or out of range is refused" {
  word = each("-1", "1000.01", "1.234", "NaN", "1,5", "99999999999999999999999")
  expect parse_line("REGISTER A 200 clean {word}") fails :bad_pressure
  expect parse_line("REGISTER A {word} clean 0") fails :bad_pressure
}

test "a serial that is too long or has an odd character is refused" {
  word = each("A".repeat(33), "Å1", "A\u{1b}")
  expect parse_line("REGISTER {word} 200 clean 0") fails :bad_serial
}

expect parse_line("REGISTER A 200 maybe 0") fails :bad_arguments
expect parse_line("") fails :unknown_command
expect parse_line([0xff]) fails :unknown_command

test "a limit that is malformed or out of range is refused" {
  expect parse_line(
    "LIMIT {each("0", "-5", "1001", "2.5", "99999999999999999999999")}"
  ) fails :bad_limit
}

test "an inspection is read just as it was written, at any second of the years 2000 to 2999" (
  rated: Pressure,
  second: SecondOfMillennium,
) {
  due = Moment.from_seconds(second)
  expect parse_line("INSPECT a {rated} unclean {time.Timestamp.of(due)}")
    == :staff(:change(:inspect("A", Inspection { rated, due, inspector: "ann" }, false)))
}

type SecondOfMillennium = Int where 946_684_800 <= it < 32_503_680_000

expect parse_time("2000-01-01") == Moment.from_seconds(946_684_800)
expect parse_time("2999-12-31T23:59:59Z") == Moment.from_seconds(32_503_679_999)

test "a time in any other form, or in any other year, is refused" {
  for word in [
    "1999-12-31T23:59:59Z", "3000-01-01", "2100-02-29", "2028-13-01", "2028-01-00", "20280107",
    "+028-01-07", "2028-+1-07", "2028-01-07Z", "2028-01-07T", "2028-01-07TZ", "2028-01-07T17:30Z",
    "2028-01-07t17:30:00Z", "2028-01-07T17:30:00z", "2028-01-07T17:30:00ZZ", "2028-01-07T24:00:00Z",
    "2028-01-07T17:60:00Z", "2016-12-31T23:59:60Z", "2028-01-07T17:30:00.0Z",
    "2028-01-07T17:30.00Z", "2028-01-07T+7:30:00Z", "2028-01-07T17:30:00+00:00",
    "2028-01-07T17:30:éZ", "now",
  ] {
    expect parse_line("INSPECT A 200 clean {word}") fails :bad_date
    expect parse_line("DUE {word}") fails :bad_date
  }
}

test "a request about records that has the wrong arguments is refused, and isn't unknown" {
  line = each(
    "INSPECT A 200 clean",
    "INSPECT A 200 maybe 2028-01-07",
    "FORGET",
    "RECORD A B",
    "DUE 2028-01-07 17:30:00",
  )
  expect parse_line(line) fails :bad_arguments
}
