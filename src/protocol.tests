expect parse("REGISTER al-80 207 clean 50.25") == :station(:register("AL-80", 207, true, 50.25))

test "every pressure and limit is read just as it was written" (
  rated: Pressure,
  pressure: Pressure,
  limit: FillLimit,
) {
  expect parse("REGISTER a {rated} unclean {pressure}")
    == :station(:register("A", rated, false, pressure))
  expect parse("READING a {pressure}") == :station(:reading("A", pressure))
  expect parse("LIMIT {limit}") == :staff(:change(:set_limit(limit)))
}

test "a pressure that is malformed or out of range is refused" {
  word = each("-1", "1000.01", "1.234", "NaN", "1,5", "99999999999999999999999")
  expect parse("REGISTER A 200 clean {word}") fails :bad_pressure
  expect parse("REGISTER A {word} clean 0") fails :bad_pressure
}

test "a serial that is too long or has an odd character is refused" {
  word = each("A".repeat(33), "Å1", "A\u{1b}")
  expect parse("REGISTER {word} 200 clean 0") fails :bad_serial
}

expect parse("REGISTER A 200 maybe 0") fails :bad_arguments
expect parse("") fails :unknown_command
expect parse([0xff]) fails :unknown_command

test "a limit that is malformed or out of range is refused" {
  expect parse("LIMIT {each("0", "-5", "1001", "2.5", "99999999999999999999999")}") fails :bad_limit
}
