fn times(unit: TimeUnit, cells: [Str]) -> List<Millis> {
  var watch = Stopwatch.new(unit)
  cells.map(cell => watch.read(cell))
}

test "times count from the first, in either unit" {
  expect times(:s, ["5321.4", "5321.4", "5322.65"]) == [0, 0, 1250]
  expect times(:ms, ["1799499997250", "1799499998250.5"]) == [0, 1001]
  expect times(:s, ["-1.5", "-.25", "+0", "2."]) == [0, 1250, 1500, 3500]
}

test "a time may have an exponent, and any number of places" {
  expect times(:s, ["1.7995E9", "17995000001e-1", "1799500000.7999999999999999"]) == [0, 100, 800]
  expect times(:s, ["0e999999999", "1e-999999999", "00000000000000000000000000000000000000001"])
    == [0, 0, 1000]
}

test "only the time since the first row is rounded" {
  expect times(:s, ["0.0004", "1.0008", "2.001"]) == [0, 1000, 2001]
}

type Micros = Decimal(6)
type Step = Int where 0 <= it <= 10_000_000
type Start = Int where -9_000_000_000_000_000_000 <= it <= 9_000_000_000_000_000_000
type MillisWithMicros = Decimal(3)

test "a step is what the program's own log would make of it, from any start" (
  start: Start,
  step: Step,
) {
  micros = each(step, step - step % 1000 + 500)
  own = log.millis(Micros.units(micros).text().to_float() else panic("it's a number"))
  expect times(:s, [Micros.units(start).text(), Micros.units(start + micros).text()]) == [0, own]
  expect times(:ms, [
    MillisWithMicros.units(start).text(),
    MillisWithMicros.units(start + micros).text(),
  ]) == [0, own]
}

test "a time that's no number, earlier than the last or out of range is refused" {
  expect times(each(:s, :ms), [
    each("", "x", "NaN", "inf", "1,5", "9:05:07", "1e300"),
  ]) fails :not_a_number
  expect times(:s, ["0", "2", each("1", "1.9999999", "-3")]) fails :goes_back
  expect times(:s, ["7", "1000000007"]) == [0, 1_000_000_000_000]
  expect times(:s, ["7", each("1000000007.001", "1e28")]) fails :too_late
}

test "a clock time may have one digit of hours, and any number of places" {
  expect times(:clock, ["9:05:07", "09:05:07.25", "9:05:08.000600000000000000001", "10:00:00"])
    == [0, 250, 1001, 3_293_000]
}

test "a clock time is on the day that's nearest the last row, and the later on a tie" {
  expect times(:clock, ["23:59:59.5", "0:00:00", "12:00:00", "0:00:00", "0:00:01"])
    == [0, 500, 43_200_500, 86_400_500, 86_401_500]
  expect times(:clock, ["0:00:01", each("0:00:00", "23:59:59", "12:00:01.001")]) fails :goes_back
  expect times(:clock, ["13:00:00", "1:00:00.001"]) fails :goes_back
}

test "anything else is no clock time" {
  cell = each(
    "",
    "7",
    "9:05",
    "1:9:05:07",
    ":05:07",
    "009:05:07",
    "9:5:07",
    "9:05:7",
    "9:05:007",
    "24:00:00",
    "9:60:00",
    "9:05:60",
    "-9:05:07",
    "+9:05:07",
    "9:05:+7",
    "9:05:07.",
    "9:05:07.2e1",
    "9:05:07.2.5",
    "9:05:07,25",
    "9:05:07 PM",
    "9: 5:07",
  )
  expect times(:clock, [cell]) fails :not_a_clock
}
