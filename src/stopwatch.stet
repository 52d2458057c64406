// Turns the times of an export's live rows into the time since the first. They're read exactly and
// not as floats, so that the answer doesn't depend on where they start.
import ./log { Millis }

const second_ns = 1_000_000_000
const day_ns = 24 * 3600 * second_ns
const signs = ascii_set("+-")

// This range only keeps the arithmetic safe.
const max_ns: i128 = 10_000_000_000_000_000_000_000_000_000_000_000_000
pub type Nanos = i128 where -max_ns <= it <= max_ns
type Elapsed = Int where 0 <= it <= log.max_seconds * second_ns

pub type TimeUnit = s | ms | clock

pub table Problem | message: Str {
  not_a_number    | "must be a number"
  not_a_clock     | "must be a time on the 24-hour clock, such as 9:05:07"
  goes_back       | "is earlier than in the last live row"
  too_late        | "must be within 1000000000 s of the first live row"
}

pub type Stopwatch { unit: TimeUnit, last: Nanos? = none, elapsed: Elapsed = 0 }

pub fn Stopwatch.new(unit: TimeUnit) -> Stopwatch { Stopwatch { unit } }

// Takes the time of the next live row.
pub fn Stopwatch.read(edit self, cell: Str) -> Millis {
  time = match @unit {
    :s => shifted(cell, 9) else fail Problem.not_a_number
    :ms => shifted(cell, 6) else fail Problem.not_a_number
    :clock => {
      of_day = time_of_day(cell) else fail Problem.not_a_clock
      if @last is some(last) { last + clock_step(last, of_day) } else { of_day }
    }
  }

  @run_until(time)
  log.millis(F64(@elapsed) / F64(second_ns))
}

fn Stopwatch.run_until(edit self, time: Nanos) {
  spec step = if old @last is some(last) { time - last } else { 0 }

  // The time starts at 0, and goes on by the difference between two rows, wherever they start.
  claim if succeeds {
    @elapsed == old @elapsed + step and @last == time and @unit == old @unit
  }

  // A row is refused only if it's earlier than the last, or over a billion seconds from the first.
  claim fails == (step < 0 or old @elapsed + step > 1_000_000_000_000_000_000)

  if @last is some(last) {
    passed = time - last
    if passed < 0 { fail Problem.goes_back }
    @elapsed = Elapsed.of(@elapsed + passed) else fail Problem.too_late
  }

  @last = time
}

// How far it is from the last time to the nearest one at which the clock shows this.
fn clock_step(last: Nanos, of_day: Nanos) -> i128 {
  // It's within 12 hours, and the later on a tie.
  claim (last + result - of_day) % (86_400 * 1_000_000_000) == 0
  claim -43_200 * 1_000_000_000 < result <= 43_200 * 1_000_000_000

  ahead = (of_day - last).floor_mod(day_ns)
  if ahead <= day_ns / 2 { ahead } else { ahead - day_ns }
}

fn time_of_day(cell: Str) -> Nanos? {
  (whole, fraction) = cell.cut('.')
  if fraction is some(digits)
      and (digits.is_empty() or not digits.bytes.all(byte => byte.is_digit())) {
    return none
  }

  [hours, minutes, seconds] = whole.split(':').list() else return none
  if hours.size > 2 or minutes.size != 2 or seconds.size != 2 { return none }
  (hour, minute, second) =
    (try hours.parse_digits(10), try minutes.parse_digits(10), try seconds.parse_digits(10))
  if hour > 23 or minute > 59 or second > 59 { return none }
  (hour * 60 + minute) * 60 * second_ns + try shifted(cell[whole.size - 2..], 9)
}

// The number with its point moved this many places to the right, and what follows it dropped.
fn shifted(number: Str, places: Int) -> Nanos? {
  if number.to_float() is none { return none }
  spelling = number.trim_chars(signs).lower_ascii()
  (mantissa, exponent) = spelling.cut('e')
  var wanted = mantissa.cut('.').0.size + places + try i32.of(try (exponent else "0").to_int())
  var total: Nanos = 0
  for byte in mantissa.bytes {
    if wanted <= 0 { break }
    digit = byte.to_digit(10) else continue
    total = try Nanos.of(total * 10 + digit)
    wanted -= 1
  }

  while wanted > 0 and total != 0 {
    total = try Nanos.of(total * 10)
    wanted -= 1
  }

  if number.starts_with("-") { -total } else { total }
}
