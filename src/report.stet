// Words the debrief.
import printf
import ./airfield { Airfield, Runway }
import ./attempts { Outcome }
import ./damage { Damage }
import ./flights { Flight }
import ./geo
import ./grading { Finding }
import ./legs
import ./limits { Limits }
import ./point { Point }
import ./timeline { Timeline }
import ./trail { Cut }
import ./totals { Flown }

pub fn debrief(field: Airfield, school: Limits, lesson: Timeline, damage: Damage) -> Text {
  // Names come from a file, and mustn't reach the terminal as escapes.
  paragraphs(field, school, lesson, damage)
    .map(lines => lines.map(line => "{printf.replace_control_chars(line)}\n").join(""))
    .join("\n")
}

// The lines of the summary, and then those of each flight.
fn paragraphs(
  field: Airfield,
  school: Limits,
  lesson: Timeline,
  damage: Damage,
) -> List<List<Text>> {
  spec flown = lesson.stretches().flat_map(stretch => flights.flown_in(field, stretch))
  spec listed = flights.flights(field, lesson.stretches())

  // Every attempt of every stretch has one paragraph, which gives its number and its outcome.
  claim result.size == 1 + flown.size and every i in 0..flown.size {
    is_headed(
      result[i + 1],
      flown[..=i].count(each => each.attempt is not none),
      flown[i].attempt?.0,
    )
  }

  // It ends with the limits that this attempt left.
  claim every i in 0..listed.size {
    if listed[i].arrival is some(arrival) {
      ends_with(result[i + 1], limit_lines(listed[i], grading.findings(school, listed[i], arrival)))
    }
  }

  claim result[0] == summary(field, lesson, damage, listed)

  all = flights.flights(field, lesson.stretches())
  var found: List<List<Text>> = [summary(field, lesson, damage, all)], number = 0
  for done, flight in all {
    invariant found.size == 1 + done
      and number == flown[..done].count(each => each.attempt is not none)

    if flight.arrival is some(arrival) {
      number += 1
      findings = grading.findings(school, flight, arrival)
      found.push(attempt_lines(number, flight, arrival) + limit_lines(flight, findings))
    } else {
      found.push(unattempted_lines(flight))
    }
  }

  found
}

fn summary(field: Airfield, lesson: Timeline, damage: Damage, all: [Flight]) -> List<Text> {
  // The counts are of the flights that are listed.
  claim result.size >= 4
    and result[1].starts_with(
      decimal_with_commas(all.count(flight => flight.arrival is not none)) + " attempt"
    )
    and result[2].starts_with(
      decimal_with_commas(all.count(flight => flight.is_complete_circuit())) + " complete"
    )
    and result[3] == "Flew {amount(totals.total_flown(lesson.stretches()))}"

  // If any row was left out, the last line says how many, and where the first was.
  claim if damage.first_line is some(line) {
    result.last()
      == if damage.count == 1 {
        "Left out 1 damaged row, at line {line}"
      } else {
        "Left out " + decimal_with_commas(damage.count) + " damaged rows, the first at line {line}"
      }
  }

  outcomes = all.filter_map(flight => flight.arrival?.outcome)
  counts = Outcome.all.filter_map(outcome => {
    count = outcomes.count(each => each == outcome)
    if count > 0 { "{count.with_commas()} {outcome.title}" } else { none }
  })

  breakdown = if counts.is_empty() { "" } else { ": {counts.join(", ")}" }
  circuits = all.count(flight => flight.is_complete_circuit())
  var lines: List<Text> = [
    "Debrief at {field.name}",
    "{outcomes.size.with_noun("attempt", "attempts")}{breakdown}",
    "{circuits.with_noun("complete circuit", "complete circuits")}",
    "Flew {amount(totals.total_flown(lesson.stretches()))}",
  ]

  lines.append(lesson.stretches().filter_map(stretch => low_airspeed_line(stretch.points)))

  // A lost resume or replay_end would otherwise hide part of the lesson without a word.
  for from, to in lesson.lost.ends.spans {
    lines.push(
      "A resume or a replay_end may be missing, and nothing from {clock(from)} to {clock(to)} counts"
    )
  }

  if lesson.ends_in_a_replay() or lesson.ends_in_a_pause() {
    state = if lesson.ends_in_a_replay() { "a replay" } else { "a pause" }
    lines.push("The log ends in {state}, so nothing after {clock(lesson.holds.live_until)} counts")
  }

  if damage.first_line is some(line) {
    which = if damage.count == 1 { "at" } else { "the first at" }
    lines.push("Left out {damage.count.with_noun("damaged row")}, {which} line {line}")
  }

  lines
}

fn low_airspeed_line(points: [Point]) -> Text? {
  (first, last) = try attempts.low_airspeed(points)
  "The airspeed was too low for flight from {clock(points[first].time)} to {clock(points[last].time)}, "
    + "so an attempt may be missing"
}

fn attempt_lines(number: Int, flight: Flight, arrival: flights.Arrival) -> List<Text> {
  claim is_headed(result, number, arrival.outcome)

  point = flight.last_point()
  var lines: List<Text> = [
    "Attempt {number} at {clock(point.time)}, runway {flight.runway.name}: {arrival.outcome.title}",
  ]
  lines.append(route_lines(flight))
  if flight.has_landed() {
    label = if flight.runway.is_touched(point) { "Touchdown" } else { "Touchdown off the runway" }
    bounces = if arrival.bounces == 0 {
      ""
    } else {
      ", {arrival.bounces.with_noun("bounce", "bounces")}"
    }

    lines.push(
      "  {label}: {place(flight.runway, point)}, {point.sample.speed} kt, "
        + "sinking {flight.touchdown_sink_fpm()} fpm{bounces}"
    )
  } else {
    lines.push("  Lowest point: {height(point)}, {place(flight.runway, point)}")
  }

  if arrival.outcome is :unfinished { lines.push(cut_line(flight)) }
  lines
}

fn limit_lines(flight: Flight, findings: [Finding]) -> List<Text> {
  // Every finding has its line, and an attempt is only cleared if it has none.
  claim result.first()
    == if findings.is_empty() { "  Left none of the limits" } else { "  Outside the limits:" }
  claim every finding in findings { result.has(finding_line(flight, finding)) }
  claim result.size == 1 + findings.size + findings.count(finding => finding.breach.ms > 0)

  if findings.is_empty() { return ["  Left none of the limits"] }
  var lines: List<Text> = ["  Outside the limits:"]
  for finding in findings {
    lines.push(finding_line(flight, finding))
    if finding.breach.ms > 0 {
      at = finding.breach.first.at
      point = flight.path[at]
      lines.push(
        "      began at {height(point)} ({flight.leg_at(at).title}), {place(flight.runway, point)}"
      )
    }
  }

  lines
}

fn finding_line(flight: Flight, finding: Finding) -> Text {
  (breach, unit) = (finding.breach, finding.measure.unit)
  duration = if breach.ms > 0 { " for {breach.ms.ceil_div(1000)} s" } else { "" }
  "    {clock(flight.path[breach.first.at].time)} {finding.measure.title} {breach.worst}{unit}, "
    + "{breach.direction.name} the limit of {breach.limit}{unit}{duration}"
}

fn unattempted_lines(flight: Flight) -> List<Text> {
  claim is_headed(result, 0, none)

  var lines: List<Text> = ["Flight from {clock(flight.path[0].time)}, with no approach"]
  lines.append(route_lines(flight))
  lines.push(cut_line(flight))
  lines
}

fn route_lines(flight: Flight) -> List<Text> {
  kind = if flight.is_complete_circuit() { "Complete circuit" } else { "Partial circuit" }
  side = legs.side_flown(flight.runway, flight.path, flight.runs)
  usual = flight.runway.circuit_side
  hand = match side {
    none => ""
    some(flown) if flown == usual => ", {flown.name}-hand"
    some(flown) => ", {flown.name}-hand instead of {usual.name}-hand"
  }

  runs = flight.runs.map(run => "{run.leg.title} {clock(flight.path[run.first].time)}")
  ["  {kind}{hand}: {amount(totals.flown(flight.path))}", "  Legs: {runs.join(", ")}"]
}

fn cut_line(flight: Flight) -> Text {
  "  Cut off at {clock(flight.cut_time)} by {cause(flight.cut)}"
}

table cause(cut: Cut) -> Str {
  :reposition => "a reposition"
  :jump       => "a jump in position, taken as a reposition"
  :gap        => "a gap in the log"
  :end_of_log => "the end of the log"
}

fn place(runway: Runway, point: Point) -> Text {
  spot = runway.locate(point)
  (ahead, left) = (geo.whole(spot.ahead), geo.whole(spot.left))
  along = "{ahead.abs()} m {if ahead < 0 { "before" } else { "past" }} the threshold"
  if left == 0 { return "{along}, on the centerline" }
  "{along}, {left.abs()} m {if left > 0 { "left" } else { "right" }}"
}

fn height(point: Point) -> Text { "{point.feet()} ft" }

fn amount(flown: Flown) -> Text {
  miles = F64(flown.mm) / 1000 / geo.meters_per_nautical_mile
  "{miles.to_fixed(1)} nm in {clock(flown.ms)}"
}

fn clock(ms: Int) -> Text {
  (minutes, seconds) = (ms / 60_000, (ms / 1000 % 60).zero_pad(2))
  if minutes < 60 { return "{minutes}:{seconds}" }
  "{minutes / 60}:{(minutes % 60).zero_pad(2)}:{seconds}"
}

// The terms of the claims.

// Whether the lines begin as those of this attempt, or of a flight that has none.
spec fn is_headed(lines: [Text], number: Int, outcome: Outcome?) -> Bool {
  heading = lines.first() else return false
  match outcome {
    none => heading.starts_with("Flight from ")
    some(flown) =>
      heading.starts_with("Attempt {number} at ") and heading.ends_with(": {flown.title}")
  }
}

spec fn ends_with(lines: [Text], end: [Text]) -> Bool {
  end.size <= lines.size and lines[lines.size - end.size..] == end
}
