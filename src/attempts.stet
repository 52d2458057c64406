// Cuts one stretch of flight into circuits, each of which leads to at most one landing attempt.
// Every Size here is an index into the stretch's points.
import ./airfield { Airfield }
import ./geo
import ./log { HeightChange }
import ./timeline { Point }

// A hop that stays below this height is a bounce, or a skip during the takeoff.
const airborne_feet: HeightChange = 50

// Being on final is only an approach after this much descent, which a takeoff or a climb lacks.
const descent_feet: HeightChange = 50

// A smaller climb on final is a correction of the glide path.
const climb_away_feet: HeightChange = 200

// An approach is also given up after this long with no runway ahead and no further descent.
const given_up_ms = 20_000

// Slowing to taxi speed is a full stop, since a pilot needn't halt before leaving the runway.
const taxi_knots = 15

// A hop after the wheels have been down for this long isn't a bounce of the arrival.
const wheels_settled_ms = 3000

// Just after a reposition, simulators report stale wheel contact or drop the aircraft on its
// wheels.
const settling_ms = 2000

pub table Outcome | title: Str {
  full_stop       | "full stop"
  touch_and_go    | "touch-and-go"
  climb_away      | "climb away"
  unfinished      | "unfinished"
}

pub type Origin = takeoff | climb_away | mid_air

pub data Departure {
  origin: Origin,
  start: Size,  // the lift-off, the bottom of a climb away, or the first point that can be trusted
  aloft: Size,  // from here on, any wheel contact is a new landing
}

pub data Attempt {
  outcome: Outcome,
  approach: Size,  // the start of the descent on final, or the arrival if there was none
  arrival: Size,   // the first wheel contact, or else the lowest point
  end: Size,       // the point that decided the outcome, or the stretch's last
  bounces: Int = 0,
  next: Departure?,
}

pub data Circuit { departure: Departure, attempt: Attempt? }

pub fn circuits(field: Airfield, points: [Point]) -> List<Circuit> {
  var found = List<Circuit>(), next = first_departure(points)
  while next is some(departure) {
    attempt = next_attempt(field, points, departure.aloft)
    found.push(Circuit { departure, attempt })
    next = (attempt else break).next
  }

  found
}

// Airspeed alone would miss a stop in a strong headwind.
fn is_slow(point: Point) -> Bool {
  point.sample.speed <= taxi_knots or point.velocity.length() <= F64(taxi_knots) * geo.knot
}

fn first_departure(points: [Point]) -> Departure? {
  for at, point in points {
    if point.clock < settling_ms { continue }
    if point.sample.is_on_ground { return takeoff_after(points, at) }
    if not is_slow(point) { return Departure { origin: :mid_air, start: at, aloft: at } }
  }

  none
}

// The climb is measured from the last wheel contact, since a runway may slope.
fn takeoff_after(points: [Point], contact: Size) -> Departure? {
  var last_contact = contact
  for at in contact + 1..points.size {
    if points[at].sample.is_on_ground {
      last_contact = at
    } else if climb(points[last_contact], points[at]) >= airborne_feet {
      return Departure { origin: :takeoff, start: last_contact, aloft: at }
    }
  }

  none
}

fn climb(from: Point, to: Point) -> HeightChange { to.sample.height - from.sample.height }

fn next_attempt(field: Airfield, points: [Point], aloft: Size) -> Attempt? {
  var highest = aloft
  for at in aloft + 1..points.size {
    point = points[at]
    if point.sample.is_on_ground { return landing(points, at, at) }
    if climb(points[highest], point) > 0 { highest = at }
    is_descending = point.sink_fpm > 0 and climb(point, points[highest]) >= descent_feet
    if is_descending and field.is_on_final(point) { return follow_approach(field, points, at) }
  }

  none
}

fn follow_approach(field: Airfield, points: [Point], approach: Size) -> Attempt {
  var lowest = approach, last_trying = approach
  for at in approach + 1..points.size {
    point = points[at]
    if point.sample.is_on_ground { return landing(points, approach, at) }
    if climb(points[lowest], point) < 0 { lowest = at }
    if lowest == at or field.is_lined_up(point) { last_trying = at }
    is_given_up = point.clock - points[last_trying].clock >= given_up_ms
    if is_given_up or climb(points[lowest], point) >= climb_away_feet {
      next = Departure { origin: :climb_away, start: lowest, aloft: at }
      return Attempt { outcome: :climb_away, approach, arrival: lowest, end: at, next }
    }
  }

  Attempt { outcome: :unfinished, approach, arrival: lowest, end: points.size - 1, next: none }
}

// A landing lasts until the next takeoff, so it takes in all of its bounces.
fn landing(points: [Point], approach: Size, touchdown: Size) -> Attempt {
  next = takeoff_after(points, touchdown)
  last = next?.aloft else (points.size - 1)
  var outcome: Outcome = if next is none { :unfinished } else { :touch_and_go }, end = last
  for at in touchdown..last + 1 {
    if points[at].sample.is_on_ground and is_slow(points[at]) {
      (outcome, end) = (:full_stop, at)
      break
    }
  }

  Attempt {
    outcome,
    approach,
    arrival: touchdown,
    end,
    bounces: bounces(points[touchdown..=end]),
    next,
  }
}

// `roll` begins with the first wheel contact.
fn bounces(roll: [Point]) -> Int {
  var count = 0, down_since = roll[0].clock
  for at in 1..roll.size {
    if not roll[at].sample.is_on_ground { continue }
    if not roll[at - 1].sample.is_on_ground {
      count += 1
      down_since = roll[at].clock
    }

    if roll[at].clock - down_since >= wheels_settled_ms { break }
  }

  count
}
