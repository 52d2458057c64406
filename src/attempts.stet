// Cuts one stretch of flight into circuits, each of which leads to at most one landing attempt.
// Every Size here is an index into the stretch's points.
import ./airfield { Airfield }
import ./geo
import ./log { HeightChange }
import ./timeline { Point }

// A hop that stays below this height is a bounce, or a skip during the takeoff.
const airborne_feet: HeightChange = 50

// Being on final is only an approach after this much descent, which a takeoff or a climb lacks.
const descent_feet: HeightChange = 50

// A smaller climb on final is a correction of the glide path.
const climb_away_feet: HeightChange = 200

// An approach is also given up after this long with no runway ahead and no further descent.
const given_up_ms = 20_000

// Slowing to taxi speed is a full stop, since a pilot needn't halt before leaving the runway.
const taxi_knots = 15

// A hop after the wheels have been down for this long isn't a bounce of the arrival.
const wheels_settled_ms = 3000

// Just after a reposition, simulators report stale wheel contact or drop the aircraft on its
// wheels.
const settling_ms = 2000

pub table Outcome | title: Str {
  full_stop       | "full stop"
  touch_and_go    | "touch-and-go"
  climb_away      | "climb away"
  unfinished      | "unfinished"
}

pub type Origin = takeoff | climb_away | mid_air

pub data Departure {
  origin: Origin,
  start: Size,  // the lift-off, the bottom of a climb away, or the first point that can be trusted
  aloft: Size,  // from here on, any wheel contact is a new landing
}

pub data Attempt {
  outcome: Outcome,
  approach: Size,  // the start of the descent on final, or the arrival if there was none
  arrival: Size,   // the first wheel contact, or else the lowest point
  end: Size,       // the point that decided the outcome, or the stretch's last
  bounces: Int = 0,
  next: Departure?,
}

pub data Circuit { departure: Departure, attempt: Attempt? }

pub fn circuits(field: Airfield, points: [Point]) -> List<Circuit> {
  claim every circuit in result {
    is_in_order(points, circuit) and is_true_account(points, circuit)
  }

  // No flying is skipped: each circuit begins where the one before it left off, to the very end.
  claim result.first()?.departure == first_departure(points)
  claim every i in 0..result.size { result[i].attempt?.next == result.get(i + 1)?.departure }

  // Bounces never make two landings: a takeoff to 50 ft lies between a landing and any later
  // attempt.
  claim every i in 0..result.size {
    every j in i + 1..result.size { are_apart(points, result[i], result[j]) }
  }

  var found = List<Circuit>(), next = first_departure(points)
  while next is some(departure) {
    invariant every circuit in found {
      is_in_order(points, circuit) and is_true_account(points, circuit)
    }

    invariant if next is some(coming) { coming.start <= coming.aloft < points.size }
    invariant (if found.is_empty() { next } else { found[0].departure }) == first_departure(points)
    invariant every i in 0..found.size {
      found[i].attempt?.next == if i + 1 < found.size { found[i + 1].departure } else { next }
    }

    invariant every circuit in found {
      next is none or (next is some(coming) and is_over_by(circuit, coming.aloft))
    }

    invariant every i in 0..found.size {
      every j in i + 1..found.size { are_apart(points, found[i], found[j]) }
    }

    attempt = next_attempt(field, points, departure.aloft)
    found.push(Circuit { departure, attempt })
    next = (attempt else break).next
  }

  found
}

// Airspeed alone would miss a stop in a strong headwind.
fn is_slow(point: Point) -> Bool {
  point.sample.speed <= taxi_knots or point.velocity.length() <= F64(taxi_knots) * geo.knot
}

fn first_departure(points: [Point]) -> Departure? {
  claim if result is some(departure) { departure.start <= departure.aloft < points.size }

  for at, point in points {
    if point.clock < settling_ms { continue }
    if point.sample.is_on_ground { return takeoff_after(points, at) }
    if not is_slow(point) { return Departure { origin: :mid_air, start: at, aloft: at } }
  }

  none
}

// The climb is measured from the last wheel contact, since a runway may slope.
fn takeoff_after(points: [Point], contact: Size) -> Departure? {
  require contact < points.size and points[contact].sample.is_on_ground
  claim if result is some(takeoff) {
    takeoff.origin is :takeoff
      and contact <= takeoff.start
      and is_takeoff(points, takeoff.start, takeoff.aloft)
  }

  claim has_no_takeoff(points, contact, result?.aloft else points.size)

  var last_contact = contact
  for at in contact + 1..points.size {
    if points[at].sample.is_on_ground {
      last_contact = at
    } else if climb(points[last_contact], points[at]) >= airborne_feet {
      return Departure { origin: :takeoff, start: last_contact, aloft: at }
    }
  }

  none
}

fn climb(from: Point, to: Point) -> HeightChange { to.sample.height - from.sample.height }

fn next_attempt(field: Airfield, points: [Point], aloft: Size) -> Attempt? {
  require aloft < points.size
  claim match result {
    none => is_airborne(points, aloft + 1, points.size)
    some(attempt) => was_flown(points, aloft, attempt)
  }

  var highest = aloft
  for at in aloft + 1..points.size {
    point = points[at]
    if point.sample.is_on_ground { return landing(points, at, at) }
    if climb(points[highest], point) > 0 { highest = at }
    is_descending = point.sink_fpm > 0 and climb(point, points[highest]) >= descent_feet
    if is_descending and field.is_on_final(point) { return follow_approach(field, points, at) }
  }

  none
}

fn follow_approach(field: Airfield, points: [Point], approach: Size) -> Attempt {
  require 0 < approach < points.size and not points[approach].sample.is_on_ground
  claim was_flown(points, approach - 1, result)

  var lowest = approach, last_trying = approach
  for at in approach + 1..points.size {
    point = points[at]
    if point.sample.is_on_ground { return landing(points, approach, at) }
    if climb(points[lowest], point) < 0 { lowest = at }
    if lowest == at or field.is_lined_up(point) { last_trying = at }
    is_given_up = point.clock - points[last_trying].clock >= given_up_ms
    if is_given_up or climb(points[lowest], point) >= climb_away_feet {
      next = Departure { origin: :climb_away, start: lowest, aloft: at }
      return Attempt { outcome: :climb_away, approach, arrival: lowest, end: at, next }
    }
  }

  Attempt { outcome: :unfinished, approach, arrival: lowest, end: points.size - 1, next: none }
}

// A landing lasts until the next takeoff, so it takes in all of its bounces.
fn landing(points: [Point], approach: Size, touchdown: Size) -> Attempt {
  require touchdown < points.size and points[touchdown].sample.is_on_ground
  claim result.approach == approach
    and result.arrival == touchdown
    and is_true_landing(points, result)

  next = takeoff_after(points, touchdown)
  last = next?.aloft else (points.size - 1)
  var outcome: Outcome = if next is none { :unfinished } else { :touch_and_go }, end = last
  for at in touchdown..last + 1 {
    if points[at].sample.is_on_ground and is_slow(points[at]) {
      (outcome, end) = (:full_stop, at)
      break
    }
  }

  Attempt {
    outcome,
    approach,
    arrival: touchdown,
    end,
    bounces: bounces(points[touchdown..=end]),
    next,
  }
}

// `roll` begins with the first wheel contact.
fn bounces(roll: [Point]) -> Int {
  var count = 0, down_since = roll[0].clock
  for at in 1..roll.size {
    if not roll[at].sample.is_on_ground { continue }
    if not roll[at - 1].sample.is_on_ground {
      count += 1
      down_since = roll[at].clock
    }

    if roll[at].clock - down_since >= wheels_settled_ms { break }
  }

  count
}

// The terms of the claims. They repeat the 50 ft, so that a slip in its constant is caught.

// The range excludes `to`.
spec fn is_airborne(points: [Point], from: Int, to: Int) -> Bool {
  0 <= from and to <= points.size and every at in from..to { not points[at].sample.is_on_ground }
}

spec fn is_takeoff(points: [Point], lift_off: Int, aloft: Int) -> Bool {
  0 <= lift_off < aloft < points.size
    and points[lift_off].sample.is_on_ground
    and is_airborne(points, lift_off + 1, aloft + 1)
    and points[aloft].sample.height - points[lift_off].sample.height >= 50
}

spec fn has_no_takeoff(points: [Point], from: Int, to: Int) -> Bool {
  every lift_off in from..to {
    every aloft in lift_off + 1..to { not is_takeoff(points, lift_off, aloft) }
  }
}

spec fn is_stopped(point: Point) -> Bool { point.sample.is_on_ground and is_slow(point) }

// The landing lasts until the very next takeoff. It's a full stop if the aircraft stopped by then,
// and otherwise a touch-and-go if there is such a takeoff.
spec fn is_true_landing(points: [Point], attempt: Attempt) -> Bool {
  until = attempt.next?.aloft else points.size
  0 <= attempt.arrival < until <= points.size
    and has_no_takeoff(points, attempt.arrival, until)
    and (if attempt.next is some(takeoff) {
      takeoff.origin is :takeoff
        and attempt.arrival <= takeoff.start
        and is_takeoff(points, takeoff.start, takeoff.aloft)
    })
    and if attempt.outcome is :full_stop {
      attempt.arrival <= attempt.end < until and is_stopped(points[attempt.end])
    } else {
      attempt.outcome == (if attempt.next is none { :unfinished } else { :touch_and_go })
        and every at in attempt.arrival..until { not is_stopped(points[at]) }
    }
}

// The first wheel contact after `aloft` is a landing, and an attempt with none is no landing.
spec fn was_flown(points: [Point], aloft: Int, attempt: Attempt) -> Bool {
  if not (0 <= aloft < attempt.approach <= attempt.arrival < points.size) { return false }
  if points[attempt.arrival].sample.is_on_ground {
    return is_airborne(points, aloft + 1, attempt.arrival) and is_true_landing(points, attempt)
  }

  match attempt.next {
    none => attempt.outcome is :unfinished and is_airborne(points, aloft + 1, points.size)
    some(next) => attempt.outcome is :climb_away
      and next.origin is :climb_away
      and attempt.arrival == next.start <= next.aloft < points.size
      and is_airborne(points, aloft + 1, next.aloft + 1)
  }
}

pub spec fn is_in_order(points: [Point], circuit: Circuit) -> Bool {
  circuit.departure.start <= circuit.departure.aloft < points.size
    and if circuit.attempt is some(attempt) {
      circuit.departure.aloft < attempt.approach <= attempt.arrival < points.size
    }
}

spec fn is_true_account(points: [Point], circuit: Circuit) -> Bool {
  match circuit.attempt {
    none => is_airborne(points, circuit.departure.aloft + 1, points.size)
    some(attempt) => was_flown(points, circuit.departure.aloft, attempt)
  }
}

spec fn is_over_by(circuit: Circuit, at: Int) -> Bool {
  circuit.attempt is some(attempt) and attempt.next is some(next) and next.aloft <= at
}

spec fn are_apart(points: [Point], earlier: Circuit, later: Circuit) -> Bool {
  some(first) = earlier.attempt else return false
  some(second) = later.attempt else return true
  some(next) = first.next else return false
  first.arrival <= next.aloft < second.arrival < points.size
    and if points[first.arrival].sample.is_on_ground {
      first.arrival <= next.start and is_takeoff(points, next.start, next.aloft)
    }
}
