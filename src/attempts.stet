// Cuts one stretch of flight into circuits, each of which leads to at most one landing attempt.
// Every Size here is an index into the stretch's points.
import ./airfield { Airfield, Runway }
import ./geo
import ./log { HeightChange }
import ./point { Point, taxi_knots }

// A hop that stays below this height is a bounce, or a skip during the takeoff.
const airborne_feet: HeightChange = 50

// Being on final is only an approach after this much descent, which a takeoff or a climb lacks.
const descent_feet: HeightChange = 50

// High in a circuit it takes this much, since a low downwind may sag in line with another runway.
const high_descent_feet: HeightChange = 100

// A smaller climb on final is a correction of the glide path.
const climb_away_feet: HeightChange = 200

// An approach is also given up after this long with no runway ahead and no further descent.
const given_up_ms = 20_000

// A hop after the wheels have been down for this long isn't a bounce of the arrival.
const wheels_settled_ms = 3000

// Just after a reposition, simulators report stale wheel contact or drop the aircraft on its
// wheels.
const settling_ms = 2000

// This much movement with no airspeed may have been an approach, and not just slewing.
const possible_flight_ms = 10_000

pub table Outcome | title: Str {
  full_stop       | "full stop"
  touch_and_go    | "touch-and-go"
  climb_away      | "climb away"
  unfinished      | "unfinished"
}

pub type Origin = takeoff | climb_away | mid_air

pub data Departure {
  origin: Origin,
  start: Size,  // the lift-off, the bottom of a climb away, or the first point that can be trusted
  aloft: Size,  // from here on, any wheel contact is a new landing
}

pub data Attempt {
  outcome: Outcome,
  approach: Size,  // the start of the descent on final, or the arrival if there was none
  arrival: Size,   // the first wheel contact, or else the lowest point
  end: Size,       // the point that decided the outcome, or the stretch's last
  bounces: Int = 0,
  next: Departure?,
}

pub data Circuit { departure: Departure, attempt: Attempt? }

pub fn circuits(field: Airfield, points: [Point]) -> List<Circuit> {
  claim every circuit in result {
    is_in_order(points, circuit) and is_true_account(points, circuit)
  }

  // No approach is missed or made up, and each ends as soon as the aircraft climbs away.
  claim every circuit in result {
    is_first_approach(field, points, circuit.departure, circuit.attempt)
  }

  // No flying is skipped: each circuit begins where the one before it left off, to the very end.
  claim result.first()?.departure == first_departure(points)
  claim every i in 0..result.size { result[i].attempt?.next == result.get(i + 1)?.departure }

  // Bounces never make two landings: a takeoff to 50 ft lies between a landing and any later
  // attempt.
  claim every i in 0..result.size {
    every j in i + 1..result.size { are_apart(points, result[i], result[j]) }
  }

  var found = List<Circuit>(), next = first_departure(points)
  while next is some(departure) {
    invariant every circuit in found {
      is_in_order(points, circuit) and is_true_account(points, circuit)
    }

    invariant if next is some(coming) { coming.start <= coming.aloft < points.size }
    invariant (if found.is_empty() { next } else { found[0].departure }) == first_departure(points)
    invariant every i in 0..found.size {
      found[i].attempt?.next == if i + 1 < found.size { found[i + 1].departure } else { next }
    }

    invariant every circuit in found {
      next is none or (next is some(coming) and is_over_by(circuit, coming.aloft))
    }

    invariant every i in 0..found.size {
      every j in i + 1..found.size { are_apart(points, found[i], found[j]) }
    }

    attempt = next_attempt(field, points, departure)
    found.push(Circuit { departure, attempt })
    next = (attempt else break).next
  }

  found
}

// An aircraft that's being slewed moves over the ground, but has no airspeed.
fn has_flying_speed(point: Point) -> Bool {
  point.sample.speed > taxi_knots and not point.is_slow()
}

// The first point, once the simulator has settled, at which the aircraft is flying or on its
// wheels.
fn first_trusted(points: [Point]) -> Size? {
  points.find_where(
    point => point.clock >= settling_ms and (point.sample.is_on_ground or has_flying_speed(point))
  )
}

// The first and the last point of any movement that was passed over for its low airspeed, if it
// lasted long enough to hide an attempt.
pub fn low_airspeed(points: [Point]) -> (Size, Size)? {
  claim every first: Size {
    every last: Size {
      (result == (first, last)) == may_hide_an_attempt(points, first, last)
    }
  }

  skipped = points[..first_trusted(points) else points.size]
  first = try skipped.find_where(point => point.clock >= settling_ms and not point.is_slow())
  last = try skipped.find_last_where(point => point.clock >= settling_ms and not point.is_slow())
  if points[last].clock - points[first].clock >= possible_flight_ms { (first, last) } else { none }
}

fn first_departure(points: [Point]) -> Departure? {
  claim if result is some(departure) { departure.start <= departure.aloft < points.size }

  // After the first 2 s, the flight begins as soon as the aircraft is flying or has taken off.
  claim match points.find_where(point => is_flying_or_down(point)) {
    none => result is none
    some(at) if points[at].sample.is_on_ground => has_no_takeoff(
      points,
      at,
      result?.aloft else points.size,
    )
      and if result is some(first) {
        first.origin is :takeoff
          and at <= first.start
          and is_takeoff(points, first.start, first.aloft)
      }
    some(at) =>
      result is some(first) and first.origin is :mid_air and first.start == at and first.aloft == at
  }

  first = try first_trusted(points)
  if points[first].sample.is_on_ground { return takeoff_after(points, first) }
  Departure { origin: :mid_air, start: first, aloft: first }
}

// The climb is measured from the last wheel contact, since a runway may slope.
fn takeoff_after(points: [Point], contact: Size) -> Departure? {
  require contact < points.size and points[contact].sample.is_on_ground
  claim if result is some(takeoff) {
    takeoff.origin is :takeoff
      and contact <= takeoff.start
      and is_takeoff(points, takeoff.start, takeoff.aloft)
  }

  claim has_no_takeoff(points, contact, result?.aloft else points.size)

  var last_contact = contact
  for at in contact + 1..points.size {
    if points[at].sample.is_on_ground {
      last_contact = at
    } else if climb(points[last_contact], points[at]) >= airborne_feet {
      return Departure { origin: :takeoff, start: last_contact, aloft: at }
    }
  }

  none
}

fn climb(from: Point, to: Point) -> HeightChange { to.sample.height - from.sample.height }

fn next_attempt(field: Airfield, points: [Point], departure: Departure) -> Attempt? {
  require departure.aloft < points.size
  claim match result {
    none => is_airborne(points, departure.aloft + 1, points.size)
    some(attempt) => was_flown(points, departure.aloft, attempt)
  }

  claim is_first_approach(field, points, departure, result)

  aloft = departure.aloft
  var highest = aloft
  for at in aloft + 1..points.size {
    invariant aloft <= highest < at and every earlier in aloft..at {
      points[earlier].sample.height <= points[highest].sample.height
    }

    invariant every earlier in aloft + 1..at {
      not is_approaching(field, points, departure, earlier)
    }

    point = points[at]
    if point.sample.is_on_ground { return landing(points, at, at) }
    if climb(points[highest], point) > 0 { highest = at }
    lost = climb(point, points[highest])
    has_begun = point.sink_fpm > 0 and field.runways.any(runway => {
      lost >= descent_needed(runway, departure.origin, point) and runway.is_on_final(point)
    })

    if has_begun { return follow_approach(field, points, at) }
  }

  none
}

// The loss of height that it takes for an approach to this runway to begin at this point.
fn descent_needed(runway: Runway, origin: Origin, point: Point) -> HeightChange {
  is_high = point.sample.height.units * 2 > runway.circuit_height_ft * log.units_per_foot
  if is_high and origin is not :mid_air { high_descent_feet } else { descent_feet }
}

fn follow_approach(field: Airfield, points: [Point], approach: Size) -> Attempt {
  require 0 < approach < points.size and not points[approach].sample.is_on_ground
  claim was_flown(points, approach - 1, result)
  claim result.approach == approach and is_followed(field, points, result)

  var lowest = approach, last_trying = approach
  for at in approach + 1..points.size {
    invariant is_lowest(points, approach, lowest, at - 1)
    invariant approach <= last_trying < at and is_trying(field, points, approach, last_trying)
    invariant every later in last_trying + 1..at { not is_trying(field, points, approach, later) }
    invariant every earlier in approach + 1..at {
      not has_climbed_away(field, points, approach, earlier)
    }

    point = points[at]
    if point.sample.is_on_ground { return landing(points, approach, at) }
    if climb(points[lowest], point) < 0 { lowest = at }
    if lowest == at or field.is_lined_up(point) { last_trying = at }
    is_given_up = point.clock - points[last_trying].clock >= given_up_ms
    if is_given_up or climb(points[lowest], point) >= climb_away_feet {
      next = Departure { origin: :climb_away, start: lowest, aloft: at }
      return Attempt { outcome: :climb_away, approach, arrival: lowest, end: at, next }
    }
  }

  Attempt { outcome: :unfinished, approach, arrival: lowest, end: points.size - 1, next: none }
}

// A landing lasts until the next takeoff, so it takes in all of its bounces.
fn landing(points: [Point], approach: Size, touchdown: Size) -> Attempt {
  require touchdown < points.size and points[touchdown].sample.is_on_ground
  claim result.approach == approach
    and result.arrival == touchdown
    and is_true_landing(points, result)

  next = takeoff_after(points, touchdown)
  last = next?.aloft else (points.size - 1)
  var outcome: Outcome = if next is none { :unfinished } else { :touch_and_go }, end = last
  for at in touchdown..last + 1 {
    if points[at].sample.is_on_ground and points[at].is_slow() {
      (outcome, end) = (:full_stop, at)
      break
    }
  }

  Attempt {
    outcome,
    approach,
    arrival: touchdown,
    end,
    bounces: bounces(points[touchdown..=end]),
    next,
  }
}

// `roll` begins with the first wheel contact.
fn bounces(roll: [Point]) -> Int {
  proved require roll.size > 0 and roll[0].sample.is_on_ground
  claim result == bounces_in(roll)

  var count = 0, down_since = roll[0].clock
  spec var contact = 0  // where the wheels last touched
  for at in 1..roll.size {
    invariant count == range_list(1, at).count(each => is_bounce(roll, each))
    invariant 0 <= contact < at and is_contact(roll, contact) and down_since == roll[contact].clock
    invariant every later in contact + 1..at { not is_contact(roll, later) }
    invariant every earlier in 1..at { not has_settled(roll, earlier) }

    if not roll[at].sample.is_on_ground { continue }
    if not roll[at - 1].sample.is_on_ground {
      count += 1
      down_since = roll[at].clock
      spec contact = at
    }

    if roll[at].clock - down_since >= wheels_settled_ms { break }
  }

  count
}

// The terms of the claims. They repeat the numbers, so that a slip in a constant is caught.

// The range excludes `to`.
spec fn is_airborne(points: [Point], from: Int, to: Int) -> Bool {
  0 <= from and to <= points.size and every at in from..to { not points[at].sample.is_on_ground }
}

spec fn is_takeoff(points: [Point], lift_off: Int, aloft: Int) -> Bool {
  0 <= lift_off < aloft < points.size
    and points[lift_off].sample.is_on_ground
    and is_airborne(points, lift_off + 1, aloft + 1)
    and points[aloft].sample.height - points[lift_off].sample.height >= 50
}

spec fn has_no_takeoff(points: [Point], from: Int, to: Int) -> Bool {
  every lift_off in from..to {
    every aloft in lift_off + 1..to { not is_takeoff(points, lift_off, aloft) }
  }
}

spec fn is_at_taxi_speed(point: Point) -> Bool { point.velocity.length() <= 15.0 * geo.knot }

// Whether the first 2 s are over, and the aircraft is on its wheels or has both speeds over 15 kt.
spec fn is_flying_or_down(point: Point) -> Bool {
  point.clock >= 2000
    and (point.sample.is_on_ground or (point.sample.speed > 15 and not is_at_taxi_speed(point)))
}

// Whether this point is over 15 kt, after the first 2 s and before the aircraft is flying or down.
spec fn is_passed_over(points: [Point], at: Int) -> Bool {
  0 <= at < points.size
    and points[at].clock >= 2000
    and not is_at_taxi_speed(points[at])
    and every point in points[..=at] { not is_flying_or_down(point) }
}

// Whether these are the first and the last such points, and are 10 s or more apart.
spec fn may_hide_an_attempt(points: [Point], first: Int, last: Int) -> Bool {
  is_passed_over(points, first)
    and is_passed_over(points, last)
    and points[last].clock - points[first].clock >= 10_000
    and every at in 0..points.size {
      if is_passed_over(points, at) { first <= at <= last }
    }
}

spec fn is_stopped(point: Point) -> Bool { point.sample.is_on_ground and is_at_taxi_speed(point) }

spec fn bounces_in(roll: [Point]) -> Int {
  range_list(1, roll.size).count(at => is_bounce(roll, at))
}

// Each new contact is a bounce, until the wheels have stayed down for 3 s.
spec fn is_bounce(roll: [Point], at: Int) -> Bool {
  is_contact(roll, at) and every earlier in 1..at { not has_settled(roll, earlier) }
}

spec fn is_contact(roll: [Point], at: Int) -> Bool {
  0 <= at < roll.size
    and roll[at].sample.is_on_ground
    and (at == 0 or not roll[at - 1].sample.is_on_ground)
}

spec fn has_settled(roll: [Point], at: Int) -> Bool {
  0 <= at < roll.size and roll[at].sample.is_on_ground and any contact in 0..=at {
    is_contact(roll, contact)
      and roll[at].clock - roll[contact].clock >= 3000
      and every later in contact + 1..=at { not is_contact(roll, later) }
  }
}

// The landing lasts until the very next takeoff. It's a full stop if the aircraft stopped by then,
// and otherwise a touch-and-go if there is such a takeoff.
spec fn is_true_landing(points: [Point], attempt: Attempt) -> Bool {
  until = attempt.next?.aloft else points.size
  0 <= attempt.arrival < until <= points.size
    and has_no_takeoff(points, attempt.arrival, until)
    and (if attempt.next is some(takeoff) {
      takeoff.origin is :takeoff
        and attempt.arrival <= takeoff.start
        and is_takeoff(points, takeoff.start, takeoff.aloft)
    })
    and attempt.arrival <= attempt.end <= min(until, points.size - 1)
    and attempt.bounces == bounces_in(points[attempt.arrival..=attempt.end])
    and if attempt.outcome is :full_stop {
      attempt.end < until
        and is_stopped(points[attempt.end])
        and every at in attempt.arrival..attempt.end { not is_stopped(points[at]) }
    } else {
      attempt.outcome == (if attempt.next is none { :unfinished } else { :touch_and_go })
        and attempt.end == min(until, points.size - 1)
        and every at in attempt.arrival..until { not is_stopped(points[at]) }
    }
}

// The first wheel contact after `aloft` is a landing, and an attempt with none is no landing.
spec fn was_flown(points: [Point], aloft: Int, attempt: Attempt) -> Bool {
  if not (0 <= aloft < attempt.approach <= attempt.arrival < points.size) { return false }
  if points[attempt.arrival].sample.is_on_ground {
    return is_airborne(points, aloft + 1, attempt.arrival) and is_true_landing(points, attempt)
  }

  attempt.bounces == 0 and match attempt.next {
    none => attempt.outcome is :unfinished and is_airborne(points, aloft + 1, points.size)
    some(next) => attempt.outcome is :climb_away
      and next.origin is :climb_away
      and attempt.arrival == next.start <= next.aloft < points.size
      and is_airborne(points, aloft + 1, next.aloft + 1)
  }
}

// Whether the aircraft is descending on a runway's final, 50 ft or more below where it has been
// since it was aloft. After a takeoff or a climb away, it takes 100 ft above half of that runway's
// circuit height.
spec fn is_approaching(field: Airfield, points: [Point], departure: Departure, at: Int) -> Bool {
  departure.aloft < at < points.size and points[at].sink_fpm > 0 and any runway in field.runways {
    height = points[at].sample.height
    is_low = 2 * height.units <= runway.circuit_height_ft * 1_000_000
    runway.is_on_final(points[at]) and any earlier in departure.aloft..at {
      lost = points[earlier].sample.height - height
      lost >= 100 or (lost >= 50 and (is_low or departure.origin is :mid_air))
    }
  }
}

// Whether the attempt begins with the first approach after the departure, or with a wheel contact
// before it.
spec fn is_first_approach(
  field: Airfield,
  points: [Point],
  departure: Departure,
  attempt: Attempt?,
) -> Bool {
  (every at in departure.aloft + 1..(attempt?.approach else points.size) {
    not is_approaching(field, points, departure, at)
  })
    and if attempt is some(found) {
      found.approach < points.size
        and (points[found.approach].sample.is_on_ground
          or (is_approaching(field, points, departure, found.approach)
            and is_followed(field, points, found)))
    }
}

// Whether the approach lasts until the wheels touch or the aircraft first climbs away. If they
// don't touch, its arrival is its lowest point.
spec fn is_followed(field: Airfield, points: [Point], attempt: Attempt) -> Bool {
  if attempt.arrival >= points.size { return false }
  has_landed = points[attempt.arrival].sample.is_on_ground
  until = if has_landed { attempt.arrival } else { attempt.next?.aloft else points.size }
  (every at in attempt.approach + 1..until {
    not has_climbed_away(field, points, attempt.approach, at)
  })
    and (has_landed
      or is_lowest(points, attempt.approach, attempt.arrival, min(until, points.size - 1)))
    and (has_landed
      or attempt.next is none
      or has_climbed_away(field, points, attempt.approach, until))
}

// Whether `lowest` is the first of the lowest points from `first` to `last`.
spec fn is_lowest(points: [Point], first: Int, lowest: Int, last: Int) -> Bool {
  0 <= first <= lowest <= last < points.size
    and (every at in first..lowest { points[at].sample.height > points[lowest].sample.height })
    and every at in lowest..=last { points[at].sample.height >= points[lowest].sample.height }
}

// Whether the aircraft is lined up, or lower than it has yet been on this approach.
spec fn is_trying(field: Airfield, points: [Point], approach: Int, at: Int) -> Bool {
  is_lowest(points, approach, at, at) or (0 <= at < points.size and field.is_lined_up(points[at]))
}

// Whether the aircraft has gained 200 ft on this approach, or last tried 20 s ago.
spec fn has_climbed_away(field: Airfield, points: [Point], approach: Int, at: Int) -> Bool {
  0 <= approach < at < points.size and any earlier in approach..at {
    points[at].sample.height - points[earlier].sample.height >= 200
      or (points[at].clock - points[earlier].clock >= 20_000
        and is_trying(field, points, approach, earlier)
        and every later in earlier + 1..=at { not is_trying(field, points, approach, later) })
  }
}

pub spec fn is_in_order(points: [Point], circuit: Circuit) -> Bool {
  circuit.departure.start <= circuit.departure.aloft < points.size
    and if circuit.attempt is some(attempt) {
      circuit.departure.aloft < attempt.approach <= attempt.arrival < points.size
    }
}

spec fn is_true_account(points: [Point], circuit: Circuit) -> Bool {
  match circuit.attempt {
    none => is_airborne(points, circuit.departure.aloft + 1, points.size)
    some(attempt) => was_flown(points, circuit.departure.aloft, attempt)
  }
}

spec fn is_over_by(circuit: Circuit, at: Int) -> Bool {
  circuit.attempt is some(attempt) and attempt.next is some(next) and next.aloft <= at
}

spec fn are_apart(points: [Point], earlier: Circuit, later: Circuit) -> Bool {
  some(first) = earlier.attempt else return false
  some(second) = later.attempt else return true
  some(next) = first.next else return false
  first.arrival <= next.aloft < second.arrival < points.size
    and if points[first.arrival].sample.is_on_ground {
      first.arrival <= next.start and is_takeoff(points, next.start, next.aloft)
    }
}
