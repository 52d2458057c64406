// Takes each measurement of an attempt, and finds those that left the school's limits.
import ./flights { Arrival, Flight }
import ./geo
import ./legs
import ./limits { Breach, Direction, Limits, Measure, Reading }
import ./timeline { Point }

pub data Finding { measure: Measure, breach: Breach }

// The findings are in the order in which they began.
pub fn findings(school: Limits, flight: Flight, arrival: Arrival) -> List<Finding> {
  // The height is marked exactly when it left the limit on the circuit's downwind.
  claim every end: Direction {
    marks_height(result, end) == was_height_outside(school, flight, end)
  }

  var found = List<Finding>()
  for done, measure in Measure.all {
    series = readings(measure, school.stable_below_ft, flight, arrival)
    for tried, direction in Direction.all {
      // The height is the first measure, so the later ones leave its marks as they are.
      invariant every end: Direction {
        marks_height(found, end)
          == ((done > 0 or Int(end) < tried) and was_height_outside(school, flight, end))
      }

      if limits.breach(school.range(measure), direction, series) is some(breach) {
        found.push(Finding { measure, breach })
      }
    }
  }

  found.sorted_by(finding => finding.breach.first.at)
}

fn readings(measure: Measure, gate_ft: Int, flight: Flight, arrival: Arrival) -> List<Reading> {
  claim if measure is :downwind_height {
    every school: Limits {
      every end: Direction {
        result.any(reading => limits.is_outside(school.range(measure), end, reading.value))
          == was_height_outside(school, flight, end)
      }
    }
  }

  runway = flight.runway
  stable = stable_part(gate_ft, flight, arrival)
  match measure {
    :downwind_height =>
      over(flight, abeam_runway(flight), point => point.feet() - runway.circuit_height_ft)
    :approach_speed => over(flight, stable, point => point.sample.speed)
    :approach_sink => over(flight, stable, point => point.sink_fpm)
    :approach_offset => over(flight, stable, point => geo.whole(runway.locate(point).left).abs())
    :threshold_height => if threshold_crossing(flight) is some(reading) { [reading] } else { [] }
    :touchdown_distance => at_touchdown(flight, geo.whole(runway.locate(flight.last_point()).ahead))
    :touchdown_sink => at_touchdown(flight, flight.touchdown_sink_fpm())
    :bounces => at_touchdown(flight, arrival.bounces)
  }
}

fn over(flight: Flight, places: [Size], value: fn(Point) -> Int) -> List<Reading> {
  places.map(at => Reading { at, value: value(flight.path[at]), ms: flight.path[at].step_ms })
}

fn at_touchdown(flight: Flight, value: Int) -> List<Reading> {
  if flight.has_landed() { [Reading { at: flight.path.size - 1, value }] } else { [] }
}

// The ends of the downwind leg are left out, since a pilot may still be climbing or already
// descending there.
fn abeam_runway(flight: Flight) -> List<Size> {
  claim every at: Size { result.has(at) == is_height_judged(flight, at) }

  downwind = legs.circuit_downwind(flight.runway, flight.path, flight.runs) else return []
  places_where(flight, downwind.first, downwind.last, point => {
    0 <= flight.runway.locate(point).ahead <= flight.runway.length()
  })
}

// The descent from the gate to the flare. It takes in base, so that a low turn to final is seen.
fn stable_part(gate_ft: Int, flight: Flight, arrival: Arrival) -> List<Size> {
  before_base = flight.runs.last_where(run => run.leg is not (:base | :final))
  highest = flight.path[..=arrival.approach].find_max_by(point => point.sample.height)
    else panic("the slice has a point")
  first = min(arrival.approach, max(highest, before_base.map(run => run.last + 1) else 0))
  places_where(flight, first, flight.path.size - 1, point => {
    not point.sample.is_on_ground and limits.flare_ft <= point.feet() <= gate_ft
  })
}

fn places_where(flight: Flight, first: Size, last: Size, test: fn(Point) -> Bool) -> List<Size> {
  claim every at: Size {
    result.has(at) == (first <= at <= last and test(flight.path[at]))
  }

  var places = List<Size>()
  for at in first..=last {
    if test(flight.path[at]) { places.push(at) }
  }

  places
}

// The height is interpolated, since a log may have no row near the threshold.
fn threshold_crossing(flight: Flight) -> Reading? {
  final = try flight.runs.last_where(run => run.leg is :final)
  for at in reverse max(final.first, 1)..final.last + 1 {
    (before, after) = (flight.path[at - 1], flight.path[at])
    (short, past) = (flight.runway.locate(before).ahead, flight.runway.locate(after).ahead)
    if short < 0 <= past and flight.runway.is_lined_up(after) {
      lost = timeline.feet_lost(before.sample, after.sample) * past / (past - short)
      return Reading { at, value: geo.whole(F64(after.sample.height.units) / 10 + lost) }
    }
  }

  none
}

// The terms of the claims.

spec fn marks_height(found: [Finding], end: Direction) -> Bool {
  found.any(finding => finding.measure is :downwind_height and finding.breach.direction == end)
}

spec fn was_height_outside(school: Limits, flight: Flight, end: Direction) -> Bool {
  any at in 0..flight.path.size {
    error = flight.path[at].feet() - flight.runway.circuit_height_ft
    is_height_judged(flight, at) and limits.is_outside(school.downwind_height_error_ft, end, error)
  }
}

// Whether this place is abeam the runway, on the last downwind leg that comes abeam it.
spec fn is_height_judged(flight: Flight, at: Int) -> Bool {
  (runway, path, runs) = (flight.runway, flight.path, flight.runs)
  0 <= at < path.size
    and 0 <= runway.locate(path[at]).ahead <= runway.length()
    and any i in 0..runs.size {
      runs[i].first <= at <= runs[i].last
        and legs.is_downwind_abeam(runway, path, runs[i])
        and every later in i + 1..runs.size {
          not legs.is_downwind_abeam(runway, path, runs[later])
        }
    }
}
