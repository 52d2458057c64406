// Takes each measurement of an attempt, at the places where it's judged.
import ./flights { Arrival, Flight }
import ./geo
import ./legs
import ./limits { Measure, Reading }
import ./log
import ./point { Point }

pub fn readings(measure: Measure, gate_ft: Int, flight: Flight, arrival: Arrival) -> List<Reading> {
  claim are_readings(result, measure, gate_ft, flight, arrival)

  runway = flight.runway
  stable = stable_part(gate_ft, flight, arrival)
  match measure {
    :downwind_height =>
      over(flight, abeam_runway(flight), point => point.feet() - runway.circuit_height_ft)
    :approach_speed => over(flight, stable, point => point.sample.speed)
    :approach_sink => over(flight, stable, point => point.sink_fpm)
    :approach_offset => over(flight, stable, point => geo.whole(runway.locate(point).left).abs())
    :threshold_height => if threshold_crossing(flight) is some(reading) { [reading] } else { [] }
    :touchdown_distance => at_touchdown(flight, geo.whole(runway.locate(flight.last_point()).ahead))
    :touchdown_sink => at_touchdown(flight, flight.touchdown_sink_fpm())
    :bounces => at_touchdown(flight, arrival.bounces)
  }
}

fn over(flight: Flight, places: [Size], value: fn(Point) -> Int) -> List<Reading> {
  places.map(at => Reading { at, value: value(flight.path[at]), ms: flight.path[at].step_ms })
}

fn at_touchdown(flight: Flight, value: Int) -> List<Reading> {
  if flight.has_landed() { [Reading { at: flight.path.size - 1, value }] } else { [] }
}

// The ends of the downwind leg are left out, since a pilot may still be climbing or already
// descending there. So is a climb-out, which is a downwind leg if it runs against this runway.
fn abeam_runway(flight: Flight) -> List<Size> {
  claim is_rising(result) and every at: Size { result.has(at) == is_height_judged(flight, at) }

  downwind = legs.circuit_downwind(flight.runway, flight.path, flight.runs) else return []
  places_where(flight, max(downwind.first, flight.climb_out_size()), downwind.last, point => {
    0 <= flight.runway.locate(point).ahead <= flight.runway.length()
  })
}

// The descent from the gate to the flare. It takes in base, so that a low turn to final is seen.
fn stable_part(gate_ft: Int, flight: Flight, arrival: Arrival) -> List<Size> {
  claim is_rising(result) and every at: Size {
    result.has(at) == is_approach_judged(gate_ft, flight, arrival, at)
  }

  before_base = flight.runs.last_where(run => run.leg is not (:base | :final))
  highest = flight.path[..=arrival.approach].find_max_by(point => point.sample.height)
    else panic("the slice has a point")
  first = min(arrival.approach, max(highest, before_base.map(run => run.last + 1) else 0))
  places_where(flight, first, flight.path.size - 1, point => {
    not point.sample.is_on_ground and limits.flare_ft <= point.feet() <= gate_ft
  })
}

fn places_where(flight: Flight, first: Size, last: Size, test: fn(Point) -> Bool) -> List<Size> {
  claim is_rising(result) and every at: Size {
    result.has(at) == (first <= at <= last and test(flight.path[at]))
  }

  var places = List<Size>()
  for at in first..=last {
    if test(flight.path[at]) { places.push(at) }
  }

  places
}

fn threshold_crossing(flight: Flight) -> Reading? {
  claim every at: Size { is_threshold_judged(flight, at) == (result?.at == at) }
  claim if result is some(reading) {
    reading.ms == 0 and reading.value == threshold_height(flight, reading.at)
  }

  final = try flight.runs.last_where(run => run.leg is :final)
  for at in reverse max(final.first, 1)..final.last + 1 {
    (before, after) = (flight.path[at - 1], flight.path[at])
    (short, past) = (flight.runway.locate(before).ahead, flight.runway.locate(after).ahead)
    if short < 0 <= past and flight.runway.is_lined_up(after) {
      return Reading { at, value: threshold_height(flight, at) }
    }
  }

  none
}

// The height is interpolated, since a log may have no row near the threshold.
fn threshold_height(flight: Flight, at: Size) -> Int {
  (before, after) = (flight.path[at - 1], flight.path[at])
  (short, past) = (flight.runway.locate(before).ahead, flight.runway.locate(after).ahead)
  lost = log.feet_lost(before.sample, after.sample) * past / (past - short)
  geo.whole(log.float_feet(after.sample.height) + lost)
}

// The terms of the claims. They follow README.md's table of limits, and repeat the 50 ft.

// Whether there's one reading for each place where the measure is judged, in order.
pub spec fn are_readings(
  series: [Reading],
  measure: Measure,
  gate_ft: Int,
  flight: Flight,
  arrival: Arrival,
) -> Bool {
  (every j in 0..series.size {
    every i in 0..j { series[i].at < series[j].at }
  })
    and (every at in 0..flight.path.size {
      if is_judged(gate_ft, flight, arrival, measure, at) {
        series.any(reading => reading.at == at)
      }
    })
    and every reading in series {
      is_judged(gate_ft, flight, arrival, measure, reading.at)
        and reading.value == value_at(flight, arrival, measure, reading.at)
        and reading.ms == held_ms(flight, measure, reading.at)
    }
}

spec fn is_rising(places: [Size]) -> Bool {
  every j in 0..places.size {
    every i in 0..j { places[i] < places[j] }
  }
}

pub spec fn value_at(flight: Flight, arrival: Arrival, measure: Measure, at: Int) -> Int {
  point = flight.path.get(at) else return 0
  match measure {
    :downwind_height => point.feet() - flight.runway.circuit_height_ft
    :approach_speed => point.sample.speed
    :approach_sink => point.sink_fpm
    :approach_offset => geo.whole(flight.runway.locate(point).left).abs()
    :threshold_height => threshold_height(flight, at)
    :touchdown_distance => geo.whole(flight.runway.locate(point).ahead)
    :touchdown_sink => flight.path.get(at - 1)?.sink_fpm else 0
    :bounces => arrival.bounces
  }
}

// A reading along the way stands for the step that led to it, and the others for an instant.
pub spec fn held_ms(flight: Flight, measure: Measure, at: Int) -> Int {
  point = flight.path.get(at) else return 0
  if measure is :threshold_height | :touchdown_distance | :touchdown_sink | :bounces {
    0
  } else {
    point.step_ms
  }
}

pub spec fn is_judged(
  gate_ft: Int,
  flight: Flight,
  arrival: Arrival,
  measure: Measure,
  at: Int,
) -> Bool {
  0 <= at < flight.path.size and match measure {
    :downwind_height => is_height_judged(flight, at)
    :approach_speed | :approach_sink | :approach_offset =>
      is_approach_judged(gate_ft, flight, arrival, at)
    :threshold_height => is_threshold_judged(flight, at)
    :touchdown_distance | :touchdown_sink | :bounces =>
      at == flight.path.size - 1 and flight.path[at].sample.is_on_ground
  }
}

// Whether this place is in the air between the gate and the flare, and either on the approach, or
// on the closing base and final legs once the aircraft has reached its highest before the approach.
spec fn is_approach_judged(gate_ft: Int, flight: Flight, arrival: Arrival, at: Int) -> Bool {
  path = flight.path
  0 <= at < path.size
    and arrival.approach < path.size
    and not path[at].sample.is_on_ground
    and 50 <= path[at].feet() <= gate_ft
    and (arrival.approach <= at
      or (flight.runs.all(run => run.last < at or run.leg is :base | :final) and any top in 0..=at {
        every other in 0..=arrival.approach { path[other].sample.height <= path[top].sample.height }
      }))
}

// Whether this is where the last final leg last crossed the threshold.
spec fn is_threshold_judged(flight: Flight, at: Int) -> Bool {
  final = flight.runs.last_where(run => run.leg is :final) else return false
  final.first <= at <= final.last
    and crosses_threshold(flight, at)
    and every later in at + 1..=final.last { not crosses_threshold(flight, later) }
}

spec fn crosses_threshold(flight: Flight, to: Int) -> Bool {
  (runway, path) = (flight.runway, flight.path)
  0 < to < path.size
    and runway.locate(path[to - 1]).ahead < 0 <= runway.locate(path[to]).ahead
    and runway.is_lined_up(path[to])
}

// Whether this place is after the climb-out and abeam the runway, on the last downwind leg that
// comes abeam it.
spec fn is_height_judged(flight: Flight, at: Int) -> Bool {
  (runway, path, runs) = (flight.runway, flight.path, flight.runs)
  0 <= at < path.size
    and not flights.is_climbing_out(flight, at)
    and 0 <= runway.locate(path[at]).ahead <= runway.length()
    and any i in 0..runs.size {
      runs[i].first <= at <= runs[i].last
        and legs.is_downwind_abeam(runway, path, runs[i])
        and every later in i + 1..runs.size {
          not legs.is_downwind_abeam(runway, path, runs[later])
        }
    }
}
