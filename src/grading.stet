// Finds where an attempt's measurements left the school's limits.
import ./flights { Arrival, Flight }
import ./limits { Breach, Direction, Limits, Measure, Reading }
import ./measures

pub data Finding { measure: Measure, breach: Breach }

// The findings are in the order in which they began.
pub fn findings(school: Limits, flight: Flight, arrival: Arrival) -> List<Finding> {
  // Each end of each limit is marked once if the attempt left it, and otherwise not at all.
  claim every measure: Measure {
    every end: Direction {
      marks(result, measure, end)
        == if has_left(school, flight, arrival, measure, end) { 1 } else { 0 }
    }
  }

  claim every finding in result { is_true_finding(school, flight, arrival, finding) }
  claim every i in 1..result.size { result[i - 1].breach.first.at <= result[i].breach.first.at }

  var found = List<Finding>()
  for done, measure in Measure.all {
    series = measures.readings(measure, school.stable_below_ft, flight, arrival)
    for tried, direction in Direction.all {
      invariant every finding in found { is_true_finding(school, flight, arrival, finding) }
      invariant every each: Measure {
        every end: Direction {
          is_done = Int(each) < done or (each == measure and Int(end) < tried)
          marks(found, each, end)
            == if is_done and has_left(school, flight, arrival, each, end) { 1 } else { 0 }
        }
      }

      if compare(school, flight, arrival, measure, direction, series) is some(finding) {
        found.push(finding)
      }
    }
  }

  found.sorted_by(finding => finding.breach.first.at)
}

fn compare(
  school: Limits,
  flight: Flight,
  arrival: Arrival,
  measure: Measure,
  direction: Direction,
  series: [Reading],
) -> Finding? {
  proved require measures.are_readings(series, measure, school.stable_below_ft, flight, arrival)
  claim (result is not none) == has_left(school, flight, arrival, measure, direction)
  claim if result is some(finding) {
    finding.measure == measure
      and finding.breach.direction == direction
      and is_true_finding(school, flight, arrival, finding)
  }

  prove school.range(measure) == range_for(school, measure)
  prove every reading in series {
    limits.is_outside(school.range(measure), direction, reading.value)
      == is_outside_at(school, flight, arrival, measure, direction, reading.at)
  }

  breach = try limits.breach(school.range(measure), direction, series)
  proof sum_by_place(
    series,
    flight.path.size,
    reading => if limits.is_outside(school.range(measure), direction, reading.value) {
      reading.ms
    } else {
      0
    },
    at => if is_outside_at(school, flight, arrival, measure, direction, at) {
      measures.held_ms(flight, measure, at)
    } else {
      0
    },
  )
  Finding { measure, breach }
}

// The terms of the claims.

spec fn marks(found: [Finding], measure: Measure, end: Direction) -> Int {
  found.count(finding => finding.measure == measure and finding.breach.direction == end)
}

spec fn has_left(
  school: Limits,
  flight: Flight,
  arrival: Arrival,
  measure: Measure,
  end: Direction,
) -> Bool {
  any at in 0..flight.path.size { is_outside_at(school, flight, arrival, measure, end, at) }
}

// Whether the finding has the school's limit, the first place outside it, the worst reading, and
// all the time outside.
spec fn is_true_finding(
  school: Limits,
  flight: Flight,
  arrival: Arrival,
  finding: Finding,
) -> Bool {
  (measure, breach) = (finding.measure, finding.breach)
  end = breach.direction
  range = range_for(school, measure)
  breach.limit == (if end is :below { range.min } else { range.max })
    and is_outside_at(school, flight, arrival, measure, end, breach.first.at)
    and (any at in 0..flight.path.size {
      is_outside_at(school, flight, arrival, measure, end, at)
        and measures.value_at(flight, arrival, measure, at) == breach.worst
    })
    and (every at in 0..flight.path.size {
      if is_outside_at(school, flight, arrival, measure, end, at) {
        value = measures.value_at(flight, arrival, measure, at)
        breach.first.at <= at
          and if end is :below { breach.worst <= value } else { value <= breach.worst }
      }
    })
    and breach.ms
      == range_list(0, flight.path.size)
        .sum(at => if is_outside_at(school, flight, arrival, measure, end, at) {
          measures.held_ms(flight, measure, at)
        } else {
          0
        })
}

spec fn is_outside_at(
  school: Limits,
  flight: Flight,
  arrival: Arrival,
  measure: Measure,
  end: Direction,
  at: Int,
) -> Bool {
  measures.is_judged(school.stable_below_ft, flight, arrival, measure, at)
    and limits.is_outside(
      range_for(school, measure),
      end,
      measures.value_at(flight, arrival, measure, at),
    )
}

spec fn range_for(school: Limits, measure: Measure) -> limits.Range {
  match measure {
    :downwind_height => school.downwind_height_error_ft
    :approach_speed => school.approach_speed_kt
    :approach_sink => school.approach_sink_fpm
    :approach_offset => school.approach_offset_m
    :threshold_height => school.threshold_height_ft
    :touchdown_distance => school.touchdown_distance_m
    :touchdown_sink => school.touchdown_sink_fpm
    :bounces => school.bounces
  }
}

// A sum over readings is a sum over places, if the places with no reading add nothing.
proof fn sum_by_place(
  series: [Reading],
  size: Int,
  of_reading: fn(Reading) -> Int,
  of_place: fn(Int) -> Int,
) {
  require size >= 0
  require every j in 0..series.size {
    every i in 0..j { series[i].at < series[j].at }
  }

  require every reading in series {
    reading.at < size and of_reading(reading) == of_place(reading.at)
  }

  require every at in 0..size { of_place(at) == 0 or series.any(reading => reading.at == at) }
  claim series.sum(of_reading) == range_list(0, size).sum(of_place)
  decreases size

  if size > 0 {
    is_read = series.last()?.at == size - 1
    sum_by_place(
      if is_read { series[..series.size - 1] } else { series },
      size - 1,
      of_reading,
      of_place,
    )
  }
}
