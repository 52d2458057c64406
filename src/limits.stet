// The school's limits, and the comparison of a series of readings with one of them.
import json { Json }

// Below this height the pilot is flaring, and the limits on the approach no longer apply.
pub const flare_ft = 50

pub type Gate = Int where it > flare_ft, "must be above 50, where the flare begins"

// Both ends are allowed values, and a missing end allows anything.
pub data Range { min: Int? = none, max: Int? = none }
  where (min else Int.min_value()) <= (max else Int.max_value()), "min is above max"

pub data Limits {
  stable_below_ft: Gate = 300,
  downwind_height_error_ft: Range = Range {},
  approach_speed_kt: Range = Range {},
  approach_sink_fpm: Range = Range {},
  approach_offset_m: Range = Range {},
  threshold_height_ft: Range = Range {},
  touchdown_distance_m: Range = Range {},
  touchdown_sink_fpm: Range = Range {},
  bounces: Range = Range {},
}

pub Limits is Json

pub table Measure    | title: Str              | unit: Str {
  downwind_height    | "downwind height error" | " ft"
  approach_speed     | "approach speed"        | " kt"
  approach_sink      | "approach sink rate"    | " fpm"
  approach_offset    | "centerline offset"     | " m"
  threshold_height   | "threshold height"      | " ft"
  touchdown_distance | "touchdown distance"    | " m"
  touchdown_sink     | "touchdown sink rate"   | " fpm"
  bounces            | "bounces"               | ""
}

pub fn Limits.range(self, measure: Measure) -> Range {
  match measure {
    :downwind_height => @downwind_height_error_ft
    :approach_speed => @approach_speed_kt
    :approach_sink => @approach_sink_fpm
    :approach_offset => @approach_offset_m
    :threshold_height => @threshold_height_ft
    :touchdown_distance => @touchdown_distance_m
    :touchdown_sink => @touchdown_sink_fpm
    :bounces => @bounces
  }
}

// `at` is a place in the flight's path, and `ms` is how long the reading held, or 0 for an instant.
pub data Reading { at: Size, value: Int, ms: Int = 0 }

pub type Direction = below | above

// All the readings that were past one end of a range.
pub data Breach { direction: Direction, limit: Int, first: Reading, worst: Int, ms: Int }

pub fn breach(range: Range, direction: Direction, readings: [Reading]) -> Breach? {
  claim (result is not none) == readings.any(reading => is_outside(range, direction, reading.value))
  claim if result is some(found) {
    found.direction == direction
      and found.limit == (if direction is :below { range.min } else { range.max })
      and found.ms == readings.sum(reading => if is_outside(range, direction, reading.value) {
        reading.ms
      } else {
        0
      })
  }

  claim if result is some(found) {
    any at in 0..readings.size {
      readings[at] == found.first
        and is_outside(range, direction, found.first.value)
        and every before in 0..at { not is_outside(range, direction, readings[before].value) }
    }
  }

  claim if result is some(found) {
    readings.any(reading => reading.value == found.worst) and every reading in readings {
      if direction is :below { found.worst <= reading.value } else { reading.value <= found.worst }
    }
  }

  limit = try if direction is :below { range.min } else { range.max }
  start = try readings.find_where(reading => is_past(reading.value, direction, limit))
  var worst = readings[start].value, ms = 0
  for reading in readings {
    if is_past(reading.value, direction, limit) { ms += reading.ms }
    if is_past(reading.value, direction, worst) { worst = reading.value }
  }

  Breach { direction, limit, first: readings[start], worst, ms }
}

pub spec fn is_outside(range: Range, direction: Direction, value: Int) -> Bool {
  match direction {
    :below => range.min is some(least) and value < least
    :above => range.max is some(most) and value > most
  }
}

fn is_past(value: Int, direction: Direction, limit: Int) -> Bool {
  if direction is :below { value < limit } else { value > limit }
}
