{
  "stable_below_ft": 300,
  "downwind_height_error_ft": { "min": -100, "max": 100 },
  "approach_speed_kt": { "min": 60, "max": 75 },
  "approach_sink_fpm": { "max": 1000 },
  "approach_offset_m": { "max": 30 },
  "threshold_height_ft": { "min": 20, "max": 80 },
  "touchdown_distance_m": { "min": 50, "max": 400 },
  "touchdown_sink_fpm": { "max": 300 },
  "bounces": { "max": 1 }
}
