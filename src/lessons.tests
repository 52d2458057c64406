// Whole lessons, each from its log to its debrief.
import server/scenarios { CommandResult, run_command, write_file }
import ./command { Setup, example, expect_golden, golden, header, run_log, settings, with_tool }
import ./log { Flags }
import ./pilot
import ./simulator { Place, Simulator, circuit }

// At this golden airfield, with a limit on just the downwind's height.
fn heights_at(airfield: Str) -> Setup {
  Setup {
    airfield: golden("{airfield}.json"),
    limits: `{"downwind_height_error_ft":{"min":-100,"max":100}}`,
  }
}

test "an orbit is part of the downwind leg, whose height is marked" with scenarios {
  expect_golden(each("high_downwind", "low_downwind", "paused_orbit"), heights_at("airfield"))
}

test "an orbit across the centerline keeps its legs, and hides no height" with scenarios {
  expect_golden("across_the_centerline", heights_at("airfield"))
}

test "only the last downwind leg that comes abeam is judged" with scenarios {
  expect_golden(each("overhead_join", "long_detour"), heights_at("airfield"))
}

test "an orbit on a long final isn't a complete circuit" with scenarios {
  expect_golden("orbit_on_final", heights_at("airfield"))
}

test "a climb-out from 24 isn't marked as a low downwind for 09" with scenarios {
  expect_golden("climb_out", heights_at("three_runways"))
}

test "a climb away that has already turned has its downwind judged at once" with scenarios {
  expect_golden("climb_away_on_downwind", heights_at("airfield"))
}

test "a replay that shows a reposition with a new time leaves the approach one attempt"
    with scenarios {
  expect_golden("replayed_reposition", heights_at("airfield"))
}

test "a reposition in a replay that moves the aircraft cuts off the approach" with scenarios {
  expect_golden("reposition_in_a_replay", heights_at("airfield"))
}

test "a touch-and-go with a failed airspeed isn't a full stop" with scenarios {
  expect_golden("failed_airspeed", heights_at("airfield"))
}

test "a landing that's left out for its failed airspeed gets a warning" with scenarios {
  expect_golden("failed_airspeed_after_a_reposition", heights_at("airfield"))
}

test "a right-hand circuit is on the correct side of a right-hand runway" with scenarios {
  expect_golden("right_hand_circuit", heights_at("right_hand_for_09"))
}

test "a go-around from 1,100 ft under a 1,500 ft circuit is an attempt" with scenarios {
  expect_golden("high_go_around", heights_at("high_circuit"))
}

test "a position that's repeated for 2 s at a touchdown isn't a stop, and one for 3 s is"
    with scenarios {
  (log, stdout) = (golden("repeated_position.csv"), golden("repeated_position.txt"))
  with_tool(() => {
    expect run_log(log) == CommandResult { stdout }
    expect run_log(log.replace("54,52.0,-0.99535,", "54,52.0,-0.9965,"))
      == CommandResult { stdout: stdout.replace("touch-and-go", "full stop") }
  })
}

test "a repeated position changes no outcome, runway or circuit in the example" with scenarios {
  at = each(27, 270, 502) - 1
  var lines = example("lesson.csv").lines().map(line => line.split(',').map(cell => "{cell}"))
  for column in [1, 2] { lines[at][column] = lines[at - 1][column] }
  with_tool(() => {
    log = lines.map(cells => cells.join(",")).join("\n")
    expect headlines(run_log(log, Setup { airfield: example("airfield.json") }).stdout)
      == headlines(example("debrief.txt"))
  })
}

// The counts of a debrief, and the heading of each attempt.
fn headlines(text: Str) -> List<Str> {
  text.lines()[..3] + text.lines().filter(line => line.starts_with("Attempt "))
}

test "a downwind that sags by 99 ft isn't an approach, and a final that loses 100 ft is"
    with scenarios {
  (lesson, airfield) = each(("sagging_downwind", "parallel_strip"), ("high_approach", "airfield"))
  expect_golden(lesson, Setup { airfield: golden("{airfield}.json") })
}

test "a circuit at 105 kt isn't cut where two rows share a whole second" with scenarios {
  expect_golden("whole_seconds")
}

test "marks are listed in the order in which they began, on past the hour" with scenarios {
  limits = example("school.json").replace(`_ft": 300`, `_ft": 500`)
  expect_golden("outside_many_limits", Setup { limits })
}

// Debriefs 15 s of a steady descent on final, which ends at `end_ft`, against this sink rate.
fn descent_debrief(fpm: Int, end_ft: F64, max_fpm: Int) -> Text {
  var rows: Text = header
  for second in 0..=15 {
    longitude = pilot.position(F64(second * 30 - 1000), 0).longitude
    feet = end_ft + F64(fpm * (15 - second)) / 60
    rows += "{second},0,{longitude},{feet.to_fixed(4)},60,0,\n"
  }

  write_file("school.json", "\{\"approach_sink_fpm\":\{\"max\":{max_fpm}}}")
  run_command("- {settings}", input: rows).stdout
}

test "a sink rate just within its limit isn't marked" with scenarios {
  with_tool(() => {
    expect descent_debrief(997, 60, max_fpm: 1000).ends_with("  Left none of the limits\n")
  })
}

type SinkRate = Int where 400 <= it <= 1500
type Thousandths = Int where 0 <= it <= 999

test "the debrief has the sink rate and the height that were logged" (
  fpm: SinkRate,
  thousandths: Thousandths,
) with scenarios {
  with_tool(() => {
    text = descent_debrief(fpm, 60 + F64(thousandths) / 1000, max_fpm: fpm - 1)
    expect text.contains(" approach sink rate {fpm} fpm, above ")
    expect text.contains(" Lowest point: {if thousandths < 500 { 60 } else { 61 }} ft, ")
  })
}

test "an export may be padded, above the sea, metric, or cross midnight" with scenarios {
  lesson = each("padded_export", "export_over_midnight")
  expect_golden(lesson, Setup {
    airfield: golden("elevated_airfield.json"),
    format: golden("{lesson}.json"),
  })
}

test "an export's paused, replayed and slewing rows aren't flown" with scenarios {
  lesson = each("paused_export", "replayed_export", "slewed_export")
  airfield = golden(each("airfield.json", "elevated_airfield.json"))
  expect_golden(lesson, Setup { airfield, format: golden("{lesson}.json") })
}

test "the same flight gets the same debrief, whatever its columns, units and starting time" (
  simulator: Simulator,
) {
  student = circuit()
  expect simulator.debrief(student.rows.map(row => simulator.row(row))) == student.debrief()
}

test "a replayed landing makes no attempt, wherever it's shown and whatever else it's flagged as" (
  place: Place,
  is_paused: Bool,
  is_slewing: Bool,
) {
  (simulator, rows) = (Simulator {}, circuit().rows)
  live = rows.map(row => simulator.row(row))
  replay =
    rows[200..].map(row => simulator.row(row, Flags { is_replaying: true, is_paused, is_slewing }))

  // The simulator comes back to the row at which it stopped, so not a moment of the flight is lost.
  expect simulator.debrief(live[..=place] + replay + live[place..]).lines()[..4]
    == simulator.debrief(live).lines()[..4]
}
