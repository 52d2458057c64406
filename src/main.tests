// These tests run the real main on a simulated machine.
import server/scenarios { CommandResult, run_command, start_command, write_file }
import ./pilot

const header = "time_s,latitude,longitude,height_ft,speed_kt,on_ground,action\n"
const short_log = "{header}0,0,0,9,0,0,\n2,0,0,9,0,0,\n"
const settings = "--airfield field.json --limits school.json"

fn with_tool(scene: fn()) {
  scenarios.run(
    main,
    autostart: false,
    files: [
      ("log.csv", short_log),
      ("field.json", json.encode(pilot.field())),
      ("school.json", json.encode(pilot.school())),
    ],
    scene,
  )
}

fn refusal(exit_code: u8, message: Str) -> CommandResult {
  CommandResult { exit_code, stderr: "debrief: {message}\n" }
}

test "the log comes from a file or from standard input" with scenarios {
  stdout = "Debrief at Test Field\n0 attempts\n0 complete circuits\nFlew 0.0 nm in 0:02\n"
  with_tool(() => {
    expect run_command("log.csv {settings}") == CommandResult { stdout }
    expect run_command("- {settings}", input: short_log) == CommandResult { stdout }
  })
}

const example_log: [u8] = embed "../example/lesson.csv"
const example_airfield: [u8] = embed "../example/airfield.json"
const example_limits: [u8] = embed "../example/school.json"
const example_debrief: [u8] = embed "../example/debrief.txt"

test "the example lesson" with scenarios {
  with_tool(() => {
    write_file("log.csv", example_log)
    write_file("field.json", example_airfield)
    write_file("school.json", example_limits)
    expect run_command("log.csv {settings}")
      == CommandResult { stdout: example_debrief.utf8_lossy() }
  })
}

// Each lesson is a log, NAME.csv, with its debrief in NAME.txt.
const golden = embed "golden/"

fn golden_file(name: Str) -> [u8] {
  (golden.first_where(file => file.0 == name) else panic("there's no such golden file")).1
}

fn expect_golden_debrief(lesson: Str, airfield: Str = "airfield") {
  with_tool(() => {
    write_file("log.csv", golden_file("{lesson}.csv"))
    write_file("field.json", golden_file("{airfield}.json"))
    write_file("school.json", `{"downwind_height_error_ft":{"min":-100,"max":100}}`)
    expect run_command("log.csv {settings}")
      == CommandResult { stdout: golden_file("{lesson}.txt").utf8_lossy() }
  })
}

test "an orbit is part of the downwind leg, whose height is marked" with scenarios {
  expect_golden_debrief(each("high_downwind", "low_downwind", "paused_orbit"))
}

test "an orbit across the centerline keeps its legs, and hides no height" with scenarios {
  expect_golden_debrief("across_the_centerline")
}

test "only the last downwind leg that comes abeam is judged" with scenarios {
  expect_golden_debrief(each("overhead_join", "long_detour"))
}

test "an orbit on a long final isn't a complete circuit" with scenarios {
  expect_golden_debrief("orbit_on_final")
}

test "a climb-out from 24 isn't marked as a low downwind for 09" with scenarios {
  expect_golden_debrief("climb_out", airfield: "three_runways")
}

test "a climb away that has already turned has its downwind judged at once" with scenarios {
  expect_golden_debrief("climb_away_on_downwind")
}

test "a replay that shows a reposition with a new time leaves the approach one attempt"
    with scenarios {
  expect_golden_debrief("replayed_reposition")
}

test "a reposition in a replay that moves the aircraft cuts off the approach" with scenarios {
  expect_golden_debrief("reposition_in_a_replay")
}

test "a touch-and-go with a failed airspeed isn't a full stop" with scenarios {
  expect_golden_debrief("failed_airspeed")
}

test "a landing that's left out for its failed airspeed gets a warning" with scenarios {
  expect_golden_debrief("failed_airspeed_after_a_reposition")
}

test "a right-hand circuit is on the correct side of a right-hand runway" with scenarios {
  expect_golden_debrief("right_hand_circuit", airfield: "right_hand_for_09")
}

test "a go-around from 1,100 ft under a 1,500 ft circuit is an attempt" with scenarios {
  expect_golden_debrief("high_go_around", airfield: "high_circuit")
}

// Debriefs 15 s of a steady descent on final, which ends at `end_ft`, against this sink rate.
fn descent_debrief(fpm: Int, end_ft: F64, max_fpm: Int) -> Text {
  var rows: Text = header
  for second in 0..=15 {
    longitude = pilot.position(F64(second * 30 - 1000), 0).longitude
    feet = end_ft + F64(fpm * (15 - second)) / 60
    rows += "{second},0,{longitude},{feet.to_fixed(4)},60,0,\n"
  }

  write_file("school.json", "\{\"approach_sink_fpm\":\{\"max\":{max_fpm}}}")
  run_command("- {settings}", input: rows).stdout
}

test "a sink rate just within its limit isn't marked" with scenarios {
  with_tool(() => {
    expect descent_debrief(997, 60, max_fpm: 1000).ends_with("  Left none of the limits\n")
  })
}

type SinkRate = Int where 400 <= it <= 1500
type Thousandths = Int where 0 <= it <= 999

test "the debrief has the sink rate and the height that were logged" (
  fpm: SinkRate,
  thousandths: Thousandths,
) with scenarios {
  with_tool(() => {
    text = descent_debrief(fpm, 60 + F64(thousandths) / 1000, max_fpm: fpm - 1)
    expect text.contains(" approach sink rate {fpm} fpm, above ")
    expect text.contains(" Lowest point: {if thousandths < 500 { 60 } else { 61 }} ft, ")
  })
}

test "a bad log exits with 1, and a missing one with 2" with scenarios {
  with_tool(() => {
    expect run_command("- {settings}", input: "{header}0,0,0,0,0,yes,\n")
      == refusal(1, "-: line 2: on_ground must be 0, 1, false or true")
    expect run_command("- {settings}", input: "{short_log}1,0,0,9,0,0,\n")
      == refusal(1, "-: line 4: time_s goes backward outside a pause or a replay")
    expect run_command("- {settings}", input: "") == refusal(1, "-: the log has no header")
    expect run_command("x {settings}") == refusal(2, "\"x\": no such file or folder")
  })
}

test "a bad airfield exits with 1" with scenarios {
  with_tool(() => {
    write_file("field.json", `{"name":"x","runways":[]}`)
    expect run_command("log.csv {settings}")
      == refusal(1, "field.json: \"runways\": must list a runway")
  })
}

test "bad limits exit with 1" with scenarios {
  with_tool(() => {
    write_file("school.json", `{"bounces":{"min":2,"max":1}}`)
    expect run_command("log.csv {settings}")
      == refusal(1, "school.json: \"bounces\": min is above max")
  })
}

test "a reader that goes away ends the tool with 141" with scenarios {
  with_tool(() => {
    process = start_command("log.csv {settings}")
    process.close_output()
    expect process.wait_for_exit(1m) == 141
  })
}
