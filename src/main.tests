// These tests run the real main on a simulated machine.
import sim
import server/scenarios { CommandResult, run_command, start_command, write_file }
import ./command {
  Setup, example, expect_golden, golden, header, last_line, read_lines, refusal, run_log, settings,
  short_log, skipping, with_tool,
}
import ./export { HeightUnit, Separator, SpeedUnit }
import ./log { Action, Flags, Row }
import ./pilot { Pilot }
import ./stopwatch { TimeUnit }
import ./timeline { Timeline }
import ./trail { Cut }
import ./totals

test "the log comes from a file or from standard input" with scenarios {
  stdout = "Debrief at Test Field\n0 attempts\n0 complete circuits\nFlew 0.0 nm in 0:02\n"
  with_tool(() => {
    expect run_command("log.csv {settings}") == CommandResult { stdout }
    expect run_command("- {settings}", input: short_log) == CommandResult { stdout }
  })
}

test "the example lesson" with scenarios {
  with_tool(() => {
    expect run_log(example("lesson.csv"), Setup { airfield: example("airfield.json") })
      == CommandResult { stdout: example("debrief.txt") }
  })
}

// At this golden airfield, with a limit on just the downwind's height.
fn heights_at(airfield: Str) -> Setup {
  Setup {
    airfield: golden("{airfield}.json"),
    limits: `{"downwind_height_error_ft":{"min":-100,"max":100}}`,
  }
}

test "an orbit is part of the downwind leg, whose height is marked" with scenarios {
  expect_golden(each("high_downwind", "low_downwind", "paused_orbit"), heights_at("airfield"))
}

test "an orbit across the centerline keeps its legs, and hides no height" with scenarios {
  expect_golden("across_the_centerline", heights_at("airfield"))
}

test "only the last downwind leg that comes abeam is judged" with scenarios {
  expect_golden(each("overhead_join", "long_detour"), heights_at("airfield"))
}

test "an orbit on a long final isn't a complete circuit" with scenarios {
  expect_golden("orbit_on_final", heights_at("airfield"))
}

test "a climb-out from 24 isn't marked as a low downwind for 09" with scenarios {
  expect_golden("climb_out", heights_at("three_runways"))
}

test "a climb away that has already turned has its downwind judged at once" with scenarios {
  expect_golden("climb_away_on_downwind", heights_at("airfield"))
}

test "a replay that shows a reposition with a new time leaves the approach one attempt"
    with scenarios {
  expect_golden("replayed_reposition", heights_at("airfield"))
}

test "a reposition in a replay that moves the aircraft cuts off the approach" with scenarios {
  expect_golden("reposition_in_a_replay", heights_at("airfield"))
}

test "a touch-and-go with a failed airspeed isn't a full stop" with scenarios {
  expect_golden("failed_airspeed", heights_at("airfield"))
}

test "a landing that's left out for its failed airspeed gets a warning" with scenarios {
  expect_golden("failed_airspeed_after_a_reposition", heights_at("airfield"))
}

test "a right-hand circuit is on the correct side of a right-hand runway" with scenarios {
  expect_golden("right_hand_circuit", heights_at("right_hand_for_09"))
}

test "a go-around from 1,100 ft under a 1,500 ft circuit is an attempt" with scenarios {
  expect_golden("high_go_around", heights_at("high_circuit"))
}

test "an export may be padded, above the sea, metric, or cross midnight" with scenarios {
  lesson = each("padded_export", "export_over_midnight")
  expect_golden(lesson, Setup {
    airfield: golden("elevated_airfield.json"),
    format: golden("{lesson}.json"),
  })
}

test "an export's paused, replayed and slewing rows aren't flown" with scenarios {
  lesson = each("paused_export", "replayed_export", "slewed_export")
  airfield = golden(each("airfield.json", "elevated_airfield.json"))
  expect_golden(lesson, Setup { airfield, format: golden("{lesson}.json") })
}

test "heights above the sea need the airfield's elevation" with scenarios {
  with_tool(() => {
    expect run_log(golden("export_over_midnight.csv"), Setup {
      format: golden("export_over_midnight.json"),
    }) == refusal(1, "field.json: elevation_ft is required, since the format has above_sea")
  })
}

test "a mistake in an export exits with 1, and gives its line and its column" with scenarios {
  flags = """
    Time,Lat,Lon,AGL,IAS,Ground,Frozen,Replay,Slew
    0,52,-1.01893,380,68,0,0,0,0
    1,52,-1.0184,367.7,71,0,0,0,0
    2,52,-1.01784,355.4,74,0,maybe,0,0
    3,52,-1.01727,343.2,77,0,0,0,0
    """
  clock = """
    UTC;Lat;Lon;Alt;IAS;Ground
    0:00:01;52;-1,01893;241,554;125,936;0
    0:00:02;52;-1,0184;237,80496;131,492;0
    0:00:03;52;-1,01784;234,05592;137,048;0
    23:59:59;52;-1,01727;230,33736;142,604;0
    """
  with_flags = Setup { format: golden("slewed_export.json") }
  with_clock = Setup {
    airfield: golden("elevated_airfield.json"),
    format: golden("export_over_midnight.json"),
  }

  with_tool(() => {
    expect run_log(flags, with_flags)
      == refusal(1, "log.csv: line 4: Frozen must be true, false or a number")
    expect run_log(clock, with_clock)
      == refusal(1, "log.csv: line 5: UTC is earlier than in the last live row")
    expect run_log(short_log, with_flags)
      == refusal(1, "log.csv: line 1: the header has no column Time")
    expect run_log("", with_flags) == refusal(1, "log.csv: the log has no header")
  })
}

test "a bad format exits with 1, and a missing one with 2" with scenarios {
  good = `{"time":"time_s","time_unit":"s","latitude":"latitude","longitude":"longitude",`
    + `"height":"height_ft","height_unit":"ft","speed":"speed_kt","speed_unit":"kt",`
    + `"on_ground":["on_ground"]}`
  (part, mistake, entry) = each(
    (`"time_unit":"s",`, "", "time_unit"),
    (`{`, `{"pause":"Frozen",`, "pause"),
    (`{`, `{"separator":":",`, "separator"),
    (`{`, `{"separator":"tab",`, "separator"),
    (`"s"`, `"min"`, "time_unit"),
    (`"ft"`, `"yd"`, "height_unit"),
    (`"kt"`, `"kmh"`, "speed_unit"),
    (`["on_ground"]`, "[]", "on_ground"),
  )
  with_tool(() => {
    line = "log.csv --format format.json {settings}"
    expect run_command(line) == refusal(2, "\"format.json\": no such file or folder")
    write_file("format.json", good)
    expect run_command(line) == run_command("log.csv {settings}")

    write_file("format.json", good.replace(part, mistake))
    refused = run_command(line)
    expect refused.exit_code == 1 and refused.stdout == ""
    expect refused.stderr.starts_with("debrief: format.json: ") and refused.stderr.contains(entry)
  })
}

test "an unknown separator is told the choices, as JSON spells them" with scenarios {
  format = golden("export_over_midnight.json").replace(`";"`, each(`":"`, "9"))
  with_tool(() => {
    write_file("format.json", format)
    expect run_command("log.csv --format format.json {settings}")
      == refusal(1, `format.json: "separator": must be ",", ";", "|" or "\t"`)
  })
}

test "every choice that a bad format is offered can be pasted into it" with scenarios {
  good = golden("export_over_midnight.json")
  entry = each("time_unit", "height_unit", "speed_unit", "separator")
  value = "\"{entry}\": {json.quote(json.parse(good).at(entry).text())}"
  with_tool(() => {
    write_file("format.json", good.replace(value, "\"{entry}\": \"?\""))
    message = run_command("log.csv --format format.json {settings}").stderr
    choices = message.cut_text("must be ").1 else panic("it gives the choices")
    for choice in choices.trim().replace(" or ", ", ").split_text(", ") {
      pasted = good.replace(value, "\"{entry}\": \"{choice.trim_chars("\"")}\"")
      expect json.try_decode<Format>(pasted) is not none
    }
  })
}

test "a position that's repeated for 2 s at a touchdown isn't a stop, and one for 3 s is"
    with scenarios {
  (log, stdout) = (golden("repeated_position.csv"), golden("repeated_position.txt"))
  with_tool(() => {
    expect run_log(log) == CommandResult { stdout }
    expect run_log(log.replace("54,52.0,-0.99535,", "54,52.0,-0.9965,"))
      == CommandResult { stdout: stdout.replace("touch-and-go", "full stop") }
  })
}

test "a repeated position changes no outcome, runway or circuit in the example" with scenarios {
  at = each(27, 270, 502) - 1
  var lines = example("lesson.csv").lines().map(line => line.split(',').map(cell => "{cell}"))
  for column in [1, 2] { lines[at][column] = lines[at - 1][column] }
  with_tool(() => {
    log = lines.map(cells => cells.join(",")).join("\n")
    expect headlines(run_log(log, Setup { airfield: example("airfield.json") }).stdout)
      == headlines(example("debrief.txt"))
  })
}

// The counts of a debrief, and the heading of each attempt.
fn headlines(text: Str) -> List<Str> {
  text.lines()[..3] + text.lines().filter(line => line.starts_with("Attempt "))
}

test "a downwind that sags by 99 ft isn't an approach, and a final that loses 100 ft is"
    with scenarios {
  (lesson, airfield) = each(("sagging_downwind", "parallel_strip"), ("high_approach", "airfield"))
  expect_golden(lesson, Setup { airfield: golden("{airfield}.json") })
}

test "a circuit at 105 kt isn't cut where two rows share a whole second" with scenarios {
  expect_golden("whole_seconds")
}

test "marks are listed in the order in which they began, on past the hour" with scenarios {
  limits = example("school.json").replace(`_ft": 300`, `_ft": 500`)
  expect_golden("outside_many_limits", Setup { limits })
}

test "damaged rows are left out and counted, and over 10 s of them is a gap" with scenarios {
  expect_golden(each("damaged_readings", "cut_short", "damaged_gap"), skipping)
}

test "an export's times count from the first live row that's kept" with scenarios {
  expect_golden("damaged_export", Setup { ..skipping, format: golden("damaged_export.json") })
}

test "without the option, a damaged row refuses the log" with scenarios {
  with_tool(() => {
    expect run_log(golden("damaged_readings.csv"))
      == refusal(1, "log.csv: line 12: height_ft must be a number from -1000000 to 1000000")
  })
}

test "a log with no damaged row gets the same debrief with the option" with scenarios {
  mended = golden("damaged_readings.csv")
    .replace("NaN", "345.4")
    .replace("335.3,,", "335.3,79,")
    .replace(",999,", ",52.0,")
  stdout =
    golden("damaged_readings.txt").replace("Left out 3 damaged rows, the first at line 12\n", "")
  with_tool(() => {
    expect run_log(mended, each(Setup {}, skipping)) == CommandResult { stdout }
  })
}

test "any other mistake still refuses the log, with its own line" with scenarios {
  backward = header + """
    0.0,52.0,-1.02475,450.0,68,0,
    1.0,52.0,-1.02425,439.9,67,0,
    2.0,52.0,-1.02375,NaN,67,0,
    3.0,52.0,-1.02325,420.5,67,0,
    4.0,52.0,-1.02275,411.1,67,0,
    5.0,52.0,-1.02224,401.8,67,0,
    1,52.0,-1.02174,392.7,67,0,
    7.0,52.0,-1.02124,383.6,67,0,
    """
  with_tool(() => {
    expect run_log(backward, skipping)
      == refusal(1, "log.csv: line 8: time_s goes backward outside a pause or a replay")
    expect run_log("time_s\n1", skipping)
      == refusal(1, "log.csv: line 1: the header has no column latitude")
    expect run_log("{short_log}3,0\n4,\"0", skipping)
      == refusal(1, "log.csv: the log ends inside quotes")
  })
}

test "a damaged row has the line that its refusal would, even in a pause" with scenarios {
  with_tool(() => {
    expect last_line(run_log("note,{header}\n\"two\nlines\",NaN,0,0,9,0,0,\n", skipping))
      == "Left out 1 damaged row, at line 4"
    expect last_line(run_log("{short_log}3,,,,,,pause\n4,0\n", skipping))
      == "Left out 1 damaged row, at line 5"
    expect last_line(run_log(header + "\n".repeat(1000) + "x\n".repeat(1500), skipping))
      == "Left out 1,500 damaged rows, the first at line 1002"
  })
}

test "rows that an open quote took in aren't left out as one" with scenarios {
  (opening, closing) =
    each((`1,"0`, `3,"`), (`1,0,0,9,0,0,"pa`, `3,"`), (`1,0,0,9,0,0,2,"0`, `3,"0",0,9,0,0,`))
  log = "{header}{opening}\n2,0,0,9,0,0,\n{closing}\n4,0,0,9,0,0,\n"
  with_tool(() => {
    refused = run_log(log, skipping)
    expect refused.stderr.starts_with("debrief: log.csv: line 4: ")
    expect refused == run_log(log)
  })
}

test "a line with too many cells is left out, whatever its quotes hold" with scenarios {
  with_tool(() => {
    expect last_line(run_log("{short_log}3,0,0,9,0,0,,{each(`5"`, `"a,b,c,d,e,f,g"`)}\n", skipping))
      == "Left out 1 damaged row, at line 4"
  })
}

// Why each stretch ended, and the seconds and meters that were flown.
fn Intake.flown(self) -> (List<Cut>, Int, Int) {
  total = totals.total_flown(@lesson.stretches())
  (@lesson.stretches().map(stretch => stretch.cut), total.ms / 1000, total.mm / 1000)
}

// Has these rows between two that are 2 s and 111 m apart, and flies 1 s and 55 m after them.
fn around(rows: Str, feet: Int = 500) -> Intake {
  text = "{header}0,0,0,500,65,0,\n{rows}\n2,0,0.001,{feet},65,0,\n3,0,0.0015,{feet},65,0,"
  read_lines(:plain(LogReader.new()), text.lines())
}

test "a reposition in a damaged row adds no distance, however small it is" {
  row = each("NaN,,,,,,reposition", "1,,,,,,repos", "1,reposition", "1,0,01,,,,,,reposition")
  expect around("1,,,,,,paws").flown() == ([:end_of_log], 3, 166)
  expect around(row).flown() == ([:reposition, :end_of_log], 1, 55)
  expect around(row, feet: 1500).flown() == ([:jump, :end_of_log], 1, 55)
  expect around("0,,,,,,replay\n{row}\n0,,,,,,replay_end").flown() == ([:end_of_log], 3, 55)
  expect around(row).damage.count == 1
}

test "a damaged reposition is an action between two samples in one whole second" with scenarios {
  log = golden("damaged_reposition.csv")
  with_tool(() => {
    expect run_log(log, skipping) == CommandResult { stdout: golden("damaged_reposition.txt") }

    // With no action between them, the same move of 100 m could have been flown.
    expect run_log(log.replace(",reposition", ","), skipping).stdout
      .contains("\n1 attempt: 1 full stop\n")
  })
}

// The same in an export, whose rows end with the flags for a pause, a replay and a slew.
fn around_in_an_export(rows: Str, feet: Int = 500) -> Intake {
  format = json.decode<Format>(golden("slewed_export.json"))
  text = """
    Time,Lat,Lon,AGL,IAS,Ground,Frozen,Replay,Slew
    0,0,0,500,65,0,0,0,0
    {rows}
    2,0,0.001,{feet},65,0,0,0,0
    3,0,0.0015,{feet},65,0,0,0,0
    """
  read_lines(:export(ExportReader.new(format, none)), text.lines())
}

test "a damaged row that's still flagged doesn't count as flying" {
  held = around_in_an_export(each(",,,,,,1,0,NaN", ",,,,,,,1,0", ",,,,,,1", ",,,,,,0,true,"))
  expect held.flown() == ([:end_of_log], 1, 55) and held.damage.count == 1
}

test "a slew in a damaged row cuts the flight, unless it's in a replay" {
  row = each(",,,,,,x,0,1", ",,,,,,0,x,1")
  expect around_in_an_export(row).flown() == ([:reposition, :end_of_log], 1, 55)
  expect around_in_an_export(row, feet: 1500).flown() == ([:jump, :end_of_log], 1, 55)
  expect around_in_an_export(",,,,,,0,1,0\n,,,,,,0,x,1").flown() == ([:end_of_log], 1, 55)
}

test "the step over a damaged row that shows no flag has its time and its distance" {
  row = each(
    "1,0,0,NaN,65,0,0,0,0",
    "1,0,0,500,65,0,x,0,0",
    "1,0",
    "1,0,01,0,0,500,65,1,0,0,0",
    ",,,,,,8000",
  )
  expect around_in_an_export(row).flown() == ([:end_of_log], 3, 166)
}

test "a damaged pause or replay refuses the log if its rows would pass for flight" with scenarios {
  row = each("NaN,,,,,,pause", "3,,,,,,pau", "3,replay", "3,,,,,,repl")
  ending = each("", "x,,,,,,resume\n", "5,,,,,,pause\n6,,,,,,resume\n")
  with_tool(() => {
    expect run_log("{short_log}{row}\n4,0,0,9,0,0,\n{ending}", skipping)
      == refusal_of_a_damaged_start(4)
  })
}

fn refusal_of_a_damaged_start(line: Int) -> CommandResult {
  refusal(
    1,
    "log.csv: line {line}: a damaged row may begin a pause or a replay, so it isn't known which rows were flown",
  )
}

test "a damaged pause refuses the log, though a replay shows an earlier resume" with scenarios {
  with_tool(() => {
    expect run_log(golden("damaged_pause.csv"), skipping) == refusal_of_a_damaged_start(75)
  })
}

test "the end of a damaged pause is refused as one with no start" with scenarios {
  with_tool(() => {
    expect run_log("{short_log}NaN,,,,,,pause\n4,0,0,9,0,0,\n5,,,,,,resume\n", skipping) == refusal(
      1,
      "log.csv: line 6: resume without a pause, so it isn't known which rows were paused",
    )
  })
}

test "a damaged action that hides no row is left out" with scenarios {
  rows = each(
    "3,,,,,,pau",
    "3,,,,,,pause\nx,,,,,,pause\n4,0,0,9,0,0,\n5,,,,,,resume\n6,0,0,9,0,0,",
    "3,,,,,,replay\nx,,,,,,replay\n5,,,,,,replay_end\n6,0,0,9,0,0,",
    "2,,,,,,pause\n3,,,,,,resume\n4,,,,,,replay\n2,,,,,,pau\n2,0,0,9,0,0,\n3,,,,,,resume\n"
      + "5,,,,,,replay_end\n6,0,0,9,0,0,",
  )
  with_tool(() => {
    expect last_line(run_log(short_log + rows, skipping))
      .starts_with("Left out 1 damaged row, at line ")
  })
}

test "a damaged resume is a lost one, and the debrief says what that hides" with scenarios {
  with_tool(() => {
    expect run_log("{short_log}3,,,,,,pause\n4,,,,,,resu\n5,0,0,9,0,0,\n", skipping).stdout
        .lines()[4..]
      == [
        "The log ends in a pause, so nothing after 0:03 counts",
        "Left out 1 damaged row, at line 5",
      ]
  })
}

test "a damaged or missing resume is pointed out, though a replay shows it" with scenarios {
  (log, stdout) = (golden("damaged_resume.csv"), golden("damaged_resume.txt"))
  with_tool(() => {
    expect run_log(log, skipping) == CommandResult { stdout }
    expect run_log(log.replace("34,,,,,,resu\n", ""), each(Setup {}, skipping))
      == CommandResult { stdout: stdout.replace("Left out 1 damaged row, at line 18\n", "") }
  })
}

test "a missing resume is pointed out when the pause is begun again" with scenarios {
  expect_golden("missing_resume")
}

test "a damaged replay_end is pointed out, though the next replay is damaged too" with scenarios {
  expect_golden("damaged_replay_end", skipping)
}

test "a damaged copy of a recorded pause leaves the approach one attempt" with scenarios {
  expect_golden("damaged_recorded_pause", skipping)
}

test "a damaged resume is pointed out, though the next pause is damaged too" with scenarios {
  log = example("lesson.csv").replace("\n523.22,", "\nNaN,").replace("\n595.86,", "\nNaN,")
  with_tool(() => {
    expect run_log(log, Setup { ..skipping, airfield: example("airfield.json") }).stdout
        .lines()[4..6]
      == [
        "A resume or a replay_end may be missing, and nothing from 7:58 to 10:15 counts",
        "Left out 2 damaged rows, the first at line 481",
      ]
  })
}

// Has these rows from line 4, and then a sample at 10 s. A number is a sample's time, and an action
// is damaged if it has an x for its time.
fn log_with(rows: Str) -> Text {
  written = rows.words().map(word => match word.cut(':') {
    (time, some(action)) => "{time},,,,,,{action}\n"
    (time, none) => "{time},0,0,9,0,0,\n"
  })

  "{short_log}{written.join("")}10,0,0,9,0,0,\n"
}

test "a resume that may be a recorded one doesn't end the instructor's damaged pause"
    with scenarios {
  (rows, line) = each(
    ("3:pause 4:resume x:pause 5:replay 2 4:resume 6:replay_end", 6),
    ("3:pause 3:resume x:pause 3:replay 3:pause 3:resume 3:replay_end", 6),
    ("3:pause x:resume 5 x:pause 6:replay 2 3:pause 4:resume 7:replay_end", 7),
    ("x:pause 6:replay 2 3:pause 7:replay_end 8:resume", 4),
    ("3:pause 4:resume 5:replay x:replay_end 6 x:pause x:replay 4:resume 7:replay_end", 9),
    ("3:replay x:replay_end 4:pause 5:resume x:pause x:replay 4:pause 5:resume 6:replay_end", 8),
    (
      "3:pause x:resume 4:replay 4:pause 4:replay_end 4:resume 5:replay 2 x:pause 4:resume 5:replay_end",
      12,
    ),
    (
      "3:pause 3:replay x:replay_end 3:resume 4:replay 4:pause 4:replay_end 4:resume 5 5:replay 2 x:pause 4:resume 5:replay_end",
      15,
    ),
    ("x:pause 3:replay x:replay_end x:resume 5 5:pause 6:replay 7:replay_end 8:resume", 4),
    ("3:pause 4:resume 5:replay 2 x:pause 3:pause 3 4:resume 6:replay_end", 8),
    ("3:pause 4:resume 5:replay x:pause 4:resume 6:replay_end", 7),
    ("3:pause 4:resume 5:replay 2 x:pause x:pause 4:resume 6:replay_end", 8),
    ("3:pause 4:resume 5:replay x:pause 6:replay_end 6:replay 2 4:resume 7:replay_end", 7),
    ("3:replay 3:pause 3:replay_end 4:resume 5:replay 2 x:pause 4:resume 6:replay_end", 10),
    ("3:replay 3:pause 3:replay_end x:resume 5:replay 2 x:pause 4:resume 6:replay_end", 10),
  )
  with_tool(() => {
    expect run_log(log_with(rows), skipping) == refusal_of_a_damaged_start(line)
  })
}

test "a damaged pause that's only shown, or that the instructor ends, is left out" with scenarios {
  rows = each(
    "3:pause 4:resume 5:replay 2 x:pause 3 4:resume 6:replay_end",
    "3:pause 4:resume 5:pause 5:replay 2 x:pause 5:replay_end 6:resume",
    "3:pause x:pause 5:replay 2 6:resume 7:replay_end",
    "x:pause 2:replay 2 2:pause 2:replay_end 8:resume",
  )
  with_tool(() => {
    expect last_line(run_log(log_with(rows), skipping))
      .starts_with("Left out 1 damaged row, at line ")
  })
}

test "a lost end has one line, which covers the samples that it may have hidden" with scenarios {
  (rows, until) = each<(Str, Str?)>(
    ("3:replay x:replay_end 5 x:replay 8:replay_end", "0:08"),
    ("3:pause x:resume 5 6:pause 7 8:resume", "0:06"),
    ("3:pause x:resume 5 6:pause x:resume 7 x:pause 8:resume", "0:08"),
    ("3:pause x:resume 5 6:replay 7:pause 8 9:resume 9:replay_end", "0:07"),
    (
      "3:pause 3:replay x:replay_end 3:resume 4 4:replay 3:pause 4:replay_end 6 x:pause 8:resume",
      "0:08",
    ),
    (
      "x:pause 2:replay 2:pause 2:replay_end 2:resume 3 3:replay 2:pause 2:resume 3:replay_end 5 x:pause 8:resume",
      "0:08",
    ),
    ("3:pause 4 x:resume 6:resume 7 7:pause 8 9:resume", none),
    ("3:pause 4:resume 5:replay 3:pause x:resume 4 8:replay_end", none),
    ("3:pause 6:replay 4:resume 8:replay_end", "0:08"),
    ("3:pause 6:replay 3:resume 8:replay_end", none),
    ("3:pause 6:replay 6:resume 8:replay_end", none),
  )
  with_tool(() => {
    debriefed = run_log(log_with(rows), skipping)
    expect debriefed.exit_code == 0
    expect debriefed.stdout.lines().filter(line => line.ends_with(" counts")) == match until {
      some(to) => ["A resume or a replay_end may be missing, and nothing from 0:03 to {to} counts"]
      none => []
    }
  })
}

// What an instructor does between two spells of flying, and which of its rows are damaged.
type InterruptionKind = pause | replay | replay_in_a_pause | pause_in_a_replay
type Back = Int where 0 <= it <= 12

data Interruption {
  kind: InterruptionKind,
  damages_pause: Bool,
  damages_resume: Bool,
  damages_replay: Bool,  // only after a damaged replay_end, so that it hides that loss
  damages_replay_end: Bool,
  rewind: Back,  // a replay goes back this many rows, and shows them all but the last `unshown`
  unshown: Back?,
}

type Interruptions = List<Interruption> where 1 <= it.size <= 4

data Line {
  text: Text,
  flown_at: Int? = none,                  // the time of a sample that was really flown
  follows_a_damaged_pause: Bool = false,  // of a sample in that pause, or in the flying after it
}

// Writes the log of a straight flight, at a row a second. Its clock may stand still in a hold.
data Logger {
  clock_runs: Bool,
  second: Int = 0,
  flown_seconds: Int = 0,
  has_damaged_an_end: Bool = false,  // of the latest replay
  follows_a_damaged_pause: Bool = false,
  lines: List<Line> = [Line { text: header.trim() }],
  recording: List<Text> = [],
}

fn Logger.sample(self) -> Text { "{@second},0,{F64(@flown_seconds) * 0.0003},500,65,0," }

fn Logger.fly(edit self) {
  for _ in 0..2 {
    @second += 1
    @flown_seconds += 1
    @lines.push(Line {
      text: @sample(),
      flown_at: @second * 1000,
      follows_a_damaged_pause: @follows_a_damaged_pause,
    })

    @recording.push(@sample())
  }
}

fn Logger.wait(edit self) {
  if @clock_runs { @second += 1 }
  @lines.push(Line { text: @sample(), follows_a_damaged_pause: @follows_a_damaged_pause })
}

fn Logger.act(edit self, action: Action, is_damaged: Bool = false, is_recorded: Bool = true) {
  text = "{@second},,,,,,{action.name}"
  @lines.push(Line { text: if is_damaged { "NaN,,,,,,{action.name}" } else { text } })
  if is_recorded { @recording.push(text) }
}

fn Logger.replay(edit self, hold: Interruption) {
  shown = @recording.last_items(hold.rewind)
  rows = copy shown[..max(shown.size - (hold.unshown else 0), 0)]
  pause_at = if hold.kind is :pause_in_a_replay { Sim.below(rows.size + 1) } else { -1 }
  @act(:replay, hold.damages_replay and @has_damaged_an_end, is_recorded: false)
  if @clock_runs { @second += 1 }
  for at in 0..=rows.size {
    if at == pause_at { @act(:pause, hold.damages_pause, is_recorded: false) }
    if rows.get(at) is some(text) { @lines.push(Line { text }) }
  }

  @act(:replay_end, hold.damages_replay_end, is_recorded: false)
  @has_damaged_an_end = hold.damages_replay_end
}

fn lines_with(interruptions: Interruptions, clock_runs: Bool) -> List<Line> {
  var logger = Logger { clock_runs }
  logger.fly()
  for hold in interruptions {
    logger.follows_a_damaged_pause = hold.damages_pause and hold.kind is not :replay
    if hold.kind is :pause | :replay_in_a_pause {
      logger.act(:pause, hold.damages_pause)
      if clock_runs { logger.second += 1 }
    }

    if hold.kind is not :pause { logger.replay(hold) }
    if hold.kind is not :replay {
      if Sim.below(2) == 0 { logger.wait() }
      logger.act(:resume, hold.damages_resume)
    }

    logger.fly()
  }

  logger.lines
}

// The flight in a log that ends after these lines, or none if it's refused.
fn lesson_of(lines: [Line]) -> Timeline? {
  read_lines(:plain(LogReader.new()), lines.map(line => line.text[..])).lesson catch _ { none }
}

fn Timeline.says_it_lacks(self, time: Int) -> Bool {
  @lost.ends.spans.any((from, to) => from <= time <= to)
    or (not @holds.is_live() and @holds.live_until <= time)
}

test "whichever actions are damaged, a sample that was flown counts or is said not to" (
  interruptions: Interruptions,
  clock_runs: Bool,
) {
  lines = lines_with(interruptions, clock_runs)
  for end in 1..=lines.size {
    lesson = lesson_of(lines[..end]) else continue
    counted = lesson.stretches().flat_map(stretch => stretch.points.map(point => point.time))
    for time in lines[..end].filter_map(line => line.flown_at) {
      expect counted.has(time) or lesson.says_it_lacks(time)
    }
  }
}

test "whatever a replay shows, no row and no time of a damaged pause counts as flying" (
  interruptions: Interruptions,
  clock_runs: Bool,
) {
  lines = lines_with(interruptions, clock_runs)
  for at, line in lines {
    if not line.follows_a_damaged_pause { continue }
    lesson = lesson_of(lines[..=at]) else continue
    if not lesson.holds.is_live() { continue }
    point = lesson.stretches().last()?.points.last() else panic("the sample counted")
    expect point.time == line.flown_at and point.step_ms <= 1000
  }
}

// Debriefs 15 s of a steady descent on final, which ends at `end_ft`, against this sink rate.
fn descent_debrief(fpm: Int, end_ft: F64, max_fpm: Int) -> Text {
  var rows: Text = header
  for second in 0..=15 {
    longitude = pilot.position(F64(second * 30 - 1000), 0).longitude
    feet = end_ft + F64(fpm * (15 - second)) / 60
    rows += "{second},0,{longitude},{feet.to_fixed(4)},60,0,\n"
  }

  write_file("school.json", "\{\"approach_sink_fpm\":\{\"max\":{max_fpm}}}")
  run_command("- {settings}", input: rows).stdout
}

test "a sink rate just within its limit isn't marked" with scenarios {
  with_tool(() => {
    expect descent_debrief(997, 60, max_fpm: 1000).ends_with("  Left none of the limits\n")
  })
}

type SinkRate = Int where 400 <= it <= 1500
type Thousandths = Int where 0 <= it <= 999

test "the debrief has the sink rate and the height that were logged" (
  fpm: SinkRate,
  thousandths: Thousandths,
) with scenarios {
  with_tool(() => {
    text = descent_debrief(fpm, 60 + F64(thousandths) / 1000, max_fpm: fpm - 1)
    expect text.contains(" approach sink rate {fpm} fpm, above ")
    expect text.contains(" Lowest point: {if thousandths < 500 { 60 } else { 61 }} ft, ")
  })
}

test "a bad log exits with 1, and a missing one with 2" with scenarios {
  with_tool(() => {
    expect run_command("- {settings}", input: "{header}0,0,0,0,0,yes,\n")
      == refusal(1, "-: line 2: on_ground must be 0, 1, false or true")
    expect run_command("- {settings}", input: "{short_log}1,0,0,9,0,0,\n")
      == refusal(1, "-: line 4: time_s goes backward outside a pause or a replay")
    expect run_command("- {settings}", input: "") == refusal(1, "-: the log has no header")
    expect run_command("x {settings}") == refusal(2, "\"x\": no such file or folder")
  })
}

test "a bad airfield exits with 1" with scenarios {
  with_tool(() => {
    write_file("field.json", `{"name":"x","runways":[]}`)
    expect run_command("log.csv {settings}")
      == refusal(1, "field.json: \"runways\": must list a runway")
  })
}

test "bad limits exit with 1" with scenarios {
  with_tool(() => {
    write_file("school.json", `{"bounces":{"min":2,"max":1}}`)
    expect run_command("log.csv {settings}")
      == refusal(1, "school.json: \"bounces\": min is above max")

    write_file("school.json", `{"bounce": {"max": 1}}`)
    expect run_command("log.csv {settings}")
      == refusal(1, "school.json: line 1: bounce isn't allowed here. Did you mean bounces?")
  })
}

test "a reader that goes away ends the tool with 141" with scenarios {
  with_tool(() => {
    process = start_command("log.csv {settings}")
    process.close_output()
    expect process.wait_for_exit(1m) == 141
  })
}

// How a simulator writes its export.
type Start = Int where -2_000_000_000_000_000 <= it <= 2_000_000_000_000_000
type Elevation = Decimal(2) where -1300 <= it <= 15_000
type Column = Int where 0 <= it <= 10

data Simulator {
  separator: Separator = :comma,
  decimal_comma: Bool = false,
  is_padded: Bool = false,
  first_column: Column = 0,
  time_unit: TimeUnit = :s,
  start_micros: Start = 0,
  height_unit: HeightUnit = :ft,
  elevation: Elevation? = none,
  speed_unit: SpeedUnit = :kt,
}

type SixPlaces = Decimal(6)
type ThreePlaces = Decimal(3)

fn Simulator.line(self, cells: [Text]) -> Text {
  order = cells[@first_column..] + cells[..@first_column]
  written = order.map(cell => {
    text = if @decimal_comma { cell.replace(".", ",") } else { cell }
    quoted = if text.has(@separator.character) { "\"{text}\"" } else { text }
    if @is_padded { "  {quoted} " } else { quoted }
  })

  written.join("{Char(@separator.character)}")
}

fn Simulator.time(self, ms: Int) -> Text {
  micros = @start_micros + ms * 1000
  match @time_unit {
    :s => SixPlaces.units(micros).text()
    :ms => ThreePlaces.units(micros).text()
    :clock => {
      // Most lessons start just before midnight.
      of_day = (@start_micros % 600_000_000 + ms * 1000).floor_mod(86_400_000_000)
      (minutes, seconds) = (of_day / 60_000_000, SixPlaces.units(of_day % 60_000_000).text())
      "{minutes / 60}:{(minutes % 60).zero_pad(2)}:{seconds.pad_start(9, '0')}"
    }
  }
}

fn Simulator.row(self, row: Row, flags: Flags = Flags {}, height: Text? = none) -> Text {
  :sample(sample) = row.event else panic("an export has no actions")
  feet = log.float_feet(sample.height) + F64(@elevation else 0)
  per_knot = match @speed_unit {
    :kt => 1.0
    :mph => 1.150779
    :kmh => 1.852
    :mps => 0.514444
  }

  // The aircraft rocks from one wheel to the other.
  is_left = row.time % 2000 == 0
  @line([
    @time(row.time),
    "{sample.position.latitude}",
    "{sample.position.longitude}",
    height else (if @height_unit is :m { feet * 0.3048 } else { feet }).to_fixed(6),
    (F64(sample.speed) * per_knot).to_fixed(2),
    if sample.is_on_ground and is_left { "812.6" } else { "0.0" },
    "{sample.is_on_ground and not is_left}",
    "{flags.is_paused}",
    "{flags.is_replaying}",
    "{flags.is_slewing}",
    "replay",
  ])
}

fn Simulator.debrief(self, rows: [Text], skips_damage: Bool = false) -> Text {
  format = Format {
    separator: @separator,
    decimal_comma: @decimal_comma,
    time: "T",
    time_unit: @time_unit,
    latitude: "Lat",
    longitude: "Lon",
    height: "Alt",
    height_unit: @height_unit,
    above_sea: @elevation is not none,
    speed: "IAS",
    speed_unit: @speed_unit,
    on_ground: ["Left", "Right"],
    paused: "P",
    replaying: "R",
    slewing: "S",
  }

  source = Source.export(ExportReader.new(format, @elevation.map(feet => F64(feet))))
  names = @line(["T", "Lat", "Lon", "Alt", "IAS", "Left", "Right", "P", "R", "S", "action"])
  whole = read_lines(source, [names[..]] + rows.map(row => row[..]), skips_damage)
  report.debrief(pilot.field(), pilot.school(), whole.lesson, whole.damage)
}

// A circuit that's too high and too fast, and ends in a bounce and a full stop.
fn circuit() -> Pilot {
  var student = Pilot.lined_up()
  student.take_off()
  student.fly_to_final(downwind_height: 1150)
  student.descend_to(0, knots: 78)
  student.bounce(5)
  student.stop()
  student
}

test "the same flight gets the same debrief, whatever its columns, units and starting time" (
  simulator: Simulator,
) {
  student = circuit()
  expect simulator.debrief(student.rows.map(row => simulator.row(row))) == student.debrief()
}

type Place = Int where 0 <= it <= 280

test "a replayed landing makes no attempt, wherever it's shown and whatever else it's flagged as" (
  place: Place,
  is_paused: Bool,
  is_slewing: Bool,
) {
  (simulator, rows) = (Simulator {}, circuit().rows)
  live = rows.map(row => simulator.row(row))
  replay =
    rows[200..].map(row => simulator.row(row, Flags { is_replaying: true, is_paused, is_slewing }))

  // The simulator comes back to the row at which it stopped, so not a moment of the flight is lost.
  expect simulator.debrief(live[..=place] + replay + live[place..]).lines()[..4]
    == simulator.debrief(live).lines()[..4]
}

// What a busy logger does to a run of rows.
type Fault = bad_height | cut_short | extra_cell
type RunLength = Int where 1 <= it <= 12
type Faults = List<(Place, RunLength, Fault)> where it.size <= 4

fn fault_at(faults: Faults, at: Int) -> Fault? {
  faults.first_where(((first, length, _)) => first <= at < first + length)?.2
}

// The debrief, with a last line in its summary for the rows at these places.
fn with_left_out(text: Str, places: [Int]) -> Text {
  first = places.first() else return text
  line = if places.size == 1 {
    "Left out 1 damaged row, at line {first + 2}"
  } else {
    "Left out {places.size} damaged rows, the first at line {first + 2}"
  }

  (top, rest) = text.cut_text("\n\n")
  "{top}\n{line}\n\n{rest else panic("the lesson has a flight")}"
}

test "an export's damaged rows are counted, and the rest is as if they'd been deleted" (
  simulator: Simulator,
  faults: Faults,
) {
  var written = List<Text>(), kept = List<Text>(), places = List<Int>()
  separator = "{Char(simulator.separator.character)}"
  for at, row in circuit().rows {
    line = simulator.row(row)
    written.push(match fault_at(faults, at) {
      none => line
      some(:bad_height) => simulator.row(row, height: "NaN")
      some(:cut_short) =>
        Simulator { ..simulator, first_column: 0 }.line([simulator.time(row.time)])
      some(:extra_cell) => "{line}{separator}1"
    })

    if fault_at(faults, at) is none { kept.push(line) } else { places.push(at) }
  }

  expect simulator.debrief(written, skips_damage: true)
    == with_left_out(simulator.debrief(kept), places)
}

test "the example lesson's damaged samples are counted, and the rest is as if they'd been deleted" (
  faults: Faults,
  start: Place,
) with scenarios {
  var written: Text = header, kept: Text = header, places = List<Int>()
  for at, line in example("lesson.csv").lines()[1..] {
    fault = if line.ends_with(",") { fault_at(faults, at - 2 * start) } else { none }
    written += match fault {
      none => "{line}\n"
      some(:bad_height) => "{line.cut(',').0},52,-1,NaN,65,0,\n"
      some(:cut_short) => "{line.first_bytes(1 + at % (line.size - 1))}\n"
      some(:extra_cell) => "{line},1\n"
    }

    if fault is none { kept += "{line}\n" } else { places.push(at) }
  }

  airfield = example("airfield.json")
  with_tool(() => {
    stdout = with_left_out(run_log(kept, Setup { airfield }).stdout, places)
    expect run_log(written, Setup { ..skipping, airfield }) == CommandResult { stdout }
  })
}
