// Pauses and replays that have a damaged or a missing action.
import server/scenarios { CommandResult }
import ./command {
  Setup, example, expect_golden, golden, last_line, read_lines, refusal, run_log, short_log,
  skipping, with_tool,
}
import ./log { LogReader }
import ./logger { Interruptions, Line, lines_with }
import ./timeline { Timeline }

test "a damaged pause or replay refuses the log if its rows would pass for flight" with scenarios {
  row = each("NaN,,,,,,pause", "3,,,,,,pau", "3,replay", "3,,,,,,repl")
  ending = each("", "x,,,,,,resume\n", "5,,,,,,pause\n6,,,,,,resume\n")
  with_tool(() => {
    expect run_log("{short_log}{row}\n4,0,0,9,0,0,\n{ending}", skipping)
      == refusal_of_a_damaged_start(4)
  })
}

fn refusal_of_a_damaged_start(line: Int) -> CommandResult {
  refusal(
    1,
    "log.csv: line {line}: a damaged row may begin a pause or a replay, so it isn't known which rows were flown",
  )
}

test "a damaged pause refuses the log, though a replay shows an earlier resume" with scenarios {
  with_tool(() => {
    expect run_log(golden("damaged_pause.csv"), skipping) == refusal_of_a_damaged_start(75)
  })
}

test "the end of a damaged pause is refused as one with no start" with scenarios {
  with_tool(() => {
    expect run_log("{short_log}NaN,,,,,,pause\n4,0,0,9,0,0,\n5,,,,,,resume\n", skipping) == refusal(
      1,
      "log.csv: line 6: resume without a pause, so it isn't known which rows were paused",
    )
  })
}

test "a damaged action that hides no row is left out" with scenarios {
  rows = each(
    "3,,,,,,pau",
    "3,,,,,,pause\nx,,,,,,pause\n4,0,0,9,0,0,\n5,,,,,,resume\n6,0,0,9,0,0,",
    "3,,,,,,replay\nx,,,,,,replay\n5,,,,,,replay_end\n6,0,0,9,0,0,",
    "2,,,,,,pause\n3,,,,,,resume\n4,,,,,,replay\n2,,,,,,pau\n2,0,0,9,0,0,\n3,,,,,,resume\n"
      + "5,,,,,,replay_end\n6,0,0,9,0,0,",
  )
  with_tool(() => {
    expect last_line(run_log(short_log + rows, skipping))
      .starts_with("Left out 1 damaged row, at line ")
  })
}

test "a damaged resume is a lost one, and the debrief says what that hides" with scenarios {
  with_tool(() => {
    expect run_log("{short_log}3,,,,,,pause\n4,,,,,,resu\n5,0,0,9,0,0,\n", skipping).stdout
        .lines()[4..]
      == [
        "The log ends in a pause, so nothing after 0:03 counts",
        "Left out 1 damaged row, at line 5",
      ]
  })
}

test "a damaged or missing resume is pointed out, though a replay shows it" with scenarios {
  (log, stdout) = (golden("damaged_resume.csv"), golden("damaged_resume.txt"))
  with_tool(() => {
    expect run_log(log, skipping) == CommandResult { stdout }
    expect run_log(log.replace("34,,,,,,resu\n", ""), each(Setup {}, skipping))
      == CommandResult { stdout: stdout.replace("Left out 1 damaged row, at line 18\n", "") }
  })
}

test "a missing resume is pointed out when the pause is begun again" with scenarios {
  expect_golden("missing_resume")
}

test "a damaged replay_end is pointed out, though the next replay is damaged too" with scenarios {
  expect_golden("damaged_replay_end", skipping)
}

test "a damaged copy of a recorded pause leaves the approach one attempt" with scenarios {
  expect_golden("damaged_recorded_pause", skipping)
}

test "a damaged resume is pointed out, though the next pause is damaged too" with scenarios {
  log = example("lesson.csv").replace("\n523.22,", "\nNaN,").replace("\n595.86,", "\nNaN,")
  with_tool(() => {
    expect run_log(log, Setup { ..skipping, airfield: example("airfield.json") }).stdout
        .lines()[4..6]
      == [
        "A resume or a replay_end may be missing, and nothing from 7:58 to 10:15 counts",
        "Left out 2 damaged rows, the first at line 481",
      ]
  })
}

// Has these rows from line 4, and then a sample at 10 s. A number is a sample's time, and an action
// is damaged if it has an x for its time.
fn log_with(rows: Str) -> Text {
  written = rows.words().map(word => match word.cut(':') {
    (time, some(action)) => "{time},,,,,,{action}\n"
    (time, none) => "{time},0,0,9,0,0,\n"
  })

  "{short_log}{written.join("")}10,0,0,9,0,0,\n"
}

test "a resume that may be a recorded one doesn't end the instructor's damaged pause"
    with scenarios {
  (rows, line) = each(
    ("3:pause 4:resume x:pause 5:replay 2 4:resume 6:replay_end", 6),
    ("3:pause 3:resume x:pause 3:replay 3:pause 3:resume 3:replay_end", 6),
    ("3:pause x:resume 5 x:pause 6:replay 2 3:pause 4:resume 7:replay_end", 7),
    ("x:pause 6:replay 2 3:pause 7:replay_end 8:resume", 4),
    ("3:pause 4:resume 5:replay x:replay_end 6 x:pause x:replay 4:resume 7:replay_end", 9),
    ("3:replay x:replay_end 4:pause 5:resume x:pause x:replay 4:pause 5:resume 6:replay_end", 8),
    (
      "3:pause x:resume 4:replay 4:pause 4:replay_end 4:resume 5:replay 2 x:pause 4:resume 5:replay_end",
      12,
    ),
    (
      "3:pause 3:replay x:replay_end 3:resume 4:replay 4:pause 4:replay_end 4:resume 5 5:replay 2 x:pause 4:resume 5:replay_end",
      15,
    ),
    ("x:pause 3:replay x:replay_end x:resume 5 5:pause 6:replay 7:replay_end 8:resume", 4),
    ("3:pause 4:resume 5:replay 2 x:pause 3:pause 3 4:resume 6:replay_end", 8),
    ("3:pause 4:resume 5:replay x:pause 4:resume 6:replay_end", 7),
    ("3:pause 4:resume 5:replay 2 x:pause x:pause 4:resume 6:replay_end", 8),
    ("3:pause 4:resume 5:replay x:pause 6:replay_end 6:replay 2 4:resume 7:replay_end", 7),
    ("3:replay 3:pause 3:replay_end 4:resume 5:replay 2 x:pause 4:resume 6:replay_end", 10),
    ("3:replay 3:pause 3:replay_end x:resume 5:replay 2 x:pause 4:resume 6:replay_end", 10),
  )
  with_tool(() => {
    expect run_log(log_with(rows), skipping) == refusal_of_a_damaged_start(line)
  })
}

test "a damaged pause that's only shown, or that the instructor ends, is left out" with scenarios {
  rows = each(
    "3:pause 4:resume 5:replay 2 x:pause 3 4:resume 6:replay_end",
    "3:pause 4:resume 5:pause 5:replay 2 x:pause 5:replay_end 6:resume",
    "3:pause x:pause 5:replay 2 6:resume 7:replay_end",
    "x:pause 2:replay 2 2:pause 2:replay_end 8:resume",
  )
  with_tool(() => {
    expect last_line(run_log(log_with(rows), skipping))
      .starts_with("Left out 1 damaged row, at line ")
  })
}

test "a lost end has one line, which covers the samples that it may have hidden" with scenarios {
  (rows, until) = each<(Str, Str?)>(
    ("3:replay x:replay_end 5 x:replay 8:replay_end", "0:08"),
    ("3:pause x:resume 5 6:pause 7 8:resume", "0:06"),
    ("3:pause x:resume 5 6:pause x:resume 7 x:pause 8:resume", "0:08"),
    ("3:pause x:resume 5 6:replay 7:pause 8 9:resume 9:replay_end", "0:07"),
    (
      "3:pause 3:replay x:replay_end 3:resume 4 4:replay 3:pause 4:replay_end 6 x:pause 8:resume",
      "0:08",
    ),
    (
      "x:pause 2:replay 2:pause 2:replay_end 2:resume 3 3:replay 2:pause 2:resume 3:replay_end 5 x:pause 8:resume",
      "0:08",
    ),
    ("3:pause 4 x:resume 6:resume 7 7:pause 8 9:resume", none),
    ("3:pause 4:resume 5:replay 3:pause x:resume 4 8:replay_end", none),
    ("3:pause 6:replay 4:resume 8:replay_end", "0:08"),
    ("3:pause 6:replay 3:resume 8:replay_end", none),
    ("3:pause 6:replay 6:resume 8:replay_end", none),
  )
  with_tool(() => {
    debriefed = run_log(log_with(rows), skipping)
    expect debriefed.exit_code == 0
    expect debriefed.stdout.lines().filter(line => line.ends_with(" counts")) == match until {
      some(to) => ["A resume or a replay_end may be missing, and nothing from 0:03 to {to} counts"]
      none => []
    }
  })
}

// The flight in a log that ends after these lines, or none if it's refused.
fn lesson_of(lines: [Line]) -> Timeline? {
  read_lines(:plain(LogReader.new()), lines.map(line => line.text[..])).lesson catch _ { none }
}

fn Timeline.says_it_lacks(self, time: Int) -> Bool {
  @lost.ends.spans.any((from, to) => from <= time <= to)
    or (not @holds.is_live() and @holds.live_until <= time)
}

test "whichever actions are damaged, a sample that was flown counts or is said not to" (
  interruptions: Interruptions,
  clock_runs: Bool,
) {
  lines = lines_with(interruptions, clock_runs)
  for end in 1..=lines.size {
    lesson = lesson_of(lines[..end]) else continue
    counted = lesson.stretches().flat_map(stretch => stretch.points.map(point => point.time))
    for time in lines[..end].filter_map(line => line.flown_at) {
      expect counted.has(time) or lesson.says_it_lacks(time)
    }
  }
}

test "whatever a replay shows, no row and no time of a damaged pause counts as flying" (
  interruptions: Interruptions,
  clock_runs: Bool,
) {
  lines = lines_with(interruptions, clock_runs)
  for at, line in lines {
    if not line.follows_a_damaged_pause { continue }
    lesson = lesson_of(lines[..=at]) else continue
    if not lesson.holds.is_live() { continue }
    point = lesson.stretches().last()?.points.last() else panic("the sample counted")
    expect point.time == line.flown_at and point.step_ms <= 1000
  }
}
