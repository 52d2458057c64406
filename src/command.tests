// Runs the real main on a simulated machine, for the tests.
import json
import server/scenarios { CommandResult, run_command, write_file }
import ./intake { Intake, Source }
import ./main
import ./pilot

pub const header = "time_s,latitude,longitude,height_ft,speed_kt,on_ground,action\n"
pub const short_log = "{header}0,0,0,9,0,0,\n2,0,0,9,0,0,\n"
pub const settings = "--airfield field.json --limits school.json"

const examples = embed "../example/"

// Each lesson is a log, NAME.csv, with its debrief in NAME.txt, and an export's format in
// NAME.json. The other JSON files are airfields.
const goldens = embed "golden/"

pub fn example(name: Str) -> Text {
  (examples.first_where(file => file.0 == name)
    else panic("there's no such example")).1.utf8_lossy()
}

pub fn golden(name: Str) -> Text {
  (goldens.first_where(file => file.0 == name)
    else panic("there's no such golden file")).1.utf8_lossy()
}

// The machine starts with a short log, and the test pilot's airfield and limits.
pub fn with_tool(scene: fn()) {
  scenarios.run(
    main.main,
    autostart: false,
    files: [
      ("log.csv", short_log),
      ("field.json", json.encode(pilot.field())),
      ("school.json", json.encode(pilot.school())),
    ],
    scene,
  )
}

// The files that go with a log, as text, and the option.
pub data Setup {
  airfield: Text = golden("airfield.json"),
  limits: Text = example("school.json"),
  format: Text? = none,
  skips_damage: Bool = false,
}

pub const skipping = Setup { skips_damage: true }

pub fn run_log(log: Str, setup: Setup = Setup {}) -> CommandResult {
  write_file("log.csv", log)
  write_file("field.json", setup.airfield)
  write_file("school.json", setup.limits)
  var line: Text = "log.csv {settings}"
  if setup.format is some(format) {
    write_file("format.json", format)
    line += " --format format.json"
  }

  run_command(if setup.skips_damage { "{line} --skip-damaged" } else { line })
}

pub fn expect_golden(lesson: Str, setup: Setup = Setup {}) {
  with_tool(() => {
    expect run_log(golden("{lesson}.csv"), setup)
      == CommandResult { stdout: golden("{lesson}.txt") }
  })
}

pub fn refusal(exit_code: u8, message: Str) -> CommandResult {
  CommandResult { exit_code, stderr: "debrief: {message}\n" }
}

// The last line of the summary of a log that has no attempt.
pub fn last_line(ran: CommandResult) -> Text { ran.stdout.lines().last() else "" }

// Reads a log with no machine, which is quicker, and gives its timeline to look at.
pub fn read_lines(take source: Source, lines: [Str], skips_damage: Bool = true) -> Intake {
  var so_far = Intake.new(source, skips_damage)
  for line in lines { so_far.add_line(line) }
  so_far.finish()
  so_far
}
