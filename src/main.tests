// The command's files, messages and exit codes.
import server/scenarios { CommandResult, run_command, start_command, write_file }
import ./command {
  Setup, example, golden, header, refusal, run_log, settings, short_log, with_tool,
}

test "the log comes from a file or from standard input" with scenarios {
  stdout = "Debrief at Test Field\n0 attempts\n0 complete circuits\nFlew 0.0 nm in 0:02\n"
  with_tool(() => {
    expect run_command("log.csv {settings}") == CommandResult { stdout }
    expect run_command("- {settings}", input: short_log) == CommandResult { stdout }
  })
}

test "the example lesson" with scenarios {
  with_tool(() => {
    expect run_log(example("lesson.csv"), Setup { airfield: example("airfield.json") })
      == CommandResult { stdout: example("debrief.txt") }
  })
}

test "a bad log exits with 1, and a missing one with 2" with scenarios {
  with_tool(() => {
    expect run_command("- {settings}", input: "{header}0,0,0,0,0,yes,\n")
      == refusal(1, "-: line 2: on_ground must be 0, 1, false or true")
    expect run_command("- {settings}", input: "{short_log}1,0,0,9,0,0,\n")
      == refusal(1, "-: line 4: time_s goes backward outside a pause or a replay")
    expect run_command("- {settings}", input: "") == refusal(1, "-: the log has no header")
    expect run_command("x {settings}") == refusal(2, "\"x\": no such file or folder")
  })
}

test "a bad airfield exits with 1" with scenarios {
  with_tool(() => {
    write_file("field.json", `{"name":"x","runways":[]}`)
    expect run_command("log.csv {settings}")
      == refusal(1, "field.json: \"runways\": must list a runway")
  })
}

test "bad limits exit with 1" with scenarios {
  with_tool(() => {
    write_file("school.json", `{"bounces":{"min":2,"max":1}}`)
    expect run_command("log.csv {settings}")
      == refusal(1, "school.json: \"bounces\": min is above max")

    write_file("school.json", `{"bounce": {"max": 1}}`)
    expect run_command("log.csv {settings}")
      == refusal(1, "school.json: line 1: bounce isn't allowed here. Did you mean bounces?")
  })
}

test "heights above the sea need the airfield's elevation" with scenarios {
  with_tool(() => {
    expect run_log(golden("export_over_midnight.csv"), Setup {
      format: golden("export_over_midnight.json"),
    }) == refusal(1, "field.json: elevation_ft is required, since the format has above_sea")
  })
}

test "a mistake in an export exits with 1, and gives its line and its column" with scenarios {
  flags = """
    Time,Lat,Lon,AGL,IAS,Ground,Frozen,Replay,Slew
    0,52,-1.01893,380,68,0,0,0,0
    1,52,-1.0184,367.7,71,0,0,0,0
    2,52,-1.01784,355.4,74,0,maybe,0,0
    3,52,-1.01727,343.2,77,0,0,0,0
    """
  clock = """
    UTC;Lat;Lon;Alt;IAS;Ground
    0:00:01;52;-1,01893;241,554;125,936;0
    0:00:02;52;-1,0184;237,80496;131,492;0
    0:00:03;52;-1,01784;234,05592;137,048;0
    23:59:59;52;-1,01727;230,33736;142,604;0
    """
  with_flags = Setup { format: golden("slewed_export.json") }
  with_clock = Setup {
    airfield: golden("elevated_airfield.json"),
    format: golden("export_over_midnight.json"),
  }

  with_tool(() => {
    expect run_log(flags, with_flags)
      == refusal(1, "log.csv: line 4: Frozen must be true, false or a number")
    expect run_log(clock, with_clock)
      == refusal(1, "log.csv: line 5: UTC is earlier than in the last live row")
    expect run_log(short_log, with_flags)
      == refusal(1, "log.csv: line 1: the header has no column Time")
    expect run_log("", with_flags) == refusal(1, "log.csv: the log has no header")
  })
}

test "a bad format exits with 1, and a missing one with 2" with scenarios {
  good = `{"time":"time_s","time_unit":"s","latitude":"latitude","longitude":"longitude",`
    + `"height":"height_ft","height_unit":"ft","speed":"speed_kt","speed_unit":"kt",`
    + `"on_ground":["on_ground"]}`
  (part, mistake, entry) = each(
    (`"time_unit":"s",`, "", "time_unit"),
    (`{`, `{"pause":"Frozen",`, "pause"),
    (`{`, `{"separator":":",`, "separator"),
    (`{`, `{"separator":"tab",`, "separator"),
    (`"s"`, `"min"`, "time_unit"),
    (`"ft"`, `"yd"`, "height_unit"),
    (`"kt"`, `"kmh"`, "speed_unit"),
    (`["on_ground"]`, "[]", "on_ground"),
  )
  with_tool(() => {
    line = "log.csv --format format.json {settings}"
    expect run_command(line) == refusal(2, "\"format.json\": no such file or folder")
    write_file("format.json", good)
    expect run_command(line) == run_command("log.csv {settings}")

    write_file("format.json", good.replace(part, mistake))
    refused = run_command(line)
    expect refused.exit_code == 1 and refused.stdout == ""
    expect refused.stderr.starts_with("debrief: format.json: ") and refused.stderr.contains(entry)
  })
}

test "an unknown separator is told the choices, as JSON spells them" with scenarios {
  format = golden("export_over_midnight.json").replace(`";"`, each(`":"`, "9"))
  with_tool(() => {
    write_file("format.json", format)
    expect run_command("log.csv --format format.json {settings}")
      == refusal(1, `format.json: "separator": must be ",", ";", "|" or "\t"`)
  })
}

test "every choice that a bad format is offered can be pasted into it" with scenarios {
  good = golden("export_over_midnight.json")
  entry = each("time_unit", "height_unit", "speed_unit", "separator")
  value = "\"{entry}\": {json.quote(json.parse(good).at(entry).text())}"
  with_tool(() => {
    write_file("format.json", good.replace(value, "\"{entry}\": \"?\""))
    message = run_command("log.csv --format format.json {settings}").stderr
    choices = message.cut_text("must be ").1 else panic("it gives the choices")
    for choice in choices.trim().replace(" or ", ", ").split_text(", ") {
      pasted = good.replace(value, "\"{entry}\": \"{choice.trim_chars("\"")}\"")
      expect json.try_decode<Format>(pasted) is not none
    }
  })
}

test "a reader that goes away ends the tool with 141" with scenarios {
  with_tool(() => {
    process = start_command("log.csv {settings}")
    process.close_output()
    expect process.wait_for_exit(1m) == 141
  })
}
