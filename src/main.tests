// These tests run the real main on a simulated machine.
import server/scenarios { CommandResult, run_command, start_command }

const header = "time_s,latitude,longitude,height_ft,speed_kt,on_ground,action\n"

fn with_tool(scene: fn()) {
  scenarios.run(
    main,
    autostart: false,
    files: [("log.csv", "{header}0,0,0,9,0,0,\n2,0,0,9,0,0,\n")],
    scene,
  )
}

test "the log comes from a file or from standard input" with scenarios {
  with_tool(() => {
    expect run_command("log.csv") == CommandResult { stdout: "Flew for 2 s\n" }
    expect run_command("-", input: header) == CommandResult { stdout: "Flew for 0 s\n" }
  })
}

test "a bad log exits with 1, and a missing one with 2" with scenarios {
  with_tool(() => {
    expect run_command("-", input: "{header}0,0,0,0,0,yes,\n") == CommandResult {
      exit_code: 1,
      stderr: "debrief: -: line 2: on_ground must be 0, 1, false or true\n",
    }

    expect run_command("x")
      == CommandResult { exit_code: 2, stderr: "debrief: \"x\": no such file or folder\n" }
  })
}

test "a reader that goes away ends the tool with 141" with scenarios {
  with_tool(() => {
    process = start_command("log.csv")
    process.close_output()
    expect process.wait_for_exit(1m) == 141
  })
}
