// These tests run the real main on a simulated machine. Those of what each command reads and prints
// are in commands/.
import server/scenarios { CommandResult, run_command, start_command }

pub const two_requests = "# arrival work bytes\n0 4000 400\n1000 4000 400\n"

pub fn with_tool(scene: fn()) {
  scenarios.run(main, autostart: false, files: [("trace", two_requests)], scene)
}

test "a reader that goes away ends the tool with 141" with scenarios {
  with_tool(() => {
    process = start_command("compare trace")
    process.close_output()
    expect process.wait_for_exit(1m) == 141
  })
}

test "pauses that the clock can't count are an error" with scenarios {
  with_tool(() => {
    options = "--servers 1 --heap 1T --resident 1T --copy-rate 1"
    expect run_command("compare {options}", input: "0 1 4\n".repeat(3)) == CommandResult {
      exit_code: 1,
      stderr: "turns: the pauses add up to more than the clock can count\n",
    }
  })
}

test "the help describes each command" with scenarios {
  with_tool(() => {
    help = run_command("--help").stdout
    expect help.contains("size [TRACE]         find how much spare heap")
    expect help.contains("requests [TRACE]     list how each request ended")
  })
}
