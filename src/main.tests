// These tests run the real main on a simulated machine.
import server/scenarios { CommandResult, run_command, start_command }

const two_requests = "# arrival work bytes\n0 4000 400\n1000 4000 400\n"

fn with_tool(scene: fn()) {
  scenarios.run(main, autostart: false, files: [("trace", two_requests)], scene)
}

test "a trace comes from a file or from standard input" with scenarios {
  with_tool(() => {
    from_file = run_command("trace")
    expect from_file == CommandResult { stdout: "2 requests\n" }
    expect run_command(each("", "-"), input: two_requests) == from_file
  })
}

test "a trace that's wrong or missing is refused" with scenarios {
  with_tool(() => {
    expect run_command("", input: "0 1 1\n\n0 1\n") == CommandResult {
      exit_code: 1,
      stderr: "turns: line 3: expected three fields: ARRIVAL WORK BYTES\n",
    }

    expect run_command("", input: "# nothing\n")
      == CommandResult { exit_code: 1, stderr: "turns: the trace has no requests\n" }
    expect run_command("x")
      == CommandResult { exit_code: 2, stderr: "turns: \"x\": no such file or folder\n" }
  })
}

test "a reader that goes away ends the tool with 141" with scenarios {
  with_tool(() => {
    process = start_command("trace")
    process.close_output()
    expect process.wait_for_exit(1m) == 141
  })
}
