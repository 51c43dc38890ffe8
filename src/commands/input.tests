// Reading a trace and the outages.
import server/scenarios { CommandResult, run_command }
import ../main { two_requests, with_tool }
import ./helpers { counts_in, figures_in, run_with_outages }

test "a trace comes from a file or from standard input" with scenarios {
  with_tool(() => {
    from_file = run_command("compare trace")
    expect from_file.exit_code == 0 and from_file.stdout.contains("requests finished")
    expect run_command(each("compare", "compare -"), input: two_requests) == from_file
  })
}

test "a trace that's wrong or missing is refused" with scenarios {
  with_tool(() => {
    expect run_command("compare", input: "0 1 1\n\n0 1\n") == CommandResult {
      exit_code: 1,
      stderr: "turns: line 3: expected three fields: ARRIVAL WORK BYTES\n",
    }

    expect run_command("compare", input: "# nothing\n")
      == CommandResult { exit_code: 1, stderr: "turns: the trace has no requests\n" }
    expect run_command("compare x")
      == CommandResult { exit_code: 2, stderr: "turns: \"x\": no such file or folder\n" }
  })
}

test "outages that are wrong or missing are refused" with scenarios {
  command = each("compare", "size", "requests", "collections")
  with_tool(() => {
    outside = "0 2 100 crash\n50 3 100 restart\n"
    expect run_with_outages("{command} --servers 3", outside, "0 100 10\n") == CommandResult {
      exit_code: 1,
      stderr: "turns: outages, line 2: SERVER must be a whole number, from 0 to one less than --servers\n",
    }

    expect run_with_outages(command, "# tonight\n\n0 0 1 reboot", two_requests) == CommandResult {
      exit_code: 1,
      stderr: "turns: outages, line 3: KIND must be crash or restart\n",
    }

    expect run_command("{command} trace --outages x")
      == CommandResult { exit_code: 2, stderr: "turns: \"x\": no such file or folder\n" }
  })
}

test "an empty file of outages changes only the reports' wording" with scenarios {
  with_tool(() => {
    report = run_with_outages("compare", "", two_requests).stdout
    expect figures_in(report, "  of which lost") == ["0", "0"]
    expect figures_in(report, "restarts done") == ["0 of 0", "0 of 0"]
    expect figures_in(report, "restart delay, longest") == ["-", "-"]
    expect run_with_outages("size", "", two_requests).stdout
      == run_command("size trace").stdout.replace("failed request", "request out of memory")
  })
}

test "a comment doesn't swallow what follows a carriage return" with scenarios {
  problem = "a comment goes on after a carriage return, but only a line feed ends a line\n"
  with_tool(() => {
    expect run_command("requests", input: "0 100 10\r# note\r5 100 10\r")
      == CommandResult { exit_code: 1, stderr: "turns: line 1: {problem}" }
    expect run_command("requests", input: "0 100 10\r\n1 100 10\r# note\r5 100 10\r")
      == CommandResult { exit_code: 1, stderr: "turns: line 2: {problem}" }
    expect run_with_outages("requests", "# a bad night\r50 0 1000 crash\r", "0 100 10\n")
      == CommandResult { exit_code: 1, stderr: "turns: outages, line 1: {problem}" }
  })
}

// However a file's lines end, it's either refused or read in full. With line feeds, it's read.
fn expect_all_or_nothing(entry: Str, read: fn(Str) -> CommandResult, count: fn(Str) -> Int) {
  kinds: List<Text> = [entry, "{entry} # note", "# note", "#", " \t"]
  lines = [each(kinds), each(kinds), entry]
  for ending in ["\n", "\r\n", "\r \t\r\n", "\r", "\r\r", "\r "] {
    result = read(lines.join(ending) + ending)
    if result.exit_code == 0 {
      expect count(result.stdout) == lines.count(line => line.starts_with(entry))
    } else {
      expect result.exit_code == 1 and result.stderr.contains("line 1: ") and not ending.has('\n')
    }
  }
}

test "no request goes missing, however the lines end" with scenarios {
  with_tool(() => {
    expect_all_or_nothing(
      "0 100 10",
      text => run_command("compare", input: text),
      report => counts_in(report, "requests finished")[0],
    )
  })
}

test "no outage goes missing, however the lines end" with scenarios {
  with_tool(() => {
    expect_all_or_nothing(
      "0 0 1 restart",
      text => run_with_outages("compare", text, two_requests),
      report => counts_in(report, "restarts done")[1],
    )
  })
}

test "generate repeats for a seed, and compare can read what it prints" with scenarios {
  with_tool(() => {
    made = run_command("generate --requests 30 --seed 7").stdout
    expect made.lines().size == 30
    expect run_command("generate --requests 30 --seed 7").stdout == made
    expect run_command("generate --requests 30 --seed 8").stdout != made

    extreme = run_command("generate --requests 30 --rate 1 --work 1h --bytes 1T").stdout
    expect run_command("compare", input: each(made, extreme)).exit_code == 0
  })
}
