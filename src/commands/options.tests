// The options that are refused.
import server/scenarios { CommandResult, run_command, write_file }
import ../main { with_tool }

table BadOption | option: Str     | message: Str {
  no_servers    | "--servers 0"   | "--servers"
  too_few       | "--required 9"  | "--required is larger than --servers"
  no_workers    | "--workers 0"   | "--workers: must be at least 1"
  small_heap    | "--heap 1M"     | "--resident is larger than --heap"
  huge_heap     | "--heap 2T"     | "--heap must be a size up to 1T"
  no_pause      | "--pause 0s"    | "--pause: must be from 1us to 1h"
  no_copying    | "--copy-rate 0" | "--copy-rate can't be 0"
}

test "an option that's out of range is refused" with scenarios {
  bad = each(BadOption.all)
  with_tool(() => {
    result = run_command("compare trace {bad.option}")
    expect result.exit_code == 2 and result.stdout == ""
    expect result.stderr.contains(bad.message)
  })
}

test "--collect-at takes just what an ARRIVAL may be" with scenarios {
  command = each("compare", "size", "requests", "collections")
  with_tool(() => {
    for at in ["100000000000000001", "99999999999999999999", "-1", "+1", "1.5", "1e3", "5ms", ""] {
      result = run_command("{command} --collect-at {at}", input: "0 1000 400\n")
      expect result.exit_code == 2
        and result.stdout == ""
        and result.stderr.contains("--collect-at")
    }

    for at in ["0", "007", "100000000000000000"] {
      expect run_command("{command} --collect-at {at}", input: "0 1000 400\n").exit_code == 0
    }
  })
}

table good_value(kind: Str) -> Str {
  "SIZE" => "8M"
  "TIME" => "1ms"
  "NAME" => "coordinated"
  else   => "1"
}

// The options come from the help, so this covers any that's added.
test "every option that's given twice is refused, even if the values agree" with scenarios {
  command = each("compare", "size", "requests", "collections", "generate")
  with_tool(() => {
    listed = run_command("{command} --help").stdout.lines().filter(line => line.starts_with("  --"))
    expect listed.size >= 5
    for line in listed {
      [name, kind, ..] = line.words().list() else panic("each option takes a value")
      expect run_command("{command} {name} {good_value(kind)} {name}={good_value(kind)}")
        == CommandResult { exit_code: 2, stderr: "turns: {name} was given twice (see --help)\n" }
    }
  })
}

test "a second file of outages is refused, and doesn't hide the first" with scenarios {
  with_tool(() => {
    write_file("crashes", "50 0 1000 crash\n")
    write_file("deploy", "20 1 1000 restart\n")
    expect run_command("compare --outages crashes --outages=deploy", input: "0 100 10\n")
      == CommandResult { exit_code: 2, stderr: "turns: --outages was given twice (see --help)\n" }
  })
}
