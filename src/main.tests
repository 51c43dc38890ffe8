// These tests run the real main on a simulated machine.
import server/scenarios { CommandResult, run_command, start_command, write_file }
import ./cases { random_bad_day, random_case, random_sale }
import ./model

const two_requests = "# arrival work bytes\n0 4000 400\n1000 4000 400\n"

fn with_tool(scene: fn()) {
  scenarios.run(main, autostart: false, files: [("trace", two_requests)], scene)
}

fn run_with_outages(command: Str, outages: Str, input: Str) -> CommandResult {
  write_file("night", outages)
  run_command("{command} --outages night", input: input)
}

// Starts a machine of its own, on which the command has to succeed and print just this.
fn expect_output(command: Str, input: Str, expected: Str, outages: Str? = none) {
  with_tool(() => {
    result = if outages is some(text) {
      run_with_outages(command, text, input)
    } else {
      run_command(command, input: input)
    }

    expect result == CommandResult { stdout: expected }
  })
}

// The uncoordinated and coordinated figures in a report's row, as they're printed.
fn figures_in(report: Str, label: Str) -> List<Text> {
  line = report.lines().first_where(each => each.starts_with(label)) else panic("no such row")
  line.split_text("  ").filter(cell => not cell.is_blank())[1..].map(cell => copy cell.trim())
}

// The number that each of those figures ends in.
fn counts_in(report: Str, label: Str) -> List<Int> {
  figures_in(report, label)
    .map(figure => figure.replace(",", "").words().last()?.to_int() else panic("not a count"))
}

test "a trace comes from a file or from standard input" with scenarios {
  with_tool(() => {
    from_file = run_command("compare trace")
    expect from_file.exit_code == 0 and from_file.stdout.contains("requests finished")
    expect run_command(each("compare", "compare -"), input: two_requests) == from_file
  })
}

test "a trace that's wrong or missing is refused" with scenarios {
  with_tool(() => {
    expect run_command("compare", input: "0 1 1\n\n0 1\n") == CommandResult {
      exit_code: 1,
      stderr: "turns: line 3: expected three fields: ARRIVAL WORK BYTES\n",
    }

    expect run_command("compare", input: "# nothing\n")
      == CommandResult { exit_code: 1, stderr: "turns: the trace has no requests\n" }
    expect run_command("compare x")
      == CommandResult { exit_code: 2, stderr: "turns: \"x\": no such file or folder\n" }
  })
}

test "a reader that goes away ends the tool with 141" with scenarios {
  with_tool(() => {
    process = start_command("compare trace")
    process.close_output()
    expect process.wait_for_exit(1m) == 141
  })
}

// The second request takes a pause of 1 ms, plus 500 bytes at a byte a microsecond. A lone
// server can't be spared, so it makes no difference whether it's coordinated.
test "compare prints each figure" with scenarios {
  expected = """
                              uncoordinated  coordinated
    requests finished                     2            2
      of which waited                     1            1
    requests failed                       0            0
    wait, mean                     0.750 ms     0.750 ms
    wait, 99%                      1.500 ms     1.500 ms
    wait, 99.9%                    1.500 ms     1.500 ms
    wait, longest                  1.500 ms     1.500 ms
    response, median               4.000 ms     4.000 ms
    response, 99%                  5.500 ms     5.500 ms
    response, 99.9%                5.500 ms     5.500 ms
    planned collections                   0            0
    forced collections                    1            1
    turns called off                      0            0
    fewest servers available              0            0
    pause, mean                    1.500 ms     1.500 ms
    pause, longest                 1.500 ms     1.500 ms
    bytes copied                      500 B        500 B

    """
  with_tool(() => {
    options = "--servers 1 --heap 900 --resident 200 --pause 1ms --copy-rate 1000000"
    expect run_command("compare trace {options}") == CommandResult { stdout: expected }
  })
}

table BadOption | option: Str     | message: Str {
  no_servers    | "--servers 0"   | "--servers"
  too_few       | "--required 9"  | "--required is larger than --servers"
  no_workers    | "--workers 0"   | "--workers: must be at least 1"
  small_heap    | "--heap 1M"     | "--resident is larger than --heap"
  huge_heap     | "--heap 2T"     | "--heap must be a size up to 1T"
  no_pause      | "--pause 0s"    | "--pause: must be from 1us to 1h"
  no_copying    | "--copy-rate 0" | "--copy-rate can't be 0"
}

test "an option that's out of range is refused" with scenarios {
  bad = each(BadOption.all)
  with_tool(() => {
    result = run_command("compare trace {bad.option}")
    expect result.exit_code == 2 and result.stdout == ""
    expect result.stderr.contains(bad.message)
  })
}

table good_value(kind: Str) -> Str {
  "SIZE" => "8M"
  "TIME" => "1ms"
  "NAME" => "coordinated"
  else   => "1"
}

// The options come from the help, so this covers any that's added.
test "every option that's given twice is refused, even if the values agree" with scenarios {
  command = each("compare", "size", "requests", "collections", "generate")
  with_tool(() => {
    listed = run_command("{command} --help").stdout.lines().filter(line => line.starts_with("  --"))
    expect listed.size >= 5
    for line in listed {
      [name, kind, ..] = line.words().list() else panic("each option takes a value")
      expect run_command("{command} {name} {good_value(kind)} {name}={good_value(kind)}")
        == CommandResult { exit_code: 2, stderr: "turns: {name} was given twice (see --help)\n" }
    }
  })
}

test "generate repeats for a seed, and compare can read what it prints" with scenarios {
  with_tool(() => {
    made = run_command("generate --requests 30 --seed 7").stdout
    expect made.lines().size == 30
    expect run_command("generate --requests 30 --seed 7").stdout == made
    expect run_command("generate --requests 30 --seed 8").stdout != made

    extreme = run_command("generate --requests 30 --rate 1 --work 1h --bytes 1T").stdout
    expect run_command("compare", input: each(made, extreme)).exit_code == 0
  })
}

test "with the defaults, taking turns spares nearly every shopper a wait" with scenarios {
  with_tool(() => {
    report = run_command("compare", input: run_command("generate --requests 9000").stdout).stdout
    expect counts_in(report, "requests finished") == [9000, 9000]
    expect counts_in(report, "planned collections") is [0, planned] and planned >= 16
    expect counts_in(report, "forced collections") is [forced, 0] and forced >= 16
    expect counts_in(report, "fewest servers available") is [fewest, 7] and fewest < 7
    expect counts_in(report, "  of which waited") is [before, after] and after * 20 < before
  })
}

const small_group = "--servers 2 --heap 1000 --resident 100 --pause 10us --copy-rate 1000000"

test "requests lists each request once, by its line, whether it finished or failed" with scenarios {
  input = "# out of order\n500 40 8\n0 40 4000\n"
  with_tool(() => {
    expect run_command("requests {small_group}", input: input) == CommandResult {
      stdout: "line,server,arrived_us,ended_us,outcome\n3,0,0,110,out_of_memory\n2,1,500,540,finished\n",
    }
  })
}

// By 10 us, server 0 is filling fast. With a turn, its request ends first, and nothing of it is
// copied. Without, it fills when the third request is half done.
test "collections lists each collection and its cause, under either policy" with scenarios {
  input = "0 40 600\n41 1 0\n45 40 600\n"
  header = "server,paused_at_us,pause_us,copied_bytes,cause\n"
  with_tool(() => {
    expect run_command("collections {small_group}", input: input).stdout
      == header + "0,40,110,100,planned\n"
    expect run_command("collections {small_group} --policy uncoordinated", input: input).stdout
      == header + "0,65,410,400,forced\n"
  })
}

// Any pause would miss the goal, so the heap has to hold all 800 bytes. The search goes from 1,024
// down in steps of 64.
test "size reports the spare heap, and warns when the trace is too short to tell" with scenarios {
  expected = """
    The goal is 99.9% of responses within 4.400 ms, and no failed request.
    With no collections, 99.9% would be within 4.000 ms.

                                uncoordinated  coordinated
    spare heap for each server          832 B        832 B
    spare heap for the group            832 B        832 B
    --heap to use                        1032         1032
    response, 99.9%                  4.000 ms     4.000 ms
    planned collections                     0            0
    forced collections                      0            0

    At the uncoordinated size, not every server collects three times. A longer trace may need more.

    At the coordinated size, not every server collects three times. A longer trace may need more.

    """
  with_tool(() => {
    expect run_command("size trace --servers 1 --resident 200")
      == CommandResult { stdout: expected }
  })
}

test "size takes a goal, and says so if no heap meets it" with scenarios {
  with_tool(() => {
    report = run_command("size trace --percentile 50 --target 3ms --resident 1G").stdout
    expect report.starts_with("The goal is 50% of responses within 3.000 ms")
    expect report.contains("none is enough  none is enough")
    expect run_command("size trace --percentile {each("0", "100.1", "nan")}").exit_code == 2
  })
}

test "pauses that the clock can't count are an error" with scenarios {
  with_tool(() => {
    options = "--servers 1 --heap 1T --resident 1T --copy-rate 1"
    expect run_command("compare {options}", input: "0 1 4\n".repeat(3)) == CommandResult {
      exit_code: 1,
      stderr: "turns: the pauses add up to more than the clock can count\n",
    }
  })
}

test "the help describes each command" with scenarios {
  with_tool(() => {
    help = run_command("--help").stdout
    expect help.contains("size [TRACE]         find how much spare heap")
    expect help.contains("requests [TRACE]     list how each request ended")
  })
}

// Every option that describes this group, apart from its heap's size.
fn options_for(setup: Setup) -> Text {
  "--servers {setup.servers} --required {setup.required} --workers {setup.workers}"
    + " --resident {setup.resident} --pause {setup.base_pause}us --copy-rate {setup.copy_rate}"
    + " --drain {setup.drain_limit}us"
    + (setup.collect_at.map(at => " --collect-at {at}") else "")
}

fn text_of(input: Trace) -> Text { input.requests.map(request => request.to_line()).join("") }

fn text_of_outages(outages: [Outage]) -> Text {
  outages.map(each => "{each.at} {each.server} {each.length} {each.kind.name}\n").join("")
}

fn expect_lists_of_the_model(input: Trace, setup: Setup, policy: Policy, outages: List<Outage>?) {
  if input.requests.is_empty() { return }

  expected = model.run(input.requests, setup, policy, outages else [])
  var requests = "line,server,arrived_us,ended_us,outcome\n"
  for index, outcome in expected.outcomes {
    server = outcome.server.map(number => "{number}") else ""
    requests.add("{index + 1},{server},{input.requests[index].arrival},")
    requests.add("{outcome.ended_at},{outcome.ending.name}\n")
  }

  var collections = "server,paused_at_us,pause_us,copied_bytes,cause\n"
  for row in expected.collections {
    collections.add("{row.server},{row.paused_at},{row.pause},{row.copied},{row.cause.name}\n")
  }

  options = "{options_for(setup)} --heap {setup.heap} --policy {policy.name}"
  night = outages.map(listed => text_of_outages(listed))
  expect_output("requests {options}", text_of(input), requests, night)
  expect_output("collections {options}", text_of(input), collections, night)
}

test "with any options, what's listed is what the plain model does" with scenarios {
  (input, setup) = random_case(u64(each(0..20)))
  expect_lists_of_the_model(input, setup, each(Policy.all), none)
}

test "with any outages, what's listed is what the plain model does" with scenarios {
  (input, setup, outages) = random_bad_day(u64(each(0..20)))
  expect_lists_of_the_model(input, setup, each(Policy.all), outages)
}

test "each heap that size prints meets the goal under its own policy" with scenarios {
  group = "--servers 4 --resident 100 --pause 10us --copy-rate 1000000 --drain 200us"
  input = List.filled_by(1000, index => "{index * 25} 150 100\n").join("")
  with_tool(() => {
    report = run_command("size {group} --percentile 99 --target 160us", input: input).stdout
    heaps = figures_in(report, "--heap to use")
    expect heaps[0] != heaps[1]

    for column, policy in [Policy.uncoordinated, :coordinated] {
      options = "{group} --heap {heaps[column]} --policy {policy.name}"
      var quick = 0
      for row in run_command("requests {options}", input: input).stdout.lines()[1..] {
        expect row.ends_with(",finished")
        [_, _, arrived, ended] =
          row.split(',').filter_map(cell => cell.to_int()) else panic("not a row of requests")
        if ended - arrived <= 160 { quick += 1 }
      }

      expect quick >= 990
    }
  })
}

// The balancer sends every large request to server 0, so the other's heap outlasts the trace.
test "size warns of a server that never collects, however often another does" with scenarios {
  input = List.filled_by(20, index => "{index * 100_000} 10 {1000 * (1 - index % 2)}\n").join("")
  with_tool(() => {
    report = run_command("size --servers 2 --target 1s", input: input).stdout
    expect counts_in(report, "forced collections")[0] == 9
    expect report.contains("At the uncoordinated size, not every server collects three times.")
  })
}

const lone_server = "--servers 1 --resident 100 --pause 1ms --copy-rate 1000000 --target 5ms"

test "size warns of a server that collects only twice" with scenarios {
  input = "0 1000 1024\n10000 1000 1024\n20000 1000 1024\n"
  expected = """
    The goal is 99.9% of responses within 5.000 ms, and no failed request.
    With no collections, 99.9% would be within 1.000 ms.

                                uncoordinated  coordinated
    spare heap for each server        1.0 KiB      1.0 KiB
    spare heap for the group          1.0 KiB      1.0 KiB
    --heap to use                        1124         1124
    response, 99.9%                  2.100 ms     2.100 ms
    planned collections                     0            0
    forced collections                      2            2

    At the uncoordinated size, not every server collects three times. A longer trace may need more.

    At the coordinated size, not every server collects three times. A longer trace may need more.

    """
  expect_output("size {lone_server}", input, expected)
}

test "size doesn't warn of a server that collects three times" with scenarios {
  input = "0 1000 1024\n10000 1000 1024\n20000 1000 1024\n30000 1000 1024\n"
  expected = """
    The goal is 99.9% of responses within 5.000 ms, and no failed request.
    With no collections, 99.9% would be within 1.000 ms.

                                uncoordinated  coordinated
    spare heap for each server        1.0 KiB      1.0 KiB
    spare heap for the group          1.0 KiB      1.0 KiB
    --heap to use                        1124         1124
    response, 99.9%                  2.100 ms     2.100 ms
    planned collections                     0            0
    forced collections                      3            3

    """
  expect_output("size {lone_server}", input, expected)
}

test "size warns of a second's traffic, in which each server collects once or twice"
    with scenarios {
  with_tool(() => {
    input = run_command("generate --requests 2000 --seed 2").stdout
    report = run_command("size", input: input).stdout
    expect figures_in(report, "--heap to use")[1] == "136M"
    expect report.contains("At the coordinated size, not every server collects three times.")
  })
}

fn expect_warnings_of_the_model(input: Trace, setup: Setup, outages: List<Outage>) {
  if input.requests.is_empty() { return }

  with_tool(() => {
    command = "size {options_for(setup)} --percentile 50"
    report = run_with_outages(command, text_of_outages(outages), text_of(input)).stdout
    for column, policy in [Policy.uncoordinated, :coordinated] {
      warns = report.contains("At the {policy.name} size, not every server collects three times.")
      figure = figures_in(report, "--heap to use")[column]
      if figure == "-" {
        expect not warns and (not outages.is_empty() or setup.collect_at is not none)
        continue
      }

      heap = (options.Quantity.read(figure) else panic("no size")).bytes
      listed = model.run(input.requests, Setup { ..setup, heap }, policy, outages).collections
      expect warns
        == any server in 0..setup.servers { listed.count(row => row.server == server) < 3 }
    }
  })
}

test "size warns just when some server collects under three times at its size" with scenarios {
  (input, setup) = random_case(u64(each(0..30)))
  expect_warnings_of_the_model(input, setup, [])
}

test "size's warning counts turns for --collect-at, and doesn't count outages" with scenarios {
  (input, setup, outages) = random_sale(u64(each(0..30)))
  expect_warnings_of_the_model(input, setup, outages)
}

test "a crash comes after steps and before arrivals, and its server returns before both"
    with scenarios {
  outages = "1000 0 2000 crash\n"
  input = """
    0 1000 0
    0 5000 0
    100 500 0
    200 500 0
    300 500 0
    1000 100 0
    2999 100 0
    3000 100 0

    """
  expected = """
    line,server,arrived_us,ended_us,outcome
    1,0,0,1000,finished
    2,1,0,5000,finished
    3,0,100,1000,lost
    4,1,200,5500,finished
    5,0,300,1000,lost
    6,1,1000,5600,finished
    7,1,2999,5700,finished
    8,0,3000,3100,finished

    """
  expect_output("requests --servers 2 --workers 1", input, expected, outages)
}

test "crashes may overlap, come in any order, and come before the first request" with scenarios {
  outages = """
    # a bad night
    900 0 600 crash

    500 0 200 crash  # already down
    100 0 900 crash
    0 0 20 crash

    """
  input = "10 5 0\n20 30 0\n60 100 0\n800 10 0\n1200 10 0\n1500 10 0\n"
  expected = """
    line,server,arrived_us,ended_us,outcome
    1,,10,10,refused
    2,0,20,50,finished
    3,0,60,100,lost
    4,,800,800,refused
    5,,1200,1200,refused
    6,0,1500,1510,finished

    """
  expect_output("requests --servers 1", input, expected, outages)
}

test "a rolling restart takes one server at a time, and ignores --drain" with scenarios {
  outages = "100 2 2000 restart\n100 0 2000 restart\n100 1 2000 restart\n"
  input = """
    0 5000 0
    0 400 0
    0 400 0
    200 100 0
    6000 100 0
    7000 500 0
    7000 500 0
    7000 500 0
    8000 100 0
    10000 100 0
    10000 100 0
    12000 100 0

    """
  expected = """
    line,server,arrived_us,ended_us,outcome
    1,0,0,5000,finished
    2,1,0,400,finished
    3,2,0,400,finished
    4,1,200,300,finished
    5,2,6000,6100,finished
    6,0,7000,7500,finished
    7,1,7000,7500,finished
    8,2,7000,7500,finished
    9,0,8000,8100,finished
    10,1,10000,10100,finished
    11,0,10000,10100,finished
    12,1,12000,12100,finished

    """
  expect_output("requests --servers 3 --drain 1ms", input, expected, outages)
}

test "a crash calls off a restart, which waits again" with scenarios {
  outages = "100 0 2000 restart\n1000 1 3000 crash\n20000 2 2000 restart\n"
  input = "0 6000 0\n0 2000 0\n0 2000 0\n1500 100 0\n4500 100 0\n6500 100 0\n9000 100 0\n"
  expected = """
    line,server,arrived_us,ended_us,outcome
    1,0,0,6000,finished
    2,1,0,1000,lost
    3,2,0,2000,finished
    4,0,1500,1600,finished
    5,1,4500,4600,finished
    6,2,6500,6600,finished
    7,0,9000,9100,finished

    """
  expect_output("requests --servers 3", input, expected, outages)
}

const filling_group = "--servers 3 --heap 1100 --resident 100 --pause 1ms --copy-rate 1000000"

// Server 1 is paused from 1,100 to 2,400, and server 0 drains from 100 until it's empty at 6,000.
test "another server's forced pause doesn't call off a restart's drain" with scenarios {
  input = """
    0 6000 0
    0 400 800
    0 3000 0
    1000 400 800
    1500 9000 0
    1600 9000 0
    7999 100 0
    8000 100 0

    """
  expected = """
    line,server,arrived_us,ended_us,outcome
    1,0,0,6000,finished
    2,1,0,400,finished
    3,2,0,3000,finished
    4,1,1000,2700,finished
    5,2,1500,10500,finished
    6,1,1600,11400,finished
    7,2,7999,8099,finished
    8,0,8000,8100,finished

    """
  command = "requests --policy uncoordinated {filling_group}"
  expect_output(command, input, expected, "100 0 2000 restart\n")
}

// Server 0 empties at 2,000, during that same pause. It drains again from 2,400 to 3,100.
test "a restart's server reopens if it empties while the group is short" with scenarios {
  input = """
    0 2000 0
    0 400 800
    0 3000 0
    1000 400 800
    2100 1000 0
    2500 100 0
    5099 100 0
    5100 5000 0
    5100 5000 0
    5100 5000 0

    """
  expected = """
    line,server,arrived_us,ended_us,outcome
    1,0,0,2000,finished
    2,1,0,400,finished
    3,2,0,3000,finished
    4,1,1000,2700,finished
    5,0,2100,3100,finished
    6,1,2500,2600,finished
    7,2,5099,5199,finished
    8,0,5100,10100,finished
    9,1,5100,10100,finished
    10,2,5100,10100,finished

    """
  command = "requests --policy uncoordinated {filling_group}"
  expect_output(command, input, expected, "100 0 2000 restart\n")
}

test "compare says what was lost, and which restarts were done" with scenarios {
  outages = "100 0 2000 restart\n1000 1 3000 crash\n20000 2 2000 restart\n"
  input = "0 6000 0\n0 2000 0\n0 2000 0\n1500 100 0\n4500 100 0\n6500 100 0\n9000 100 0\n"
  expected = """
                              uncoordinated  coordinated
    requests finished                     6            6
      of which waited                     0            0
    requests failed                       1            1
      of which lost                       1            1
      of which refused                    0            0
    wait, mean                     0.000 ms     0.000 ms
    wait, 99%                      0.000 ms     0.000 ms
    wait, 99.9%                    0.000 ms     0.000 ms
    wait, longest                  0.000 ms     0.000 ms
    response, median               0.100 ms     0.100 ms
    response, 99%                  6.000 ms     6.000 ms
    response, 99.9%                6.000 ms     6.000 ms
    planned collections                   0            0
    forced collections                    0            0
    turns called off                      0            0
    fewest servers available              2            2
    pause, mean                           -            -
    pause, longest                        -            -
    bytes copied                        0 B          0 B
    restarts done                    1 of 2       1 of 2
    restart delay, longest         5.900 ms     5.900 ms

    """
  expect_output("compare --servers 3", input, expected, outages)
}

test "a server that crashes in a pause returns with only its resident data" with scenarios {
  outages = "0 1 1000000 crash\n20500 0 100 crash\n"
  input = """
    0 400 400
    10000 400 400
    20000 400 400
    30000 400 400
    40000 400 400
    50000 400 400

    """
  expected = """
    server,paused_at_us,pause_us,copied_bytes,cause
    0,20200,1300,300,forced
    0,50200,1300,300,forced

    """
  command = "collections --policy coordinated --servers 2 --heap 1100 --resident 100 --pause 1ms --copy-rate 1000000"
  expect_output(command, input, expected, outages)
}

test "size counts a lost request as a slow response" with scenarios {
  outages = "500 0 100 crash\n"
  input = "0 1000 0\n2000 1000 256\n4000 1000 256\n6000 1000 256\n8000 1000 256\n"
  expected = """
    The goal is 70% of responses within 1.100 ms, and no request out of memory.
    With no collections, 70% would be within 1.000 ms.

                                uncoordinated  coordinated
    spare heap for each server        1.0 KiB      1.0 KiB
    spare heap for the group          1.0 KiB      1.0 KiB
    --heap to use                          1K           1K
    response, 70%                    1.000 ms     1.000 ms
    planned collections                     0            0
    forced collections                      0            0

    At the uncoordinated size, not every server collects three times. A longer trace may need more.

    At the coordinated size, not every server collects three times. A longer trace may need more.

    """
  expect_output("size --servers 1 --resident 0 --percentile 70", input, expected, outages)
}

test "outages that are wrong or missing are refused" with scenarios {
  command = each("compare", "size", "requests", "collections")
  with_tool(() => {
    outside = "0 2 100 crash\n50 3 100 restart\n"
    expect run_with_outages("{command} --servers 3", outside, "0 100 10\n") == CommandResult {
      exit_code: 1,
      stderr: "turns: outages, line 2: SERVER must be a whole number, from 0 to one less than --servers\n",
    }

    expect run_with_outages(command, "# tonight\n\n0 0 1 reboot", two_requests) == CommandResult {
      exit_code: 1,
      stderr: "turns: outages, line 3: KIND must be crash or restart\n",
    }

    expect run_command("{command} trace --outages x")
      == CommandResult { exit_code: 2, stderr: "turns: \"x\": no such file or folder\n" }
  })
}

test "a second file of outages is refused, and doesn't hide the first" with scenarios {
  with_tool(() => {
    write_file("crashes", "50 0 1000 crash\n")
    write_file("deploy", "20 1 1000 restart\n")
    expect run_command("compare --outages crashes --outages=deploy", input: "0 100 10\n")
      == CommandResult { exit_code: 2, stderr: "turns: --outages was given twice (see --help)\n" }
  })
}

test "a comment doesn't swallow what follows a carriage return" with scenarios {
  problem = "a comment goes on after a carriage return, but only a line feed ends a line\n"
  with_tool(() => {
    expect run_command("requests", input: "0 100 10\r# note\r5 100 10\r")
      == CommandResult { exit_code: 1, stderr: "turns: line 1: {problem}" }
    expect run_command("requests", input: "0 100 10\r\n1 100 10\r# note\r5 100 10\r")
      == CommandResult { exit_code: 1, stderr: "turns: line 2: {problem}" }
    expect run_with_outages("requests", "# a bad night\r50 0 1000 crash\r", "0 100 10\n")
      == CommandResult { exit_code: 1, stderr: "turns: outages, line 1: {problem}" }
  })
}

// However a file's lines end, it's either refused or read in full. With line feeds, it's read.
fn expect_all_or_nothing(entry: Str, read: fn(Str) -> CommandResult, count: fn(Str) -> Int) {
  kinds: List<Text> = [entry, "{entry} # note", "# note", "#", " \t"]
  lines = [each(kinds), each(kinds), entry]
  for ending in ["\n", "\r\n", "\r \t\r\n", "\r", "\r\r", "\r "] {
    result = read(lines.join(ending) + ending)
    if result.exit_code == 0 {
      expect count(result.stdout) == lines.count(line => line.starts_with(entry))
    } else {
      expect result.exit_code == 1 and result.stderr.contains("line 1: ") and not ending.has('\n')
    }
  }
}

test "no request goes missing, however the lines end" with scenarios {
  with_tool(() => {
    expect_all_or_nothing(
      "0 100 10",
      text => run_command("compare", input: text),
      report => counts_in(report, "requests finished")[0],
    )
  })
}

test "no outage goes missing, however the lines end" with scenarios {
  with_tool(() => {
    expect_all_or_nothing(
      "0 0 1 restart",
      text => run_with_outages("compare", text, two_requests),
      report => counts_in(report, "restarts done")[1],
    )
  })
}

test "an empty file of outages changes only the reports' wording" with scenarios {
  with_tool(() => {
    report = run_with_outages("compare", "", two_requests).stdout
    expect figures_in(report, "  of which lost") == ["0", "0"]
    expect figures_in(report, "restarts done") == ["0 of 0", "0 of 0"]
    expect figures_in(report, "restart delay, longest") == ["-", "-"]
    expect run_with_outages("size", "", two_requests).stdout
      == run_command("size trace").stdout.replace("failed request", "request out of memory")
  })
}

// With one server down, the second request queues behind the first.
test "size's default target ignores the outages, but its replays don't" with scenarios {
  with_tool(() => {
    report = run_with_outages("size --servers 2 --workers 1", "0 0 9000 crash", two_requests).stdout
    expect report.contains("within 4.400 ms") and report.contains("would be within 4.000 ms")
    expect report.contains("none is enough  none is enough")
  })
}

test "compare has no times to print if every request is refused" with scenarios {
  with_tool(() => {
    report = run_with_outages("compare --servers 1", "0 0 9000 crash", two_requests).stdout
    expect counts_in(report, "  of which refused") == [2, 2]
    expect figures_in(report, "response, median") == ["-", "-"]
  })
}

const sale_group = "--required 1 --resident 100 --pause 1ms --copy-rate 1000000 --drain 5ms"

test "an idle server collects at --collect-at, though nothing else happens then" with scenarios {
  input = "0 1000 400\n50000 1000 400\n"
  expected = "server,paused_at_us,pause_us,copied_bytes,cause\n0,10000,1100,100,planned\n"
  expect_output("collections --servers 2 --collect-at 10000 {sale_group}", input, expected)
}

test "a due server drains until it's empty or --drain is up" with scenarios {
  input = "0 1000 400\n8000 4000 400\n9000 20000 400\n50000 1000 400\n"
  expected = """
    server,paused_at_us,pause_us,copied_bytes,cause
    0,10000,1100,100,planned
    1,12000,1100,100,planned
    2,15000,1300,300,planned

    """
  expect_output("collections --servers 4 --collect-at 10000 {sale_group}", input, expected)
}

test "--collect-at comes after that microsecond's arrivals" with scenarios {
  input = "10000 2000 400\n10001 4000 400\n10002 1000 400\n13100 1000 400\n"
  expected = """
    line,server,arrived_us,ended_us,outcome
    1,0,10000,12000,finished
    2,1,10001,14001,finished
    3,1,10002,11002,finished
    4,0,13100,14100,finished

    """
  expect_output("requests --servers 2 --collect-at 10000 {sale_group}", input, expected)
}

test "the uncoordinated replay ignores --collect-at" with scenarios {
  input = "0 1000 400\n50000 1000 400\n"
  expected = "server,paused_at_us,pause_us,copied_bytes,cause\n"
  expect_output(
    "collections --servers 2 --collect-at 10000 --policy uncoordinated {sale_group}",
    input,
    expected,
  )
}

test "--collect-at does nothing before the first request" with scenarios {
  input = "20000 1000 400\n50000 1000 400\n"
  expected = "server,paused_at_us,pause_us,copied_bytes,cause\n"
  expect_output("collections --servers 2 --collect-at 19999 {sale_group}", input, expected)
}

test "a server that's down at --collect-at, or has just returned, needs no turn" with scenarios {
  outages = "5000 0 1000 restart\n9000 1 5000 crash\n"
  input = "0 1000 400\n1 1000 400\n2 1000 400\n50000 1000 400\n"
  expected = "server,paused_at_us,pause_us,copied_bytes,cause\n2,10000,1100,100,planned\n"
  expect_output("collections --servers 5 --collect-at 10000 {sale_group}", input, expected, outages)
}

test "compare counts the turns for --collect-at as planned" with scenarios {
  input = "0 1000 400\n8000 4000 400\n9000 20000 600\n50000 1000 400\n"
  expected = """
                              uncoordinated  coordinated
    requests finished                     4            4
      of which waited                     0            1
    requests failed                       0            0
    wait, mean                     0.000 ms     0.350 ms
    wait, 99%                      0.000 ms     1.400 ms
    wait, 99.9%                    0.000 ms     1.400 ms
    wait, longest                  0.000 ms     1.400 ms
    response, median               1.000 ms     1.000 ms
    response, 99%                 20.000 ms    21.400 ms
    response, 99.9%               20.000 ms    21.400 ms
    planned collections                   0            3
    forced collections                    0            0
    turns called off                      0            0
    fewest servers available              4            1
    pause, mean                           -     1.200 ms
    pause, longest                        -     1.400 ms
    bytes copied                        0 B        600 B

    """
  expect_output("compare --servers 4 --collect-at 10000 {sale_group}", input, expected)
}

test "--collect-at takes just what an ARRIVAL may be" with scenarios {
  command = each("compare", "size", "requests", "collections")
  with_tool(() => {
    for at in ["100000000000000001", "99999999999999999999", "-1", "+1", "1.5", "1e3", "5ms", ""] {
      result = run_command("{command} --collect-at {at}", input: "0 1000 400\n")
      expect result.exit_code == 2
        and result.stdout == ""
        and result.stderr.contains("--collect-at")
    }

    for at in ["0", "007", "100000000000000000"] {
      expect run_command("{command} --collect-at {at}", input: "0 1000 400\n").exit_code == 0
    }
  })
}

// Each server gets 1,024 bytes on a quiet day and 7,168 in the sale, where a pause misses the goal.
test "size uses --collect-at for the coordinated heap, but not for the target" with scenarios {
  input = "0 1 0\n" + "900000 1000 1024\n".repeat(2) + "2000000 1000 7168\n".repeat(2)
  command = "size --servers 2 {sale_group}"
  with_tool(() => {
    usual = run_command(command, input: input).stdout
    report = run_command("{command} --collect-at 1900000", input: input).stdout
    expect figures_in(usual, "spare heap for each server") == ["8.0 KiB", "8.0 KiB"]
    expect figures_in(report, "spare heap for each server") == ["8.0 KiB", "7.0 KiB"]

    // This request outlasts the drain, so its turn makes it miss the target at any size.
    paused = run_command("{command} --collect-at 1", input: "0 6000 400\n").stdout
    expect paused.contains("within 6.600 ms") and paused.contains("would be within 6.000 ms")
    expect figures_in(paused, "spare heap for each server") == ["416 B", "none is enough"]
  })
}

// In the largest heap, the turns for the sale miss the goal.
test "size finds an ordinary heap, though the largest isn't enough" with scenarios {
  with_tool(() => {
    input = run_command("generate --requests 3000 --rate 200 --work 200ms --seed 3").stdout
    report = run_command("size --resident 64M --collect-at 5000000", input: input).stdout
    expect figures_in(report, "--heap to use")[1] == "320M"
  })
}

test "a turn for --collect-at doesn't hide size's warning" with scenarios {
  input = "0 1000 4096\n2000 1000 0\n8000 20000 0\n"
  expected = """
    The goal is 99.9% of responses within 22.000 ms, and no failed request.
    With no collections, 99.9% would be within 20.000 ms.

                                uncoordinated  coordinated
    spare heap for each server        4.0 KiB      4.0 KiB
    spare heap for the group          8.0 KiB      8.0 KiB
    --heap to use                        4196         4196
    response, 99.9%                 20.000 ms    20.000 ms
    planned collections                     0            1
    forced collections                      0            0

    At the uncoordinated size, not every server collects three times. A longer trace may need more.

    At the coordinated size, not every server collects three times. A longer trace may need more.

    """
  options =
    "--servers 2 --resident 100 --pause 3ms --copy-rate 1000000 --drain 5ms --collect-at 10000"
  expect_output("size {options}", input, expected)
}

test "with any time to collect, what's listed is what the plain model does" with scenarios {
  (input, setup, outages) = random_sale(u64(each(0..20)))
  expect_lists_of_the_model(input, setup, each(Policy.all), outages)
}
