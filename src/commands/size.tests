// What `size` recommends, and when it warns.
import server/scenarios { CommandResult, run_command }
import ../cases { random_case, random_sale }
import ../main { two_requests, with_tool }
import ../model
import ../options { Quantity }
import ../outage { Outage }
import ../replay { Policy }
import ../setup { Setup }
import ../trace { Trace }
import ./helpers {
  counts_in, expect_output, figures_in, options_for, run_with_outages, sale_group, text_of,
  text_of_outages,
}

// Any pause would miss the goal, so the heap has to hold all 800 bytes. The search goes from 1,024
// down in steps of 64.
test "size reports the spare heap, and warns when the trace is too short to tell" with scenarios {
  expected = """
    The goal is 99.9% of responses within 4.400 ms, and no failed request.
    With no collections, 99.9% would be within 4.000 ms.

                                uncoordinated  coordinated
    spare heap for each server          832 B        832 B
    spare heap for the group            832 B        832 B
    --heap to use                        1032         1032
    response, 99.9%                  4.000 ms     4.000 ms
    planned collections                     0            0
    forced collections                      0            0

    At the uncoordinated size, not every server collects three times. A longer trace may need more.

    At the coordinated size, not every server collects three times. A longer trace may need more.

    """
  with_tool(() => {
    expect run_command("size trace --servers 1 --resident 200")
      == CommandResult { stdout: expected }
  })
}

test "size takes a goal, and says so if no heap meets it" with scenarios {
  with_tool(() => {
    report = run_command("size trace --percentile 50 --target 3ms --resident 1G").stdout
    expect report.starts_with("The goal is 50% of responses within 3.000 ms")
    expect report.contains("none is enough  none is enough")
    expect run_command("size trace --percentile {each("0", "100.1", "nan")}").exit_code == 2
  })
}

test "size has no figures or warnings to print if none is enough" with scenarios {
  input = "0 4000 400\n1000 4000 400\n"
  expected = """
    The goal is 50% of responses within 3.999 ms, and no failed request.
    With no collections, 50% would be within 4.000 ms.

                                 uncoordinated     coordinated
    spare heap for each server  none is enough  none is enough
    spare heap for the group                 -               -
    --heap to use                            -               -
    response, 50%                            -               -
    planned collections                      -               -
    forced collections                       -               -

    """
  command = "size --percentile 50 --target 3999us"
  expect_output(command, input, expected)
}

test "each heap that size prints meets the goal under its own policy" with scenarios {
  group = "--servers 4 --resident 100 --pause 10us --copy-rate 1000000 --drain 200us"
  input = List.filled_by(1000, index => "{index * 25} 150 100\n").join("")
  with_tool(() => {
    report = run_command("size {group} --percentile 99 --target 160us", input: input).stdout
    heaps = figures_in(report, "--heap to use")
    expect heaps[0] != heaps[1]

    for column, policy in [Policy.uncoordinated, :coordinated] {
      options = "{group} --heap {heaps[column]} --policy {policy.name}"
      var quick = 0
      for row in run_command("requests {options}", input: input).stdout.lines()[1..] {
        expect row.ends_with(",finished")
        [_, _, arrived, ended] =
          row.split(',').filter_map(cell => cell.to_int()) else panic("not a row of requests")
        if ended - arrived <= 160 { quick += 1 }
      }

      expect quick >= 990
    }
  })
}

test "size counts a lost request as a slow response" with scenarios {
  outages = "500 0 100 crash\n"
  input = "0 1000 0\n2000 1000 256\n4000 1000 256\n6000 1000 256\n8000 1000 256\n"
  expected = """
    The goal is 70% of responses within 1.100 ms, and no request out of memory.
    With no collections, 70% would be within 1.000 ms.

                                uncoordinated  coordinated
    spare heap for each server        1.0 KiB      1.0 KiB
    spare heap for the group          1.0 KiB      1.0 KiB
    --heap to use                          1K           1K
    response, 70%                    1.000 ms     1.000 ms
    planned collections                     0            0
    forced collections                      0            0

    At the uncoordinated size, not every server collects three times. A longer trace may need more.

    At the coordinated size, not every server collects three times. A longer trace may need more.

    """
  expect_output("size --servers 1 --resident 0 --percentile 70", input, expected, outages)
}

// With one server down, the second request queues behind the first.
test "size's default target ignores the outages, but its replays don't" with scenarios {
  with_tool(() => {
    report = run_with_outages("size --servers 2 --workers 1", "0 0 9000 crash", two_requests).stdout
    expect report.contains("within 4.400 ms") and report.contains("would be within 4.000 ms")
    expect report.contains("none is enough  none is enough")
  })
}

// Each server gets 1,024 bytes on a quiet day and 7,168 in the sale, where a pause misses the goal.
test "size uses --collect-at for the coordinated heap, but not for the target" with scenarios {
  input = "0 1 0\n" + "900000 1000 1024\n".repeat(2) + "2000000 1000 7168\n".repeat(2)
  command = "size --servers 2 {sale_group}"
  with_tool(() => {
    usual = run_command(command, input: input).stdout
    report = run_command("{command} --collect-at 1900000", input: input).stdout
    expect figures_in(usual, "spare heap for each server") == ["8.0 KiB", "8.0 KiB"]
    expect figures_in(report, "spare heap for each server") == ["8.0 KiB", "7.0 KiB"]

    // This request outlasts the drain, so its turn makes it miss the target at any size.
    paused = run_command("{command} --collect-at 1", input: "0 6000 400\n").stdout
    expect paused.contains("within 6.600 ms") and paused.contains("would be within 6.000 ms")
    expect figures_in(paused, "spare heap for each server") == ["416 B", "none is enough"]
  })
}

// In the largest heap, the turns for the sale miss the goal.
test "size finds an ordinary heap, though the largest isn't enough" with scenarios {
  with_tool(() => {
    input = run_command("generate --requests 3000 --rate 200 --work 200ms --seed 3").stdout
    report = run_command("size --resident 64M --collect-at 5000000", input: input).stdout
    expect figures_in(report, "--heap to use")[1] == "320M"
  })
}

// The balancer sends every large request to server 0, so the other's heap outlasts the trace.
test "size warns of a server that never collects, however often another does" with scenarios {
  input = List.filled_by(20, index => "{index * 100_000} 10 {1000 * (1 - index % 2)}\n").join("")
  with_tool(() => {
    report = run_command("size --servers 2 --target 1s", input: input).stdout
    expect counts_in(report, "forced collections")[0] == 9
    expect report.contains("At the uncoordinated size, not every server collects three times.")
  })
}

const lone_server = "--servers 1 --resident 100 --pause 1ms --copy-rate 1000000 --target 5ms"

test "size warns of a server that collects only twice" with scenarios {
  input = "0 1000 1024\n10000 1000 1024\n20000 1000 1024\n"
  expected = """
    The goal is 99.9% of responses within 5.000 ms, and no failed request.
    With no collections, 99.9% would be within 1.000 ms.

                                uncoordinated  coordinated
    spare heap for each server        1.0 KiB      1.0 KiB
    spare heap for the group          1.0 KiB      1.0 KiB
    --heap to use                        1124         1124
    response, 99.9%                  2.100 ms     2.100 ms
    planned collections                     0            0
    forced collections                      2            2

    At the uncoordinated size, not every server collects three times. A longer trace may need more.

    At the coordinated size, not every server collects three times. A longer trace may need more.

    """
  expect_output("size {lone_server}", input, expected)
}

test "size doesn't warn of a server that collects three times" with scenarios {
  input = "0 1000 1024\n10000 1000 1024\n20000 1000 1024\n30000 1000 1024\n"
  expected = """
    The goal is 99.9% of responses within 5.000 ms, and no failed request.
    With no collections, 99.9% would be within 1.000 ms.

                                uncoordinated  coordinated
    spare heap for each server        1.0 KiB      1.0 KiB
    spare heap for the group          1.0 KiB      1.0 KiB
    --heap to use                        1124         1124
    response, 99.9%                  2.100 ms     2.100 ms
    planned collections                     0            0
    forced collections                      3            3

    """
  expect_output("size {lone_server}", input, expected)
}

test "size warns of a second's traffic, in which each server collects once or twice"
    with scenarios {
  with_tool(() => {
    input = run_command("generate --requests 2000 --seed 2").stdout
    report = run_command("size", input: input).stdout
    expect figures_in(report, "--heap to use")[1] == "136M"
    expect report.contains("At the coordinated size, not every server collects three times.")
  })
}

test "a turn for --collect-at doesn't hide size's warning" with scenarios {
  input = "0 1000 4096\n2000 1000 0\n8000 20000 0\n"
  expected = """
    The goal is 99.9% of responses within 22.000 ms, and no failed request.
    With no collections, 99.9% would be within 20.000 ms.

                                uncoordinated  coordinated
    spare heap for each server        4.0 KiB      4.0 KiB
    spare heap for the group          8.0 KiB      8.0 KiB
    --heap to use                        4196         4196
    response, 99.9%                 20.000 ms    20.000 ms
    planned collections                     0            1
    forced collections                      0            0

    At the uncoordinated size, not every server collects three times. A longer trace may need more.

    At the coordinated size, not every server collects three times. A longer trace may need more.

    """
  options =
    "--servers 2 --resident 100 --pause 3ms --copy-rate 1000000 --drain 5ms --collect-at 10000"
  expect_output("size {options}", input, expected)
}

test "size warns when two servers have four planned collections between them" with scenarios {
  input = "1000 4000 512\n2000 8000 512\n3000 4000 0\n5000 1000 0\n"
  expected = """
    The goal is 99.9% of responses within 8.800 ms, and no failed request.
    With no collections, 99.9% would be within 8.000 ms.

                                uncoordinated  coordinated
    spare heap for each server          512 B        512 B
    spare heap for the group          1.0 KiB      1.0 KiB
    --heap to use                         512          512
    response, 99.9%                  8.000 ms     8.152 ms
    planned collections                     0            4
    forced collections                      0            0

    At the uncoordinated size, not every server collects three times. A longer trace may need more.

    At the coordinated size, not every server collects three times. A longer trace may need more.

    """
  command =
    "size --servers 2 --resident 0 --pause 1ms --copy-rate 1000000 --drain 1ms --collect-at 3000"
  expect_output(command, input, expected)
}

fn expect_warnings_of_the_model(input: Trace, setup: Setup, outages: List<Outage>) {
  if input.requests.is_empty() { return }

  with_tool(() => {
    command = "size {options_for(setup)} --percentile 50"
    report = run_with_outages(command, text_of_outages(outages), text_of(input)).stdout
    for column, policy in [Policy.uncoordinated, :coordinated] {
      warns = report.contains("At the {policy.name} size, not every server collects three times.")
      figure = figures_in(report, "--heap to use")[column]
      if figure == "-" {
        expect not warns and (not outages.is_empty() or setup.collect_at is not none)
        continue
      }

      heap = (Quantity.read(figure) else panic("no size")).bytes
      listed = model.run(input.requests, Setup { ..setup, heap }, policy, outages).collections
      expect warns
        == any server in 0..setup.servers { listed.count(row => row.server == server) < 3 }
    }
  })
}

test "size warns just when some server collects under three times at its size" with scenarios {
  (input, setup, _) = random_case(u64(each(0..30)))
  expect_warnings_of_the_model(input, setup, [])
}

test "size's warning counts turns for --collect-at, and doesn't count outages" with scenarios {
  (input, setup, outages) = random_sale(u64(each(0..30)))
  expect_warnings_of_the_model(input, setup, outages)
}
