// What `compare` reports.
import server/scenarios { CommandResult, run_command }
import ../main { two_requests, with_tool }
import ./helpers { counts_in, expect_output, figures_in, run_with_outages, sale_group }

// The second request takes a pause of 1 ms, plus 500 bytes at a byte a microsecond. A lone
// server can't be spared, so it makes no difference whether it's coordinated.
test "compare prints each figure" with scenarios {
  expected = """
                              uncoordinated  coordinated
    requests finished                     2            2
      of which waited                     1            1
    requests failed                       0            0
    wait, mean                     0.750 ms     0.750 ms
    wait, 99%                      1.500 ms     1.500 ms
    wait, 99.9%                    1.500 ms     1.500 ms
    wait, longest                  1.500 ms     1.500 ms
    response, median               4.000 ms     4.000 ms
    response, 99%                  5.500 ms     5.500 ms
    response, 99.9%                5.500 ms     5.500 ms
    planned collections                   0            0
    forced collections                    1            1
    turns called off                      0            0
    fewest servers available              0            0
    pause, mean                    1.500 ms     1.500 ms
    pause, longest                 1.500 ms     1.500 ms
    bytes copied                      500 B        500 B

    """
  with_tool(() => {
    options = "--servers 1 --heap 900 --resident 200 --pause 1ms --copy-rate 1000000"
    expect run_command("compare trace {options}") == CommandResult { stdout: expected }
  })
}

test "with the defaults, taking turns spares nearly every shopper a wait" with scenarios {
  with_tool(() => {
    report = run_command("compare", input: run_command("generate --requests 9000").stdout).stdout
    expect counts_in(report, "requests finished") == [9000, 9000]
    expect counts_in(report, "planned collections") is [0, planned] and planned >= 16
    expect counts_in(report, "forced collections") is [forced, 0] and forced >= 16
    expect counts_in(report, "fewest servers available") is [fewest, 7] and fewest < 7
    expect counts_in(report, "  of which waited") is [before, after] and after * 20 < before
  })
}

test "compare says what was lost, and which restarts were done" with scenarios {
  outages = "100 0 2000 restart\n1000 1 3000 crash\n20000 2 2000 restart\n"
  input = "0 6000 0\n0 2000 0\n0 2000 0\n1500 100 0\n4500 100 0\n6500 100 0\n9000 100 0\n"
  expected = """
                              uncoordinated  coordinated
    requests finished                     6            6
      of which waited                     0            0
    requests failed                       1            1
      of which lost                       1            1
      of which refused                    0            0
    wait, mean                     0.000 ms     0.000 ms
    wait, 99%                      0.000 ms     0.000 ms
    wait, 99.9%                    0.000 ms     0.000 ms
    wait, longest                  0.000 ms     0.000 ms
    response, median               0.100 ms     0.100 ms
    response, 99%                  6.000 ms     6.000 ms
    response, 99.9%                6.000 ms     6.000 ms
    planned collections                   0            0
    forced collections                    0            0
    turns called off                      0            0
    fewest servers available              2            2
    pause, mean                           -            -
    pause, longest                        -            -
    bytes copied                        0 B          0 B
    restarts done                    1 of 2       1 of 2
    restart delay, longest         5.900 ms     5.900 ms

    """
  expect_output("compare --servers 3", input, expected, outages)
}

test "compare has no times to print if every request is refused" with scenarios {
  with_tool(() => {
    report = run_with_outages("compare --servers 1", "0 0 9000 crash", two_requests).stdout
    expect counts_in(report, "  of which refused") == [2, 2]
    expect figures_in(report, "response, median") == ["-", "-"]
  })
}

test "compare counts the turns for --collect-at as planned" with scenarios {
  input = "0 1000 400\n8000 4000 400\n9000 20000 600\n50000 1000 400\n"
  expected = """
                              uncoordinated  coordinated
    requests finished                     4            4
      of which waited                     0            1
    requests failed                       0            0
    wait, mean                     0.000 ms     0.350 ms
    wait, 99%                      0.000 ms     1.400 ms
    wait, 99.9%                    0.000 ms     1.400 ms
    wait, longest                  0.000 ms     1.400 ms
    response, median               1.000 ms     1.000 ms
    response, 99%                 20.000 ms    21.400 ms
    response, 99.9%               20.000 ms    21.400 ms
    planned collections                   0            3
    forced collections                    0            0
    turns called off                      0            0
    fewest servers available              4            1
    pause, mean                           -     1.200 ms
    pause, longest                        -     1.400 ms
    bytes copied                        0 B        600 B

    """
  expect_output("compare --servers 4 --collect-at 10000 {sale_group}", input, expected)
}
