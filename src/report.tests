import ./summary { Times }

// Each figure that's printed differs from the others, and grows with `scale`.
fn summary_of(scale: Int) -> Summary {
  Summary {
    finished: 2000 * scale,
    failed: 11 * scale,
    out_of_memory: 0,
    lost: 5 * scale,
    refused: 6 * scale,
    waited: 13 * scale,
    responses: Times.new(List.filled_by(2000, index => (index + 1) * 100 * scale)),
    waits: Times.new(List.filled_by(2000, index => (index + 1) * 2 * scale)),
    planned: 3 * scale,
    forced: 4 * scale,
    collections_by_server: Map.of_pairs(
      List.filled_by(8, server => (server, (9 - server) * scale))
    ),
    called_off: 17 * scale,
    fewest_available: 19 * scale,
    pauses: Times.new([1000 * scale, 2000 * scale, 18_000 * scale]),
    copied: i128(23 * scale),
    restart_delays: Times.new(List.filled_by(100 * scale, index => index * 29)),
    restarts_left: 31 * scale,
  }
}

test "a comparison has each figure in its own row and column" {
  expect comparison(summary_of(1), summary_of(10)) == """
                              uncoordinated  coordinated
    requests finished                 2,000       20,000
      of which waited                    13          130
    requests failed                      11          110
    wait, mean                     2.001 ms    20.010 ms
    wait, 99%                      3.960 ms    39.600 ms
    wait, 99.9%                    3.996 ms    39.960 ms
    wait, longest                  4.000 ms    40.000 ms
    response, median             100.000 ms  1000.000 ms
    response, 99%                198.000 ms  1980.000 ms
    response, 99.9%              199.800 ms  1998.000 ms
    planned collections                   3           30
    forced collections                    4           40
    turns called off                     17          170
    fewest servers available             19          190
    pause, mean                    7.000 ms    70.000 ms
    pause, longest                18.000 ms   180.000 ms
    bytes copied                       23 B        230 B

    """
}

test "with outages, a comparison has four more rows" {
  rows = comparison(summary_of(1), summary_of(10), :with_outages)
    .lines()
    .map(row => row.words().list().join(" "))
  expect rows[3..6] == ["requests failed 11 110", "of which lost 5 50", "of which refused 6 60"]
  expect rows[19..] == [
    "bytes copied 23 B 230 B",
    "restarts done 100 of 131 1,000 of 1,310",
    "restart delay, longest 2.871 ms 28.971 ms",
  ]
}

// In the first, one server only collects twice.
test "a report of sizes has each figure in its own row and column" {
  goal = Goal { share: 900_000, target: 2_000_000 }
  alone = Fit { spare: 3 << 20, heap: 4 << 20, summary: summary_of(1) }
  together = Fit { spare: 1 << 10, heap: (1 << 20) + (1 << 10), summary: summary_of(10) }
  expect sizes(goal, 150_000, 8, alone, together) == """
    The goal is 90% of responses within 2000.000 ms, and no failed request.
    With no collections, 90% would be within 150.000 ms.

                                uncoordinated  coordinated
    spare heap for each server        3.0 MiB      1.0 KiB
    spare heap for the group         24.0 MiB      8.0 KiB
    --heap to use                          4M        1025K
    response, 90%                  180.000 ms  1800.000 ms
    planned collections                     3           30
    forced collections                      4           40

    At the uncoordinated size, not every server collects three times. A longer trace may need more.

    """
  expect not sizes(goal, 150_000, 7, alone, together).contains("not every server")
}
