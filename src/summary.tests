import ./cases { restart, trace_of }
import ./ledger { Ending }
import ./replay { Cause, Collection }
import ./restarts { Restart }

test "a percentile is the least time that covers its share" (times: List<u16>, share: Share) {
  found = Times.new(times.map(time => Int(time))).percentile(share)
  covering = times.filter(limit => {
    times.count(time => time <= limit) * 1_000_000 >= times.size * share
  })

  expect found == covering.min().map(time => Int(time))
}

test "one slow time in a thousand is just past the 99.9th percentile" {
  times = Times.new(List.filled(999, 1) + [5001])
  expect times.percentile(999_000) == 1 and times.percentile(999_001) == 5001
  expect times.mean() == 6
}

test "a mean doesn't overflow, and no times have none" {
  expect Times.new(List.filled(9, 1 << 61)).mean() == 1 << 61
  expect Times.new([]).mean() is none
}

test "a summary keeps failed requests out of its times, and each cause in its own count" {
  trace = Trace.new(List.filled_by(4, line => Request { line, arrival: line, work: 10, bytes: 0 }))
  ends: List<(Ending, Int)> = [
    (:finished, 17),
    (:out_of_memory, 900),
    (:finished, 12),
    (:finished, 14),
  ]
  pauses: List<(Cause, Int)> = [(:forced, 30), (:planned, 5), (:forced, 20)]
  replay = Replay {
    outcomes: ends.map(((ending, ended_at)) => Outcome { ending, server: 0, ended_at }),
    collections: pauses.map(((cause, pause)) => {
      Collection { cause, server: 0, paused_at: 0, pause, copied: 100 * pause }
    }),
    turns: [],
    called_off: 6,
    fewest_available: 7,
    restarts: [],
    restarts_left: 0,
  }

  expect summarize(trace, replay) == Summary {
    finished: 3,
    failed: 1,
    out_of_memory: 1,
    lost: 0,
    refused: 0,
    waited: 2,
    responses: Times.new([10, 11, 17]),
    waits: Times.new([0, 1, 7]),
    planned: 1,
    forced: 2,
    collections_by_server: Map.of_pairs([(0, 3)]),
    called_off: 6,
    fewest_available: 7,
    pauses: Times.new([5, 20, 30]),
    copied: 5500,
    restart_delays: Times.new([]),
    restarts_left: 0,
  }
}

test "a summary counts lost and refused requests as failed, and times a restart from its AT" {
  endings: List<Ending> = [:lost, :refused, :finished, :out_of_memory, :refused]
  replay = Replay {
    outcomes: endings.map(ending => Outcome { ending, server: 0, ended_at: 10 }),
    collections: [],
    turns: [],
    called_off: 0,
    fewest_available: 0,
    restarts: [Restart { outage: restart(5, 0, 100), down_at: 12 }],
    restarts_left: 3,
  }

  summary = summarize(trace_of(List.filled(5, (0, 10, 0))), replay)
  expect (summary.finished, summary.failed) == (1, 4)
  expect (summary.out_of_memory, summary.lost, summary.refused) == (1, 1, 2)
  expect summary.responses.sorted == [10]
  expect summary.restart_delays.sorted == [7] and summary.restarts_left == 3
}
