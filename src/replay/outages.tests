import ../cases {
  crash, one_server, random_bad_day, random_case, restart, steady_group, steady_trace, trace_of,
}

test "a crash loses running and queued requests, and arrivals are refused until it's over" {
  trace = trace_of([(0, 10, 0), (1, 30, 0), (2, 5, 0), (10, 5, 0), (29, 5, 0), (30, 5, 0)])
  replay = run(trace, Setup { ..one_server, workers: 1 }, each(Policy.all), [crash(10, 0, 20)])
  expect replay.outcomes == [
    Outcome { ending: :finished, server: 0, ended_at: 10 },
    Outcome { ending: :lost, server: 0, ended_at: 10 },
    Outcome { ending: :lost, server: 0, ended_at: 10 },
    Outcome { ending: :refused, server: none, ended_at: 10 },
    Outcome { ending: :refused, server: none, ended_at: 29 },
    Outcome { ending: :finished, server: 0, ended_at: 35 },
  ]
}

test "a crash ends a pause, which still counts in full, and the server returns with an empty heap" {
  trace = trace_of([(0, 40, 200), (100, 40, 400), (135, 40, 400)])
  replay = run(trace, one_server, :uncoordinated, [crash(130, 0, 5)])
  expect end_times(replay) == [40, 130, 175]
  expect replay.collections
    == [Collection { cause: :forced, server: 0, paused_at: 120, pause: 310, copied: 300 }]
}

test "a turn is counted as called off by another server's crash, but not by its own" {
  first = run(steady_trace(8000), steady_group, :coordinated).turns[0]
  for server in 0..4 {
    replay =
      run(steady_trace(8000), steady_group, :coordinated, [crash(first.began_at + 1, server, 1)])
    expect replay.called_off == Int(server != first.server) and replay.fewest_available == 3
  }
}

test "an outage that's over before the first request doesn't change the turns" {
  trace = trace_of(List.filled_by(2000, index => (1_000_000 + index * 25, 150, 100)))
  setup = Setup { ..steady_group, heap: 4000 }
  expect run(trace, setup, :coordinated, [crash(5, 0, 5), crash(5, 1, 5)])
    == Replay { ..run(trace, setup, :coordinated), fewest_available: 2 }
}

test "a restart waits for its requests however long they take, and the next waits for it" {
  trace = trace_of([(0, 900, 0), (2000, 1, 0)])
  replay = run(trace, two_servers, each(Policy.all), [restart(1, 1, 7), restart(1, 0, 30)])
  expect down_times(replay) == [900, 930] and end_times(replay) == [900, 2001]
  expect replay.collections.is_empty() and replay.fewest_available == 1
}

test "a restart that the group can never spare changes nothing" {
  setup = Setup { ..steady_group, required: 4 }
  expect run(steady_trace(8000), setup, :coordinated, [restart(7, 0, 30)])
    == Replay { ..run_alone(steady_trace(8000), setup), restarts_left: 1 }
}

test "a restart whose drain is cut short waits again, and isn't a turn that's called off" {
  // Server 0 fills at 120, and is paused until 430.
  trace = trace_of([(0, 40, 200), (0, 1, 0), (100, 40, 400), (2000, 1, 0)])
  filled = run(trace, two_servers, :uncoordinated, [restart(105, 0, 9)])
  expect down_times(filled) == [450] and filled.collections.size == 1

  crashed = run(trace, two_servers, :uncoordinated, [restart(5, 0, 9), crash(10, 0, 50)])
  recalled = run(trace, two_servers, :uncoordinated, [restart(5, 0, 9), crash(10, 1, 50)])
  expect down_times(crashed) == [60] and down_times(recalled) == [60]
  expect [filled, crashed, recalled].all(replay => replay.called_off == 0)
}

test "a restart goes before a turn that would begin in the same microsecond" {
  first = run(steady_trace(8000), steady_group, :coordinated).turns[0]
  other = (first.server + 1) % 4
  replay = run(steady_trace(8000), steady_group, :coordinated, [restart(first.began_at, other, 30)])
  expect replay.turns[0].began_at >= replay.restarts[0].down_at + 30
}

test "the last request's end can finish a restart, but nothing comes after it" {
  outages = [restart(5, 0, 9), restart(40, 1, 9), crash(40, 2, 9)]
  replay = run(trace_of([(0, 40, 0)]), Setup { ..one_server, servers: 3 }, :coordinated, outages)
  expect down_times(replay) == [40] and replay.restarts_left == 1 and replay.fewest_available == 2
}

// This reads only the outages and what the replay reports, and knows nothing of the model.
test "no request is served across an outage, and only a crash loses one" (
  seed: u64,
  policy: Policy,
) {
  (trace, setup, outages) = random_bad_day(seed)
  replay = run(trace, setup, policy, outages)
  crashes = outages.filter(each => each.kind is :crash)
  down = crashes + replay.restarts.map(done => Outage { ..done.outage, at: done.down_at })
  for index, Outcome { ending, server, ended_at } in replay.outcomes {
    arrival = trace.requests[index].arrival
    expect (server is none) == (ending is :refused)
    expect ending is not :lost or crashes.any(each => each.server == server and each.at == ended_at)
    expect down.all(each => {
      each.server != server or ended_at <= each.at or arrival >= each.at + each.length
    })
  }

  if crashes.is_empty() and replay.collections.all(each => each.cause is :planned) {
    expect replay.fewest_available >= setup.required
  }
}

// This knows nothing of the model. Nobody is away at the restart's time, so that's when it drains.
test "whatever the other servers' heaps do, a restart's server stays closed until it's empty" {
  var paused_meanwhile = 0
  for seed in 0..4000 {
    (trace, setup, _) = random_case(u64(seed))
    (at, server) = (seed % 100, seed / 100 % setup.servers)
    for policy in Policy.all {
      replay = run(trace, setup, policy, [restart(at, server, 9)])
      is_anyone_away = replay.turns.any(turn => turn.began_at < at)
        or replay.collections.any(row => row.paused_at <= at < row.paused_at + row.pause)
      if is_anyone_away or setup.required == setup.servers { continue }

      var empty_at = at, next_arrival = Int.max_value()
      for index, outcome in replay.outcomes {
        if outcome.server != server { continue }
        arrival = trace.requests[index].arrival
        if arrival <= at {
          empty_at = max(empty_at, outcome.ended_at)
        } else {
          next_arrival = min(next_arrival, arrival)
        }
      }

      // Only its own heap can end the drain early.
      meanwhile = replay.collections.filter(row => at < row.paused_at <= empty_at)
      if meanwhile.any(row => row.server == server) { continue }
      expect next_arrival >= empty_at
      paused_meanwhile += Int(meanwhile.any(row => row.cause is :forced))
    }
  }

  expect paused_meanwhile >= 100
}
