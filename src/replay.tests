import random
import ./cases {
  Day, crash, one_server, random_bad_day, random_case, random_sale, restart, steady_group,
  steady_trace, trace_of,
}
import ./model
import ./units { max_arrival, max_bytes }

fn run_alone(trace: Trace, setup: Setup) -> Replay { run(trace, setup, :uncoordinated) }

fn end_times(replay: Replay) -> List<Int> { replay.outcomes.map(outcome => outcome.ended_at) }

test "a request that exactly fills the heap doesn't wait" {
  replay = run_alone(trace_of([(5, 40, 400)]), one_server)
  expect end_times(replay) == [45] and replay.collections.is_empty()
}

test "a pause holds up every request on its server, and copies only what's alive" {
  // The second request's third object doesn't fit. The last request arrives during the pause.
  replay =
    run_alone(trace_of([(0, 40, 200), (100, 40, 400), (110, 100, 0), (200, 5, 0)]), one_server)
  expect replay.collections
    == [Collection { cause: :forced, server: 0, paused_at: 120, pause: 310, copied: 300 }]
  expect end_times(replay) == [40, 450, 520, 435]
}

test "a request fails if a collection doesn't make room for it, and the next one is served" {
  replay = run_alone(trace_of([(0, 40, 2000), (500, 40, 400)]), one_server)
  expect replay.outcomes == [
    Outcome { ending: :out_of_memory, server: 0, ended_at: 110 },
    Outcome { ending: :finished, server: 0, ended_at: 540 },
  ]
}

test "requests queue for a worker in order of arrival" {
  replay =
    run_alone(trace_of([(0, 10, 0), (1, 30, 0), (2, 5, 0)]), Setup { ..one_server, workers: 1 })
  expect end_times(replay) == [10, 40, 45]
}

test "the balancer picks the least busy server, and rotates through ties" {
  trace = trace_of([(0, 99, 0), (1, 1, 0), (5, 1, 0), (10, 1, 0)])
  replay = run_alone(trace, Setup { ..one_server, servers: 3 })
  expect replay.outcomes.map(outcome => outcome.server) == [0, 1, 2, 1]
}

test "pauses too long for the clock are refused" {
  setup = Setup { ..one_server, heap: max_bytes, resident: max_bytes, copy_rate: 1 }
  expect run_alone(trace_of([(0, 1, 4), (0, 1, 4), (0, 1, 4)]), setup) fails ClockOverflow {}
}

fn expect_agreement(day: Day) {
  (trace, setup, outages) = day
  for policy in Policy.all {
    expect run(trace, setup, policy, outages) == model.run(trace.requests, setup, policy, outages)
  }
}

test "a replay agrees with the plain model" (seed: u64) { expect_agreement(random_case(seed)) }

// Ties between predictions, and events in the same microsecond, take more cases to come up.
test "a replay agrees with the plain model on a thousand fixed cases" {
  for seed in 0..1000 { expect_agreement(random_case(u64(seed))) }
}

test "the random cases reach every way that a turn or a request can end" {
  var planned = 0, forced = 0, called_off = 0, cut_short = 0, failed = 0, overtook = 0
  for seed in 0..1000 {
    (trace, setup, _) = random_case(u64(seed))
    replay = run(trace, setup, :coordinated)
    planned += replay.collections.count(each => each.cause is :planned)
    forced += replay.collections.count(each => each.cause is :forced)
    cut_short += replay.collections.count(
      each => each.cause is :planned and each.copied > setup.resident
    )
    called_off += replay.called_off
    for index in 1..replay.turns.size {
      (first, second) = (replay.turns[index - 1], replay.turns[index])
      if first.began_at == second.began_at and first.server > second.server { overtook += 1 }
    }

    failed += replay.outcomes.count(each => each.ending is :out_of_memory)
  }

  expect [planned, forced, called_off, cut_short, failed].all(count => count >= 100)

  // Two turns began at one look, and not in the order of their servers. That's much rarer.
  expect overtook >= 10
}

test "under steady traffic, taking turns means that nobody waits and only resident data is copied" {
  replay = run(steady_trace(8000), steady_group, :coordinated)
  expect replay.collections.size > 40 and replay.fewest_available == 3
  expect replay.collections.all(each => each.cause is :planned and each.copied == 100)
  for index, outcome in replay.outcomes { expect outcome.ended_at == index * 25 + 150 }

  expect run_alone(steady_trace(8000), steady_group).fewest_available == 0
}

test "a group that can spare nobody has only forced collections" {
  setup = Setup { ..steady_group, required: 4 }
  expect run(steady_trace(8000), setup, :coordinated) == run_alone(steady_trace(8000), setup)
}

// A request comes every 10 ms, so the other servers are always idle, and a turn takes 260 us.
test "under light traffic, a server takes its turn before the request that wouldn't fit" {
  trace = trace_of(List.filled_by(400, index => (index * 10_000, 150, 1000)))
  replay = run(trace, steady_group, :coordinated)
  expect replay.collections.count(each => each.cause is :forced) == 0
  for index, outcome in replay.outcomes { expect outcome.ended_at == index * 10_000 + 150 }
}

// This says nothing of how a heap's filling is predicted. The largest request comes first, and
// often after that, so nothing here could take a coordinator by surprise.
test "if there's time for turns between requests, no shopper waits behind a pause" (seed: u64) {
  var rng = random.new(seed)
  largest = rng.between(1, 1 << rng.below(30))
  sizes = [largest] + List.filled_by(rng.below(8), _ => rng.between(0, largest))
  longest = rng.between(1, 1 << rng.below(20))
  servers = rng.between(2, 8)
  setup = Setup {
    ..one_server,
    servers,
    required: rng.between(1, servers - 1),
    heap: one_server.resident + rng.between(2 * largest, 20 * largest),
    base_pause: rng.between(1, 1 << rng.below(20)),
    drain_limit: longest + rng.between(1, 10 * longest),
  }

  time_for_turns = (servers + 1) * (longest + setup.pause_for(setup.resident))
  var rows = List<(Int, Int, Int)>(), arrival = 0
  for index in 0..300 {
    rows.push((arrival, rng.between(1, longest), sizes[index % sizes.size]))
    arrival += time_for_turns << rng.below(10)
  }

  replay = run(trace_of(rows), setup, :coordinated)
  expect replay.collections.count(each => each.cause is :forced) == 0
  expect end_times(replay) == rows.map(row => row.0 + row.1)
}

test "requests that no drain could wait for aren't made to wait more by early turns" {
  trace = trace_of(List.filled_by(100, index => (index * 100_000, 5000, 10_000)))
  together = run(trace, steady_group, :coordinated)
  expect end_times(together).sum() <= end_times(run_alone(trace, steady_group)).sum()
}

test "a crash loses running and queued requests, and arrivals are refused until it's over" {
  trace = trace_of([(0, 10, 0), (1, 30, 0), (2, 5, 0), (10, 5, 0), (29, 5, 0), (30, 5, 0)])
  replay = run(trace, Setup { ..one_server, workers: 1 }, each(Policy.all), [crash(10, 0, 20)])
  expect replay.outcomes == [
    Outcome { ending: :finished, server: 0, ended_at: 10 },
    Outcome { ending: :lost, server: 0, ended_at: 10 },
    Outcome { ending: :lost, server: 0, ended_at: 10 },
    Outcome { ending: :refused, server: none, ended_at: 10 },
    Outcome { ending: :refused, server: none, ended_at: 29 },
    Outcome { ending: :finished, server: 0, ended_at: 35 },
  ]
}

test "a crash ends a pause, which still counts in full, and the server returns with an empty heap" {
  trace = trace_of([(0, 40, 200), (100, 40, 400), (135, 40, 400)])
  replay = run(trace, one_server, :uncoordinated, [crash(130, 0, 5)])
  expect end_times(replay) == [40, 130, 175]
  expect replay.collections
    == [Collection { cause: :forced, server: 0, paused_at: 120, pause: 310, copied: 300 }]
}

test "a turn is counted as called off by another server's crash, but not by its own" {
  first = run(steady_trace(8000), steady_group, :coordinated).turns[0]
  for server in 0..4 {
    replay =
      run(steady_trace(8000), steady_group, :coordinated, [crash(first.began_at + 1, server, 1)])
    expect replay.called_off == Int(server != first.server) and replay.fewest_available == 3
  }
}

test "an outage that's over before the first request doesn't change the turns" {
  trace = trace_of(List.filled_by(2000, index => (1_000_000 + index * 25, 150, 100)))
  setup = Setup { ..steady_group, heap: 4000 }
  expect run(trace, setup, :coordinated, [crash(5, 0, 5), crash(5, 1, 5)])
    == Replay { ..run(trace, setup, :coordinated), fewest_available: 2 }
}

const two_servers = Setup { ..one_server, servers: 2 }

fn down_times(replay: Replay) -> List<Int> { replay.restarts.map(done => done.down_at) }

test "a restart waits for its requests however long they take, and the next waits for it" {
  trace = trace_of([(0, 900, 0), (2000, 1, 0)])
  replay = run(trace, two_servers, each(Policy.all), [restart(1, 1, 7), restart(1, 0, 30)])
  expect down_times(replay) == [900, 930] and end_times(replay) == [900, 2001]
  expect replay.collections.is_empty() and replay.fewest_available == 1
}

test "a restart that the group can never spare changes nothing" {
  setup = Setup { ..steady_group, required: 4 }
  expect run(steady_trace(8000), setup, :coordinated, [restart(7, 0, 30)])
    == Replay { ..run_alone(steady_trace(8000), setup), restarts_left: 1 }
}

test "a restart whose drain is cut short waits again, and isn't a turn that's called off" {
  // Server 0 fills at 120, and is paused until 430.
  trace = trace_of([(0, 40, 200), (0, 1, 0), (100, 40, 400), (2000, 1, 0)])
  filled = run(trace, two_servers, :uncoordinated, [restart(105, 0, 9)])
  expect down_times(filled) == [450] and filled.collections.size == 1

  crashed = run(trace, two_servers, :uncoordinated, [restart(5, 0, 9), crash(10, 0, 50)])
  recalled = run(trace, two_servers, :uncoordinated, [restart(5, 0, 9), crash(10, 1, 50)])
  expect down_times(crashed) == [60] and down_times(recalled) == [60]
  expect [filled, crashed, recalled].all(replay => replay.called_off == 0)
}

test "a restart goes before a turn that's due in the same microsecond" {
  first = run(steady_trace(8000), steady_group, :coordinated).turns[0]
  other = (first.server + 1) % 4
  replay = run(steady_trace(8000), steady_group, :coordinated, [restart(first.began_at, other, 30)])
  expect replay.turns[0].began_at >= replay.restarts[0].down_at + 30
}

test "the last request's end can finish a restart, but nothing comes after it" {
  outages = [restart(5, 0, 9), restart(40, 1, 9), crash(40, 2, 9)]
  replay = run(trace_of([(0, 40, 0)]), Setup { ..one_server, servers: 3 }, :coordinated, outages)
  expect down_times(replay) == [40] and replay.restarts_left == 1 and replay.fewest_available == 2
}

// This reads only the outages and what the replay reports, and knows nothing of the model.
test "no request is served across an outage, and only a crash loses one" (
  seed: u64,
  policy: Policy,
) {
  (trace, setup, outages) = random_bad_day(seed)
  replay = run(trace, setup, policy, outages)
  crashes = outages.filter(each => each.kind is :crash)
  down = crashes + replay.restarts.map(done => Outage { ..done.outage, at: done.down_at })
  for index, Outcome { ending, server, ended_at } in replay.outcomes {
    arrival = trace.requests[index].arrival
    expect (server is none) == (ending is :refused)
    expect ending is not :lost or crashes.any(each => each.server == server and each.at == ended_at)
    expect down.all(each => {
      each.server != server or ended_at <= each.at or arrival >= each.at + each.length
    })
  }

  if crashes.is_empty() and replay.collections.all(each => each.cause is :planned) {
    expect replay.fewest_available >= setup.required
  }
}

test "the random bad days lose and refuse requests, and do, delay and leave restarts" {
  var lost = 0, refused = 0, prompt = 0, delayed = 0, left = 0
  for seed in 0..1000 {
    (trace, setup, outages) = random_bad_day(u64(seed))
    replay = run(trace, setup, :coordinated, outages)
    lost += replay.outcomes.count(each => each.ending is :lost)
    refused += replay.outcomes.count(each => each.ending is :refused)
    prompt += replay.restarts.count(done => done.down_at == done.outage.at)
    delayed += replay.restarts.count(done => done.down_at > done.outage.at + setup.drain_limit)
    left += replay.restarts_left
  }

  expect [lost, refused, prompt, delayed, left].all(count => count >= 100)
}

// This knows nothing of the model. Nobody is away at the restart's time, so that's when it drains.
test "whatever the other servers' heaps do, a restart's server stays closed until it's empty" {
  var paused_meanwhile = 0
  for seed in 0..4000 {
    (trace, setup, _) = random_case(u64(seed))
    (at, server) = (seed % 100, seed / 100 % setup.servers)
    for policy in Policy.all {
      replay = run(trace, setup, policy, [restart(at, server, 9)])
      is_anyone_away = replay.turns.any(turn => turn.began_at < at)
        or replay.collections.any(row => row.paused_at <= at < row.paused_at + row.pause)
      if is_anyone_away or setup.required == setup.servers { continue }

      var empty_at = at, next_arrival = Int.max_value()
      for index, outcome in replay.outcomes {
        if outcome.server != server { continue }
        arrival = trace.requests[index].arrival
        if arrival <= at {
          empty_at = max(empty_at, outcome.ended_at)
        } else {
          next_arrival = min(next_arrival, arrival)
        }
      }

      // Only its own heap can end the drain early.
      meanwhile = replay.collections.filter(row => at < row.paused_at <= empty_at)
      if meanwhile.any(row => row.server == server) { continue }
      expect next_arrival >= empty_at
      paused_meanwhile += Int(meanwhile.any(row => row.cause is :forced))
    }
  }

  expect paused_meanwhile >= 100
}

test "a replay with outages agrees with the plain model" (seed: u64) {
  expect_agreement(random_bad_day(seed))
}

test "a replay with outages agrees with the plain model on a thousand fixed cases" {
  set_time_limit(120s)
  for seed in 0..1000 { expect_agreement(random_bad_day(u64(seed))) }
}

// No heap comes near filling, so every turn here is for the sale.
const before_a_sale = Setup { ..two_servers, heap: max_bytes, collect_at: 100 }

// Each collection's server and time.
fn pauses(replay: Replay) -> List<(Int, Int)> {
  replay.collections.map(each => (each.server, each.paused_at))
}

test "due servers go one at a time, the fastest to fill first, though nothing else happens" {
  replay = run(trace_of([(0, 40, 8), (0, 40, 80), (2000, 1, 0)]), before_a_sale, :coordinated)
  expect pauses(replay) == [(1, 100), (0, 210)] and replay.fewest_available == 1
}

test "a heap that only grows after the time to collect gets no turn" {
  trace = trace_of([(0, 40, 0), (100, 1, 8), (101, 1, 8), (2000, 1, 0)])
  expect pauses(run(trace, before_a_sale, :coordinated)) == [(1, 101)]
}

test "a due server whose drain is called off waits again" {
  trace = trace_of([(0, 140, 8), (2000, 1, 0)])
  recalled = run(trace, before_a_sale, :coordinated, [crash(110, 1, 90)])
  expect pauses(recalled) == [(0, 200)] and recalled.called_off == 1

  // A restart that's called off still goes first, and then there's no need for a turn.
  restarted = run(trace, before_a_sale, :coordinated, [restart(90, 0, 9), crash(110, 1, 90)])
  expect pauses(restarted) == [] and down_times(restarted) == [200]
}

test "a due server that goes down needs no turn, however its heap grows afterward" {
  trace = trace_of([(0, 40, 80), (0, 40, 8), (500, 1, 8), (500, 1, 8), (2000, 1, 0)])
  outage = each(crash(150, 1, 9), restart(150, 1, 9), restart(100, 1, 9))
  expect run(trace, before_a_sale, :coordinated, [outage]).collections.map(row => row.server) == [0]
}

test "a server that's made to collect, before or after it's due, needs no turn" {
  // Server 0 fills at 110, while the other is down. It's paused until 230, and then grows a little.
  trace = trace_of([(0, 40, 390), (100, 40, 40), (2000, 1, 0)])
  setup = Setup { ..two_servers, collect_at: each(50, 110, 229) }
  outages = [crash(0, 1, 1000)]
  expect pauses(run(trace, setup, :coordinated, outages)) == [(0, 110)]
  expect pauses(run(trace, Setup { ..setup, collect_at: 230 }, :coordinated, outages))
    == [(0, 110), (0, 1000)]
}

test "a time to collect changes nothing outside the trace" {
  trace = trace_of([(1000, 40, 8), (1100, 40, 8)])
  setup = Setup { ..before_a_sale, collect_at: each(0, 999, 1140, 1141, max_arrival) }
  expect run(trace, setup, :coordinated) == run_alone(trace, setup)
}

test "if no server is due, the time to collect doesn't disturb the predictions" {
  trace = trace_of([(0, 1, 0)] + List.filled_by(2000, index => (1_000_000 + index * 25, 150, 100)))
  setup = Setup { ..steady_group, heap: 4000 }
  expect run(trace, Setup { ..setup, collect_at: 999_000 }, :coordinated)
    == run(trace, setup, :coordinated)
}

// This compares replays with and without it, and knows nothing of the model.
test "a time to collect changes nothing before it, and has no server collect twice" (seed: u64) {
  (trace, setup, outages) = random_sale(seed)
  at = setup.collect_at else panic("a sale has a time")
  usual = Setup { ..setup, collect_at: none }
  expect run(trace, setup, :uncoordinated, outages) == run(trace, usual, :uncoordinated, outages)
  expect run(trace, setup, :coordinated, outages).turns.filter(turn => turn.began_at < at)
    == run(trace, usual, :coordinated, outages).turns.filter(turn => turn.began_at < at)

  // With room to spare, there's no other reason to collect.
  roomy = run(trace, Setup { ..setup, heap: max_bytes }, :coordinated, outages)
  expect roomy.collections.all(row => row.cause is :planned and row.paused_at >= at)
  expect Set.of(roomy.collections.map(row => row.server)).size == roomy.collections.size
  expect roomy.fewest_available >= setup.required or outages.any(each => each.kind is :crash)
}

test "a replay with a time to collect agrees with the plain model" (seed: u64) {
  expect_agreement(random_sale(seed))
}

test "a replay with a time to collect agrees with the plain model on two thousand fixed cases" {
  set_time_limit(120s)
  for seed in 0..2000 { expect_agreement(random_sale(u64(seed))) }
}

test "the random sales add turns, and some of those are called off" {
  var added = 0, called_off = 0
  for seed in 0..2000 {
    (trace, setup, outages) = random_sale(u64(seed))
    with_it = run(trace, setup, :coordinated, outages)
    without = run(trace, Setup { ..setup, collect_at: none }, :coordinated, outages)
    added += Int(with_it.turns.size > without.turns.size)
    called_off += Int(with_it.called_off > without.called_off)
  }

  expect added >= 100 and called_off >= 20
}
