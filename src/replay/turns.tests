import random
import ../cases { crash, one_server, random_sale, restart, steady_group, steady_trace, trace_of }
import ../units { max_arrival, max_bytes }

test "under steady traffic, taking turns means that nobody waits and only resident data is copied" {
  replay = run(steady_trace(8000), steady_group, :coordinated)
  expect replay.collections.size > 40 and replay.fewest_available == 3
  expect replay.collections.all(each => each.cause is :planned and each.copied == 100)
  for index, outcome in replay.outcomes { expect outcome.ended_at == index * 25 + 150 }

  expect run_alone(steady_trace(8000), steady_group).fewest_available == 0
}

test "a group that can spare nobody has only forced collections" {
  setup = Setup { ..steady_group, required: 4 }
  expect run(steady_trace(8000), setup, :coordinated) == run_alone(steady_trace(8000), setup)
}

// A request comes every 10 ms, so the other servers are always idle, and a turn takes 260 us.
test "under light traffic, a server takes its turn before the request that wouldn't fit" {
  trace = trace_of(List.filled_by(400, index => (index * 10_000, 150, 1000)))
  replay = run(trace, steady_group, :coordinated)
  expect replay.collections.count(each => each.cause is :forced) == 0
  for index, outcome in replay.outcomes { expect outcome.ended_at == index * 10_000 + 150 }
}

// This says nothing of how a heap's filling is predicted. The largest request comes first, and
// often after that, so nothing here could take a coordinator by surprise.
test "if there's time for turns between requests, no shopper waits behind a pause" (seed: u64) {
  var rng = random.new(seed)
  largest = rng.between(1, 1 << rng.below(30))
  sizes = [largest] + List.filled_by(rng.below(8), _ => rng.between(0, largest))
  longest = rng.between(1, 1 << rng.below(20))
  servers = rng.between(2, 8)
  setup = Setup {
    ..one_server,
    servers,
    required: rng.between(1, servers - 1),
    heap: one_server.resident + rng.between(2 * largest, 20 * largest),
    base_pause: rng.between(1, 1 << rng.below(20)),
    drain_limit: longest + rng.between(1, 10 * longest),
  }

  time_for_turns = (servers + 1) * (longest + setup.pause_for(setup.resident))
  var rows = List<(Int, Int, Int)>(), arrival = 0
  for index in 0..300 {
    rows.push((arrival, rng.between(1, longest), sizes[index % sizes.size]))
    arrival += time_for_turns << rng.below(10)
  }

  replay = run(trace_of(rows), setup, :coordinated)
  expect replay.collections.count(each => each.cause is :forced) == 0
  expect end_times(replay) == rows.map(row => row.0 + row.1)
}

test "requests that no drain could wait for aren't made to wait more by early turns" {
  trace = trace_of(List.filled_by(100, index => (index * 100_000, 5000, 10_000)))
  together = run(trace, steady_group, :coordinated)
  expect end_times(together).sum() <= end_times(run_alone(trace, steady_group)).sum()
}

test "pauses too long for the clock are refused" {
  setup = Setup { ..one_server, heap: max_bytes, resident: max_bytes, copy_rate: 1 }
  expect run_alone(trace_of([(0, 1, 4), (0, 1, 4), (0, 1, 4)]), setup) fails ClockOverflow {}
}

// No heap comes near filling, so every turn here is for the sale.
const before_a_sale = Setup { ..two_servers, heap: max_bytes, collect_at: 100 }

// Each collection's server and time.
fn pauses(replay: Replay) -> List<(Int, Int)> {
  replay.collections.map(each => (each.server, each.paused_at))
}

test "due servers go one at a time, the fastest to fill first, though nothing else happens" {
  replay = run(trace_of([(0, 40, 8), (0, 40, 80), (2000, 1, 0)]), before_a_sale, :coordinated)
  expect pauses(replay) == [(1, 100), (0, 210)] and replay.fewest_available == 1
}

test "a heap that only grows after the time to collect gets no turn" {
  trace = trace_of([(0, 40, 0), (100, 1, 8), (101, 1, 8), (2000, 1, 0)])
  expect pauses(run(trace, before_a_sale, :coordinated)) == [(1, 101)]
}

test "a due server whose drain is called off waits again" {
  trace = trace_of([(0, 140, 8), (2000, 1, 0)])
  recalled = run(trace, before_a_sale, :coordinated, [crash(110, 1, 90)])
  expect pauses(recalled) == [(0, 200)] and recalled.called_off == 1

  // A restart that's called off still goes first, and then there's no need for a turn.
  restarted = run(trace, before_a_sale, :coordinated, [restart(90, 0, 9), crash(110, 1, 90)])
  expect pauses(restarted) == [] and down_times(restarted) == [200]
}

test "a due server that goes down needs no turn, however its heap grows afterward" {
  trace = trace_of([(0, 40, 80), (0, 40, 8), (500, 1, 8), (500, 1, 8), (2000, 1, 0)])
  outage = each(crash(150, 1, 9), restart(150, 1, 9), restart(100, 1, 9))
  expect run(trace, before_a_sale, :coordinated, [outage]).collections.map(row => row.server) == [0]
}

test "a server that's made to collect, before or after it's due, needs no turn" {
  // Server 0 fills at 110, while the other is down. It's paused until 230, and then grows a little.
  trace = trace_of([(0, 40, 390), (100, 40, 40), (2000, 1, 0)])
  setup = Setup { ..two_servers, collect_at: each(50, 110, 229) }
  outages = [crash(0, 1, 1000)]
  expect pauses(run(trace, setup, :coordinated, outages)) == [(0, 110)]
  expect pauses(run(trace, Setup { ..setup, collect_at: 230 }, :coordinated, outages))
    == [(0, 110), (0, 1000)]
}

test "a time to collect changes nothing outside the trace" {
  trace = trace_of([(1000, 40, 8), (1100, 40, 8)])
  setup = Setup { ..before_a_sale, collect_at: each(0, 999, 1140, 1141, max_arrival) }
  expect run(trace, setup, :coordinated) == run_alone(trace, setup)
}

test "if no server is due, the time to collect doesn't disturb the predictions" {
  trace = trace_of([(0, 1, 0)] + List.filled_by(2000, index => (1_000_000 + index * 25, 150, 100)))
  setup = Setup { ..steady_group, heap: 4000 }
  expect run(trace, Setup { ..setup, collect_at: 999_000 }, :coordinated)
    == run(trace, setup, :coordinated)
}

// This compares replays with and without it, and knows nothing of the model.
test "a time to collect changes nothing before it, and has no server collect twice" (seed: u64) {
  (trace, setup, outages) = random_sale(seed)
  at = setup.collect_at else panic("a sale has a time")
  usual = Setup { ..setup, collect_at: none }
  expect run(trace, setup, :uncoordinated, outages) == run(trace, usual, :uncoordinated, outages)
  expect run(trace, setup, :coordinated, outages).turns.filter(turn => turn.began_at < at)
    == run(trace, usual, :coordinated, outages).turns.filter(turn => turn.began_at < at)

  // With room to spare, there's no other reason to collect.
  roomy = run(trace, Setup { ..setup, heap: max_bytes }, :coordinated, outages)
  expect roomy.collections.all(row => row.cause is :planned and row.paused_at >= at)
  expect Set.of(roomy.collections.map(row => row.server)).size == roomy.collections.size
  expect roomy.fewest_available >= setup.required or outages.any(each => each.kind is :crash)
}
