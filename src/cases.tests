// Traces and groups that several modules' tests replay.
import random
import ./outage { Outage }
import ./setup { Setup }
import ./trace { Request, Trace }

// A byte takes a microsecond to copy, so that pauses are easy to work out by hand.
pub const one_server = Setup {
  servers: 1,
  required: 1,
  workers: 4,
  heap: 500,
  resident: 100,
  base_pause: 10,
  copy_rate: 1_000_000,
  drain_limit: 50,
}

// Under steady traffic, four heaps fill at the same moment, about every 16 ms, unless something is
// done.
pub const steady_group = Setup {
  ..one_server,
  servers: 4,
  required: 3,
  heap: 16_000,
  drain_limit: 200,
}

pub fn steady_trace(count: Size) -> Trace {
  trace_of(List.filled_by(count, index => (index * 25, 150, 100)))
}

// Each row is a request's arrival, work and bytes.
pub fn trace_of(rows: [(Int, Int, Int)]) -> Trace {
  Trace.new(rows.map(((arrival, work, bytes)) => Request { line: 0, arrival, work, bytes }))
}

pub fn crash(at: Int, server: Size, length: Int) -> Outage {
  Outage { at, server, length, kind: :crash }
}

pub fn restart(at: Int, server: Size, length: Int) -> Outage {
  Outage { at, server, length, kind: :restart }
}

pub type Day = (Trace, Setup, List<Outage>)

// A small, crowded group, with ties, queues, bursts, lulls and requests that can't fit.
pub fn random_case(seed: u64) -> Day {
  var rng = random.new(seed)
  resident = rng.below(40)
  servers = rng.between(1, 5)
  setup = Setup {
    servers,
    required: rng.between(1, servers),
    drain_limit: rng.between(1, 30),
    workers: rng.between(1, 4),
    heap: resident + rng.below(400),
    resident,
    base_pause: rng.between(1, if rng.chance(0.2) { 100 } else { 6 }),
    copy_rate: rng.between(3_000_000, 30_000_000),
  }

  gap = rng.between(2, 12)
  var rows = List<(Int, Int, Int)>(), arrival = 0
  for _ in 0..rng.below(80) {
    arrival += rng.below(if rng.chance(0.02) { 300 } else { gap })
    bytes = rng.below(if rng.chance(0.05) { 500 } else { 50 })
    rows.push((arrival, rng.between(1, 30), bytes))
  }

  (trace_of(rows), setup, [])
}

// The same with outages, which may overlap, tie, come before the first request or after the last.
pub fn random_bad_day(seed: u64) -> Day {
  (usual, setup, _) = random_case(seed)
  var rng = random.new(~seed)
  lull = rng.below(60)
  trace = Trace.new(usual.requests.map(each => Request { ..each, arrival: each.arrival + lull }))

  times = (trace.requests.last()?.arrival else 0) + 40
  grain = if rng.chance(0.3) { 40 } else { 1 }
  share_of_crashes = F64(rng.below(4)) / 3.0
  outages = List.filled_by(rng.below(12), _ => Outage {
    at: rng.below(times) / grain * grain,
    server: rng.below(setup.servers),
    length: rng.between(1, if rng.chance(0.1) { 200 } else { 20 }),
    kind: if rng.chance(share_of_crashes) { :crash } else { :restart },
  })

  (trace, setup, outages)
}

// Either kind of day with a time to collect at, which is often just when something else happens.
pub fn random_sale(seed: u64) -> Day {
  (trace, setup, outages) = random_bad_day(seed)
  var rng = random.new(seed ^ 1)
  busy_times = trace.requests.map(each => each.arrival) + outages.map(each => each.at)
  any_time = rng.below((busy_times.max() else 0) + 40)
  collect_at = if rng.chance(0.5) { rng.choice(busy_times) else any_time } else { any_time }
  (trace, Setup { ..setup, collect_at }, if rng.chance(0.5) { outages } else { [] })
}
