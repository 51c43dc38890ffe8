import ./cases { crash, random_bad_day, random_case, random_sale, steady_group, steady_trace }
import ./model

// The last size that the search found to be enough.
fn least_found(most: Bytes, is_enough: fn(Bytes) -> Bool) -> Int? {
  var last: Int? = none
  descend(most, size => {
    if not is_enough(size) { return :too_slow }
    last = size
    :enough
  })

  last
}

test "the search ends within an eighth above what's needed" (most: Bytes, needed: Bytes) {
  found = least_found(most, size => size >= needed)
  if needed > most {
    expect found is none
  } else {
    expect found is some(size) and needed <= size <= min(needed + needed / 8, most)
  }
}

test "a lucky size below one that misses isn't recommended" {
  expect least_found(4096, size => size >= 1500 or size <= 600) == 1536
  expect least_found(4096, size => size != 1024 and size != 1792) == 1920
}

fn sizes_tried(most: Bytes, verdict_at: fn(Bytes) -> Verdict) -> List<Int> {
  var tried = List<Int>()
  descend(most, size => {
    tried.push(size)
    verdict_at(size)
  })

  tried
}

test "until a size is enough, the search halves down to nothing or to running out of memory" {
  expect sizes_tried(12, _ => :too_slow) == [12, 8, 4, 2, 1, 0]
  expect sizes_tried(8, _ => :too_slow) == [8, 4, 2, 1, 0]
  expect sizes_tried(0, _ => :too_slow) == [0]
  expect sizes_tried(12, _ => :out_of_memory) == [12]
  expect sizes_tried(12, size => if size > 4 { :too_slow } else { :out_of_memory }) == [12, 8, 4]
}

test "from the first size that's enough, the search goes down as it does from the largest" {
  expect sizes_tried(300, size => if 27 <= size <= 100 { :enough } else { :too_slow })
    == [300, 256, 128, 64, 32, 16, 30, 28, 26]
}

// As from the command line, its own heap has no room to spare.
const group = Setup { ..steady_group, heap: steady_group.resident }

test "taking turns needs far less spare heap, and the size that's found meets the goal" {
  trace = steady_trace(2000)
  goal = Goal { share: 999_000, target: 165 }
  alone = fit(trace, group, :uncoordinated, goal) else panic("no fit")
  together = fit(trace, group, :coordinated, goal) else panic("no fit")
  expect together.spare * 4 < alone.spare and together.heap == together.spare + 100

  outcomes = replay.run(trace, Setup { ..group, heap: together.heap }, :coordinated).outcomes
  expect outcomes.all(outcome => outcome.ending is :finished)
  responses = List.filled_by(2000, at => outcomes[at].ended_at - trace.requests[at].arrival)
  expect responses.count(time => time > 165) <= 2
}

test "a heap that fails a request isn't enough, however quick the others are" {
  trace =
    Trace.new(steady_trace(9).requests + [Request { line: 9, arrival: 999, work: 4, bytes: 4096 }])
  goal = Goal { share: 500_000, target: 1_000_000 }
  expect fit(trace, group, each(Policy.all), goal)?.spare == 4096
}

test "no heap makes a response quicker than its own work and its time in a queue" {
  expect time_without_collections(steady_trace(9), group, 1_000_000) == 150
  expect time_without_collections(
    steady_trace(2),
    Setup { ..group, servers: 1, required: 1, workers: 1 },
    1_000_000,
  ) == 275
  expect fit(steady_trace(9), group, each(Policy.all), Goal { share: 999_000, target: 149 }) is none
}

// The crash loses the first request, and the second is refused.
test "a lost or refused request is one slow response, and doesn't rule a size out" {
  alone = Setup { ..group, servers: 1, required: 1, workers: 8 }
  (policy, outages) = (each(Policy.all), [crash(1, 0, 30)])
  goal = Goal { share: 800_000, target: 150 }
  expect fit(steady_trace(10), alone, policy, goal, outages)?.summary.failed == 2
  expect fit(steady_trace(10), alone, policy, Goal { ..goal, share: 800_001 }, outages) is none
  expect fit(steady_trace(2), alone, policy, Goal { ..goal, share: 1 }, outages) is none
}

// Whether the plain model meets the goal with this heap.
fn model_meets(
  goal: Goal,
  trace: Trace,
  setup: Setup,
  policy: Policy,
  outages: [Outage] = [],
) -> Bool {
  outcomes = model.run(trace.requests, setup, policy, outages).outcomes
  var quick = 0
  for index, outcome in outcomes {
    if outcome.ending is :out_of_memory { return false }
    if outcome.ending is not :finished { continue }
    if outcome.ended_at - trace.requests[index].arrival <= goal.target { quick += 1 }
  }

  quick * 1_000_000 >= outcomes.size * goal.share
}

test "on any trace, the plain model meets the goal at the size that's found, and only just" (
  seed: u64,
  share: Share,
  policy: Policy,
) {
  (trace, setup, _) = random_case(seed)
  if trace.requests.is_empty() { return }
  goal = Goal { share, target: default_target(time_without_collections(trace, setup, share)) }
  found = fit(trace, setup, policy, goal) else panic("a heap that never fills meets this goal")
  expect model_meets(goal, trace, Setup { ..setup, heap: found.heap }, policy)

  // Some size within an eighth below it misses the goal.
  least = max(found.spare - found.spare / 8 - 1, 0)
  expect found.spare == 0 or any spare in least..found.spare {
    not model_meets(goal, trace, Setup { ..setup, heap: setup.resident + spare }, policy)
  }
}

test "with outages, the plain model meets the goal at the size that's found, or misses at the largest" (
  seed: u64,
  share: Share,
  policy: Policy,
) {
  (trace, setup, outages) = random_bad_day(seed)
  if trace.requests.is_empty() { return }
  goal = Goal { share, target: default_target(time_without_collections(trace, setup, share)) }
  heap = fit(trace, setup, policy, goal, outages)?.heap
  expect model_meets(goal, trace, Setup { ..setup, heap: heap else max_bytes }, policy, outages)
    == (heap is not none)
}

// The first of the usual sizes that the plain model meets the goal at, unless a request runs out of
// memory before that.
fn first_good_spare(goal: Goal, trace: Trace, setup: Setup, outages: [Outage]) -> Int? {
  powers = List.filled_by(40, index => 1 << (39 - index))
  for spare in [max_bytes - setup.resident] + powers + [0] {
    sized = Setup { ..setup, heap: setup.resident + spare }
    if model_meets(goal, trace, sized, :coordinated, outages) { return spare }
    outcomes = model.run(trace.requests, sized, :coordinated, outages).outcomes
    if outcomes.any(outcome => outcome.ending is :out_of_memory) { return none }
  }

  none
}

test "none is enough only if no usual size meets the goal before one runs out of memory" {
  set_time_limit(120s)
  var rescued = 0, hopeless = 0
  for seed in 0..500 {
    (trace, setup, outages) = random_sale(u64(seed))
    if trace.requests.is_empty() { continue }

    // The goal is just out of the largest heap's reach.
    largest = replay.run(trace, Setup { ..setup, heap: max_bytes }, :coordinated, outages)
    share = 500_000 + seed % 6 * 100_000
    time = summarize(trace, largest).responses.percentile(share) else continue
    goal = Goal { share, target: time - 1 }
    found = fit(trace, setup, :coordinated, goal, outages)
    if first_good_spare(goal, trace, setup, outages) is some(spare) {
      expect found is some(Fit { heap, .. })
        and heap <= setup.resident + spare
        and model_meets(goal, trace, Setup { ..setup, heap }, :coordinated, outages)
      rescued += 1
    } else {
      expect found is none
      hopeless += 1
    }
  }

  expect rescued >= 10 and hopeless >= 10
}
