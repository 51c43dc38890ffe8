// Whole replays, against the plain model. Each part in replay/ has its own tests, which share the
// first few helpers here.
import ./cases { Day, one_server, random_bad_day, random_case, random_sale }
import ./model

const two_servers = Setup { ..one_server, servers: 2 }

fn run_alone(trace: Trace, setup: Setup) -> Replay { run(trace, setup, :uncoordinated) }

fn end_times(replay: Replay) -> List<Int> { replay.outcomes.map(outcome => outcome.ended_at) }
fn down_times(replay: Replay) -> List<Int> { replay.restarts.map(done => done.down_at) }

fn expect_agreement(day: Day) {
  (trace, setup, outages) = day
  for policy in Policy.all {
    expect run(trace, setup, policy, outages) == model.run(trace.requests, setup, policy, outages)
  }
}

test "a replay agrees with the plain model" (seed: u64) { expect_agreement(random_case(seed)) }

// Ties between predictions, and events in the same microsecond, take more cases to come up.
test "a replay agrees with the plain model on a thousand fixed cases" {
  for seed in 0..1000 { expect_agreement(random_case(u64(seed))) }
}

test "the random cases reach every way that a turn or a request can end" {
  var planned = 0, forced = 0, called_off = 0, cut_short = 0, failed = 0, overtook = 0
  for seed in 0..1000 {
    (trace, setup, _) = random_case(u64(seed))
    replay = run(trace, setup, :coordinated)
    planned += replay.collections.count(each => each.cause is :planned)
    forced += replay.collections.count(each => each.cause is :forced)
    cut_short += replay.collections.count(
      each => each.cause is :planned and each.copied > setup.resident
    )
    called_off += replay.called_off
    for index in 1..replay.turns.size {
      (first, second) = (replay.turns[index - 1], replay.turns[index])
      if first.began_at == second.began_at and first.server > second.server { overtook += 1 }
    }

    failed += replay.outcomes.count(each => each.ending is :out_of_memory)
  }

  expect [planned, forced, called_off, cut_short, failed].all(count => count >= 100)

  // Two turns began at one look, and not in the order of their servers. That's much rarer.
  expect overtook >= 10
}

test "the random bad days lose and refuse requests, and do, delay and leave restarts" {
  var lost = 0, refused = 0, prompt = 0, delayed = 0, left = 0
  for seed in 0..1000 {
    (trace, setup, outages) = random_bad_day(u64(seed))
    replay = run(trace, setup, :coordinated, outages)
    lost += replay.outcomes.count(each => each.ending is :lost)
    refused += replay.outcomes.count(each => each.ending is :refused)
    prompt += replay.restarts.count(done => done.down_at == done.outage.at)
    delayed += replay.restarts.count(done => done.down_at > done.outage.at + setup.drain_limit)
    left += replay.restarts_left
  }

  expect [lost, refused, prompt, delayed, left].all(count => count >= 100)
}

test "a replay with outages agrees with the plain model" (seed: u64) {
  expect_agreement(random_bad_day(seed))
}

test "a replay with outages agrees with the plain model on a thousand fixed cases" {
  set_time_limit(120s)
  for seed in 0..1000 { expect_agreement(random_bad_day(u64(seed))) }
}

test "a replay with a time to collect agrees with the plain model" (seed: u64) {
  expect_agreement(random_sale(seed))
}

test "a replay with a time to collect agrees with the plain model on two thousand fixed cases" {
  set_time_limit(120s)
  for seed in 0..2000 { expect_agreement(random_sale(u64(seed))) }
}

test "the random sales add turns, and some of those are called off" {
  var added = 0, called_off = 0
  for seed in 0..2000 {
    (trace, setup, outages) = random_sale(u64(seed))
    with_it = run(trace, setup, :coordinated, outages)
    without = run(trace, Setup { ..setup, collect_at: none }, :coordinated, outages)
    added += Int(with_it.turns.size > without.turns.size)
    called_off += Int(with_it.called_off > without.called_off)
  }

  expect added >= 100 and called_off >= 20
}
