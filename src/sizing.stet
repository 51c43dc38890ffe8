// Finds how much spare heap keeps the slowest responses quick, by replaying at many sizes. Spare
// heap is what a server has beyond its resident data.
import ./ledger { Outcome }
import ./outage { Outage }
import ./replay { Policy }
import ./setup { Setup }
import ./summary { Share, Summary, covers, finished_within, summarize }
import ./trace { Request, Trace }
import ./units { Bytes, max_bytes }

// A heap that fills only once or twice in the trace may meet a goal that it wouldn't go on meeting.
// The warning in report.stet has this number in words.
const collections_to_trust = 3

// This share of the requests have to finish within the target.
pub data Goal { share: Share, target: Int }

pub data Fit { spare: Bytes, heap: Bytes, summary: Summary }

type Verdict = enough | too_slow | out_of_memory

// No request ran out of memory, and enough of them were quick. This is the goal as a shopper sees
// it, without the summary or its percentiles.
spec fn is_good_enough(requests: [Request], outcomes: [Outcome], goal: Goal) -> Bool {
  outcomes.all(outcome => outcome.ending is not :out_of_memory)
    and covers(finished_within(requests, outcomes, goal.target), outcomes.size, goal.share)
}

// Failing a request is never a way to make the rest look quick. No heap could save one that's lost
// or refused, so it only counts as a slow response.
fn Goal.judge(self, summary: Summary) -> Verdict {
  if summary.out_of_memory > 0 { return :out_of_memory }
  quick = summary.responses.sorted.count(time => time <= @target)
  if quick * 1_000_000 >= (summary.finished + summary.failed) * @share {
    :enough
  } else {
    :too_slow
  }
}

// The response time that this share would be within if no server ever collected or went down.
pub fn time_without_collections(trace: Trace, setup: Setup, share: Share) -> Int {
  require trace.requests.size > 0

  weightless = Trace.new(trace.requests.map(request => Request { ..request, bytes: 0 }))
  summary = summarize(weightless, replay.run(weightless, setup, :uncoordinated))
  summary.responses.percentile(share) else panic("a request that allocates nothing can't fail")
}

pub fn default_target(without_collections: Int) -> Int {
  without_collections + without_collections / 10
}

// Returns none if every size that it tries misses the goal. The setup's own heap size isn't used.
pub fn fit(trace: Trace, setup: Setup, policy: Policy, goal: Goal, outages: [Outage] = []) -> Fit? {
  // A replay at the size that's recommended meets the goal, and the figures are that replay's.
  claim if succeeds and result is some(found) {
    spec replayed =
      replay.run(trace, Setup { ..setup, heap: setup.resident + found.spare }, policy, outages)
    found.heap == setup.resident + found.spare
      and is_good_enough(trace.requests, replayed.outcomes, goal)
      and found.summary == summarize(trace, replayed)
  }

  // It never gives up if the largest heap meets the goal.
  claim if succeeds and result is none and trace.requests.size > 0 {
    spec replayed = replay.run(trace, Setup { ..setup, heap: max_bytes }, policy, outages)
    not is_good_enough(trace.requests, replayed.outcomes, goal)
  }

  var best: Fit? = none
  descend(max_bytes - setup.resident, spare => {
    heap = setup.resident + spare
    replayed = replay.run(trace, Setup { ..setup, heap }, policy, outages)
    summary = summarize(trace, replayed)
    verdict = goal.judge(summary)
    if verdict is not :enough { return verdict }

    // The summary's test of the goal agrees with the shopper's.
    prove is_good_enough(trace.requests, replayed.outcomes, goal)
    best = Fit { spare, heap, summary }
    verdict
  })

  best
}

// Whether some server collected too seldom at this size to show that it would go on being enough.
pub fn Fit.is_trace_too_short(self, servers: Int) -> Bool {
  @summary.collections_by_server.count((_, count) => count >= collections_to_trust) < servers
}

// From the first size that's enough, this halves until one misses, and then comes down toward that
// in eighths of it. A smaller heap is sometimes lucky, so it doesn't bisect, and never goes below
// that miss.
fn descend<E>(most: Bytes, try_size: fn(Bytes) -> Verdict fails E) {
  var enough = first_enough(most, try_size) else return
  while enough > 0 and try_size(power_below(enough)) is :enough { enough = power_below(enough) }
  if enough == 0 { return }

  missed = power_below(enough)
  step = max(missed / 8, 1)
  for count in reverse 1..8 {
    size = missed + count * step
    if size < enough and try_size(size) is not :enough { return }
  }
}

// Tries the most, then each smaller power of two, and last 0. A larger heap is sometimes unlucky,
// so only running out of memory ends this early.
fn first_enough<E>(most: Bytes, try_size: fn(Bytes) -> Verdict fails E) -> Bytes? {
  var size = most
  loop {
    verdict = try_size(size)
    if verdict is :enough { return size }
    if verdict is :out_of_memory or size == 0 { return none }
    size = power_below(size)
  }
}

// The largest power of two that's less than the size, or 0 if there's none.
fn power_below(size: Bytes) -> Bytes {
  var power = max_bytes
  while power >= size and power > 0 { power /= 2 }
  power
}
