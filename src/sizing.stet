// Finds how much spare heap keeps the slowest responses quick, by replaying at many sizes. Spare
// heap is what a server has beyond its resident data.
import ./ledger { Outcome }
import ./outage { Outage }
import ./replay { Policy }
import ./setup { Setup }
import ./summary { Share, Summary, covers, finished_within, summarize }
import ./trace { Request, Trace }
import ./units { Bytes, max_bytes }

// This share of the requests have to finish within the target.
pub data Goal { share: Share, target: Int }

pub data Fit { spare: Bytes, heap: Bytes, summary: Summary }

type Verdict = enough | too_slow | out_of_memory

// No request ran out of memory, and enough of them were quick. This is the goal as a shopper sees
// it, without the summary or its percentiles.
spec fn is_good_enough(requests: [Request], outcomes: [Outcome], goal: Goal) -> Bool {
  outcomes.all(outcome => outcome.ending is not :out_of_memory)
    and covers(finished_within(requests, outcomes, goal.target), outcomes.size, goal.share)
}

// Failing a request is never a way to make the rest look quick. No heap could save one that's lost
// or refused, so it only counts as a slow response.
fn Goal.judge(self, summary: Summary) -> Verdict {
  if summary.failed != summary.lost + summary.refused { return :out_of_memory }
  quick = summary.responses.sorted.count(time => time <= @target)
  if quick * 1_000_000 >= (summary.finished + summary.failed) * @share {
    :enough
  } else {
    :too_slow
  }
}

// The response time that this share would be within if no server ever collected or went down.
pub fn time_without_collections(trace: Trace, setup: Setup, share: Share) -> Int {
  require trace.requests.size > 0

  weightless = Trace.new(trace.requests.map(request => Request { ..request, bytes: 0 }))
  summary = summarize(weightless, replay.run(weightless, setup, :uncoordinated))
  summary.responses.percentile(share) else panic("a request that allocates nothing can't fail")
}

pub fn default_target(without_collections: Int) -> Int {
  without_collections + without_collections / 10
}

// Returns none if every size that it tries misses the goal. The setup's own heap size isn't used.
pub fn fit(trace: Trace, setup: Setup, policy: Policy, goal: Goal, outages: [Outage] = []) -> Fit? {
  // A replay at the size that's recommended meets the goal, and the figures are that replay's.
  claim if succeeds and result is some(found) {
    spec replayed =
      replay.run(trace, Setup { ..setup, heap: setup.resident + found.spare }, policy, outages)
    found.heap == setup.resident + found.spare
      and is_good_enough(trace.requests, replayed.outcomes, goal)
      and found.summary == summarize(trace, replayed)
  }

  // It never gives up if the largest heap meets the goal.
  claim if succeeds and result is none and trace.requests.size > 0 {
    spec replayed = replay.run(trace, Setup { ..setup, heap: max_bytes }, policy, outages)
    not is_good_enough(trace.requests, replayed.outcomes, goal)
  }

  var best: Fit? = none
  descend(max_bytes - setup.resident, spare => {
    heap = setup.resident + spare
    replayed = replay.run(trace, Setup { ..setup, heap }, policy, outages)
    summary = summarize(trace, replayed)
    verdict = goal.judge(summary)
    if verdict is not :enough { return verdict }

    // The summary's test of the goal agrees with the shopper's.
    prove is_good_enough(trace.requests, replayed.outcomes, goal)
    best = Fit { spare, heap, summary }
    verdict
  })

  best
}

// Tries smaller and smaller sizes: the most, and then powers of two. A larger heap is sometimes
// unlucky, so until one is enough, only running out of memory ends the search. After that it goes
// on until one isn't enough, and then tries the eighths that lie between that and the one before. A
// smaller heap is sometimes lucky, so this doesn't bisect, and never goes below that miss.
fn descend<E>(most: Bytes, try_size: fn(Bytes) -> Verdict fails E) {
  var enough = most, power = max_bytes
  while power >= enough and power > 0 { power /= 2 }
  loop {
    verdict = try_size(enough)
    if verdict is :enough { break }
    if verdict is :out_of_memory or enough == 0 { return }
    enough = power
    power /= 2
  }

  while enough > 0 and try_size(power) is :enough {
    enough = power
    power /= 2
  }

  step = max(power / 8, 1)
  for count in reverse 1..8 {
    size = power + count * step
    if size < enough and try_size(size) is not :enough { return }
  }
}
