// The figures that describe a replay.
import ./replay { Replay }
import ./trace { Trace }

// A share of the requests, in millionths.
pub type Share = Int where 1 <= it <= 1_000_000

// A set of times, in ascending order.
pub type Times { sorted: List<Int> }

pub fn Times.new(take times: List<Int>) -> Times {
  times.sort_by_int(time => time)
  Times { sorted: times }
}

// The least time that this share of them are within. It's none if there are no times.
pub fn Times.percentile(self, share: Share) -> Int? {
  @sorted.get((@sorted.size * share).ceil_div(1_000_000) - 1)
}

pub fn Times.mean(self) -> Int? {
  if @sorted.is_empty() { return none }
  Int(@sorted.sum(time => i128(time)) / @sorted.size)
}

pub data Summary {
  finished: Int,
  failed: Int,
  waited: Int,       // How many of the finished requests waited at all.
  responses: Times,  // From arrival to finish. Failed requests are in neither this nor `waits`.
  waits: Times,      // The part of each response that was spent behind a pause or in a queue.
  planned: Int,
  forced: Int,
  called_off: Int,
  fewest_available: Int,
  pauses: Times,
  copied: i128,
}

pub fn summarize(trace: Trace, replay: Replay) -> Summary {
  // Each request is counted once, and so is each collection.
  claim result.finished + result.failed == replay.outcomes.size
  claim result.planned + result.forced == replay.collections.size
  claim result.forced == replay.collections.count(collection => collection.cause is :forced)

  var responses = List<Int>(), waits = List<Int>()
  for index, outcome in replay.outcomes {
    if outcome.ending is :finished {
      request = trace.requests[index]
      responses.push(outcome.ended_at - request.arrival)
      waits.push(outcome.ended_at - request.arrival - request.work)
    }
  }

  Summary {
    finished: replay.outcomes.count(outcome => outcome.ending is :finished),
    failed: replay.outcomes.count(outcome => outcome.ending is :out_of_memory),
    waited: waits.count(wait => wait > 0),
    responses: Times.new(responses),
    waits: Times.new(waits),
    planned: replay.collections.count(collection => collection.cause is :planned),
    forced: replay.collections.count(collection => collection.cause is :forced),
    called_off: replay.called_off,
    fewest_available: replay.fewest_available,
    pauses: Times.new(replay.collections.map(collection => collection.pause)),
    copied: replay.collections.sum(collection => i128(collection.copied)),
  }
}
