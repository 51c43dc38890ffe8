// The figures that describe a replay.
import ./ledger { Outcome }
import ./replay { Collection, Replay }
import ./trace { Request, Trace }

// A share of the requests, in millionths.
pub type Share = Int where 1 <= it <= 1_000_000

pub spec fn covers(part: Int, whole: Int, share: Share) -> Bool {
  part * 1_000_000 >= whole * share
}

// A set of times, in ascending order.
pub type Times { pub readonly sorted: List<Int> }
  claim every later in 0..@sorted.size {
    every earlier in 0..later { @sorted[earlier] <= @sorted[later] }
  }

pub fn Times.new(take times: List<Int>) -> Times {
  claim is_permutation(result.sorted, old times)

  times.sort_by_int(time => time)
  Times { sorted: times }
}

// The least time that this share of them are within. It's none if there are no times.
pub fn Times.percentile(self, share: Share) -> Int? {
  claim (result is none) == @sorted.is_empty()
  claim every limit: Int {
    if result is some(time) {
      (time <= limit) == covers(@sorted.count(each => each <= limit), @sorted.size, share)
    }
  }

  @sorted.get((@sorted.size * share).ceil_div(1_000_000) - 1)
}

pub fn Times.mean(self) -> Int? {
  if @sorted.is_empty() { return none }
  Int(@sorted.sum(time => i128(time)) / @sorted.size)
}

pub data Summary {
  finished: Int,
  failed: Int,  // The sum of the next three.
  out_of_memory: Int,
  lost: Int,
  refused: Int,
  waited: Int,       // How many of the finished requests waited at all.
  responses: Times,  // From arrival to finish. Failed requests are in neither this nor `waits`.
  waits: Times,      // The part of each response that was spent behind a pause or in a queue.
  planned: Int,
  forced: Int,
  collections_by_server: Map<Size, Int>,  // A server that never collected is left out.
  called_off: Int,
  fewest_available: Int,
  pauses: Times,
  copied: i128,
  restart_delays: Times,  // For each restart that was done, from its time to going down.
  restarts_left: Int,
}

// How many requests finished within this time of their arrival.
pub spec fn finished_within(requests: [Request], outcomes: [Outcome], limit: Int) -> Int {
  range_list(0, min(requests.size, outcomes.size)).count(index => {
    outcomes[index].ending is :finished
      and outcomes[index].ended_at - requests[index].arrival <= limit
  })
}

fn count_by_server(collections: [Collection]) -> Map<Size, Int> {
  var counts = Map<Size, Int>()
  for collection in collections { counts.increment(collection.server) }
  counts
}

pub fn summarize(trace: Trace, replay: Replay) -> Summary {
  // Each request is counted once, and so is each collection.
  claim result.finished + result.failed == replay.outcomes.size
  claim result.failed == replay.outcomes.count(outcome => outcome.ending is not :finished)
  claim result.out_of_memory == replay.outcomes.count(outcome => outcome.ending is :out_of_memory)
  claim result.lost == replay.outcomes.count(outcome => outcome.ending is :lost)
  claim result.refused == replay.outcomes.count(outcome => outcome.ending is :refused)
  claim result.planned + result.forced == replay.collections.size
  claim result.forced == replay.collections.count(collection => collection.cause is :forced)

  // The response times are those of the finished requests.
  claim result.responses.sorted.size == result.finished
  claim every limit: Int {
    result.responses.sorted.count(time => time <= limit)
      == finished_within(trace.requests, replay.outcomes, limit)
  }

  var responses = List<Int>(), waits = List<Int>()
  for index, outcome in replay.outcomes {
    if outcome.ending is :finished {
      request = trace.requests[index]
      responses.push(outcome.ended_at - request.arrival)
      waits.push(outcome.ended_at - request.arrival - request.work)
    }
  }

  finished = replay.outcomes.count(outcome => outcome.ending is :finished)
  Summary {
    finished,
    failed: replay.outcomes.size - finished,
    out_of_memory: replay.outcomes.count(outcome => outcome.ending is :out_of_memory),
    lost: replay.outcomes.count(outcome => outcome.ending is :lost),
    refused: replay.outcomes.count(outcome => outcome.ending is :refused),
    waited: waits.count(wait => wait > 0),
    responses: Times.new(responses),
    waits: Times.new(waits),
    planned: replay.collections.count(collection => collection.cause is :planned),
    forced: replay.collections.count(collection => collection.cause is :forced),
    collections_by_server: count_by_server(replay.collections),
    called_off: replay.called_off,
    fewest_available: replay.fewest_available,
    pauses: Times.new(replay.collections.map(collection => collection.pause)),
    copied: replay.collections.sum(collection => i128(collection.copied)),
    restart_delays: Times.new(replay.restarts.map(done => done.down_at - done.outage.at)),
    restarts_left: replay.restarts_left,
  }
}
