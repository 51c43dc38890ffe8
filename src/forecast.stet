// Predicts when each heap will fill, and which servers have to start waiting for a turn. It only
// looks at the past, as a real coordinator would have to.
import ./rota { Waiting }
import ./units { Bytes }

part proofs/forecast

// How much sooner than strictly needed a server asks for its turn, since predictions are noisy.
const safety_percent = 150

// Requests are remembered in batches of this many: the one that's under way, and the one before.
const requests_per_batch = 64

// Measures how fast one heap fills while its server is serving.
pub type Meter {
  read_at: Int,
  used: Bytes,
  rate: F64 = 0.0,  // In bytes a microsecond.
  measured_for: Int = 0,
}

pub fn Meter.new(now: Int, used: Bytes) -> Meter { Meter { read_at: now, used } }

// Takes a reading. Earlier ones count for at most `memory` microseconds, so they fade.
pub fn Meter.read(edit self, now: Int, used: Bytes, memory: Int) {
  if now == @read_at { return }
  past = min(@measured_for, memory)
  @measured_for = past + (now - @read_at)
  @rate = (@rate * F64(past) + F64(used - @used)) / F64(@measured_for)
  @skip_to(now, used)
}

// Passes over a drain or a pause, which says nothing about how fast the heap fills in service.
pub fn Meter.skip_to(edit self, now: Int, used: Bytes) {
  @read_at = now
  @used = used
}

// Returns none if the heap isn't filling, or so slowly that an Int can't hold the answer.
pub fn Meter.fills_in(self, free: Bytes) -> Int? { (F64(free) / @rate).to_int() }

// The most that a recent request allocated, on any server.
pub type LargestRequest { in_last_batch: Bytes = 0, in_this_batch: Bytes = 0, count: Int = 0 }

pub fn LargestRequest.new() -> LargestRequest { LargestRequest {} }

pub fn LargestRequest.bytes(self) -> Bytes { max(@in_last_batch, @in_this_batch) }

pub fn LargestRequest.record(edit self, bytes: Bytes) {
  @in_this_batch = max(@in_this_batch, bytes)
  @count += 1
  if @count == requests_per_batch { self = LargestRequest { in_last_batch: @in_this_batch } }
}

// In how many microseconds a heap should fill. With less free than the `headroom` that one request
// may need, the next could fill it, however slowly it has been filling. It's then taken to fill
// within a turn's length, and the sooner the less it has free.
pub fn predict(meter: Meter, free: Bytes, headroom: Bytes, turn_length: Int) -> Int? {
  claim if free < headroom and turn_length >= 0 { result is some(time) and time <= turn_length }

  at_its_rate = meter.fills_in(free)
  if free >= headroom { return at_its_rate }
  by_one_request = Int(i128(turn_length) * free / headroom)
  min(by_one_request, at_its_rate else by_one_request)
}

// A running mean of how long a turn takes, from the start of its drain to the end of its pause.
pub type TurnLength { pub readonly expected: Int, weight: Int = 0 }

pub fn TurnLength.new(guess: Int) -> TurnLength { TurnLength { expected: guess } }

// The first real turn replaces the guess, and each later one counts for at least an eighth.
pub fn TurnLength.record(edit self, length: Int) {
  @weight = min(@weight + 1, 8)
  @expected += (length - @expected) / @weight
}

// How fast the line for turns moves. `slots` servers can be away at once, and `away` are now.
pub data Line { slots: Int where it >= 1, away: Size, turn_length: Int where it >= 0 }

// Whether a server can stay out of the line for now, if `ahead` others will go first.
fn Line.can_put_off(self, fills_in: Int, ahead: Size) -> Bool {
  claim result == not is_too_soon(fills_in, ahead + 1, self)

  rounds = (@away + ahead) / @slots + 1
  100 * i128(fills_in) > safety_percent * i128(rounds) * @turn_length
}

// Whether this is at most one and a half times what these many turns should take, after those of
// the servers that are away.
pub spec fn is_too_soon(fills_in: Int, turns: Int, line: Line) -> Bool {
  2 * fills_in <= 3 * ((line.away + turns - 1) / line.slots + 1) * line.turn_length
}

pub spec fn filling_by(forecasts: [Waiting], time: Int) -> Int {
  forecasts.count(forecast => forecast.fills_in <= time)
}

// It, or one that fills later, is short of time for the turns up to its own.
pub spec fn has_to_wait(forecast: Waiting, forecasts: [Waiting], line: Line) -> Bool {
  any later in forecasts {
    later.fills_in >= forecast.fills_in
      and is_too_soon(later.fills_in, filling_by(forecasts, later.fills_in), line)
  }
}

// Returns the servers that can't put off their turns. A balancer fills heaps evenly, so several
// often fill together. If one of them is short of time, all that fill before it have to go too,
// however much room they have.
pub fn waiting_servers(take forecasts: List<Waiting>, line: Line) -> List<Waiting> {
  claim every waiting in result { (old forecasts).has(waiting) }
  claim every forecast in old forecasts {
    result.has(forecast) == has_to_wait(forecast, old forecasts, line)
  }

  // Nobody waits while a server that would fill sooner is left out.
  claim every waiting in result {
    every other in old forecasts { other.fills_in >= waiting.fills_in or result.has(other) }
  }

  forecasts.sort_by(each => each.fills_in)
  var count = forecasts.size
  while count > 0 and line.can_put_off(forecasts[count - 1].fills_in, count - 1) { count -= 1 }

  proof cuts_off_the_waiting(old forecasts, forecasts, count, line)
  forecasts.truncate(count)
  forecasts
}
