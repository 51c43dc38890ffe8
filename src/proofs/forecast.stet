// Why a scan back from the end of the sorted forecasts finds just the servers that have to wait.
part of forecast

spec fn is_in_order(forecasts: [Waiting]) -> Bool {
  every later in 0..forecasts.size {
    every earlier in 0..later { forecasts[earlier].fills_in <= forecasts[later].fills_in }
  }
}

proof fn more_turns_take_longer(fills_in: Int, fewer: Int, more: Int, line: Line) {
  require 1 <= fewer <= more and is_too_soon(fills_in, fewer, line)
  claim is_too_soon(fills_in, more, line)
}

// Of several servers that tie, the scan only stops for the last.
proof fn is_short_just_before(sorted: [Waiting], count: Int, at: Int, line: Line) {
  require is_in_order(sorted) and 0 <= count <= sorted.size and 0 <= at < sorted.size
  require every later in count..sorted.size {
    not is_too_soon(sorted[later].fills_in, later + 1, line)
  }

  require is_too_soon(sorted[at].fills_in, filling_by(sorted, sorted[at].fills_in), line)
  claim every later in count..sorted.size { sorted[later].fills_in > sorted[at].fills_in }
}

proof fn cuts_off_the_waiting(forecasts: [Waiting], sorted: [Waiting], count: Int, line: Line) {
  require is_permutation(sorted, forecasts) and is_in_order(sorted) and 0 <= count <= sorted.size
  require every at in count..sorted.size { not is_too_soon(sorted[at].fills_in, at + 1, line) }
  require count == 0 or is_too_soon(sorted[count - 1].fills_in, count, line)
  claim every forecast in forecasts {
    sorted[..count].has(forecast) == has_to_wait(forecast, forecasts, line)
  }

  prove every forecast in sorted {
    filling_by(sorted, forecast.fills_in) == filling_by(forecasts, forecast.fills_in)
  }

  if count > 0 {
    last = sorted[count - 1]
    more_turns_take_longer(last.fills_in, count, filling_by(sorted, last.fills_in), line)
  }

  prove every at, forecast in sorted {
    if is_too_soon(forecast.fills_in, filling_by(sorted, forecast.fills_in), line) {
      every later in count..sorted.size { sorted[later].fills_in > forecast.fills_in }
    }
  } by {
    is_short_just_before(sorted, count, at, line)
  }
}
