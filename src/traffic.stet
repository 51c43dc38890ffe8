// Makes up a shop's traffic, for those who have no trace of their own.
import math { tau }
import random
import ./trace { Request }
import ./units { Bytes, Span, max_arrival, max_bytes, max_span }

// Shoppers come in waves, so that a steady rate isn't enough to predict when a heap will fill.
const wave_seconds = 20.0
const wave_height = 0.3

// The standard deviations of the logarithms of a request's work and bytes.
const work_spread = 0.4
const bytes_spread = 0.8

// Each of these is a mean.
pub data Shape { per_second: Int where it >= 1, work: Span, bytes: Bytes }

pub type Traffic { shape: Shape, rng: random.Rng, seconds: F64 = 0.0, count: Int = 0 }

pub fn Traffic.new(shape: Shape, seed: Int) -> Traffic { Traffic { shape, rng: random.new(seed) } }

// The tails of the distributions are cut off at what a trace can hold.
pub fn Traffic.next_request(edit self) -> Request {
  rate = F64(@shape.per_second) * (1.0 + wave_height * (tau * @seconds / wave_seconds).sin())
  @seconds -= (1.0 - @rng.float()).ln() / rate
  @count += 1
  Request {
    line: @count,
    arrival: (@seconds * 1e6).to_int_clamped(0, max_arrival),
    work: @log_normal(@shape.work, work_spread).to_int_clamped(1, max_span),
    bytes: @log_normal(@shape.bytes, bytes_spread).to_int_clamped(0, max_bytes),
  }
}

fn Traffic.log_normal(edit self, mean: Int, spread: F64) -> F64 {
  (F64(mean) * (spread * @rng.normal() - spread * spread / 2.0).exp()).round()
}

test "traffic has the means that were asked for" {
  var traffic = Traffic.new(Shape { per_second: 500, work: 10_000, bytes: 100_000 }, 1)
  requests = List.filled_by(20_000, _ => traffic.next_request())
  expect requests.is_sorted_by(request => request.arrival)
  expect 39_000_000 < requests[19_999].arrival < 41_000_000
  expect 9_800 < requests.sum(request => request.work) / 20_000 < 10_200
  expect 98_000 < requests.sum(request => request.bytes) / 20_000 < 102_000
}
