// A trace is the requests to replay. Each is a line "ARRIVAL WORK BYTES", with times in
// microseconds.
must only panic explicitly

import ./fields { parse_arrival, parse_bytes, parse_span, strip_comment }
import ./units { Arrival, Bytes, Span }

pub data Request {
  line: Int,  // Where it is in the trace, which is how the user knows it.
  arrival: Arrival,
  work: Span,    // How long it takes if it never has to wait.
  bytes: Bytes,  // How much it allocates in that time.
}

pub table Problem | message: Str {
  wrong_fields    | "expected three fields: ARRIVAL WORK BYTES"
  bad_arrival     | "ARRIVAL must be a whole number of microseconds, from 0 to 10^17"
  bad_work        | "WORK must be a whole number of microseconds, from 1 to an hour's worth"
  bad_bytes       | "BYTES must be a whole number, from 0 to 2^40"
}

// The requests in order of arrival.
pub type Trace { pub readonly requests: List<Request> }

// Servers often log a request when it ends, so any order is accepted. Ties keep their order.
pub fn Trace.new(take requests: List<Request>) -> Trace {
  if not requests.is_sorted_by(request => request.arrival) {
    requests.sort_by_int(request => request.arrival)
  }

  Trace { requests }
}

pub fn Request.to_line(self) -> Text { "{@arrival} {@work} {@bytes}\n" }

// Returns none for a line that's blank or only has a comment.
pub fn parse_line(text: [u8], line: Int) -> Request? {
  var words = strip_comment(text).words()
  first = try words.next()
  (some(second), some(third), none) =
    (words.next(), words.next(), words.next()) else fail Problem.wrong_fields

  arrival = parse_arrival(first) else fail Problem.bad_arrival
  work = parse_span(second) else fail Problem.bad_work
  bytes = parse_bytes(third) else fail Problem.bad_bytes
  Request { line, arrival, work, bytes }
}
