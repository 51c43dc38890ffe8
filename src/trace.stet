// A trace is the requests to replay. Each is a line "ARRIVAL WORK BYTES", with times in
// microseconds.
must only panic explicitly

import ./units { Arrival, Bytes, Span }

pub data Request {
  line: Int,  // Where it is in the trace, which is how the user knows it.
  arrival: Arrival,
  work: Span,    // How long it takes if it never has to wait.
  bytes: Bytes,  // How much it allocates in that time.
}

pub const runaway_comment_message =
  "a comment goes on after a carriage return, but only a line feed ends a line"

pub table Problem | message: Str {
  wrong_fields    | "expected three fields: ARRIVAL WORK BYTES"
  bad_arrival     | "ARRIVAL must be a whole number of microseconds, from 0 to 10^17"
  bad_work        | "WORK must be a whole number of microseconds, from 1 to an hour's worth"
  bad_bytes       | "BYTES must be a whole number, from 0 to 2^40"
  runaway_comment | runaway_comment_message
}

pub data BadLine { line: Int, problem: Problem }

// The requests in order of arrival.
pub type Trace { pub readonly requests: List<Request> }

// Servers often log a request when it ends, so any order is accepted. Ties keep their order.
pub fn Trace.new(take requests: List<Request>) -> Trace {
  if not requests.is_sorted_by(request => request.arrival) {
    requests.sort_by_int(request => request.arrival)
  }

  Trace { requests }
}

pub fn Request.to_line(self) -> Text { "{@arrival} {@work} {@bytes}\n" }

// Returns none if the comment has more than blanks after a carriage return. Whoever wrote that may
// have meant it as another line.
pub fn strip_comment(text: [u8]) -> [u8]? {
  (content, comment) = text.cut('#')
  if comment?.cut('\r').1 is some(rest) and not rest.trim().is_empty() { return none }
  content
}

// Returns none for a line that's blank or only has a comment.
pub fn parse_line(text: [u8], line: Int) -> Request? {
  content = strip_comment(text) else fail BadLine { line, problem: :runaway_comment }
  var fields = content.words()
  first = try fields.next()
  (some(second), some(third), none) = (fields.next(), fields.next(), fields.next())
    else fail BadLine { line, problem: :wrong_fields }

  arrival = parse_arrival(first) else fail BadLine { line, problem: :bad_arrival }
  work = parse_span(second) else fail BadLine { line, problem: :bad_work }
  bytes = parse_bytes(third) else fail BadLine { line, problem: :bad_bytes }
  Request { line, arrival, work, bytes }
}

pub fn parse_arrival(digits: [u8]) -> Arrival? { Arrival.of(try digits.parse_digits(10)) }
pub fn parse_span(digits: [u8]) -> Span? { Span.of(try digits.parse_digits(10)) }
fn parse_bytes(digits: [u8]) -> Bytes? { Bytes.of(try digits.parse_digits(10)) }
