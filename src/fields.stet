// What the lines of a trace and of the outages have in common. Blanks separate a line's fields, and
// a # starts a comment.
must only panic explicitly

import ./units { Arrival, Bytes, Span }

pub table Problem | message: Str {
  runaway_comment | "a comment goes on after a carriage return, but only a line feed ends a line"
}

// Fails if the comment has more than blanks after a carriage return. Whoever wrote that may have
// meant it as another line.
pub fn strip_comment(text: [u8]) -> [u8] {
  (content, comment) = text.cut('#')
  if comment?.cut('\r').1 is some(rest) and not rest.trim().is_empty() {
    fail Problem.runaway_comment
  }

  content
}

pub fn parse_arrival(digits: [u8]) -> Arrival? { Arrival.of(try digits.parse_digits(10)) }
pub fn parse_span(digits: [u8]) -> Span? { Span.of(try digits.parse_digits(10)) }
pub fn parse_bytes(digits: [u8]) -> Bytes? { Bytes.of(try digits.parse_digits(10)) }
