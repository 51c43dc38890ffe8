// An outage takes a server down for a while. Each is a line "AT SERVER LENGTH KIND", with times in
// microseconds on the trace's clock.
must only panic explicitly

import ./fields { parse_arrival, parse_span, strip_comment }
import ./units { Arrival, Span }

pub type Kind = crash | restart

pub data Outage { at: Arrival, server: Size, length: Span, kind: Kind }

pub table Problem | message: Str {
  wrong_fields    | "expected four fields: AT SERVER LENGTH KIND"
  bad_at          | "AT must be a whole number of microseconds, from 0 to 10^17"
  bad_server      | "SERVER must be a whole number, from 0 to one less than --servers"
  bad_length      | "LENGTH must be a whole number of microseconds, from 1 to an hour's worth"
  bad_kind        | "KIND must be crash or restart"
}

// Returns none for a line that's blank or only has a comment.
pub fn parse_line(text: [u8], servers: Size) -> Outage? {
  claim if succeeds and result is some(outage) { outage.server < servers }

  words = strip_comment(text).words().list()
  if words.is_empty() { return none }
  [first, second, third, fourth] = words else fail Problem.wrong_fields

  at = parse_arrival(first) else fail Problem.bad_at
  server = parse_server(second, servers) else fail Problem.bad_server
  length = parse_span(third) else fail Problem.bad_length
  kind = parse_kind(fourth) else fail Problem.bad_kind
  Outage { at, server, length, kind }
}

fn parse_server(digits: [u8], servers: Size) -> Size? {
  server = try Size.of(try digits.parse_digits(10))
  if server < servers { server } else { none }
}

fn parse_kind(word: [u8]) -> Kind? { Kind.from_name(try word.utf8()) }
