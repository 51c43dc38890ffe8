test "a line has three numbers, and may have a comment" {
  expect parse_line(" 5\t20  300 # a cart", 7)
    == Request { line: 7, arrival: 5, work: 20, bytes: 300 }
  expect parse_line(each("", "  ", "# 1 2 3"), 1) is none
}

test "a bad line says what's wrong with it" {
  expect parse_line(each("1", "1 2", "1 2 3 4"), 3) fails :wrong_fields
  expect parse_line("-1 2 3", 1) fails :bad_arrival
  expect parse_line("100000000000000001 2 3", 1) fails :bad_arrival
  expect parse_line("1 0 3", 1) fails :bad_work
  expect parse_line("1 3600000001 3", 1) fails :bad_work
  expect parse_line("1 2 1099511627777", 1) fails :bad_bytes
  expect parse_line("1 2 99999999999999999999999", 1) fails :bad_bytes
}

test "any request can be written as a line" (request: Request) {
  expect parse_line(request.to_line(), request.line) == request
}

test "requests are put in order of arrival, and ties keep their order" {
  arrivals: List<Arrival> = [9, 4, 9, 4]
  requests = List.filled_by(4, line => Request { line, arrival: arrivals[line], work: 1, bytes: 0 })
  expect Trace.new(requests).requests.map(request => request.line) == [1, 3, 0, 2]
}
