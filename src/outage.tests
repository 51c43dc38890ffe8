test "a line has three numbers and a kind, and may have a comment" {
  expect parse_line(" 5\t2  300 crash # a bad disk", 3)
    == Outage { at: 5, server: 2, length: 300, kind: :crash }
  expect parse_line("100000000000000000 0 3600000000 restart", 1)
    == Outage { at: 100_000_000_000_000_000, server: 0, length: 3_600_000_000, kind: :restart }
  expect parse_line(each("", "  ", "# 1 2 3 crash"), 3) is none
}

test "a bad line says what's wrong with it" {
  expect parse_line(each("1", "1 2 3", "1 2 3 # crash", "1 2 3 crash 5"), 3) fails :wrong_fields
  expect parse_line("{each("-1", "1ms", "100000000000000001")} 2 3 crash", 3) fails :bad_at
  expect parse_line("1 {each("-1", "3", "99999999999999999999")} 3 crash", 3) fails :bad_server
  expect parse_line("1 2 {each("0", "3600000001")} crash", 3) fails :bad_length
  expect parse_line("1 2 3 {each("Crash", "restarts")}", 3) fails :bad_kind
}
