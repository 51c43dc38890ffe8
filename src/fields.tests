test "a comment may only have blanks after a carriage return" {
  expect strip_comment("1\r2 3\r# a{each("", "\r", "\r \t\r")}") == "1\r2 3\r".bytes
  expect strip_comment("1 2 3 #{each("\rb", "a\r \r b", "a\r# b")}") fails :runaway_comment
}
