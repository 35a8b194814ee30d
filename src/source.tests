test "the usual delimiters are allowed" {
  check_delimiter(each("\n", "\r\n", "\0", ", ", "</row>", "aab"))
}

test "a delimiter that a small range can't be sure of is refused" {
  expect check_delimiter("") fails :empty
  expect check_delimiter(each("\n\n", "\r\n\r\n", "|~|", "abcab")) fails :overlaps_itself
}
