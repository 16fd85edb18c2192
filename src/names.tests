test "a name is short, and can go in a URL" {
  expect is_name(each("a", "7", "abs-2.1_rc", "a".repeat(64)))
  expect not is_name(each("", "..", "-a", "Abs", "a/b", "a b", "é", "a".repeat(65)))
}
