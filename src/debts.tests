fn owed_after(prefix: Str, max_length: Size = 9) -> Owed {
  minimums = [
    Minimum { count: 1, class: Set.of("01".char_list()) },
    Minimum { count: 2, class: Set.of("01ab".char_list()) },
  ]

  var owed = at_start(minimums, max_length)
  for c in prefix.chars { owed = after(owed, payments(minimums, c)) }
  owed
}

test "a character pays every class that it's in" {
  expect owed_after("x") == [1, 2]
  expect owed_after("a") == [1, 1]
  expect owed_after("0") == [0, 1]
  expect not is_settled(owed_after("ab"))
  expect is_settled(owed_after(each("0a", "0101")))
}

test "a minimum above the greatest length is never settled" {
  expect is_settled(owed_after("01", max_length: 2))
  expect owed_after("0", max_length: 1) is none
}
