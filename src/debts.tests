import ./policy { Quota }

fn class(members: Str) -> Set<Char> { Set.of(members.char_list()) }

fn owed_to(mixes: [Mix], prefix: Str, max_length: Size = 9) -> Owed {
  requirements = mixes.map(mix => Requirement { mix })
  var owed = at_start(requirements, max_length, max_length)
  for c in prefix.chars { owed = after(owed, payments(requirements, c)) }
  owed
}

fn owed_after(prefix: Str, max_length: Size = 9) -> Owed {
  minimums: List<Mix> = [
    :at_least(Quota { count: 1, class: class("01") }),
    :at_least(Quota { count: 2, class: class("01ab") }),
  ]

  owed_to(minimums, prefix, max_length)
}

test "a character pays every class that it's in" {
  expect owed_after("x") == [:characters(1), :characters(2)]
  expect owed_after("a") == [:characters(1), :characters(1)]
  expect owed_after("0") == [:paid, :characters(1)]
  expect not is_settled(owed_after("ab"))
  expect is_settled(owed_after(each("0a", "0101")))
}

test "a minimum above the greatest length is never settled" {
  expect is_settled(owed_after("01", max_length: 2))
  expect owed_after("0", max_length: 1) is none
}

test "a maximum is settled until it's exceeded, and then never again" {
  one_digit = Mix.at_most(Quota { count: 1, class: class("01") })
  expect is_settled(owed_to([one_digit], each("", "a", "a0a")))
  expect owed_to([one_digit], each("01", "0a0a")) is none
}

test "a password owes nothing to a rule that's only for shorter ones" {
  short = Requirement { mix: :starts_with(class("a")), shorter_than: 3 }
  expect at_start([short], 9, each(0, 2)) == [:first]
  expect at_start([short], 9, each(3, 9)) == [:paid]
}
