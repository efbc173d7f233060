import ./policy_file

fn ending_of(rules: Str, prefix: Str) -> Ending? {
  policy = policy_file.parse("class all a-z A-Z\nclass vowel aeiou\nmax-length 9\n{rules}")
  restrictions = Restrictions(policy)
  var ending = Ending {}, previous: Char? = none
  for c in prefix.chars {
    ending = try restrictions.after(ending, restrictions.traits_of(c), previous == c)
    previous = c
  }

  ending
}

test "the tightest limit on a character applies" {
  limits = "max-repeat 3\nmax-repeat 1 vowel"
  expect ending_of(limits, "abbb") == Ending { run: 3 }
  expect ending_of(limits, each("bbbb", "aa")) is none
}

test "a run isn't tracked if no limit can be exceeded" {
  expect ending_of(each("", "max-repeat 9", "max-repeat 1 vowel"), "bbb") == Ending {}
}

test "each sort of ban has a tail of its own" {
  bans = "ban bC\nban-any-case ABd"
  expect ending_of(bans, "Ab") == Ending { exact: ['b'], any_case: ['a', 'b'] }
  expect ending_of(bans, "aB") == Ending { any_case: ['a', 'b'] }
  expect ending_of(bans, each("AbC", "aBD")) is none
}
