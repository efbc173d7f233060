import ./helpers { at_any_length }

fn chars(text: Str) -> List<Char> { text.char_list() }
fn meets(password: Str, demand: Demand) -> Bool { demand.is_met_by(chars(password)) }

test "a least length counts characters, and not bytes" {
  expect meets("abc", :min_length(3))
  expect not meets("éé", :min_length(3))
}

test "a minimum counts each use of a class's characters" {
  two_digits = at_any_length(:at_least(Quota { count: 2, class: Set.of(chars("012")) }))
  expect meets("1a1", two_digits)
  expect not meets("a1a", two_digits)
}

test "a maximum counts a class's characters wherever they stand" {
  two_digits = at_any_length(:at_most(Quota { count: 2, class: Set.of(chars("012")) }))
  expect meets(each("", "aaa", "1a1"), two_digits)
  expect not meets("0a1a2", two_digits)
}

test "one character can supply several classes, and a class counts once" {
  classes: List<Set<Char>> = [Set.of(chars("ab")), Set.of(chars("01")), Set.of(chars("1!"))]
  two = at_any_length(:at_least_classes(Choice { count: 2, classes }))
  expect meets(each("1", "a0", "!b", "a0!"), two)
  expect not meets(each("", "ab", "00", "!x"), two)
}

test "an only character is both first and last, and the empty password has neither" {
  letters = Set.of(chars("ab"))
  (first, last) = (at_any_length(:starts_with(letters)), at_any_length(:ends_with(letters)))
  expect meets("a1", first) and not meets("a1", last)
  expect meets("1b", last) and not meets("1b", first)
  expect meets("a", each(first, last))
  expect not meets(each("", "1", "1a1"), each(first, last))
}

test "a rule for short passwords stops at its bound" {
  short = Demand.mix(Requirement { mix: :ends_with(Set.of(chars("1"))), shorter_than: 3 })
  expect meets(each("1", "a1", "aaa", "aaaa"), short)
  expect not meets(each("", "a", "aa", "éé"), short)
}

test "a repeat limit is on a run of one character" {
  two = Demand.max_repeat(RepeatLimit { most: 2 })
  expect meets(each("", "aabaa", "aAa"), two)
  expect not meets(each("aaa", "baaa", "aaab"), two)
}

test "a repeat limit on a class leaves other characters alone" {
  one_digit = Demand.max_repeat(RepeatLimit { most: 1, class: Set.of(chars("01")) })
  expect meets("aa01", one_digit)
  expect not meets("a11", one_digit)
}

test "a limit is out of reach until a password that it applies to can exceed it" {
  two = Mix.at_most(Quota { count: 2, class: Set.of(chars("1")) })
  limit = each(
    at_any_length(two),
    Demand.mix(Requirement { mix: two, shorter_than: 4 }),
    Demand.max_repeat(RepeatLimit { most: 2 }),
  )
  expect limit.is_out_of_reach(2) and not limit.is_out_of_reach(3)
  expect Demand.mix(Requirement { mix: two, shorter_than: 3 }).is_out_of_reach(9)
  expect not Demand.min_length(2).is_out_of_reach(1)
}

test "a fragment is banned wherever it appears" {
  expect not meets(each("ab", "abc", "cab", "aabb"), :ban(chars("ab")))
  expect meets(each("", "a", "ba", "acb", "Ab"), :ban(chars("ab")))
  expect not meets(each("éb", "ÉB", "xÉb"), :ban_any_case(chars("éB")))
}

test "a policy gives its first objection" {
  rules: List<Rule> = [Rule { demand: :min_length(2) }, Rule { demand: :ban(chars("b")) }]
  policy = Policy { alphabet: chars("ab"), max_length: 3, rules }
  expect policy.objection_to(chars("aaa")) is none
  expect policy.objection_to(chars("aaaa")) == :too_long
  expect policy.objection_to(chars("ac")) == :outside_alphabet
  expect policy.objection_to(chars("b")) == :broken(0)
  expect policy.objection_to(chars("ab")) == :broken(1)
}
