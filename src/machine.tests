import ./policy_file
import ./small_policies { Few, SmallMix, SmallPolicy }

fn is_accepted(machine: Machine, policy: Policy, text: Str) -> Bool {
  var place = machine.start(text.char_count())
  for c in text.chars {
    place = machine.step(place, policy.alphabet.find(c) else panic("it's in the alphabet"))
  }

  text.char_count() >= policy.min_length() and machine.accepts(place.owed, place.recent)
}

test "the machine and the plain test both agree with the model" (small: SmallPolicy) {
  policy = small.parsed()
  machine = Machine(policy)
  for text in small.strings() {
    expect is_accepted(machine, policy, text) == small.permits(text)
    expect (policy.objection_to(text.char_list()) is none) == small.permits(text)
  }
}

test "a large alphabet has few kinds and few states" {
  machine = Machine(policy_file.parse("class han 一-龥\nmax-length 9\nmax-repeat 2\nban 一丁"))
  expect machine.kind_sizes == [1, 1, 20_900]
  expect machine.recent.states.size == 8
}

test "huge numbers in rules don't make a huge machine" {
  rules = "at-least 1000000000 x\nmax-repeat 1000000000"
  machine = Machine(policy_file.parse("class x ab\nmax-length 9\n{rules}"))
  expect machine.owed.states.size == 1 and machine.recent.states.size == 2
}

test "a rule whose number is too large to matter leaves the machine as it was" {
  rule = each(
    "at-most 1000000000 y",
    "at-most 9 y",
    "if-shorter-than 1000000000 at-most 9 y",
    "if-shorter-than 5 at-most 4 y",
  )
  start = "class x ab\nclass y a\nmax-length 9\n"
  machine = Machine(policy_file.parse(start + rule))
  expect machine.kind_sizes == [2] and machine.owed.states.size == 1
}

test "a rule for passwords that are too short anyway leaves the machine as it was" (
  small: SmallPolicy,
  mix: SmallMix,
  bound: Few,
) {
  start = "{small.file()}min-length {bound}\n"
  without = Machine(policy_file.parse(start))
  machine = Machine(policy_file.parse("{start}if-shorter-than {bound} {mix.line()}"))
  expect machine.kind_sizes == without.kind_sizes and machine.owed.next == without.owed.next
}

test "once a choice is met, the machine forgets which classes met it" {
  classes = "class a a\nclass b b\nclass c c\nclass d d\nclass e e\nmax-length 9"
  machine = Machine(policy_file.parse("{classes}\nat-least-classes 2 a b c d e"))
  expect machine.owed.states.size == 7
}

test "a huge bound or a huge minimum for short passwords doesn't make a huge machine" {
  rule = each("1000000000 at-least 1 y", "5 at-least 1000000000 y", "5 at-least 5 y")
  machine =
    Machine(policy_file.parse("class x ab\nclass y a\nmax-length 9\nif-shorter-than {rule}"))
  expect machine.owed.states.size == 2
}
