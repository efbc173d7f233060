import ./helpers { nat }
import ./policy_file
import ./small_policies { SmallPolicy }

fn password_from_scratch(policy: Policy, number: Nat) -> List<Char> {
  var lookups = Lookups(policy)
  lookups.password(number)
}

test "the numbers below the total list the valid passwords, and the next is refused" (
  small: SmallPolicy,
  pick: u16,
) {
  policy = small.parsed()
  passwords = small.passwords()
  for number, text in passwords {
    // Each lookup starts from nothing, so this only tries each length's first, and a few more.
    if number == 0 or passwords[number - 1].size < text.size or number % 50 == Int(pick) % 50 {
      expect password_from_scratch(policy, nat(number)) == text.char_list()
    }
  }

  expect password_from_scratch(policy, nat(passwords.size)) fails OutOfRange {
    total: nat(passwords.size),
  }
}

test "a password's number doesn't depend on what was looked up before it" (
  small: SmallPolicy,
  picks: List<u16>,
) {
  var lookups = Lookups(small.parsed())
  strings = small.strings()
  passwords = small.passwords()
  for text in picks.map(pick => strings[Int(pick) % strings.size]) + strings {
    number: Nat? = lookups.number_of(text.char_list()) catch _ { none }
    expect number == passwords.find(text).map(nat)
  }
}

test "a number's password doesn't depend on what was looked up before it" (
  small: SmallPolicy,
  picks: List<u16>,
) {
  var lookups = Lookups(small.parsed())
  passwords = small.passwords()
  for number in picks.map(pick => Int(pick) % (passwords.size + 1)) {
    found: List<Char>? = lookups.password(nat(number)) catch _ { none }
    expect found == passwords.get(number).map(text => text.char_list())
  }
}

test "ever longer passwords only start the count again where a limit comes within reach" {
  limits = "at-most 9 y\nmax-repeat 20 y\nif-shorter-than 5 at-most 12 x\nat-most 99 x"
  var lookups = Lookups(policy_file.parse("class x a\nclass y b\nmax-length 30\n{limits}"))
  var max_lengths = List<Int>()
  for length in 0..=30 {
    _ = lookups.number_of("a".repeat(length).char_list())
    max_lengths.push_unique(lookups.so_far?.policy.max_length else panic("it was valid"))
  }

  expect max_lengths == [9, 20, 30]
}
