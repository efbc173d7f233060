import ./helpers { nat }
import ./policy_file
import ./small_policies { SmallMix, SmallPolicy }

fn total_of(text: Str) -> Nat { total(policy_file.parse(text)) }

// Every layer up to the one for `last` letters, with none dropped.
pub fn all_layers(machine: Machine, last: Size) -> List<Layer> {
  var all: List<Layer> = [first_layer(machine)]
  for left in 0..last { all.push(next_layer(machine, all[left], left)) }
  all
}

fn rows_of_each_layer(policy: Policy) -> List<Int> {
  all_layers(Machine(policy), policy.max_length).map(layer => layer.rows.size)
}

test "each length's count is what listing every string finds" (small: SmallPolicy) {
  passwords = small.passwords()
  expected = List.filled_by(small.max_length + 1, n => nat(passwords.count(text => text.size == n)))
  expect by_length(small.parsed()) == expected
  expect total(small.parsed()) == nat(passwords.size)
}

test "the count at one length is what listing every string finds" (small: SmallPolicy) {
  passwords = small.passwords()
  for length in 0..=small.max_length + 2 {
    expect of_length(small.parsed(), length) == nat(passwords.count(text => text.size == length))
  }
}

test "if-shorter-than counts as its rule below the bound, and as no rule from there on" (
  small: SmallPolicy,
  mix: SmallMix,
) {
  without = by_length(small.parsed())
  alone = by_length(policy_file.parse(small.file() + mix.line()))
  for bound in 0..=5 {
    counts = by_length(policy_file.parse("{small.file()}if-shorter-than {bound} {mix.line()}"))
    for length, count in counts {
      expect count == if length < bound { alone[length] } else { without[length] }
    }
  }
}

test "what only short passwords owe isn't counted for long ones" {
  tiers = "if-shorter-than 3 at-least 1 x\nif-shorter-than 5 at-least 1 y"
  policy = policy_file.parse("class x a\nclass y b\nmax-length 6\n{tiers}")
  expect rows_of_each_layer(policy)[1..] == [4, 4, 2, 2, 1, 1]
}

test "from its bound on, a rule for short passwords adds no row to a layer" (
  small: SmallPolicy,
  mixes: (SmallMix, SmallMix),
) {
  without = rows_of_each_layer(small.parsed())
  for bound in 0..=small.max_length {
    lines = "if-shorter-than {bound} {mixes.0.line()}\nif-shorter-than {bound / 2} {mixes.1.line()}"
    expect rows_of_each_layer(policy_file.parse(small.file() + lines))[bound..] == without[bound..]
  }
}

test "a contradiction among short passwords leaves the longer ones permitted" {
  rules = "if-shorter-than 3 at-least 1 x\nif-shorter-than 4 at-most 0 x"
  counts = by_length(policy_file.parse("class x a\nclass y b\nmax-length 4\n{rules}"))
  expect counts == [nat(0), nat(0), nat(0), nat(1), nat(16)]
}

test "a minimum takes away the strings that have none of its class" {
  policy = "class all !-~\nclass digit 0-9\nmin-length 64\nmax-length 64\nat-least 1 digit"
  expect total_of(policy) == nat(94).pow(64).checked_sub(nat(84).pow(64))
}

test "a password that meets a choice of classes in several ways is counted once" {
  classes = "class a a-j\nclass b k-t\nclass c 0-9\nmin-length 40\nmax-length 40"
  expect total_of("{classes}\nat-least-classes 2 a b c")
    == nat(30).pow(40).checked_sub(nat(3).mul(nat(10).pow(40)))
}

test "two classes that have the same characters are both supplied by one of them" {
  expect total_of("class a x\nclass b x\nmax-length 1\nat-least-classes 2 a b") == nat(1)
}

test "a letter first and last leaves the characters between them free" {
  classes = "class lower a-z\nclass upper A-Z\nclass all !-~\nmin-length 40\nmax-length 40"
  expect total_of("{classes}\nstarts-with lower upper\nends-with upper lower")
    == nat(52 * 52).mul(nat(94).pow(38))
}

test "with no repeats, each later character has one choice fewer" {
  policy = "class han 一-龥\nmin-length 30\nmax-length 30\nmax-repeat 1"
  expect total_of(policy) == nat(20_902).mul(nat(20_901).pow(29))
}

test "strings of bits without 11 are counted by the Fibonacci numbers" {
  policy = "class bit 01\nmin-length 98\nmax-length 98\nban 11"
  expect total_of(policy).decimal() == "354224848179261915075"
}

test "an impossible policy has a total of 0" {
  rules = each("min-length 4", "at-least 4 x", "at-least 2 x\nmax-repeat 1", "at-least 1 x\nban a")
  expect total_of("class x a\nmax-length 3\n{rules}").is_zero()
}
