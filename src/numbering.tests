import ./helpers { nat }
import ./policy_file
import ./small_policies { SmallPolicy }

test "the numbers below the total list the valid passwords, in order" (small: SmallPolicy) {
  var numbering = Numbering(small.parsed())
  passwords = small.passwords()
  for number, text in passwords { expect numbering.password(nat(number)) == text.char_list() }
  expect numbering.password(nat(passwords.size)) is none
  expect numbering.total() == nat(passwords.size)
}

test "every valid password has its number, and no other string has one" (small: SmallPolicy) {
  var numbering = Numbering(small.parsed())
  var next = 0
  for text in small.strings() {
    number: Nat? = numbering.number_of(text.char_list()) catch _ { none }
    expect number == if small.permits(text) { nat(next) } else { none }
    if small.permits(text) { next += 1 }
  }
}

test "an answer doesn't depend on what was looked up before it" (
  small: SmallPolicy,
  lookups: List<(u16, Bool)>,
) {
  var numbering = Numbering(small.parsed())
  passwords = small.passwords()
  for (pick, is_by_number) in lookups {
    number = Int(pick) % (passwords.size + 1)
    password = passwords.get(number).map(text => text.char_list())
    if password is some(known) and not is_by_number {
      expect numbering.number_of(known) == nat(number)
    } else {
      expect numbering.password(nat(number)) == password
    }
  }
}

const office = """
  class lower a-z
  class upper A-Z
  class digit 0-9
  min-length 8
  max-length 24
  at-least 1 lower
  at-least 1 upper
  at-least 2 digit
  max-repeat 2
  ban 001
  ban-any-case zzy
  """

test "numbers beyond 64 bits go to passwords and back" {
  var numbering = Numbering(policy_file.parse(office))
  last = numbering.total().checked_sub(nat(1)) else panic("there are passwords")
  expect numbering.password(nat(0)) == "002002Aa".char_list()
  expect numbering.password(last) == "zzxzzxzzxzzxzzxzzxzzxZ99".char_list()
  for halvings in 0..last.bit_length() {
    number = last.shr(halvings)
    password = numbering.password(number) else panic("it's in range")
    expect numbering.number_of(password) == number
  }
}

test "a password has the same number however little memory is allowed" (
  allowance: u16,
  halvings: List<u8>,
) {
  set_time_limit(120s)
  policy = policy_file.parse(office)
  var roomy = Numbering(policy), tight = Numbering(policy, 4 * Int(allowance))
  total = roomy.total()
  for times in halvings {
    number = total.shr(times)
    password = roomy.password(number)
    if password is some(found) { expect tight.number_of(found) == number }
    expect tight.password(number) == password
  }
}

test "lookups may go back and forth between tiers, however little memory is allowed" {
  tiers = """
    if-shorter-than 10 starts-with digit
    if-shorter-than 14 at-most 3 digit
    if-shorter-than 20 ends-with upper
    """

  policy = policy_file.parse("{office}\n{tiers}")
  var roomy = Numbering(policy), tight = Numbering(policy, each(0, 200_000))
  total = roomy.total()
  for times in [1, 100, 30, 90, 10, 60, 95, 2] {
    password = roomy.password(total.shr(times)) else panic("it's in range")
    expect tight.number_of(password) == total.shr(times)
    expect tight.password(total.shr(times)) == password
  }
}

// Picks a class from 150 letters, which is enough for two levels of stretches.
data Wide { first: u8, size: u8, step: u8 }

test "in a large alphabet too, the numbers list the valid passwords in order" (wide: Wide) {
  alphabet = List.filled_by(150, at => Char.of(u32(0x4e00 + at)) else panic("it's no surrogate"))
  var marked = Set<Char>()
  for at in 0..=Int(wide.size) { marked.add(alphabet[(wide.first + at * wide.step) % 150]) }
  rules = "max-length 2\nmin-length 2\nends-with marked\nmax-repeat 1"
  classes =
    "class all {alphabet[0]}-{alphabet[149]}\nclass marked {marked.map(c => "{c}").join("")}"
  var numbering = Numbering(policy_file.parse("{classes}\n{rules}")), next = 0
  for first in alphabet {
    for second in alphabet {
      if first == second or not marked.has(second) { continue }
      if next % 7 == 0 {
        expect numbering.password(nat(next)) == [first, second]
        expect numbering.number_of([first, second]) == nat(next)
      }

      next += 1
    }
  }

  expect numbering.total() == nat(next)
}
