import ./policy_file
import ./small_policies { SmallPolicy }

fn nat(n: Int) -> Nat { Nat.from_u64(u64(n)) }

test "the numbers below the total list the valid passwords, in order" (small: SmallPolicy) {
  numbering = Numbering(small.parsed())
  passwords = small.passwords()
  expect numbering.total == nat(passwords.size)
  for number, text in passwords { expect numbering.password(nat(number)) == text.char_list() }
  expect numbering.password(numbering.total) is none
}

test "every valid password has its number, and no other string has one" (small: SmallPolicy) {
  numbering = Numbering(small.parsed())
  var next = 0
  for text in small.strings() {
    number: Nat? = numbering.number_of(text.char_list()) catch _ { none }
    expect number == if small.permits(text) { nat(next) } else { none }
    if small.permits(text) { next += 1 }
  }
}

const office = """
  class lower a-z
  class upper A-Z
  class digit 0-9
  min-length 8
  max-length 24
  at-least 1 lower
  at-least 1 upper
  at-least 2 digit
  max-repeat 2
  ban 001
  ban-any-case zzy
  """

test "numbers beyond 64 bits go to passwords and back" {
  numbering = Numbering(policy_file.parse(office))
  last = numbering.total.checked_sub(nat(1)) else panic("there are passwords")
  expect numbering.password(nat(0)) == "002002Aa".char_list()
  expect numbering.password(last) == "zzxzzxzzxzzxzzxzzxzzxZ99".char_list()
  for halvings in 0..last.bit_length() {
    number = last.shr(halvings)
    expect numbering.number_of(numbering.password(number) else panic("it's in range")) == number
  }
}
