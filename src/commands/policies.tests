// Policies, and parts of them, that the tests of several commands use.

// This permits 1a, a1, 1a1, 1aa, a1a and aa1.
pub const small = """
  class letter a
  class digit 1
  min-length 1
  max-length 3
  at-least 1 letter
  at-least 1 digit
  ban 11
  """

pub const impossible = "class digit 0-9\nmax-length 3\nat-least 4 digit\nban 00"

pub const contradictory = """
  class lower ab
  class digit 12
  max-length 4
  at-least 2 lower
  at-least 3 digit
  ban 12
  max-repeat 3
  """

// Passwords of 4, 6 and 8 characters can each exceed one more of its limits.
pub const three_limits = """
  class lower ab
  class digit 1
  max-length 9
  min-length 2
  at-most 3 digit
  max-repeat 5 lower
  if-shorter-than 9 at-most 7 lower
  """

pub const four_classes = """
  class lower a-z
  class upper A-Z
  class digit 0-9
  class symbol !-/ :-@ [-` \{-~
  """

pub const han = `class han \u{4E00}-\u{9FFF}`

pub const tiered = """
  {four_classes}
  max-length 24
  min-length 8
  if-shorter-than 12 at-least 1 symbol
  if-shorter-than 16 at-least 1 digit
  if-shorter-than 20 at-least-classes 2 lower upper
  """

pub fn for_each_class(rule: Str) -> Text {
  ["lower", "upper", "digit", "symbol"].map(class => "{rule} {class}").join("\n")
}

pub fn with_short_limits(max_length: Int) -> Text {
  limits = for_each_class("if-shorter-than 20 at-most 12")
  "{four_classes}\nmin-length 8\nmax-length {max_length}\n{limits}"
}
