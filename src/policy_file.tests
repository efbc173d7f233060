import ./helpers { at_any_length }

const every_kind_of_line = """
  # Classes may overlap.
  class digit 0-2
  class hex   b a 0-2

  min-length 2
  max-length 5
  at-least  1 digit
  max-repeat 3
  max-repeat 2 digit
  ban a-\\s
  ban-any-case Ab
  at-least-classes 1 hex digit
  at-most 3 digit
  starts-with digit hex
  ends-with digit
  if-shorter-than 4  at-most 0 digit
  """

test "reads every kind of line" {
  digits = Set.of("012".char_list())
  policy = parse(every_kind_of_line)
  expect policy.alphabet == "012ab".char_list()
  expect policy.max_length == 5
  expect policy.rules.map(rule => rule.demand) == [
    :min_length(2),
    at_any_length(:at_least(Quota { count: 1, class: digits })),
    :max_repeat(RepeatLimit { most: 3 }),
    :max_repeat(RepeatLimit { most: 2, class: digits }),
    :ban("a- ".char_list()),
    :ban_any_case("Ab".char_list()),
    at_any_length(:at_least_classes(Choice {
      count: 1,
      classes: [Set.of("012ab".char_list()), digits],
    })),
    at_any_length(:at_most(Quota { count: 3, class: digits })),
    at_any_length(:starts_with(Set.of("012ab".char_list()))),
    at_any_length(:ends_with(digits)),
    :mix(Requirement { mix: :at_most(Quota { count: 0, class: digits }), shorter_than: 4 }),
  ]

  expect policy.rules[1].line == 7 and policy.rules[1].text == "at-least 1 digit"
  expect policy.rules[10].text == "if-shorter-than 4 at-most 0 digit"
}

test "reads a file that was saved on Windows" {
  expect parse("\u{feff}" + every_kind_of_line.replace("\n", "\r\n")) == parse(every_kind_of_line)
}

// Returns what's said of a bad line that follows two good ones.
fn complaint(line: Str) -> Text {
  _ = parse("class x a-c\nmax-length 4\n{line}") catch mistake {
    expect mistake.line == 3
    return mistake.message
  }

  "accepted"
}

test complaint {
  "class y"                          => "expected class NAME CHARACTERS..."
  "class a-z A-Z"                    => "a class needs a name before its first range"
  "class x d"                        => "there's already a class named \"x\""
  "class y z-a"                      => "a range has to go from the lower character to the higher"
  "max-length 4"                     => "there's already a max-length"
  "max-length"                       => "expected max-length NUMBER"
  "min-length -1"                    => "\"-1\" isn't a whole number"
  "min-length 999999999999999999"    => "999999999999999999 is too large"
  "min-length 999999999999999999999" => "999999999999999999999 is too large"
  "at-least 1"                       => "expected at-least NUMBER CLASS"
  "at-least 1 y"                     => "no class above this line is named \"y\""
  "max-repeat 0"                     => "max-repeat is at least 1, which allows no repeats"
  "ban two words"                    => "expected ban FRAGMENT"
  "at-least-classes 0"               => "expected at-least-classes NUMBER CLASS..."
  "at-least-classes x x"             => "\"x\" isn't a whole number"
  "at-least-classes 1 x y"           => "no class above this line is named \"y\""
  "at-least-classes 2 x x"           => "the class \"x\" is named twice in this rule"
  "at-least-classes 2 x"             => "at-least-classes asks for 2 classes, but names only 1"
  "at-least-classes 0 x"             => "accepted"
  "at-most 1"                        => "expected at-most NUMBER CLASS"
  "at-most 1 x x"                    => "expected at-most NUMBER CLASS"
  "at-most 1 y"                      => "no class above this line is named \"y\""
  "at-most 0 x"                      => "accepted"
  "starts-with"                      => "expected starts-with CLASS..."
  "starts-with x y"                  => "no class above this line is named \"y\""
  "starts-with x x"                  => "the class \"x\" is named twice in this rule"
  "ends-with"                        => "expected ends-with CLASS..."
  "if-shorter-than"                  => "expected if-shorter-than NUMBER RULE"
  "if-shorter-than 0"                => "expected if-shorter-than NUMBER RULE"
  "if-shorter-than ends-with x"      => "\"ends-with\" isn't a whole number"
  "ends-with x x"                    => "the class \"x\" is named twice in this rule"
}

test "if-shorter-than takes only a rule on the mix of characters" {
  rule = each(
    "class y d",
    "max-length 3",
    "min-length 1",
    "max-repeat 1",
    "ban a",
    "ban-any-case a",
    "if-shorter-than 2 at-least 1 x",
    "require x",
  )
  mixes = "at-least, at-least-classes, at-most, starts-with, ends-with"
  expect complaint("if-shorter-than {each(0, 3)} {rule}")
    == "if-shorter-than takes one of {mixes}, and not \"{rule.cut(' ').0}\""
}

test "a rule after if-shorter-than is accepted or refused just as it would be alone" {
  keyword = each("at-least", "at-least-classes", "at-most", "starts-with", "ends-with")
  for operands in ["", "1", "x", "y", "0 x", "1 x", "2 x", "1 y", "x x", "1 x x", "-1 x", "1 x #"] {
    rule = "{keyword} {operands}"
    for bound in [0, 3, 1_000_000_000] {
      expect complaint("if-shorter-than {bound} {rule}") == complaint(rule)
    }
  }
}

test "an unknown keyword or a comment at the end of a line is refused" {
  expect complaint("require x").starts_with("\"require\" isn't one of class, max-length, ")
  expect complaint("class y 0-9 # digits").starts_with("a comment needs a line of its own")
}

test "a rule that follows a stray line break isn't swallowed by a comment or a class" {
  start = each("# no a", "class y b")
  line_break = each("\r", "\u{b}", "\u{c}", "\u{85}", "\u{2028}", "\u{2029}")
  expect complaint("{start}{line_break}ban a") == "a line has to end with LF or CR LF"
  expect complaint(each("\u{c}", "ban a\r\r\n", "ban\ta")) == "accepted"
}

table Word | text: Str | members: Str {
  single   | "q"       | "q"
  list     | "z!é"     | "z!é"
  range    | "a-e"     | "abcde"
  overlap  | "d-g"     | "defg"
  escapes  | `\s\-\#`  | " -#"
  dash     | "_-"      | "_-"
}

type Words = List<Word> where it.size > 0

fn members_of(words: [Word]) -> Set<Char> {
  Set.of(words.flat_map(word => word.members.char_list()))
}

test "a class has the characters of all its words, and a rule gets the class that it names" (
  classes: List<Words>,
) {
  var text = "class first q\nmax-length 1\n", demands = List<Demand>()
  for at, words in classes {
    text += "class c{at} {words.map(word => "{word.text}").join(" ")}\n"
  }

  for at, words in classes {
    text += "at-least 1 c{at}\nmax-repeat 1 c{at}\n"
    demands.push(at_any_length(:at_least(Quota { count: 1, class: members_of(words) })))
    demands.push(:max_repeat(RepeatLimit { most: 1, class: members_of(words) }))
  }

  policy = parse(text)
  expect policy.rules.map(rule => rule.demand) == demands
  expect Set.of(policy.alphabet) == members_of(classes.flat_map(words => words) + [Word.single])
}

fn class_of(words: Str) -> List<Char> { parse("max-length 1\nclass y {words}").alphabet }
fn is_letter_or_digit(c: Char) -> Bool { c is '0'..='9' | 'A'..='Z' | 'a'..='z' }

fn chars_between(first: Char, last: Char) -> List<Char> {
  List.filled_by(Int(last) - Int(first) + 1, at => Char(u8(Int(first) + at)))
}

// Every way to write a printable ASCII character at the start of a word.
fn spellings(c: Char) -> List<Text> {
  by_code = "\\u\{{Int(c).hex(1)}}"
  match c {
    ' ' => [by_code, `\s`]
    '#' | '\\' => [by_code, "\\{c}"]
    '-' => [by_code, `\-`, "-"]
    else => [by_code, "{c}"]
  }
}

test "an ASCII range is refused just when its symbols hide a letter or digit" {
  first = each(chars_between(' ', '~'))
  for last in chars_between(first, '~') {
    members = chars_between(first, last)
    hides = [first, last].all(c => c != ' ' and not is_letter_or_digit(c))
      and members.any(is_letter_or_digit)

    for word in spellings(first).flat_map(from => spellings(last).map(to => "{from}-{to}")) {
      if not hides or word == "!-~" or word == "!-@" or word.contains(`\u`) {
        expect class_of(word) == members
        continue
      }

      // Each way to write it that the message gives has the meaning that it says.
      message = complaint("class y {word}")
      (_, some(advice)) = message.cut_text(": write ") else panic("{word}: {message}")
      expect class_of(advice.cut(' ').0) == Set.of([first, '-', last]).keys().sorted()
      expect class_of(advice.cut_text(", or ").1.map(rest => rest.cut(' ').0) else "") == members
    }
  }
}

test "a dash that's a word of its own is refused just when it's between two others" (
  drawn: List<Word?>,
) {
  words = drawn.map(word => "{word?.text else "-"}")
  if words.is_empty() { return }
  is_between = words.size > 2 and words[1..words.size - 1].has("-")
  expect (complaint("class y {words.join(each(" ", "\t", "  "))}") != "accepted") == is_between

  escaped = drawn.map(word => "{word?.text else `\-`}")
  expect Set.of(class_of(escaped.join(" ")))
    == Set.of(drawn.flat_map(word => (word?.members else "-").char_list()))
}

test "a bad word is reported before a spaced dash, wherever it stands" {
  expect complaint(each("class y z-a - b", "class y b - z-a"))
    == "a range has to go from the lower character to the higher"
}

// What a class's first word may be made of, when somebody has forgotten the name.
table Piece    | text: Str | is_symbol: Bool {
  letters      | "xyz"     | false
  accented     | "é"       | false
  digits       | "012"     | false
  symbols      | "!?"      | true
  space        | `\s`      | true
  hard_space   | "\u{a0}"  | true
  letter_range | "a-z"     | false
  greek_range  | "α-ω"     | false
  digit_range  | "0-9"     | false
}

test "a class's first word is its name only if it reads as one" (first: Piece, rest: List<Piece>) {
  word = "{first.text}{rest.map(piece => "{piece.text}").join("")}"
  reads_as_name = first is :letters | :accented and not rest.any(piece => piece.is_symbol)
  expect (complaint("class {word} A-Z") == "accepted") == reads_as_name
}

test "a name may be in any script, and have digits, dashes and underscores" {
  name = each("y", "non-letter", "latin-1", "top_row", "größe", "e\u{301}", "漢字", "हिन्दी")
  expect complaint("class {name} d-f\nat-least 1 {name}") == "accepted"
}

// `number` and `report` print a rule as it was written.
test "wherever a character is put in a file, each rule is safe to print" (drawn: Char) {
  c = each(drawn, '\u{1b}', '\u{9b}', '\u{202e}')
  for word in every_kind_of_line.words() {
    // A class's name is changed everywhere, so that the rules still find it.
    policy = parse(every_kind_of_line.replace(word, "{word}{c}")) catch _ { continue }
    expect policy.rules.all(rule => not rule.text.char_list().any(Char.is_unsafe_to_print))
  }
}

// Unicode's own list of what's invisible is the judge here, and not the program's.
fn easily_misread() -> List<Char> {
  var found: List<Char> = ['\u{2212}']
  for code in 0x80..=0x10ffff {
    c = Char.of(u32(code)) else continue
    label = unicode.category(c).label
    if label is "Zs" | "Cf" | "Pd" or (unicode.is_default_ignorable(c) and label != "Cn") {
      found.push(c)
    }
  }

  found
}

// Lines with a ? in each place where a character can stand.
const places: List<Text> = [
  "class y ?",
  "class y ?ab",
  "class y a?z",
  "class y a-z ab?",
  "class y ?-?",
  "ban ?",
  "ban pass?",
  `ban-any-case ?a\s`,
]

test "every easily misread character is refused by name, in any class or fragment" {
  for c in easily_misread() {
    code = Int(c).hex(4).upper_ascii()
    can_be_meant = not c.is_unsafe_to_print() and c != '\u{feff}'
    for place in places + ["class y a-?", "class y ?-a", "class y a-z?", `ban a\?`] {
      message = complaint(place.replace("?", "{c}"))
      expect message.starts_with("U+{code} is easily misread")
      expect message.contains("write \\u\{{code}}") == can_be_meant
    }
  }
}

test "an easily misread character can't hide in a class's name" {
  for c in easily_misread() {
    for name in ["{c}", "y{c}", "lower{c}a-z"] {
      expect complaint("class {name} A-Z").starts_with("a class needs a name")
    }
  }
}

test "the neighbors of an easily misread character may be written directly" {
  misread = Set.of(easily_misread())
  for c in misread {
    for code in [Int(c) - 1, Int(c) + 1] {
      neighbor = Char.of(u32(code)) else continue
      if misread.has(neighbor) or neighbor.is_unsafe_to_print() { continue }
      expect class_of("{neighbor}") == [neighbor]
    }
  }
}

test "the escape that a message gives works in that character's place" {
  for c in easily_misread() {
    (_, some(advice)) = complaint("ban {c}").cut_text("write ") else continue
    escape = advice.cut(' ').0
    for place in places { expect complaint(place.replace("?", escape)) == "accepted" }

    policy = parse("class x {escape}\nmax-length 1\nban {escape}")
    expect policy.alphabet == [c]
    expect policy.rules == [Rule { demand: :ban([c]), line: 3, text: "ban {escape}" }]
  }
}

test "a comment may hold an easily misread character, and a range may pass over one" {
  for c in easily_misread() { expect complaint("# a{c}z {c}") == "accepted" }
  expect parse("class x ¬-®\nmax-length 1").alphabet == "¬\u{ad}®".char_list()
}

test "a policy needs a class and a greatest length" {
  expect parse("") fails Mistake { line: none, message: "a policy needs a class" }
  expect parse("class x a") fails Mistake { line: none, message: "a policy needs a max-length" }
}

test "max-length has a limit, so that a slip of the finger can't use up the machine's memory" {
  expect parse("class a a-z\nmax-length 10000").max_length == 10_000
  expect parse("class a a-z\nmax-length {each(10_001, 1_000_000)}") fails Mistake {
    line: 2,
    message: "max-length can be at most 10000",
  }
}

test "a damaged file is read or refused, with no panic" (position: u16, new_byte: u8?) {
  var input = copy every_kind_of_line.bytes
  index = Int(position) % input.size
  if new_byte is some(byte) { input[index] = byte } else { input.truncate(index) }
  _ = parse(input.utf8_lossy()) catch mistake { expect not mistake.message.is_empty() }
}
