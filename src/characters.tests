test "a word is a range or a list" {
  expect range_or_list("a-d") == "abcd".char_list()
  expect range_or_list(`\s-\#`) == " !\"#".char_list()
  expect range_or_list("α-γ") == "αβγ".char_list()
  expect range_or_list("-_.-") == "-_.-".char_list()
  expect range_or_list(`a\-d`) == "a-d".char_list()
  expect range_or_list("\u{d7ff}-\u{e000}").size == 2
}

test "a dash means nothing special in a literal" {
  expect literal(`a-d\s\\`) == `a-d \`.char_list()
}

test "a word that could be misread is refused" {
  expect range_or_list(each("a-zA-Z", "()-_")) fails unclear_dash
  expect range_or_list("z-a") fails backward_range
  expect range_or_list(each(`\n`, `a\`)) fails unknown_escape
  expect range_or_list(each("a\u{1b}", "~-¡", "\u{fefe}-\u{ff00}")) fails unprintable
  expect range_or_list("a\u{feff}") fails misread('\u{feff}')
}

test "a code point's escape stands for that character, with no special meaning" {
  expect range_or_list(`a\u{2D}z`) == "a-z".char_list()
  expect range_or_list(`\u{61}-\u{000063}`) == "abc".char_list()
  expect literal(`\u{5c}s\u{5C}u{41}\u{23}\u{20}}`) == `\s\u{41}# }`.char_list()
  expect literal(`\u{a0}\u{1F511}`) == ['\u{a0}', '🔑']
}

test "a bad escape for a code point is refused" {
  for rest in [
    "",
    "41",
    `{`,
    `{41`,
    `41}`,
    `{}`,
    `{0000041}`,
    `{g}`,
    `{+41}`,
    `{4_1}`,
    `{0x41}`,
    `{４}`,
  ] {
    expect literal("a\\u{rest}") fails malformed_code
  }

  for code in ["D800", "dfff", "110000", "FFFFFF"] {
    expect literal("\\u\{{code}}") fails not_a_character
  }

  for code in ["0", "9", "A", "1B", "7F", "85", "2028", "202E", "FEFF"] {
    expect literal("\\u\{{code}}") fails unprintable
  }

  expect literal(`\U{41}`) fails unknown_escape
}

test "any characters read back from a word that escapes them, or else are refused" (
  chars: List<Char>,
) {
  by_code = each(false, true)
  word = chars.map(c => spelled(c, by_code)).join("")
  if chars.any(c => c.is_unsafe_to_print() or c == '\u{feff}') {
    expect literal(word) fails unprintable
  } else {
    expect literal(word) == chars and range_or_list(word) == chars
  }
}
