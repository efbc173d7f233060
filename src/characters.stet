// Reads the words of a policy file that stand for characters.
import unicode
import ./bad_line { BadLine }

const unknown_escape = BadLine {
  message: `a backslash has to begin \s (a space), \-, \#, \\ or \u{HEX}`,
}

const malformed_code = BadLine {
  message: `\u needs one to six hexadecimal digits in braces, as in \u{A0}`,
}

const not_a_character = BadLine {
  message: `\u{HEX} can't be a surrogate (D800 to DFFF), or above 10FFFF`,
}

const unclear_dash = BadLine {
  message: `write a range such as a-z as a word of its own, and a dash among other characters as \-`,
}

const spaced_dash = BadLine {
  message: `a dash between two words is unclear: write a range with no spaces, as in a-z, or the dash itself as \-`,
}

const backward_range = BadLine {
  message: "a range has to go from the lower character to the higher",
}

const unprintable = BadLine {
  message: "a password can't hold a control character, or any other that's unsafe to print",
}

// Returns the digits that follow U+ in the character's name.
pub fn code_of(c: Char) -> Text { Int(c).hex(4).upper_ascii() }

// For an easily misread character that was written directly.
fn misread(c: Char) -> BadLine {
  advice: Text = if is_printable(c) {
    "retype or remove it, or write \\u\{{code_of(c)}} if it's meant"
  } else {
    "remove it, as {unprintable.message}"
  }

  BadLine { message: "U+{code_of(c)} is easily misread: {advice}" }
}

// For a range such as .-_, which reads as three symbols but takes in letters or digits.
fn misleading_range(first: Char, last: Char) -> BadLine {
  from = spelled(first)
  to = spelled(last)
  as_list = "write {from}\\-{to} for just those three characters"
  as_range = "{spelled(first, by_code: true)}-{to} for the range"
  BadLine { message: "{from}-{to} would take in letters or digits: {as_list}, or {as_range}" }
}

// Returns a way to write the character anywhere in a word.
fn spelled(c: Char, by_code: Bool = false) -> Text {
  if by_code or is_easily_misread(c) { return "\\u\{{Int(c).hex(1).upper_ascii()}}" }
  if c == ' ' { `\s` } else if c is '-' | '#' | '\\' { "\\{c}" } else { "{c}" }
}

// A character is written as itself, after a backslash as in \#, or by its code as in \u{23}.
type Spelling = direct | backslash | code

// A character as it was written. One that was escaped never has a special meaning.
data Written { char: Char, spelling: Spelling }

fn Written.is_dash(self) -> Bool { @char == '-' and @spelling is :direct }
fn Written.reads_as_symbol(self) -> Bool { is_symbol(@char) and @spelling is not :code }

// A byte-order mark is dropped from the start of standard input, so `number` would misread a
// password that began with one.
const byte_order_mark: Char = '\u{feff}'

// Unicode files this as a symbol, though it looks like a dash.
const minus_sign: Char = '\u{2212}'

// Says that the character can be printed on a line, and read back from one.
pub spec fn fits_on_a_line(c: Char) -> Bool {
  c is not '\n' | '\r' | '\u{feff}' and not c.is_unsafe_to_print()
}

spec fn is_unseen_mark_or_letter(c: Char) -> Bool {
  Int(c) is 0x34f | 0x115f | 0x1160 | 0x17b4 | 0x17b5 | 0x180b..=0x180f | 0x3164 | 0xfe00..=0xfe0f
    | 0xffa0 | 0xe0100..=0xe01ef
}

// Says that the word has nothing that's invisible, or that passes for an ASCII space or dash.
pub spec fn is_plain_to_see(word: [u8]) -> Bool {
  opaque
  word.utf8() is some(text) and every c in text.char_list() {
    Int(c) < 128
      or (c != '\u{2212}'
        and not is_unseen_mark_or_letter(c)
        and unicode.category(c) is not :space_separator | :format | :dash_punctuation)
  }
}

spec fn is_ascii_symbol(code: Int) -> Bool {
  code is 0x21..=0x2f | 0x3a..=0x40 | 0x5b..=0x60 | 0x7b..=0x7e
}

spec fn are_symbols(text: [u8]) -> Bool {
  every byte in text { is_ascii_symbol(byte) }
}

// Says that a reader would take the word for symbols alone. A word with \s or \u{HEX} has a letter
// in it, and the two ranges here are well known to hold more than symbols.
spec fn looks_like_symbols(word: [u8]) -> Bool {
  word != "!-~" and word != "!-@" and are_symbols(word)
}

fn is_easily_misread(c: Char) -> Bool {
  match unicode.category(c) {
    :space_separator | :format | :dash_punctuation => c > '\u{7f}'
    else => c == minus_sign or is_invisible(c)
  }
}

// Unicode files these as marks or letters, though they show as nothing or as a space. They're the
// grapheme joiner, two Khmer vowels, the Hangul fillers and the variation selectors.
fn is_invisible(c: Char) -> Bool {
  c is '\u{34f}' | '\u{17b4}' | '\u{17b5}'
    or c is '\u{115f}' | '\u{1160}' | '\u{3164}' | '\u{ffa0}'
    or c is '\u{180b}'..='\u{180f}' | '\u{fe00}'..='\u{fe0f}' | '\u{e0100}'..='\u{e01ef}'
}

pub fn first_misread(word: Str) -> Char? {
  claim if result is none { is_plain_to_see(word) }

  word.char_list().first_where(is_easily_misread)
}

fn is_symbol(c: Char) -> Bool { c is '!'..='/' | ':'..='@' | '['..='`' | '{'..='~' }

fn is_printable(c: Char) -> Bool { not c.is_unsafe_to_print() and c != byte_order_mark }

fn printable(c: Char) -> Char {
  if not is_printable(c) { fail unprintable }
  c
}

// Takes the {HEX} of a \u{HEX} from the start of `rest`.
fn read_code_point(edit rest: Str) -> Char {
  inside = rest.strip_prefix("\{") else fail malformed_code
  (digits, some(after)) = inside.cut('}') else fail malformed_code
  if digits.size > 6 { fail malformed_code }
  code = digits.parse_digits(16) else fail malformed_code
  rest = after
  Char.of(u32(code)) else fail not_a_character
}

// Takes what follows a backslash from the start of `rest`.
fn read_escape(edit rest: Str) -> Written {
  c = rest.next_char() else fail unknown_escape
  match c {
    's' => Written { char: ' ', spelling: :backslash }
    '-' | '#' | '\\' => Written { char: c, spelling: :backslash }
    'u' => Written { char: read_code_point(edit rest), spelling: :code }
    else => fail unknown_escape
  }
}

fn read_word(word: Str) -> List<Written> {
  claim if succeeds {
    every written in result { fits_on_a_line(written.char) }
  }

  claim if succeeds { is_plain_to_see(word) }
  claim if succeeds and are_symbols(word) {
    every written in result { written.reads_as_symbol() }
  }

  if first_misread(word) is some(c) { fail misread(c) }

  var written = List<Written>(), rest = word
  while rest.next_char() is some(c) {
    invariant if are_symbols(word) {
      are_symbols(rest) and every done in written { done.reads_as_symbol() }
    }

    next = if c == '\\' { read_escape(edit rest) } else { Written { char: c, spelling: :direct } }
    written.push(Written { ..next, char: printable(next.char) })
  }

  written
}

fn range(first: Char, last: Char) -> List<Char> {
  claim if succeeds {
    every c in result { fits_on_a_line(c) }
  }

  if first > last { fail backward_range }

  // `Char.of` leaves out the surrogates, which are code points but not characters.
  var members = List<Char>()
  for code in Int(first)..=Int(last) {
    if Char.of(u32(code)) is some(c) { members.push(printable(c)) }
  }

  members
}

// Returns true for a range such as .-_, whose ends read as symbols but whose members aren't all
// symbols. Two such ranges are too well known to mislead.
fn is_misleading(word: Str, first: Written, last: Written, members: [Char]) -> Bool {
  first.reads_as_symbol()
    and last.reads_as_symbol()
    and not members.all(is_symbol)
    and word is not "!-~" | "!-@"
}

// Returns the word's characters, in order.
pub fn literal(word: Str) -> List<Char> { read_word(word).map(written => written.char) }

// Returns the members of a range such as a-z, or else the word's own characters. Any other dash
// inside a word is refused, since a-zA-Z and ()-_ would each be misread by one of its two meanings.
fn range_or_list(word: Str) -> List<Char> {
  claim if succeeds {
    every c in result { fits_on_a_line(c) }
  }

  claim if succeeds { is_plain_to_see(word) }

  // The harm would be for a letter or a digit to count as a symbol.
  claim if succeeds and looks_like_symbols(word) {
    every c in result { is_ascii_symbol(Int(c)) }
  }

  written = read_word(word)
  if written is [first, middle, last] and middle.is_dash() {
    members = range(first.char, last.char)
    if is_misleading(word, first, last, members) { fail misleading_range(first.char, last.char) }
    return members
  }

  for at in 1..written.size - 1 {
    if written[at].is_dash() { fail unclear_dash }
  }

  written.map(each_one => each_one.char)
}

// Returns true if a dash is a word of its own between two others, as in `a - z`. As the first or
// the last word it can't be part of a range, so there it's just a dash.
fn has_spaced_dash(words: [Str]) -> Bool { words.size > 2 and words[1..words.size - 1].has("-") }

// Returns the characters of a class, given the words that follow its name.
pub fn members_of(words: [Str]) -> Set<Char> {
  claim if succeeds {
    every c in result { fits_on_a_line(c) }
  }

  claim if succeeds {
    every word in words { is_plain_to_see(word) }
  }

  claim if succeeds {
    every at in 1..words.size - 1 { words[at] != "-" }
  }

  var members = Set<Char>()
  for word in words { members.extend(range_or_list(word)) }
  if has_spaced_dash(words) { fail spaced_dash }
  members
}
