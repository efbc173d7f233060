// Reads a policy file, whose format is in README.md.
import unicode
import ./bad_line { BadLine }
import ./characters
import ./policy {
  Choice, Demand, Fragment, Mix, Policy, Quota, RepeatLimit, Requirement, Rule, RunLimit,
}

// The counts take memory in proportion to the square of the length. At this one, every command
// handles a plain policy in seconds, and at a hundred times it they'd need hundreds of gigabytes.
const greatest_max_length = 10_000

// `line` is none if the mistake is something that the whole file lacks.
pub data Mistake { line: Int? = none, message: Text }

// `is_mix` says whether it's a rule on the mix of characters, and so may follow `if-shorter-than`.
table Keyword      | word: Str          | operands: Str        | is_mix: Bool {
  class            | "class"            | "NAME CHARACTERS..." | false
  max_length       | "max-length"       | "NUMBER"             | false
  min_length       | "min-length"       | "NUMBER"             | false
  at_least         | "at-least"         | "NUMBER CLASS"       | true
  max_repeat       | "max-repeat"       | "NUMBER [CLASS]"     | false
  ban              | "ban"              | "FRAGMENT"           | false
  ban_any_case     | "ban-any-case"     | "FRAGMENT"           | false
  at_least_classes | "at-least-classes" | "NUMBER CLASS..."    | true
  at_most          | "at-most"          | "NUMBER CLASS"       | true
  starts_with      | "starts-with"      | "CLASS..."           | true
  ends_with        | "ends-with"        | "CLASS..."           | true
  if_shorter_than  | "if-shorter-than"  | "NUMBER RULE"        | false
}

// What the lines so far have said.
type Draft {
  classes: Map<Text, Set<Char>> = Map(),
  max_length: Size? = none,
  rules: List<Rule> = [],
}
  claim every _, members in @classes {
    every c in members { characters.fits_on_a_line(c) }
  }

// These spec functions say what a line means, apart from the characters of a class or a fragment.

spec fn is_remark(words: [List<u8>]) -> Bool { words.size == 0 or words[0].starts_with("#") }
spec fn is_class(words: [List<u8>]) -> Bool { words.size >= 3 and words[0] == "class" }

spec fn gives_max_length(words: [List<u8>], max_length: Int) -> Bool {
  words.size == 2 and words[0] == "max-length" and parsed_int(words[1]) == max_length
}

spec fn gives_mix(words: [List<u8>], mix: Mix) -> Bool {
  match mix {
    :at_least(quota) =>
      words.size == 3 and words[0] == "at-least" and parsed_int(words[1]) == quota.count
    :at_least_classes(choice) => words.size == 2 + choice.classes.size
      and words[0] == "at-least-classes"
      and parsed_int(words[1]) == choice.count
      and choice.count <= choice.classes.size
    :at_most(quota) =>
      words.size == 3 and words[0] == "at-most" and parsed_int(words[1]) == quota.count
    :starts_with(_) => words.size >= 2 and words[0] == "starts-with"
    :ends_with(_) => words.size >= 2 and words[0] == "ends-with"
  }
}

spec fn gives_demand(words: [List<u8>], demand: Demand) -> Bool {
  match demand {
    :min_length(length) =>
      words.size == 2 and words[0] == "min-length" and parsed_int(words[1]) == length
    :mix(requirement) => if requirement.shorter_than is some(bound) {
      words.size >= 2
        and words[0] == "if-shorter-than"
        and parsed_int(words[1]) == bound
        and gives_mix(words[2..], requirement.mix)
    } else {
      gives_mix(words, requirement.mix)
    }
    :max_repeat(limit) => words.size == (if limit.class is none { 2 } else { 3 })
      and words[0] == "max-repeat"
      and parsed_int(words[1]) == limit.most
    :ban(_) => words.size == 2 and words[0] == "ban"
    :ban_any_case(_) => words.size == 2 and words[0] == "ban-any-case"
  }
}

spec fn are_words(words: [List<u8>], first: Str, rest: [Str]) -> Bool {
  words.size == rest.size + 1
    and words[0] == first
    and every at, word in rest { words[at + 1] == word }
}

// Says that the line is blank, a comment or a class, or else has its effect on the policy.
spec fn is_heeded(line: Int, text: Str, max_length: Size?, rules: [Rule]) -> Bool {
  words = text.word_list()
  is_remark(words)
    or is_class(words)
    or (max_length is some(length) and gives_max_length(words, length))
    or any rule in rules { rule.line == line and gives_demand(words, rule.demand) }
}

// Says that the rule is what the line that it names says.
spec fn is_written_in(rule: Rule, lines: [Str]) -> Bool {
  1 <= rule.line <= lines.size and gives_demand(lines[rule.line - 1].word_list(), rule.demand)
}

// Says that the line's class or fragment, if it has one, holds nothing that's easily misread. That
// goes for a class's name too, which could otherwise swallow the word after it.
spec fn is_as_it_looks(words: [List<u8>]) -> Bool {
  every at, word in words {
    if at >= 1 and (words[0] == "class" or words[0] == "ban" or words[0] == "ban-any-case") {
      characters.is_plain_to_see(word)
    }
  }
}

// Says that the line isn't a class with a dash alone between two words of its characters.
spec fn has_no_spaced_dash(words: [List<u8>]) -> Bool {
  every at in 3..words.size - 1 { words[0] != "class" or words[at] != "-" }
}

fn listed(keywords: [Keyword]) -> Text { keywords.map(keyword => "{keyword.word}").join(", ") }

fn keyword_of(word: Str) -> Keyword {
  claim if succeeds { result.word == word }

  if Keyword.all.first_where(keyword => keyword.word == word) is some(found) { return found }
  fail BadLine { message: "\"{word}\" isn't one of {listed(Keyword.all)}" }
}

fn misuse(keyword: Keyword) -> BadLine {
  BadLine { message: "expected {keyword.word} {keyword.operands}" }
}

fn number(word: Str) -> Size {
  claim if succeeds { parsed_int(word) == result }

  if not word.bytes.all(byte => byte.is_digit()) {
    fail BadLine { message: "\"{word}\" isn't a whole number" }
  }

  too_large = BadLine { message: "{word} is too large" }
  Size.of(word.to_int() else fail too_large) else fail too_large
}

fn run_limit(word: Str) -> RunLimit {
  RunLimit.of(number(word))
    else fail BadLine { message: "max-repeat is at least 1, which allows no repeats" }
}

fn fragment(word: Str) -> Fragment { characters.literal(word) }

fn Draft.class(self, name: Str) -> Set<Char> {
  @classes.get(name) else fail BadLine { message: "no class above this line is named \"{name}\"" }
}

fn Draft.named_classes(self, names: [Str]) -> List<Set<Char>> {
  var named = List<Set<Char>>()
  for at, name in names {
    if names[..at].has(name) {
      fail BadLine { message: "the class \"{name}\" is named twice in this rule" }
    }

    named.push(@class(name))
  }

  named
}

fn Draft.choice(self, count: Size, names: [Str]) -> Choice {
  classes = @named_classes(names)
  if count > classes.size {
    fail BadLine {
      message: "at-least-classes asks for {count} classes, but names only {classes.size}",
    }
  }

  Choice { count, classes }
}

fn union(classes: [Set<Char>]) -> Set<Char> {
  var members = Set<Char>()
  for class in classes { members.add_all(class) }
  members
}

fn fits_in_a_name(c: Char) -> Bool {
  unicode.is_letter(c)
    or unicode.is_digit(c)
    or unicode.category(c) is :nonspacing_mark | :spacing_mark
    or c is '-' | '_'
}

// If the name has been forgotten, to take the first word for one would lose its characters.
fn check_name(word: Str) {
  claim if succeeds { characters.is_plain_to_see(word) }

  name = word.char_list()
  if name is [_, '-', _, ..] {
    fail BadLine { message: "a class needs a name before its first range" }
  }

  if not (unicode.is_letter(name[0]) and name.all(fits_in_a_name)) {
    fail BadLine { message: "a class needs a name first: a letter, then letters, digits, - or _" }
  }

  if characters.first_misread(word) is some(c) {
    fail BadLine {
      message: "a class needs a name without U+{characters.code_of(c)}, which is easily misread",
    }
  }
}

fn Draft.add_class(edit self, operands: [Str]) {
  claim if succeeds {
    every word in operands { characters.is_plain_to_see(word) }
  }

  claim if succeeds {
    every at in 2..operands.size - 1 { operands[at] != "-" }
  }

  [name, _, ..] = operands else fail misuse(:class)
  check_name(name)
  if @classes.has(name) {
    fail BadLine { message: "there's already a class named \"{name}\"" }
  }

  @classes[name] = characters.members_of(operands[1..])
}

fn Draft.set_max_length(edit self, operands: [Str]) {
  [length] = operands else fail misuse(:max_length)
  if @max_length is not none { fail BadLine { message: "there's already a max-length" } }
  max_length = number(length)
  if max_length > greatest_max_length {
    fail BadLine { message: "max-length can be at most {greatest_max_length}" }
  }

  @max_length = max_length
}

fn Draft.mix(self, keyword: Keyword, operands: [Str]) -> Mix {
  claim if succeeds {
    every words: List<List<u8>> {
      if are_words(words, keyword.word, operands) { gives_mix(words, result) }
    }
  }

  match (keyword, operands) {
    (:at_least, [count, name]) => :at_least(Quota { count: number(count), class: @class(name) })
    (:at_least_classes, [count, _, ..]) => :at_least_classes(@choice(number(count), operands[1..]))
    (:at_most, [count, name]) => :at_most(Quota { count: number(count), class: @class(name) })
    (:starts_with, [_, ..]) => :starts_with(union(@named_classes(operands)))
    (:ends_with, [_, ..]) => :ends_with(union(@named_classes(operands)))
    else => fail misuse(keyword)
  }
}

// Reads the rule that follows `if-shorter-than NUMBER`.
fn Draft.conditional_mix(self, words: [Str]) -> Mix {
  require words.size > 0
  claim if succeeds {
    every same: List<List<u8>> {
      if are_words(same, words[0], words[1..]) { gives_mix(same, result) }
    }
  }

  mixes = Keyword.all.filter(keyword => keyword.is_mix)
  keyword = mixes.first_where(each_one => each_one.word == words[0]) else fail BadLine {
    message: "if-shorter-than takes one of {listed(mixes)}, and not \"{words[0]}\"",
  }

  @mix(keyword, words[1..])
}

fn Draft.demand(self, keyword: Keyword, operands: [Str]) -> Demand {
  claim if succeeds {
    every words: List<List<u8>> {
      if are_words(words, keyword.word, operands) { gives_demand(words, result) }
    }
  }

  if keyword.is_mix { return :mix(Requirement { mix: @mix(keyword, operands) }) }

  match (keyword, operands) {
    (:min_length, [length]) => :min_length(number(length))
    (:max_repeat, [most]) => :max_repeat(RepeatLimit { most: run_limit(most) })
    (:max_repeat, [most, name]) => {
      :max_repeat(RepeatLimit { most: run_limit(most), class: @class(name) })
    }
    (:ban, [word]) => :ban(fragment(word))
    (:ban_any_case, [word]) => :ban_any_case(fragment(word))
    (:if_shorter_than, [bound, _, ..]) => {
      :mix(Requirement { shorter_than: number(bound), mix: @conditional_mix(operands[1..]) })
    }
    else => fail misuse(keyword)
  }
}

fn is_line_break(c: Char) -> Bool { c is '\n'..='\r' | '\u{85}' | '\u{2028}' | '\u{2029}' }

fn Draft.add_line(edit self, line: Int, text: Str) {
  claim if succeeds { is_heeded(line, text, @max_length, @rules) }
  claim if succeeds { is_as_it_looks(text.word_list()) }
  claim if succeeds { has_no_spaced_dash(text.word_list()) }
  claim old @max_length is none or @max_length == old @max_length
  claim identical(@rules, old @rules)
    or (@rules.last() is some(rule)
      and identical(@rules, old @rules + [rule])
      and rule.line == line
      and gives_demand(text.word_list(), rule.demand))

  // Otherwise a rule that looks like a line of its own could be read as part of a comment or class.
  if text.trim().char_list().any(is_line_break) {
    fail BadLine { message: "a line has to end with LF or CR LF" }
  }

  words = text.words().list()
  if words.is_empty() or words[0].starts_with("#") { return }

  // After a class, this could be a comment or more characters, and either guess could be wrong.
  if words.any(word => word.starts_with("#")) {
    fail BadLine { message: `a comment needs a line of its own, and the character is written \#` }
  }

  match keyword_of(words[0]) {
    :class => @add_class(words[1..])
    :max_length => @set_max_length(words[1..])
    keyword =>
      @rules.push(Rule { demand: @demand(keyword, words[1..]), line, text: words.join(" ") })
  }
}

fn Draft.finish(take self) -> Policy {
  claim if succeeds {
    every c in result.alphabet { characters.fits_on_a_line(c) }
  }

  if @classes.is_empty() { fail Mistake { message: "a policy needs a class" } }
  max_length = @max_length else fail Mistake { message: "a policy needs a max-length" }

  var alphabet = Set<Char>()
  for _, members in @classes {
    invariant every c in alphabet { characters.fits_on_a_line(c) }

    alphabet.add_all(members)
  }

  Policy { alphabet: alphabet.keys().sorted(), max_length, rules: @rules }
}

pub fn parse(text: Str) -> Policy {
  // No line is skipped, and no rule is made up.
  claim if succeeds {
    every index, line in text.lines() {
      is_heeded(index + 1, line, result.max_length, result.rules)
    }
  }

  claim if succeeds {
    every rule in result.rules { is_written_in(rule, text.lines()) }
  }

  // So text that's pasted from a document can't change the policy unseen.
  claim if succeeds {
    every line in text.lines() { is_as_it_looks(line.word_list()) }
  }

  // So a range that's written with spaces isn't taken for three characters.
  claim if succeeds {
    every line in text.lines() { has_no_spaced_dash(line.word_list()) }
  }

  // So a password takes one line of output, and can't control a terminal.
  claim if succeeds {
    every c in result.alphabet { characters.fits_on_a_line(c) }
  }

  lines = text.lines()  // This drops a byte-order mark.
  var draft = Draft {}
  for index, line_text in lines {
    invariant every done, line in lines[..index] {
      is_heeded(done + 1, line, draft.max_length, draft.rules)
    }

    // Each rule so far came from its own line.
    invariant every rule in draft.rules { is_written_in(rule, lines) }
    invariant every line in lines[..index] { is_as_it_looks(line.word_list()) }
    invariant every line in lines[..index] { has_no_spaced_dash(line.word_list()) }

    line = index + 1
    draft.add_line(line, line_text) catch bad { fail Mistake { line, message: bad.message } }
  }

  draft.finish()
}
