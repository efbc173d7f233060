// Generated policies that are small enough to check by listing every string, and a slow model of
// which strings they permit. The model works on text, and calls nothing of the program's.
import ./policy { Policy }
import ./policy_file

// Classes overlap, and two letters differ only by case.
pub table Class | members: Str {
  lower         | "ab"
  upper         | "A"
  digit         | "01"
  mixed         | "b0"
}

pub table Symbol | text: Str {
  a              | "a"
  b              | "b"
  big_a          | "A"
  zero           | "0"
  outsider       | "B"
}

pub type Few = Int where 0 <= it <= 5
pub type Run = Int where 1 <= it <= 3
pub type Word = List<Symbol> where 1 <= it.size <= 3

// A line names each of these once, however often it was drawn.
pub data Classes { first: Class, others: List<Class> }

pub type SmallMix =
  | at_least(Few, Class)
  | at_least_classes(Few, Classes)
  | at_most(Few, Class)
  | starts_with(Classes)
  | ends_with(Classes)

pub type SmallRule =
  | min_length(Few)
  | mix(SmallMix)
  | if_shorter_than(Few, SmallMix)
  | max_repeat(Run)
  | max_repeat_in(Run, Class)
  | ban(Word)
  | ban_any_case(Word)

pub data SmallPolicy { max_length: Int, rules: List<SmallRule> }
  where 0 <= max_length <= 4 and rules.size <= 5

const alphabet: List<Text> = ["0", "1", "A", "a", "b"]

fn spelled(word: Word) -> Text { word.map(symbol => "{symbol.text}").join("") }

fn distinct(classes: Classes) -> List<Class> { Set.of([classes.first] + classes.others).keys() }
fn names(classes: Classes) -> Text { distinct(classes).map(class => "{class.name}").join(" ") }

// A line can't ask for more classes than it names.
fn wanted(count: Few, classes: Classes) -> Int { count % (distinct(classes).size + 1) }

pub fn SmallMix.line(self) -> Text {
  match self {
    :at_least(count, class) => "at-least {count} {class.name}"
    :at_least_classes(count, classes) =>
      "at-least-classes {wanted(count, classes)} {names(classes)}"
    :at_most(count, class) => "at-most {count} {class.name}"
    :starts_with(classes) => "starts-with {names(classes)}"
    :ends_with(classes) => "ends-with {names(classes)}"
  }
}

fn SmallRule.line(self) -> Text {
  match self {
    :min_length(length) => "min-length {length}"
    :mix(mix) => mix.line()
    :if_shorter_than(bound, mix) => "if-shorter-than {bound} {mix.line()}"
    :max_repeat(most) => "max-repeat {most}"
    :max_repeat_in(most, class) => "max-repeat {most} {class.name}"
    :ban(word) => "ban {spelled(word)}"
    :ban_any_case(word) => "ban-any-case {spelled(word)}"
  }
}

pub fn SmallPolicy.file(self) -> Text {
  var text = "max-length {@max_length}\n"
  for class in Class.all { text += "class {class.name} {class.members}\n" }
  for rule in @rules { text += "{rule.line()}\n" }
  text
}

pub fn SmallPolicy.parsed(self) -> Policy { policy_file.parse(@file()) }

pub fn SmallPolicy.without_rule(self, at: Size) -> SmallPolicy {
  SmallPolicy { ..self, rules: @rules[..at] + @rules[at + 1..] }
}

fn Class.uses_in(self, text: Str) -> Int { text.bytes.count(byte => @members.bytes.has(byte)) }

fn SmallMix.allows(self, text: Str) -> Bool {
  match self {
    :at_least(count, class) => class.uses_in(text) >= count
    :at_least_classes(count, classes) => {
      distinct(classes).count(class => class.uses_in(text) > 0) >= wanted(count, classes)
    }
    :at_most(count, class) => class.uses_in(text) <= count
    :starts_with(classes) => distinct(classes).any(class => class.uses_in(text.first_bytes(1)) == 1)
    :ends_with(classes) => distinct(classes).any(class => class.uses_in(text.last_bytes(1)) == 1)
  }
}

fn SmallRule.allows(self, text: Str) -> Bool {
  match self {
    :min_length(length) => text.size >= length
    :mix(mix) => mix.allows(text)
    :if_shorter_than(bound, mix) => if text.size < bound { mix.allows(text) } else { true }
    :max_repeat(most) => alphabet.all(c => not text.contains(c.repeat(most + 1)))
    :max_repeat_in(most, class) => {
      alphabet.all(c => not class.members.contains(c) or not text.contains(c.repeat(most + 1)))
    }
    :ban(word) => not text.contains(spelled(word))
    :ban_any_case(word) => not text.lower_ascii().contains(spelled(word).lower_ascii())
  }
}

// Every string up to the greatest length: shortest first, and then in the order of code points.
pub fn SmallPolicy.strings(self) -> List<Text> {
  var all: List<Text> = [""], longest: List<Text> = [""]
  for _ in 0..@max_length {
    longest = longest.flat_map(start => alphabet.map(c => "{start}{c}"))
    all.extend(longest)
  }

  all
}

pub fn SmallPolicy.permits(self, text: Str) -> Bool { @rules.all(rule => rule.allows(text)) }

pub fn SmallPolicy.passwords(self) -> List<Text> { @strings().filter(text => @permits(text)) }
