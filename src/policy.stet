// What a policy is, and the plain test of one password against it.
import unicode

part proofs/policy

// The most times in a row that a character may appear.
pub type RunLimit = Int where it >= 1
pub type Fragment = List<Char> where it.size > 0

pub data Quota { count: Size, class: Set<Char> }

// At least `count` of the classes have a character in the password.
pub data Choice { count: Size, classes: List<Set<Char>> }

// What a password has to be made of.
pub type Mix =
  | at_least(Quota)
  | at_least_classes(Choice)
  | at_most(Quota)
  | starts_with(Set<Char>)  // the characters of all the classes that were named
  | ends_with(Set<Char>)

// With `shorter_than`, the mix is only asked of passwords that have fewer characters than that.
pub data Requirement { mix: Mix, shorter_than: Size? = none }

// With no class, the limit is on every character.
pub data RepeatLimit { most: RunLimit, class: Set<Char>? = none }

pub type Demand =
  | min_length(Size)
  | mix(Requirement)
  | max_repeat(RepeatLimit)
  | ban(Fragment)
  | ban_any_case(Fragment)

pub type OneLine = Text where not it.has('\n')

// `line` and `text` say where and how the administrator wrote the rule.
pub data Rule { demand: Demand, line: Int = 0, text: OneLine = "" }

// Characters in ascending order, with none twice.
pub type Alphabet = List<Char> where every i in 1..it.size { it[i - 1] < it[i] }

pub data Policy { alphabet: Alphabet, max_length: Size, rules: List<Rule> }

// Why a password isn't valid. `broken` holds the position of a rule in the policy.
pub type Objection = too_long | outside_alphabet | broken(Size)

// These spec functions say what the rules mean. Every claim about valid passwords rests on them.

pub spec fn Policy.permits(self, password: [Char]) -> Bool {
  password.size <= @max_length
    and every c in password { @alphabet.has(c) }
    and every rule in @rules { rule.demand.holds(password) }
}

// Tries every way to add `left` more characters to the prefix, and counts the valid passwords.
pub spec fn Policy.completions(self, prefix: [Char], left: Int) -> Int {
  decreases left
  claim result >= 0

  if left <= 0 {
    return if @permits(prefix) { 1 } else { 0 }
  }

  range_list(0, @alphabet.size).sum(at => @completions(prefix + [@alphabet[at]], left - 1))
}

pub spec fn Policy.count_shorter_than(self, length: Int) -> Int {
  range_list(0, length).sum(size => @completions([], size))
}

pub spec fn Policy.count(self) -> Int { @count_shorter_than(@max_length + 1) }

// How many valid passwords have this length, or any length if it's none.
pub spec fn Policy.count_at(self, length: Size?) -> Int {
  if length is some(size) { @completions([], size) } else { @count() }
}

pub spec fn Demand.holds(self, password: [Char]) -> Bool {
  match self {
    :min_length(length) => password.size >= length
    :mix(requirement) => requirement.holds(password)
    :max_repeat(limit) => not has_long_run(password, limit)
    :ban(fragment) => not appears_in(fragment, password)
    :ban_any_case(fragment) => not appears_in(caseless(fragment), caseless(password))
  }
}

pub spec fn Requirement.holds(self, password: [Char]) -> Bool {
  @exempts(password.size) or @mix.holds(password)
}

pub spec fn Requirement.exempts(self, length: Int) -> Bool {
  @shorter_than is some(bound) and length >= bound
}

pub spec fn Mix.holds(self, password: [Char]) -> Bool {
  match self {
    :at_least(quota) => password.count(c => quota.class.has(c)) >= quota.count
    :at_least_classes(choice) =>
      choice.classes.count(class => has_one_of(class, password)) >= choice.count
    :at_most(quota) => password.count(c => quota.class.has(c)) <= quota.count
    :starts_with(class) => password.size > 0 and class.has(password[0])
    :ends_with(class) => password.size > 0 and class.has(password[password.size - 1])
  }
}

pub spec fn has_one_of(class: Set<Char>, text: [Char]) -> Bool {
  any c in text { class.has(c) }
}

pub spec fn has_long_run(text: [Char], limit: RepeatLimit) -> Bool {
  any last in limit.most..text.size {
    limit.covers(text[last]) and every i in last - limit.most..last { text[i] == text[last] }
  }
}

pub spec fn appears_in(fragment: [Char], text: [Char]) -> Bool {
  any end in fragment.size..=text.size { text[end - fragment.size..end] == fragment }
}

pub spec fn caseless(text: [Char]) -> [Char] { text.map(c => unicode.fold_char(c)) }

// Says that this is an at-most or a max-repeat, and that the shortest string to exceed it is one
// that it applies to, and is no longer than this.
pub spec fn Demand.is_within_reach(self, length: Int) -> Bool {
  match self {
    :mix(requirement) => requirement.mix is :at_most(quota)
      and quota.count < length
      and not requirement.exempts(quota.count + 1)
    :max_repeat(limit) => limit.most < length
    :min_length(_) | :ban(_) | :ban_any_case(_) => false
  }
}

// Says that some limit is out of reach at the shorter length, and within reach at the longer.
pub spec fn Policy.has_limit_between(self, shorter: Int, longer: Int) -> Bool {
  any rule in @rules {
    not rule.demand.is_within_reach(shorter) and rule.demand.is_within_reach(longer)
  }
}

pub fn Requirement.applies_at(self, length: Size) -> Bool {
  claim result == not @exempts(length)

  if @shorter_than is some(bound) { length < bound } else { true }
}

// The greatest length at which it applies, or -1 if there's none.
pub fn Requirement.longest(self, max_length: Size) -> Int {
  if @shorter_than is some(bound) { min(bound - 1, max_length) } else { max_length }
}

// A *limit* is an at-most or a max-repeat. This returns its number, or none for any other demand.
pub fn Demand.limit(self) -> Int? {
  match self {
    :mix(requirement) => if requirement.mix is :at_most(quota) { quota.count } else { none }
    :max_repeat(limit) => limit.most
    :min_length(_) | :ban(_) | :ban_any_case(_) => none
  }
}

// A limit is *out of reach* if no password that it applies to is long enough to exceed it, and
// otherwise it's *within reach*. A machine leaves out those that are out of reach, and a lookup
// lowers max-length to keep them so. Both ask this function, since they have to agree.
pub fn Demand.is_out_of_reach(self, max_length: Size) -> Bool {
  claim result == (@limit() is not none and not @is_within_reach(max_length))

  most = @limit() else return false
  longest = if self is :mix(requirement) { requirement.longest(max_length) } else { max_length }
  most >= longest
}

pub fn RepeatLimit.covers(self, c: Char) -> Bool {
  claim result == (@class is none or (@class is some(class) and class.has(c)))

  if @class is some(class) { class.has(c) } else { true }
}

pub fn folded(text: [Char]) -> List<Char> {
  claim result == caseless(text)

  text.map(c => unicode.fold_char(c))
}

fn contains(text: [Char], fragment: [Char]) -> Bool {
  claim result == appears_in(fragment, text)

  for end in 0..=text.size {
    if text[..end].ends_with(fragment) { return true }
  }

  false
}

fn RepeatLimit.is_exceeded_by(self, password: [Char]) -> Bool {
  claim result == has_long_run(password, self)

  var run = 0
  for at, c in password {
    invariant run == last_run(password[..at]) and not has_long_run(password[..at], self)

    run = if at > 0 and password[at - 1] == c { run + 1 } else { 1 }
    if run > @most and @covers(c) { return true }
  }

  false
}

fn Mix.is_met_by(self, password: [Char]) -> Bool {
  claim result == @holds(password)

  match self {
    :at_least(quota) => password.count(c => quota.class.has(c)) >= quota.count
    :at_least_classes(choice) =>
      choice.classes.count(class => password.any(c => class.has(c))) >= choice.count
    :at_most(quota) => password.count(c => quota.class.has(c)) <= quota.count
    :starts_with(class) => password.first() is some(c) and class.has(c)
    :ends_with(class) => password.last() is some(c) and class.has(c)
  }
}

fn Demand.is_met_by(self, password: [Char]) -> Bool {
  claim result == @holds(password)

  match self {
    :min_length(length) => password.size >= length
    :mix(requirement) =>
      not requirement.applies_at(password.size) or requirement.mix.is_met_by(password)
    :max_repeat(limit) => not limit.is_exceeded_by(password)
    :ban(fragment) => not contains(password, fragment)
    :ban_any_case(fragment) => not contains(folded(password), folded(fragment))
  }
}

// Returns the character's position in the alphabet.
pub fn Policy.letter_of(self, c: Char) -> Size? {
  claim result == @alphabet.find(c)

  at = @alphabet.partition_point(other => other < c)
  if @alphabet.get(at) == c { at } else { none }
}

// Returns the first thing that's wrong with the password, or none if it's valid.
pub fn Policy.objection_to(self, password: [Char]) -> Objection? {
  claim (result is none) == @permits(password)
  claim if result is some(:broken(at)) {
    at < @rules.size
      and not @rules[at].demand.holds(password)
      and every earlier in @rules[..at] { earlier.demand.holds(password) }
  }

  if password.size > @max_length { return :too_long }
  if not password.all(c => @letter_of(c) is not none) { return :outside_alphabet }
  :broken(try @rules.find_where(rule => not rule.demand.is_met_by(password)))
}

pub spec fn Policy.allows_length(self, length: Int) -> Bool {
  every rule in @rules {
    if rule.demand is :min_length(least) { length >= least } else { true }
  }
}

// The least length that meets every min-length rule.
pub fn Policy.min_length(self) -> Size {
  claim every length: Size { @allows_length(length) == (length >= result) }

  var least: Size = 0
  for rule in @rules {
    if rule.demand is :min_length(length) { least = max(least, length) }
  }

  least
}

// Returns a policy that permits just those of this one's passwords that have this length.
pub fn Policy.with_length(self, length: Size) -> Policy {
  claim result.alphabet == @alphabet
  claim every password: Prefix {
    result.permits(password.chars) == (@permits(password.chars) and password.chars.size == length)
  }

  var rules = copy @rules
  rules.push(Rule { demand: :min_length(length) })

  // If the length is too great, nothing is permitted, and there's no need to count the others.
  Policy { ..self, max_length: if length <= @max_length { length } else { 0 }, rules }
}

pub fn Policy.without_rule(self, at: Size) -> Policy {
  require at < @rules.size
  claim identical(result, Policy { ..self, rules: @rules.without(at) })

  var rules = copy @rules
  rules.remove(at)
  Policy { ..self, rules }
}

// The harm would be for a rule on short passwords to bar a long one, or to let a short one off.
pub proof fn a_bound_only_decides_where_a_rule_applies(
  policy: Policy,
  at: Size,
  bound: Size,
  mix: Mix,
  password: List<Char>,
) {
  require at < policy.rules.size
  require identical(policy.rules[at].demand, :mix(Requirement { mix, shorter_than: bound }))

  spec others = Policy { ..policy, rules: policy.rules.without(at) }
  claim if password.size >= bound { policy.permits(password) == others.permits(password) }
  claim if password.size < bound {
    policy.permits(password)
      == (others.permits(password) and Demand.mix(Requirement { mix }).holds(password))
  }
}
