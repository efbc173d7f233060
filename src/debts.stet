// Tracks what a prefix still owes to each rule on its mix of characters.
import ./policy { Mix, Prefix, Requirement, has_one_of }

part proofs/debts

pub type Debt =
  | paid                       // the rule doesn't apply, or nothing that follows can break it
  | characters(Size)           // this many more of the class have to follow
  | classes(Size, List<Bool>)  // how many have to appear in all, and which of them have
  | room(Size)                 // at most this many more of the class may follow
  | first                      // the next character has to be of the class
  | last(Bool)                 // whether the latest character is of the class

// One debt for each rule, or none if one of them can never be paid.
pub type Owed = List<Debt>?

// For each of a rule's classes, whether a character is in it.
pub type Payment = List<Bool>

fn characters_owed(count: Size) -> Debt {
  if count == 0 { :paid } else { :characters(count) }
}

// Once enough classes have appeared, it no longer matters which.
fn classes_owed(count: Size, take seen: List<Bool>) -> Debt {
  if seen.count(has_appeared => has_appeared) >= count { :paid } else { :classes(count, seen) }
}

// A minimum above the greatest length is given up at once, so that its size costs nothing.
fn first_debt(mix: Mix, longest: Int) -> Debt? {
  claim is_owed_to(mix, result, longest, [])

  match mix {
    :at_least(quota) => if quota.count > longest { none } else { characters_owed(quota.count) }
    :at_least_classes(choice) => classes_owed(choice.count, List.filled(choice.classes.size, false))
    :at_most(quota) => :room(quota.count)
    :starts_with(_) => :first
    :ends_with(_) => :last(false)
  }
}

// What a password of this length owes. Nothing later depends on the length, so lengths at which the
// same rules apply have the same debts, and share their counts.
pub fn at_start(requirements: [Requirement], max_length: Size, length: Size) -> Owed {
  proved require length <= max_length
  claim tracks(result, requirements, length, [])

  var debts = List<Debt>()
  for requirement in requirements {
    longest = requirement.longest(max_length)
    debts.push(if length > longest { :paid } else { try first_debt(requirement.mix, longest) })
  }

  debts
}

fn payment(mix: Mix, c: Char) -> Payment {
  claim is_payment(result, mix, c)

  match mix {
    :at_least(quota) | :at_most(quota) => [quota.class.has(c)]
    :at_least_classes(choice) => choice.classes.map(class => class.has(c))
    :starts_with(class) | :ends_with(class) => [class.has(c)]
  }
}

// Says what a character counts toward. Where classes overlap, that may be several of them.
pub fn payments(requirements: [Requirement], c: Char) -> List<Payment> {
  claim are_payments(result, requirements, c)

  requirements.map(requirement => payment(requirement.mix, c))
}

// Returns none if the character breaks the rule for good.
fn Debt.after(self, pays: [Bool]) -> Debt? {
  claim @leads_to(pays, result)

  match self {
    :paid => :paid
    :characters(count) => if pays[0] { characters_owed(count - 1) } else { self }
    :classes(count, seen) =>
      classes_owed(count, List.filled_by(seen.size, at => seen[at] or pays[at]))
    :room(count) => if not pays[0] { self } else if count > 0 { :room(count - 1) } else { none }
    :first => if pays[0] { :paid } else { none }
    :last(_) => :last(pays[0])
  }
}

pub fn after(owed: Owed, pays: [Payment]) -> Owed {
  claim every requirements: List<Requirement>, length: Size {
    leads_to(owed, pays, result, requirements, length)
  }

  var debts = List<Debt>()
  for at, debt in try owed { debts.push(try debt.after(pays[at])) }
  debts
}

// Returns true if a password may end with this debt.
fn Debt.is_settled(self) -> Bool {
  match self {
    :paid | :room(_) => true
    :characters(_) | :classes(_, _) | :first => false
    :last(is_of_class) => is_of_class
  }
}

pub fn is_settled(owed: Owed) -> Bool { owed is some(debts) and debts.all(Debt.is_settled) }
