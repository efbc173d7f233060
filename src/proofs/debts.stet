// Why the debts are all that the rules on a password's mix need of a prefix.
part of debts

// Says that the debt is right for this prefix of a password that will have this length. It's none
// only if there's no way to meet the rule.
spec fn is_owed_to(mix: Mix, debt: Debt?, length: Int, prefix: [Char]) -> Bool {
  match mix {
    :at_least(quota) => match debt {
      none => quota.count > length
      some(:paid) => mix.holds(prefix)
      some(:characters(count)) =>
        count > 0 and count == quota.count - prefix.count(c => quota.class.has(c))
      else => false
    }
    :at_least_classes(choice) => match debt {
      some(:paid) => mix.holds(prefix)
      some(:classes(count, seen)) => count == choice.count
        and not mix.holds(prefix)
        and seen == choice.classes.map(class => has_one_of(class, prefix))
      else => false
    }
    :at_most(quota) => match debt {
      none => not mix.holds(prefix)
      some(:room(count)) => count == quota.count - prefix.count(c => quota.class.has(c))
      else => false
    }
    :starts_with(_) => match debt {
      none => prefix.size > 0 and not mix.holds(prefix)
      some(:paid) => mix.holds(prefix)
      some(:first) => prefix.size == 0
      else => false
    }
    :ends_with(_) => debt is some(:last(is_of_class)) and is_of_class == mix.holds(prefix)
  }
}

spec fn is_owed_under(requirement: Requirement, debt: Debt?, length: Int, prefix: [Char]) -> Bool {
  if requirement.exempts(length) {
    debt is some(:paid)
  } else {
    is_owed_to(requirement.mix, debt, length, prefix)
  }
}

// Says that `owed` is right for this prefix of a password that will have this length.
pub spec fn tracks(owed: Owed, requirements: [Requirement], length: Int, prefix: [Char]) -> Bool {
  some(debts) = owed
    else return any requirement in requirements { is_owed_under(requirement, none, length, prefix) }
  debts.size == requirements.size and every at, requirement in requirements {
    is_owed_under(requirement, debts[at], length, prefix)
  }
}

spec fn is_payment(pays: [Bool], mix: Mix, c: Char) -> Bool {
  match mix {
    :at_least(quota) | :at_most(quota) => pays == [quota.class.has(c)]
    :at_least_classes(choice) => pays == choice.classes.map(class => class.has(c))
    :starts_with(class) | :ends_with(class) => pays == [class.has(c)]
  }
}

pub spec fn are_payments(pays: [Payment], requirements: [Requirement], c: Char) -> Bool {
  pays.size == requirements.size
    and every at, requirement in requirements { is_payment(pays[at], requirement.mix, c) }
}

// Says that `next` is right for any prefix that this debt was, after a character that pays these.
spec fn Debt.leads_to(self, pays: [Bool], next: Debt?) -> Bool {
  every mix: Mix, length: Size, prefix: Prefix, c: Char {
    if is_owed_to(mix, self, length, prefix.chars) and is_payment(pays, mix, c) {
      is_owed_to(mix, next, length, prefix.chars + [c])
    }
  }
}

// Says that `next` is right for any prefix that `owed` was, after a character that pays these.
pub spec fn leads_to(
  owed: Owed,
  pays: [Payment],
  next: Owed,
  requirements: [Requirement],
  length: Int,
) -> Bool {
  every prefix: Prefix, c: Char {
    if tracks(owed, requirements, length, prefix.chars) and are_payments(pays, requirements, c) {
      tracks(next, requirements, length, prefix.chars + [c])
    }
  }
}

pub proof fn settled_when_all_are_met(owed: Owed, requirements: [Requirement], prefix: [Char]) {
  require tracks(owed, requirements, prefix.size, prefix)
  claim is_settled(owed) == every requirement in requirements { requirement.holds(prefix) }
}

pub proof fn follow(
  owed: Owed,
  pays: [Payment],
  next: Owed,
  requirements: [Requirement],
  length: Int,
  prefix: Prefix,
  c: Char,
) {
  require leads_to(owed, pays, next, requirements, length)
  require tracks(owed, requirements, length, prefix.chars), are_payments(pays, requirements, c)
  claim tracks(next, requirements, length, prefix.chars + [c])
}
