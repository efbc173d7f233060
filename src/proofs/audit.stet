// Why a looser policy that has the same count has the same passwords.
part of audit

spec fn is_relaxed(policy: Policy, relaxed: Policy) -> Bool {
  relaxed.alphabet == policy.alphabet
    and relaxed.max_length == policy.max_length
    and every rule in relaxed.rules {
      any same in policy.rules { identical(same, rule) }
    }
}

proof fn never_loses(policy: Policy, relaxed: Policy, prefix: [Char], left: Int) {
  require is_relaxed(policy, relaxed), left >= 0
  decreases left
  claim policy.completions(prefix, left) <= relaxed.completions(prefix, left)

  if left > 0 {
    prove every at in 0..policy.alphabet.size {
      policy.completions(prefix + [policy.alphabet[at]], left - 1)
        <= relaxed.completions(prefix + [relaxed.alphabet[at]], left - 1)
    } by {
      never_loses(policy, relaxed, prefix + [policy.alphabet[at]], left - 1)
    }
  }
}

// A password that only the relaxed policy permits shows in the count for each of its prefixes.
proof fn gains_at_prefix(policy: Policy, relaxed: Policy, password: [Char], size: Int) {
  require is_relaxed(policy, relaxed), relaxed.permits(password), not policy.permits(password)
  require 0 <= size <= password.size
  decreases password.size - size
  claim policy.completions(password[..size], password.size - size)
    < relaxed.completions(password[..size], password.size - size)

  if size < password.size {
    prefix = password[..size]
    left = password.size - size - 1
    letter = policy.alphabet.find(password[size]) else 0
    gains_at_prefix(policy, relaxed, password, size + 1)
    gains_in_letters(policy, relaxed, prefix, left, letter, policy.alphabet.size)
  }
}

proof fn gains_in_letters(
  policy: Policy,
  relaxed: Policy,
  prefix: [Char],
  left: Int,
  letter: Int,
  end: Int,
) {
  require is_relaxed(policy, relaxed),
    left >= 0,
    0 <= letter < policy.alphabet.size,
    0 <= end <= policy.alphabet.size
  require policy.completions(prefix + [policy.alphabet[letter]], left)
    < relaxed.completions(prefix + [policy.alphabet[letter]], left)
  decreases end
  claim range_list(0, end).sum(at => policy.completions(prefix + [policy.alphabet[at]], left))
      + Int(letter < end)
    <= range_list(0, end).sum(at => relaxed.completions(prefix + [relaxed.alphabet[at]], left))

  if end > 0 {
    gains_in_letters(policy, relaxed, prefix, left, letter, end - 1)
    never_loses(policy, relaxed, prefix + [policy.alphabet[end - 1]], left)
  }
}

proof fn gains_in_all(policy: Policy, relaxed: Policy, length: Int, end: Int) {
  require is_relaxed(policy, relaxed), length >= 0, end >= 0
  require policy.completions([], length) < relaxed.completions([], length)
  decreases end
  claim policy.count_shorter_than(end) + Int(length < end) <= relaxed.count_shorter_than(end)

  if end > 0 {
    gains_in_all(policy, relaxed, length, end - 1)
    never_loses(policy, relaxed, [], end - 1)
  }
}
