// Why lowering max-length changes no remaining password's number.
part of lookups

proof fn keeps_shorter_counts(whole: Policy, short: Policy, length: Int) {
  require short.is_shortened_from(whole), 0 <= length <= short.max_length + 1
  decreases length
  claim short.count_shorter_than(length) == whole.count_shorter_than(length)

  if length > 0 {
    keeps_shorter_counts(whole, short, length - 1)
    agreement_keeps_the_count(whole, short, [], length - 1)
  }
}

proof fn keeps_block_start(whole: Policy, short: Policy, prefix: [Char], left: Int, letter: Int) {
  require short.is_shortened_from(whole), left >= 0, prefix.size + left < short.max_length
  decreases letter
  claim block_start(short, prefix, left, letter) == block_start(whole, prefix, left, letter)

  if 0 < letter <= whole.alphabet.size {
    keeps_block_start(whole, short, prefix, left, letter - 1)
    agreement_keeps_the_count(whole, short, prefix + [whole.alphabet[letter - 1]], left)
  }
}

proof fn keeps_first_number(whole: Policy, short: Policy, prefix: [Char], length: Int) {
  require short.is_shortened_from(whole), prefix.size <= length <= short.max_length
  decreases prefix.size
  claim first_number(short, prefix, length) == first_number(whole, prefix, length)

  if prefix.last() is some(last) {
    before = prefix[..prefix.size - 1]
    keeps_first_number(whole, short, before, length)
    keeps_block_start(whole, short, before, length - prefix.size, whole.alphabet.find(last) else 0)
  }
}

proof fn keeps_rank(whole: Policy, short: Policy, password: [Char]) {
  require short.is_shortened_from(whole), password.size <= short.max_length
  claim short.permits(password) == whole.permits(password)
  claim rank(short, password) == rank(whole, password)

  keeps_shorter_counts(whole, short, password.size)
  keeps_first_number(whole, short, password, password.size)
}

// The shortened policy's numbers are the first of the whole one's.
proof fn keeps_the_first_numbers(whole: Policy, short: Policy) {
  require short.is_shortened_from(whole)
  claim short.count() == whole.count_shorter_than(short.max_length + 1) <= whole.count()

  keeps_shorter_counts(whole, short, short.max_length + 1)
}

// A password isn't shorter than those whose numbers it comes after.
proof fn is_at_least(policy: Policy, password: [Char], length: Int) {
  require policy.permits(password), 0 <= length
  require policy.count_shorter_than(length) <= rank(policy, password)
  claim length <= password.size

  rank_is_in_its_length(policy, password)
}
