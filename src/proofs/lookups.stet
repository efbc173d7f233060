// Why lowering max-length changes no remaining password's number, and why no count is lost.
part of lookups

proof fn keeps_shorter_counts(whole: Policy, short: Policy, length: Int) {
  require short.is_shortened_from(whole), 0 <= length <= short.max_length + 1
  decreases length
  claim short.count_shorter_than(length) == whole.count_shorter_than(length)

  if length > 0 {
    keeps_shorter_counts(whole, short, length - 1)
    agreement_keeps_the_count(whole, short, [], length - 1)
  }
}

proof fn keeps_block_start(whole: Policy, short: Policy, prefix: [Char], left: Int, letter: Int) {
  require short.is_shortened_from(whole), left >= 0, prefix.size + left < short.max_length
  decreases letter
  claim block_start(short, prefix, left, letter) == block_start(whole, prefix, left, letter)

  if 0 < letter <= whole.alphabet.size {
    keeps_block_start(whole, short, prefix, left, letter - 1)
    agreement_keeps_the_count(whole, short, prefix + [whole.alphabet[letter - 1]], left)
  }
}

proof fn keeps_first_number(whole: Policy, short: Policy, prefix: [Char], length: Int) {
  require short.is_shortened_from(whole), prefix.size <= length <= short.max_length
  decreases prefix.size
  claim first_number(short, prefix, length) == first_number(whole, prefix, length)

  if prefix.last() is some(last) {
    before = prefix[..prefix.size - 1]
    keeps_first_number(whole, short, before, length)
    keeps_block_start(whole, short, before, length - prefix.size, whole.alphabet.find(last) else 0)
  }
}

proof fn keeps_rank(whole: Policy, short: Policy, password: [Char]) {
  require short.is_shortened_from(whole), password.size <= short.max_length
  claim short.permits(password) == whole.permits(password)
  claim rank(short, password) == rank(whole, password)

  keeps_shorter_counts(whole, short, password.size)
  keeps_first_number(whole, short, password, password.size)
}

// The shortened policy's numbers are the first of the whole one's.
proof fn keeps_the_first_numbers(whole: Policy, short: Policy) {
  require short.is_shortened_from(whole)
  claim short.count() == whole.count_shorter_than(short.max_length + 1) <= whole.count()

  keeps_shorter_counts(whole, short, short.max_length + 1)
}

// The greatest length, up to `longest`, whose numbers start no later than this one.
spec fn last_length_begun(policy: Policy, number: Int, longest: Size) -> Int {
  decreases longest
  claim 0 <= result <= longest and (result == 0 or policy.count_shorter_than(result) <= number)
  claim every length in result + 1..=longest { number < policy.count_shorter_than(length) }

  if longest == 0 or policy.count_shorter_than(longest) <= number { return longest }
  last_length_begun(policy, number, longest - 1)
}

proof fn length_at_its_rank(policy: Policy, password: [Char]) {
  require policy.permits(password)
  claim length_at(policy, rank(policy, password)) == password.size

  rank_is_in_its_length(policy, password)
}

// If a shortened policy's passwords below some length don't use up a number, the password that has
// that number is at least that long.
proof fn keeps_length_at(whole: Policy, short: Policy, number: Int) {
  require short.is_shortened_from(whole)
  claim every length in 0..=short.max_length {
    if short.count_shorter_than(length) <= number { length <= length_at(whole, number) }
  } by {
    keeps_shorter_counts(whole, short, length)
  }
}

// Says that a max-length can't be raised without bringing another limit within reach.
spec fn ends_at_a_limit(policy: Policy, max_length: Int) -> Bool {
  max_length == policy.max_length or policy.has_limit_between(max_length, max_length + 1)
}

// Says that `so_far` has got at least as far as this numbering.
pub spec fn Lookups.has_caught_up_with(self, other: Numbering) -> Bool {
  @so_far is some(so_far) and so_far.has_caught_up_with(other)
}

// Says the same of each numbering that has made a layer, so no length's count has been lost.
pub spec fn Lookups.is_up_to_date(self) -> Bool {
  every Numbering.count_one_further(earlier) returned _ { @has_caught_up_with(earlier) }
}

// Says the same of the numbering that it had before.
pub spec fn Lookups.goes_on_from(self, before: Lookups) -> Bool {
  if before.so_far is some(earlier) { @has_caught_up_with(earlier) } else { true }
}

// Says that `next` needs its next layer for a password of this length, and that it either goes on
// from `so_far` or has another limit within reach.
pub spec fn Lookups.may_go_on_with(self, next: Numbering, length: Int) -> Bool {
  next.counted_to() < length
    and next.is_up_to_date()
    and if @so_far is some(so_far) {
      next.has_caught_up_with(so_far) or next.has_another_limit_than(so_far, length)
    } else {
      true
    }
}
