// Why the numbers below the total and the valid passwords pair off exactly.
part of numbering

// How many ways there are to finish the prefix with an earlier letter than this, and `left` more.
pub spec fn block_start(policy: Policy, prefix: [Char], left: Int, letter: Int) -> Int {
  claim result >= 0

  if letter <= 0 or letter > policy.alphabet.size { return 0 }
  block_start(policy, prefix, left, letter - 1)
    + policy.completions(prefix + [policy.alphabet[letter - 1]], left)
}

// How many passwords of this length come before those that start with the prefix.
pub spec fn first_number(policy: Policy, prefix: [Char], length: Int) -> Int {
  claim result >= 0

  last = prefix.last() else return 0
  before = prefix[..prefix.size - 1]
  first_number(policy, before, length)
    + block_start(policy, before, length - prefix.size, policy.alphabet.find(last) else 0)
}

// How many valid passwords come before this one.
pub spec fn rank(policy: Policy, password: [Char]) -> Int {
  policy.count_shorter_than(password.size) + first_number(policy, password, password.size)
}

// Says that the other has got no further than this one, and has no higher a max-length.
pub spec fn Numbering.has_caught_up_with(self, other: Numbering) -> Bool {
  other.counted_to() <= @counted_to() and other.policy.max_length <= @policy.max_length
}

// Says the same of each numbering that has made a layer, as that call left it.
pub spec fn Numbering.is_up_to_date(self) -> Bool {
  every Numbering.count_one_further(earlier) returned _ { @has_caught_up_with(earlier) }
}

// Says that this is the same count as `before`, and that it hasn't lost a layer since.
pub spec fn Numbering.goes_on_from(self, before: Numbering) -> Bool {
  identical(@policy, before.policy) and @has_caught_up_with(before) and @is_up_to_date()
}

// Says that the prefix leads to the place, and that `left + 1` more letters give it a length that's
// allowed, and has been counted. The layer for `left` letters has to be at hand.
spec fn Numbering.can_go_on(self, place: Place, prefix: [Char], left: Int) -> Bool {
  length = prefix.size + left + 1
  @machine.is_at(place, prefix, length)
    and length <= @counted_to()
    and @policy.allows_length(length)
    and @layers.holds(left)
}

proof fn Numbering.blocks_of_letters(
  self,
  place: Place,
  prefix: [Char],
  left: Size,
  layer: Layer,
  start: Size,
  end: Size,
) {
  require counting.is_right(@machine, layer, left), @can_go_on(place, prefix, left)
  require start <= end <= @policy.alphabet.size
  decreases end - start
  claim @machine.has_place(place)
  claim counting.letters_part(@machine, layer, place, start, end)
    == block_start(@policy, prefix, left, end) - block_start(@policy, prefix, left, start)

  if start < end {
    @blocks_of_letters(place, prefix, left, layer, start, end - 1)
    counting.read_letter(@machine, layer, left, place, prefix, end - 1)
  }
}

proof fn blocks_fill_the_count(policy: Policy, prefix: [Char], left: Int) {
  require left >= 0
  claim block_start(policy, prefix, left, policy.alphabet.size)
    == policy.completions(prefix, left + 1)
}

proof fn blocks_are_in_order(policy: Policy, prefix: [Char], left: Int, low: Int, high: Int) {
  require 0 <= low < high <= policy.alphabet.size
  decreases high
  claim block_start(policy, prefix, left, low)
      + policy.completions(prefix + [policy.alphabet[low]], left)
    <= block_start(policy, prefix, left, high)

  if low + 1 < high { blocks_are_in_order(policy, prefix, left, low, high - 1) }
}

proof fn first_number_after_one_more(policy: Policy, prefix: [Char], length: Int, letter: Int) {
  require 0 <= letter < policy.alphabet.size
  claim first_number(policy, prefix + [policy.alphabet[letter]], length)
    == first_number(policy, prefix, length)
      + block_start(policy, prefix, length - prefix.size - 1, letter)

  letters_are_in_order(
    policy.alphabet,
    policy.alphabet.find(policy.alphabet[letter]) else 0,
    letter,
  )
}

proof fn shorter_counts_grow(policy: Policy, low: Int, high: Int) {
  require 0 <= low <= high
  decreases high
  claim policy.count_shorter_than(low) <= policy.count_shorter_than(high)

  if low < high { shorter_counts_grow(policy, low, high - 1) }
}

proof fn Numbering.length_has_a_block(self, length: Int) {
  require 0 <= length <= @counted_to()
  claim @policy.allows_length(length) or @policy.completions([], length) == 0
  claim @policy.count_shorter_than(length + 1)
    == @policy.count_shorter_than(length) + @policy.completions([], length)
  claim @policy.count_shorter_than(length + 1) <= @policy.count()
}

// A valid password's number is in the block of each of its prefixes.
proof fn is_in_block(policy: Policy, password: [Char], size: Int) {
  require policy.permits(password), 0 <= size <= password.size
  decreases password.size - size

  spec start = first_number(policy, password[..size], password.size)
  claim start
    <= first_number(policy, password, password.size)
    < start + policy.completions(password[..size], password.size - size)

  if size < password.size {
    prefix = password[..size]
    left = password.size - size - 1
    letter = policy.alphabet.find(password[size]) else 0
    is_in_block(policy, password, size + 1)
    blocks_are_in_order(policy, prefix, left, letter, policy.alphabet.size)
    blocks_fill_the_count(policy, prefix, left)
  }
}

pub proof fn rank_is_in_its_length(policy: Policy, password: [Char]) {
  require policy.permits(password)
  claim policy.count_shorter_than(password.size)
    <= rank(policy, password)
    < policy.count_shorter_than(password.size + 1)

  is_in_block(policy, password, 0)
}

// Where two passwords of one length first differ, they go into blocks that don't overlap.
proof fn prefixes_match(policy: Policy, a: [Char], b: [Char], size: Int) {
  require policy.permits(a), policy.permits(b), a.size == b.size, 0 <= size <= a.size
  require first_number(policy, a, a.size) == first_number(policy, b, b.size)
  decreases size
  claim a[..size] == b[..size]

  if size > 0 {
    prefixes_match(policy, a, b, size - 1)
    prefix = a[..size - 1]
    in_a = policy.alphabet.find(a[size - 1]) else 0
    in_b = policy.alphabet.find(b[size - 1]) else 0
    is_in_block(policy, a, size)
    is_in_block(policy, b, size)
    if in_a != in_b {
      blocks_are_in_order(policy, prefix, a.size - size, min(in_a, in_b), max(in_a, in_b))
    }
  }
}

proof fn same_rank_same_password(policy: Policy, a: [Char], b: [Char]) {
  require policy.permits(a), policy.permits(b), rank(policy, a) == rank(policy, b)
  claim a == b

  rank_is_in_its_length(policy, a)
  rank_is_in_its_length(policy, b)
  if a.size != b.size {
    shorter_counts_grow(policy, min(a.size, b.size) + 1, max(a.size, b.size))
  }

  prefixes_match(policy, a, b, a.size)
}
