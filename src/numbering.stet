// Numbers a policy's passwords from 0: shortest first, and then in the order of code points.
//
// A `Numbering` pays for every limit that the policy's longest passwords can exceed. That suits
// `generate`, which needs the total. To look up a password or a number, use `Lookups`.
import big { Nat }
import ./counting { Layer }
import ./layers { Allowance, Layers, are_within, default_allowance }
import ./machine { Machine, Place }
import ./policy { Policy, Prefix, letters_are_in_order }
import ./stretches { Level, Stretch }

part proofs/numbering

// The layers take nearly all of the time and memory, so each is only made once it's needed.
pub type Numbering {
  pub readonly policy: Policy,
  machine: Machine,
  levels: List<Level>,
  layers: Layers,     // for each number of letters that's left
  counts: List<Nat>,  // of the passwords of each length
}
  claim identical(@machine.policy, @policy)
  claim stretches.are_right(@machine, @levels)
  claim @layers.counted_to() <= @policy.max_length and @counts.size == @layers.counted_to() + 1
  claim @layers.are_right(@machine)
  claim are_within(@layers.held(), default_allowance, @layers.counted_to())
  claim every length, count in @counts { count.value() == @policy.completions([], length) }
  claim every length, count in @counts { @policy.allows_length(length) or count.value() == 0 }

// The greatest length that has been counted so far.
pub spec fn Numbering.counted_to(self) -> Int { @layers.counted_to() }

// `generate`, `password` and `number` all claim this before each layer that they make. It says that
// a password of this length needs that layer, and that no layer for as many letters has been made
// before, unless another limit has come within reach since.
pub spec fn Numbering.needs_next_layer(self, length: Int) -> Bool {
  @counted_to() < length
    and every Numbering.count_one_further(earlier) returned _ {
      earlier.counted_to() <= @counted_to() or @has_another_limit_than(earlier, length)
    }
}

// Says that a limit that was out of the earlier numbering's reach is within this one's, and that a
// password of this length is long enough to exceed it.
pub spec fn Numbering.has_another_limit_than(self, earlier: Numbering, length: Int) -> Bool {
  @policy.has_limit_between(earlier.policy.max_length, min(length, @policy.max_length))
}

pub fn Numbering.new(policy: Policy, allowance: Allowance = default_allowance) -> Numbering {
  claim identical(result.policy, policy) and result.counted_to() == 0

  machine = Machine(policy)
  layers = Layers(machine, allowance)
  count = counting.read_count(machine, policy, layers.get(0), 0)
  Numbering { policy, levels: stretches.find_all(machine), machine, layers, counts: [count] }
}

fn Numbering.count_one_further(edit self) {
  proved require @counted_to() < @policy.max_length
  claim identical(@policy, old @policy) and @counted_to() == old @counted_to() + 1

  length = @counts.size
  @layers.add_next(@machine)
  count = counting.read_count(@machine, @policy, @layers.get(length), length)
  @counts.push(count)
}

fn Numbering.count_up_to(edit self, length: Size) {
  proved require length <= @policy.max_length
  claim identical(@policy, old @policy) and @counted_to() == max(old @counted_to(), length)
  claim Numbering.count_one_further.calls.size == @counted_to() - old @counted_to()
  claim @is_up_to_date()
  claim before Numbering.count_one_further(next) {
    next.goes_on_from(old self) and next.counted_to() < length
  }

  while @counts.size <= length { @count_one_further() }
}

// How many passwords the policy permits.
pub fn Numbering.total(edit self) -> Nat {
  claim result.value() == @policy.count()
  claim identical(@policy, old @policy) and @counted_to() == @policy.max_length
  claim Numbering.count_one_further.calls.size == @counted_to() - old @counted_to()

  @count_up_to(@policy.max_length)
  proof counting.counts_add_up(@policy, @counts, @counts.size)
  counting.sum(@counts)
}

// How many ways there are to go on from `place` with this letter, and then `left` more. `prefix` is
// what led to the place, and only the claims need it.
fn Numbering.ways_after(
  self,
  place: Place,
  prefix: [Char],
  letter: Size,
  left: Size,
  layer: Layer,
) -> read Nat {
  proved require counting.is_right(@machine, layer, left)
  proved require @can_go_on(place, prefix, left), letter < @policy.alphabet.size
  claim result.value() == @policy.completions(prefix + [@policy.alphabet[letter]], left)

  next = @machine.step(place, letter)
  proof @machine.step_is_right(place, prefix, prefix.size + left + 1, letter)
  proof counting.read_layer(@machine, layer, left, next, Prefix {
    chars: prefix + [@policy.alphabet[letter]],
  })

  layer.rows[next.owed][next.recent]
}

// The same, for all the letters of a stretch together.
fn Numbering.ways_within(
  self,
  place: Place,
  prefix: [Char],
  stretch: Stretch,
  left: Size,
  layer: Layer,
) -> Nat {
  proved require counting.is_right(@machine, layer, left)
  proved require @can_go_on(place, prefix, left), stretches.is_right(@machine, stretch)
  claim result.value()
    == block_start(@policy, prefix, left, stretch.end)
      - block_start(@policy, prefix, left, stretch.start)

  proof @blocks_of_letters(place, prefix, left, layer, stretch.start, stretch.end)
  counting.ways_within(@machine, layer, place, stretch)
}

// Each letter has a block of numbers, one for each way to finish after it. This returns the letter
// whose block holds `number`, and how far into that block it is.
fn Numbering.next_letter(
  self,
  place: Place,
  prefix: [Char],
  left: Size,
  number: Nat,
) -> (Size, Nat) {
  proved require @can_go_on(place, prefix, left),
    number.value() < @policy.completions(prefix, left + 1)
  claim result.0 < @policy.alphabet.size
  claim number.value() == block_start(@policy, prefix, left, result.0) + result.1.value()
  claim result.1.value() < @policy.completions(prefix + [@policy.alphabet[result.0]], left)

  layer = @layers.get(left)
  var rest = copy number, passed: Size = 0
  for level in @levels {
    invariant passed <= @policy.alphabet.size
      and number.value() == block_start(@policy, prefix, left, passed) + rest.value()

    while level.starting_at(passed) is some(stretch) {
      invariant passed <= @policy.alphabet.size
        and number.value() == block_start(@policy, prefix, left, passed) + rest.value()

      rest = rest.checked_sub(@ways_within(place, prefix, stretch, left, layer)) else break
      passed = stretch.end
    }
  }

  for letter in passed..@policy.alphabet.size {
    // `rest` is how far the number lies beyond the blocks of the earlier letters.
    invariant number.value() == block_start(@policy, prefix, left, letter) + rest.value()

    ways = @ways_after(place, prefix, letter, left, layer)
    rest = rest.checked_sub(ways) else return (letter, rest)
  }

  proof blocks_fill_the_count(@policy, prefix, left)
  prove false  // The panic below can't happen.
  panic("the number is below the count of ways to finish")
}

fn Numbering.password_of_length(edit self, length: Size, number: Nat) -> List<Char> {
  proved require length <= @counted_to(), @policy.allows_length(length)
  proved require number.value() < @policy.completions([], length)
  claim result.size == length and @policy.permits(result)
  claim first_number(@policy, result, length) == number.value()
  claim identical(@policy, old @policy) and @counted_to() == old @counted_to()

  var password = List<Char>(), place = @machine.start(length), rest = copy number
  for done in 0..length {
    // `rest` is how far the number lies into the block of the prefix so far.
    invariant number.value() == first_number(@policy, password, length) + rest.value()

    // So each letter leaves a way to finish, and none is ever taken back.
    invariant rest.value() < @policy.completions(password, length - done)

    left = length - done - 1
    @layers.restore(@machine, left)
    (letter, within) = @next_letter(place, password, left, rest)
    proof @machine.step_is_right(place, password, length, letter)
    proof first_number_after_one_more(@policy, password, length, letter)
    password.push(@policy.alphabet[letter])
    place = @machine.step(place, letter)
    rest = within
  }

  password
}

// Returns the password that has this number, or none if the number isn't below the total.
pub fn Numbering.password(edit self, number: Nat) -> List<Char>? {
  claim (result is not none) == (number.value() < @policy.count())
  claim if result is some(password) {
    @policy.permits(password) and rank(@policy, password) == number.value()
  }

  claim identical(@policy, old @policy)
  claim @counted_to()
    == max(old @counted_to(), if result is some(found) { found.size } else { @policy.max_length })
  claim Numbering.count_one_further.calls.size == @counted_to() - old @counted_to()
  claim @is_up_to_date()
  claim before Numbering.count_one_further(next) {
    next.goes_on_from(old self)
      and next.counted_to() < next.policy.max_length
      and next.policy.count_shorter_than(next.counted_to() + 1) <= number.value()
  }

  var rest = copy number
  for length in 0..@policy.max_length + 1 {
    // `rest` is how far the number lies beyond all of the shorter passwords.
    invariant number.value() == @policy.count_shorter_than(length) + rest.value()
    invariant @is_up_to_date() and @counted_to() == max(old @counted_to(), length - 1)

    @count_up_to(length)
    proof @length_has_a_block(length)
    rest = rest.checked_sub(@counts[length]) else return @password_of_length(length, rest)
  }

  none
}

// Returns the password's number, or fails with the policy's objection to it.
pub fn Numbering.number_of(edit self, password: [Char]) -> Nat {
  claim succeeds == @policy.permits(password)
  claim if succeeds {
    result.value() == rank(@policy, password) and result.value() < @policy.count()
  }

  claim identical(@policy, old @policy)
  claim @counted_to() == max(old @counted_to(), if succeeds { password.size } else { 0 })
  claim Numbering.count_one_further.calls.size == @counted_to() - old @counted_to()
  claim @is_up_to_date()
  claim before Numbering.count_one_further(next) {
    next.goes_on_from(old self) and next.counted_to() < password.size
  }

  if @policy.objection_to(password) is some(objection) { fail objection }

  @count_up_to(password.size)
  var number = counting.sum(@counts[..password.size]), place = @machine.start(password.size)
  for done, c in password {
    invariant number.value()
      == @policy.count_shorter_than(password.size)
        + first_number(@policy, password[..done], password.size)

    letter = @policy.letter_of(c) else panic("a valid password keeps to the alphabet")
    left = password.size - done - 1
    @layers.restore(@machine, left)
    number = number.add(@numbers_before(place, password[..done], letter, left))
    proof @machine.step_is_right(place, password[..done], password.size, letter)
    place = @machine.step(place, letter)
  }

  proof rank_is_in_its_length(@policy, password)
  number
}

// How many numbers the blocks of the earlier letters hold.
fn Numbering.numbers_before(self, place: Place, prefix: [Char], letter: Size, left: Size) -> Nat {
  proved require @can_go_on(place, prefix, left), letter < @policy.alphabet.size
  claim result.value() == block_start(@policy, prefix, left, letter)

  layer = @layers.get(left)
  var count = Nat.zero(), passed: Size = 0
  for level in @levels {
    while level.starting_at(passed) is some(stretch) and stretch.end <= letter {
      count = count.add(@ways_within(place, prefix, stretch, left, layer))
      passed = stretch.end
    }
  }

  for earlier in passed..letter {
    count = count.add(@ways_after(place, prefix, earlier, left, layer))
  }

  count
}

// These two are only here for their claims. A lemma can't make calls that edit the numbering.

pub fn Numbering.different_numbers_give_different_passwords(edit self, a: Nat, b: Nat) -> Bool {
  claim result

  first = @password(a) else return true
  second = @password(b) else return true
  proof a.equals_by_value(b)
  prove if a == b { first == second } by { same_rank_same_password(@policy, first, second) }
  (first == second) == (a == b)
}

pub fn Numbering.no_valid_password_is_left_out(edit self, password: [Char]) -> Bool {
  claim result == @policy.permits(password)

  number = @number_of(password) catch _ { return false }
  found = @password(number) else return false
  proof same_rank_same_password(@policy, found, password)
  found == password
}

// Of two valid passwords, the shorter has the lower number.
pub proof fn shorter_comes_first(policy: Policy, a: List<Char>, b: List<Char>) {
  require policy.permits(a), policy.permits(b), a.size < b.size
  claim rank(policy, a) < rank(policy, b)

  rank_is_in_its_length(policy, a)

  // The longer one is in a block that starts no earlier than the shorter one's ends.
  rank_is_in_its_length(policy, b)
}

// If they're as long as each other, the first character in which they differ decides.
pub proof fn lower_character_comes_first(policy: Policy, a: List<Char>, b: List<Char>, at: Size) {
  require policy.permits(a), policy.permits(b), at < a.size == b.size
  require a[..at] == b[..at], a[at] < b[at]
  claim rank(policy, a) < rank(policy, b)

  in_a = policy.alphabet.find(a[at]) else 0
  in_b = policy.alphabet.find(b[at]) else 0
  is_in_block(policy, a, at + 1)
  is_in_block(policy, b, at + 1)
  blocks_are_in_order(policy, a[..at], a.size - at - 1, in_a, in_b)
}
