// Numbers a policy's passwords from 0: shortest first, and then in the order of code points.
import big { Nat }
import ./counting { Layer }
import ./likeness
import ./machine { Machine, Place }
import ./policy { Policy, Prefix, letters_are_in_order }

part proofs/numbering

pub type Numbering {
  pub readonly policy: Policy,
  pub readonly total: Nat,
  machine: Machine,
  layers: List<Layer>,  // for each number of letters that's left
  counts: List<Nat>,    // of the passwords of each length
}
  claim @total.value() == @policy.count()
  claim identical(@machine.policy, @policy)
  claim @layers.size == @policy.max_length + 1 and @counts.size == @layers.size
  claim every left, layer in @layers { counting.is_right(@machine, layer, left) }
  claim every length, count in @counts { count.value() == @policy.completions([], length) }

fn all_layers(machine: Machine, max_length: Size) -> List<Layer> {
  claim result.size == max_length + 1
  claim every left, layer in result { counting.is_right(machine, layer, left) }

  likenesses = likeness.find_all(machine)
  var layers: List<Layer> = [counting.first_layer(machine)]
  proof counting.first_layer_is_right(machine, layers[0])
  for length in 0..max_length {
    invariant layers.size == length + 1
      and every left, layer in layers { counting.is_right(machine, layer, left) }

    longer = counting.next_layer(machine, likenesses, layers[length])
    proof counting.next_layer_is_right(machine, layers[length], longer, length)
    layers.push(longer)
  }

  layers
}

pub fn Numbering.new(policy: Policy) -> Numbering {
  claim identical(result.policy, policy)

  machine = Machine(policy)
  layers = all_layers(machine, policy.max_length)
  counts = List.filled_by(
    layers.size,
    length => counting.read_count(machine, policy, layers[length], length),
  )
  proof counting.counts_add_up(policy, counts, counts.size)
  Numbering { policy, total: counting.sum(counts), machine, layers, counts }
}

// How many ways there are to go on from `place` with this letter, and then `left` more. `prefix` is
// what led to the place, and only the claims need it.
fn Numbering.ways_after(self, place: Place, prefix: [Char], letter: Size, left: Size) -> read Nat {
  proved require @can_go_on(place, prefix, left), letter < @policy.alphabet.size
  claim result.value() == @policy.completions(prefix + [@policy.alphabet[letter]], left)

  next = @machine.step(place, letter)
  proof @machine.step_is_right(place, prefix, letter)
  proof counting.read_layer(@machine, @layers[left], left, next, Prefix {
    chars: prefix + [@policy.alphabet[letter]],
  })

  @layers[left][next.owed][next.recent]
}

// Each letter has a block of numbers, one for each way to finish after it. This returns the letter
// whose block holds `number`, and how far into that block it is.
fn Numbering.next_letter(
  self,
  place: Place,
  prefix: [Char],
  left: Size,
  number: Nat,
) -> (Size, Nat) {
  proved require @can_go_on(place, prefix, left),
    number.value() < @policy.completions(prefix, left + 1)
  claim result.0 < @policy.alphabet.size
  claim number.value() == block_start(@policy, prefix, left, result.0) + result.1.value()
  claim result.1.value() < @policy.completions(prefix + [@policy.alphabet[result.0]], left)

  var rest = copy number
  for letter in 0..@policy.alphabet.size {
    invariant number.value() == block_start(@policy, prefix, left, letter) + rest.value()

    rest = rest.checked_sub(@ways_after(place, prefix, letter, left)) else return (letter, rest)
  }

  prove false  // The panic below can't happen.
  panic("the number is below the count of ways to finish")
}

fn Numbering.password_of_length(self, length: Size, number: Nat) -> List<Char> {
  proved require length <= @policy.max_length, @policy.allows_length(length)
  proved require number.value() < @policy.completions([], length)
  claim result.size == length and @policy.permits(result)
  claim first_number(@policy, result, length) == number.value()

  var password = List<Char>(), place = Place {}, rest = copy number
  proof @machine.start_is_right()
  for done in 0..length {
    // `rest` is how far the number lies into the block of the prefix so far.
    invariant number.value() == first_number(@policy, password, length) + rest.value()

    // So each letter leaves a way to finish, and none is ever taken back.
    invariant rest.value() < @policy.completions(password, length - done)

    (letter, within) = @next_letter(place, password, length - done - 1, rest)
    proof @machine.step_is_right(place, password, letter)
    proof first_number_after_one_more(@policy, password, length, letter)
    password.push(@policy.alphabet[letter])
    place = @machine.step(place, letter)
    rest = within
  }

  password
}

// Returns the password that has this number, or none if the number isn't below the total.
pub fn Numbering.password(self, number: Nat) -> List<Char>? {
  claim (result is not none) == (number.value() < @policy.count())
  claim if result is some(password) {
    @policy.permits(password) and rank(@policy, password) == number.value()
  }

  var rest = copy number
  for length, count in @counts {
    invariant number.value() == @policy.count_shorter_than(length) + rest.value()

    proof @length_has_a_block(length)
    rest = rest.checked_sub(count) else return @password_of_length(length, rest)
  }

  none
}

// Returns the password's number, or fails with the policy's objection to it.
pub fn Numbering.number_of(self, password: [Char]) -> Nat {
  claim succeeds == @policy.permits(password)
  claim if succeeds {
    result.value() == rank(@policy, password) and result.value() < @policy.count()
  }

  if @policy.objection_to(password) is some(objection) { fail objection }

  var number = counting.sum(@counts[..password.size]), place = Place {}
  proof @machine.start_is_right()
  for done, c in password {
    invariant number.value()
      == @policy.count_shorter_than(password.size)
        + first_number(@policy, password[..done], password.size)

    letter = @policy.alphabet.find(c) else panic("a valid password keeps to the alphabet")
    number = number.add(@numbers_before(place, password[..done], letter, password.size - done - 1))
    proof @machine.step_is_right(place, password[..done], letter)
    place = @machine.step(place, letter)
  }

  proof rank_is_in_its_length(@policy, password)
  number
}

// How many numbers the blocks of the earlier letters hold.
fn Numbering.numbers_before(self, place: Place, prefix: [Char], letter: Size, left: Size) -> Nat {
  proved require @can_go_on(place, prefix, left), letter < @policy.alphabet.size
  claim result.value() == block_start(@policy, prefix, left, letter)

  var count = Nat.zero()
  for earlier in 0..letter { count = count.add(@ways_after(place, prefix, earlier, left)) }
  count
}

pub proof fn Numbering.different_numbers_give_different_passwords(self, a: Nat, b: Nat) {
  claim if @password(a) returns some(first) {
    if @password(b) returns some(second) { (first == second) == (a == b) }
  }

  a.equals_by_value(b)
}

pub proof fn Numbering.no_valid_password_is_left_out(self, password: List<Char>) {
  require @policy.permits(password)
  claim if @number_of(password) returns number {
    if @password(number) returns found { found == password }
  }

  prove every other: List<Char> {
    if @policy.permits(other) and rank(@policy, other) == rank(@policy, password) {
      other == password
    }
  } by {
    same_rank_same_password(@policy, other, password)
  }
}

// Of two valid passwords, the shorter has the lower number.
pub proof fn shorter_comes_first(policy: Policy, a: List<Char>, b: List<Char>) {
  require policy.permits(a), policy.permits(b), a.size < b.size
  claim rank(policy, a) < rank(policy, b)

  rank_is_in_its_length(policy, a)

  // The longer one is in a block that starts no earlier than the shorter one's ends.
  rank_is_in_its_length(policy, b)
}

// If they're as long as each other, the first character in which they differ decides.
pub proof fn lower_character_comes_first(policy: Policy, a: List<Char>, b: List<Char>, at: Size) {
  require policy.permits(a), policy.permits(b), at < a.size == b.size
  require a[..at] == b[..at], a[at] < b[at]
  claim rank(policy, a) < rank(policy, b)

  in_a = policy.alphabet.find(a[at]) else 0
  in_b = policy.alphabet.find(b[at]) else 0
  is_in_block(policy, a, at + 1)
  is_in_block(policy, b, at + 1)
  blocks_are_in_order(policy, a[..at], a.size - at - 1, in_a, in_b)
}
