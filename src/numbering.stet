// Numbers a policy's passwords from 0: shortest first, and then in the order of code points.
import big { Nat }
import ./counting { Layer }
import ./likeness
import ./machine { Machine, Place }
import ./policy { Policy }

pub type Numbering {
  pub readonly policy: Policy,
  pub readonly total: Nat,
  machine: Machine,
  layers: List<Layer>,  // for each number of letters that's left
  counts: List<Nat>,    // of the passwords of each length
}

pub fn Numbering.new(policy: Policy) -> Numbering {
  machine = Machine(policy)
  likenesses = likeness.find_all(machine)
  var layers: List<Layer> = [counting.first_layer(machine)]
  for length in 0..policy.max_length {
    layers.push(counting.next_layer(machine, likenesses, layers[length]))
  }

  min_length = policy.min_length()
  counts = List.filled_by(layers.size, length => {
    if length >= min_length { layers[length][0][0] } else { Nat.zero() }
  })

  Numbering { policy, total: counting.sum(counts), machine, layers, counts }
}

// How many ways there are to go on from `place` with this letter, and then `left` more.
fn Numbering.ways_after(self, place: Place, letter: Size, left: Size) -> read Nat {
  next = @machine.step(place, letter)
  @layers[left][next.owed][next.recent]
}

// Each letter has a block of numbers, one for each way to finish after it. This returns the letter
// whose block holds `number`, and how far into that block it is.
fn Numbering.next_letter(self, place: Place, left: Size, take number: Nat) -> (Size, Nat) {
  var rest = number
  for letter in 0..@policy.alphabet.size {
    rest = rest.checked_sub(@ways_after(place, letter, left)) else return (letter, rest)
  }

  panic("the number is below the count of ways to finish")
}

fn Numbering.password_of_length(self, length: Size, take number: Nat) -> List<Char> {
  var password = List<Char>(), place = Place {}, rest = number
  for done in 0..length {
    (letter, within) = @next_letter(place, length - done - 1, rest)
    password.push(@policy.alphabet[letter])
    place = @machine.step(place, letter)
    rest = within
  }

  password
}

// Returns the password that has this number, or none if the number isn't below the total.
pub fn Numbering.password(self, number: Nat) -> List<Char>? {
  var rest = copy number
  for length, count in @counts {
    rest = rest.checked_sub(count) else return @password_of_length(length, rest)
  }

  none
}

// Returns the password's number, or fails with the policy's objection to it.
pub fn Numbering.number_of(self, password: [Char]) -> Nat {
  if @policy.objection_to(password) is some(objection) { fail objection }

  var number = counting.sum(@counts[..password.size]), place = Place {}
  for done, c in password {
    letter = @policy.alphabet.find(c) else panic("a valid password keeps to the alphabet")
    for earlier in 0..letter {
      number = number.add(@ways_after(place, earlier, password.size - done - 1))
    }

    place = @machine.step(place, letter)
  }

  number
}
