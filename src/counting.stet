// Counts passwords, by counting the ways to finish one from each state of the machine.
import big { Nat }
import ./machine { Machine }
import ./policy { Policy }

// `layer[owed][recent]` is how many ways there are to finish with some fixed number of letters.
pub type Layer = List<List<Nat>>

// The layer for no more letters.
pub fn first_layer(machine: Machine) -> Layer {
  List.filled_by(machine.owed.states.size, owed => {
    List.filled_by(machine.recent.states.size, recent => {
      Nat.from_u64(if machine.accepts(owed, recent) { 1 } else { 0 })
    })
  })
}

// Counts the ways to finish as if the next letter never repeated the last.
fn ignoring_repeats(machine: Machine, shorter: Layer, owed: Size, recent: Size) -> Nat {
  var ways = Nat.zero()
  for kind, size in machine.kind_sizes {
    each_letter = shorter[machine.owed.next[owed][kind]][machine.recent.next[recent][kind]]
    ways = ways.add(each_letter.mul(Nat.from_u64(u64(size))))
  }

  ways
}

// One of the letters in `rough` does repeat the last, so this moves it to where it really leads.
fn with_repeat(machine: Machine, shorter: Layer, owed: Size, recent: Size, rough: Nat) -> Nat {
  kind = machine.run_kind(recent) else return rough
  after = shorter[machine.owed.next[owed][kind]]
  next = machine.recent.next[recent]
  rough.add(after[next[machine.repeat_symbol()]]).checked_sub(after[next[kind]])
    else panic("the rough count includes the repeated letter")
}

// The layer for one more letter than `shorter`.
pub fn next_layer(machine: Machine, shorter: Layer) -> Layer {
  List.filled_by(machine.owed.states.size, owed => {
    List.filled_by(machine.recent.states.size, recent => {
      with_repeat(machine, shorter, owed, recent, ignoring_repeats(machine, shorter, owed, recent))
    })
  })
}

// How many passwords the policy permits of each length, from 0 to its greatest.
pub fn by_length(policy: Policy) -> List<Nat> {
  machine = Machine(policy)
  min_length = policy.min_length()
  var layer = first_layer(machine), counts = List<Nat>()
  for length in 0..=policy.max_length {
    if length > 0 { layer = next_layer(machine, layer) }
    counts.push(if length >= min_length { layer[0][0] } else { Nat.zero() })
  }

  counts
}

pub fn sum(counts: [Nat]) -> Nat {
  var so_far = Nat.zero()
  for count in counts { so_far = so_far.add(count) }
  so_far
}

// How many passwords the policy permits.
pub fn total(policy: Policy) -> Nat { sum(by_length(policy)) }
