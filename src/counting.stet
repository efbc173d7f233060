// Counts passwords, by counting the ways to finish one from each state of the machine.
import big { Nat }
import ./likeness { Likeness }
import ./machine { Machine }
import ./policy { Policy }

// `layer[owed][recent]` is how many ways there are to finish with some fixed number of letters.
pub type Layer = List<List<Nat>>

// The layer for no more letters.
pub fn first_layer(machine: Machine) -> Layer {
  List.filled_by(machine.owed.states.size, owed => {
    List.filled_by(machine.recent.states.size, recent => {
      Nat.from_u64(if machine.accepts(owed, recent) { 1 } else { 0 })
    })
  })
}

// Counts the ways to finish that begin with a letter of this kind, as if it never repeated the
// last. Such a count is called *rough*.
fn rough_for_kind(machine: Machine, shorter: Layer, owed: Size, recent: Size, kind: Size) -> Nat {
  each_letter = shorter[machine.owed.next[owed][kind]][machine.recent.next[recent][kind]]
  size = machine.kind_sizes[kind]
  if size == 1 { each_letter } else { each_letter.mul(Nat.from_u64(u64(size))) }
}

fn rough_from_scratch(machine: Machine, shorter: Layer, owed: Size, recent: Size) -> Nat {
  var ways = Nat.zero()
  for kind in 0..machine.kind_sizes.size {
    ways = ways.add(rough_for_kind(machine, shorter, owed, recent, kind))
  }

  ways
}

// Takes a count that has `before` as a part, and puts `after` in that part's place.
fn exchanged(whole: Nat, before: Nat, after: Nat) -> Nat {
  whole.add(after).checked_sub(before) else panic("a part is no more than the whole")
}

// Returns the rough count for each state of the `recent` half.
fn rough_row(machine: Machine, likenesses: [Likeness?], shorter: Layer, owed: Size) -> List<Nat> {
  var row = List<Nat>()
  for recent, entry in likenesses {
    some(like) = entry else {
      row.push(rough_from_scratch(machine, shorter, owed, recent))
      continue
    }

    var ways = copy row[like.earlier]
    for kind in like.differing {
      before = rough_for_kind(machine, shorter, owed, like.earlier, kind)
      ways = exchanged(ways, before, rough_for_kind(machine, shorter, owed, recent, kind))
    }

    row.push(ways)
  }

  row
}

// One of the letters in `rough` does repeat the last, so this moves it to where it really leads.
fn with_repeat(machine: Machine, shorter: Layer, owed: Size, recent: Size, rough: Nat) -> Nat {
  kind = machine.run_kind(recent) else return rough
  after = shorter[machine.owed.next[owed][kind]]
  next = machine.recent.next[recent]
  exchanged(rough, after[next[kind]], after[next[machine.repeat_symbol()]])
}

// The layer for one more letter than `shorter`.
pub fn next_layer(machine: Machine, likenesses: [Likeness?], shorter: Layer) -> Layer {
  List.filled_by(machine.owed.states.size, owed => {
    rough = rough_row(machine, likenesses, shorter, owed)
    List.filled_by(rough.size, recent => with_repeat(machine, shorter, owed, recent, rough[recent]))
  })
}

// How many passwords the policy permits of each length, from 0 to its greatest.
pub fn by_length(policy: Policy) -> List<Nat> {
  machine = Machine(policy)
  likenesses = likeness.find_all(machine)
  min_length = policy.min_length()
  var layer = first_layer(machine), counts = List<Nat>()
  for length in 0..=policy.max_length {
    if length > 0 { layer = next_layer(machine, likenesses, layer) }
    counts.push(if length >= min_length { layer[0][0] } else { Nat.zero() })
  }

  counts
}

pub fn sum(counts: [Nat]) -> Nat {
  var so_far = Nat.zero()
  for count in counts { so_far = so_far.add(count) }
  so_far
}

// How many passwords the policy permits.
pub fn total(policy: Policy) -> Nat { sum(by_length(policy)) }
