// With many bans the machine has many states and many kinds of letter, but most states lead to
// nearly the same places as some earlier one. A count can then start from that one's.
import ./machine { Machine }

// A state of the machine's `recent` half leads where `earlier` does, but for these kinds.
pub data Likeness { earlier: Size, differing: List<Size> }

pub spec fn is_right(machine: Machine, state: Int, entry: Likeness?) -> Bool {
  some(like) = entry else return true
  recent = machine.recent
  like.earlier < state < recent.states.size
    and like.differing == range_list(0, machine.kind_sizes.size)
      .filter(kind => recent.target(state, kind) != recent.target(like.earlier, kind))
}

pub spec fn are_right(machine: Machine, entries: [Likeness?]) -> Bool {
  entries.size == machine.recent.states.size
    and every state, entry in entries { is_right(machine, state, entry) }
}

// Guesses a similar state for each: the one for the same prefix without its first letter. A poor
// guess only costs time.
fn guesses(machine: Machine) -> List<Size> {
  next = machine.recent.next
  var similar: List<Size> = [0]
  for parent, row in next {
    for symbol, child in row {
      // States are numbered as they're found, so this is the first way to reach the child.
      if child == similar.size {
        kind = if symbol == machine.repeat_symbol() { machine.run_kind(parent) } else { symbol }
        similar.push(
          if parent > 0 and kind is some(last) { next[similar[parent]][last] } else { 0 }
        )
      }
    }
  }

  similar
}

fn likeness(machine: Machine, state: Size, earlier: Size) -> Likeness? {
  require state < machine.recent.states.size
  claim is_right(machine, state, result)

  if earlier >= state { return none }

  next = machine.recent.next
  var differing = List<Size>()
  for kind in 0..machine.kind_sizes.size {
    if next[state][kind] != next[earlier][kind] { differing.push(kind) }
  }

  Likeness { earlier, differing }
}

// There's an entry for each state of the `recent` half.
pub fn find_all(machine: Machine) -> List<Likeness?> {
  claim are_right(machine, result)

  similar = guesses(machine)
  List.filled_by(machine.recent.states.size, state => likeness(machine, state, similar[state]))
}
