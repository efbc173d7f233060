// With many bans the machine has many states and many kinds of letter, but most states lead to
// nearly the same places as some earlier one. A count can then start from that one's.
import ./automaton { Automaton }
import ./machine { Recent }

// A state of the machine's `recent` half leads where `earlier` does, but for these kinds.
pub data Likeness { earlier: Size, differing: List<Size> }

pub spec fn is_right(recent: Automaton<Recent?>, kinds: Int, state: Int, entry: Likeness?) -> Bool {
  some(like) = entry else return true
  like.earlier < state < recent.states.size
    and like.differing == range_list(0, kinds)
      .filter(kind => recent.target(state, kind) != recent.target(like.earlier, kind))
}

pub spec fn are_right(recent: Automaton<Recent?>, kinds: Int, entries: [Likeness?]) -> Bool {
  opaque
  entries.size == recent.states.size
    and every state, entry in entries { is_right(recent, kinds, state, entry) }
}

// Guesses a similar state for each: the one for the same prefix without its first letter. A poor
// guess only costs time.
fn guesses(recent: Automaton<Recent?>, kinds: Size) -> List<Size> {
  next = recent.next
  var similar: List<Size> = [0]
  for parent, row in next {
    for symbol, child in row {
      // States are numbered as they're found, so this is the first way to reach the child.
      if child == similar.size {
        is_repeat = symbol == kinds
        kind = if is_repeat { recent.states[parent]?.run_kind } else { symbol }
        similar.push(
          if parent > 0 and kind is some(last) { next[similar[parent]][last] } else { 0 }
        )
      }
    }
  }

  similar
}

fn likeness(recent: Automaton<Recent?>, kinds: Size, state: Size, earlier: Size) -> Likeness? {
  require state < recent.states.size
  claim is_right(recent, kinds, state, result)

  if earlier >= state { return none }

  var differing = List<Size>()
  for kind in 0..kinds {
    if recent.next[state][kind] != recent.next[earlier][kind] { differing.push(kind) }
  }

  Likeness { earlier, differing }
}

// Returns an entry for each state. `kinds` is how many kinds of letter there are.
pub fn find_all(recent: Automaton<Recent?>, kinds: Size) -> List<Likeness?> {
  claim are_right(recent, kinds, result)

  similar = guesses(recent, kinds)
  List.filled_by(recent.states.size, state => likeness(recent, kinds, state, similar[state]))
}
