// Numbers the states that a step function can reach, so that a step becomes a lookup in a table.

// State 0 is the start, and `next[state][symbol]` is where a symbol leads.
pub data Automaton<S> { states: List<S>, next: List<List<Size>> }

// Returns the item's position in the set, after adding it if it's new.
pub fn intern<T: Key + Copy>(edit seen: Set<T>, take item: T) -> Size {
  if seen.position(item) is some(known) { return known }
  seen.put(item)
  seen.size - 1
}

// States are numbered breadth first.
pub fn explore<S: Key + Copy + Owned>(
  take start: S,
  symbols: Size,
  step: fn(S, Size) -> S,
) -> Automaton<S> {
  var seen = Set.of([start]), next = List<List<Size>>()
  while next.size < seen.size {
    state = copy seen.key_at(next.size)
    var row = List<Size>()
    for symbol in 0..symbols { row.push(intern(edit seen, step(state, symbol))) }
    next.push(row)
  }

  Automaton { states: seen.keys(), next }
}

test "finds each reachable state once" {
  clock = explore(0, 2, (hour, symbol) => (hour + 4 * symbol) % 12)
  expect clock.states == [0, 4, 8]
  expect clock.next == [[0, 1], [1, 2], [2, 0]]
}
