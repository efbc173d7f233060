// Numbers the states that a step function can reach, so that a step becomes a lookup in a table.

// State 0 is the start, and `next[state][symbol]` is where a symbol leads.
pub data Automaton<S> { states: List<S>, next: List<List<Size>> }

// Every state has a transition for every symbol.
pub spec fn Automaton.is_complete(self, symbols: Int) -> Bool {
  @states.size > 0 and @next.size == @states.size and every row in @next {
    row.size == symbols and every target in row { target < @states.size }
  }
}

// This has a value for any numbers, as a function inside a proof's sum has to.
pub spec fn Automaton.target(self, state: Int, symbol: Int) -> Int {
  if 0 <= state < @next.size and 0 <= symbol < @next[state].size {
    @next[state][symbol]
  } else {
    -1
  }
}

// Returns the item's position in the set, after adding it if it's new.
pub fn intern<T: Key + Copy>(edit seen: Set<T>, take item: T) -> Size {
  claim result < seen.size and seen.keys()[result] == old item
  claim (old seen).keys().is_prefix_of(seen.keys())

  if seen.position(item) is some(known) { return known }
  seen.put(item)
  seen.size - 1
}

// States are numbered breadth first.
pub fn explore<S: Key + Copy + Owned>(
  take start: S,
  symbols: Size,
  step: fn(S, Size) -> S,
) -> Automaton<S> {
  claim result.is_complete(symbols) and result.states[0] == old start
  claim every state, row in result.next {
    every symbol, target in row { result.states[target] == step(result.states[state], symbol) }
  }

  var seen = Set.of([start]), next = List<List<Size>>()
  while next.size < seen.size {
    invariant next.size <= seen.size and seen.size > 0 and seen.keys()[0] == old start
    invariant every row in next {
      row.size == symbols and every target in row { target < seen.size }
    }

    invariant every from, row in next {
      every symbol, target in row { seen.keys()[target] == step(seen.keys()[from], symbol) }
    }

    state = copy seen.key_at(next.size)
    var row = List<Size>()
    spec known = seen.keys()
    for symbol in 0..symbols {
      invariant known.is_prefix_of(seen.keys()) and row.size == symbol
      invariant every done, target in row {
        target < seen.size and seen.keys()[target] == step(state, done)
      }

      row.push(intern(edit seen, step(state, symbol)))
    }

    next.push(row)
  }

  Automaton { states: seen.keys(), next }
}

test "finds each reachable state once" {
  clock = explore(0, 2, (hour, symbol) => (hour + 4 * symbol) % 12)
  expect clock.states == [0, 4, 8]
  expect clock.next == [[0, 1], [1, 2], [2, 0]]
}
