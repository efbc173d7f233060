// Numbers the states that a step function can reach, so that a step becomes a lookup in a table.

// The states to start from come first, and `next[state][symbol]` is where a symbol leads.
pub data Automaton<S> { states: List<S>, next: List<List<Size>> }

// Every state has a transition for every symbol.
pub spec fn Automaton.is_complete(self, symbols: Int) -> Bool {
  @states.size > 0 and @next.size == @states.size and every row in @next {
    row.size == symbols and every target in row { target < @states.size }
  }
}

// This has a value for any numbers, as a function inside a proof's sum has to.
pub spec fn Automaton.target(self, state: Int, symbol: Int) -> Int {
  if 0 <= state < @next.size and 0 <= symbol < @next[state].size {
    @next[state][symbol]
  } else {
    -1
  }
}

// Returns the item's position in the set, after adding it if it's new.
pub fn intern<T: Key + Copy>(edit seen: Set<T>, take item: T) -> Size {
  claim result < seen.size and seen.keys()[result] == old item
  claim (old seen).keys().is_prefix_of(seen.keys())

  if seen.position(item) is some(known) { return known }
  seen.put(item)
  seen.size - 1
}

// Says where each symbol leads. Claims use `is_step` and never call `step`, so no proof has to
// assume that it returns.
pub trait Steps<S> {
  spec is_step(self, state: S, symbol: Size, next: S) -> Bool
  step(self, state: S, symbol: Size) -> S
    claim @is_step(state, symbol, result)
}

// The starts keep their positions, and the other states are numbered breadth first.
pub fn explore<S: Key + Copy + Owned>(
  take starts: Set<S>,
  symbols: Size,
  steps: any Steps<S>,
) -> Automaton<S> {
  require starts.size > 0
  claim result.is_complete(symbols) and (old starts).keys().is_prefix_of(result.states)
  claim every state, row in result.next {
    every symbol, target in row {
      steps.is_step(result.states[state], symbol, result.states[target])
    }
  }

  var seen = starts, next = List<List<Size>>()
  while next.size < seen.size {
    state = copy seen.key_at(next.size)
    var row = List<Size>()
    spec known = seen.keys()
    for symbol in 0..symbols {
      invariant known.is_prefix_of(seen.keys()) and row.size == symbol
      invariant every done, target in row {
        target < seen.size and steps.is_step(state, done, seen.keys()[target])
      }

      row.push(intern(edit seen, steps.step(state, symbol)))
    }

    next.push(row)
  }

  Automaton { states: seen.keys(), next }
}
