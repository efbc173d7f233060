// Numbers the states that a step function can reach, so that a step becomes a lookup in a table.

// `next[state][symbol]` is where a symbol leads.
pub data Automaton<S> { states: List<S>, next: List<List<Size>> }

// Every state has a transition for every symbol.
pub spec fn Automaton.is_complete(self, symbols: Int) -> Bool {
  @states.size > 0 and @next.size == @states.size and every row in @next {
    row.size == symbols and every target in row { target < @states.size }
  }
}

// This has a value for any numbers, as a function inside a proof's sum has to.
pub spec fn Automaton.target(self, state: Int, symbol: Int) -> Int {
  if 0 <= state < @next.size and 0 <= symbol < @next[state].size {
    @next[state][symbol]
  } else {
    -1
  }
}

// Returns the item's position in the set, after adding it if it's new.
pub fn intern<T: Key + Copy>(edit seen: Set<T>, take item: T) -> Size {
  claim result < seen.size and seen.keys()[result] == old item
  claim (old seen).keys().is_prefix_of(seen.keys())

  if seen.position(item) is some(known) { return known }
  seen.put(item)
  seen.size - 1
}

// Says where each symbol leads. Claims use `is_step` and never call `step`, so no proof has to
// assume that it returns.
pub trait Steps<S> {
  spec is_step(self, state: S, symbol: Size, next: S) -> Bool
  step(self, state: S, symbol: Size) -> S
    claim @is_step(state, symbol, result)
}

// Says that nothing leads out of the first `extent` states.
pub spec fn is_closed(next: [List<Size>], extent: Int) -> Bool {
  0 <= extent <= next.size and every state in 0..extent {
    every target in next[state] { target < extent }
  }
}

// An automaton that's being built, with every state that its starts so far can reach.
pub data Explored<S: Key + Copy> { seen: Set<S> = Set(), next: List<List<Size>> = [] }

pub spec fn Explored.follows(self, symbols: Int, steps: any Steps<S>) -> Bool {
  @next.size == @seen.size and every state, row in @next {
    row.size == symbols and every symbol, target in row {
      target < @seen.size and steps.is_step(@seen.keys()[state], symbol, @seen.keys()[target])
    }
  }
}

// Returns the start's position. Any new states that it can reach are added breadth first.
pub fn explore<S: Key + Copy + Owned>(
  edit found: Explored<S>,
  take start: S,
  symbols: Size,
  steps: any Steps<S>,
) -> Size {
  proved require found.follows(symbols, steps)
  claim found.follows(symbols, steps)
  claim result < found.seen.size and found.seen.keys()[result] == old start
  claim if old found.seen.size == 0 { result == 0 }
  claim (old found.seen).keys().is_prefix_of(found.seen.keys())
  claim (old found.next).is_prefix_of(found.next)

  position = intern(edit found.seen, start)
  while found.next.size < found.seen.size {
    state = copy found.seen.key_at(found.next.size)
    var row = List<Size>()
    spec known = found.seen.keys()
    for symbol in 0..symbols {
      invariant known.is_prefix_of(found.seen.keys()) and row.size == symbol
      invariant every done, target in row {
        target < found.seen.size and steps.is_step(state, done, found.seen.keys()[target])
      }

      row.push(intern(edit found.seen, steps.step(state, symbol)))
    }

    found.next.push(row)
  }

  position
}

pub fn Explored.finish(take self) -> Automaton<S> {
  Automaton { states: @seen.keys(), next: @next }
}
