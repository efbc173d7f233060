// Turns a policy into a machine that reads a password one letter at a time. A *letter* is a
// position in the policy's alphabet.
//
// The machine has two halves, for what's owed and for the ending. It stays small, even for a huge
// alphabet, because it only tells apart *kinds* of letter, and whether a letter repeats the last.
import ./automaton { Automaton, explore, intern }
import ./debts { Owed }
import ./endings { Ending, Restrictions, Traits }
import ./policy { Policy }

// Letters that every rule treats alike have the same kind.
data Kind { pays: List<Bool>, traits: Traits }

// `run_kind` is the kind of the last letter, if that has a repeat limit.
pub data Recent { ending: Ending = Ending {}, run_kind: Size? = none }

// Each automaton's symbols are the kinds. `recent` has one more, `repeat_symbol`, and its state is
// none once a restriction has been broken.
pub type Machine {
  pub readonly kind_of: List<Size>,     // for each letter
  pub readonly kind_sizes: List<Size>,  // for each kind, how many letters have it
  pub readonly owed: Automaton<Owed>,
  pub readonly recent: Automaton<Recent?>,
}

// Where the machine is after a prefix: a state of each half, and the last letter.
pub data Place { owed: Size = 0, recent: Size = 0, previous: Size? = none }

fn recent_after(
  restrictions: Restrictions,
  kinds: [Kind],
  state: Recent?,
  symbol: Size,
) -> Recent? {
  recent = try state
  is_repeat = symbol == kinds.size
  kind = if is_repeat { try recent.run_kind } else { symbol }
  ending = try restrictions.after(recent.ending, kinds[kind].traits, is_repeat)
  Recent { ending, run_kind: if ending.run > 0 { kind } else { none } }
}

pub fn Machine.new(policy: Policy) -> Machine {
  minimums = policy.rules.filter_map(rule => {
    if rule.demand is :at_least(minimum) { minimum } else { none }
  })

  restrictions = Restrictions(policy)
  var seen = Set<Kind>(), kind_of = List<Size>()
  for c in policy.alphabet {
    kind = Kind { pays: debts.payments(minimums, c), traits: restrictions.traits_of(c) }
    kind_of.push(intern(edit seen, kind))
  }

  kinds = seen.keys()
  var kind_sizes = List<Size>.filled(kinds.size, 0)
  for kind in kind_of { kind_sizes[kind] += 1 }

  first_owed = debts.at_start(minimums, policy.max_length)
  owed = explore(first_owed, kinds.size, (state, kind) => debts.after(state, kinds[kind].pays))
  first_recent: Recent? = Recent {}
  recent = explore(first_recent, kinds.size + 1, (state, symbol) => {
    recent_after(restrictions, kinds, state, symbol)
  })

  Machine { kind_of, kind_sizes, owed, recent }
}

pub fn Machine.repeat_symbol(self) -> Size { @kind_sizes.size }

// Returns the kind of the last letter, if repeating that letter has to be told apart.
pub fn Machine.run_kind(self, recent: Size) -> Size? { (try @recent.states[recent]).run_kind }

pub fn Machine.step(self, place: Place, letter: Size) -> Place {
  kind = @kind_of[letter]
  is_repeat = place.previous == letter and @run_kind(place.recent) is not none
  Place {
    owed: @owed.next[place.owed][kind],
    recent: @recent.next[place.recent][if is_repeat { @repeat_symbol() } else { kind }],
    previous: letter,
  }
}

// Returns true if a password may end in these states, given that its length is allowed.
pub fn Machine.accepts(self, owed: Size, recent: Size) -> Bool {
  debts.is_settled(@owed.states[owed]) and @recent.states[recent] is not none
}
