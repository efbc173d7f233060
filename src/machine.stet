// Turns a policy into a machine that reads a password one letter at a time. A *letter* is a
// position in the policy's alphabet.
//
// The machine has two halves, for what's owed and for the ending. It stays small, even for a huge
// alphabet, because it only tells apart *kinds* of letter, and whether a letter repeats the last.
// Where it starts depends on how long the password will be, since that decides which rules apply.
import ./automaton { Automaton, Explored, Steps, explore, intern, is_closed }
import ./debts { Owed, Payment }
import ./endings { Ending, Restrictions, Traits }
import ./likeness { Likeness }
import ./policy { Policy, Prefix, Requirement, letters_are_in_order }

part proofs/machine

// Letters that every rule treats alike have the same kind.
data Kind { pays: List<Payment>, traits: Traits }

// `run_kind` is the kind of the last letter, if that has a repeat limit.
pub data Recent { ending: Ending = Ending {}, run_kind: Size? = none }

// Each automaton's symbols are the kinds. `recent` has one more, `repeat_symbol`, and its state is
// none once a restriction has been broken.
pub type Machine {
  pub readonly kind_of: List<Size>,     // for each letter
  pub readonly kind_sizes: List<Size>,  // for each kind, how many letters have it
  pub readonly owed: Automaton<Owed>,
  starts: List<Start>,  // for each length
  pub readonly recent: Automaton<Recent?>,
  pub readonly likenesses: List<Likeness?>,  // for each state of `recent`
  pub readonly policy: ProofOnly<Policy>,
  source: ProofOnly<Source>,
}
  claim @kind_of.size == @policy.alphabet.size
    and every kind in @kind_of { kind < @kind_sizes.size }
  claim every kind, size in @kind_sizes { size == @kind_of.count(other => other == kind) }
  claim @owed.is_complete(@kind_sizes.size) and @recent.is_complete(@kind_sizes.size + 1)
  claim @source.kinds.size == @kind_sizes.size
  claim @source.is_from(@policy, @kind_of)
  claim @source.gave_owed(@owed) and @source.gave_starts(@owed, @starts, @policy.max_length)
  claim @starts.size == @policy.max_length + 1 and are_nested(@starts, @owed.next)
  claim @source.gave_recent(@recent) and likeness.are_right(@recent, @kind_sizes.size, @likenesses)

// Where a password of some length starts in the `owed` half, and how much of that half it can use.
//
// An `if-shorter-than` rule can add many states that only short passwords are ever in. Those are
// numbered last, so this password and any longer one keep to the first `extent` states.
data Start { owed: Size, extent: Size }

// What a machine was built from.
data Source { requirements: List<Requirement>, restrictions: Restrictions, kinds: List<Kind> }

// Where the machine is after a prefix: a state of each half, and the last letter.
pub data Place { owed: Size, recent: Size = 0, previous: Size? = none }

fn recent_after(
  restrictions: Restrictions,
  kinds: [Kind],
  state: Recent?,
  symbol: Size,
) -> Recent? {
  claim is_next_recent(restrictions, kinds, state, symbol, result)

  recent = try state
  is_repeat = symbol == kinds.size
  kind = if is_repeat { try recent.run_kind } else { symbol }
  ending = try restrictions.after(recent.ending, kinds[kind].traits, is_repeat)
  Recent { ending, run_kind: if ending.run > 0 { kind } else { none } }
}

// Leaves out a limit that's out of reach, and a rule for passwords that are too short anyway, so
// that they cost nothing.
fn requirements_of(policy: Policy) -> List<Requirement> {
  claim are_requirements_of(result, policy)

  min_length = policy.min_length()
  policy.rules.filter_map(rule => {
    :mix(requirement) = rule.demand else return none
    if requirement.longest(policy.max_length) < min_length { return none }
    if rule.demand.is_out_of_reach(policy.max_length) { none } else { requirement }
  })
}

// Returns the kinds, and the kind of each letter.
fn classify(
  alphabet: [Char],
  requirements: [Requirement],
  restrictions: Restrictions,
) -> (List<Kind>, List<Size>) {
  claim result.1.size == alphabet.size
  claim every letter, kind in result.1 {
    kind < result.0.size
      and is_kind_of(result.0[kind], alphabet[letter], requirements, restrictions)
  }

  var seen = Set<Kind>(), kind_of = List<Size>()
  for at, c in alphabet {
    invariant kind_of.size == at

    kind = Kind { pays: debts.payments(requirements, c), traits: restrictions.traits_of(c) }
    kind_of.push(intern(edit seen, kind))
  }

  (seen.keys(), kind_of)
}

fn tally(kind_of: [Size], kinds: Size) -> List<Size> {
  claim result.size == kinds
    and every kind, size in result { size == kind_of.count(other => other == kind) }

  var sizes = List<Size>.filled(kinds, 0)
  for kind in kind_of { sizes[kind] += 1 }
  sizes
}

data OwedSteps { kinds: [Kind] }

OwedSteps is Steps<Owed> {
  spec fn is_step(self, state: Owed, kind: Size, next: Owed) -> Bool {
    kind < @kinds.size and every requirements: List<Requirement>, length: Size {
      debts.leads_to(state, @kinds[kind].pays, next, requirements, length)
    }
  }

  fn step(self, state: Owed, kind: Size) -> Owed { debts.after(state, @kinds[kind].pays) }
}

// Also returns the start for each length. It goes from the longest down, so the states that only
// short passwords need come last.
fn explore_owed(source: Source, max_length: Size) -> (Automaton<Owed>, List<Start>) {
  claim result.0.is_complete(source.kinds.size) and source.gave_owed(result.0)
  claim source.gave_starts(result.0, result.1, max_length)
  claim result.1.size == max_length + 1 and are_nested(result.1, result.0.next)

  steps = OwedSteps { kinds: source.kinds }
  var found = Explored<Owed> {}, starts = List.filled(max_length + 1, Start { owed: 0, extent: 0 })
  for length in reverse 0..max_length + 1 {
    invariant every done in length..starts.size {
      starts[done].owed < starts[done].extent
        and is_closed(found.next, starts[done].extent)
        and debts.tracks(found.seen.keys()[starts[done].owed], source.requirements, done, [])
    }

    invariant every short in length..starts.size, long in short..starts.size {
      starts[long].extent <= starts[short].extent
    }

    first = debts.at_start(source.requirements, max_length, length)
    owed = explore(edit found, first, source.kinds.size, steps)
    starts[length] = Start { owed, extent: found.seen.size }
  }

  (found.finish(), starts)
}

data RecentSteps { source: read Source }

RecentSteps is Steps<Recent?> {
  spec fn is_step(self, state: Recent?, symbol: Size, next: Recent?) -> Bool {
    is_next_recent(@source.restrictions, @source.kinds, state, symbol, next)
  }

  fn step(self, state: Recent?, symbol: Size) -> Recent? {
    recent_after(@source.restrictions, @source.kinds, state, symbol)
  }
}

fn explore_recent(source: Source) -> Automaton<Recent?> {
  claim result.is_complete(source.kinds.size + 1) and source.gave_recent(result)

  var found = Explored<Recent?> {}
  start: Recent? = Recent {}
  _ = explore(edit found, start, source.kinds.size + 1, RecentSteps { source })
  found.finish()
}

pub fn Machine.new(policy: Policy) -> Machine {
  claim identical(result.policy, policy)

  requirements = requirements_of(policy)
  restrictions = Restrictions(policy)
  (kinds, kind_of) = classify(policy.alphabet, requirements, restrictions)
  source = Source { requirements, restrictions, kinds }
  (owed, starts) = explore_owed(source, policy.max_length)
  recent = explore_recent(source)
  Machine {
    kind_sizes: tally(kind_of, source.kinds.size),
    kind_of,
    owed,
    starts,
    likenesses: likeness.find_all(recent, source.kinds.size),
    recent,
    policy: proof_only(policy),
    source: proof_only(source),
  }
}

// Where the machine starts for a password of this length.
pub fn Machine.start(self, length: Size) -> Place {
  proved require length <= @policy.max_length
  claim @is_at(result, [], length)

  Place { owed: @starts[length].owed }
}

// Returns how many rows the layer for `left` letters needs. A password that has so many letters to
// go is at least that long, so it's within the extent for that length. Leaving out the later states
// is what keeps a rule for short passwords from slowing long ones.
pub fn Machine.extent(self, left: Size) -> Size {
  claim result == @extent_at(left)

  @starts[left].extent
}

pub fn Machine.repeat_symbol(self) -> Size { @kind_sizes.size }

// Returns the kind of the last letter, if repeating that letter has to be told apart.
pub fn Machine.run_kind(self, recent: Size) -> Size? {
  require recent < @recent.states.size
  claim never panics

  (try @recent.states[recent]).run_kind
}

pub fn Machine.step(self, place: Place, letter: Size) -> Place {
  require place.owed < @owed.states.size, place.recent < @recent.states.size, letter < @kind_of.size
  claim never panics

  kind = @kind_of[letter]
  is_repeat = place.previous == letter and @run_kind(place.recent) is not none
  Place {
    owed: @owed.next[place.owed][kind],
    recent: @recent.next[place.recent][if is_repeat { @repeat_symbol() } else { kind }],
    previous: letter,
  }
}

// Returns true if a password may end in these states, given that its length is allowed.
pub fn Machine.accepts(self, owed: Size, recent: Size) -> Bool {
  debts.is_settled(@owed.states[owed]) and @recent.states[recent] is not none
}
