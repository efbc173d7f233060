// Why the machine accepts exactly the passwords that its policy permits.
part of machine

spec fn is_for_no_allowed_length(requirement: Requirement, policy: Policy) -> Bool {
  every length: Size {
    if length <= policy.max_length and policy.allows_length(length) { requirement.exempts(length) }
  }
}

spec fn are_requirements_of(requirements: [Requirement], policy: Policy) -> Bool {
  every rule in policy.rules {
    if rule.demand is :mix(requirement) {
      (requirement.mix is :at_most(_) and not rule.demand.is_within_reach(policy.max_length))
        or is_for_no_allowed_length(requirement, policy)
        or any kept in requirements { identical(kept, requirement) }
    } else {
      true
    }
  }
    and every kept in requirements {
      any rule in policy.rules {
        rule.demand is :mix(requirement) and identical(kept, requirement)
      }
    }
}

spec fn is_kind_of(
  kind: Kind,
  c: Char,
  requirements: [Requirement],
  restrictions: Restrictions,
) -> Bool {
  debts.are_payments(kind.pays, requirements, c) and restrictions.has_traits(c, kind.traits)
}

spec fn Source.is_from(self, policy: Policy, kind_of: [Size]) -> Bool {
  opaque
  are_requirements_of(@requirements, policy)
    and @restrictions.are_from(policy)
    and kind_of.size == policy.alphabet.size
    and every letter, kind in kind_of {
      kind < @kinds.size
        and is_kind_of(@kinds[kind], policy.alphabet[letter], @requirements, @restrictions)
    }
}

spec fn Source.gave_starts(self, owed: Automaton<Owed>, starts: [Start], max_length: Int) -> Bool {
  opaque
  starts.size == max_length + 1 and every length, start in starts {
    start.owed < owed.states.size
      and debts.tracks(owed.states[start.owed], @requirements, length, [])
  }
}

spec fn Source.gave_owed(self, owed: Automaton<Owed>) -> Bool {
  opaque
  owed.is_complete(@kinds.size) and every state, row in owed.next {
    every kind, target in row {
      every length: Size {
        debts.leads_to(
          owed.states[state],
          @kinds[kind].pays,
          owed.states[target],
          @requirements,
          length,
        )
      }
    }
  }
}

// Says that a password never leaves its start's extent, and that a longer one's is no greater.
spec fn are_nested(starts: [Start], next: [List<Size>]) -> Bool {
  opaque
  every start in starts { start.owed < start.extent and is_closed(next, start.extent) }
    and every short in 0..starts.size, long in short..starts.size {
      starts[long].extent <= starts[short].extent
    }
}

spec fn ending_of(state: Recent?) -> Ending? { (try state).ending }

spec fn is_next_recent(
  restrictions: Restrictions,
  kinds: [Kind],
  state: Recent?,
  symbol: Int,
  next: Recent?,
) -> Bool {
  some(recent) = state else return next is none
  is_repeat = symbol == kinds.size
  if is_repeat and recent.run_kind is none { return next is none }
  kind = if is_repeat and recent.run_kind is some(last) { last } else { symbol }
  0 <= kind < kinds.size
    and restrictions.is_next(recent.ending, kinds[kind].traits, is_repeat, ending_of(next))
    and if next is some(after) {
      if after.ending.run > 0 {
        after.run_kind is some(same) and same == kind
      } else {
        after.run_kind is none
      }
    } else {
      true
    }
}

spec fn Source.gave_recent(self, recent: Automaton<Recent?>) -> Bool {
  opaque
  recent.is_complete(@kinds.size + 1)
    and recent.states[0] == Recent {}
    and every state, row in recent.next {
      every symbol, target in row {
        is_next_recent(@restrictions, @kinds, recent.states[state], symbol, recent.states[target])
      }
    }
}

// This has a value for any number, as the claims on layers need.
pub spec fn Machine.extent_at(self, left: Int) -> Int {
  claim result <= @owed.states.size

  if 0 <= left < @starts.size { @starts[left].extent } else { 0 }
}

// Says that the place's states exist, and that any run in progress is of its last letter's kind.
pub spec fn Machine.has_place(self, place: Place) -> Bool {
  place.owed < @owed.states.size
    and place.recent < @recent.states.size
    and if @run_kind(place.recent) is some(kind) {
      place.previous is some(letter) and letter < @kind_of.size and @kind_of[letter] == kind
    } else {
      true
    }
}

// Says that this is the right place for the prefix, in a password that will have this length.
pub spec fn Machine.is_at(self, place: Place, prefix: [Char], length: Int) -> Bool {
  opaque
  @has_place(place)
    and place.owed < @extent_at(length)
    and debts.tracks(@owed.states[place.owed], @source.requirements, length, prefix)
    and @source.restrictions.tracks(ending_of(@recent.states[place.recent]), prefix)
    and (if @recent.states[place.recent] is some(recent) {
      (recent.run_kind is none) == (recent.ending.run == 0)
    } else {
      true
    })
    and (if place.previous is some(letter) {
      letter < @kind_of.size and prefix.last() == @policy.alphabet[letter]
    } else {
      prefix.size == 0
    })
    and every c in prefix { @policy.alphabet.has(c) }
}

// So the layer for `left` letters has a row for the place.
pub proof fn Machine.place_is_within_extent(
  self,
  place: Place,
  prefix: Prefix,
  length: Size,
  left: Int,
) {
  require @is_at(place, prefix.chars, length), 0 <= left <= length <= @policy.max_length
  claim @has_place(place) and place.owed < @extent_at(left)
}

pub proof fn Machine.step_has_place(self, place: Place, letter: Size) {
  require @has_place(place), letter < @kind_of.size
  claim @has_place(@step(place, letter))
}

pub proof fn Machine.step_is_right(self, place: Place, prefix: [Char], length: Size, letter: Size) {
  require @is_at(place, prefix, length), letter < @kind_of.size
  claim @has_place(place)
    and @is_at(@step(place, letter), prefix + [@policy.alphabet[letter]], length)

  unfold @is_at(place, prefix, length)
  @step_has_place(place, letter)
  c = @policy.alphabet[letter]
  kind = @kind_of[letter]
  next = @step(place, letter)
  prove is_kind_of(@source.kinds[kind], c, @source.requirements, @source.restrictions) by {
    unfold @source.is_from(@policy, @kind_of)
  }

  prove debts.tracks(@owed.states[next.owed], @source.requirements, length, prefix + [c]) by {
    unfold @source.gave_owed(@owed)
    debts.follow(
      @owed.states[place.owed],
      @source.kinds[kind].pays,
      @owed.states[next.owed],
      @source.requirements,
      length,
      Prefix { chars: prefix },
      c,
    )
  }

  prove next.owed < @extent_at(length) by { unfold are_nested(@starts, @owed.next) }
  if place.previous is some(previous) { letters_are_in_order(@policy.alphabet, previous, letter) }
  is_repeat = place.previous == letter and @run_kind(place.recent) is not none
  symbol = if is_repeat { @kind_sizes.size } else { kind }
  before = @recent.states[place.recent]
  after = @recent.states[next.recent]
  prove is_next_recent(@source.restrictions, @source.kinds, before, symbol, after) by {
    unfold @source.gave_recent(@recent)
  }

  prove @source.restrictions.tracks(ending_of(after), prefix + [c]) by {
    if before is some(recent) {
      @source.restrictions.follow(
        recent.ending,
        @source.kinds[kind].traits,
        is_repeat,
        ending_of(after),
        Prefix { chars: prefix },
        c,
      )
    } else {
      @source.restrictions.broken_stays_broken(prefix, c)
    }
  }

  unfold @is_at(next, prefix + [c], length)
}

pub proof fn Machine.accepts_the_permitted(self, place: Place, prefix: [Char]) {
  require @is_at(place, prefix, prefix.size), prefix.size <= @policy.max_length
  claim @has_place(place)
  claim @policy.permits(prefix)
    == (@policy.allows_length(prefix.size) and @accepts(place.owed, place.recent))

  // Each half of the machine answers for its own rules.
  debts.settled_when_all_are_met(@owed.states[place.owed], @source.requirements, prefix)
  @source.restrictions.alive_when_all_hold(@policy, ending_of(@recent.states[place.recent]), prefix)
}
