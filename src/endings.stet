// Tracks the last few characters of a prefix, as far as bans and repeat limits care about them.
import unicode
import ./fragments { Fragments }
import ./policy { Policy, Prefix, RepeatLimit, RunLimit, caseless, folded, has_long_run, last_run }

part proofs/endings

pub data Restrictions { exact: Fragments, any_case: Fragments, limits: List<RepeatLimit> }

// All that the restrictions can tell about a character.
pub data Traits { exact: Char?, any_case: Char?, run_limit: RunLimit? }

// `run` is how many times in a row the last character has appeared, or 0 if it has no limit.
pub data Ending { exact: List<Char> = [], any_case: List<Char> = [], run: Size = 0 }

pub fn Restrictions.new(policy: Policy) -> Restrictions {
  claim result.are_from(policy)

  exact =
    policy.rules.filter_map(rule => if rule.demand is :ban(text) { text.list() } else { none })
  any_case = policy.rules.filter_map(rule => {
    if rule.demand is :ban_any_case(text) { folded(text) } else { none }
  })

  // A limit that's out of reach is left out, so that its size costs nothing.
  limits = policy.rules.filter_map(rule => {
    :max_repeat(limit) = rule.demand else return none
    if rule.demand.is_out_of_reach(policy.max_length) { none } else { limit }
  })

  Restrictions { exact: Fragments(exact), any_case: Fragments(any_case), limits }
}

pub fn Restrictions.traits_of(self, c: Char) -> Traits {
  claim @has_traits(c, result)

  Traits {
    exact: @exact.relevant(c),
    any_case: @any_case.relevant(unicode.fold_char(c)),
    run_limit: @limits.filter(limit => limit.covers(c)).map(limit => limit.most).min(),
  }
}

// Returns the ending after one more character, or none if that breaks a restriction.
pub fn Restrictions.after(self, ending: Ending, traits: Traits, is_repeat: Bool) -> Ending? {
  claim @is_next(ending, traits, is_repeat, result)

  exact = @exact.tail_after(ending.exact, traits.exact)
  any_case = @any_case.tail_after(ending.any_case, traits.any_case)
  run: Size = if traits.run_limit is none { 0 } else if is_repeat { ending.run + 1 } else { 1 }
  proof @parts_make_next(ending, traits, is_repeat, exact, any_case, run)

  if traits.run_limit is some(most) and run > most { return none }
  Ending { exact: try exact, any_case: try any_case, run }
}
