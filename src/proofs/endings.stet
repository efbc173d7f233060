// Why an ending is all that bans and repeat limits need of a prefix.
part of endings

// Says that these are the policy's bans, and those of its limits that can be exceeded.
pub spec fn Restrictions.are_from(self, policy: Policy) -> Bool {
  (every rule in policy.rules {
    match rule.demand {
      :ban(text) => @exact.banned.has(text)
      :ban_any_case(text) => @any_case.banned.has(caseless(text))
      :max_repeat(limit) => limit.most >= policy.max_length
        or any kept in @limits { identical(kept, limit) }
      :min_length(_) | :mix(_) => true
    }
  })
    and every fragment in @exact.banned {
      any rule in policy.rules { rule.demand is :ban(text) and text == fragment }
    }
    and every fragment in @any_case.banned {
      any rule in policy.rules {
        rule.demand is :ban_any_case(text) and caseless(text) == fragment
      }
    }
    and every kept in @limits {
      any rule in policy.rules { rule.demand is :max_repeat(limit) and identical(kept, limit) }
    }
}

pub spec fn Restrictions.is_limited(self, c: Char) -> Bool {
  any limit in @limits { limit.covers(c) }
}

pub spec fn Restrictions.has_traits(self, c: Char, traits: Traits) -> Bool {
  fragments.stands_for(@exact.banned, traits.exact, c)
    and fragments.stands_for(@any_case.banned, traits.any_case, unicode.fold_char(c))
    and (traits.run_limit is not none) == @is_limited(c)
    and if traits.run_limit is some(most) {
      every limit in @limits { not limit.covers(c) or most <= limit.most }
        and any limit in @limits { limit.covers(c) and limit.most == most }
    } else {
      true
    }
}

pub spec fn Restrictions.has_long_run(self, text: [Char]) -> Bool {
  any limit in @limits { has_long_run(text, limit) }
}

pub spec fn Restrictions.are_broken_by(self, text: [Char]) -> Bool {
  @has_long_run(text)
    or fragments.has_one(@exact.banned, text)
    or fragments.has_one(@any_case.banned, caseless(text))
}

// Says that `state` is the prefix's ending, or is none if the prefix breaks a restriction.
pub spec fn Restrictions.tracks(self, state: Ending?, prefix: [Char]) -> Bool {
  opaque
  some(ending) = state else return @are_broken_by(prefix)
  fragments.tracks(@exact.banned, ending.exact, prefix)
    and fragments.tracks(@any_case.banned, ending.any_case, caseless(prefix))
    and not @has_long_run(prefix)
    and ending.run == if prefix.last() is some(c) and @is_limited(c) { last_run(prefix) } else { 0 }
}

// Says that `next` is right for any prefix that `ending` was, after a character with these traits.
pub spec fn Restrictions.is_next(
  self,
  ending: Ending,
  traits: Traits,
  is_repeat: Bool,
  next: Ending?,
) -> Bool {
  every prefix: Prefix, c: Char {
    if @tracks(ending, prefix.chars)
        and @has_traits(c, traits)
        and is_repeat == (ending.run > 0 and prefix.chars.last() == c) {
      @tracks(next, prefix.chars + [c])
    }
  }
}

spec fn joined(traits: Traits, exact: List<Char>?, any_case: List<Char>?, run: Size) -> Ending? {
  if traits.run_limit is some(most) and run > most { return none }
  Ending { exact: try exact, any_case: try any_case, run }
}

proof fn Restrictions.parts_make_next(
  self,
  ending: Ending,
  traits: Traits,
  is_repeat: Bool,
  exact: List<Char>?,
  any_case: List<Char>?,
  run: Size,
) {
  require every c: Char {
    if fragments.stands_for(@exact.banned, traits.exact, c) {
      fragments.is_next_tail(@exact.banned, exact, ending.exact + [c])
    }
  }

  require every c: Char {
    if fragments.stands_for(@any_case.banned, traits.any_case, c) {
      fragments.is_next_tail(@any_case.banned, any_case, ending.any_case + [c])
    }
  }

  require run == if traits.run_limit is none { 0 } else if is_repeat { ending.run + 1 } else { 1 }
  claim @is_next(ending, traits, is_repeat, joined(traits, exact, any_case, run))

  next = joined(traits, exact, any_case, run)
  prove every prefix: Prefix, c: Char {
    if @tracks(ending, prefix.chars)
        and @has_traits(c, traits)
        and is_repeat == (ending.run > 0 and prefix.chars.last() == c) {
      @tracks(next, prefix.chars + [c])
    }
  } by {
    unfold @tracks(ending, prefix.chars)
    fragments.tail_is_enough(@exact.banned, ending.exact, prefix.chars, c, exact)
    fragments.tail_is_enough(
      @any_case.banned,
      ending.any_case,
      caseless(prefix.chars),
      unicode.fold_char(c),
      any_case,
    )
  }
}

pub proof fn Restrictions.broken_stays_broken(self, prefix: [Char], c: Char) {
  require @tracks(none, prefix)
  claim @tracks(none, prefix + [c])
}

pub proof fn Restrictions.alive_when_all_hold(
  self,
  policy: Policy,
  state: Ending?,
  prefix: [Char],
) {
  require @are_from(policy), @tracks(state, prefix), prefix.size <= policy.max_length
  claim (state is not none) == every rule in policy.rules {
    rule.demand is :min_length(_) | :mix(_) or rule.demand.holds(prefix)
  }
}

pub proof fn Restrictions.follow(
  self,
  ending: Ending,
  traits: Traits,
  is_repeat: Bool,
  next: Ending?,
  prefix: Prefix,
  c: Char,
) {
  require @is_next(ending, traits, is_repeat, next),
    @tracks(ending, prefix.chars),
    @has_traits(c, traits)
  require is_repeat == (ending.run > 0 and prefix.chars.last() == c)
  claim @tracks(next, prefix.chars + [c])
}
