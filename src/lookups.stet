// Looks up passwords and numbers, without paying for limits that only longer passwords can exceed.
//
// A `Numbering` tracks each limit that's within reach at max-length, which can make it huge. But
// lowering max-length changes no remaining password's number, so `Lookups` keeps a `Numbering` of
// the policy under a lower one, and starts the count again when that's too low.
import big { Nat }
import ./numbering { Numbering, block_start, first_number, rank, rank_is_in_its_length }
import ./policy { Policy, agreement_keeps_the_count }

part proofs/lookups

// The number isn't below the total.
pub data OutOfRange { total: Nat }

// Answers `password` and `number`, and keeps its counts from one lookup to the next.
pub type Lookups {
  pub readonly policy: Policy,
  so_far: Numbering? = none,  // none until a lookup needs it
}
  claim if @so_far is some(so_far) { so_far.policy.is_shortened_from(@policy) }
  claim if @so_far is some(so_far) { ends_at_a_limit(@policy, so_far.policy.max_length) }

pub fn Lookups.new(take policy: Policy) -> Lookups {
  claim identical(result.policy, old policy)

  Lookups { policy }
}

// Returns the policy with a max-length of at least `length`. That's as high as it can be without
// bringing another limit within reach, so that longer lookups seldom have to start again.
fn shortened_for(policy: Policy, length: Size) -> Policy {
  proved require length <= policy.max_length
  claim result.is_shortened_from(policy) and length <= result.max_length
  claim ends_at_a_limit(policy, result.max_length)
  claim every rule in policy.rules {
    rule.demand.is_within_reach(result.max_length) == rule.demand.is_within_reach(length)
  }

  var max_length = policy.max_length
  for rule in policy.rules {
    most = rule.demand.limit() else continue
    if rule.demand.is_out_of_reach(length) and not rule.demand.is_out_of_reach(max_length) {
      max_length = most
    }
  }

  Policy { ..policy, max_length }
}

// Makes sure that `so_far` numbers the passwords of this length. Only this starts the count again.
fn Lookups.cover(edit self, length: Size) {
  proved require length <= @policy.max_length
  claim identical(@policy, old @policy)
  claim @so_far is some(so_far) and length <= so_far.policy.max_length
  claim if old @so_far is some(before) and length <= before.policy.max_length {
    identical(self, old self)
  }

  if @so_far is some(so_far) and length <= so_far.policy.max_length { return }

  @so_far = none  // This frees the old layers before the new ones are counted.
  @so_far = Numbering(shortened_for(@policy, length))
}

// The length of the password that has this number. If there's none, it takes every length to tell.
pub spec fn length_at(policy: Policy, number: Int) -> Int {
  last_length_begun(policy, number, policy.max_length)
}

// Returns the password that has this number.
pub fn Lookups.password(edit self, number: Nat) -> List<Char> {
  claim succeeds == (number.value() < @policy.count())
  claim if succeeds {
    @policy.permits(result) and rank(@policy, result) == number.value()
  }

  claim identical(@policy, old @policy)
  claim if succeeds { result.size == length_at(@policy, number.value()) }
  claim before Numbering.count_one_further(numbering) {
    numbering.needs_next_layer(length_at(old @policy, number.value()))
  }

  var length = min(@policy.min_length(), @policy.max_length)
  loop {
    invariant length <= @policy.max_length and identical(@policy, old @policy) and @is_up_to_date()

    // Each pass after the first starts just beyond the last, whose numbers were all too low.
    invariant Numbering.count_one_further never called
      or (@so_far is some(so_far)
        and length == so_far.policy.max_length + 1
        and @policy.count_shorter_than(length) <= number.value())

    @cover(length)
    edit so_far = @so_far else panic("the length is covered")
    proof keeps_the_first_numbers(@policy, so_far.policy)
    proof keeps_length_at(@policy, so_far.policy, number.value())
    prove every Numbering.count_one_further(earlier) returned _ {
      so_far.has_another_limit_than(earlier, length_at(@policy, number.value()))
    }

    if so_far.password(number) is some(found) {
      proof keeps_rank(@policy, so_far.policy, found)
      proof length_at_its_rank(@policy, found)
      return found
    }

    if so_far.policy.max_length == @policy.max_length { fail OutOfRange { total: so_far.total() } }
    length = so_far.policy.max_length + 1
  }
}

// Returns the password's number, or fails with the policy's objection to it.
pub fn Lookups.number_of(edit self, password: [Char]) -> Nat {
  claim succeeds == @policy.permits(password)
  claim if succeeds { result.value() == rank(@policy, password) }
  claim identical(@policy, old @policy)
  claim @is_up_to_date() and @goes_on_from(old self)
  claim before Numbering.count_one_further(next) {
    (old @policy).permits(password) and (old self).may_go_on_with(next, password.size)
  }

  // Unless another limit has come within reach, it only counts the lengths that are new.
  claim if succeeds and old @so_far is some(so_far) and password.size <= so_far.policy.max_length {
    Numbering.count_one_further.calls.size == max(password.size - so_far.counted_to(), 0)
  }

  if @policy.objection_to(password) is some(objection) { fail objection }

  @cover(password.size)
  edit so_far = @so_far else panic("the length is covered")
  proof keeps_rank(@policy, so_far.policy, password)  // Its number is the same under both.
  so_far.number_of(password)
}
