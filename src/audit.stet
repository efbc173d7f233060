// Finds what each rule costs, by counting again without it.
import big { Nat }
import parallel
import ./counting
import ./policy { Policy, none_are_too_long }

part proofs/audit

// The counts without one rule.
pub data Finding { by_length: List<Nat>, total: Nat, is_redundant: Bool }

// There's a count for each length from 0, and a finding for each of the policy's rules.
pub data Audit { by_length: List<Nat>, total: Nat, findings: List<Finding> }

// Says that the finding is right about the rule at this position.
pub spec fn Finding.is_right(self, policy: Policy, at: Int) -> Bool {
  0 <= at < policy.rules.size
    and @is_right_for(policy, Policy { ..policy, rules: policy.rules.without(at) })
}

spec fn Finding.is_right_for(self, policy: Policy, relaxed: Policy) -> Bool {
  counting.are_counts_of(relaxed, @by_length)
    and @total.value() == relaxed.count()
    and @is_redundant == (relaxed.count() == policy.count())
}

fn recount(policy: Policy, total_with_rule: Nat, at: Size) -> Finding {
  proved require at < policy.rules.size, total_with_rule.value() == policy.count()
  claim result.is_right(policy, at)

  relaxed = policy.without_rule(at)
  by_length = counting.by_length(relaxed)
  total = counting.sum(by_length)
  Finding { is_redundant: total.compare(total_with_rule) == 0, by_length, total }
}

pub fn Audit.new(policy: Policy) -> Audit {
  claim counting.are_counts_of(policy, result.by_length) and result.total.value() == policy.count()
  claim result.findings.size == policy.rules.size
  claim every at, finding in result.findings { finding.is_right(policy, at) }

  by_length = counting.by_length(policy)
  total = counting.sum(by_length)
  findings = parallel.filled_by(policy.rules.size, at => recount(policy, total, at))
  Audit { by_length, total, findings }
}

// No password is longer than the last length that was counted.
fn count_among(by_length: [Nat], total: Nat, length: Size?) -> Nat {
  size = length else return total
  if size < by_length.size { by_length[size] } else { Nat.zero() }
}

// These give the count at one length, or the total if it's none.
pub fn Audit.count_at(self, length: Size?) -> Nat { count_among(@by_length, @total, length) }
pub fn Finding.count_at(self, length: Size?) -> Nat { count_among(@by_length, @total, length) }

// The harm would be for a report to disagree with `count`, which prints `Policy.count_at`.
pub proof fn a_report_agrees_with_count(policy: Policy, audit: Audit, length: Size?) {
  require counting.are_counts_of(policy, audit.by_length), audit.total.value() == policy.count()
  claim audit.count_at(length).value() == policy.count_at(length)

  if length is some(size) and size > policy.max_length { none_are_too_long(policy, [], size) }
}

// Or for a row to disagree with what it prints once that rule is deleted.
pub proof fn a_recount_agrees_with_count(
  policy: Policy,
  at: Size,
  finding: Finding,
  length: Size?,
) {
  require finding.is_right(policy, at)

  spec relaxed = Policy { ..policy, rules: policy.rules.without(at) }
  claim finding.count_at(length).value() == relaxed.count_at(length)

  if length is some(size) and size > policy.max_length { none_are_too_long(relaxed, [], size) }
}

// The harm would be to drop a rule on the report's advice, and so let in a password that it barred.
pub proof fn dropping_a_redundant_rule_is_safe(
  policy: Policy,
  at: Size,
  finding: Finding,
  password: List<Char>,
) {
  require finding.is_right(policy, at), finding.is_redundant

  spec relaxed = Policy { ..policy, rules: policy.rules.without(at) }
  claim relaxed.permits(password) == policy.permits(password)

  if relaxed.permits(password) and not policy.permits(password) {
    gains_at_prefix(policy, relaxed, password, 0)
    gains_in_all(policy, relaxed, password.size, policy.max_length + 1)
  }
}
