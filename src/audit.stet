// Finds what each rule costs, by counting again without it.
import big { Nat }
import parallel
import ./counting
import ./policy { Policy }

// The counts without one rule.
pub data Finding { by_length: List<Nat>, total: Nat, is_redundant: Bool }

// There's a count for each length from 0, and a finding for each of the policy's rules.
pub data Audit { by_length: List<Nat>, total: Nat, findings: List<Finding> }

fn recount(policy: Policy, total_with_rule: Nat, at: Size) -> Finding {
  by_length = counting.by_length(policy.without_rule(at))
  total = counting.sum(by_length)
  Finding { is_redundant: total.compare(total_with_rule) == 0, by_length, total }
}

pub fn Audit.new(policy: Policy) -> Audit {
  by_length = counting.by_length(policy)
  total = counting.sum(by_length)
  findings = parallel.filled_by(policy.rules.size, at => recount(policy, total, at))
  Audit { by_length, total, findings }
}
