// Finds what each rule costs, by counting again without it.
import big { Nat }
import parallel
import ./counting
import ./policy { Policy }

pub data Finding { total_without: Nat, is_redundant: Bool }

// There's a count for each length from 0, and a finding for each of the policy's rules.
pub data Audit { by_length: List<Nat>, total: Nat, findings: List<Finding> }

fn recount(policy: Policy, total: Nat, at: Size) -> Finding {
  total_without = counting.total(policy.without_rule(at))
  Finding { is_redundant: total_without.compare(total) == 0, total_without }
}

pub fn Audit.new(policy: Policy) -> Audit {
  by_length = counting.by_length(policy)
  total = counting.sum(by_length)
  findings = parallel.filled_by(policy.rules.size, at => recount(policy, total, at))
  Audit { by_length, total, findings }
}
