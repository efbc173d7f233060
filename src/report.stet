// Lays out an audit for people to read. Only the figures in bits are rounded.
import big { Nat }
import unicode
import ./audit { Audit, Finding }
import ./policy { Policy }

const impossible_note = """
  No password meets this policy. A rule marked "blocks all" is one whose removal would allow some.
  """

const redundant_note = """
  Removing any one redundant rule changes nothing. Two of them may cover for each other, so count
  again after each removal.
  """

// The count may be too large for a float, so this takes the logarithm of its leading bits.
fn bits(count: Nat) -> F64 {
  require not count.is_zero()

  dropped = max(count.bit_length() - 53, 0)
  leading = count.shr(dropped).to_u64() else panic("53 bits fit")
  F64(leading).log2() + F64(dropped)
}

fn exact(count: Nat) -> Text { count.decimal().with_commas() }

fn cost(total: Nat, finding: Finding) -> Text {
  if finding.is_redundant { return "redundant" }
  if total.is_zero() { return "blocks all" }

  // A rule that bars anything at all mustn't look free.
  lost = bits(finding.total_without) - bits(total)
  if lost < 0.01 { "< 0.01 bits" } else { "{lost.to_fixed(2)} bits" }
}

fn length_table(audit: Audit) -> Text {
  var rows: List<List<Text>> = [["Length", "Bits", "Passwords"]]
  for length, count in audit.by_length {
    if not count.is_zero() {
      rows.push(["{length}", bits(count).to_fixed(2), exact(count)])
    }
  }

  unicode.format_table(rows, [:right, :right])
}

fn rule_table(policy: Policy, audit: Audit) -> Text {
  var rows: List<List<Text>> = [["Line", "Rule", "Cost", "Passwords without it"]]
  for at, rule in policy.rules {
    finding = audit.findings[at]
    rows.push(["{rule.line}", rule.text, cost(audit.total, finding), exact(finding.total_without)])
  }

  unicode.format_table(rows, [:right, :left, :right])
}

pub fn text(policy: Policy, audit: Audit) -> Text {
  var out = "Characters: {policy.alphabet.size.with_commas()}\nPasswords: {exact(audit.total)}"
  if not audit.total.is_zero() {
    out += " ({bits(audit.total).to_fixed(2)} bits)\n\n{length_table(audit).trim_end()}"
  }

  if not policy.rules.is_empty() { out += "\n\n{rule_table(policy, audit).trim_end()}" }
  if audit.total.is_zero() { out += "\n\n{impossible_note}" }
  if audit.findings.count(finding => finding.is_redundant) > 1 { out += "\n\n{redundant_note}" }
  out
}

test "a count too large for a float still has a size in bits" {
  expect bits(Nat.from_u64(1)) == 0.0
  expect bits(Nat.from_u64(10).pow(1000)).to_fixed(2) == "3321.93"
}

test "a tiny cost isn't shown as none" {
  total = Nat.from_u64(10).pow(40)
  finding = Finding { total_without: total.add(Nat.from_u64(1)), is_redundant: false }
  expect cost(total, finding) == "< 0.01 bits"
}
