// Lays out an audit for people to read. Only the figures in bits are rounded.
import big { Nat }
import unicode
import ./audit { Audit, Finding }
import ./policy { Policy, Rule }

const redundant_note = """
  Removing any one redundant rule changes nothing. Two of them may cover for each other, so count
  again after each removal.
  """

// The count may be too large for a float, so this takes the logarithm of its leading bits.
fn bits(count: Nat) -> F64 {
  require not count.is_zero()

  dropped = max(count.bit_length() - 53, 0)
  leading = count.shr(dropped).to_u64() else panic("53 bits fit")
  F64(leading).log2() + F64(dropped)
}

fn exact(count: Nat) -> Text {
  claim result == decimal_with_commas(count.value())

  count.decimal().with_commas()
}

fn bits_lost(with_rule: Nat, without_rule: Nat) -> Text {
  if without_rule == with_rule { return "nothing" }
  if with_rule.is_zero() { return "blocks all" }

  // A rule that bars anything at all mustn't look free.
  lost = bits(without_rule) - bits(with_rule)
  if lost < 0.01 { "< 0.01 bits" } else { "{lost.to_fixed(2)} bits" }
}

fn cost(audit: Audit, finding: Finding) -> Text {
  claim (result == "redundant") == finding.is_redundant

  if finding.is_redundant { "redundant" } else { bits_lost(audit.total, finding.total) }
}

// Returns the shortest length that has passwords, unless it's the only one. The longest passwords
// make up most of a total, which hides what a rule costs people who choose short ones.
fn shortest_of_several(audit: Audit) -> Size? {
  if audit.by_length.count(count => not count.is_zero()) < 2 { return none }
  try audit.by_length.find_where(count => not count.is_zero())
}

fn length_table(audit: Audit) -> Text {
  var rows: List<List<Text>> = [["Length", "Bits", "Passwords"]]
  for length, count in audit.by_length {
    if not count.is_zero() {
      rows.push(["{length}", bits(count).to_fixed(2), exact(count)])
    }
  }

  unicode.format_table(rows, [:right, :right])
}

// Says that the row names this rule, calls it redundant only if it is, and ends with its recount.
spec fn shows(row: [Text], rule: Rule, finding: Finding) -> Bool {
  row.size >= 4
    and row[0] == signed_decimal(rule.line)
    and row[1] == rule.text
    and (row[2] == "redundant") == finding.is_redundant
    and row[row.size - 1] == decimal_with_commas(finding.total.value())
}

fn rule_row(audit: Audit, shortest: Size?, rule: Rule, finding: Finding) -> List<Text> {
  claim shows(result, rule, finding)

  var row: List<Text> = ["{rule.line}", rule.text, cost(audit, finding)]
  if shortest is some(length) {
    row.push(bits_lost(audit.by_length[length], finding.by_length[length]))
  }

  row.push(exact(finding.total))
  row
}

fn rule_table(policy: Policy, audit: Audit) -> Text {
  require audit.findings.size == policy.rules.size
  claim last unicode.format_table returned laid_out and laid_out == result
  claim before unicode.format_table(rows, _) {
    rows.size == policy.rules.size + 1
      and every at, rule in policy.rules { shows(rows[at + 1], rule, audit.findings[at]) }
  }

  shortest = shortest_of_several(audit)
  var header: List<Text> = ["Line", "Rule", "Cost"]
  if shortest is some(length) { header.push("At length {length}") }
  header.push("Passwords without it")

  var rows: List<List<Text>> = [header]
  for at, rule in policy.rules {
    rows.push(rule_row(audit, shortest, rule, audit.findings[at]))
  }

  unicode.format_table(rows, [:right])
}

fn impossible_note(audit: Audit) -> Str {
  if audit.findings.all(finding => finding.is_redundant) {
    "No password meets this policy, and removing just one rule wouldn't change that."
  } else {
    `No password meets this policy. Removing any rule marked "blocks all" would allow some.`
  }
}

pub fn text(policy: Policy, audit: Audit) -> Text {
  // The total is the whole of its figure, so no more digits follow it.
  spec heading = "Characters: ".bytes
    + decimal_with_commas(policy.alphabet.size)
    + "\nPasswords: ".bytes
    + decimal_with_commas(audit.total.value())
  claim result.bytes.starts_with(heading)
  claim result.size == heading.size or result.bytes[heading.size] is ' ' | '\n'
  claim policy.rules.is_empty() or rule_table(policy, audit) called

  var out = "Characters: {policy.alphabet.size.with_commas()}\nPasswords: {exact(audit.total)}"
  if not audit.total.is_zero() {
    out += " ({bits(audit.total).to_fixed(2)} bits)\n\n{length_table(audit).trim_end()}"
  }

  if not policy.rules.is_empty() { out += "\n\n{rule_table(policy, audit).trim_end()}" }
  if audit.total.is_zero() { out += "\n\n{impossible_note(audit)}" }
  if audit.findings.count(finding => finding.is_redundant) > 1 { out += "\n\n{redundant_note}" }
  out
}
