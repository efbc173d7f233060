// Lays out an audit for people to read. Only the figures in bits are rounded.
import big { Nat }
import unicode
import ./audit { Audit, Finding }
import ./policy { Policy, Rule }

const redundant_note = """
  Removing any one redundant rule changes nothing. Two of them may cover for each other, so count
  again after each removal.
  """

// The count may be too large for a float, so this takes the logarithm of its leading bits.
fn bits(count: Nat) -> F64 {
  require not count.is_zero()

  dropped = max(count.bit_length() - 53, 0)
  leading = count.shr(dropped).to_u64() else panic("53 bits fit")
  F64(leading).log2() + F64(dropped)
}

fn exact(count: Nat) -> Text {
  claim result == decimal_with_commas(count.value())

  count.decimal().with_commas()
}

fn bits_lost(with_rule: Nat, without_rule: Nat) -> Text {
  if without_rule == with_rule { return "nothing" }
  if with_rule.is_zero() { return "blocks all" }

  // A rule that bars anything at all mustn't look free.
  lost = bits(without_rule) - bits(with_rule)
  if lost < 0.01 { "< 0.01 bits" } else { "{lost.to_fixed(2)} bits" }
}

// A rule that costs nothing at one length may be needed at another, so that doesn't make it
// redundant.
fn cost(audit: Audit, finding: Finding, length: Size?) -> Text {
  claim (result == "redundant") == finding.is_redundant

  if finding.is_redundant { return "redundant" }
  bits_lost(audit.count_at(length), finding.count_at(length))
}

// Returns the shortest length that has passwords, unless it's the only one. The longest passwords
// make up most of a total, which hides what a rule costs people who choose short ones.
fn shortest_of_several(audit: Audit) -> Size? {
  if audit.by_length.count(count => not count.is_zero()) < 2 { return none }
  try audit.by_length.find_where(count => not count.is_zero())
}

fn length_table(audit: Audit) -> Text {
  var rows: List<List<Text>> = [["Length", "Bits", "Passwords"]]
  for length, count in audit.by_length {
    if not count.is_zero() {
      rows.push(["{length}", bits(count).to_fixed(2), exact(count)])
    }
  }

  unicode.format_table(rows, [:right, :right])
}

// Says that the row names this rule, calls it redundant only if it is, and ends with its recount.
spec fn shows(row: [Text], rule: Rule, finding: Finding, length: Size?) -> Bool {
  row.size >= 4
    and row[0] == signed_decimal(rule.line)
    and row[1] == rule.text
    and (row[2] == "redundant") == finding.is_redundant
    and row[row.size - 1] == decimal_with_commas(finding.count_at(length).value())
}

fn rule_row(
  audit: Audit,
  length: Size?,
  shortest: Size?,
  rule: Rule,
  finding: Finding,
) -> List<Text> {
  claim shows(result, rule, finding, length)

  var row: List<Text> = ["{rule.line}", rule.text, cost(audit, finding, length)]
  if shortest is some(size) {
    row.push(bits_lost(audit.by_length[size], finding.by_length[size]))
  }

  row.push(exact(finding.count_at(length)))
  row
}

fn rule_table(policy: Policy, audit: Audit, length: Size?) -> Text {
  require audit.findings.size == policy.rules.size
  claim last unicode.format_table returned laid_out and laid_out == result
  claim before unicode.format_table(rows, _) {
    rows.size == policy.rules.size + 1
      and every at, rule in policy.rules { shows(rows[at + 1], rule, audit.findings[at], length) }
  }

  shortest = if length is none { shortest_of_several(audit) } else { none }
  var header: List<Text> = ["Line", "Rule", "Cost"]
  if shortest is some(size) { header.push("At length {size}") }
  header.push("Passwords without it")

  var rows: List<List<Text>> = [header]
  for at, rule in policy.rules {
    rows.push(rule_row(audit, length, shortest, rule, audit.findings[at]))
  }

  unicode.format_table(rows, [:right])
}

fn impossible_note(audit: Audit, length: Size?) -> Text {
  if length is some(size) {
    "No password of length {size} meets this policy."
  } else if audit.findings.all(finding => finding.is_redundant) {
    "No password meets this policy, and removing just one rule wouldn't change that."
  } else {
    `No password meets this policy. Removing any rule marked "blocks all" would allow some.`
  }
}

// With a length, the report is on the passwords of that length alone.
pub fn text(policy: Policy, audit: Audit, length: Size? = none) -> Text {
  // The count is the whole of its figure, so no more digits follow it.
  spec heading = "Characters: ".bytes
    + decimal_with_commas(policy.alphabet.size)
    + "\nPasswords".bytes
    + (if length is some(size) { " of length ".bytes + decimal(size) } else { [] })
    + ": ".bytes
    + decimal_with_commas(audit.count_at(length).value())
  claim result.bytes.starts_with(heading)
  claim result.size == heading.size or result.bytes[heading.size] is ' ' | '\n'
  claim policy.rules.is_empty() or rule_table(policy, audit, length) called

  count = audit.count_at(length)
  var out = "Characters: {policy.alphabet.size.with_commas()}\nPasswords"
  if length is some(size) { out += " of length {size}" }
  out += ": {exact(count)}"
  if not count.is_zero() {
    out += " ({bits(count).to_fixed(2)} bits)"
    if length is none { out += "\n\n{length_table(audit).trim_end()}" }
  }

  if not policy.rules.is_empty() { out += "\n\n{rule_table(policy, audit, length).trim_end()}" }
  if count.is_zero() { out += "\n\n{impossible_note(audit, length)}" }
  if audit.findings.count(finding => finding.is_redundant) > 1 { out += "\n\n{redundant_note}" }
  out
}
