import ./helpers { nat }
import ./policy_file
import ./small_policies { SmallPolicy }

test "each recount is what listing every string finds without that rule" (small: SmallPolicy) {
  audit = Audit(small.parsed())
  passwords = small.passwords()
  expect audit.findings.size == small.rules.size
  for at, finding in audit.findings {
    others = small.without_rule(at).passwords()
    expect finding.total == nat(others.size)
    expect finding.is_redundant == (others == passwords)
  }
}

fn redundant_rules(rules: Str) -> Text {
  policy =
    policy_file.parse("class lower a-z\nclass digit 0-9\nclass hex 0-9 a-f\nmax-length 20\n{rules}")
  audit = Audit(policy)
  var flagged = List<Text>()
  for at, rule in policy.rules {
    if audit.findings[at].is_redundant { flagged.push(rule.text) }
  }

  flagged.join(", ")
}

test redundant_rules {
  "at-least 1 digit\nat-least 1 hex"                 => "at-least 1 hex"
  "at-least 1 digit\nat-least 2 hex"                 => ""
  "min-length 2\nat-least 1 lower\nat-least 1 digit" => "min-length 2"
  "ban pass\nban password\nban PASS"                 => "ban password, ban PASS"
  "max-repeat 2\nban 000\nmax-repeat 20"             => "ban 000, max-repeat 20"
  "ban a\nban a"                                     => "ban a, ban a"
}

test "a rule that bars one password in 10^31 isn't redundant" {
  expect redundant_rules("ban abcdefghijklmnopqrst") == ""
}
