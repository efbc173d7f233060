import ./small_policies { SmallPolicy }

test "a count too large for a float still has a size in bits" {
  expect bits(Nat.from_u64(1)) == 0.0
  expect bits(Nat.from_u64(10).pow(1000)).to_fixed(2) == "3321.93"
}

test "a tiny cost isn't shown as none" {
  total = Nat.from_u64(10).pow(40)
  expect bits_lost(total, total.add(Nat.from_u64(1))) == "< 0.01 bits"
}

// Returns the cells of the table whose heading starts with this word, or no rows if there's none.
fn table_in(report: Str, heading: Str) -> List<List<Text>> {
  block =
    report.split_text("\n\n").first_where(each_one => each_one.starts_with(heading)) else return []
  block.lines()[1..].map(
    line => line.split_text("  ").filter(cell => not cell.is_blank()).map(cell => "{cell.trim()}")
  )
}

fn model_cost(with_rule: Int, without_rule: Int) -> Text {
  if without_rule == with_rule { return "nothing" }
  if with_rule == 0 { return "blocks all" }
  lost = F64(without_rule).log2() - F64(with_rule).log2()
  if lost < 0.01 { "< 0.01 bits" } else { "{lost.to_fixed(2)} bits" }
}

test "every figure in a report is what listing every string finds" (small: SmallPolicy) {
  policy = small.parsed()
  report = text(policy, Audit(policy))
  passwords = small.passwords()
  total = passwords.size
  in_bits = if total > 0 { " ({F64(total).log2().to_fixed(2)} bits)" } else { "" }
  expect report.lines()[1] == "Passwords: {total}{in_bits}"

  lengths = passwords.chunks_by(password => password.size).map(same => (same[0].size, same.size))
  expect table_in(report, "Length") == lengths.map(
    ((length, count)) => ["{length}", F64(count).log2().to_fixed(2), "{count}"].list()
  )

  rows = table_in(report, "Line")
  expect rows.size == small.rules.size
  for at, row in rows {
    others = small.without_rule(at).passwords()
    expect row[1] == small.file().lines()[(row[0].to_int() else 0) - 1] and row[0] == "{at + 6}"

    var figures: List<Text> = [
      if others == passwords { "redundant" } else { model_cost(total, others.size) },
    ]
    if lengths is [(shortest, count), _, ..] {
      figures.push(model_cost(count, others.count(password => password.size == shortest)))
    }

    expect row[2..] == figures + ["{others.size}"]
  }
}

test "every figure in a report on one length is what listing every string finds" (
  small: SmallPolicy,
) {
  policy = small.parsed()
  audit = Audit(policy)
  passwords = small.passwords()
  without_each = List.filled_by(small.rules.size, at => small.without_rule(at).passwords())

  for length in 0..=small.max_length + 1 {
    report = text(policy, audit, length)
    count = passwords.count(password => password.size == length)
    in_bits = if count > 0 { " ({F64(count).log2().to_fixed(2)} bits)" } else { "" }
    expect report.lines()[1] == "Passwords of length {length}: {count}{in_bits}"
    expect table_in(report, "Length").is_empty()
    expect report.lines().filter(line => line.starts_with("No password")).join("\n")
      == if count == 0 { "No password of length {length} meets this policy." } else { "" }

    rows = table_in(report, "Line")
    expect rows.size == small.rules.size
    for at, others in without_each {
      recount = others.count(password => password.size == length)
      figure = if others == passwords { "redundant" } else { model_cost(count, recount) }
      expect rows[at] == ["{at + 6}", "{small.file().lines()[at + 5]}", figure, "{recount}"]
    }
  }
}
