// `count`, over all lengths and then with --length.
import big { Nat }
import server/scenarios { CommandResult, run_command, write_file }
import ../main { printed_count, with_tool }
import ./policies { four_classes, tiered }

test "count prints the total alone" with scenarios {
  with_tool(() => {
    expect run_command("count small") == CommandResult { stdout: "6\n" }
    expect run_command("count impossible") == CommandResult { stdout: "0\n" }
  })
}

test "count takes three of four classes" with scenarios {
  policy = """
    {four_classes}
    max-length 14
    min-length 8
    at-least-classes 3 lower upper digit symbol
    """

  with_tool(() => {
    write_file("p", policy)
    expect run_command("count p") == CommandResult { stdout: "4239385974078289109930409984\n" }
  })
}

test "count takes tiers" with scenarios {
  with_tool(() => {
    write_file("p", tiered)
    expect run_command("count p")
      == CommandResult { stdout: "228935631494193666998143411801564397339982790656\n" }
  })
}

test "count --length counts the passwords of that length alone" with scenarios {
  with_tool(() => {
    write_file("p", tiered)
    expect run_command("count p --length 12")
      == CommandResult { stdout: "335887876808164592271360\n" }
  })
}

test "a length that has no passwords has a count of 0, however great it is" with scenarios {
  with_tool(() => {
    write_file("p", tiered)
    for length in [0, 7, 25, 1_000_000_000, 72_057_594_037_927_936] {
      expect run_command("count p --length {length}") == CommandResult { stdout: "0\n" }
    }
  })
}

test "count --length 0 asks about the empty password" with scenarios {
  with_tool(() => {
    write_file("p", "class lower ab\nmax-length 3\nat-most 1 lower\nban b\n")
    expect run_command("count p --length 0") == CommandResult { stdout: "1\n" }
  })
}

test "the counts at each length add up to the total" with scenarios {
  with_tool(() => {
    write_file("p", tiered)
    var sum = Nat.zero()
    for length in 0..=24 { sum = sum.add(printed_count("p --length {length}")) }
    expect sum == printed_count("p")
  })
}
