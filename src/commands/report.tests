// `report`, over all lengths and then with --length.
import server/scenarios { CommandResult, run_command, write_file }
import ../main { printed_count, with_tool }
import ./policies { contradictory, four_classes, tiered }

test "report shows the totals and each rule's cost" with scenarios {
  stdout = """
    Characters: 2
    Passwords: 6 (2.58 bits)

    Length  Bits  Passwords
         2  1.00  2
         3  2.00  4

    Line  Rule               Cost       At length 2  Passwords without it
       3  min-length 1       redundant  nothing      6
       5  at-least 1 letter  0.22 bits  nothing      7
       6  at-least 1 digit   0.58 bits  0.58 bits    9
       7  ban 11             0.42 bits  nothing      8

    """

  with_tool(() => {
    expect run_command("report small") == CommandResult { stdout }
  })
}

test "report names the rule that makes a policy impossible" with scenarios {
  stdout = """
    Characters: 10
    Passwords: 0

    Line  Rule              Cost        Passwords without it
       3  at-least 4 digit  blocks all  1,091
       4  ban 00            redundant   0

    No password meets this policy. Removing any rule marked "blocks all" would allow some.

    """

  with_tool(() => {
    expect run_command("report impossible") == CommandResult { stdout }
  })
}

test "report names both of two rules that contradict each other" with scenarios {
  stdout = """
    Characters: 4
    Passwords: 0

    Line  Rule              Cost        Passwords without it
       4  at-least 2 lower  blocks all  47
       5  at-least 3 digit  blocks all  198
       6  ban 12            redundant   0
       7  max-repeat 3      redundant   0

    No password meets this policy. Removing any rule marked "blocks all" would allow some.

    Removing any one redundant rule changes nothing. Two of them may cover for each other, so count
    again after each removal.

    """

  with_tool(() => {
    write_file("p", contradictory)
    expect run_command("report p") == CommandResult { stdout }
  })
}

test "report warns that two redundant rules may cover for each other" with scenarios {
  with_tool(() => {
    write_file("twice", "class x ab\nmax-length 2\nban a\nban a")
    expect run_command("report twice").stdout.contains("may cover for each other")
  })
}

test "report says when no single rule makes a policy impossible" with scenarios {
  with_tool(() => {
    write_file("twice", "class x ab\nmax-length 2\nmin-length 3\nat-least 3 x")
    expect run_command("report twice").stdout.contains("removing just one rule wouldn't change")
  })
}

test "report gives each rule on the mix one row, and removes it whole" with scenarios {
  policy = """
    class lower abc
    class digit 12
    class non-letter 12!
    max-length 5
    min-length 2
    at-least-classes 2 lower digit non-letter
    at-most 2 digit
    starts-with lower digit
    if-shorter-than 4 ends-with digit
    if-shorter-than 4 at-least 1 non-letter
    max-repeat 2
    """

  stdout = """
    Characters: 6
    Passwords: 5,407 (12.40 bits)

    Length   Bits  Passwords
         2   3.32  10
         3   5.70  52
         4   9.72  843
         5  12.14  4,502

    Line  Rule                                       Cost         At length 2  Passwords without it
       5  min-length 2                               < 0.01 bits  nothing      5,409
       6  at-least-classes 2 lower digit non-letter  0.06 bits    nothing      5,653
       7  at-most 2 digit                            0.34 bits    nothing      6,847
       8  starts-with lower digit                    0.31 bits    0.26 bits    6,698
       9  if-shorter-than 4 ends-with digit          0.03 bits    1.07 bits    5,511
      10  if-shorter-than 4 at-least 1 non-letter    redundant    nothing      5,407
      11  max-repeat 2                               0.07 bits    nothing      5,674

    """

  with_tool(() => {
    write_file("p", policy)
    expect run_command("report p") == CommandResult { stdout }
  })
}

test "report --length gives the costs at that length" with scenarios {
  policy = """
    {four_classes}
    max-length 24
    if-shorter-than 12 at-least 1 symbol
    if-shorter-than 16 at-least 1 digit
    if-shorter-than 20 at-least-classes 2 lower upper
    max-repeat 2
    """

  stdout = """
    Characters: 94
    Passwords of length 11: 3,309,966,643,339,594,967,040 (71.49 bits)

    Line  Rule                                               Cost         Passwords without it
       6  if-shorter-than 12 at-least 1 symbol               0.02 bits    3,354,136,677,070,201,882,080
       7  if-shorter-than 16 at-least 1 digit                0.51 bits    4,719,992,404,536,790,617,600
       8  if-shorter-than 20 at-least-classes 2 lower upper  0.10 bits    3,546,134,154,133,698,827,520
       9  max-repeat 2                                       < 0.01 bits  3,312,709,082,285,083,852,800

    """

  with_tool(() => {
    write_file("p", policy)
    expect run_command("report p --length 11") == CommandResult { stdout }
  })
}

test "report --length still flags a redundant rule" with scenarios {
  policy = """
    class lower abc
    class digit 12
    class non-letter 12!
    max-length 6
    at-least 1 digit
    at-least 1 non-letter
    starts-with lower
    if-shorter-than 5 ends-with lower digit
    ban a1
    """

  stdout = """
    Characters: 6
    Passwords of length 4: 334 (8.38 bits)

    Line  Rule                                     Cost       Passwords without it
       5  at-least 1 digit                         0.25 bits  397
       6  at-least 1 non-letter                    redundant  334
       7  starts-with lower                        1.25 bits  793
       8  if-shorter-than 5 ends-with lower digit  0.21 bits  385
       9  ban a1                                   0.25 bits  396

    """

  with_tool(() => {
    write_file("p", policy)
    expect run_command("report p --length 4") == CommandResult { stdout }
  })
}

test "report --length says when no password has that length" with scenarios {
  policy = """
    class lower ab
    class digit 123
    max-length 6
    at-least 2 lower
    at-least 2 digit
    """

  stdout = """
    Characters: 5
    Passwords of length 3: 0

    Line  Rule              Cost        Passwords without it
       4  at-least 2 lower  blocks all  81
       5  at-least 2 digit  blocks all  44

    No password of length 3 meets this policy.

    """

  with_tool(() => {
    write_file("p", policy)
    expect run_command("report p --length 3") == CommandResult { stdout }
  })
}

test "a rule that's only needed at other lengths costs nothing, and isn't called redundant"
    with scenarios {
  policy = """
    class lower ab
    class digit 1
    max-length 4
    min-length 2
    if-shorter-than 3 at-least 1 digit
    ban aaaa
    """

  stdout = """
    Characters: 3
    Passwords of length 3: 27 (4.75 bits)

    Line  Rule                                Cost     Passwords without it
       4  min-length 2                        nothing  27
       5  if-shorter-than 3 at-least 1 digit  nothing  27
       6  ban aaaa                            nothing  27

    """

  with_tool(() => {
    write_file("p", policy)
    expect run_command("report p --length 3") == CommandResult { stdout }
  })
}

test "report --length takes a length far above max-length" with scenarios {
  policy = """
    class x ab
    max-length 2
    ban a
    ban a
    min-length 1
    """

  stdout = """
    Characters: 2
    Passwords of length 1000000000: 0

    Line  Rule          Cost       Passwords without it
       3  ban a         redundant  0
       4  ban a         redundant  0
       5  min-length 1  nothing    0

    No password of length 1000000000 meets this policy.

    Removing any one redundant rule changes nothing. Two of them may cover for each other, so count
    again after each removal.

    """

  with_tool(() => {
    write_file("p", policy)
    expect run_command("report p --length 1000000000") == CommandResult { stdout }
  })
}

test "report --length has no table for a policy with no rules" with scenarios {
  with_tool(() => {
    write_file("p", "class x ab\nmax-length 10")
    expect run_command("report p --length 10")
      == CommandResult { stdout: "Characters: 2\nPasswords of length 10: 1,024 (10.00 bits)\n" }
    expect run_command("report p --length 0")
      == CommandResult { stdout: "Characters: 2\nPasswords of length 0: 1 (0.00 bits)\n" }
  })
}

test "a row's recount is what count --length prints once its line is deleted" with scenarios {
  length = each(0, 7, 8, 11, 12, 16, 20, 24, 25)
  with_tool(() => {
    write_file("p", tiered)
    rows = run_command("report p --length {length}").stdout.lines()[4..8].map(row => "{row}")
    lines = tiered.lines()
    for at, row in rows {
      line = at + 6
      write_file("without", (lines[..line - 1] + lines[line..]).join("\n"))
      expect row.words().first() == "{line}"
      expect row.words().last()
        == printed_count("without --length {length}").decimal().with_commas()
    }
  })
}
