// `number`.
import server/scenarios { CommandResult, run_command, write_file }
import ../main { failure, with_tool }
import ./policies { four_classes, han, three_limits, with_short_limits }

test "number answers each line, and says why a password is invalid" with scenarios {
  with_tool(() => {
    expect run_command("number small", input: "1a\naa1") == CommandResult { stdout: "0\n5\n" }

    answers = """
      invalid: it breaks ban 11 (line 7)
      1
      invalid: it's longer than max-length 3
      invalid: it has a character that's in no class
      invalid: it has a character that's in no class

      """

    expect run_command("number small", input: concat(["a11\na1\na1a1\nb1\n", [0xff]]))
      == CommandResult { ..failure(1, "4 invalid passwords"), stdout: answers }
  })
}

test "number takes Windows line endings, a blank line, or no input" with scenarios {
  with_tool(() => {
    expect run_command("number small") == CommandResult {}
    expect run_command("number small", input: "\u{feff}1a\r\naa1\r\n")
      == CommandResult { stdout: "0\n5\n" }

    stdout = "invalid: it breaks min-length 1 (line 3)\n0\n"
    expect run_command("number small", input: "\n1a\n")
      == CommandResult { ..failure(1, "1 invalid password"), stdout }
  })
}

test "number takes a policy and passwords that were both saved on Windows" with scenarios {
  policy = "class letter aAéÉ\nclass digit 1\nmax-length 4\nmax-repeat 1 digit\nban-any-case éa\n"
  stdout = """
    285
    0
    invalid: it's longer than max-length 4
    invalid: it has a character that's in no class
    invalid: it breaks ban-any-case éa (line 5)
    invalid: it breaks max-repeat 1 digit (line 4)
    230

    """

  with_tool(() => {
    write_file("p", "\u{feff}" + policy.replace("\n", "\r\n"))
    expect run_command("number p", input: "\u{feff}aaaa\r\n\r\nxxxxx\r\n1x\r\n1ÉA\r\n11éa\r\nAé1É")
      == CommandResult { ..failure(1, "4 invalid passwords"), stdout }
  })
}

test "number names the first line that's broken, of those that apply at that length"
    with scenarios {
  policy = """
    class lower ab
    class digit 1
    class symbol !
    max-length 5
    starts-with lower
    if-shorter-than 4 at-least-classes 3 lower digit symbol
    at-most 1 digit
    ends-with lower digit
    ban bb
    """

  stdout = """
    0
    1
    invalid: it breaks starts-with lower (line 5)
    invalid: it breaks if-shorter-than 4 at-least-classes 3 lower digit symbol (line 6)
    invalid: it breaks if-shorter-than 4 at-least-classes 3 lower digit symbol (line 6)
    23
    invalid: it breaks if-shorter-than 4 at-least-classes 3 lower digit symbol (line 6)
    invalid: it breaks at-most 1 digit (line 7)
    invalid: it breaks ends-with lower digit (line 8)
    invalid: it breaks starts-with lower (line 5)
    invalid: it breaks ban bb (line 9)
    242

    """

  with_tool(() => {
    write_file("p", policy)
    expect run_command(
      "number p",
      input: "a!1\nb!1\n\na\na1a\naaaa\na11\na11a\na1!\n1abb\nabba\nbaba1\n",
    ) == CommandResult { ..failure(1, "8 invalid passwords"), stdout }
  })
}

test "number goes back and forth between lengths that can exceed different limits" with scenarios {
  input = "111\naaaaa\nb1\n1111\naaaaaa\nabababab\nababababa\n1a1a1\nbbbbbabbb\n11\n"
  stdout = """
    9
    227
    6
    invalid: it breaks at-most 3 digit (line 5)
    invalid: it breaks max-repeat 5 lower (line 6)
    invalid: it breaks if-shorter-than 9 at-most 7 lower (line 7)
    14480
    138
    20019
    0

    """

  with_tool(() => {
    write_file("p", three_limits)
    expect run_command("number p", input: input)
      == CommandResult { ..failure(1, "3 invalid passwords"), stdout }
  })
}

test "a large alphabet keeps its numbers" with scenarios {
  passwords = "密码密码ab\u{9fff}7\n一丁Z9\u{9ffe}~一!\u{8000}\n"
  numbers = "40716714428660122856053235737397\n403400151038852908598658834947580654\n"
  with_tool(() => {
    write_file("p", "{four_classes}\n{han}\nmin-length 8\nmax-length 64\nat-least 1 digit")
    expect run_command("number p", input: passwords) == CommandResult { stdout: numbers }
    expect numbers.lines().map(number => run_command("password p {number}").stdout).join("")
      == passwords
  })
}

test "limits on short passwords keep their numbers" with scenarios {
  passwords = ["a".repeat(19), "a".repeat(20), "z".repeat(21), "a".repeat(12)]
  answers = """
    invalid: it breaks if-shorter-than 20 at-most 12 lower (line 7)
    2027536139730377626138992164399825907136
    263903008644958550445156392754655704496851
    332632478030438495542720

    """

  with_tool(() => {
    write_file("p", with_short_limits(4096))
    run = run_command("number p", input: passwords.join("\n"))
    expect run.exit_code == 1 and run.stdout == answers
  })
}
