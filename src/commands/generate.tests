// `generate`.
import server/scenarios { CommandResult, run_command, write_file }
import ../main { failure, generated, with_tool }
import ./policies { contradictory }

test "generate gives every valid password about as often, and no other" with scenarios {
  with_tool(() => {
    expect generated("small").values() == [1]
    expect generated("small -n 0").is_empty()
    expect generated("small -n 100 --length 2").keys().sorted() == ["1a", "a1"]

    times = generated("small -n 3000")
    expect times.keys().sorted() == ["1a", "1a1", "1aa", "a1", "a1a", "aa1"]
    expect times.values().sum() == 3000
    expect times.all((_, n) => 380 < n < 620)  // This is six standard deviations each way.
  })
}

test "generate doesn't favor a password that meets a choice in several ways" with scenarios {
  with_tool(() => {
    classes = "class x ab\nclass y bc\nclass z b\nclass other d"
    write_file("p", "{classes}\nmax-length 1\nat-least-classes 1 x y z")
    times = generated("p -n 3000")
    expect times.keys().sorted() == ["a", "b", "c"]
    expect times.all((_, n) => 845 < n < 1155)  // This is six standard deviations each way.
  })
}

test "an impossible policy or length generates nothing" with scenarios {
  with_tool(() => {
    expect run_command("generate impossible") == failure(1, "no password meets the policy")
    for length in [0, 1, 4] {
      expect run_command("generate small --length {length}")
        == failure(1, "no password meets the policy at length {length}")
    }
  })
}

test "rules that contradict each other generate nothing" with scenarios {
  with_tool(() => {
    write_file("p", contradictory)
    expect run_command("generate p -n 3") == failure(1, "no password meets the policy")
  })
}

test "generate --length obeys the rules that apply at that length" with scenarios {
  policy = """
    class lower a
    class digit 7
    max-length 6
    starts-with lower
    at-most 1 digit
    if-shorter-than 5 ends-with digit
    if-shorter-than 4 at-most 0 digit
    """

  with_tool(() => {
    write_file("p", policy)
    expect run_command("generate p --length 4 -n 3")
      == CommandResult { stdout: "aaa7\naaa7\naaa7\n" }
    expect run_command("generate p --length 3")
      == failure(1, "no password meets the policy at length 3")
  })
}
