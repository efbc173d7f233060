// `password`.
import big { Nat }
import server/scenarios { CommandResult, run_command, write_file }
import ../counting
import ../main { failure, with_tool }
import ../policy_file
import ./policies { three_limits }

test "password takes any number below the total" with scenarios {
  with_tool(() => {
    expect run_command("password small 0") == CommandResult { stdout: "1a\n" }
    expect run_command("password small 5") == CommandResult { stdout: "aa1\n" }
    expect run_command("password small 6") == failure(1, "the number has to be below 6")
    expect run_command("password impossible 0") == failure(1, "no password meets the policy")
    expect run_command("password small -1").exit_code == 2
  })
}

test "password takes rules whose numbers are 0 or huge" with scenarios {
  policy = """
    class lower ab
    class digit 12
    max-length 4
    if-shorter-than 3 at-least 1000000000 digit
    at-most 1000000000 lower
    if-shorter-than 1000000000 ends-with digit
    if-shorter-than 4 at-most 0 lower
    if-shorter-than 0 starts-with lower
    at-least-classes 0 lower
    """

  with_tool(() => {
    write_file("p", policy)
    expect run_command("password p 13") == CommandResult { stdout: "11a2\n" }
  })
}

test "password goes on through lengths that can exceed more and more limits" with scenarios {
  with_tool(() => {
    write_file("p", three_limits)
    expect run_command("password p 2800") == CommandResult { stdout: "111aaaaa\n" }
    expect run_command("password p 20020") == failure(1, "the number has to be below 20020")
  })
}

test "the last password of 1,500 characters has the last number" with scenarios {
  long = """
    class lower a-z
    class upper A-Z
    class digit 0-9
    class all !-~
    max-length 1500
    at-least 1 lower
    at-least 1 upper
    at-least 1 digit
    max-repeat 2
    """

  total = counting.total(policy_file.parse(long))
  last = (total.checked_sub(Nat.from_u64(1)) else panic("there are passwords")).decimal()
  expect last.size == 2960 and last.starts_with("420301201935") and last.ends_with("127722953439")
  with_tool(() => {
    write_file("long", long)
    expect run_command("password long {last}")
      == CommandResult { stdout: `~~}`.repeat(499) + "zZ9\n" }
  })
}
