// These tests run the real main on a simulated machine.
import server/scenarios { CommandResult, run_command, write_file }

// This permits 1a, a1, 1a1, 1aa, a1a and aa1.
const small = """
  class letter a
  class digit 1
  min-length 1
  max-length 3
  at-least 1 letter
  at-least 1 digit
  ban 11
  """

const impossible = "class digit 0-9\nmax-length 3\nat-least 4 digit\nban 00"

fn with_tool(scene: fn()) {
  files = [("small", small.bytes), ("impossible", impossible.bytes)]
  scenarios.run(main, autostart: false, files: files, scene)
}

fn failure(exit_code: Int, message: Str) -> CommandResult {
  CommandResult { exit_code, stderr: "passcount: {message}\n" }
}

test "count prints the total alone" with scenarios {
  with_tool(() => {
    expect run_command("count small") == CommandResult { stdout: "6\n" }
    expect run_command("count impossible") == CommandResult { stdout: "0\n" }
  })
}

test "a policy that can't be read is reported, with the line at fault" with scenarios {
  with_tool(() => {
    write_file("bad", "class x a\nban")
    write_file("short", "class x a")
    expect run_command("count bad") == failure(2, "bad:2: expected ban FRAGMENT")
    expect run_command("count short") == failure(2, "short: a policy needs a max-length")
    expect run_command("count missing") == failure(2, "missing: no such file or folder")
  })
}
