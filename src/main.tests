// These tests run the real main on a simulated machine. This file has the ways to run it, and the
// tests that span several commands. The rest are in commands/, which has a file for each command,
// one for reading a policy, and one for speed.
import tasks
import server/scenarios { CommandResult, run_command, write_file }
import ./commands/policies { impossible, small, tiered }
import ./small_policies { SmallPolicy }

// The machine starts with two policy files, named small and impossible.
pub fn with_tool(scene: fn()) {
  files = [("small", small.bytes), ("impossible", impossible.bytes)]
  scenarios.run(main, autostart: false, files: files, scene)
}

// A test fails if a command takes more than this. Its time is counted in calls and loop passes, so
// it's the same on any machine.
pub fn with_frugal_tool(cpu: Duration, megabytes: Int, scene: fn()) {
  limits = tasks.Limits { cpu: :total(cpu), memory: megabytes << 20 }
  scenarios.run(
    () => tasks.isolated(limits, f: () => main()) catch _ { 102 },
    autostart: false,
    scene,
  )
}

pub fn failure(exit_code: Int, message: Str) -> CommandResult {
  CommandResult { exit_code, stderr: "passcount: {message}\n" }
}

pub fn printed_count(arguments: Str) -> Nat {
  run = run_command("count {arguments}")
  expect run.exit_code == 0 and run.stderr == ""
  Nat.parse_decimal(run.stdout.trim_end(), system.no_limit) else panic("count prints a number")
}

// Returns how many times each password was generated.
pub fn generated(arguments: Str) -> Map<Text, Int> {
  run = run_command("generate {arguments}")
  expect run.exit_code == 0 and run.stderr == ""
  var times = Map<Text, Int>()
  for password in run.stdout.lines() { times.increment(password) }
  times
}

test "the help lists --length" with scenarios {
  with_tool(() => {
    run = run_command(each("--help", "count --help", "report --help"))
    expect run.exit_code == 0 and run.stdout.contains("--length N")
  })
}

test "a bad length is refused just as generate refuses it" with scenarios {
  command = each("count", "report")
  length = each("twelve", "-1", "1.5", "72057594037927937", "")
  with_tool(() => {
    write_file("p", tiered)
    run = run_command("{command} p --length {length}")
    expect run.exit_code == 2 and run.stdout == "" and run.stderr.contains("--length")
    expect run == run_command("generate p --length {length}")
  })
}

test "count, password and number print what listing every string finds" (
  model: SmallPolicy,
  pick: u16,
) with scenarios {
  strings = model.strings()
  passwords = model.passwords()
  with_tool(() => {
    write_file("model", model.file())
    expect run_command("count model") == CommandResult { stdout: "{passwords.size}\n" }

    number = Int(pick) % (passwords.size + 1)
    found = run_command("password model {number}")
    if passwords.get(number) is some(password) {
      expect found == CommandResult { stdout: "{password}\n" }
    } else {
      expect found.exit_code == 1 and found.stdout == ""
    }

    run = run_command("number model", input: strings.map(text => "{text}\n").join(""))
    expect run.exit_code == if passwords == strings { 0 } else { 1 }
    expect run.stdout.lines().map(answer => "{answer.cut(':').0}")
      == strings.map(text => if passwords.find(text) is some(at) { "{at}" } else { "invalid" })
  })
}

test "a number of any size is read and printed exactly" with scenarios {
  with_tool(() => {
    write_file("digits", "class digit 0-9\nmin-length 60\nmax-length 60")
    number = "9876543210".repeat(6)
    expect run_command("count digits") == CommandResult { stdout: "1{"0".repeat(60)}\n" }
    expect run_command("password digits 00{number}") == CommandResult { stdout: "{number}\n" }
    expect run_command("number digits", input: number) == CommandResult { stdout: "{number}\n" }
  })
}

test "a password is printed as it is, with its spaces and its characters of any width"
    with scenarios {
  symbols: List<Text> = [" ", "\"", "\\", "é", "\u{301}", "語", "🔑"]
  passwords = [""] + symbols + symbols.flat_map(first => symbols.map(second => "{first}{second}"))
  with_tool(() => {
    write_file("wide", "class x \\s \" \\\\ é \u{301} 語 🔑\nmax-length 2")
    for number, password in passwords {
      expect run_command("password wide {number}") == CommandResult { stdout: "{password}\n" }
      expect run_command("number wide", input: "{password}\n")
        == CommandResult { stdout: "{number}\n" }
    }

    expect generated("wide -n 2000").keys().sorted() == passwords.sorted()
  })
}
