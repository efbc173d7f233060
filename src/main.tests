// These tests run the real main on a simulated machine. This file has the ways to run it, and the
// tests that span several commands. The rest are in commands/, which has a file for each command,
// one for reading a policy, and one for speed.
import tasks
import server/scenarios { CommandResult, run_command, write_file }
import ./commands/policies {
  for_each_class, four_classes, han, impossible, small, tiered, with_short_limits,
}
import ./small_policies { SmallPolicy }

// The machine starts with two policy files, named small and impossible.
pub fn with_tool(scene: fn()) {
  files = [("small", small.bytes), ("impossible", impossible.bytes)]
  scenarios.run(main, autostart: false, files: files, scene)
}

// A test fails if a command takes more than this. Its time is counted in calls and loop passes, so
// it's the same on any machine.
pub fn with_frugal_tool(cpu: Duration, megabytes: Int, scene: fn()) {
  limits = tasks.Limits { cpu: :total(cpu), memory: megabytes << 20 }
  scenarios.run(
    () => tasks.isolated(limits, f: () => main()) catch _ { 102 },
    autostart: false,
    scene,
  )
}

pub fn failure(exit_code: Int, message: Str) -> CommandResult {
  CommandResult { exit_code, stderr: "passcount: {message}\n" }
}

pub fn printed_count(arguments: Str) -> Nat {
  run = run_command("count {arguments}")
  expect run.exit_code == 0 and run.stderr == ""
  Nat.parse_decimal(run.stdout.trim_end(), system.no_limit) else panic("count prints a number")
}

// Returns how many times each password was generated.
pub fn generated(arguments: Str) -> Map<Text, Int> {
  run = run_command("generate {arguments}")
  expect run.exit_code == 0 and run.stderr == ""
  var times = Map<Text, Int>()
  for password in run.stdout.lines() { times.increment(password) }
  times
}

test "the help lists --length" with scenarios {
  with_tool(() => {
    run = run_command(each("--help", "count --help", "report --help"))
    expect run.exit_code == 0 and run.stdout.contains("--length N")
  })
}

test "a bad length is refused just as generate refuses it" with scenarios {
  command = each("count", "report")
  length = each("twelve", "-1", "1.5", "72057594037927937", "")
  with_tool(() => {
    write_file("p", tiered)
    run = run_command("{command} p --length {length}")
    expect run.exit_code == 2 and run.stdout == "" and run.stderr.contains("--length")
    expect run == run_command("generate p --length {length}")
  })
}

test "count, password and number print what listing every string finds" (
  model: SmallPolicy,
  pick: u16,
) with scenarios {
  strings = model.strings()
  passwords = model.passwords()
  with_tool(() => {
    write_file("model", model.file())
    expect run_command("count model") == CommandResult { stdout: "{passwords.size}\n" }

    number = Int(pick) % (passwords.size + 1)
    found = run_command("password model {number}")
    if passwords.get(number) is some(password) {
      expect found == CommandResult { stdout: "{password}\n" }
    } else {
      expect found.exit_code == 1 and found.stdout == ""
    }

    run = run_command("number model", input: strings.map(text => "{text}\n").join(""))
    expect run.exit_code == if passwords == strings { 0 } else { 1 }
    expect run.stdout.lines().map(answer => "{answer.cut(':').0}")
      == strings.map(text => if passwords.find(text) is some(at) { "{at}" } else { "invalid" })
  })
}

test "a number of any size is read and printed exactly" with scenarios {
  with_tool(() => {
    write_file("digits", "class digit 0-9\nmin-length 60\nmax-length 60")
    number = "9876543210".repeat(6)
    expect run_command("count digits") == CommandResult { stdout: "1{"0".repeat(60)}\n" }
    expect run_command("password digits 00{number}") == CommandResult { stdout: "{number}\n" }
    expect run_command("number digits", input: number) == CommandResult { stdout: "{number}\n" }
  })
}

test "a password is printed as it is, with its spaces and its characters of any width"
    with scenarios {
  symbols: List<Text> = [" ", "\"", "\\", "é", "\u{301}", "語", "🔑"]
  passwords = [""] + symbols + symbols.flat_map(first => symbols.map(second => "{first}{second}"))
  with_tool(() => {
    write_file("wide", "class x \\s \" \\\\ é \u{301} 語 🔑\nmax-length 2")
    for number, password in passwords {
      expect run_command("password wide {number}") == CommandResult { stdout: "{password}\n" }
      expect run_command("number wide", input: "{password}\n")
        == CommandResult { stdout: "{number}\n" }
    }

    expect generated("wide -n 2000").keys().sorted() == passwords.sorted()
  })
}

type ShortLength = Int where 1 <= it <= 24
type MaxLength = Int where 24 <= it <= 10_000

test "a short lookup doesn't pay for limits that only long passwords can exceed" with scenarios {
  with_frugal_tool(200ms, 16, () => {
    write_file("p", "{four_classes}\nmin-length 8\nmax-length 100\n{for_each_class("at-most 50")}")
    expect run_command("number p", input: "Abcdef1!\nshort\ncorrect-horse-42\n!!!!!!!!\n")
      == CommandResult {
        exit_code: 1,
        stdout: "2120459501948804\ninvalid: it breaks min-length 8 (line 5)\n26820471609387985821966654609179\n0\n",
        stderr: "passcount: 1 invalid password\n",
      }

    expect run_command("password p 2120459501948804") == CommandResult { stdout: "Abcdef1!\n" }
  })
}

// A limit for each class, which is this far above a password's length.
type Slack = at_most(u8) | at_most_if_short(u8, MaxLength) | max_repeat(u16)

fn Slack.rule(self, length: Int) -> Text {
  match self {
    :at_most(slack) => "at-most {length + slack}"
    :at_most_if_short(slack, bound) => "if-shorter-than {bound} at-most {length + slack}"
    :max_repeat(slack) => "max-repeat {length + slack}"
  }
}

test "a lookup is as cheap under any max-length as under the password's own length" (
  length: ShortLength,
  max_length: MaxLength,
  slacks: (Slack, Slack),
) with scenarios {
  set_time_limit(120s)
  rules = [slacks.0, slacks.1].map(slack => for_each_class(slack.rule(length))).join("\n")
  password = "Ab1!".repeat(6).first_bytes(length)
  with_frugal_tool(200ms, 16, () => {
    write_file("tight", "{four_classes}\n{rules}\nmax-length {length}")
    write_file("roomy", "{four_classes}\n{rules}\nmax-length {max_length}")
    run = run_command("number tight", input: password)
    expect run.exit_code == 0 and run_command("number roomy", input: password) == run
    expect run_command("password roomy {run.stdout.trim()}").stdout == "{password}\n"

    // An invalid line needs no counting, however long it is.
    expect run_command("number roomy", input: "é".repeat(max_length)).stdout
      == "invalid: it has a character that's in no class\n"
  })
}

test "a large alphabet doesn't slow each password" with scenarios {
  rules = each("", "at-least 1 digit\nmax-repeat 2")
  with_frugal_tool(2s, 32, () => {
    write_file("p", "{four_classes}\n{han}\nmin-length 8\nmax-length 64\n{rules}")
    passwords = run_command("generate p -n 30").stdout
    run = run_command("number p", input: passwords)
    expect run.exit_code == 0 and run.stdout.lines().size == 30
  })
}

// A class of every so many of the Chinese characters, so that like ones needn't be neighbors.
type Scattered { first: u8, step: Step, rule: ScatteredRule }
type Step = Int where 1 <= it <= 40

table ScatteredRule | text: Str {
  at_least          | "at-least 1"
  max_repeat        | "max-repeat 1"
  starts_with       | "starts-with"
}

fn Scattered.lines(self) -> Text {
  var members = ""
  for code in 0x4e00 + Int(@first)..0xa000 by @step {
    members.push_char(Char.of(u32(code)) else panic("it's no surrogate"))
  }

  "class some {members}\n{@rule.text} some"
}

test "a lookup is quick however the rules split a large alphabet" (scattered: Scattered)
    with scenarios {
  set_time_limit(120s)
  with_frugal_tool(2s, 32, () => {
    write_file("p", "{four_classes}\n{han}\nmax-length 64\n{scattered.lines()}")
    passwords = run_command("generate p -n 30").stdout
    run = run_command("number p", input: passwords)
    expect run.exit_code == 0 and run.stdout.lines().size == 30
    expect run_command("password p {run.stdout.lines()[0]}").stdout == "{passwords.lines()[0]}\n"
  })
}

test "limits on short passwords don't slow those of one great length" with scenarios {
  with_frugal_tool(500ms, 16, () => {
    write_file("p", with_short_limits(4096))
    expect run_command("generate p --length 300").stdout.size == 301
  })
}

test "one length costs nothing for any rule that's only for shorter passwords" (
  most: ShortLength,
  bound: ShortLength,
) with scenarios {
  set_time_limit(120s)
  rules = for_each_class("if-shorter-than {bound} {each("at-most", "at-least")} {most}")
  with_frugal_tool(200ms, 16, () => {
    write_file("p", "{four_classes}\nmax-length 4096\n{rules}")
    expect run_command("count p --length 24").stdout == "{Nat.from_u64(94).pow(24)}\n"
    expect run_command("generate p --length 24").stdout.size == 25
  })
}
