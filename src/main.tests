// These tests run the real main on a simulated machine. This file has the ways to run it, and the
// tests that span several commands. The rest are in commands/, which has a file for each command,
// one for reading a policy, and one for speed.
import tasks
import server/scenarios { CommandResult, run_command, write_file }
import ./commands/policies {
  for_each_class, four_classes, han, impossible, small, tiered, with_short_limits,
}
import ./small_policies { SmallPolicy }

// The machine starts with two policy files, named small and impossible.
pub fn with_tool(scene: fn()) {
  files = [("small", small.bytes), ("impossible", impossible.bytes)]
  scenarios.run(main, autostart: false, files: files, scene)
}

// A test fails if a command takes more than this. Its time is counted in calls and loop passes, so
// it's the same on any machine.
pub fn with_frugal_tool(cpu: Duration, megabytes: Int, scene: fn()) {
  limits = tasks.Limits { cpu: :total(cpu), memory: megabytes << 20 }
  scenarios.run(
    () => tasks.isolated(limits, f: () => main()) catch _ { 102 },
    autostart: false,
    scene,
  )
}

pub fn failure(exit_code: Int, message: Str) -> CommandResult {
  CommandResult { exit_code, stderr: "passcount: {message}\n" }
}

pub fn printed_count(arguments: Str) -> Nat {
  run = run_command("count {arguments}")
  expect run.exit_code == 0 and run.stderr == ""
  Nat.parse_decimal(run.stdout.trim_end(), system.no_limit) else panic("count prints a number")
}

// Returns how many times each password was generated.
pub fn generated(arguments: Str) -> Map<Text, Int> {
  run = run_command("generate {arguments}")
  expect run.exit_code == 0 and run.stderr == ""
  var times = Map<Text, Int>()
  for password in run.stdout.lines() { times.increment(password) }
  times
}

test "the help lists --length" with scenarios {
  with_tool(() => {
    run = run_command(each("--help", "count --help", "report --help"))
    expect run.exit_code == 0 and run.stdout.contains("--length N")
  })
}

test "a bad length is refused just as generate refuses it" with scenarios {
  command = each("count", "report")
  length = each("twelve", "-1", "1.5", "72057594037927937", "")
  with_tool(() => {
    write_file("p", tiered)
    run = run_command("{command} p --length {length}")
    expect run.exit_code == 2 and run.stdout == "" and run.stderr.contains("--length")
    expect run == run_command("generate p --length {length}")
  })
}

test "count, password and number print what listing every string finds" (
  model: SmallPolicy,
  pick: u16,
) with scenarios {
  strings = model.strings()
  passwords = model.passwords()
  with_tool(() => {
    write_file("model", model.file())
    expect run_command("count model") == CommandResult { stdout: "{passwords.size}\n" }

    number = Int(pick) % (passwords.size + 1)
    found = run_command("password model {number}")
    if passwords.get(number) is some(password) {
      expect found == CommandResult { stdout: "{password}\n" }
    } else {
      expect found.exit_code == 1 and found.stdout == ""
    }

    run = run_command("number model", input: strings.map(text => "{text}\n").join(""))
    expect run.exit_code == if passwords == strings { 0 } else { 1 }
    expect run.stdout.lines().map(answer => "{answer.cut(':').0}")
      == strings.map(text => if passwords.find(text) is some(at) { "{at}" } else { "invalid" })
  })
}

test "a number of any size is read and printed exactly" with scenarios {
  with_tool(() => {
    write_file("digits", "class digit 0-9\nmin-length 60\nmax-length 60")
    number = "9876543210".repeat(6)
    expect run_command("count digits") == CommandResult { stdout: "1{"0".repeat(60)}\n" }
    expect run_command("password digits 00{number}") == CommandResult { stdout: "{number}\n" }
    expect run_command("number digits", input: number) == CommandResult { stdout: "{number}\n" }
  })
}

test "a password is printed as it is, with its spaces and its characters of any width"
    with scenarios {
  symbols: List<Text> = [" ", "\"", "\\", "é", "\u{301}", "語", "🔑"]
  passwords = [""] + symbols + symbols.flat_map(first => symbols.map(second => "{first}{second}"))
  with_tool(() => {
    write_file("wide", "class x \\s \" \\\\ é \u{301} 語 🔑\nmax-length 2")
    for number, password in passwords {
      expect run_command("password wide {number}") == CommandResult { stdout: "{password}\n" }
      expect run_command("number wide", input: "{password}\n")
        == CommandResult { stdout: "{number}\n" }
    }

    expect generated("wide -n 2000").keys().sorted() == passwords.sorted()
  })
}

test "generate gives every valid password about as often, and no other" with scenarios {
  with_tool(() => {
    expect generated("small").values() == [1]
    expect generated("small -n 0").is_empty()
    expect generated("small -n 100 --length 2").keys().sorted() == ["1a", "a1"]

    times = generated("small -n 3000")
    expect times.keys().sorted() == ["1a", "1a1", "1aa", "a1", "a1a", "aa1"]
    expect times.values().sum() == 3000
    expect times.all((_, n) => 380 < n < 620)  // This is six standard deviations each way.
  })
}

test "generate doesn't favor a password that meets a choice in several ways" with scenarios {
  with_tool(() => {
    classes = "class x ab\nclass y bc\nclass z b\nclass other d"
    write_file("p", "{classes}\nmax-length 1\nat-least-classes 1 x y z")
    times = generated("p -n 3000")
    expect times.keys().sorted() == ["a", "b", "c"]
    expect times.all((_, n) => 845 < n < 1155)  // This is six standard deviations each way.
  })
}

test "an impossible policy or length generates nothing" with scenarios {
  with_tool(() => {
    expect run_command("generate impossible") == failure(1, "no password meets the policy")
    for length in [0, 1, 4] {
      expect run_command("generate small --length {length}")
        == failure(1, "no password meets the policy at length {length}")
    }
  })
}

test "generate --length obeys the rules that apply at that length" with scenarios {
  policy = """
    class lower a
    class digit 7
    max-length 6
    starts-with lower
    at-most 1 digit
    if-shorter-than 5 ends-with digit
    if-shorter-than 4 at-most 0 digit
    """

  with_tool(() => {
    write_file("p", policy)
    expect run_command("generate p --length 4 -n 3")
      == CommandResult { stdout: "aaa7\naaa7\naaa7\n" }
    expect run_command("generate p --length 3")
      == failure(1, "no password meets the policy at length 3")
  })
}

test "password takes any number below the total" with scenarios {
  with_tool(() => {
    expect run_command("password small 0") == CommandResult { stdout: "1a\n" }
    expect run_command("password small 5") == CommandResult { stdout: "aa1\n" }
    expect run_command("password small 6") == failure(1, "the number has to be below 6")
    expect run_command("password impossible 0") == failure(1, "no password meets the policy")
    expect run_command("password small -1").exit_code == 2
  })
}

test "password takes rules whose numbers are 0 or huge" with scenarios {
  policy = """
    class lower ab
    class digit 12
    max-length 4
    if-shorter-than 3 at-least 1000000000 digit
    at-most 1000000000 lower
    if-shorter-than 1000000000 ends-with digit
    if-shorter-than 4 at-most 0 lower
    if-shorter-than 0 starts-with lower
    at-least-classes 0 lower
    """

  with_tool(() => {
    write_file("p", policy)
    expect run_command("password p 13") == CommandResult { stdout: "11a2\n" }
  })
}

test "the last password of 1,500 characters has the last number" with scenarios {
  long = """
    class lower a-z
    class upper A-Z
    class digit 0-9
    class all !-~
    max-length 1500
    at-least 1 lower
    at-least 1 upper
    at-least 1 digit
    max-repeat 2
    """

  total = counting.total(policy_file.parse(long))
  last = (total.checked_sub(Nat.from_u64(1)) else panic("there are passwords")).decimal()
  expect last.size == 2960 and last.starts_with("420301201935") and last.ends_with("127722953439")
  with_tool(() => {
    write_file("long", long)
    expect run_command("password long {last}")
      == CommandResult { stdout: `~~}`.repeat(499) + "zZ9\n" }
  })
}

test "number answers each line, and says why a password is invalid" with scenarios {
  with_tool(() => {
    expect run_command("number small", input: "1a\naa1") == CommandResult { stdout: "0\n5\n" }

    answers = """
      invalid: it breaks ban 11 (line 7)
      1
      invalid: it's longer than max-length 3
      invalid: it has a character that's in no class
      invalid: it has a character that's in no class

      """

    expect run_command("number small", input: concat(["a11\na1\na1a1\nb1\n", [0xff]]))
      == CommandResult { ..failure(1, "4 invalid passwords"), stdout: answers }
  })
}

test "number takes Windows line endings, a blank line, or no input" with scenarios {
  with_tool(() => {
    expect run_command("number small") == CommandResult {}
    expect run_command("number small", input: "\u{feff}1a\r\naa1\r\n")
      == CommandResult { stdout: "0\n5\n" }

    stdout = "invalid: it breaks min-length 1 (line 3)\n0\n"
    expect run_command("number small", input: "\n1a\n")
      == CommandResult { ..failure(1, "1 invalid password"), stdout }
  })
}

test "number names the first line that's broken, of those that apply at that length"
    with scenarios {
  policy = """
    class lower ab
    class digit 1
    class symbol !
    max-length 5
    starts-with lower
    if-shorter-than 4 at-least-classes 3 lower digit symbol
    at-most 1 digit
    ends-with lower digit
    ban bb
    """

  stdout = """
    0
    1
    invalid: it breaks starts-with lower (line 5)
    invalid: it breaks if-shorter-than 4 at-least-classes 3 lower digit symbol (line 6)
    invalid: it breaks if-shorter-than 4 at-least-classes 3 lower digit symbol (line 6)
    23
    invalid: it breaks if-shorter-than 4 at-least-classes 3 lower digit symbol (line 6)
    invalid: it breaks at-most 1 digit (line 7)
    invalid: it breaks ends-with lower digit (line 8)
    invalid: it breaks starts-with lower (line 5)
    invalid: it breaks ban bb (line 9)
    242

    """

  with_tool(() => {
    write_file("p", policy)
    expect run_command(
      "number p",
      input: "a!1\nb!1\n\na\na1a\naaaa\na11\na11a\na1!\n1abb\nabba\nbaba1\n",
    ) == CommandResult { ..failure(1, "8 invalid passwords"), stdout }
  })
}

test "a large alphabet keeps its numbers" with scenarios {
  passwords = "密码密码ab\u{9fff}7\n一丁Z9\u{9ffe}~一!\u{8000}\n"
  numbers = "40716714428660122856053235737397\n403400151038852908598658834947580654\n"
  with_tool(() => {
    write_file("p", "{four_classes}\n{han}\nmin-length 8\nmax-length 64\nat-least 1 digit")
    expect run_command("number p", input: passwords) == CommandResult { stdout: numbers }
    expect numbers.lines().map(number => run_command("password p {number}").stdout).join("")
      == passwords
  })
}

test "limits on short passwords keep their numbers" with scenarios {
  passwords = ["a".repeat(19), "a".repeat(20), "z".repeat(21), "a".repeat(12)]
  answers = """
    invalid: it breaks if-shorter-than 20 at-most 12 lower (line 7)
    2027536139730377626138992164399825907136
    263903008644958550445156392754655704496851
    332632478030438495542720

    """

  with_tool(() => {
    write_file("p", with_short_limits(4096))
    run = run_command("number p", input: passwords.join("\n"))
    expect run.exit_code == 1 and run.stdout == answers
  })
}

type ShortLength = Int where 1 <= it <= 24
type MaxLength = Int where 24 <= it <= 10_000

test "a short lookup doesn't pay for limits that only long passwords can exceed" with scenarios {
  with_frugal_tool(200ms, 16, () => {
    write_file("p", "{four_classes}\nmin-length 8\nmax-length 100\n{for_each_class("at-most 50")}")
    expect run_command("number p", input: "Abcdef1!\nshort\ncorrect-horse-42\n!!!!!!!!\n")
      == CommandResult {
        exit_code: 1,
        stdout: "2120459501948804\ninvalid: it breaks min-length 8 (line 5)\n26820471609387985821966654609179\n0\n",
        stderr: "passcount: 1 invalid password\n",
      }

    expect run_command("password p 2120459501948804") == CommandResult { stdout: "Abcdef1!\n" }
  })
}

// A limit for each class, which is this far above a password's length.
type Slack = at_most(u8) | at_most_if_short(u8, MaxLength) | max_repeat(u16)

fn Slack.rule(self, length: Int) -> Text {
  match self {
    :at_most(slack) => "at-most {length + slack}"
    :at_most_if_short(slack, bound) => "if-shorter-than {bound} at-most {length + slack}"
    :max_repeat(slack) => "max-repeat {length + slack}"
  }
}

test "a lookup is as cheap under any max-length as under the password's own length" (
  length: ShortLength,
  max_length: MaxLength,
  slacks: (Slack, Slack),
) with scenarios {
  set_time_limit(120s)
  rules = [slacks.0, slacks.1].map(slack => for_each_class(slack.rule(length))).join("\n")
  password = "Ab1!".repeat(6).first_bytes(length)
  with_frugal_tool(200ms, 16, () => {
    write_file("tight", "{four_classes}\n{rules}\nmax-length {length}")
    write_file("roomy", "{four_classes}\n{rules}\nmax-length {max_length}")
    run = run_command("number tight", input: password)
    expect run.exit_code == 0 and run_command("number roomy", input: password) == run
    expect run_command("password roomy {run.stdout.trim()}").stdout == "{password}\n"

    // An invalid line needs no counting, however long it is.
    expect run_command("number roomy", input: "é".repeat(max_length)).stdout
      == "invalid: it has a character that's in no class\n"
  })
}

test "a large alphabet doesn't slow each password" with scenarios {
  rules = each("", "at-least 1 digit\nmax-repeat 2")
  with_frugal_tool(2s, 32, () => {
    write_file("p", "{four_classes}\n{han}\nmin-length 8\nmax-length 64\n{rules}")
    passwords = run_command("generate p -n 30").stdout
    run = run_command("number p", input: passwords)
    expect run.exit_code == 0 and run.stdout.lines().size == 30
  })
}

// A class of every so many of the Chinese characters, so that like ones needn't be neighbors.
type Scattered { first: u8, step: Step, rule: ScatteredRule }
type Step = Int where 1 <= it <= 40

table ScatteredRule | text: Str {
  at_least          | "at-least 1"
  max_repeat        | "max-repeat 1"
  starts_with       | "starts-with"
}

fn Scattered.lines(self) -> Text {
  var members = ""
  for code in 0x4e00 + Int(@first)..0xa000 by @step {
    members.push_char(Char.of(u32(code)) else panic("it's no surrogate"))
  }

  "class some {members}\n{@rule.text} some"
}

test "a lookup is quick however the rules split a large alphabet" (scattered: Scattered)
    with scenarios {
  set_time_limit(120s)
  with_frugal_tool(2s, 32, () => {
    write_file("p", "{four_classes}\n{han}\nmax-length 64\n{scattered.lines()}")
    passwords = run_command("generate p -n 30").stdout
    run = run_command("number p", input: passwords)
    expect run.exit_code == 0 and run.stdout.lines().size == 30
    expect run_command("password p {run.stdout.lines()[0]}").stdout == "{passwords.lines()[0]}\n"
  })
}

test "limits on short passwords don't slow those of one great length" with scenarios {
  with_frugal_tool(500ms, 16, () => {
    write_file("p", with_short_limits(4096))
    expect run_command("generate p --length 300").stdout.size == 301
  })
}

test "one length costs nothing for any rule that's only for shorter passwords" (
  most: ShortLength,
  bound: ShortLength,
) with scenarios {
  set_time_limit(120s)
  rules = for_each_class("if-shorter-than {bound} {each("at-most", "at-least")} {most}")
  with_frugal_tool(200ms, 16, () => {
    write_file("p", "{four_classes}\nmax-length 4096\n{rules}")
    expect run_command("count p --length 24").stdout == "{Nat.from_u64(94).pow(24)}\n"
    expect run_command("generate p --length 24").stdout.size == 25
  })
}
