// These tests run the real main on a simulated machine. This file has the ways to run it, and the
// tests that span several commands. The rest are in commands/, which has a file for each command,
// one for reading a policy, and one for speed.
import tasks
import server/scenarios { CommandResult, run_command, write_file }
import ./commands/policies {
  for_each_class, four_classes, han, impossible, small, tiered, with_short_limits,
}
import ./small_policies { SmallPolicy }

// The machine starts with two policy files, named small and impossible.
pub fn with_tool(scene: fn()) {
  files = [("small", small.bytes), ("impossible", impossible.bytes)]
  scenarios.run(main, autostart: false, files: files, scene)
}

// A test fails if a command takes more than this. Its time is counted in calls and loop passes, so
// it's the same on any machine.
pub fn with_frugal_tool(cpu: Duration, megabytes: Int, scene: fn()) {
  limits = tasks.Limits { cpu: :total(cpu), memory: megabytes << 20 }
  scenarios.run(
    () => tasks.isolated(limits, f: () => main()) catch _ { 102 },
    autostart: false,
    scene,
  )
}

pub fn failure(exit_code: Int, message: Str) -> CommandResult {
  CommandResult { exit_code, stderr: "passcount: {message}\n" }
}

pub fn printed_count(arguments: Str) -> Nat {
  run = run_command("count {arguments}")
  expect run.exit_code == 0 and run.stderr == ""
  Nat.parse_decimal(run.stdout.trim_end(), system.no_limit) else panic("count prints a number")
}

// Returns how many times each password was generated.
pub fn generated(arguments: Str) -> Map<Text, Int> {
  run = run_command("generate {arguments}")
  expect run.exit_code == 0 and run.stderr == ""
  var times = Map<Text, Int>()
  for password in run.stdout.lines() { times.increment(password) }
  times
}

test "the help lists --length" with scenarios {
  with_tool(() => {
    run = run_command(each("--help", "count --help", "report --help"))
    expect run.exit_code == 0 and run.stdout.contains("--length N")
  })
}

test "a bad length is refused just as generate refuses it" with scenarios {
  command = each("count", "report")
  length = each("twelve", "-1", "1.5", "72057594037927937", "")
  with_tool(() => {
    write_file("p", tiered)
    run = run_command("{command} p --length {length}")
    expect run.exit_code == 2 and run.stdout == "" and run.stderr.contains("--length")
    expect run == run_command("generate p --length {length}")
  })
}

test "count, password and number print what listing every string finds" (
  model: SmallPolicy,
  pick: u16,
) with scenarios {
  strings = model.strings()
  passwords = model.passwords()
  with_tool(() => {
    write_file("model", model.file())
    expect run_command("count model") == CommandResult { stdout: "{passwords.size}\n" }

    number = Int(pick) % (passwords.size + 1)
    found = run_command("password model {number}")
    if passwords.get(number) is some(password) {
      expect found == CommandResult { stdout: "{password}\n" }
    } else {
      expect found.exit_code == 1 and found.stdout == ""
    }

    run = run_command("number model", input: strings.map(text => "{text}\n").join(""))
    expect run.exit_code == if passwords == strings { 0 } else { 1 }
    expect run.stdout.lines().map(answer => "{answer.cut(':').0}")
      == strings.map(text => if passwords.find(text) is some(at) { "{at}" } else { "invalid" })
  })
}

test "a number of any size is read and printed exactly" with scenarios {
  with_tool(() => {
    write_file("digits", "class digit 0-9\nmin-length 60\nmax-length 60")
    number = "9876543210".repeat(6)
    expect run_command("count digits") == CommandResult { stdout: "1{"0".repeat(60)}\n" }
    expect run_command("password digits 00{number}") == CommandResult { stdout: "{number}\n" }
    expect run_command("number digits", input: number) == CommandResult { stdout: "{number}\n" }
  })
}

test "a password is printed as it is, with its spaces and its characters of any width"
    with scenarios {
  symbols: List<Text> = [" ", "\"", "\\", "é", "\u{301}", "語", "🔑"]
  passwords = [""] + symbols + symbols.flat_map(first => symbols.map(second => "{first}{second}"))
  with_tool(() => {
    write_file("wide", "class x \\s \" \\\\ é \u{301} 語 🔑\nmax-length 2")
    for number, password in passwords {
      expect run_command("password wide {number}") == CommandResult { stdout: "{password}\n" }
      expect run_command("number wide", input: "{password}\n")
        == CommandResult { stdout: "{number}\n" }
    }

    expect generated("wide -n 2000").keys().sorted() == passwords.sorted()
  })
}

test "count prints the total alone" with scenarios {
  with_tool(() => {
    expect run_command("count small") == CommandResult { stdout: "6\n" }
    expect run_command("count impossible") == CommandResult { stdout: "0\n" }
  })
}

test "count takes three of four classes" with scenarios {
  policy = """
    {four_classes}
    max-length 14
    min-length 8
    at-least-classes 3 lower upper digit symbol
    """

  with_tool(() => {
    write_file("p", policy)
    expect run_command("count p") == CommandResult { stdout: "4239385974078289109930409984\n" }
  })
}

test "count takes tiers" with scenarios {
  with_tool(() => {
    write_file("p", tiered)
    expect run_command("count p")
      == CommandResult { stdout: "228935631494193666998143411801564397339982790656\n" }
  })
}

test "count --length counts the passwords of that length alone" with scenarios {
  with_tool(() => {
    write_file("p", tiered)
    expect run_command("count p --length 12")
      == CommandResult { stdout: "335887876808164592271360\n" }
  })
}

test "a length that has no passwords has a count of 0, however great it is" with scenarios {
  with_tool(() => {
    write_file("p", tiered)
    for length in [0, 7, 25, 1_000_000_000, 72_057_594_037_927_936] {
      expect run_command("count p --length {length}") == CommandResult { stdout: "0\n" }
    }
  })
}

test "count --length 0 asks about the empty password" with scenarios {
  with_tool(() => {
    write_file("p", "class lower ab\nmax-length 3\nat-most 1 lower\nban b\n")
    expect run_command("count p --length 0") == CommandResult { stdout: "1\n" }
  })
}

test "the counts at each length add up to the total" with scenarios {
  with_tool(() => {
    write_file("p", tiered)
    var sum = Nat.zero()
    for length in 0..=24 { sum = sum.add(printed_count("p --length {length}")) }
    expect sum == printed_count("p")
  })
}

test "report shows the totals and each rule's cost" with scenarios {
  stdout = """
    Characters: 2
    Passwords: 6 (2.58 bits)

    Length  Bits  Passwords
         2  1.00  2
         3  2.00  4

    Line  Rule               Cost       At length 2  Passwords without it
       3  min-length 1       redundant  nothing      6
       5  at-least 1 letter  0.22 bits  nothing      7
       6  at-least 1 digit   0.58 bits  0.58 bits    9
       7  ban 11             0.42 bits  nothing      8

    """

  with_tool(() => {
    expect run_command("report small") == CommandResult { stdout }
  })
}

test "report names the rule that makes a policy impossible" with scenarios {
  stdout = """
    Characters: 10
    Passwords: 0

    Line  Rule              Cost        Passwords without it
       3  at-least 4 digit  blocks all  1,091
       4  ban 00            redundant   0

    No password meets this policy. Removing any rule marked "blocks all" would allow some.

    """

  with_tool(() => {
    expect run_command("report impossible") == CommandResult { stdout }
  })
}

test "report warns that two redundant rules may cover for each other" with scenarios {
  with_tool(() => {
    write_file("twice", "class x ab\nmax-length 2\nban a\nban a")
    expect run_command("report twice").stdout.contains("may cover for each other")
  })
}

test "report says when no single rule makes a policy impossible" with scenarios {
  with_tool(() => {
    write_file("twice", "class x ab\nmax-length 2\nmin-length 3\nat-least 3 x")
    expect run_command("report twice").stdout.contains("removing just one rule wouldn't change")
  })
}

test "report gives each rule on the mix one row, and removes it whole" with scenarios {
  policy = """
    class lower abc
    class digit 12
    class non-letter 12!
    max-length 5
    min-length 2
    at-least-classes 2 lower digit non-letter
    at-most 2 digit
    starts-with lower digit
    if-shorter-than 4 ends-with digit
    if-shorter-than 4 at-least 1 non-letter
    max-repeat 2
    """

  stdout = """
    Characters: 6
    Passwords: 5,407 (12.40 bits)

    Length   Bits  Passwords
         2   3.32  10
         3   5.70  52
         4   9.72  843
         5  12.14  4,502

    Line  Rule                                       Cost         At length 2  Passwords without it
       5  min-length 2                               < 0.01 bits  nothing      5,409
       6  at-least-classes 2 lower digit non-letter  0.06 bits    nothing      5,653
       7  at-most 2 digit                            0.34 bits    nothing      6,847
       8  starts-with lower digit                    0.31 bits    0.26 bits    6,698
       9  if-shorter-than 4 ends-with digit          0.03 bits    1.07 bits    5,511
      10  if-shorter-than 4 at-least 1 non-letter    redundant    nothing      5,407
      11  max-repeat 2                               0.07 bits    nothing      5,674

    """

  with_tool(() => {
    write_file("p", policy)
    expect run_command("report p") == CommandResult { stdout }
  })
}

test "report --length gives the costs at that length" with scenarios {
  policy = """
    {four_classes}
    max-length 24
    if-shorter-than 12 at-least 1 symbol
    if-shorter-than 16 at-least 1 digit
    if-shorter-than 20 at-least-classes 2 lower upper
    max-repeat 2
    """

  stdout = """
    Characters: 94
    Passwords of length 11: 3,309,966,643,339,594,967,040 (71.49 bits)

    Line  Rule                                               Cost         Passwords without it
       6  if-shorter-than 12 at-least 1 symbol               0.02 bits    3,354,136,677,070,201,882,080
       7  if-shorter-than 16 at-least 1 digit                0.51 bits    4,719,992,404,536,790,617,600
       8  if-shorter-than 20 at-least-classes 2 lower upper  0.10 bits    3,546,134,154,133,698,827,520
       9  max-repeat 2                                       < 0.01 bits  3,312,709,082,285,083,852,800

    """

  with_tool(() => {
    write_file("p", policy)
    expect run_command("report p --length 11") == CommandResult { stdout }
  })
}

test "report --length still flags a redundant rule" with scenarios {
  policy = """
    class lower abc
    class digit 12
    class non-letter 12!
    max-length 6
    at-least 1 digit
    at-least 1 non-letter
    starts-with lower
    if-shorter-than 5 ends-with lower digit
    ban a1
    """

  stdout = """
    Characters: 6
    Passwords of length 4: 334 (8.38 bits)

    Line  Rule                                     Cost       Passwords without it
       5  at-least 1 digit                         0.25 bits  397
       6  at-least 1 non-letter                    redundant  334
       7  starts-with lower                        1.25 bits  793
       8  if-shorter-than 5 ends-with lower digit  0.21 bits  385
       9  ban a1                                   0.25 bits  396

    """

  with_tool(() => {
    write_file("p", policy)
    expect run_command("report p --length 4") == CommandResult { stdout }
  })
}

test "report --length says when no password has that length" with scenarios {
  policy = """
    class lower ab
    class digit 123
    max-length 6
    at-least 2 lower
    at-least 2 digit
    """

  stdout = """
    Characters: 5
    Passwords of length 3: 0

    Line  Rule              Cost        Passwords without it
       4  at-least 2 lower  blocks all  81
       5  at-least 2 digit  blocks all  44

    No password of length 3 meets this policy.

    """

  with_tool(() => {
    write_file("p", policy)
    expect run_command("report p --length 3") == CommandResult { stdout }
  })
}

test "a rule that's only needed at other lengths costs nothing, and isn't called redundant"
    with scenarios {
  policy = """
    class lower ab
    class digit 1
    max-length 4
    min-length 2
    if-shorter-than 3 at-least 1 digit
    ban aaaa
    """

  stdout = """
    Characters: 3
    Passwords of length 3: 27 (4.75 bits)

    Line  Rule                                Cost     Passwords without it
       4  min-length 2                        nothing  27
       5  if-shorter-than 3 at-least 1 digit  nothing  27
       6  ban aaaa                            nothing  27

    """

  with_tool(() => {
    write_file("p", policy)
    expect run_command("report p --length 3") == CommandResult { stdout }
  })
}

test "report --length takes a length far above max-length" with scenarios {
  policy = """
    class x ab
    max-length 2
    ban a
    ban a
    min-length 1
    """

  stdout = """
    Characters: 2
    Passwords of length 1000000000: 0

    Line  Rule          Cost       Passwords without it
       3  ban a         redundant  0
       4  ban a         redundant  0
       5  min-length 1  nothing    0

    No password of length 1000000000 meets this policy.

    Removing any one redundant rule changes nothing. Two of them may cover for each other, so count
    again after each removal.

    """

  with_tool(() => {
    write_file("p", policy)
    expect run_command("report p --length 1000000000") == CommandResult { stdout }
  })
}

test "report --length has no table for a policy with no rules" with scenarios {
  with_tool(() => {
    write_file("p", "class x ab\nmax-length 10")
    expect run_command("report p --length 10")
      == CommandResult { stdout: "Characters: 2\nPasswords of length 10: 1,024 (10.00 bits)\n" }
    expect run_command("report p --length 0")
      == CommandResult { stdout: "Characters: 2\nPasswords of length 0: 1 (0.00 bits)\n" }
  })
}

test "a row's recount is what count --length prints once its line is deleted" with scenarios {
  length = each(0, 7, 8, 11, 12, 16, 20, 24, 25)
  with_tool(() => {
    write_file("p", tiered)
    rows = run_command("report p --length {length}").stdout.lines()[4..8].map(row => "{row}")
    lines = tiered.lines()
    for at, row in rows {
      line = at + 6
      write_file("without", (lines[..line - 1] + lines[line..]).join("\n"))
      expect row.words().first() == "{line}"
      expect row.words().last()
        == printed_count("without --length {length}").decimal().with_commas()
    }
  })
}

test "generate gives every valid password about as often, and no other" with scenarios {
  with_tool(() => {
    expect generated("small").values() == [1]
    expect generated("small -n 0").is_empty()
    expect generated("small -n 100 --length 2").keys().sorted() == ["1a", "a1"]

    times = generated("small -n 3000")
    expect times.keys().sorted() == ["1a", "1a1", "1aa", "a1", "a1a", "aa1"]
    expect times.values().sum() == 3000
    expect times.all((_, n) => 380 < n < 620)  // This is six standard deviations each way.
  })
}

test "generate doesn't favor a password that meets a choice in several ways" with scenarios {
  with_tool(() => {
    classes = "class x ab\nclass y bc\nclass z b\nclass other d"
    write_file("p", "{classes}\nmax-length 1\nat-least-classes 1 x y z")
    times = generated("p -n 3000")
    expect times.keys().sorted() == ["a", "b", "c"]
    expect times.all((_, n) => 845 < n < 1155)  // This is six standard deviations each way.
  })
}

test "an impossible policy or length generates nothing" with scenarios {
  with_tool(() => {
    expect run_command("generate impossible") == failure(1, "no password meets the policy")
    for length in [0, 1, 4] {
      expect run_command("generate small --length {length}")
        == failure(1, "no password meets the policy at length {length}")
    }
  })
}

test "generate --length obeys the rules that apply at that length" with scenarios {
  policy = """
    class lower a
    class digit 7
    max-length 6
    starts-with lower
    at-most 1 digit
    if-shorter-than 5 ends-with digit
    if-shorter-than 4 at-most 0 digit
    """

  with_tool(() => {
    write_file("p", policy)
    expect run_command("generate p --length 4 -n 3")
      == CommandResult { stdout: "aaa7\naaa7\naaa7\n" }
    expect run_command("generate p --length 3")
      == failure(1, "no password meets the policy at length 3")
  })
}

test "password takes any number below the total" with scenarios {
  with_tool(() => {
    expect run_command("password small 0") == CommandResult { stdout: "1a\n" }
    expect run_command("password small 5") == CommandResult { stdout: "aa1\n" }
    expect run_command("password small 6") == failure(1, "the number has to be below 6")
    expect run_command("password impossible 0") == failure(1, "no password meets the policy")
    expect run_command("password small -1").exit_code == 2
  })
}

test "password takes rules whose numbers are 0 or huge" with scenarios {
  policy = """
    class lower ab
    class digit 12
    max-length 4
    if-shorter-than 3 at-least 1000000000 digit
    at-most 1000000000 lower
    if-shorter-than 1000000000 ends-with digit
    if-shorter-than 4 at-most 0 lower
    if-shorter-than 0 starts-with lower
    at-least-classes 0 lower
    """

  with_tool(() => {
    write_file("p", policy)
    expect run_command("password p 13") == CommandResult { stdout: "11a2\n" }
  })
}

test "the last password of 1,500 characters has the last number" with scenarios {
  long = """
    class lower a-z
    class upper A-Z
    class digit 0-9
    class all !-~
    max-length 1500
    at-least 1 lower
    at-least 1 upper
    at-least 1 digit
    max-repeat 2
    """

  total = counting.total(policy_file.parse(long))
  last = (total.checked_sub(Nat.from_u64(1)) else panic("there are passwords")).decimal()
  expect last.size == 2960 and last.starts_with("420301201935") and last.ends_with("127722953439")
  with_tool(() => {
    write_file("long", long)
    expect run_command("password long {last}")
      == CommandResult { stdout: `~~}`.repeat(499) + "zZ9\n" }
  })
}

test "number answers each line, and says why a password is invalid" with scenarios {
  with_tool(() => {
    expect run_command("number small", input: "1a\naa1") == CommandResult { stdout: "0\n5\n" }

    answers = """
      invalid: it breaks ban 11 (line 7)
      1
      invalid: it's longer than max-length 3
      invalid: it has a character that's in no class
      invalid: it has a character that's in no class

      """

    expect run_command("number small", input: concat(["a11\na1\na1a1\nb1\n", [0xff]]))
      == CommandResult { ..failure(1, "4 invalid passwords"), stdout: answers }
  })
}

test "number takes Windows line endings, a blank line, or no input" with scenarios {
  with_tool(() => {
    expect run_command("number small") == CommandResult {}
    expect run_command("number small", input: "\u{feff}1a\r\naa1\r\n")
      == CommandResult { stdout: "0\n5\n" }

    stdout = "invalid: it breaks min-length 1 (line 3)\n0\n"
    expect run_command("number small", input: "\n1a\n")
      == CommandResult { ..failure(1, "1 invalid password"), stdout }
  })
}

test "number names the first line that's broken, of those that apply at that length"
    with scenarios {
  policy = """
    class lower ab
    class digit 1
    class symbol !
    max-length 5
    starts-with lower
    if-shorter-than 4 at-least-classes 3 lower digit symbol
    at-most 1 digit
    ends-with lower digit
    ban bb
    """

  stdout = """
    0
    1
    invalid: it breaks starts-with lower (line 5)
    invalid: it breaks if-shorter-than 4 at-least-classes 3 lower digit symbol (line 6)
    invalid: it breaks if-shorter-than 4 at-least-classes 3 lower digit symbol (line 6)
    23
    invalid: it breaks if-shorter-than 4 at-least-classes 3 lower digit symbol (line 6)
    invalid: it breaks at-most 1 digit (line 7)
    invalid: it breaks ends-with lower digit (line 8)
    invalid: it breaks starts-with lower (line 5)
    invalid: it breaks ban bb (line 9)
    242

    """

  with_tool(() => {
    write_file("p", policy)
    expect run_command(
      "number p",
      input: "a!1\nb!1\n\na\na1a\naaaa\na11\na11a\na1!\n1abb\nabba\nbaba1\n",
    ) == CommandResult { ..failure(1, "8 invalid passwords"), stdout }
  })
}

test "a large alphabet keeps its numbers" with scenarios {
  passwords = "密码密码ab\u{9fff}7\n一丁Z9\u{9ffe}~一!\u{8000}\n"
  numbers = "40716714428660122856053235737397\n403400151038852908598658834947580654\n"
  with_tool(() => {
    write_file("p", "{four_classes}\n{han}\nmin-length 8\nmax-length 64\nat-least 1 digit")
    expect run_command("number p", input: passwords) == CommandResult { stdout: numbers }
    expect numbers.lines().map(number => run_command("password p {number}").stdout).join("")
      == passwords
  })
}

test "limits on short passwords keep their numbers" with scenarios {
  passwords = ["a".repeat(19), "a".repeat(20), "z".repeat(21), "a".repeat(12)]
  answers = """
    invalid: it breaks if-shorter-than 20 at-most 12 lower (line 7)
    2027536139730377626138992164399825907136
    263903008644958550445156392754655704496851
    332632478030438495542720

    """

  with_tool(() => {
    write_file("p", with_short_limits(4096))
    run = run_command("number p", input: passwords.join("\n"))
    expect run.exit_code == 1 and run.stdout == answers
  })
}

type ShortLength = Int where 1 <= it <= 24
type MaxLength = Int where 24 <= it <= 10_000

test "a short lookup doesn't pay for limits that only long passwords can exceed" with scenarios {
  with_frugal_tool(200ms, 16, () => {
    write_file("p", "{four_classes}\nmin-length 8\nmax-length 100\n{for_each_class("at-most 50")}")
    expect run_command("number p", input: "Abcdef1!\nshort\ncorrect-horse-42\n!!!!!!!!\n")
      == CommandResult {
        exit_code: 1,
        stdout: "2120459501948804\ninvalid: it breaks min-length 8 (line 5)\n26820471609387985821966654609179\n0\n",
        stderr: "passcount: 1 invalid password\n",
      }

    expect run_command("password p 2120459501948804") == CommandResult { stdout: "Abcdef1!\n" }
  })
}

// A limit for each class, which is this far above a password's length.
type Slack = at_most(u8) | at_most_if_short(u8, MaxLength) | max_repeat(u16)

fn Slack.rule(self, length: Int) -> Text {
  match self {
    :at_most(slack) => "at-most {length + slack}"
    :at_most_if_short(slack, bound) => "if-shorter-than {bound} at-most {length + slack}"
    :max_repeat(slack) => "max-repeat {length + slack}"
  }
}

test "a lookup is as cheap under any max-length as under the password's own length" (
  length: ShortLength,
  max_length: MaxLength,
  slacks: (Slack, Slack),
) with scenarios {
  set_time_limit(120s)
  rules = [slacks.0, slacks.1].map(slack => for_each_class(slack.rule(length))).join("\n")
  password = "Ab1!".repeat(6).first_bytes(length)
  with_frugal_tool(200ms, 16, () => {
    write_file("tight", "{four_classes}\n{rules}\nmax-length {length}")
    write_file("roomy", "{four_classes}\n{rules}\nmax-length {max_length}")
    run = run_command("number tight", input: password)
    expect run.exit_code == 0 and run_command("number roomy", input: password) == run
    expect run_command("password roomy {run.stdout.trim()}").stdout == "{password}\n"

    // An invalid line needs no counting, however long it is.
    expect run_command("number roomy", input: "é".repeat(max_length)).stdout
      == "invalid: it has a character that's in no class\n"
  })
}

test "a large alphabet doesn't slow each password" with scenarios {
  rules = each("", "at-least 1 digit\nmax-repeat 2")
  with_frugal_tool(2s, 32, () => {
    write_file("p", "{four_classes}\n{han}\nmin-length 8\nmax-length 64\n{rules}")
    passwords = run_command("generate p -n 30").stdout
    run = run_command("number p", input: passwords)
    expect run.exit_code == 0 and run.stdout.lines().size == 30
  })
}

// A class of every so many of the Chinese characters, so that like ones needn't be neighbors.
type Scattered { first: u8, step: Step, rule: ScatteredRule }
type Step = Int where 1 <= it <= 40

table ScatteredRule | text: Str {
  at_least          | "at-least 1"
  max_repeat        | "max-repeat 1"
  starts_with       | "starts-with"
}

fn Scattered.lines(self) -> Text {
  var members = ""
  for code in 0x4e00 + Int(@first)..0xa000 by @step {
    members.push_char(Char.of(u32(code)) else panic("it's no surrogate"))
  }

  "class some {members}\n{@rule.text} some"
}

test "a lookup is quick however the rules split a large alphabet" (scattered: Scattered)
    with scenarios {
  set_time_limit(120s)
  with_frugal_tool(2s, 32, () => {
    write_file("p", "{four_classes}\n{han}\nmax-length 64\n{scattered.lines()}")
    passwords = run_command("generate p -n 30").stdout
    run = run_command("number p", input: passwords)
    expect run.exit_code == 0 and run.stdout.lines().size == 30
    expect run_command("password p {run.stdout.lines()[0]}").stdout == "{passwords.lines()[0]}\n"
  })
}

test "limits on short passwords don't slow those of one great length" with scenarios {
  with_frugal_tool(500ms, 16, () => {
    write_file("p", with_short_limits(4096))
    expect run_command("generate p --length 300").stdout.size == 301
  })
}

test "one length costs nothing for any rule that's only for shorter passwords" (
  most: ShortLength,
  bound: ShortLength,
) with scenarios {
  set_time_limit(120s)
  rules = for_each_class("if-shorter-than {bound} {each("at-most", "at-least")} {most}")
  with_frugal_tool(200ms, 16, () => {
    write_file("p", "{four_classes}\nmax-length 4096\n{rules}")
    expect run_command("count p --length 24").stdout == "{Nat.from_u64(94).pow(24)}\n"
    expect run_command("generate p --length 24").stdout.size == 25
  })
}
