// Each command pays only for what can affect its answer. The built program is timed in test/run.sh.
import big { Nat }
import server/scenarios { CommandResult, run_command, write_file }
import ../main { with_frugal_tool }
import ./policies { for_each_class, four_classes, han, with_short_limits }

type ShortLength = Int where 1 <= it <= 24
type MaxLength = Int where 24 <= it <= 10_000

test "a short lookup doesn't pay for limits that only long passwords can exceed" with scenarios {
  with_frugal_tool(200ms, 16, () => {
    write_file("p", "{four_classes}\nmin-length 8\nmax-length 100\n{for_each_class("at-most 50")}")
    expect run_command("number p", input: "Abcdef1!\nshort\ncorrect-horse-42\n!!!!!!!!\n")
      == CommandResult {
        exit_code: 1,
        stdout: "2120459501948804\ninvalid: it breaks min-length 8 (line 5)\n26820471609387985821966654609179\n0\n",
        stderr: "passcount: 1 invalid password\n",
      }

    expect run_command("password p 2120459501948804") == CommandResult { stdout: "Abcdef1!\n" }
  })
}

// A limit for each class, which is this far above a password's length.
type Slack = at_most(u8) | at_most_if_short(u8, MaxLength) | max_repeat(u16)

fn Slack.rule(self, length: Int) -> Text {
  match self {
    :at_most(slack) => "at-most {length + slack}"
    :at_most_if_short(slack, bound) => "if-shorter-than {bound} at-most {length + slack}"
    :max_repeat(slack) => "max-repeat {length + slack}"
  }
}

test "a lookup is as cheap under any max-length as under the password's own length" (
  length: ShortLength,
  max_length: MaxLength,
  slacks: (Slack, Slack),
) with scenarios {
  set_time_limit(120s)
  rules = [slacks.0, slacks.1].map(slack => for_each_class(slack.rule(length))).join("\n")
  password = "Ab1!".repeat(6).first_bytes(length)
  with_frugal_tool(200ms, 16, () => {
    write_file("tight", "{four_classes}\n{rules}\nmax-length {length}")
    write_file("roomy", "{four_classes}\n{rules}\nmax-length {max_length}")
    run = run_command("number tight", input: password)
    expect run.exit_code == 0 and run_command("number roomy", input: password) == run
    expect run_command("password roomy {run.stdout.trim()}").stdout == "{password}\n"

    // An invalid line needs no counting, however long it is.
    expect run_command("number roomy", input: "é".repeat(max_length)).stdout
      == "invalid: it has a character that's in no class\n"
  })
}

test "a large alphabet doesn't slow each password" with scenarios {
  rules = each("", "at-least 1 digit\nmax-repeat 2")
  with_frugal_tool(2s, 32, () => {
    write_file("p", "{four_classes}\n{han}\nmin-length 8\nmax-length 64\n{rules}")
    passwords = run_command("generate p -n 30").stdout
    run = run_command("number p", input: passwords)
    expect run.exit_code == 0 and run.stdout.lines().size == 30
  })
}

// A class of every so many of the Chinese characters, so that like ones needn't be neighbors.
type Scattered { first: u8, step: Step, rule: ScatteredRule }
type Step = Int where 1 <= it <= 40

table ScatteredRule | text: Str {
  at_least          | "at-least 1"
  max_repeat        | "max-repeat 1"
  starts_with       | "starts-with"
}

fn Scattered.lines(self) -> Text {
  var members = ""
  for code in 0x4e00 + Int(@first)..0xa000 by @step {
    members.push_char(Char.of(u32(code)) else panic("it's no surrogate"))
  }

  "class some {members}\n{@rule.text} some"
}

test "a lookup is quick however the rules split a large alphabet" (scattered: Scattered)
    with scenarios {
  set_time_limit(120s)
  with_frugal_tool(2s, 32, () => {
    write_file("p", "{four_classes}\n{han}\nmax-length 64\n{scattered.lines()}")
    passwords = run_command("generate p -n 30").stdout
    run = run_command("number p", input: passwords)
    expect run.exit_code == 0 and run.stdout.lines().size == 30
    expect run_command("password p {run.stdout.lines()[0]}").stdout == "{passwords.lines()[0]}\n"
  })
}

test "limits on short passwords don't slow those of one great length" with scenarios {
  with_frugal_tool(500ms, 16, () => {
    write_file("p", with_short_limits(4096))
    expect run_command("generate p --length 300").stdout.size == 301
  })
}

test "one length costs nothing for any rule that's only for shorter passwords" (
  most: ShortLength,
  bound: ShortLength,
) with scenarios {
  set_time_limit(120s)
  rules = for_each_class("if-shorter-than {bound} {each("at-most", "at-least")} {most}")
  with_frugal_tool(200ms, 16, () => {
    write_file("p", "{four_classes}\nmax-length 4096\n{rules}")
    expect run_command("count p --length 24").stdout == "{Nat.from_u64(94).pow(24)}\n"
    expect run_command("generate p --length 24").stdout.size == 25
  })
}
