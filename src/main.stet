// The command line. Only this module reads or prints anything.
import big { Nat }
import cli
import io
import system
import ./audit { Audit }
import ./counting
import ./draw
import ./numbering { Numbering, rank }
import ./policy { Objection, Policy }
import ./policy_file
import ./report

// Counts exactly how many passwords a policy permits.
data Options { command: Command }

type Command =
  | report(policy: cli.File)  // print the totals, and what each rule costs
  | count(policy: cli.File)  // print how many passwords the policy permits
  | generate(policy: cli.File, Generate)  // print random passwords, all equally likely
  | password(policy: cli.File, number: Number)  // print the password that has this number, from 0
  | number(policy: cli.File)  // print the number of each password on standard input

data Generate {
  count: Size = 1,  // how many to print
  length: Size?,    // choose among the passwords of this length alone
}

type Number = Text where it.size > 0 and it.bytes.all(byte => byte.is_digit()), "has to be digits"

Options is cli.Cli { command as "COMMAND" }
Generate is cli.Cli { count as "-n --count N", length as "--length N" }

// `refused` is an answer of no, and `unusable` means that the question couldn't be asked.
type Failure = refused(Text) | unusable(Text)

fn read_policy(file: cli.File) -> Policy {
  text = io.read_text(file.path()) catch e { fail Failure.unusable("{e.unquoted()}") }
  policy_file.parse(text) catch mistake {
    place = if mistake.line is some(line) { "{file.text()}:{line}" } else { "{file.text()}" }
    fail Failure.unusable("{place}: {mistake.message}")
  }
}

fn print_report(policy: Policy) { Console.print(report.text(policy, Audit(policy))) }

fn password_text(password: [Char]) -> Text {
  claim result.char_list() == password

  var text = ""
  for at, c in password {
    invariant text.char_list() == password[..at]

    proof utf8_chars_join(text, "{c}")
    text.push_char(c)
  }

  text
}

const impossible_message = "no password meets the policy"

// The policy that `generate` chooses from.
fn choices(policy: Policy, options: Generate) -> Policy {
  claim every password: List<Char> {
    result.permits(password)
      == (policy.permits(password) and (options.length is none or options.length == password.size))
  }

  if options.length is some(length) { policy.with_length(length) } else { policy }
}

fn generate(policy: Policy, options: Generate) {
  // So a policy that permits nothing generates nothing.
  claim before Console.print(line) {
    password = line.char_list()
    policy.permits(password) and (options.length is none or options.length == password.size)
  }

  // Each line is the password of a number that was drawn for it alone, from all that there are.
  claim before Console.print(line) {
    last draw.below(bound) returned number
      and bound.value() == choices(policy, options).count()
      and rank(choices(policy, options), line.char_list()) == number.value()
      and draw.below.calls.size == Console.print.calls.size + 1
  }

  claim succeeds == (choices(policy, options).count() > 0)
  claim Console.print.calls.size == if succeeds { options.count } else { 0 }

  numbering = Numbering(choices(policy, options))
  if numbering.total.is_zero() {
    at_length = if options.length is some(length) { " at length {length}" } else { "" }
    fail Failure.refused("{impossible_message}{at_length}")
  }

  for _ in 0..options.count {
    number = draw.below(numbering.total)
    password = numbering.password(number) else panic("the number is below the total")
    Console.print(password_text(password))
  }
}

fn look_up_password(policy: Policy, digits: Number) {
  number = Nat.parse_decimal(digits, system.no_limit) else panic("a Number is all digits")
  numbering = Numbering(policy)
  if numbering.total.is_zero() { fail Failure.refused(impossible_message) }
  password = numbering.password(number)
    else fail Failure.refused("the number has to be below {numbering.total}")
  Console.print(password_text(password))
}

// This never quotes the password, which may be a secret.
fn explain(policy: Policy, objection: Objection) -> Text {
  match objection {
    :too_long => "it's longer than max-length {policy.max_length}"
    :outside_alphabet => "it has a character that's in no class"
    :broken(at) => "it breaks {policy.rules[at].text} (line {policy.rules[at].line})"
  }
}

// Prints a line for each line of input, so that the two can be matched up.
fn look_up_numbers(policy: Policy) {
  numbering = Numbering(policy)
  var invalid = 0
  io.each_stdin_line(f: line => {
    Console.print(number_text(numbering, line) catch objection {
      invalid += 1
      "invalid: {explain(policy, objection)}"
    })
  }) catch e {
    fail Failure.unusable("{e.unquoted()}")
  }

  if invalid > 0 {
    fail Failure.refused(invalid.with_noun("invalid password", "invalid passwords"))
  }
}

fn number_text(numbering: Numbering, line: [u8]) -> Text {
  password = line.utf8() else fail Objection.outside_alphabet
  numbering.number_of(password.char_list()).decimal()
}

fn run(command: Command) {
  match command {
    :report(file) => print_report(read_policy(file))
    :count(file) => Console.print(counting.total(read_policy(file)).decimal())
    :generate(file, options) => generate(read_policy(file), options)
    :password(file, number) => look_up_password(read_policy(file), number)
    :number(file) => look_up_numbers(read_policy(file))
  }
}

fn complain(exit_code: u8, message: Str) -> u8 {
  io.report(exit_code, "passcount: {system.unquoted_line(message)}")
}

fn main() -> u8 {
  options = cli.read<Options>("passcount") catch e { return cli.report(e) }
  run(options.command) catch failure {
    return match failure {
      :refused(message) => complain(1, message)
      :unusable(message) => complain(2, message)
    }
  }

  0
}
