// The command line. Only this module reads or prints anything.
import big { Nat }
import cli
import io
import system
import ./audit { Audit }
import ./counting
import ./draw
import ./layers { Layers }
import ./lookups { Lookups, length_at }
import ./numbering { Numbering, rank }
import ./policy { Objection, Policy }
import ./policy_file
import ./report

// Counts exactly how many passwords a policy permits.
// With --length N, report, count and generate keep to the passwords of N characters.
data Options { command: Command }

type Command =
  | report(policy: cli.File, Scope)  // print the totals, and what each rule costs
  | count(policy: cli.File, Scope)  // print how many passwords the policy permits
  | generate(policy: cli.File, Generate)  // print random passwords, all equally likely
  | password(policy: cli.File, number: Number)  // print the password that has this number, from 0
  | number(policy: cli.File)  // print the number of each password on standard input

data Scope {
  length: Size?,  // count the passwords of this length alone
}

data Generate {
  count: Size = 1,  // how many to print
  length: Size?,    // choose among the passwords of this length alone
}

type Number = Text where it.size > 0 and it.bytes.all(byte => byte.is_digit()), "has to be digits"

Options is cli.Cli { command as "COMMAND" }
Scope is cli.Cli { length as "--length N" }
Generate is cli.Cli { count as "-n --count N", length as "--length N" }

// `refused` is an answer of no, and `unusable` means that the question couldn't be asked.
type Failure = refused(Text) | unusable(Text)

fn read_policy(file: cli.File) -> Policy {
  claim if succeeds {
    last cli.File.path(file) returned path
      and last io.read_text(path) returned text
      and last policy_file.parse(text) returned parsed
      and identical(parsed, result)
  }

  text = io.read_text(file.path()) catch e { fail Failure.unusable("{e.unquoted()}") }
  policy_file.parse(text) catch mistake {
    place = if mistake.line is some(line) { "{file.text()}:{line}" } else { "{file.text()}" }
    fail Failure.unusable("{place}: {mistake.message}")
  }
}

fn print_report(policy: Policy, length: Size?) {
  claim before Console.print(text) {
    last Audit.new(policy) returned audit and last report.text(policy, audit, length) returned text
  }

  claim Console.print.calls.size == 1

  Console.print(report.text(policy, Audit(policy), length))
}

fn print_count(policy: Policy, length: Size?) {
  claim io.printed() == decimal(policy.count_at(length)) + ['\n']
  claim if length is not none { counting.total never called }
  claim never uses counting.next_layer except [counting.total, counting.of_length]

  count = if length is some(size) {
    counting.of_length(policy, size)
  } else {
    counting.total(policy)
  }

  Console.print(count.decimal())
}

fn password_text(password: [Char]) -> Text {
  claim result.char_list() == password

  var text = ""
  for c in password { text.push_char(c) }
  text
}

const impossible_message = "no password meets the policy"

// The policy that `generate` chooses from.
fn choices(policy: Policy, options: Generate) -> Policy {
  claim every password: List<Char> {
    result.permits(password)
      == (policy.permits(password) and (options.length is none or options.length == password.size))
  }

  if options.length is some(length) { policy.with_length(length) } else { policy }
}

// A length that's too great needs no counting.
spec fn longest_choice(policy: Policy, options: Generate) -> Int {
  some(length) = options.length else return policy.max_length
  if length <= policy.max_length { length } else { 0 }
}

fn generate(policy: Policy, options: Generate) {
  // So a policy that permits nothing generates nothing.
  claim before Console.print(line) {
    password = line.char_list()
    policy.permits(password) and (options.length is none or options.length == password.size)
  }

  // Each line is the password of a number that was drawn for it alone, from all that there are.
  claim before Console.print(line) {
    last draw.below(bound) returned number
      and bound.value() == choices(policy, options).count()
      and rank(choices(policy, options), line.char_list()) == number.value()
      and draw.below.calls.size == Console.print.calls.size + 1
  }

  claim succeeds == (choices(policy, options).count() > 0)
  claim Console.print.calls.size == if succeeds { options.count } else { 0 }

  // Its max-length never changes, so no limit comes within reach, and it counts each length once.
  claim before Numbering.count_one_further(numbering) {
    length = longest_choice(policy, options)
    numbering.needs_next_layer(length) and numbering.policy.max_length == length
  }

  var numbering = Numbering(choices(policy, options))
  total = numbering.total()
  if total.is_zero() {
    at_length = if options.length is some(length) { " at length {length}" } else { "" }
    fail Failure.refused("{impossible_message}{at_length}")
  }

  for _ in 0..options.count {
    number = draw.below(total)
    password = numbering.password(number) else panic("the number is below the total")
    Console.print(password_text(password))
  }
}

fn look_up_password(take policy: Policy, digits: Number) {
  claim before Console.print(line) {
    policy.permits(line.char_list())
      and rank(policy, line.char_list()) == value_of_digits(digits, 10)
  }

  claim succeeds == (value_of_digits(digits, 10) < policy.count())
  claim Console.print.calls.size == if succeeds { 1 } else { 0 }
  claim before Console.print(line) {
    line.char_list().size == length_at(policy, value_of_digits(digits, 10))
  }

  claim before Numbering.count_one_further(numbering) {
    numbering.needs_next_layer(length_at(policy, value_of_digits(digits, 10)))
  }

  number = Nat.parse_decimal(digits, system.no_limit) else panic("a Number is all digits")
  var lookups = Lookups(policy)
  password = lookups.password(number) catch out_of_range {
    if out_of_range.total.is_zero() { fail Failure.refused(impossible_message) }
    fail Failure.refused("the number has to be below {out_of_range.total}")
  }

  Console.print(password_text(password))
}

// This never quotes the password, which may be a secret.
fn explain(policy: Policy, objection: Objection) -> Text {
  match objection {
    :too_long => "it's longer than max-length {policy.max_length}"
    :outside_alphabet => "it has a character that's in no class"
    :broken(at) => "it breaks {policy.rules[at].text} (line {policy.rules[at].line})"
  }
}

spec fn is_valid(policy: Policy, line: [u8]) -> Bool {
  line.utf8() is some(text) and policy.permits(text.char_list())
}

// An invalid line needs no counting.
spec fn valid_length(policy: Policy, line: [u8]) -> Int {
  if line.utf8() is some(text) and policy.permits(text.char_list()) {
    text.char_list().size
  } else {
    0
  }
}

spec fn is_answer(policy: Policy, line: [u8], answer: [u8]) -> Bool {
  if line.utf8() is some(text) and policy.permits(text.char_list()) {
    answer == decimal(rank(policy, text.char_list()))
  } else {
    answer.starts_with("invalid: ") and not answer.has('\n')
  }
}

fn number_text(edit lookups: Lookups, line: [u8]) -> Text {
  password = line.utf8() else fail Objection.outside_alphabet
  lookups.number_of(password.char_list()).decimal()
}

// Prints the line's number or what's wrong with it, and returns true if it's a valid password.
fn answer_line(edit lookups: Lookups, line: [u8]) -> Bool {
  claim before Console.print(answer) { is_answer(old lookups.policy, line, answer) }
  claim Console.print.calls.size == 1
  claim result == is_valid(lookups.policy, line)
  claim identical(lookups.policy, old lookups.policy)
  claim lookups.is_up_to_date() and lookups.goes_on_from(old lookups)

  number = number_text(edit lookups, line) catch objection {
    Console.print("invalid: {explain(lookups.policy, objection)}")
    return false
  }

  Console.print(number)
  true
}

spec fn has_read_invalid(policy: Policy) -> Bool {
  any io.Reader.read_line returned some(line) { not is_valid(policy, line) }
}

// Prints a line for each line of input, so that the two can be matched up.
fn look_up_numbers(policy: Policy) {
  claim before Console.print(answer) {
    last io.Reader.read_line returned some(line) and is_answer(policy, line, answer)
  }

  // Reads and answers take turns.
  claim before io.Reader.read_line { Console.print.calls.size == io.Reader.read_line.calls.size }
  claim before Console.print {
    Console.print.calls.size + 1 == io.Reader.read_line.calls.size
  }

  // It succeeds just when all of the input could be read, and every line was valid.
  claim if io.Reader.read_line never failed {
    last io.Reader.read_line returned none and succeeds == not has_read_invalid(policy)
  }

  claim if succeeds { io.Reader.read_line never failed }
  claim before Numbering.count_one_further(numbering) {
    last io.Reader.read_line returned some(line)
      and numbering.needs_next_layer(valid_length(policy, line))
  }

  var lookups = Lookups(policy), input = io.stdin(), invalid = 0
  loop {
    invariant invalid >= 0 and (invalid > 0) == has_read_invalid(policy)
    invariant Console.print.calls.size == io.Reader.read_line.calls.size
    invariant identical(lookups.policy, policy) and lookups.is_up_to_date()

    next = input.read_line() catch e { fail Failure.unusable("{e.unquoted()}") }
    line = next else break
    if not answer_line(edit lookups, line) { invalid += 1 }
  }

  if invalid > 0 {
    fail Failure.refused(invalid.with_noun("invalid password", "invalid passwords"))
  }
}

spec fn is_read_from(file: cli.File, policy: Policy) -> Bool {
  any read_policy(named) returned read { named == file and identical(read, policy) }
}

fn run(command: Command) {
  // Each command gets the policy and the operands that were given.
  claim before print_report(policy, length) {
    command is :report(file, given) and is_read_from(file, policy) and length == given.length
  }

  claim before print_count(policy, length) {
    command is :count(file, given) and is_read_from(file, policy) and length == given.length
  }

  claim before generate(policy, options) {
    command is :generate(file, given) and is_read_from(file, policy) and options == given
  }

  claim before look_up_password(policy, number) {
    command is :password(file, given) and is_read_from(file, policy) and number == given
  }

  claim before look_up_numbers(policy) { command is :number(file) and is_read_from(file, policy) }

  // So the commands that limit how far they count have no other way to make a layer. `restore`
  // claims to make only those for lengths that have been counted before.
  claim never uses counting.next_layer except [
    print_report,
    print_count,
    Numbering.count_one_further,
    Layers.restore,
  ]

  // The commands' claims are about `Console.print`, so they have no other way to print.
  claim never uses Stdout except [Console.print]

  // Nothing else prints. If the policy can be read, one command runs, and decides the outcome.
  claim never uses Stdout except [
    print_report,
    print_count,
    generate,
    look_up_password,
    look_up_numbers,
  ]
  claim print_report.calls.size
      + print_count.calls.size
      + generate.calls.size
      + look_up_password.calls.size
      + look_up_numbers.calls.size
    == if read_policy failed _ { 0 } else { 1 }
  claim succeeds
    == (print_report returned _
      or print_count returned _
      or generate returned _
      or look_up_password returned _
      or look_up_numbers returned _)

  match command {
    :report(file, scope) => print_report(read_policy(file), scope.length)
    :count(file, scope) => print_count(read_policy(file), scope.length)
    :generate(file, options) => generate(read_policy(file), options)
    :password(file, number) => look_up_password(read_policy(file), number)
    :number(file) => look_up_numbers(read_policy(file))
  }
}

fn complain(exit_code: u8, message: Str) -> u8 {
  io.report(exit_code, "passcount: {system.unquoted_line(message)}")
}

fn main() -> u8 {
  claim before run(command) {
    any cli.read<Options>(_, _, _, _, _) returned options { options.command == command }
  }

  claim run.calls.size <= 1
  claim never uses Stdout except [run, cli.read, cli.report]
  claim cli.read<Options> failed _ or (run called and (result == 0) == (run returned _))

  options = cli.read<Options>("passcount") catch e { return cli.report(e) }
  run(options.command) catch failure {
    return match failure {
      :refused(message) => complain(1, message)
      :unusable(message) => complain(2, message)
    }
  }

  0
}
