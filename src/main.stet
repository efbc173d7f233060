// The command line. Only this module reads or prints anything.
import cli
import io
import system
import ./counting
import ./policy { Policy }
import ./policy_file

// Counts exactly how many passwords a policy permits.
data Options { command: Command }

type Command =
  | count(policy: cli.File)  // print how many passwords the policy permits

Options is cli.Cli { command as "COMMAND" }

// `refused` is an answer of no, and `unusable` means that the question couldn't be asked.
type Failure = refused(Text) | unusable(Text)

fn read_policy(file: cli.File) -> Policy {
  text = io.read_text(file.path()) catch e { fail Failure.unusable("{e.unquoted()}") }
  policy_file.parse(text) catch mistake {
    place = if mistake.line is some(line) { "{file.text()}:{line}" } else { "{file.text()}" }
    fail Failure.unusable("{place}: {mistake.message}")
  }
}

fn run(command: Command) {
  match command {
    :count(file) => Console.print(counting.total(read_policy(file)).decimal())
  }
}

fn complain(exit_code: u8, message: Str) -> u8 {
  io.report(exit_code, "passcount: {system.unquoted_line(message)}")
}

fn main() -> u8 {
  options = cli.read<Options>("passcount") catch e { return cli.report(e) }
  run(options.command) catch failure {
    return match failure {
      :refused(message) => complain(1, message)
      :unusable(message) => complain(2, message)
    }
  }

  0
}
