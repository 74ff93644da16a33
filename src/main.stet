// The command. It exits with 0 if every host is placed, 1 if any isn't, 2 for input or options that
// it can't use, and 3 if output was lost.
import cli
import io
import json
import system
import ./input
import ./output

// Places patch waves in each host's maintenance windows, and lists the hosts that don't fit.
data Options {
  file: cli.File?,  // the rollout, as JSON (default: standard input)
}

Options is cli.Cli { file as "FILE" }

fn main() -> u8 {
  options = cli.read<Options>("rollout") catch e { return cli.report(e) }
  given = read_input(options.file) catch failure {
    return match failure {
      io.Error(e) => complain(2, "{e}")
      json.Error(e) => complain(2, describe(e))
    }
  }

  var unplaced = 0
  io.with_stdout(add => {
    unplaced = output.write_plan(given.rollout, given.hosts, add)
  }) catch e {
    return complain(3, "the plan is incomplete: {e}")
  }

  if unplaced == 0 { return 0 }
  fleet = given.hosts.size.with_noun("host", "hosts")
  complain(1, "{unplaced.with_commas()} of {fleet} couldn't be placed")
}

fn read_input(file: cli.File?) -> input.Input {
  reader = io.reader_or_stdin(file?.path())
  input.parse(reader.read_all())
}

// An error's own text hides the names in its path, such as a team's, which the engineer needs.
fn describe(e: json.Error) -> Text {
  place = if e.path.is_empty() { "the input" } else { e.path }
  "{place} {e.reason}"
}

fn complain(exit_code: u8, message: Str) -> u8 {
  io.report(exit_code, "rollout: {system.unquoted_line(message)}")
}
