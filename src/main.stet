// The command. It exits with 0 if every host is placed, 1 if any isn't, 2 for input or options that
// it can't use, and 3 if the plan is incomplete.
import cli
import cores
import io
import json
import system
import ./fleet
import ./input
import ./output
import ./report
import ./routing { NeedsPlainPath }
import ./source { Source }

// No input is read whole without a limit, since it may be larger than memory or have no end.
claim before io.File.read_all(_, max_bytes) { max_bytes <= json.max_size }
claim before io.Reader.read_all(_, max_bytes) { max_bytes <= json.max_size }

// Places patch waves in each host's maintenance windows, and lists the hosts that don't fit.
data Options {
  file: cli.File?,  // the rollout, as JSON (default: standard input)
}

Options is cli.Cli { file as "FILE" }

fn main() -> u8 {
  options = cli.read<Options>("rollout") catch e { return cli.report(e) }
  run(options.file) catch failure {
    match failure {
      io.Error(e) if e.reason is :too_large => {
        complain(2, "the input is too large: the limit is {json.max_size} bytes")
      }
      io.Error(e) => complain(2, "{e}")
      json.Error(e) => complain(2, describe(e))
    }
  }
}

// Fails only before anything is printed.
fn run(file: cli.File?) -> u8 {
  source = Source.open(file?.path())
  checked = fleet.check(source) catch NeedsPlainPath(_) { return run_plainly(source.read_all()) }
  unplaced = output.write_plan(
    source,
    checked,
    cores.count(),
    rows => io.write_stdout(rows),
  ) catch e {
    return report_lost_output(e)
  }

  summarize(unplaced, checked.host_count)
}

// Reads the input whole, and either says what its first mistake is or plans its hosts in order.
fn run_plainly(text: [u8]) -> u8 {
  given = input.parse(text)
  var unplaced = 0
  io.with_stdout(add => { unplaced = report.write_plan(given, add) }) catch e {
    return report_lost_output(e)
  }

  summarize(unplaced, given.hosts.size)
}

// If the reader has gone away, as `head` does, the tool ends quietly with SIGPIPE's code.
fn report_lost_output(e: io.Error) -> u8 {
  if e.reason is :closed { 141 } else { complain(3, "the plan is incomplete: {e}") }
}

fn summarize(unplaced: Int, hosts: Size) -> u8 {
  if unplaced == 0 { return 0 }
  complain(1, "{unplaced.with_commas()} of {hosts.with_noun("host", "hosts")} couldn't be placed")
}

// An error's own text hides the names in its path, such as a team's, which the engineer needs.
fn describe(e: json.Error) -> Text {
  place = if e.path.is_empty() { "the input" } else { e.path }
  "{place} {e.reason}"
}

fn complain(exit_code: u8, message: Str) -> u8 {
  io.report(exit_code, "rollout: {system.unquoted_line(message)}")
}
