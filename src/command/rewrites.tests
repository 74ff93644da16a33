// A file that's rewritten while the command runs.
import sim
import server/scenarios { CommandResult, run_command, write_file }
import ../main { with_tool }

// More than the tool makes on any file here.
const most_file_operations = 20

// Runs the tool on `before`, which becomes `after` in place just before one of its file operations.
// This tries each of them in turn.
fn run_during_rewrite(before: Str, after: Str) -> CommandResult {
  write_file("live.json", before)
  operation = each(1..=most_file_operations)
  (run, rewrite) = sim.pause_at_file_operation(
    operation,
    1m,
    () => run_command("live.json"),
    _ => write_file("live.json", after),
  )

  if operation == most_file_operations { expect rewrite is none }
  run
}

// The host is on the one team that's blacked out on the 16th. The file is too long to be read
// whole.
fn frozen_on_the_16th(team: Str, other_team: Str) -> Text {
  """
    \{"start": "2027-01-11T00:00:00Z", "deadline": "2027-02-01T00:00:00Z", "gap": "1h",
     "waves": [\{"name": "kernel", "duration": "90m"}],
     "blackouts": \{"{team}": ["2027-01-16"], "{other_team}": []},
     "hosts": [\{"name": "db", "team": "{team}", "offset": "Z", "windows": ["Sat 02:00-04:00"]}
    {" ".repeat(70_000)}]}
    """
}

test "a host that changes teams during a run isn't patched in its blackout" with scenarios {
  with_tool(() => {
    run = run_during_rewrite(frozen_on_the_16th("pay", "web"), frozen_on_the_16th("web", "pay"))
    on_the_23rd = "placed\tdb\tkernel\t2027-01-23T02:00:00Z\t2027-01-23T03:30:00Z\n"
    expect (run.exit_code, run.stdout) == (0, on_the_23rd) or (run.exit_code, run.stdout) == (3, "")
  })
}

// Each field as it is before a rewrite and after it. Either alone changes the plan, and not the
// file's size. The two hosts are in different pieces.
fn field_versions() -> List<(Text, Text)> {
  hosts = """
    "hosts": [\{"name": "a", "team": "pay", "offset": "Z", "windows": ["Mon-Sun 02:00-05:00"]},
    {" ".repeat(140_000)}\{"name": "b", "team": "pay", "offset": "Z", "windows": ["Fri 02:00-05:00"]}]
    """

  waves = `"waves": [{"name": "kernel", "duration": "90m"}, {"name": "bios", "duration": "1h"}]`
  [
    (`"start": "2027-01-11T00:00:00Z"`, `"start": "2027-01-13T00:00:00Z"`),
    (`"deadline": "2027-02-01T00:00:00Z"`, `"deadline": "2027-01-20T00:00:00Z"`),
    (`"gap": "1d"`, `"gap": "3d"`),
    (waves, waves.replace("90m", "45m")),
    (`"blackouts": {"pay": ["2027-01-11"]}`, `"blackouts": {"pay": ["2027-01-15"]}`),
    (hosts, hosts.replace("02:00", "03:00")),
  ]
}

test "whatever is rewritten during a run, the plan is that of one whole version" with scenarios {
  // Any field may change along with the hosts, on either side of them, and the size may change too.
  var fields = field_versions()
  changed = each(0..fields.size)
  for at, edit field in fields[..fields.size - 1] {
    if at != changed { field.1 = field.0 }
  }

  if each(false, true) { fields.reverse() }
  indents = each(("", ""), ("", " "), (" ", ""))
  before = indents.0 + "\{{fields.map(field => field.0).join(",")}}"
  after = indents.1 + "\{{fields.map(field => field.1).join(",")}}"

  with_tool(() => {
    undisturbed = [before, after].map(version => {
      write_file("still.json", version)
      run_command("still.json")
    })

    run = run_during_rewrite(before, after)
    changed_file = "\"live.json\": it has changed since it was read\n"
    match run.exit_code {
      2 => expect run.stdout == "" and run.stderr == "rollout: {changed_file}"
      3 => expect undisturbed.any(whole => whole.stdout.starts_with(run.stdout))
        and run.stderr == "rollout: the plan is incomplete: {changed_file}"
      else => expect undisturbed.has(run)
    }
  })
}

test "limits that come or go during a run hold for all the hosts or for none" with scenarios {
  without = "\{{field_versions().map(field => field.0).join(",")}}"
  limited = without
    .replace("Fri", "Mon-Sun")
    .replace(`"team"`, `"groups": ["db"], "team"`)
    .replace(`"gap"`, `"limits": {"db": 1}, "gap"`)

  // The two files are the same size.
  versions = [without.pad_end(limited.size), limited]
  first = each(0, 1)
  with_tool(() => {
    undisturbed = versions.map(version => run_command("", input: version))
    run = run_during_rewrite(versions[first], versions[1 - first])
    expect undisturbed.has(run) or (first == 0 and (run.exit_code, run.stdout) == (3, ""))
  })
}
