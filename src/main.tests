// These tests run the real main on a simulated machine.
import sim
import server/scenarios { CommandResult, run_command, start_command, write_file }

const january: Str = embed "../examples/january.json"

// Worked out by hand. The 11th is a Monday.
const january_plan = """
  placed\tdb-1\tkernel\t2027-01-16T22:00:00+01:00\t2027-01-16T23:30:00+01:00
  placed\tdb-1\tfirmware\t2027-01-23T22:00:00+01:00\t2027-01-24T01:00:00+01:00
  placed\tweb-1\tkernel\t2027-01-11T02:00:00-08:00\t2027-01-11T03:30:00-08:00
  placed\tweb-1\tfirmware\t2027-01-13T02:00:00-08:00\t2027-01-13T05:00:00-08:00
  unplaced\tdb-2\tfirmware\tblackout\twherever a window has room, it would overlap a blackout (kernel can't end before 2027-01-24T02:30:00+05:30)
  unplaced\tweb-2\tfirmware\twindow\tno window that's left has room for it (kernel can't end before 2027-01-12T04:30:00Z)

  """

fn with_tool(scene: fn()) {
  scenarios.run(main, autostart: false, files: [("january.json", january)], scene)
}

test "the example, from a file and from standard input" with scenarios {
  expected = CommandResult {
    exit_code: 1,
    stdout: january_plan,
    stderr: "rollout: 2 of 4 hosts couldn't be placed\n",
  }

  with_tool(() => {
    expect run_command("january.json") == expected
    expect run_command("", input: january) == expected
  })
}

test "it exits with 0 when every host is placed" with scenarios {
  with_tool(() => {
    run = run_command("", input: january.replace("3h", "2h").replace("2027-02-01", "2027-03-01"))
    expect run.exit_code == 0 and run.stderr == ""
    expect run.stdout.lines().size == 8
      and run.stdout.lines().all(row => row.starts_with("placed\t"))
  })
}

test "the deadline and the gap are explained too" with scenarios {
  with_tool(() => {
    expect run_command("", input: january.replace("90m", "22d")).stdout.lines()[0]
      == "unplaced\tdb-1\tkernel\tdeadline\tit's longer than the time that's left"
    expect run_command("", input: january.replace("36h", "21d")).stdout.lines()[0]
      == "unplaced\tdb-1\tfirmware\tgap\tthe gap leaves too little time for it"
        + " (kernel can't end before 2027-01-16T23:30:00+01:00)"
  })
}

test "input that can't be used gives no plan, and exits with 2" with scenarios {
  with_tool(() => {
    expect run_command("x")
      == CommandResult { exit_code: 2, stderr: "rollout: \"x\": no such file or folder\n" }
    expect run_command("", input: january.replace("Thu", "Thursday")) == CommandResult {
      exit_code: 2,
      stderr: "rollout: hosts[3].windows[1] must be like Sat 22:00-04:00 or Mon-Fri 00:00-24:00\n",
    }

    expect run_command("", input: january.replace("01-17", "17-01")).stderr
      .starts_with("rollout: blackouts.payments[0] must be a date")
    expect run_command("", input: "[]").stderr == "rollout: the input must be an object\n"
    expect run_command("--help").stdout.contains("usage")
  })
}

test "a reader that goes away ends the tool with 141" with scenarios {
  with_tool(() => {
    process = start_command("january.json")
    process.close_output()
    expect process.wait_for_exit(1m) == 141
  })
}

// More than the tool makes on any file here.
const most_file_operations = 20

// Runs the tool on `before`, which becomes `after` in place just before one of its file operations.
// This tries each of them in turn.
fn run_during_rewrite(before: Str, after: Str) -> CommandResult {
  write_file("live.json", before)
  operation = each(1..=most_file_operations)
  (run, rewrite) = sim.pause_at_file_operation(
    operation,
    1m,
    () => run_command("live.json"),
    _ => write_file("live.json", after),
  )

  if operation == most_file_operations { expect rewrite is none }
  run
}

// The host is on the one team that's blacked out on the 16th. The file is too long to be read
// whole.
fn frozen_on_the_16th(team: Str, other_team: Str) -> Text {
  """
    \{"start": "2027-01-11T00:00:00Z", "deadline": "2027-02-01T00:00:00Z", "gap": "1h",
     "waves": [\{"name": "kernel", "duration": "90m"}],
     "blackouts": \{"{team}": ["2027-01-16"], "{other_team}": []},
     "hosts": [\{"name": "db", "team": "{team}", "offset": "Z", "windows": ["Sat 02:00-04:00"]}
    {" ".repeat(70_000)}]}
    """
}

test "a host that changes teams during a run isn't patched in its blackout" with scenarios {
  with_tool(() => {
    run = run_during_rewrite(frozen_on_the_16th("pay", "web"), frozen_on_the_16th("web", "pay"))
    on_the_23rd = "placed\tdb\tkernel\t2027-01-23T02:00:00Z\t2027-01-23T03:30:00Z\n"
    expect (run.exit_code, run.stdout) == (0, on_the_23rd) or (run.exit_code, run.stdout) == (3, "")
  })
}

// Each field as it is before a rewrite and after it. Either alone changes the plan, and not the
// file's size. The two hosts are in different pieces.
fn field_versions() -> List<(Text, Text)> {
  hosts = """
    "hosts": [\{"name": "a", "team": "pay", "offset": "Z", "windows": ["Mon-Sun 02:00-05:00"]},
    {" ".repeat(140_000)}\{"name": "b", "team": "pay", "offset": "Z", "windows": ["Fri 02:00-05:00"]}]
    """

  waves = `"waves": [{"name": "kernel", "duration": "90m"}, {"name": "bios", "duration": "1h"}]`
  [
    (`"start": "2027-01-11T00:00:00Z"`, `"start": "2027-01-13T00:00:00Z"`),
    (`"deadline": "2027-02-01T00:00:00Z"`, `"deadline": "2027-01-20T00:00:00Z"`),
    (`"gap": "1d"`, `"gap": "3d"`),
    (waves, waves.replace("90m", "45m")),
    (`"blackouts": {"pay": ["2027-01-11"]}`, `"blackouts": {"pay": ["2027-01-15"]}`),
    (hosts, hosts.replace("02:00", "03:00")),
  ]
}

test "whatever is rewritten during a run, the plan is that of one whole version" with scenarios {
  // Any field may change along with the hosts, on either side of them, and the size may change too.
  var fields = field_versions()
  changed = each(0..fields.size)
  for at, edit field in fields[..fields.size - 1] {
    if at != changed { field.1 = field.0 }
  }

  if each(false, true) { fields.reverse() }
  indents = each(("", ""), ("", " "), (" ", ""))
  before = indents.0 + "\{{fields.map(field => field.0).join(",")}}"
  after = indents.1 + "\{{fields.map(field => field.1).join(",")}}"

  with_tool(() => {
    undisturbed = [before, after].map(version => {
      write_file("still.json", version)
      run_command("still.json")
    })

    run = run_during_rewrite(before, after)
    changed_file = "\"live.json\": it has changed since it was read\n"
    match run.exit_code {
      2 => expect run.stdout == "" and run.stderr == "rollout: {changed_file}"
      3 => expect undisturbed.any(whole => whole.stdout.starts_with(run.stdout))
        and run.stderr == "rollout: the plan is incomplete: {changed_file}"
      else => expect undisturbed.has(run)
    }
  })
}
