// These tests run the real main on a simulated machine. They cover the command's basics, and those
// in command/ take one subject each.
import server/scenarios { CommandResult, run_command, start_command }

const january: Str = embed "../examples/january.json"

// Worked out by hand. The 11th is a Monday.
const january_plan = """
  placed\tdb-1\tkernel\t2027-01-16T22:00:00+01:00\t2027-01-16T23:30:00+01:00
  placed\tdb-1\tfirmware\t2027-01-23T22:00:00+01:00\t2027-01-24T01:00:00+01:00
  placed\tweb-1\tkernel\t2027-01-11T02:00:00-08:00\t2027-01-11T03:30:00-08:00
  placed\tweb-1\tfirmware\t2027-01-13T02:00:00-08:00\t2027-01-13T05:00:00-08:00
  unplaced\tdb-2\tfirmware\tblackout\twherever a window has room, it would overlap a blackout (kernel can't end before 2027-01-24T02:30:00+05:30)
  unplaced\tweb-2\tfirmware\twindow\tno window that's left has room for it (kernel can't end before 2027-01-12T04:30:00Z)

  """

pub fn with_tool(scene: fn()) {
  scenarios.run(main, autostart: false, files: [("january.json", january)], scene)
}

test "the example, from a file and from standard input" with scenarios {
  expected = CommandResult {
    exit_code: 1,
    stdout: january_plan,
    stderr: "rollout: 2 of 4 hosts couldn't be placed\n",
  }

  with_tool(() => {
    expect run_command("january.json") == expected
    expect run_command("", input: january) == expected
  })
}

const readme: Str = embed "../README.md"
const limits: Str = embed "../examples/limits.json"
const again: Str = embed "../examples/again.json"

test "README.md shows each example as it is, and all that it prints" with scenarios {
  example = each(january, limits, again)
  after_it = try readme.cut_text("```json\n{example}```\n").1
  with_tool(() => {
    run = run_command("", input: example)
    expect after_it.split_text("```\n").get(1) == run.stdout + run.stderr
  })
}

test "it exits with 0 when every host is placed" with scenarios {
  with_tool(() => {
    run = run_command("", input: january.replace("3h", "2h").replace("2027-02-01", "2027-03-01"))
    expect run.exit_code == 0 and run.stderr == ""
    expect run.stdout.lines().size == 8
      and run.stdout.lines().all(row => row.starts_with("placed\t"))
  })
}

test "a host that the deadline or the gap blocks is told which" with scenarios {
  with_tool(() => {
    expect run_command("", input: january.replace("90m", "22d")).stdout.lines()[0]
      == "unplaced\tdb-1\tkernel\tdeadline\tit's longer than the time that's left"
    expect run_command("", input: january.replace("36h", "21d")).stdout.lines()[0]
      == "unplaced\tdb-1\tfirmware\tgap\tthe gap leaves too little time for it"
        + " (kernel can't end before 2027-01-16T23:30:00+01:00)"
  })
}

test "input that can't be used gives no plan, and exits with 2" with scenarios {
  with_tool(() => {
    expect run_command("x")
      == CommandResult { exit_code: 2, stderr: "rollout: \"x\": no such file or folder\n" }
    expect run_command("", input: january.replace("Thu", "Thursday")) == CommandResult {
      exit_code: 2,
      stderr: "rollout: hosts[3].windows[1] must be like Sat 22:00-04:00 or Mon-Fri 00:00-24:00\n",
    }

    expect run_command("", input: january.replace("01-17", "17-01")).stderr
      .starts_with("rollout: blackouts.payments[0] must be a date")
    expect run_command("", input: "[]").stderr == "rollout: the input must be an object\n"
    expect run_command("--help").stdout.contains("usage")
  })
}

test "a reader that goes away ends the tool with 141" with scenarios {
  with_tool(() => {
    process = start_command("january.json")
    process.close_output()
    expect process.wait_for_exit(1m) == 141
  })
}
