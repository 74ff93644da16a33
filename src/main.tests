// These tests run the real main on a simulated machine. They cover the command's basics, and those
// in command/ take one subject each.
import server/scenarios { CommandResult, run_command, start_command, write_file }

const january: Str = embed "../examples/january.json"

// Worked out by hand. The 11th is a Monday.
const january_plan = """
  placed\tdb-1\tkernel\t2027-01-16T22:00:00+01:00\t2027-01-16T23:30:00+01:00
  placed\tdb-1\tfirmware\t2027-01-23T22:00:00+01:00\t2027-01-24T01:00:00+01:00
  placed\tweb-1\tkernel\t2027-01-11T02:00:00-08:00\t2027-01-11T03:30:00-08:00
  placed\tweb-1\tfirmware\t2027-01-13T02:00:00-08:00\t2027-01-13T05:00:00-08:00
  unplaced\tdb-2\tfirmware\tblackout\twherever a window has room, it would overlap a blackout (kernel can't end before 2027-01-24T02:30:00+05:30)
  unplaced\tweb-2\tfirmware\twindow\tno window that's left has room for it (kernel can't end before 2027-01-12T04:30:00Z)

  """

pub fn with_tool(scene: fn()) {
  scenarios.run(main, autostart: false, files: [("january.json", january)], scene)
}

test "the example, from a file and from standard input" with scenarios {
  expected = CommandResult {
    exit_code: 1,
    stdout: january_plan,
    stderr: "rollout: 2 of 4 hosts couldn't be placed\n",
  }

  with_tool(() => {
    expect run_command("january.json") == expected
    expect run_command("", input: january) == expected
  })
}

test "it exits with 0 when every host is placed" with scenarios {
  with_tool(() => {
    run = run_command("", input: january.replace("3h", "2h").replace("2027-02-01", "2027-03-01"))
    expect run.exit_code == 0 and run.stderr == ""
    expect run.stdout.lines().size == 8
      and run.stdout.lines().all(row => row.starts_with("placed\t"))
  })
}

test "the deadline and the gap are explained too" with scenarios {
  with_tool(() => {
    expect run_command("", input: january.replace("90m", "22d")).stdout.lines()[0]
      == "unplaced\tdb-1\tkernel\tdeadline\tit's longer than the time that's left"
    expect run_command("", input: january.replace("36h", "21d")).stdout.lines()[0]
      == "unplaced\tdb-1\tfirmware\tgap\tthe gap leaves too little time for it"
        + " (kernel can't end before 2027-01-16T23:30:00+01:00)"
  })
}

test "input that can't be used gives no plan, and exits with 2" with scenarios {
  with_tool(() => {
    expect run_command("x")
      == CommandResult { exit_code: 2, stderr: "rollout: \"x\": no such file or folder\n" }
    expect run_command("", input: january.replace("Thu", "Thursday")) == CommandResult {
      exit_code: 2,
      stderr: "rollout: hosts[3].windows[1] must be like Sat 22:00-04:00 or Mon-Fri 00:00-24:00\n",
    }

    expect run_command("", input: january.replace("01-17", "17-01")).stderr
      .starts_with("rollout: blackouts.payments[0] must be a date")
    expect run_command("", input: "[]").stderr == "rollout: the input must be an object\n"
    expect run_command("--help").stdout.contains("usage")
  })
}

test "a reader that goes away ends the tool with 141" with scenarios {
  with_tool(() => {
    process = start_command("january.json")
    process.close_output()
    expect process.wait_for_exit(1m) == 141
  })
}

fn expect_run(rollout: Str, expected: CommandResult) {
  with_tool(() => {
    write_file("rollout.json", rollout)
    expect run_command("rollout.json") == expected
    expect run_command("", input: rollout) == expected
  })
}

// The cases that came with the request for `done`.

fn february(hosts: Str) -> Text {
  """
    \{"start": "2027-02-01T00:00:00Z", "deadline": "2027-03-01T00:00:00Z", "gap": "2d",
     "waves": [\{"name": "kernel", "duration": "90m"}, \{"name": "firmware", "duration": "3h"},
       \{"name": "agent", "duration": "30m"}],
     "blackouts": \{"ops": []}, "hosts": [{hosts}]}
    """
}

test "a host carries on after the wave that it has had, and others get every wave" with scenarios {
  hosts = """
    \{"name": "db-1", "team": "ops", "offset": "+01:00", "windows": ["Sat 22:00-04:00"],
      "done": \{"wave": "kernel", "ended": "2027-01-16T23:30:00+01:00"}},
    \{"name": "db-2", "team": "ops", "offset": "+01:00", "windows": ["Sat 22:00-04:00"]}
    """

  stdout = """
    done\tdb-1\tkernel\t-\t2027-01-16T23:30:00+01:00
    placed\tdb-1\tfirmware\t2027-02-07T00:00:00+01:00\t2027-02-07T03:00:00+01:00
    placed\tdb-1\tagent\t2027-02-13T22:00:00+01:00\t2027-02-13T22:30:00+01:00
    placed\tdb-2\tkernel\t2027-02-07T00:00:00+01:00\t2027-02-07T01:30:00+01:00
    placed\tdb-2\tfirmware\t2027-02-13T22:00:00+01:00\t2027-02-14T01:00:00+01:00
    placed\tdb-2\tagent\t2027-02-20T22:00:00+01:00\t2027-02-20T22:30:00+01:00

    """

  rollout = february(hosts).replace(`"ops": []`, `"ops": ["2027-02-06"]`)
  expect_run(rollout, CommandResult { exit_code: 0, stdout })
}

test "a wave that's done needn't fit the windows, and its end is in the host's own time"
    with scenarios {
  hosts = """
    \{"name": "web-1", "team": "ops", "offset": "-08:00", "windows": ["Mon-Fri 02:00-03:00"],
      "done": \{"wave": "firmware", "ended": "2027-01-20T03:15:00Z"}}
    """

  stdout = """
    done\tweb-1\tfirmware\t-\t2027-01-19T19:15:00-08:00
    placed\tweb-1\tagent\t2027-02-01T02:00:00-08:00\t2027-02-01T02:30:00-08:00

    """

  expect_run(february(hosts), CommandResult { exit_code: 0, stdout })
}

test "a host that has had every wave has just that row, even with no windows" with scenarios {
  hosts = """
    \{"name": "old-1", "team": "ops", "offset": "+05:30", "windows": [],
      "done": \{"wave": "agent", "ended": "2027-01-27T18:30:00Z"}},
    \{"name": "web-1", "team": "ops", "offset": "Z", "windows": ["Tue 02:00-05:00"],
      "done": \{"wave": "kernel", "ended": "2027-01-12T03:30:00Z"}}
    """

  stdout = """
    done\told-1\tagent\t-\t2027-01-28T00:00:00+05:30
    done\tweb-1\tkernel\t-\t2027-01-12T03:30:00Z
    placed\tweb-1\tfirmware\t2027-02-02T02:00:00Z\t2027-02-02T05:00:00Z
    placed\tweb-1\tagent\t2027-02-09T02:00:00Z\t2027-02-09T02:30:00Z

    """

  expect_run(february(hosts), CommandResult { exit_code: 0, stdout })
}

test "an unplaced host has no row for the wave that it has had" with scenarios {
  hosts = """
    \{"name": "web-1", "team": "ops", "offset": "Z", "windows": ["Tue 02:00-04:00"],
      "done": \{"wave": "kernel", "ended": "2027-01-12T03:30:00Z"}},
    \{"name": "db-1", "team": "ops", "offset": "Z", "windows": ["Sat 22:00-04:00"],
      "done": \{"wave": "kernel", "ended": "2027-01-16T23:30:00Z"}},
    \{"name": "db-2", "team": "ops", "offset": "Z", "windows": ["Sat 22:00-04:00"],
      "done": \{"wave": "firmware", "ended": "2027-01-24T01:00:00Z"}}
    """

  stdout = """
    done\tdb-2\tfirmware\t-\t2027-01-24T01:00:00Z
    placed\tdb-2\tagent\t2027-02-06T22:00:00Z\t2027-02-06T22:30:00Z
    unplaced\tweb-1\tfirmware\twindow\tno window that's left has room for it
    unplaced\tdb-1\tagent\twindow\tno window that's left has room for it (firmware can't end before 2027-02-07T01:00:00Z)

    """

  stderr = "rollout: 2 of 3 hosts couldn't be placed\n"
  rollout = february(hosts).replace("2027-03-01", "2027-02-10")
  expect_run(rollout, CommandResult { exit_code: 1, stdout, stderr })
}

test "hosts count in a percentage however many waves they have left" with scenarios {
  hosts = """
    \{"name": "db-1", "team": "ops", "offset": "Z", "windows": ["Sat 22:00-04:00"], "groups": ["db"],
      "done": \{"wave": "agent", "ended": "2027-01-23T22:30:00Z"}},
    \{"name": "db-2", "team": "ops", "offset": "Z", "windows": ["Sat 22:00-04:00"], "groups": ["db"],
      "done": \{"wave": "firmware", "ended": "2027-01-24T01:00:00Z"}},
    \{"name": "db-3", "team": "ops", "offset": "Z", "windows": ["Sat 22:00-04:00"], "groups": ["db"],
      "done": \{"wave": "kernel", "ended": "2027-01-16T23:30:00Z"}},
    \{"name": "db-4", "team": "ops", "offset": "Z", "windows": ["Sat 22:00-04:00"], "groups": ["db"]}
    """

  stdout = """
    done\tdb-1\tagent\t-\t2027-01-23T22:30:00Z
    done\tdb-2\tfirmware\t-\t2027-01-24T01:00:00Z
    placed\tdb-2\tagent\t2027-02-06T22:00:00Z\t2027-02-06T22:30:00Z
    done\tdb-3\tkernel\t-\t2027-01-16T23:30:00Z
    placed\tdb-3\tfirmware\t2027-02-06T22:00:00Z\t2027-02-07T01:00:00Z
    placed\tdb-3\tagent\t2027-02-13T22:00:00Z\t2027-02-13T22:30:00Z
    placed\tdb-4\tkernel\t2027-02-06T22:30:00Z\t2027-02-07T00:00:00Z
    placed\tdb-4\tfirmware\t2027-02-13T22:00:00Z\t2027-02-14T01:00:00Z
    placed\tdb-4\tagent\t2027-02-20T22:00:00Z\t2027-02-20T22:30:00Z

    """

  rollout = february(hosts).replace(`"hosts"`, `"limits": {"db": "50%"}, "hosts"`)
  expect_run(rollout, CommandResult { exit_code: 0, stdout })
}

test "the wave that's done has to be named exactly" with scenarios {
  hosts = """
    \{"name": "db-1", "team": "ops", "offset": "Z", "windows": ["Sat 22:00-04:00"],
      "done": \{"wave": "kernel", "ended": "2027-01-16T23:30:00Z"}},
    \{"name": "db-2", "team": "ops", "offset": "Z", "windows": ["Sat 22:00-04:00"],
      "done": \{"wave": "Kernel", "ended": "2027-01-16T23:30:00Z"}}
    """

  stderr = "rollout: hosts[1].done.wave must be listed in waves\n"
  expect_run(february(hosts), CommandResult { exit_code: 2, stderr })
}

test "a wave that's done may end after the start" with scenarios {
  hosts = """
    \{"name": "db-2", "team": "ops", "offset": "Z", "windows": ["Sat 22:00-04:00"],
      "done": \{"wave": "agent", "ended": "2027-01-31T16:01:00-08:00"}},
    \{"name": "db-1", "team": "ops", "offset": "Z", "windows": ["Sat 22:00-04:00"],
      "done": \{"wave": "kernel", "ended": "2027-01-16T23:30:00Z"}}
    """

  stdout = """
    done\tdb-2\tagent\t-\t2027-02-01T00:01:00Z
    done\tdb-1\tkernel\t-\t2027-01-16T23:30:00Z
    placed\tdb-1\tfirmware\t2027-02-06T22:00:00Z\t2027-02-07T01:00:00Z
    placed\tdb-1\tagent\t2027-02-13T22:00:00Z\t2027-02-13T22:30:00Z

    """

  expect_run(february(hosts), CommandResult { exit_code: 0, stdout })
}

test "a wave that's done needs its end" with scenarios {
  hosts = """
    \{"name": "db-1", "team": "ops", "offset": "Z", "windows": ["Sat 22:00-04:00"],
      "done": \{"wave": "kernel", "ended": "2027-01-16T23:30:00Z"}},
    \{"name": "db-2", "team": "ops", "offset": "Z", "windows": ["Sat 22:00-04:00"],
      "done": \{"wave": "kernel"}}
    """

  stderr = "rollout: hosts[1].done.ended is needed\n"
  expect_run(february(hosts), CommandResult { exit_code: 2, stderr })
}

test "a wave that ended just before the start is still followed by the gap" with scenarios {
  hosts = """
    \{"name": "a", "team": "ops", "offset": "Z", "windows": ["Mon-Sun 00:00-24:00"],
      "done": \{"wave": "firmware", "ended": "2027-01-31T23:00:00Z"}},
    \{"name": "b", "team": "ops", "offset": "Z", "windows": ["Mon-Sun 00:00-24:00"],
      "done": \{"wave": "firmware", "ended": "2027-02-01T00:00:00Z"}}
    """

  stdout = """
    done\ta\tfirmware\t-\t2027-01-31T23:00:00Z
    placed\ta\tagent\t2027-02-02T23:00:00Z\t2027-02-02T23:30:00Z
    unplaced\tb\tagent\tgap\tthe gap leaves too little time for it

    """

  stderr = "rollout: 1 of 2 hosts couldn't be placed\n"
  rollout = february(hosts).replace("2027-03-01", "2027-02-03")
  expect_run(rollout, CommandResult { exit_code: 1, stdout, stderr })
}

test "a wave that ended before the year 0 on its host's clock is printed in UTC" with scenarios {
  hosts = """
    \{"name": "a", "team": "ops", "offset": "-08:00", "windows": ["Mon-Sun 00:00-24:00"],
      "done": \{"wave": "agent", "ended": "0000-01-01T00:00:00Z"}}
    """

  stdout = "done\ta\tagent\t-\t0000-01-01T00:00:00Z\n"
  expect_run(february(hosts), CommandResult { exit_code: 0, stdout })
}

// The cases that came with the report of broken names and repeated keys.

fn one_wave(blackouts: Str, hosts: Str) -> Text {
  """
    \{"start": "2027-01-11T00:00:00Z", "deadline": "2027-02-01T00:00:00Z", "gap": "2d",
     "waves": [\{"name": "kernel", "duration": "1h"}], "blackouts": {blackouts}, "hosts": [{hosts}]}
    """
}

const db_1 = `{"name": "db-1", "team": "ops", "offset": "Z", "windows": ["Mon-Sun 00:00-06:00"]}`

test "half a surrogate pair is refused, and isn't taken for another name" with scenarios {
  rollout = each(
    one_wave(`{"caf\udce8": ["2027-01-11"]}`, db_1.replace("ops", `caf\udce9`)),
    one_wave(`{"ops": []}`, db_1.replace("db-1", `a\udce9`)),
    one_wave(`{"ops": [], "caf\udce8": [], "caf\udce9": []}`, db_1),
  )

  at = try rollout.find_bytes(`\udce`)
  stderr = "rollout: the input has half of a surrogate pair at byte {at}\n"
  expect_run(rollout, CommandResult { exit_code: 2, stderr })
}

test "a whole pair and U+FFFD are valid, and `Sat-Sun 22:00-04:00` is two nights" with scenarios {
  rollout = """
    \{"start": "2027-01-11T00:00:00Z", "deadline": "2027-02-01T00:00:00Z", "gap": "0m",
     "waves": [\{"name": "kernel", "duration": "5h"}, \{"name": "firmware", "duration": "5h"}],
     "blackouts": \{"ops": []}, "hosts": [\{"name": "a\\ud83d\\ude00\\ufffd\\\\udce9", "team": "ops",
     "offset": "Z", "windows": ["Sat-Sun 22:00-04:00"]}]}
    """

  stdout = """
    placed\ta\u{1f600}\u{fffd}\\udce9\tkernel\t2027-01-16T22:00:00Z\t2027-01-17T03:00:00Z
    placed\ta\u{1f600}\u{fffd}\\udce9\tfirmware\t2027-01-17T22:00:00Z\t2027-01-18T03:00:00Z

    """

  expect_run(rollout, CommandResult { exit_code: 0, stdout })
}

test "a repeated key is refused with its place, however it's escaped" with scenarios {
  db_2 = db_1.replace("db-1", "db-2")
  usual = one_wave(`{"ops": []}`, "{db_1}, {db_2}")
  (rollout, place) = each(
    (
      usual.replace(`"ops": []`, `"ops": [], "web": [], "\u006fps": ["2027-01-11"]`),
      "blackouts.ops",
    ),
    (usual.replace(`"db-2",`, `"db-2", "team": "ops",`), "hosts[1].team"),
    (usual.replace(`"hosts"`, `"limits": {"db": 1, "db": 2}, "hosts"`), "limits.db"),
    (usual.replace(`"hosts"`, `"gap": "2d", "hosts"`), "gap"),
  )

  expect_run(rollout, CommandResult {
    exit_code: 2,
    stderr: "rollout: {place} is a duplicate key\n",
  })
}

// The cases that came with the request for waves under way.

test "a wave under way keeps its host down, even for hosts that are listed before it"
    with scenarios {
  rollout = """
    \{"start": "2027-01-11T00:00:00Z", "deadline": "2027-02-01T00:00:00Z", "gap": "2d",
     "waves": [\{"name": "kernel", "duration": "1h"}, \{"name": "firmware", "duration": "30m"}],
     "blackouts": \{"ops": []}, "limits": \{"db": 1}, "hosts": [
     \{"name": "db-1", "team": "ops", "offset": "Z", "windows": ["Mon-Sun 00:00-06:00"], "groups": ["db"]},
     \{"name": "db-2", "team": "ops", "offset": "+01:00", "windows": ["Mon-Sun 00:00-06:00"], "groups": ["db"],
       "done": \{"wave": "kernel", "ended": "2027-01-11T01:30:00+01:00"}},
     \{"name": "web-1", "team": "ops", "offset": "Z", "windows": ["Mon-Sun 00:00-06:00"],
       "done": \{"wave": "kernel", "ended": "2027-01-11T01:00:00Z"}}]}
    """

  stdout = """
    placed\tdb-1\tkernel\t2027-01-11T00:30:00Z\t2027-01-11T01:30:00Z
    placed\tdb-1\tfirmware\t2027-01-13T01:30:00Z\t2027-01-13T02:00:00Z
    done\tdb-2\tkernel\t-\t2027-01-11T01:30:00+01:00
    placed\tdb-2\tfirmware\t2027-01-13T01:30:00+01:00\t2027-01-13T02:00:00+01:00
    done\tweb-1\tkernel\t-\t2027-01-11T01:00:00Z
    placed\tweb-1\tfirmware\t2027-01-13T01:00:00Z\t2027-01-13T01:30:00Z

    """

  expect_run(rollout, CommandResult { exit_code: 0, stdout })
}

test "waves under way may be over a limit, and count even if their host is unplaced"
    with scenarios {
  rollout = """
    \{"start": "2027-01-11T00:00:00Z", "deadline": "2027-01-11T01:20:00Z", "gap": "10m",
     "waves": [\{"name": "kernel", "duration": "1h"}, \{"name": "firmware", "duration": "30m"}],
     "blackouts": \{"ops": []}, "limits": \{"db": 1}, "hosts": [
     \{"name": "db-1", "team": "ops", "offset": "Z", "windows": ["Mon-Sun 00:00-06:00"], "groups": ["db"],
       "done": \{"wave": "kernel", "ended": "2027-01-10T03:00:00Z"}},
     \{"name": "db-2", "team": "ops", "offset": "Z", "windows": ["Mon-Sun 00:00-06:00"], "groups": ["db"],
       "done": \{"wave": "firmware", "ended": "2027-01-11T00:20:00Z"}},
     \{"name": "db-3", "team": "ops", "offset": "Z", "windows": ["Mon-Sun 00:00-06:00"], "groups": ["db"],
       "done": \{"wave": "kernel", "ended": "2027-01-11T00:45:00Z"}},
     \{"name": "web-1", "team": "ops", "offset": "Z", "windows": ["Mon-Sun 00:00-06:00"],
       "done": \{"wave": "kernel", "ended": "2027-01-11T00:51:00Z"}}]}
    """

  stdout = """
    done\tdb-1\tkernel\t-\t2027-01-10T03:00:00Z
    placed\tdb-1\tfirmware\t2027-01-11T00:45:00Z\t2027-01-11T01:15:00Z
    done\tdb-2\tfirmware\t-\t2027-01-11T00:20:00Z
    unplaced\tdb-3\tfirmware\tgap\tthe gap leaves too little time for it
    unplaced\tweb-1\tfirmware\tdeadline\tit's longer than the time that's left

    """

  stderr = "rollout: 2 of 4 hosts couldn't be placed\n"
  expect_run(rollout, CommandResult { exit_code: 1, stdout, stderr })
}

test "a wave can't have longer to run than its duration" with scenarios {
  rollout = """
    \{"start": "2027-01-11T00:00:00Z", "deadline": "2027-02-01T00:00:00Z", "gap": "2d",
     "waves": [\{"name": "kernel", "duration": "1h"}, \{"name": "firmware", "duration": "30m"}],
     "blackouts": \{"ops": []}, "hosts": [
     \{"name": "db-1", "team": "ops", "offset": "Z", "windows": ["Mon-Sun 00:00-06:00"],
       "done": \{"wave": "kernel", "ended": "2027-01-11T01:00:00Z"}},
     \{"name": "db-2", "team": "ops", "offset": "Z", "windows": ["Mon-Sun 00:00-06:00"],
       "done": \{"wave": "firmware", "ended": "2027-01-11T00:31:00Z"}}]}
    """

  stderr =
    "rollout: hosts[1].done.ended can't be after the start by more than the wave's duration\n"
  expect_run(rollout, CommandResult { exit_code: 2, stderr })
}
