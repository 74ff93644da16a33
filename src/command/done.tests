// Planning again, from the waves that hosts have had. under_way.tests has those that haven't ended.
import server/scenarios
import ./cases { Rollout, expect_plan, expect_refusal, host }

// The 1st is a Monday.
const three_waves = Rollout {
  start: "2027-02-01T00:00:00Z",
  deadline: "2027-03-01T00:00:00Z",
  gap: "2d",
  waves: [("kernel", "90m"), ("firmware", "3h"), ("agent", "30m")],
}

const saturday: [Str; 1] = ["Sat 22:00-04:00"]
const always_open: [Str; 1] = ["Mon-Sun 00:00-24:00"]

test "a host carries on after the wave that it has had, and others get every wave" with scenarios {
  rollout = Rollout {
    ..three_waves,
    blackouts: `{"ops": ["2027-02-06"]}`,
    hosts: [
      host("db-1", saturday, offset: "+01:00", done: ("kernel", "2027-01-16T23:30:00+01:00")),
      host("db-2", saturday, offset: "+01:00"),
    ],
  }

  rows = """
    done\tdb-1\tkernel\t-\t2027-01-16T23:30:00+01:00
    placed\tdb-1\tfirmware\t2027-02-07T00:00:00+01:00\t2027-02-07T03:00:00+01:00
    placed\tdb-1\tagent\t2027-02-13T22:00:00+01:00\t2027-02-13T22:30:00+01:00
    placed\tdb-2\tkernel\t2027-02-07T00:00:00+01:00\t2027-02-07T01:30:00+01:00
    placed\tdb-2\tfirmware\t2027-02-13T22:00:00+01:00\t2027-02-14T01:00:00+01:00
    placed\tdb-2\tagent\t2027-02-20T22:00:00+01:00\t2027-02-20T22:30:00+01:00

    """

  expect_plan(rollout.json(), rows)
}

test "a wave that's done needn't fit the windows, and its end is in the host's own time"
    with scenarios {
  rollout = Rollout {
    ..three_waves,
    hosts: [
      host(
        "web-1",
        ["Mon-Fri 02:00-03:00"],
        offset: "-08:00",
        done: ("firmware", "2027-01-20T03:15:00Z"),
      ),
    ],
  }

  rows = """
    done\tweb-1\tfirmware\t-\t2027-01-19T19:15:00-08:00
    placed\tweb-1\tagent\t2027-02-01T02:00:00-08:00\t2027-02-01T02:30:00-08:00

    """

  expect_plan(rollout.json(), rows)
}

test "a host that has had every wave has just that row, even with no windows" with scenarios {
  rollout = Rollout {
    ..three_waves,
    hosts: [
      host("old-1", [], offset: "+05:30", done: ("agent", "2027-01-27T18:30:00Z")),
      host("web-1", ["Tue 02:00-05:00"], done: ("kernel", "2027-01-12T03:30:00Z")),
    ],
  }

  rows = """
    done\told-1\tagent\t-\t2027-01-28T00:00:00+05:30
    done\tweb-1\tkernel\t-\t2027-01-12T03:30:00Z
    placed\tweb-1\tfirmware\t2027-02-02T02:00:00Z\t2027-02-02T05:00:00Z
    placed\tweb-1\tagent\t2027-02-09T02:00:00Z\t2027-02-09T02:30:00Z

    """

  expect_plan(rollout.json(), rows)
}

test "an unplaced host has no row for the wave that it has had" with scenarios {
  rollout = Rollout {
    ..three_waves,
    deadline: "2027-02-10T00:00:00Z",
    hosts: [
      host("web-1", ["Tue 02:00-04:00"], done: ("kernel", "2027-01-12T03:30:00Z")),
      host("db-1", saturday, done: ("kernel", "2027-01-16T23:30:00Z")),
      host("db-2", saturday, done: ("firmware", "2027-01-24T01:00:00Z")),
    ],
  }

  rows = """
    done\tdb-2\tfirmware\t-\t2027-01-24T01:00:00Z
    placed\tdb-2\tagent\t2027-02-06T22:00:00Z\t2027-02-06T22:30:00Z
    unplaced\tweb-1\tfirmware\twindow\tno window that's left has room for it
    unplaced\tdb-1\tagent\twindow\tno window that's left has room for it (firmware can't end before 2027-02-07T01:00:00Z)

    """

  expect_plan(rollout.json(), rows, unplaced: "2 of 3")
}

test "hosts count in a percentage however many waves they have left" with scenarios {
  rollout = Rollout {
    ..three_waves,
    limits: `{"db": "50%"}`,
    hosts: [
      host("db-1", saturday, groups: ["db"], done: ("agent", "2027-01-23T22:30:00Z")),
      host("db-2", saturday, groups: ["db"], done: ("firmware", "2027-01-24T01:00:00Z")),
      host("db-3", saturday, groups: ["db"], done: ("kernel", "2027-01-16T23:30:00Z")),
      host("db-4", saturday, groups: ["db"]),
    ],
  }

  rows = """
    done\tdb-1\tagent\t-\t2027-01-23T22:30:00Z
    done\tdb-2\tfirmware\t-\t2027-01-24T01:00:00Z
    placed\tdb-2\tagent\t2027-02-06T22:00:00Z\t2027-02-06T22:30:00Z
    done\tdb-3\tkernel\t-\t2027-01-16T23:30:00Z
    placed\tdb-3\tfirmware\t2027-02-06T22:00:00Z\t2027-02-07T01:00:00Z
    placed\tdb-3\tagent\t2027-02-13T22:00:00Z\t2027-02-13T22:30:00Z
    placed\tdb-4\tkernel\t2027-02-06T22:30:00Z\t2027-02-07T00:00:00Z
    placed\tdb-4\tfirmware\t2027-02-13T22:00:00Z\t2027-02-14T01:00:00Z
    placed\tdb-4\tagent\t2027-02-20T22:00:00Z\t2027-02-20T22:30:00Z

    """

  expect_plan(rollout.json(), rows)
}

test "a wave that ended just before the start is still followed by the gap" with scenarios {
  rollout = Rollout {
    ..three_waves,
    deadline: "2027-02-03T00:00:00Z",
    hosts: [
      host("a", always_open, done: ("firmware", "2027-01-31T23:00:00Z")),
      host("b", always_open, done: ("firmware", "2027-02-01T00:00:00Z")),
    ],
  }

  rows = """
    done\ta\tfirmware\t-\t2027-01-31T23:00:00Z
    placed\ta\tagent\t2027-02-02T23:00:00Z\t2027-02-02T23:30:00Z
    unplaced\tb\tagent\tgap\tthe gap leaves too little time for it

    """

  expect_plan(rollout.json(), rows, unplaced: "1 of 2")
}

test "a wave that ended before the year 0 on its host's clock is printed in UTC" with scenarios {
  rollout = Rollout {
    ..three_waves,
    hosts: [host("a", always_open, offset: "-08:00", done: ("agent", "0000-01-01T00:00:00Z"))],
  }

  rows = "done\ta\tagent\t-\t0000-01-01T00:00:00Z\n"

  expect_plan(rollout.json(), rows)
}

test "a wave that's done may end after the start" with scenarios {
  rollout = Rollout {
    ..three_waves,
    hosts: [
      host("db-2", saturday, done: ("agent", "2027-01-31T16:01:00-08:00")),
      host("db-1", saturday, done: ("kernel", "2027-01-16T23:30:00Z")),
    ],
  }

  rows = """
    done\tdb-2\tagent\t-\t2027-02-01T00:01:00Z
    done\tdb-1\tkernel\t-\t2027-01-16T23:30:00Z
    placed\tdb-1\tfirmware\t2027-02-06T22:00:00Z\t2027-02-07T01:00:00Z
    placed\tdb-1\tagent\t2027-02-13T22:00:00Z\t2027-02-13T22:30:00Z

    """

  expect_plan(rollout.json(), rows)
}

test "`done` counts even if its key is escaped and comes first, and the hosts come first too"
    with scenarios {
  nightly = ["Mon-Sun 02:00-04:00"]
  done = `"\u0064one": {"ended": "2027-01-10T03:00:00Z", "wave": "kernel"}`
  hosts = [host("a", nightly), host("b", nightly).replace(`"name"`, done + `, "name"`)]
  rest = Rollout { gap: "2d", waves: [("kernel", "1h"), ("firmware", "30m")] }
  json = rest.json()
    .replace(`, "hosts": []`, "")
    .replace(`"start"`, "\"hosts\": [{hosts.join(", ")}], \"start\"")

  rows = """
    placed\ta\tkernel\t2027-01-11T02:00:00Z\t2027-01-11T03:00:00Z
    placed\ta\tfirmware\t2027-01-13T03:00:00Z\t2027-01-13T03:30:00Z
    done\tb\tkernel\t-\t2027-01-10T03:00:00Z
    placed\tb\tfirmware\t2027-01-12T03:00:00Z\t2027-01-12T03:30:00Z

    """

  expect_plan(json, rows)
}

test "the wave that's done has to be named exactly" with scenarios {
  rollout = Rollout {
    ..three_waves,
    hosts: [
      host("db-1", saturday, done: ("kernel", "2027-01-16T23:30:00Z")),
      host("db-2", saturday, done: ("Kernel", "2027-01-16T23:30:00Z")),
    ],
  }

  expect_refusal(rollout.json(), "hosts[1].done.wave must be listed in waves")
}

test "a wave that's done needs its end" with scenarios {
  rollout = Rollout {
    ..three_waves,
    hosts: [
      host("db-1", saturday, done: ("kernel", "2027-01-16T23:30:00Z")),
      host("db-2", saturday).replace("}", `, "done": {"wave": "kernel"}}`),
    ],
  }

  expect_refusal(rollout.json(), "hosts[1].done.ended is needed")
}

test "`done` can't be null" with scenarios {
  monday = ["Mon 02:00-04:00"]
  rollout = Rollout {
    hosts: [host("a", monday), host("b", monday).replace("}", `, "done": null}`)],
  }

  expect_refusal(rollout.json(), "hosts[1].done must be an object, or be left out")
}
