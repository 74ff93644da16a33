// Waves that are `done`, but end after the rollout's start.
import server/scenarios
import ./cases { Rollout, expect_plan, expect_refusal, host }

const nightly: [Str; 1] = ["Mon-Sun 00:00-06:00"]

test "a wave under way keeps its host down, even for hosts that are listed before it"
    with scenarios {
  rollout = Rollout {
    gap: "2d",
    waves: [("kernel", "1h"), ("firmware", "30m")],
    limits: `{"db": 1}`,
    hosts: [
      host("db-1", nightly, groups: ["db"]),
      host(
        "db-2",
        nightly,
        groups: ["db"],
        offset: "+01:00",
        done: ("kernel", "2027-01-11T01:30:00+01:00"),
      ),
      host("web-1", nightly, done: ("kernel", "2027-01-11T01:00:00Z")),
    ],
  }

  rows = """
    placed\tdb-1\tkernel\t2027-01-11T00:30:00Z\t2027-01-11T01:30:00Z
    placed\tdb-1\tfirmware\t2027-01-13T01:30:00Z\t2027-01-13T02:00:00Z
    done\tdb-2\tkernel\t-\t2027-01-11T01:30:00+01:00
    placed\tdb-2\tfirmware\t2027-01-13T01:30:00+01:00\t2027-01-13T02:00:00+01:00
    done\tweb-1\tkernel\t-\t2027-01-11T01:00:00Z
    placed\tweb-1\tfirmware\t2027-01-13T01:00:00Z\t2027-01-13T01:30:00Z

    """

  expect_plan(rollout.json(), rows)
}

test "waves under way may be over a limit, and count even if their host is unplaced"
    with scenarios {
  rollout = Rollout {
    deadline: "2027-01-11T01:20:00Z",
    gap: "10m",
    waves: [("kernel", "1h"), ("firmware", "30m")],
    limits: `{"db": 1}`,
    hosts: [
      host("db-1", nightly, groups: ["db"], done: ("kernel", "2027-01-10T03:00:00Z")),
      host("db-2", nightly, groups: ["db"], done: ("firmware", "2027-01-11T00:20:00Z")),
      host("db-3", nightly, groups: ["db"], done: ("kernel", "2027-01-11T00:45:00Z")),
      host("web-1", nightly, done: ("kernel", "2027-01-11T00:51:00Z")),
    ],
  }

  rows = """
    done\tdb-1\tkernel\t-\t2027-01-10T03:00:00Z
    placed\tdb-1\tfirmware\t2027-01-11T00:45:00Z\t2027-01-11T01:15:00Z
    done\tdb-2\tfirmware\t-\t2027-01-11T00:20:00Z
    unplaced\tdb-3\tfirmware\tgap\tthe gap leaves too little time for it
    unplaced\tweb-1\tfirmware\tdeadline\tit's longer than the time that's left

    """

  expect_plan(rollout.json(), rows, unplaced: "2 of 4")
}

test "a wave can't have longer to run than its duration" with scenarios {
  rollout = Rollout {
    gap: "2d",
    waves: [("kernel", "1h"), ("firmware", "30m")],
    hosts: [
      host("db-1", nightly, done: ("kernel", "2027-01-11T01:00:00Z")),
      host("db-2", nightly, done: ("firmware", "2027-01-11T00:31:00Z")),
    ],
  }

  expect_refusal(
    rollout.json(),
    "hosts[1].done.ended can't be after the start by more than the wave's duration",
  )
}
