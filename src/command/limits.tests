// Groups, and the limits on how many of their hosts may be down at once.
import server/scenarios
import ./cases { Rollout, expect_plan, expect_refusal, host }

test "the hosts of a group take turns, and other hosts don't wait" with scenarios {
  saturday = ["Sat 22:00-04:00"]
  rollout = Rollout {
    gap: "36h",
    waves: [("kernel", "90m"), ("firmware", "3h")],
    limits: `{"db": 1}`,
    hosts: [
      host("db-1", saturday, groups: ["db"]),
      host("db-2", saturday, groups: ["db"]),
      host("web-1", saturday),
      host("db-3", saturday, groups: ["db"]),
      host("web-2", saturday, groups: []),
    ],
  }

  rows = """
    placed\tdb-1\tkernel\t2027-01-16T22:00:00Z\t2027-01-16T23:30:00Z
    placed\tdb-1\tfirmware\t2027-01-23T22:00:00Z\t2027-01-24T01:00:00Z
    placed\tdb-2\tkernel\t2027-01-16T23:30:00Z\t2027-01-17T01:00:00Z
    placed\tdb-2\tfirmware\t2027-01-24T01:00:00Z\t2027-01-24T04:00:00Z
    placed\tweb-1\tkernel\t2027-01-16T22:00:00Z\t2027-01-16T23:30:00Z
    placed\tweb-1\tfirmware\t2027-01-23T22:00:00Z\t2027-01-24T01:00:00Z
    placed\tdb-3\tkernel\t2027-01-17T01:00:00Z\t2027-01-17T02:30:00Z
    placed\tdb-3\tfirmware\t2027-01-30T22:00:00Z\t2027-01-31T01:00:00Z
    placed\tweb-2\tkernel\t2027-01-16T22:00:00Z\t2027-01-16T23:30:00Z
    placed\tweb-2\tfirmware\t2027-01-23T22:00:00Z\t2027-01-24T01:00:00Z

    """

  expect_plan(rollout.json(), rows)
}

test "a limit goes by the real moment, whatever the offsets and teams" with scenarios {
  rollout = Rollout {
    waves: [("kernel", "90m")],
    blackouts: `{"ops": [], "payments": ["2027-01-17"]}`,
    limits: `{"dns": 1}`,
    hosts: [
      host("london", ["Sat 22:00-04:00"], groups: ["dns"]),
      host("new-york", ["Sat 17:00-23:00"], groups: ["dns"], offset: "-05:00"),
      host("delhi", ["Sat 22:00-04:00"], groups: ["dns"], offset: "+05:30"),
      host("dublin", ["Sat 22:00-04:00"], groups: ["dns"], team: "payments"),
    ],
  }

  rows = """
    placed\tlondon\tkernel\t2027-01-16T22:00:00Z\t2027-01-16T23:30:00Z
    placed\tnew-york\tkernel\t2027-01-16T18:30:00-05:00\t2027-01-16T20:00:00-05:00
    placed\tdelhi\tkernel\t2027-01-16T22:00:00+05:30\t2027-01-16T23:30:00+05:30
    placed\tdublin\tkernel\t2027-01-23T22:00:00Z\t2027-01-23T23:30:00Z

    """

  expect_plan(rollout.json(), rows)
}

test "a wave needs room in all its host's groups, from its start to its end" with scenarios {
  rollout = Rollout {
    limits: `{"rack": 2, "db": 1}`,
    hosts: [
      host("a", ["Mon 01:00-06:00"], groups: ["rack"]),
      host("b", ["Mon 02:00-06:00"], groups: ["rack"]),
      host("c", ["Mon 01:30-06:00"], groups: ["rack", "db"]),
      host("d", ["Mon 01:00-06:00"], groups: ["db"]),
      host("e", ["Mon 01:00-06:00"], groups: ["rack", "db"]),
      host("f", ["Mon 01:00-06:00"], groups: ["rack"]),
    ],
  }

  rows = """
    placed\ta\tkernel\t2027-01-11T01:00:00Z\t2027-01-11T02:00:00Z
    placed\tb\tkernel\t2027-01-11T02:00:00Z\t2027-01-11T03:00:00Z
    placed\tc\tkernel\t2027-01-11T01:30:00Z\t2027-01-11T02:30:00Z
    placed\td\tkernel\t2027-01-11T02:30:00Z\t2027-01-11T03:30:00Z
    placed\te\tkernel\t2027-01-11T03:30:00Z\t2027-01-11T04:30:00Z
    placed\tf\tkernel\t2027-01-11T02:30:00Z\t2027-01-11T03:30:00Z

    """

  expect_plan(rollout.json(), rows)
}

test "a percentage counts unplaced hosts, rounds down, and allows at least one" with scenarios {
  monday = ["Mon 01:00-06:00"]
  rollout = Rollout {
    limits: `{"web": "70%", "cache": "10%", "spare": "50%"}`,
    hosts: [
      host("web-1", monday, groups: ["web"]),
      host("web-2", monday, groups: ["web"]),
      host("web-3", monday, groups: ["web"]),
      host("web-4", monday, groups: ["web"]),
      host("web-5", [], groups: ["web"]),
      host("cache-1", monday, groups: ["cache"]),
      host("cache-2", monday, groups: ["cache"]),
    ],
  }

  rows = """
    placed\tweb-1\tkernel\t2027-01-11T01:00:00Z\t2027-01-11T02:00:00Z
    placed\tweb-2\tkernel\t2027-01-11T01:00:00Z\t2027-01-11T02:00:00Z
    placed\tweb-3\tkernel\t2027-01-11T01:00:00Z\t2027-01-11T02:00:00Z
    placed\tweb-4\tkernel\t2027-01-11T02:00:00Z\t2027-01-11T03:00:00Z
    placed\tcache-1\tkernel\t2027-01-11T01:00:00Z\t2027-01-11T02:00:00Z
    placed\tcache-2\tkernel\t2027-01-11T02:00:00Z\t2027-01-11T03:00:00Z
    unplaced\tweb-5\tkernel\twindow\tno window that's left has room for it

    """

  expect_plan(rollout.json(), rows, unplaced: "1 of 7")
}

test "a limit is blamed only if the host would fit alone, and an unplaced host takes no room"
    with scenarios {
  rollout = Rollout {
    deadline: "2027-01-13T00:00:00Z",
    gap: "24h",
    waves: [("kernel", "1h"), ("firmware", "2h")],
    limits: `{"db": 1}`,
    hosts: [
      host("db-1", ["Mon 01:00-02:00", "Tue 02:00-04:00"], groups: ["db"]),
      host("db-2", ["Mon 01:30-03:00"], groups: ["db"]),
      host("db-3", ["Mon 01:00-02:00", "Tue 04:00-06:00"], groups: ["db"]),
      host("db-4", ["Mon 01:00-03:00", "Tue 02:00-06:00"], groups: ["db"]),
    ],
  }

  rows = """
    placed\tdb-1\tkernel\t2027-01-11T01:00:00Z\t2027-01-11T02:00:00Z
    placed\tdb-1\tfirmware\t2027-01-12T02:00:00Z\t2027-01-12T04:00:00Z
    placed\tdb-4\tkernel\t2027-01-11T02:00:00Z\t2027-01-11T03:00:00Z
    placed\tdb-4\tfirmware\t2027-01-12T04:00:00Z\t2027-01-12T06:00:00Z
    unplaced\tdb-2\tfirmware\twindow\tno window that's left has room for it (kernel can't end before 2027-01-11T02:30:00Z)
    unplaced\tdb-3\tfirmware\tlimit\ttoo many hosts of db would be down at once (kernel can't end before 2027-01-12T05:00:00Z)

    """

  expect_plan(rollout.json(), rows, unplaced: "2 of 4")
}

test "the group that's blamed goes by the order in which the host lists them" with scenarios {
  rollout = Rollout {
    deadline: "2027-01-18T00:00:00Z",
    limits: `{"db": 1, "rack": 1, "site": 5}`,
    hosts: [
      host("a", ["Mon 01:00-02:00"], groups: ["db"]),
      host("b", ["Mon 02:00-03:00"], groups: ["rack"]),
      host("c", ["Mon 01:00-03:00"], groups: ["db", "rack", "site"]),
      host("d", ["Mon 01:00-03:00"], groups: ["site", "rack", "db"]),
      host("e", ["Mon 01:00-03:00"], groups: ["db", "site"]),
    ],
  }

  rows = """
    placed\ta\tkernel\t2027-01-11T01:00:00Z\t2027-01-11T02:00:00Z
    placed\tb\tkernel\t2027-01-11T02:00:00Z\t2027-01-11T03:00:00Z
    placed\te\tkernel\t2027-01-11T02:00:00Z\t2027-01-11T03:00:00Z
    unplaced\tc\tkernel\tlimit\ttoo many hosts of rack would be down at once
    unplaced\td\tkernel\tlimit\ttoo many hosts of db would be down at once

    """

  expect_plan(rollout.json(), rows, unplaced: "2 of 5")
}

test "hosts that share a site's full windows still go by their own team, offset and done"
    with scenarios {
  nightly = ["Mon-Sun 02:00-03:50"]
  rollout = Rollout {
    deadline: "2027-01-14T00:00:00Z",
    gap: "1d",
    waves: [("kernel", "1h"), ("firmware", "20m")],
    blackouts: `{"ops": ["2027-01-11"], "web": []}`,
    limits: `{"site": 1}`,
    hosts: [
      host("a", nightly, groups: ["site"]),
      host("b", nightly, groups: ["site"]),
      host("c", nightly, groups: ["site"], done: ("kernel", "2027-01-09T03:00:00Z")),
      host("d", nightly, groups: ["site"], team: "web"),
      host("e", nightly, groups: ["site"], offset: "-02:00"),
    ],
  }

  rows = """
    placed\ta\tkernel\t2027-01-12T02:00:00Z\t2027-01-12T03:00:00Z
    placed\ta\tfirmware\t2027-01-13T03:00:00Z\t2027-01-13T03:20:00Z
    done\tc\tkernel\t-\t2027-01-09T03:00:00Z
    placed\tc\tfirmware\t2027-01-12T03:00:00Z\t2027-01-12T03:20:00Z
    placed\td\tkernel\t2027-01-11T02:00:00Z\t2027-01-11T03:00:00Z
    placed\td\tfirmware\t2027-01-12T03:20:00Z\t2027-01-12T03:40:00Z
    placed\te\tkernel\t2027-01-12T02:00:00-02:00\t2027-01-12T03:00:00-02:00
    placed\te\tfirmware\t2027-01-13T03:00:00-02:00\t2027-01-13T03:20:00-02:00
    unplaced\tb\tfirmware\tlimit\ttoo many hosts of site would be down at once (kernel can't end before 2027-01-13T03:00:00Z)

    """

  expect_plan(rollout.json(), rows, unplaced: "1 of 5")
}

test "the night that a full site has left in one team's blackout goes to another team"
    with scenarios {
  rollout = Rollout {
    deadline: "2027-03-02T00:00:00Z",
    blackouts: `{"ops": ["2027-02-10"], "web": []}`,
    limits: `{"site": 1}`,
    hosts: List.filled_by(52, number => {
      team = if number == 50 { "web" } else { "ops" }
      host("h{number}", ["Mon-Sun 02:00-03:00"], groups: ["site"], team: team)
    }),
  }

  // The first 49 hosts take each night in turn, but for the blackout.
  var nights = List<Text>(), rows = ""
  for day in 11..=31 { nights.push("2027-01-{day}") }
  for day in 1..=28 {
    if day != 10 { nights.push("2027-02-{day.zero_pad(2)}") }
  }

  nights.push("2027-03-01")
  for number, night in nights {
    rows.add("placed\th{number}\tkernel\t{night}T02:00:00Z\t{night}T03:00:00Z\n")
  }

  rows += """
    placed\th50\tkernel\t2027-02-10T02:00:00Z\t2027-02-10T03:00:00Z
    unplaced\th49\tkernel\tlimit\ttoo many hosts of site would be down at once
    unplaced\th51\tkernel\tlimit\ttoo many hosts of site would be down at once

    """

  expect_plan(rollout.json(), rows, unplaced: "2 of 52")
}

test "a rollout may have limits and no hosts, and its limits may come last" with scenarios {
  expect_plan(Rollout {}.json().replace(`"hosts": []`, `"hosts": [], "limits": {"db": "50%"}`), "")
}

test "a host can't be in a group if there are no limits" with scenarios {
  monday = ["Mon 02:00-04:00"]
  rollout = Rollout { hosts: [host("a", monday), host("b", monday, groups: ["db"])] }
  expect_refusal(rollout.json(), "hosts[1].groups[0] must be listed in limits")
}

test "a host's group has to be in the limits, exactly" with scenarios {
  monday = ["Mon 01:00-06:00"]
  rollout = Rollout {
    limits: `{"db": 1}`,
    hosts: [host("db-1", monday, groups: ["db"]), host("db-2", monday, groups: ["DB"])],
  }

  expect_refusal(rollout.json(), "hosts[1].groups[0] must be listed in limits")
}

test "a limit of no hosts is refused" with scenarios {
  rollout = Rollout {
    limits: `{"db": 0}`,
    hosts: [host("db-1", ["Mon 01:00-06:00"], groups: ["db"])],
  }

  expect_refusal(
    rollout.json(),
    `limits.db must be a whole number from 1 up, or from "1%" to "100%"`,
  )
}
