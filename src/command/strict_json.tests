// JSON that could be read in more than one way: half a surrogate pair, or a key that's repeated.
import server/scenarios
import ./cases { Rollout, expect_plan, expect_refusal, host }

const nightly: [Str; 1] = ["Mon-Sun 00:00-06:00"]

test "half a surrogate pair is refused, and isn't taken for another name" with scenarios {
  (blackouts, only_host) = each(
    (`{"caf\udce8": ["2027-01-11"]}`, host("db-1", nightly, team: `caf\udce9`)),
    (`{"ops": []}`, host(`a\udce9`, nightly)),
    (`{"ops": [], "caf\udce8": [], "caf\udce9": []}`, host("db-1", nightly)),
  )

  json = Rollout { blackouts, hosts: [only_host] }.json()
  at = try json.find_bytes(`\udce`)
  expect_refusal(json, "the input has half of a surrogate pair at byte {at}")
}

test "half a surrogate pair is reported before a mistake in an earlier host" with scenarios {
  rollout = Rollout {
    hosts: [host("a", ["Mon 02:00-02:00"]), host(`b\udce9`, ["Mon 02:00-04:00"])],
  }

  at = try rollout.json().find_bytes(`\udce9`)
  expect_refusal(rollout.json(), "the input has half of a surrogate pair at byte {at}")
}

test "a whole pair and U+FFFD are valid, and `Sat-Sun 22:00-04:00` is two nights" with scenarios {
  rollout = Rollout {
    waves: [("kernel", "5h"), ("firmware", "5h")],
    hosts: [host(`a\ud83d\ude00\ufffd\\udce9`, ["Sat-Sun 22:00-04:00"])],
  }

  rows = """
    placed\ta\u{1f600}\u{fffd}\\udce9\tkernel\t2027-01-16T22:00:00Z\t2027-01-17T03:00:00Z
    placed\ta\u{1f600}\u{fffd}\\udce9\tfirmware\t2027-01-17T22:00:00Z\t2027-01-18T03:00:00Z

    """

  expect_plan(rollout.json(), rows)
}

test "a repeated key is refused with its place, however it's escaped" with scenarios {
  usual = Rollout { hosts: [host("db-1", nightly), host("db-2", nightly)] }
  (json, place) = each(
    (
      Rollout { ..usual, blackouts: `{"ops": [], "web": [], "\u006fps": ["2027-01-11"]}` }.json(),
      "blackouts.ops",
    ),
    (Rollout { ..usual, limits: `{"db": 1, "db": 2}` }.json(), "limits.db"),
    (usual.json().replace(`"db-2",`, `"db-2", "team": "ops",`), "hosts[1].team"),
    (usual.json().replace(`"hosts"`, `"gap": "0m", "hosts"`), "gap"),
  )

  expect_refusal(json, "{place} is a duplicate key")
}
