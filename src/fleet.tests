import random

fn fleet_of(names: [Text]) -> Source {
  hosts = names.map(name => {
    "\{\"name\": \"{name}\", \"team\": \"pay\", \"offset\": \"Z\", \"windows\": []}"
  })

  text = """
    \{"start": "2027-01-11T00:00:00Z", "deadline": "2027-02-01T00:00:00Z", "gap": "1h",
     "waves": [\{"name": "kernel", "duration": "90m"}], "blackouts": \{"pay": []},
     "hosts": [{hosts.join(",")}]}
    """

  :memory(text.bytes)
}

test "a rollout with a host in a group is left to the plain reader, wherever its limits are" (
  seed: u64,
) {
  var rng = random.new(seed)
  var fields: List<Text> = [
    `"start": "2027-01-11T00:00:00Z", "deadline": "2027-02-01T00:00:00Z", "gap": "1h"`,
    `"waves": [{"name": "kernel", "duration": "90m"}]`,
    `"blackouts": {"pay": []}`,
    `"hosts": [{"name": "a", "team": "pay", "offset": "Z", "windows": [], "groups": ["db"]}]`,
  ]

  if each(true, false) { fields.push(`"limits": {"db": 1}`) }
  rng.shuffle(edit fields)
  text = "\{{fields.join(",")}}"
  expect check(:memory(text.bytes)) fails NeedsPlainPath {}

  in_no_group = Source.memory(text.replace(`["db"]`, "[]").bytes)
  if fields.size == 4 {
    expect check(in_no_group).host_count == 1
  } else {
    expect check(in_no_group) fails NeedsPlainPath {}
  }
}

// With few bits kept, many different names share a fingerprint.
fn each_size() -> Sizes {
  Sizes {
    rows_per_piece: 1,
    batch: each(1, 400, 1 << 20),
    kept_bits: each(0, 3 << 55, u64.max_value()),
  }
}

test "names that only share a fingerprint are accepted" {
  names = List.filled_by(20, number => "{"long-".repeat(number)}{number % 2}")
  expect check(fleet_of(names), each_size()).host_count == 20
}

test "a name that's used twice is refused, however it's spelled" {
  var names = List.filled_by(20, number => "a-{number}")
  names[each(0, 8, 19)] = each("a-7", `\u0061-7`)
  expect check(fleet_of(names), each_size()) fails NeedsPlainPath {}
}

test "a rollout with `done` is left to the plain reader, wherever the list is cut" {
  done = each(
    `{"wave": "kernel", "ended": "2027-01-10T00:00:00Z"}`,
    `{"name": "c", "team": "pay", "offset": "Z", "windows": []}`,
    "null",
  )

  (field, key) = (each(`"name": "b"`, `"windows": []`), each("done", `\u0064one`))
  for size in 1..200 {
    text = fleet_of(["a".repeat(size), "b"]).read_all().utf8_lossy()
    with_done = text.replace(field, "{field}, \"{key}\": {done}")
    expect check(:memory(with_done.bytes), Sizes { rows_per_piece: 1 }) fails NeedsPlainPath {}
  }
}
