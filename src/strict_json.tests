// What both readers have to refuse, wherever in a rollout it is.
import sim
import ./fleet
import ./input
import ./routing { NeedsPlainPath }

const quick_rollout = """
  \{"start": "2027-01-11T00:00:00Z", "deadline": "2027-02-01T00:00:00Z", "gap": "12h",
   "waves": [\{"name": "kernel", "duration": "90m"}, \{"name": "firmware", "duration": "2h"}],
   "blackouts": \{"ops": ["2027-01-16"], "web": []}, "hosts": [
   \{"name": "db-1", "team": "ops", "offset": "Z", "windows": ["Mon 02:00-04:00"]},
   \{"name": "db-2", "team": "ops", "offset": "Z", "windows": ["Tue 02:00-04:00"]}]}
  """

const plain_rollout = quick_rollout
  .replace(`"hosts"`, `"limits": {"db": 1}, "hosts"`)
  .replace(
    "]}]}",
    `], "groups": ["db"], "done": {"wave": "kernel", "ended": "2027-01-10T00:00:00Z"}}]}`,
  )

// Returns the plain reader's complaint, and expects that the quick one leaves it to that.
fn refusal(rollout: Str) -> Text? {
  _ = input.parse(rollout) catch e {
    expect fleet.check(:memory(rollout.bytes)) fails NeedsPlainPath {}
    return "{e.path} {e.reason}"
  }

  none
}

// A way to write one unit of UTF-16 in a string.
table Unit          | written: Str | is_high: Bool | is_low: Bool {
  first_high        | `\ud800`     | true          | false
  last_high         | `\uDBFF`     | true          | false
  first_low         | `\uDc00`     | false         | true
  last_low          | `\udfff`     | false         | true
  below             | `\ud7ff`     | false         | false
  above             | `\ue000`     | false         | false
  replacement       | `\ufffd`     | false         | false
  backslash         | `\\`         | false         | false
  escaped_backslash | `\u005c`     | false         | false
  quote             | `\"`         | false         | false
  letters           | "udc00"      | false         | false
}

fn find_half(units: [Unit]) -> Size? {
  for at, unit in units {
    if unit.is_high and units.get(at + 1)?.is_low != true { return at }
    if unit.is_low and units.get(at - 1)?.is_high != true { return at }
  }

  none
}

test "a key or a string is refused for a surrogate just if it has half a pair" (_seed: u64) {
  rollout = each(quick_rollout, plain_rollout)
  var units = List<Unit>()
  for _ in 0..1 + Sim.below(4) {
    if Sim.below(3) == 0 { units.extend([:first_high, :last_low]) }
    units.insert(Sim.below(units.size + 1), sim.one_of(Unit.all))
  }

  // Every second quote closes a key or a string.
  quotes = List.filled_by(rollout.size, at => at).filter(at => rollout[at] == '"')
  for pair in quotes.chunks(2) {
    (head, tail) = (rollout[..pair[1]], rollout[pair[1]..])
    complaint = refusal("{head}{units.map(unit => "{unit.written}").join("")}{tail}") else ""
    if find_half(units) is some(half) {
      byte = head.size + units[..half].sum(unit => unit.written.size)
      expect complaint == " has half of a surrogate pair at byte {byte}"
    } else {
      expect not complaint.contains("surrogate")
    }
  }
}

// A field of each kind in the rollouts above: the text that it begins with, and the object that
// it's in.
const fields: [(Str, Str); 21] = [
  (`"start"`, ""),
  (`"deadline"`, ""),
  (`"gap"`, ""),
  (`"waves"`, ""),
  (`"name": "kernel"`, "waves[0]."),
  (`"duration": "2h"`, "waves[1]."),
  (`"blackouts"`, ""),
  (`"ops": [`, "blackouts."),
  (`"web"`, "blackouts."),
  (`"limits"`, ""),
  (`"db": 1`, "limits."),
  (`"hosts"`, ""),
  (`"name": "db-1"`, "hosts[0]."),
  (`"team"`, "hosts[0]."),
  (`"offset"`, "hosts[0]."),
  (`"name": "db-2"`, "hosts[1]."),
  (`"windows": ["Tue`, "hosts[1]."),
  (`"groups"`, "hosts[1]."),
  (`"done"`, "hosts[1]."),
  (`"wave":`, "hosts[1].done."),
  (`"ended"`, "hosts[1].done."),
]

test "any key that's repeated is refused with its place, however it's written" (_seed: u64) {
  rollout = each(quick_rollout, plain_rollout)
  for (field, object) in fields {
    at = rollout.find_bytes(field) else continue
    key = field[1..].cut('"').0
    var written = ""
    for char in key.chars {
      written.add(if Sim.below(4) == 0 { `\u` + Int(char).hex(4) } else { "{char}" })
    }

    value = sim.one_of([`"ops"`, "[]", `{"wave": [{"wave": 1}]}`, "null"])
    expect refusal("{rollout[..at]}\"{written}\": {value}, {rollout[at..]}")
      == "{object}{key} is a duplicate key"
  }
}

test "the first repeat is the one that's named, even beside a value too deep to read" {
  deep = "[".repeat(200) + "]".repeat(200)
  expect refusal(`{"a": [[], {"b": 1, "c": 1, "b": 1}], "a": 1}`) == "a[1].b is a duplicate key"
  expect refusal(`{"a": 1, "a": {"b": 1, "b": 1}}`) == "a is a duplicate key"
  expect refusal("\{\"a\": {deep}, \"b\": 1, \"b\": 1}") == "b is a duplicate key"
}
