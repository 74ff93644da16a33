// Builds a rollout from just the fields that a case is about, and runs the command on it.
import server/scenarios { CommandResult, run_command, write_file }
import ../main { with_tool }

// The 11th is a Monday. Each wave is a name and a duration, and `blackouts` and `limits` are JSON.
pub data Rollout {
  start: Text = "2027-01-11T00:00:00Z",
  deadline: Text = "2027-02-01T00:00:00Z",
  gap: Text = "0m",
  waves: List<(Text, Text)> = [("kernel", "1h")],
  blackouts: Text = `{"ops": []}`,
  limits: Text? = none,
  hosts: List<Text> = [],
}

pub fn Rollout.json(self) -> Text {
  waves = @waves.map(((name, duration)) => "\{\"name\": \"{name}\", \"duration\": \"{duration}\"}")
  limits = if @limits is some(given) { "\"limits\": {given}, " } else { "" }
  """
    \{"start": "{@start}", "deadline": "{@deadline}", "gap": "{@gap}", "waves": [{waves.join(", ")}],
     "blackouts": {@blackouts}, {limits}"hosts": [{@hosts.join(", ")}]}
    """
}

// Returns a host's JSON, with nothing escaped. `done` is a wave and when it ended.
pub fn host(
  name: Str,
  windows: [Str],
  groups: [Str]? = none,
  team: Str = "ops",
  offset: Str = "Z",
  done: (Str, Str)? = none,
) -> Text {
  var json = "\{\"name\": \"{name}\", \"team\": \"{team}\", \"offset\": \"{offset}\""
  json.add(", \"windows\": {list_of(windows)}")
  if groups is some(names) { json.add(", \"groups\": {list_of(names)}") }
  if done is some((wave, ended)) {
    json.add(", \"done\": \{\"wave\": \"{wave}\", \"ended\": \"{ended}\"}")
  }

  json + "}"
}

fn list_of(strings: [Str]) -> Text { "[{strings.map(string => "\"{string}\"").join(", ")}]" }

// If any hosts aren't placed, `unplaced` is their count, as in "1 of 7".
pub fn expect_plan(json: Str, rows: Str, unplaced: Str? = none) {
  expect_run(json, match unplaced {
    none => CommandResult { exit_code: 0, stdout: rows }
    some(count) => CommandResult {
      exit_code: 1,
      stdout: rows,
      stderr: "rollout: {count} hosts couldn't be placed\n",
    }
  })
}

pub fn expect_refusal(json: Str, message: Str) {
  expect_run(json, CommandResult { exit_code: 2, stderr: "rollout: {message}\n" })
}

fn expect_run(json: Str, expected: CommandResult) {
  with_tool(() => {
    write_file("rollout.json", json)
    expect run_command("rollout.json") == expected
    expect run_command("", input: json) == expected
  })
}
