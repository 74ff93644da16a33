import ./strict_json

test "limits and unknown keys are all that a rollout can't have on the quick path" {
  for key in ["start", "deadline", "gap", "waves", "blackouts", "hosts"] {
    expect check_rollout_key(key) succeeds
  }

  expect check_rollout_key(each("limits", "Gap", "")) fails NeedsPlainPath {}
}

fn is_quick_host_field(key: Str, value: Str) -> Bool {
  document = strict_json.parse(value)
  check_host_field(key, document.root()) catch NeedsPlainPath(_) { return false }
  true
}

test is_quick_host_field {
  "name", `"db-1"`                 => true
  "windows", `["Sat 22:00-04:00"]` => true
  "groups", "[]"                   => true
  "groups", `["db"]`               => false
  "groups", "null"                 => false
  "groups", `{}`                   => false
  "done", `{"wave": "kernel", "ended": "2027-01-10T00:00:00Z"}` => false
  "done", "[]"                     => false
  "blackouts", "[]"                => false
}
