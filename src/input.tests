const sample = """
  \{"start": "2027-01-11T00:00:00Z", "deadline": "2027-02-01T00:00:00Z", "gap": "12h",
   "waves": [\{"name": "kernel", "duration": "90m"}, \{"name": "firmware", "duration": "2h"}],
   "blackouts": \{"pay": ["2027-01-16", "2027-01-20..2027-01-22"], "web": []},
   "hosts": [
     \{"name": "db-1", "team": "pay", "offset": "+01:00", "windows": ["Mon-Fri 02:00-04:00"]},
     \{"name": "web-1", "team": "web", "offset": "-08:00", "windows": []}]}
  """

test "each host gets its own windows and its team's blackouts" {
  input = parse(sample)
  expect input.rollout.deadline - input.rollout.start == 21 * 24 * 60
  expect input.rollout.gap == 12 * 60
  expect input.rollout.waves.map(wave => "{wave.name} {wave.duration}")
    == ["kernel 90", "firmware 120"]
  expect input.hosts.map(host => "{host.name} {host.offset}") == ["db-1 60", "web-1 -480"]
  expect input.hosts.map(host => host.calendar.week.open.items.size) == [5, 0]
  expect input.hosts.map(host => host.calendar.blackouts.items.size) == [2, 0]
}

fn refusal(rollout: Str) -> json.Error? {
  _ = parse(rollout) catch e { return e }
  none
}

// Where a rollout is refused, once some of its text is replaced.
fn refused_at(rollout: Str, text: Str, replacement: Str) -> Text {
  refusal(rollout.replace(text, replacement))?.path else "nowhere"
}

test refused_at {
  sample, "2027-02-01", "2027-01-11"                        => "deadline"
  sample, "11T00:00:00", "11T00:00:30"                      => "start"
  sample, "12h", "-12h"                                     => "gap"
  sample, `"gap": "12h",`, ""                               => "gap"
  sample, "90m", "0m"                                       => "waves[0].duration"
  sample, "firmware", "kernel"                              => "waves[1].name"
  sample, `"blackouts"`, `"blackout"`                       => "blackout"
  sample, "2027-01-22", "2027-01-19"                        => "blackouts.pay[1]"
  sample, `"team": "pay"`, `"team": "Pay"`                  => "hosts[0].team"
  sample, "+01:00", "CET"                                   => "hosts[0].offset"
  sample, "Mon-Fri", "Weekdays"                             => "hosts[0].windows[0]"
  sample, `"windows": []`, `"windows": [], "blackouts": []` => "hosts[1].blackouts"
  sample, "web-1", "db-1"                                   => "hosts[1].name"
  sample, "web-1", " "                                      => "hosts[1].name"
  sample, "web-1", `web\t1`                                 => "hosts[1].name"
}

test "a team can't be listed twice, which would lose some of its blackouts" {
  expect parse(sample.replace(`"web": []`, `"web": [], "pay": []`)) fails json.Error {
    cause: :duplicate_name,
    ..,
  }
}

test "every one of a long list of blackouts or windows counts" {
  dates = List.filled_by(300, year => "\"{2300 - year}-01-16\"").join(",")
  windows =
    List.filled_by(24, hour => "\"Mon-Sun {hour.zero_pad(2)}:00-{hour.zero_pad(2)}:30\"").join(",")
  text = sample.replace(`"web": []`, "\"web\": [{dates}]")
  host = parse(text.replace(`"windows": []`, "\"windows\": [{windows}]")).hosts[1]
  expect host.calendar.blackouts.items.size == 300
  expect host.calendar.week.open.items.size == 7 * 24
}

const with_groups = sample
  .replace(`"hosts"`, `"limits": {"db": 1, "site": "25%"}, "hosts"`)
  .replace(`"windows": []`, `"windows": [], "groups": ["site", "db"]`)

test "a host's groups keep its order, and nothing is kept for a host that has none" {
  groups = parse(with_groups.replace(`"pay",`, each(`"pay",`, `"pay", "groups": [],`))).groups
  expect groups.list == [
    Group { name: "db", allowance: :hosts(1), host_count: 1 },
    Group { name: "site", allowance: :percent(25), host_count: 1 },
  ]

  expect groups.of_host(0).is_empty() and groups.of_host(1) == [1, 0] and groups.by_host.size == 1
}

test refused_at {
  with_groups, `"db": 1`, `"db": 1, "spare": 1`              => "nowhere"
  with_groups, `"db": 1`, `"db": 1, " ": 1`                  => "limits. "
  with_groups, `"db": 1`, `"db": 1, "": 1`                   => "limits."
  with_groups, `"db": 1`, `"db": 1, "a\tb": 1`               => "limits.a\u{fffd}b"
  with_groups, `{"db": 1, "site": "25%"}`, "null"            => "limits"
  with_groups, `{"db": 1, "site": "25%"}`, "[]"              => "limits"
  with_groups, `"limits": {"db": 1, "site": "25%"},`, ""     => "hosts[1].groups[0]"
  with_groups, `["site", "db"]`, `["site", "DB"]`            => "hosts[1].groups[1]"
  with_groups, `["site", "db"]`, `["site", "web"]`           => "hosts[1].groups[1]"
  with_groups, `["site", "db"]`, `["db", "site", "\u0064b"]` => "hosts[1].groups[2]"
  with_groups, `["site", "db"]`, `[1]`                       => "hosts[1].groups[0]"
  with_groups, `["site", "db"]`, `"db"`                      => "hosts[1].groups"
  with_groups, `["site", "db"]`, "null"                      => "hosts[1].groups"
}

test "a limit is a whole number from 1 up, or a whole percentage" {
  for limit in `1 7 99999999999999999999999 "1%" "100%"`.words() {
    expect refused_at(with_groups, `"25%"`, limit) == "nowhere"
  }

  numbers = `0 -0 -1 1.5 2.0 2e0 "2" "9007199254740993" null true [1] {}`
  percentages = `"0%" "101%" "2.5%" "-5%" "+5%" "%" "5%%" "5\u0020%" "" "99999999999999999999%"`
  for limit in (numbers + " " + percentages).words() {
    expect refused_at(with_groups, `"25%"`, limit) == "limits.site"
  }
}

test "a null isn't reported as if the field were required" {
  text = with_groups.replace(each(`{"db": 1, "site": "25%"}`, `["site", "db"]`), "null")
  expect "{(try refusal(text)).reason}".ends_with("or be left out")
}

const last_wave = `{"wave": "firmware", "ended": "2027-01-11T01:00:00+01:00"}`
const with_done = sample.replace(`"windows": []`, "\"windows\": [], \"done\": {last_wave}")

test "a wave may have ended at the start, and nothing is kept for a host that has had none" {
  input = parse(with_done)
  expect input.done == Map.of_pairs([(Size(1), Done { wave: 1, ended: input.rollout.start })])
}

test refused_at {
  with_done, `"wave": "firmware"`, `"wave": "\u006bernel"`          => "nowhere"
  with_done, `"wave": "firmware"`, `"wave": "Firmware"`             => "hosts[1].done.wave"
  with_done, `"wave": "firmware"`, `"wave": "firmware "`            => "hosts[1].done.wave"
  with_done, `"wave": "firmware"`, `"wave": 1`                      => "hosts[1].done.wave"
  with_done, `"wave": "firmware", `, ""                             => "hosts[1].done.wave"
  with_done, `"wave": "firmware"`, `"wave": "firmware", "by": "me"` => "hosts[1].done.by"
  with_done, "2027-01-11T01", "0000-01-01T01"                       => "nowhere"
  with_done, "T01:00:00+01:00", "T01:01:00+01:00"                   => "nowhere"
  with_done, "T01:00:00+01:00", "T03:00:00+01:00"                   => "nowhere"
  with_done, "T01:00:00+01:00", "T03:01:00+01:00"                   => "hosts[1].done.ended"
  with_done, "T01:00:00+01:00", "T02:00:00-00:01"                   => "hosts[1].done.ended"
  with_done, "T01:00:00+01:00", "T00:00:30+01:00"                   => "hosts[1].done.ended"
  with_done, "T01:00:00+01:00", ""                                  => "hosts[1].done.ended"
  with_done, `, "ended": "2027-01-11T01:00:00+01:00"`, ""           => "hosts[1].done.ended"
  with_done, last_wave, "\{}"                                       => "hosts[1].done.wave"
  with_done, last_wave, "null"                                      => "hosts[1].done"
  with_done, last_wave, `"firmware"`                                => "hosts[1].done"
  with_done, last_wave, "[{last_wave}]"                             => "hosts[1].done"
}
