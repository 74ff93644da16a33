// Prints a year's rollout for a fleet of the given size, such as 1000000, to time the planner on.
// The same size always gives the same file. With a limit too, such as 25% or 10, each host is in a
// site of 10,000 that has that limit, and in a service of ten that may have one down.
import io
import random
import time

const day_names: [Str; 7] = ["Mon", "Tue", "Wed", "Thu", "Fri", "Sat", "Sun"]
const roles: [Str; 6] = ["db", "web", "cache", "queue", "search", "gateway"]
const sites: [Str; 5] = ["ams1", "sfo2", "sin", "fra10", "iad3"]
const departments: [Str; 5] = ["pay", "web", "data", "infra", "mobile"]

const offsets: [Str; 12] = [
  "Z", "+01:00", "+02:00", "+03:00", "+05:30", "+08:00", "+09:00", "+10:00", "-03:00", "-05:00",
  "-06:00", "-08:00",
]

const minutes_by_wave: [Int; 12] = [30, 90, 60, 120, 45, 150, 60, 30, 180, 90, 120, 75]

data Team { name: Text, blackouts: Text, usual_windows: List<Text> }

fn pick(edit rng: random.Rng, choices: [Str]) -> Text { choices[rng.below(choices.size)] }

fn date_text(day: Int) -> Text {
  "{time.date(Moment.from_seconds(1_799_625_600 + day * 86_400))}"
}

fn clock_text(half_hours: Int) -> Text {
  "{(half_hours / 2 % 24).zero_pad(2)}:{(half_hours % 2 * 30).zero_pad(2)}"
}

fn any_blackout(edit rng: random.Rng) -> Text {
  day = rng.below(365)
  if rng.below(5) > 0 { return "\"{date_text(day)}\"" }
  "\"{date_text(day)}..{date_text(day + 1 + rng.below(13))}\""
}

fn any_window(edit rng: random.Rng) -> Text {
  first = rng.below(7)
  last = if rng.below(5) < 2 { "-{day_names[(first + 1 + rng.below(4)) % 7]}" } else { "" }
  opens = rng.below(48)
  "\"{day_names[first]}{last} {clock_text(opens)}-{clock_text(opens + 4 + rng.below(13))}\""
}

fn any_windows(edit rng: random.Rng) -> Text {
  List.filled_by(1 + rng.below(4), _ => any_window(edit rng)).join(", ")
}

fn any_team(edit rng: random.Rng, number: Int) -> Team {
  Team {
    name: "{pick(edit rng, departments)}-{number}",
    blackouts: List.filled_by(5 + rng.below(36), _ => any_blackout(edit rng)).join(", "),
    usual_windows: List.filled_by(2 + rng.below(3), _ => any_windows(edit rng)),
  }
}

fn any_host(edit rng: random.Rng, teams: [Team], number: Int, has_groups: Bool) -> Text {
  team = teams[rng.below(teams.size)]
  usual = team.usual_windows[rng.below(team.usual_windows.size)]
  windows = if rng.below(5) > 0 { usual } else { any_windows(edit rng) }
  serial = (number * 7_368_787 % 100_000_000).zero_pad(8)
  name = "{pick(edit rng, roles)}-{serial}.{pick(edit rng, sites)}.corp"
  its_groups = ", \"groups\": [\"service-{number / 10}\", \"site-{number / 10_000}\"]"
  "\{\"name\": \"{name}\", \"team\": \"{team.name}\", \"offset\": \"{pick(edit rng, offsets)}\", "
    + "\"windows\": [{windows}]{if has_groups { its_groups } else { "" }}}"
}

fn limits_text(hosts: Int, site_limit: Str) -> Text {
  limit = if site_limit.ends_with("%") { "\"{site_limit}\"" } else { "{site_limit}" }
  by_service = List.filled_by(hosts.ceil_div(10), number => "\"service-{number}\": 1")
  by_site = List.filled_by(hosts.ceil_div(10_000), number => "\"site-{number}\": {limit}")
  (by_service + by_site).join(",\n")
}

fn main() -> u8 {
  args = Env.args()
  hosts = args.first()?.to_int() else return io.report(2, "usage: fleet HOSTS [SITE-LIMIT]")
  var rng = random.new(2027)
  teams = List.filled_by(200, number => any_team(edit rng, number))
  waves = List.filled_by(12, wave => {
    "\{\"name\": \"patch-{wave + 1}\", \"duration\": \"{minutes_by_wave[wave]}m\"}"
  })

  io.with_stdout(add => {
    add(`{"start": "2027-01-11T00:00:00Z", "deadline": "2028-01-11T00:00:00Z", "gap": "14d",`)
    add("\n\"waves\": [{waves.join(", ")}],\n\"blackouts\": \{\n")
    add(teams.map(team => "\"{team.name}\": [{team.blackouts}]").join(",\n"))
    if args.get(1) is some(limit) { add("},\n\"limits\": \{{limits_text(hosts, limit)}") }
    add("},\n\"hosts\": [")
    for number in 0..hosts {
      add(if number == 0 { "\n" } else { ",\n" })
      add(any_host(edit rng, teams, number, has_groups: args.size > 1))
    }

    add("]}\n")
  })

  0
}
