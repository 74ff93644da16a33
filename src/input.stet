// Reads the JSON file that describes a rollout. Every field but `limits`, `groups` and `done` is
// required, and an unknown one is refused, since a misspelled team or list of blackouts would let a
// wave run during a freeze.
import error
import json
import ./calendar { Calendar }
import ./downtime { Limit }
import ./groups { Allowance, Group, Groups, Percent }
import ./notation
import ./plan { Done, Host, Instant, Length, Rollout, Wave }
import ./routing { NeedsPlainPath }
import ./spans { Spans }
import ./strict_json
import ./week { Week, Window }

// `done` goes by a host's position. It's kept apart so that a host with none takes no more memory.
pub data Input {
  rollout: Rollout,
  blackouts: BlackoutsByTeam,
  hosts: List<Host>,
  groups: Groups,
  done: Map<Size, Done>,
}

pub type BlackoutsByTeam = Map<Text, Frozen<Spans>>

pub fn parse(source: [u8]) -> Input fails json.Error {
  document = strict_json.parse(source)
  root = document.root()
  root.deny_unknown_names(routing.rollout_keys)

  rollout = read_rollout(root)
  blackouts = read_blackouts(root.at("blackouts"))
  var groups = Groups(read_limits(root))
  group_numbers = number_by_name(groups.list, group => group.name)
  wave_numbers = number_by_name(rollout.waves, wave => wave.name)

  var hosts = List<Host>(), names = Set<Text>(), done = Map<Size, Done>()
  items = root.at("hosts").items()
  hosts.reserve_exact(items.count())
  for position, node in items {
    node.deny_unknown_names(routing.host_keys)
    hosts.push(read_host(node, blackouts, edit names))
    if optional(node, "groups", "a list") is some(list) {
      groups.add_host(position, read_groups(list, group_numbers))
    }

    if optional(node, "done", "an object") is some(last) {
      done[position] = read_done(last, rollout, wave_numbers)
    }
  }

  Input { rollout, blackouts, hosts, groups, done }
}

// Reads one item of the list of hosts, for the quick path. Whether another has the same name is
// left to the caller.
pub fn parse_host(source: [u8], blackouts: BlackoutsByTeam) -> Host
    fails json.Error | NeedsPlainPath {
  document = strict_json.parse(source)
  root = document.root()
  for field in root.entries() { routing.check_host_field(field.name, field.value) }

  var names = Set<Text>()
  read_host(root, blackouts, edit names)
}

// Returns a field that may be left out. The library would report a null as a field that's needed.
fn optional(object: json.Node, name: Str, kind: error.Sentence) -> json.Node? {
  from object

  field = try object.get(name)
  if not field.has_value() { fail field.error("must be {kind}, or be left out") }
  field
}

fn read_rollout(root: json.Node) -> Rollout {
  start = read_instant(root.at("start"))
  deadline = read_instant(root.at("deadline"))
  if deadline <= start { fail root.at("deadline").error("must be after the start") }

  gap = read_length(root.at("gap"))
  var names = Set<Text>()
  waves = root.at("waves").list(min_items: 1, f: wave => read_wave(wave, edit names))
  Rollout { start, deadline, gap, waves }
}

fn read_wave(wave: json.Node, edit names: Set<Text>) -> Wave {
  wave.deny_unknown_names(["name", "duration"])
  name = read_new_name(wave.at("name"), edit names)
  duration = read_length(wave.at("duration"))
  if duration == 0 { fail wave.at("duration").error("must be at least a minute") }
  Wave { name, duration }
}

fn read_blackouts(teams: json.Node) -> BlackoutsByTeam {
  var blackouts = Map<Text, Frozen<Spans>>()
  for team in teams.entries() {
    dates = team.value.list(f: date => {
      notation.parse_blackout(date.text())
        else fail date.error("must be a date, or two in order, like 2027-01-15..2027-01-20")
    })

    blackouts[team.name] = Frozen.of(Spans.of(dates))
  }

  blackouts
}

fn read_limits(root: json.Node) -> List<Group> {
  var groups = List<Group>()
  limits = optional(root, "limits", "an object") else return groups
  for limit in limits.entries() {
    if not is_usable_name(limit.name) {
      fail limit.value.error("can't have a name that's blank or has control characters")
    }

    allowance = parse_allowance(limit.value)
      else fail limit.value.error("must be a whole number from 1 up, or from \"1%\" to \"100%\"")
    groups.push(Group { name: limit.name, allowance })
  }

  groups
}

// A number that's too large for a Size is as good as the largest, which no group reaches.
fn parse_allowance(node: json.Node) -> Allowance? {
  match node.value() {
    :number(digits) => :hosts(try Limit.of(try digits.parse_size_clamped()))
    :text(text) => :percent(try Percent.of(try (try text.strip_suffix("%")).parse_digits(10)))
    else => none
  }
}

fn read_groups(list: json.Node, numbers_by_name: Map<Text, Size>) -> Set<Size> {
  var numbers = Set<Size>()
  for item in list.items() {
    number = numbers_by_name.get(item.text()) else fail item.error("must be listed in limits")
    if numbers.has(number) { fail item.error("is listed twice") }
    numbers.add(number)
  }

  numbers
}

fn read_host(host: json.Node, blackouts_by_team: BlackoutsByTeam, edit names: Set<Text>) -> Host {
  // A host gets the blackouts of the team that it names.
  claim if succeeds {
    blackouts_by_team.get(host.at("team").text()) == result.calendar.blackouts
  }

  name = read_new_name(host.at("name"), edit names)

  team = host.at("team")
  blackouts = blackouts_by_team.get(team.text())
    else fail team.error("must be listed in blackouts, with [] if it has none")

  zone = host.at("offset")
  offset = notation.parse_offset(zone.text()) else fail zone.error("must be like +05:30 or -08:00")
  Host { name, offset, calendar: Calendar { week: read_week(host.at("windows")), blackouts } }
}

fn number_by_name<T>(items: [T], name_of: fn(T) -> Str) -> Map<Text, Size> {
  claim every name, number in result { number < items.size and name_of(items[number]) == name }

  var numbers = Map<Text, Size>()
  for number, item in items { numbers[name_of(item)] = number }
  numbers
}

spec fn are_numbers_of(numbers: Map<Text, Size>, waves: [Wave]) -> Bool {
  every name, number in numbers { number < waves.size and waves[number].name == name }
}

fn read_done(done: json.Node, rollout: Rollout, wave_numbers: Map<Text, Size>) -> Done {
  proved require are_numbers_of(wave_numbers, rollout.waves)

  // It's the wave with that very name, and it began no later than the start.
  claim if succeeds {
    result.wave < rollout.waves.size
      and rollout.waves[result.wave].name == done.at("wave").text()
      and result.ended - rollout.waves[result.wave].duration <= rollout.start
  }

  done.deny_unknown_names(["wave", "ended"])

  name = done.at("wave")
  wave = wave_numbers.get(name.text()) else fail name.error("must be listed in waves")
  ended = read_instant(done.at("ended"))
  if ended > rollout.start + rollout.waves[wave].duration {
    fail done.at("ended").error("can't be after the start by more than the wave's duration")
  }

  Done { wave, ended }
}

fn read_week(list: json.Node) -> Week {
  var windows = List<Window>()
  for item in list.items() {
    windows += notation.parse_windows(item.text())
      else fail item.error("must be like Sat 22:00-04:00 or Mon-Fri 00:00-24:00")
  }

  Week.of(windows)
}

// A name is a column of the output, so a tab or a line break in it could forge a row.
pub fn is_usable_name(name: Str) -> Bool {
  not name.is_blank() and not name.chars.any(char => char.is_unsafe_to_print())
}

fn read_new_name(node: json.Node, edit names: Set<Text>) -> Text {
  name = node.text()
  if not is_usable_name(name) { fail node.error("can't be blank or have control characters") }
  if names.has(name) { fail node.error("is used twice") }
  names.add(name)
  name
}

fn read_instant(node: json.Node) -> Instant {
  notation.parse_instant(node.text())
    else fail node.error("must be a time on a whole minute, like 2027-01-11T09:00:00Z")
}

fn read_length(node: json.Node) -> Length {
  notation.parse_length(node.text())
    else fail node.error("must be a whole number of minutes, like 90m, 12h or 2d")
}
