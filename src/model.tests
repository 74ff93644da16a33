// Compares the whole path from JSON to rows with a model that's written from the spec, and shares
// no code with the planner. It marks each minute as open or blacked out, and tries them in order.
import sim
import time
import ./fleet
import ./input
import ./output as quick_output
import ./printed { Output, Printed }
import ./report
import ./source { Source }

const day = 24 * 60
const day_names: [Str; 7] = ["Mon", "Tue", "Wed", "Thu", "Fri", "Sat", "Sun"]

// Minutes and days are counted from Monday 2027-02-01. A plan lies in the second to fifth weeks.
const days_marked = 43
const origin_seconds = 1_801_440_000

data ModelWindow { first_day: Int, days: Int, opens: Int, length: Int }
data ModelBlackout { first_day: Int, last_day: Int }
data ModelLimit { number: Int, is_percent: Bool }

// A host has had the first `had` waves. If that's any, the last of them ended at `ended`.
data ModelHost {
  offset: Int,
  team: Int,
  windows: List<ModelWindow>,
  groups: List<Int> = [],
  had: Int = 0,
  ended: Int = 0,
}

data World {
  start: Int,
  deadline: Int,
  gap: Int,
  durations: List<Int>,
  teams: List<List<ModelBlackout>>,
  hosts: List<ModelHost>,
  limits: List<ModelLimit> = [],
}

// A multiple of three hours, or a minute more, so that edges often meet or just miss.
fn near_grid(steps: Int) -> Int { Sim.below(steps) * 180 + Sim.below(2) }

fn any_window() -> ModelWindow {
  if Sim.below(6) == 0 {
    return ModelWindow { first_day: Sim.below(7), days: 1 + Sim.below(7), opens: 0, length: day }
  }

  ModelWindow {
    first_day: Sim.below(7),
    days: 1 + Sim.below(3),
    opens: near_grid(8),
    length: max(near_grid(5), 1),
  }
}

fn any_blackout() -> ModelBlackout {
  first_day = 5 + Sim.below(20)
  ModelBlackout { first_day, last_day: first_day + sim.one_of([0, 0, 1, 9]) }
}

fn any_world() -> World {
  start = 7 * day + near_grid(56)
  team_count = sim.one_of([2, 2, 12])
  World {
    start,
    deadline: start + 1 + near_grid(sim.one_of([8, 160, 160])),
    gap: near_grid(sim.one_of([1, 4, 40])),
    durations: List.filled_by(1 + Sim.below(3), _ => max(near_grid(sim.one_of([2, 3, 12])), 1)),
    teams: List.filled_by(team_count, _ => List.filled_by(Sim.below(5), _ => any_blackout())),
    hosts: List.filled_by(3, _ => ModelHost {
      offset: sim.one_of([0, 180, -180, 345, -720, 840]),
      team: Sim.below(team_count),

      // With over eight, a host goes to the plain planner, among others that don't.
      windows: List.filled_by(Sim.below(sim.one_of([4, 4, 4, 12])), _ => any_window()),
    }),
  }
}

fn any_limit() -> ModelLimit {
  if Sim.below(2) == 0 {
    return ModelLimit { number: sim.one_of([1, 1, 2, 3]), is_percent: false }
  }

  ModelLimit { number: sim.one_of([1, 25, 34, 50, 67, 100]), is_percent: true }
}

// Some of the groups, in any order.
fn any_groups(group_count: Int) -> List<Int> {
  var groups = List<Int>()
  for group in 0..group_count {
    if Sim.below(3) > 0 { groups.insert(Sim.below(groups.size + 1), group) }
  }

  groups
}

// Hosts are copies of a few, so that they often want the same minutes.
fn any_world_with_groups() -> World {
  world = any_world()
  limits = List.filled_by(1 + Sim.below(3), _ => any_limit())
  hosts = List.filled_by(8, _ => ModelHost {
    ..world.hosts[sim.one_of([0, 0, 0, 1, 2])],
    groups: any_groups(limits.size),
  })

  World { ..world, hosts, limits }
}

// Enough hosts to fill their short windows for weeks, so that later ones use the dead ends that
// earlier ones found. They differ in each of the things that those are remembered by.
fn any_crowded_world() -> World {
  world = any_world()
  opens = near_grid(8)
  windows = List.filled_by(2, _ => ModelWindow {
    first_day: 0,
    days: 7,
    opens: opens + 30 * Sim.below(3),
    length: 60 + 30 * Sim.below(3),
  })

  hosts = List.filled_by(70, _ => ModelHost {
    offset: sim.one_of([0, 0, 0, 30]),
    team: Sim.below(2),
    windows: [windows[Sim.below(2)]],
    groups: if Sim.below(2) == 0 { [0, 1] } else { any_groups(3) },
  })

  World {
    ..world,
    deadline: world.start + 21 * day,
    gap: sim.one_of([0, 60, 2 * day]),
    durations: List.filled_by(1 + Sim.below(2), _ => sim.one_of([20, 30, 60])),
    hosts,
    limits: List.filled_by(3, _ => ModelLimit { number: 1 + Sim.below(2), is_percent: false }),
  }
}

// Many of the waves that are done ended less than the gap before the start, and many are under way.
fn World.part_done(self) -> World {
  hosts = @hosts.map(host => {
    had = Sim.below(@durations.size + 1)
    ended = if had > 0 and Sim.below(2) == 0 {
      @start + min(near_grid(12), @durations[had - 1])
    } else {
      @start - near_grid(sim.one_of([1, 4, 40]))
    }

    ModelHost { ..host, had, ended }
  })

  World { ..self, hosts }
}

fn clock_text(minutes: Int) -> Text { "{(minutes / 60).zero_pad(2)}:{(minutes % 60).zero_pad(2)}" }

fn offset_text(offset: Int) -> Text {
  if offset == 0 {
    "Z"
  } else if offset < 0 {
    "-{clock_text(-offset)}"
  } else {
    "+{clock_text(offset)}"
  }
}

fn date_text(days: Int) -> Text {
  "{time.date(Moment.from_seconds(origin_seconds + days * 86_400))}"
}

fn time_text(minute: Int, offset: Int) -> Text {
  local = minute + offset
  "{date_text(local / day)}T{clock_text(local % day)}:00{offset_text(offset)}"
}

fn window_json(window: ModelWindow) -> Text {
  days = "{day_names[window.first_day]}-{day_names[(window.first_day + window.days - 1) % 7]}"
  closes = if window.length == day { day } else { (window.opens + window.length) % day }
  "\"{days} {clock_text(window.opens)}-{clock_text(closes)}\""
}

fn World.json(self) -> Text {
  var waves = List<Text>(), teams = List<Text>(), hosts = List<Text>()
  for index, duration in @durations {
    waves.push("\{\"name\":\"w{index}\",\"duration\":\"{duration}m\"}")
  }

  for index, team in @teams {
    dates =
      team.map(blackout => "\"{date_text(blackout.first_day)}..{date_text(blackout.last_day)}\"")
    teams.push("\"t{index}\":[{dates.join(",")}]")
  }

  var limits = List<Text>()
  for index, limit in @limits {
    value = if limit.is_percent { "\"{limit.number}%\"" } else { "{limit.number}" }
    limits.push("\"g{index}\":{value}")
  }

  for index, host in @hosts {
    groups = host.groups.map(group => "\"g{group}\"")
    done = "\"wave\":\"w{host.had - 1}\",\"ended\":\"{time_text(host.ended, 0)}\""
    hosts.push(
      "\{\"name\":\"h{index}\",\"team\":\"t{host.team}\",\"offset\":\"{offset_text(host.offset)}\","
        + (if groups.is_empty() { "" } else { "\"groups\":[{groups.join(",")}]," })
        + (if host.had == 0 { "" } else { "\"done\":\{{done}}," })
        + "\"windows\":[{host.windows.map(window => window_json(window)).join(",")}]}"
    )
  }

  "\{\"start\":\"{time_text(@start, 60)}\",\"deadline\":\"{time_text(@deadline, 0)}\",\"gap\":\"{@gap}m\","
    + (if limits.is_empty() { "" } else { "\"limits\":\{{limits.join(",")}}," })
    + "\"waves\":[{waves.join(",")}],\"blackouts\":\{{teams.join(",")}},\"hosts\":[{hosts.join(",")}]}"
}

// For each minute in UTC, whether it's in a window, and whether it's also clear of blackouts.
fn World.marks(self, host: ModelHost) -> (List<Bool>, List<Bool>) {
  var open = List.filled(days_marked * day, false)
  for date in 1..days_marked - 3 {
    for window in host.windows {
      if (date - window.first_day).floor_mod(7) >= window.days { continue }
      opens = date * day + window.opens - host.offset
      open[opens..opens + window.length].fill(true)
    }
  }

  var free = copy open
  for blackout in @teams[host.team] {
    free[blackout.first_day * day - host.offset..(blackout.last_day + 1) * day - host.offset].fill(
      false
    )
  }

  (open, free)
}

fn first_run(marks: [Bool], from: Int, deadline: Int, duration: Int) -> Int? {
  var run = 0
  for minute in from..deadline {
    run = if marks[minute] { run + 1 } else { 0 }
    if run == duration { return minute + 1 - duration }
  }

  none
}

// The starts of the waves that are left, up to the first that doesn't fit in the free minutes.
fn World.starts(self, host: ModelHost, free: [Bool]) -> List<Int> {
  var starts = List<Int>(), from = if host.had == 0 { @start } else { host.ended + @gap }
  for duration in @durations[host.had..] {
    start = first_run(free, max(from, @start), @deadline, duration) else break
    starts.push(start)
    from = start + duration + @gap
  }

  starts
}

// The rule that blocks the wave after these, on a host with no groups.
fn World.rule(self, host: ModelHost, open: [Bool], starts: [Int]) -> Str {
  wave = host.had + starts.size
  duration = @durations[wave]
  end = if starts.last() is some(last) { last + @durations[wave - 1] } else { host.ended }
  from = if wave == 0 { @start } else { max(end + @gap, @start) }
  if max(end, @start) + duration > @deadline {
    "deadline"
  } else if from + duration > @deadline {
    "gap"
  } else if first_run(open, from, @deadline, duration) is none {
    "window"
  } else {
    "blackout"
  }
}

fn World.most_down(self, group: Int) -> Int {
  limit = @limits[group]
  if not limit.is_percent { return limit.number }
  size = @hosts.count(host => host.groups.has(group))
  var most = 1
  while (most + 1) * 100 <= size * limit.number { most += 1 }
  most
}

fn World.limit_row(self, number: Int, starts: [Int], group: Int) -> Text {
  wave = @hosts[number].had + starts.size
  row = "unplaced\th{number}\tw{wave}\tlimit\ttoo many hosts of g{group} would be down at once"
  last = starts.last() else return row
  end = time_text(last + @durations[wave - 1], @hosts[number].offset)
  "{row} (w{wave - 1} can't end before {end})"
}

// How many of each group's hosts are down in each minute, for waves that are under way.
fn World.down_already(self) -> List<List<u8>> {
  var down = @limits.map(_ => List.filled(days_marked * day, u8(0)))
  for host in @hosts {
    if host.had == 0 { continue }
    for group in host.groups {
      for minute in @start..host.ended { down[group][minute] += 1 }
    }
  }

  down
}

// The rows for a host, with no explanation unless it's for a limit. `down` has how many of each
// group's hosts are down in each minute.
fn World.rows(self, number: Int, edit down: [List<u8>]) -> List<Text> {
  host = @hosts[number]
  (open, clear) = @marks(host)
  var free = copy clear, starts = @starts(host, clear)
  if host.had + starts.size < @durations.size {
    return ["unplaced\th{number}\tw{host.had + starts.size}\t{@rule(host, open, starts)}"]
  }

  for group in host.groups {
    most = @most_down(group)
    for minute in @start..@deadline {
      if down[group][minute] >= most { free[minute] = false }
    }

    starts = @starts(host, free)
    if host.had + starts.size < @durations.size { return [@limit_row(number, starts, group)] }
  }

  var rows = List<Text>()
  if host.had > 0 {
    rows.push("done\th{number}\tw{host.had - 1}\t-\t{time_text(host.ended, host.offset)}")
  }

  for index in host.had..@durations.size {
    start = starts[index - host.had]
    end = start + @durations[index]
    for group in host.groups {
      for edit count in down[group][start..end] { count += 1 }
    }

    rows.push(
      "placed\th{number}\tw{index}\t{time_text(start, host.offset)}\t{time_text(end, host.offset)}"
    )
  }

  rows
}

// Returns what the plain path prints, and how many hosts it leaves unplaced.
fn expect_the_models_plan(world: World) -> (Text, Size) {
  source = world.json()
  trace(source)

  given = input.parse(source)
  var output = List<u8>()
  unplaced = report.write_plan(given, rows => output.extend(rows))
  printed = output.utf8_lossy()
  actual = printed.lines().map(row => {
    is_whole = not row.starts_with("unplaced") or row.contains("\tlimit\t")
    "{if is_whole { row } else { row.cut_last('\t').0 }}"
  })

  var expected = List<Text>()
  var down = world.down_already()
  for number in 0..world.hosts.size { expected += world.rows(number, edit down) }
  expect actual == expected.sorted_by(row => row.starts_with("unplaced"))
  expect unplaced == expected.count(row => row.starts_with("unplaced"))
  (printed, unplaced)
}

test "the plan matches a minute-by-minute model" (_seed: u64) {
  world = any_world()
  (printed, unplaced) = expect_the_models_plan(world)

  // The quick path prints what the plain one did, whether or not each host is in its own piece.
  bytes = Source.memory(world.json().bytes)
  checked = fleet.check(bytes, sim.one_of([fleet.Sizes {}, fleet.Sizes { rows_per_piece: 1 }]))
  with Printed = Output() {
    expect quick_output.write_plan(bytes, checked, 2, rows => Printed.add(rows)) == unplaced
    expect Printed.text() == printed
  }
}

test "a plan with limits matches the model" (_seed: u64) {
  set_time_limit(120s)
  _ = expect_the_models_plan(any_world_with_groups())
}

test "a plan that carries on from earlier waves matches the model" (_seed: u64) {
  _ = expect_the_models_plan(any_world().part_done())
}

test "a plan that carries on from earlier waves within limits matches the model" (_seed: u64) {
  set_time_limit(120s)
  _ = expect_the_models_plan(any_world_with_groups().part_done())
}

test "a plan whose hosts are open while others' waves are under way matches the model" (
  _seed: u64,
) {
  set_time_limit(120s)
  world = any_world_with_groups().part_done()
  always_open = ModelWindow { first_day: 0, days: 7, opens: 0, length: day }
  hosts = world.hosts.map(host => ModelHost { ..host, windows: [always_open] })
  _ = expect_the_models_plan(World { ..world, hosts })
}

test "a plan whose groups fill their windows matches the model" (_seed: u64) {
  set_time_limit(120s)
  world = any_crowded_world()
  _ = expect_the_models_plan(if Sim.below(3) == 0 { world.part_done() } else { world })
}
