// Why the first lane with room has the earliest start. Lanes are numbered straight through the
// list.
part of runs

spec fn opens_in(lanes: [Lanes], lane: Int) -> Int {
  require 0 <= lane < 16 * lanes.size

  lanes[lane / 16].opens[lane % 16]
}

spec fn closes_in(lanes: [Lanes], lane: Int) -> Int {
  require 0 <= lane < 16 * lanes.size

  lanes[lane / 16].closes[lane % 16]
}

// How much of a lane's run is left from this minute on.
spec fn spare_in(lanes: [Lanes], lane: Int, minute: Int) -> Int {
  require 0 <= lane < 16 * lanes.size

  closes_in(lanes, lane) - max(opens_in(lanes, lane), minute)
}

// The items in `from..until` have the first of these runs, `shift` minutes later.
spec fn is_copy(lanes: [Lanes], from: Int, until: Int, runs: Joined, shift: Int) -> Bool {
  0 <= from <= until <= min(lanes.size, from + 4) and every lane in 16 * from..16 * until {
    opens_in(lanes, lane) == runs.opens[lane - 16 * from] + shift
      and closes_in(lanes, lane) == runs.closes[lane - 16 * from] + shift
  }
}

// A host's lanes come in pairs of items. They have only open minutes, the ones in use are in order,
// and each open minute of two weeks is in a run that goes on as long as it needs to.
spec fn has_runs(lanes: [Lanes], host: Fortnight) -> Bool {
  opaque

  week = host.week
  (from, until) = (16 * Int(host.from), 16 * Int(host.until))
  host.from < host.until <= lanes.size
    and (host.until - host.from) % 2 == 0
    and (every lane in from..until {
      opens_in(lanes, lane) < 2 * minutes_per_week
        and is_all_open(week, opens_in(lanes, lane), closes_in(lanes, lane))
    })
    and (every lane in from..until {
      every earlier in from..lane {
        if is_used(lanes, earlier) and is_used(lanes, lane) {
          opens_in(lanes, earlier) <= opens_in(lanes, lane)
        }
      }
    })
    and every minute in 0..2 * minutes_per_week {
      if is_open(week, minute) {
        any lane in from..until { has_rest_of_run(lanes, lane, week, minute) }
      }
    }
}

spec fn is_used(lanes: [Lanes], lane: Int) -> Bool {
  require 0 <= lane < 16 * lanes.size

  opens_in(lanes, lane) < closes_in(lanes, lane)
}

// The lane has this minute, and goes on until the host closes, or for a week.
spec fn has_rest_of_run(lanes: [Lanes], lane: Int, week: Week, minute: Int) -> Bool {
  require 0 <= lane < 16 * lanes.size

  closes = closes_in(lanes, lane)
  opens_in(lanes, lane) <= minute < closes
    and (not is_open(week, closes) or closes >= minute + minutes_per_week)
}

proof fn keeps_runs(lanes: [Lanes], longer: [Lanes], host: Fortnight) {
  require lanes.is_prefix_of(longer), has_runs(lanes, host)
  claim has_runs(longer, host)
}

proof fn two_weeks_have_runs(lanes: [Lanes], host: Fortnight, runs: Joined, count: Int) {
  spec week = host.week
  spec middle = host.from + (count + 15) / 16

  require 1 <= count <= 64, are_runs_of(runs, count, week)
  require host.until == middle + (count + 15) / 16
  require is_copy(lanes, host.from, middle, runs, 0)
  require is_copy(lanes, middle, host.until, runs, minutes_per_week)

  claim has_runs(lanes, host)

  (from, until) = (16 * Int(host.from), 16 * Int(host.until))

  prove every lane in 16 * middle..until {
    is_all_open(week, opens_in(lanes, lane), closes_in(lanes, lane))
  } by {
    run = lane - 16 * middle
    weeks_are_alike(
      week,
      runs.opens[run],
      opens_in(lanes, lane),
      runs.closes[run] - runs.opens[run],
    )
  }

  prove every minute in minutes_per_week..2 * minutes_per_week {
    if is_open(week, minute) {
      any lane in from..until { has_rest_of_run(lanes, lane, week, minute) }
    }
  } by {
    prove is_open(week, minute - minutes_per_week)
  }
}

proof fn weeks_are_alike(week: Week, start: Int, other: Int, duration: Int) {
  require (other - start).floor_mod(minutes_per_week) == 0
  claim if is_within_windows(week, start, duration) { is_within_windows(week, other, duration) }

  prove every minute in other..other + duration {
    is_open(week, minute) == is_open(week, minute - other + start)
  }
}

// A host that's open for a whole week never closes.
proof fn a_week_is_enough(week: Week, start: Int, duration: Int) {
  claim is_within_windows(week, start, duration)
    == is_within_windows(week, start, min(duration, minutes_per_week))

  prove every minute in start..start + duration {
    is_open(week, minute) == is_open(week, start + (minute - start) % minutes_per_week)
  }
}

// If there's room at a start in the first two weeks, some lane has all of it.
proof fn some_lane_has_room(lanes: [Lanes], host: Fortnight, start: Int, needed: Int) {
  spec week = host.week

  require has_runs(lanes, host), 0 <= start < 2 * minutes_per_week, 1 <= needed <= minutes_per_week

  claim host.until <= lanes.size
  claim if is_within_windows(week, start, needed) {
    any lane in 16 * Int(host.from)..16 * Int(host.until) {
      opens_in(lanes, lane) <= start and start + needed <= closes_in(lanes, lane)
    }
  }
}

proof fn no_lane_means_no_room(lanes: [Lanes], host: Fortnight, from: Minute, duration: Int) {
  spec week = host.week
  spec into_week = from % minutes_per_week
  spec needed = min(duration, minutes_per_week)

  require has_runs(lanes, host), host.until <= lanes.size, duration >= 1
  require every lane in 16 * Int(host.from)..16 * Int(host.until) {
    spare_in(lanes, lane, into_week) < needed
  }

  claim every start: Int { not is_within_windows(week, start, duration) } by {
    in_second_week = start.floor_mod(minutes_per_week) + minutes_per_week
    weeks_are_alike(week, start, in_second_week, needed)
  }
}

proof fn first_lane_has_next_room(
  lanes: [Lanes],
  host: Fortnight,
  from: Minute,
  duration: Int,
  first: Int,
) {
  spec week = host.week
  spec into_week = from % minutes_per_week
  spec needed = min(duration, minutes_per_week)

  require has_runs(lanes, host), host.until <= lanes.size, duration >= 1
  require 16 * Int(host.from) <= first < 16 * Int(host.until),
    spare_in(lanes, first, into_week) >= needed
  require every lane in 16 * Int(host.from)..first { spare_in(lanes, lane, into_week) < needed }

  claim is_next_room(week, from, duration, from + max(opens_in(lanes, first) - into_week, 0))

  monday = from - into_week
  found = max(opens_in(lanes, first), into_week)
  prove is_within_windows(week, found, needed)
  a_week_is_enough(week, monday + found, duration)

  prove every start in from..monday + found { not is_within_windows(week, start, duration) } by {
    weeks_are_alike(week, start, start - monday, needed)
    some_lane_has_room(lanes, host, start - monday, needed)
  }
}
