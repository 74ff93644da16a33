// Why a day's bit says what the team's spans do about each of its minutes.
part of blackout_table

spec fn has_day(bits: [u8], row: Int, day: Int) -> Bool {
  require 0 <= row, 0 <= day, row + day / 8 < bits.size

  has_bit(bits[row + day / 8], day % 8)
}

// The `size` bytes from `row` on have this team's blackouts, from `midnight` on.
spec fn is_row_of(bits: [u8], row: Int, size: Int, midnight: Int, team: Spans) -> Bool {
  opaque

  0 <= row
    and 0 <= size
    and row + size <= bits.size
    and every minute in midnight..midnight + 8 * size * minutes_per_day {
      covers(team.items, minute) == has_day(bits, row, (minute - midnight) / minutes_per_day)
    }
}

spec fn is_first_blackout(days: u64, from: Int, until: Int) -> Bool {
  (from == 64 and until == 64 or 0 <= from < until <= days_per_load)
    and every day in 0..days_per_load {
      if day < until { has_bit(days, day) == (day >= from) }
    }
}

spec fn are_days_of(days: u64, midnight: Int, team: Spans) -> Bool {
  every minute in midnight..midnight + days_per_load * minutes_per_day {
    covers(team.items, minute) == has_bit(days, (minute - midnight) / minutes_per_day)
  }
}

proof fn loaded_days_are_right(
  bits: [u8],
  row: Int,
  size: Int,
  midnight: Int,
  team: Spans,
  day: Int,
  days: u64,
) {
  require is_row_of(bits, row, size, midnight, team), 0 <= row, row + size <= bits.size
  require 0 <= day, day / 8 + 8 <= size
  require every later in 0..days_per_load {
    has_bit(days, later) == has_day(bits, row, day + later)
  }

  claim are_days_of(days, midnight + day * minutes_per_day, team)
}

proof fn days_show_overlap(
  team: Spans,
  midnight: Int,
  days: u64,
  from: Int,
  until: Int,
  start: Int,
  duration: Int,
) {
  spec begins = midnight + from * minutes_per_day
  spec ends = midnight + until * minutes_per_day

  require are_days_of(days, midnight, team), is_first_blackout(days, from, until)
  require 0 <= midnight <= start < midnight + minutes_per_day,
    start <= 1 << 39,
    1 <= duration <= longest_in_table

  claim is_overlap(team, start, duration, start + duration > begins, ends)

  if start + duration > begins {
    prove every skipped in start..ends { not avoids_blackouts(team, skipped, duration) } by {
      prove covers(team.items, max(skipped, begins))
    }
  }
}
