// Every team's blackouts as a bit for each day, so that one load finds the next that a wave meets.
part proofs/blackout_table

import ./calendar { avoids_blackouts }
import ./plan { Rollout }
import ./spans { Minute, Spans, covers }
import ./week { minutes_per_day }

// The table covers this many days at most. After that, a team's spans are searched.
pub const most_days = 2048

// How many days of one load from the table are looked at.
const days_per_load = 56

pub const longest_in_table = (days_per_load - 1) * minutes_per_day

// For each team in turn, `bits` has `stride` bytes, with a bit for each day from `first_midnight`
// on.
pub type Blackouts {
  pub readonly spans: List<Frozen<Spans>>,
  first_midnight: Minute,
  minute_count: u32,
  stride: u16,
  bits: List<u8>,
}
  claim @bits.size == @spans.size * @stride and @minute_count / minutes_per_day / 8 + 8 <= @stride
  // A day's bit is set if the team is blacked out for all of it, and clear if for none of it.
  claim every team, spans in @spans {
    is_row_of(@bits, team * @stride, @stride, @first_midnight, spans.value)
  }

pub fn Blackouts.of(rollout: Rollout, take spans: List<Frozen<Spans>>) -> Blackouts {
  require spans.all(team => are_whole_days(team.value))
  claim result.spans == spans

  // A host's clock is within a day of UTC.
  first_day = rollout.start / minutes_per_day - 1
  first_midnight = first_day * minutes_per_day
  day_count = (rollout.deadline / minutes_per_day + 2 - first_day).clamp(0, most_days)
  stride = day_count / 8 + 8
  var bits = List<u8>()
  bits.reserve_exact(spans.size * stride)
  for number, team in spans {
    invariant bits.size == number * stride

    bits.append(row_of(team.value, first_day, stride))
  }

  Blackouts {
    spans,
    first_midnight,
    minute_count: u32(day_count * minutes_per_day),
    stride: u16(stride),
    bits,
  }
}

fn are_whole_days(spans: Spans) -> Bool {
  spans.items.all(span => span.from % minutes_per_day == 0 and span.until % minutes_per_day == 0)
}

fn row_of(team: Spans, first_day: Minute, size: Size) -> List<u8> {
  proved require are_whole_days(team)
  claim result.size == size and is_row_of(result, 0, size, first_day * minutes_per_day, team)

  var row = List.filled(size, u8(0))
  for span in team.items {
    first = max(span.from / minutes_per_day - first_day, 0)
    mark_days(edit row, first, min(span.until / minutes_per_day - first_day, 8 * size))
  }

  row
}

fn mark_days(edit row: [u8], from: Size, until: Int) {
  require until <= 8 * row.size
  claim every day in 0..8 * row.size {
    has_day(row, 0, day) == (has_day(old row, 0, day) or from <= day < until)
  }

  for marked in from..until { row[marked / 8] |= u8(1) << (marked % 8) }
}

// Returns whether a wave overlaps a blackout, and if it does, a minute by which that blackout
// either ends or is still going on.
pub inline fn Blackouts.overlap(self, team: u32, start: Minute, duration: Minute) -> (Bool, Int) {
  proved require team < @spans.size, duration >= 1, start <= 1 << 39
  claim is_overlap(@spans[team].value, start, duration, result.0, result.1)

  since = start - @first_midnight
  if not (0 <= since < @minute_count) or duration > longest_in_table {
    blackout = @spans[team].next(start) else return (false, start)
    prove every skipped in start..blackout.until {
      covers(@spans[team].items, max(skipped, blackout.from))
    }

    return (start + duration > blackout.from, blackout.until)
  }

  day = since / minutes_per_day
  days = load_days(@bits, Int(team) * @stride, day)
  midnight = @first_midnight + day * minutes_per_day
  (clear_days, until_days) = first_blackout(days)
  proof {
    loaded_days_are_right(
      @bits,
      Int(team) * @stride,
      @stride,
      @first_midnight,
      @spans[team].value,
      day,
      days,
    )
    days_show_overlap(@spans[team].value, midnight, days, clear_days, until_days, start, duration)
  }

  (
    start + duration > midnight + clear_days * minutes_per_day,
    midnight + until_days * minutes_per_day,
  )
}

// The answer is right, and if there's an overlap, so there is at every start before `until`.
pub spec fn is_overlap(team: Spans, start: Int, duration: Int, overlaps: Bool, until: Int) -> Bool {
  0 <= until <= 1 << 40
    and if overlaps {
      start < until
        and every skipped in start..until { not avoids_blackouts(team, skipped, duration) }
    } else {
      avoids_blackouts(team, start, duration)
    }
}

// Returns the bits of some days from this one on, in the row that begins at byte `row`.
inline fn load_days(bits: [u8], row: Size, day: Size) -> u64 {
  require row + day / 8 + 8 <= bits.size
  claim result < 1 << days_per_load
  claim every later in 0..days_per_load {
    has_bit(result, later) == has_day(bits, row, day + later)
  }

  word = bits.load_le64(row + day / 8)
  proof loaded_word_has_bytes(bits, row + day / 8)

  (word >> (day % 8)) & ((1 << days_per_load) - 1)
}

// Returns the first day that's blacked out and the first clear one after it, or 64 if there's none.
inline fn first_blackout(days: u64) -> (Int, Int) {
  require days < 1 << days_per_load
  claim is_first_blackout(days, result.0, result.1) by bits

  // Adding 1 at the first day that's blacked out carries to the first clear day after it.
  (days.trailing_zeros(), (days + (days & (0 -% days))).trailing_zeros())
}
