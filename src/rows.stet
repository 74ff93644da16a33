// Writes the same rows as report.stet, by copying their parts from tables.
//
// Parts are copied in blocks of a fixed size, which is quicker than copying just their bytes.
// What's copied past the end of one is overwritten by the next.
import hint
import time
import ./calendar { Rule }
import ./notation
import ./plan { Instant, Length, Rollout }
import ./report
import ./week { minutes_per_day }

const block_size = 32
const longest_time = "2027-01-11T00:00:00+01:00".size

// The table of dates covers this many days at most. Later ones are worked out one by one.
const most_days = 2048

// "HH:MM:00" for each minute of the day.
const clocks: List<u64> = List.filled_by(minutes_per_day, minute => {
  "{(minute / 60).zero_pad(2)}:{(minute % 60).zero_pad(2)}:00".bytes.load_le64(0)
})

// Some text, with room after it to read a whole block.
type Part { padded: List<u8>, size: Size }

fn Part.of(text: Str) -> Part {
  Part { padded: concat([text, [u8(0); block_size]]), size: text.size }
}

// How a wave is named in a row's column, and in the reason that the next wave doesn't fit.
type WaveParts { column: Part, as_previous: Part, duration: Length }

// All that one rollout's rows have in common. `dates` holds "YYYY-MM-DDT" for each day from
// `first_midnight` on.
pub type Tables {
  waves: List<WaveParts>,
  reasons: List<Part>,
  dates: List<[u8; 16]>,
  first_midnight: Int,
  pub readonly bytes_per_host: Size,  // the most that a host's rows take, apart from its name
}

pub fn Tables.of(rollout: Rollout) -> Tables {
  waves = rollout.waves.map(wave => WaveParts {
    column: Part.of("\t{wave.name}\t"),
    as_previous: Part.of(" ({wave.name} can't end before "),
    duration: wave.duration,
  })

  // A host's clock is within a day of UTC.
  first_day = max(rollout.start - minutes_per_day, notation.first_instant) / minutes_per_day
  last_day = min(rollout.deadline + minutes_per_day, notation.last_instant) / minutes_per_day
  dates = List.filled_by((last_day + 1 - first_day).clamp(0, most_days), later => {
    var date = [u8(0); 16]
    date.copy_from(notation.format_instant((first_day + later) * minutes_per_day, 0).bytes[..16])
    date
  })

  Tables {
    waves,
    reasons: Rule.all.map(rule => Part.of("{rule.name}\t{report.explanation(rule)}")),
    dates,
    first_midnight: first_day * minutes_per_day,
    bytes_per_host: waves.sum(wave => "placed\t".size + wave.column.size + 2 * (longest_time + 1)),
  }
}

// An offset, and how it's written after a time.
type Zone { offset: time.Offset, text: u64, size: Size }

inline fn Zone.of(offset: time.Offset) -> Zone {
  if offset == 0 { return Zone { offset, text: 'Z', size: 1 } }
  sign: u64 = if offset < 0 { '-' } else { '+' }
  Zone { offset, text: sign | (clocks[offset.abs()] <<% 8), size: "+01:00".size }
}

// Rows that are waiting to be written. They're the first `size` bytes of `buffer`.
pub type Rows { buffer: List<u8> = [], pub readonly size: Size = 0 }

pub fn Rows.new() -> Rows { Rows {} }

pub fn Rows.text(self) -> [u8] { @buffer[..@size] }

pub fn Rows.clear(edit self) { @size = 0 }

// Adds a row for each wave.
pub inline fn Rows.add_placed(
  edit self,
  tables: Tables,
  name: [u8],
  offset: time.Offset,
  starts: [Instant],
) {
  require starts.size == tables.waves.size

  if starts.is_empty() { return }
  @make_room(tables.bytes_per_host + starts.size * name.size)
  edit out = @buffer[@size..]
  zone = Zone.of(offset)

  // Every row begins as the first one does.
  head_size = put_exactly(edit out, put_exactly(edit out, 0, "placed\t"), name)
  var at: Size = 0
  for index, wave in tables.waves {
    if index > 0 { repeat_head(edit out, at, head_size) }
    at = put(edit out, at + head_size, wave.column)
    at = put_time(edit out, at, tables, starts[index], zone, '\t')
    at = put_time(edit out, at, tables, starts[index] + wave.duration, zone, '\n')
  }

  @size += at
}

// A host whose wave number `wave` is blocked. The one before it, if any, could start at `previous`.
pub data Unplaced { offset: time.Offset, wave: Size, rule: Rule, previous: Instant? }
  where (previous is none) == (wave == 0)

pub fn Rows.add_unplaced(edit self, tables: Tables, name: [u8], host: Unplaced) {
  column = tables.waves[host.wave].column
  reason = tables.reasons[Int(host.rule)]
  before = tables.waves[max(host.wave - 1, 0)]
  @make_room(
    "unplaced\t)\n".size
      + name.size
      + column.size
      + reason.size
      + before.as_previous.size
      + longest_time
  )

  edit out = @buffer[@size..]
  var at = put_exactly(edit out, put_exactly(edit out, 0, "unplaced\t"), name)
  at = put(edit out, put(edit out, at, column), reason)
  if host.previous is some(start) {
    at = put(edit out, at, before.as_previous)
    at = put_time(edit out, at, tables, start + before.duration, Zone.of(host.offset), ')')
  }

  out[at] = '\n'
  @size += at + 1
}

inline fn Rows.make_room(edit self, bytes: Size) {
  needed = @size + bytes + 2 * block_size
  if @buffer.size < needed { @buffer.grow_to(needed, 0) }
}

// Each of these writes at `at`, and returns where the next part goes.
inline fn put_exactly(edit out: [u8], at: Size, text: [u8]) -> Size {
  out[at..at + text.size].copy_from(text)
  at + text.size
}

inline fn put(edit out: [u8], at: Size, part: Part) -> Size {
  var done: Size = 0
  loop {
    out[at + done..][..block_size].copy_from(part.padded[done..][..block_size])
    done += block_size
    if done >= part.size { return at + part.size }
  }
}

inline fn repeat_head(edit out: [u8], at: Size, size: Size) {
  var done: Size = 0
  loop {
    out.copy32(done, at + done)
    out.copy32(done + block_size, at + done + block_size)
    done += 2 * block_size
    if done >= size { return }
  }
}

inline fn put_time(
  edit out: [u8],
  at: Size,
  tables: Tables,
  instant: Instant,
  zone: Zone,
  after: u8,
) -> Size {
  minutes = instant + zone.offset - tables.first_midnight
  if not (0 <= minutes < tables.dates.size * minutes_per_day) {
    hint.cold_path()
    return put_far_time(edit out, at, instant, zone.offset, after)
  }

  edit text = out[at..][..block_size]
  text[..16].copy_from(tables.dates[minutes / minutes_per_day])
  text.store_le64("YYYY-MM-DDT".size, clocks[minutes % minutes_per_day])
  zone_at = "YYYY-MM-DDTHH:MM:00".size
  text.store_le64(zone_at, zone.text)
  text[zone_at + zone.size] = after
  at + zone_at + zone.size + 1
}

fn put_far_time(
  edit out: [u8],
  at: Size,
  instant: Instant,
  offset: time.Offset,
  after: u8,
) -> Size {
  hint.no_inline()
  end = put_exactly(edit out, at, notation.format_instant(instant, offset))
  out[end] = after
  end + 1
}
