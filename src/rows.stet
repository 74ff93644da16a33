// Writes the same rows as report.stet, by copying their parts from tables.
//
// Parts are copied in blocks of a fixed size, which is quicker than copying just their bytes.
// What's copied past the end of one is overwritten by the next.
import time
import ./calendar { Rule }
import ./notation
import ./plan { Instant, Length, Rollout }
import ./report
import ./spans { Minute }
import ./week { minutes_per_day }

const block_size = 32
const longest_time = "2027-01-11T00:00:00+01:00".size

// The table of dates covers this many days at most. Later ones are worked out one by one.
const most_days = 2048

// "HH:MM:00" for each minute of the day.
const clocks: List<u64> = List.filled_by(minutes_per_day, minute => {
  "{(minute / 60).zero_pad(2)}:{(minute % 60).zero_pad(2)}:00".bytes.load_le64(0)
})

// Some text, as its first block and the rest, which is nearly always empty.
type Part { block: [u8; block_size], block_used: u8, rest: List<u8> } where block_used <= block_size

fn Part.of(text: Str) -> Part {
  used = min(text.size, block_size)
  var block = [u8(0); block_size]
  block[..used].copy_from(text.bytes[..used])
  Part { block, block_used: u8(used), rest: text.bytes[used..] }
}

fn Part.size(self) -> Size { @block_used + @rest.size }

// How a wave is named in a row's column, and in the reason that the next wave doesn't fit.
type WaveParts { column: Part, as_previous: Part, duration: Length }

// All that one rollout's rows have in common. `dates` holds "YYYY-MM-DDT" for each day from
// `first_midnight` on.
pub type Tables {
  waves: List<WaveParts>,
  reasons: List<Part>,
  dates: List<[u8; 16]>,
  first_midnight: Minute,
  minute_count: u32,
  pub readonly bytes_per_host: Size,  // the most that a host's rows take, apart from its name
}

pub fn Tables.of(rollout: Rollout) -> Tables {
  waves = rollout.waves.map(wave => WaveParts {
    column: Part.of("\t{wave.name}\t"),
    as_previous: Part.of(" ({wave.name} can't end before "),
    duration: wave.duration,
  })

  // A host's clock is within a day of UTC.
  first_day = max(rollout.start - minutes_per_day, notation.first_instant) / minutes_per_day
  last_day = min(rollout.deadline + minutes_per_day, notation.last_instant) / minutes_per_day
  dates = List.filled_by((last_day + 1 - first_day).clamp(0, most_days), later => {
    var date = [u8(0); 16]
    date.copy_from(notation.format_instant((first_day + later) * minutes_per_day, 0).bytes[..16])
    date
  })

  Tables {
    waves,
    reasons: Rule.all.map(rule => Part.of("{rule.name}\t{report.explanation(rule)}")),
    minute_count: u32(dates.size * minutes_per_day),
    dates,
    first_midnight: first_day * minutes_per_day,
    bytes_per_host: waves.sum(
      wave => "placed\t".size + wave.column.size() + 2 * (longest_time + 1)
    ),
  }
}

// An offset, and how it's written after a time.
type Zone { offset: time.Offset, text: u64, size: u8 } where size <= 6

inline fn Zone.of(offset: time.Offset) -> Zone {
  if offset == 0 { return Zone { offset, text: 'Z', size: 1 } }
  sign: u64 = if offset < 0 { '-' } else { '+' }
  Zone { offset, text: sign | ((clocks[offset.abs()] & 0xff_ffff_ffff) << 8), size: 6 }
}

// Linux takes a tenth less time to write a file in multiples of this.
const write_unit = 64 * 1024

// Rows that are waiting to be written, which are in `buffer` from `start` up to `end`. There's room
// in front for what the last write left over.
pub type Rows { buffer: List<u8>, start: Size = write_unit, end: Size = write_unit }

// About how much to gather for one write. Fewer would be quicker, but the rows have to stay in the
// processor's cache until they're written.
pub const usual_write_bytes = 6 * write_unit

pub fn Rows.new() -> Rows {
  // Growing to this size would leave each smaller buffer behind.
  var buffer = List<u8>()
  buffer.reserve_exact(usual_write_bytes + 2 * write_unit)
  buffer.grow_to(write_unit, 0)
  Rows { buffer }
}

pub fn Rows.text(self) -> [u8] { @buffer[@start..@end] }

pub fn Rows.clear(edit self) { (@start, @end) = (write_unit, write_unit) }

// Moves `left_over` to the front of the text, and then the text past its last whole unit to there.
pub fn Rows.keep_whole_units(edit self, edit left_over: List<u8>) {
  require @start <= @end <= @buffer.size

  // No byte is lost, repeated or moved past another.
  claim @text() + left_over == old left_over + (old self).text()

  @start -= left_over.size
  @buffer[@start..][..left_over.size].copy_from(left_over)

  cut = @end - (@end - @start) % write_unit
  left_over.clear()
  left_over.extend(@buffer[cut..@end])
  @end = cut
}

// Adds a row for each wave.
pub inline fn Rows.add_placed(
  edit self,
  tables: Tables,
  name: [u8],
  offset: time.Offset,
  starts: [Instant],
) {
  require starts.size == tables.waves.size

  @make_room(tables.bytes_per_host + starts.size * name.size)
  @end += put_placed(edit @buffer[@end..], tables, name, Zone.of(offset), starts)
}

inline fn put_placed(
  edit out: [u8],
  tables: Tables,
  name: [u8],
  zone: Zone,
  starts: [Instant],
) -> Size {
  require starts.size == tables.waves.size

  // Every row begins with the same `head_size` bytes.
  var head = [u8(0); 2 * block_size], at: Size = 0
  head_size = "placed\t".size + name.size
  is_long = head_size > head.size
  if not is_long {
    _ = put_exactly(edit head, put_exactly(edit head, 0, "placed\t"), name)
  }

  for index, wave in tables.waves {
    out[at..][..head.size].copy_from(head)
    if is_long {
      _ = put_exactly(edit out, put_exactly(edit out, at, "placed\t"), name)
    }

    at = put(edit out, at + head_size, wave.column)
    at = put_times(edit out, at, tables, starts[index], wave.duration, zone)
  }

  at
}

// A host whose wave number `wave` is blocked. The one before it, if any, could start at `previous`.
pub data Unplaced { offset: time.Offset, wave: Size, rule: Rule, previous: Instant? }
  where (previous is none) == (wave == 0)

pub fn Rows.add_unplaced(edit self, tables: Tables, name: [u8], host: Unplaced) {
  column = tables.waves[host.wave].column
  reason = tables.reasons[Int(host.rule)]
  before = tables.waves[max(host.wave - 1, 0)]
  @make_room(
    "unplaced\t)\n".size
      + name.size
      + column.size()
      + reason.size()
      + before.as_previous.size()
      + longest_time
  )

  edit out = @buffer[@end..]
  var at = put_exactly(edit out, put_exactly(edit out, 0, "unplaced\t"), name)
  at = put(edit out, put(edit out, at, column), reason)
  if host.previous is some(start) {
    at = put(edit out, at, before.as_previous)
    at = put_time(edit out, at, tables, start + before.duration, Zone.of(host.offset), ')')
  }

  out[at] = '\n'
  @end += at + 1
}

inline fn Rows.make_room(edit self, bytes: Size) {
  needed = @end + bytes + 2 * block_size
  if @buffer.size < needed { @buffer.grow_to(needed, 0) }
}

// Each of these writes at `at`, and returns where the next part goes.
inline fn put_exactly(edit out: [u8], at: Size, text: [u8]) -> Size {
  out[at..at + text.size].copy_from(text)
  at + text.size
}

inline fn put(edit out: [u8], at: Size, part: Part) -> Size {
  out[at..][..block_size].copy_from(part.block)
  if part.rest.is_empty() { return at + part.block_used }
  put_exactly(edit out, at + block_size, part.rest)
}

// Writes a wave's start and end, and finishes the row.
inline fn put_times(
  edit out: [u8],
  at: Size,
  tables: Tables,
  start: Instant,
  duration: Length,
  zone: Zone,
) -> Size {
  minutes = start + zone.offset - tables.first_midnight
  if minutes < 0 or minutes + duration >= tables.minute_count {
    middle = put_far_time(edit out, at, start, zone.offset, '\t')
    return put_far_time(edit out, middle, start + duration, zone.offset, '\n')
  }

  edit text = out[at..][..2 * block_size]
  size = put_near_time(edit text, tables, u32(minutes), zone, '\t')
  at + size + put_near_time(edit text[size..], tables, u32(minutes + duration), zone, '\n')
}

inline fn put_time(
  edit out: [u8],
  at: Size,
  tables: Tables,
  instant: Instant,
  zone: Zone,
  after: u8,
) -> Size {
  minutes = instant + zone.offset - tables.first_midnight
  if not (0 <= minutes < tables.minute_count) {
    return put_far_time(edit out, at, instant, zone.offset, after)
  }

  at + put_near_time(edit out[at..], tables, u32(minutes), zone, after)
}

// Writes a time that's in the table, and the byte after it. Returns their size.
inline fn put_near_time(
  edit out: [u8],
  tables: Tables,
  minutes: u32,
  zone: Zone,
  after: u8,
) -> Size {
  require out.size >= block_size

  zone_at = "YYYY-MM-DDTHH:MM:00".size
  out[..16].copy_from(tables.dates[minutes / minutes_per_day])
  out.store_le64("YYYY-MM-DDT".size, clocks[minutes % minutes_per_day])
  out.store_le64(zone_at, zone.text | (u64(after) << (8 * zone.size)))
  zone_at + zone.size + 1
}

fn put_far_time(
  edit out: [u8],
  at: Size,
  instant: Instant,
  offset: time.Offset,
  after: u8,
) -> Size {
  end = put_exactly(edit out, at, notation.format_instant(instant, offset))
  out[end] = after
  end + 1
}
