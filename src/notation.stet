// How times, windows and blackouts are written. Each parser returns none for anything else.
import time
import ./plan { Instant, Length }
import ./spans { Minute, Span }
import ./week { Window, minutes_per_day }

// Minute 0 is the last Monday before the year 0, which is this many days before 1970.
const days_before_1970 = 719_533
const minutes_before_1970 = days_before_1970 * minutes_per_day

// The first minute of the year 0, and the last one of 9999. RFC 3339 has no others.
pub const first_instant = 5 * minutes_per_day
pub const last_instant = (days_before_1970 + 2_932_897) * minutes_per_day - 1

const day_names: [Str; 7] = ["mon", "tue", "wed", "thu", "fri", "sat", "sun"]

// Reads an RFC 3339 time on a whole minute, such as "2027-01-11T09:00:00+01:00".
pub fn parse_instant(text: Str) -> Instant? {
  (seconds, nanoseconds) = (time.Timestamp.parse(text) catch _ { return none }).to_parts()
  if seconds % 60 != 0 or nanoseconds != 0 { return none }
  Instant(seconds / 60 + minutes_before_1970)
}

// Writes a time in RFC 3339, as a clock with this offset shows it.
pub fn format_instant(instant: Instant, offset: time.Offset) -> Text {
  moment = Moment.from_seconds((instant - minutes_before_1970) * 60)
  time.Timestamp.of(moment).format_with_offset(offset)
}

// Reads a whole number of minutes, such as "90m", "1h30m" or "2d".
pub fn parse_length(text: Str) -> Length? {
  micros = (try time.parse_duration(text)).micros()
  if micros % 60_000_000 != 0 { return none }
  Length.of(micros / 60_000_000)
}

// Reads "+05:30", "-08:00" or "Z".
pub fn parse_offset(text: Str) -> time.Offset? {
  if text == "Z" { return 0 }
  if text.strip_prefix("-") is some(west) { return time.Offset.of(-(try parse_clock(west))) }
  time.Offset.of(try parse_clock(try text.strip_prefix("+")))
}

// Reads "Sat 22:00-04:00", which closes on Sunday, or "Mon-Fri 02:00-04:00", which is five windows.
pub fn parse_windows(text: Str) -> List<Window>? {
  (days, some(hours)) = text.cut(' ') else return none
  (first_name, last_name) = days.cut('-')
  first_day = try parse_day(first_name)
  last_day = try parse_day(last_name else first_name)

  (opening, some(closing)) = hours.cut('-') else return none
  opens = try parse_clock(opening)
  closes = try parse_clock(closing)

  // Equal times could mean no time or a whole day, so they're refused.
  if opens == minutes_per_day or opens == closes { return none }
  length = if opens < closes { closes - opens } else { closes + minutes_per_day - opens }

  List.filled_by((last_day - first_day).floor_mod(7) + 1, later => {
    Window { opens: (first_day + later) % 7 * minutes_per_day + opens, length }
  })
}

// Reads "2027-01-15", or "2027-01-15..2027-01-20", which includes its last day.
pub fn parse_blackout(text: Str) -> Span? {
  (first, last) = text.cut_text("..")
  from = midnight_before(try time.Date.parse(first))
  until = midnight_before(try time.Date.parse(last else first)) + minutes_per_day
  if from < until { Span { from, until } } else { none }
}

fn midnight_before(date: time.Date) -> Minute {
  (date.day_number() + days_before_1970) * minutes_per_day
}

// Monday is day 0.
fn parse_day(name: Str) -> Int? { day_names.find_where(day => name.equals_no_case_ascii(day)) }

// Reads "00:00" to "24:00", as minutes since midnight.
fn parse_clock(text: Str) -> Int? {
  if text == "24:00" { return minutes_per_day }
  if text.size != "HH:MM".size { return none }
  (try time.TimeOfDay.parse(text)).ms_since_midnight() / 60_000
}
