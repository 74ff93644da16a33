// Reads a host straight from its JSON, with no tree. It takes any spacing and any order of fields,
// and returns none for a mistake, and for a rare host. That's one with an escape, over eight
// windows or a field that isn't in `Entry`, even `"groups": []`. input.parse_host then reads it, if
// routing.stet lets the quick path take it.
//
// The text is padded with zeros, which nothing here matches, so a read stops before the text ends.
import masks
import time
import ./input
import ./schedule { Days, Hours, Windows, days_between, most_windows }
import ./teams { Teams }
import ./week { minutes_per_day }

// A host's fields. Its name is where it lies in the text.
pub data Entry {
  name_from: Size = 0,
  name_size: Size = 0,
  team: Size = 0,
  offset: time.Offset = 0,
  windows: Windows = Windows {},
}

// Reads the host at `from` into `entry`, and returns where it ends.
pub inline fn read_entry(text: [u8], from: Size, teams: Teams, edit entry: Entry) -> Size? {
  // The team is the one that's named in this part of the text, whatever `entry` held before.
  claim if result is some(end) {
    from < end
      and entry.team < teams.by_name.size
      and names_team(text, from, end, teams, entry.team)
  }

  if text[from] != '{' { return none }
  var at = from, seen = 0
  for field in 0..4 {
    invariant from <= at and 0 <= seen < 16
    invariant if seen & 2 != 0 {
      entry.team < teams.by_name.size and names_team(text, from, at, teams, entry.team)
    }

    at = skip_space(text, at + 1)
    key = text.load_le64(at)
    if key <<% 16 == name_key << 16 {
      at = try read_name(text, try find_value(text, at + `"name"`.size), edit entry)
      seen |= 1
    } else if key <<% 16 == team_key << 16 {
      at = try read_team(text, at, teams, edit entry)
      seen |= 2
    } else if key == offset_key {
      at = try read_offset(text, try find_value(text, at + `"offset"`.size), edit entry)
      seen |= 4
    } else if key == windows_key and text[at + 8] == '"' {
      at = try read_windows(text, try find_value(text, at + `"windows"`.size), edit entry.windows)
      seen |= 8
    } else {
      return none
    }

    at = skip_space(text, at)
    if text[at] != (if field < 3 { ',' } else { '}' }) { return none }
  }

  if seen == 15 { at + 1 } else { none }
}

// Between `from` and `until`, there's a field called "team" whose value is this team's name.
pub spec fn names_team(text: [u8], from: Int, until: Int, teams: Teams, team: Int) -> Bool {
  any key in from..until {
    any end in key..until + 1 { is_team_field(text, key, end, teams, team) }
  }
}

spec fn is_team_field(text: [u8], key: Int, end: Int, teams: Teams, team: Int) -> Bool {
  opaque

  appears_at(text, `"team"`, key)
    and end <= text.size
    and any quote in key + `"team"`.size..end - 1 {
      text[key + `"team"`.size..quote].all(byte => byte <= ' ' or byte == ':')
        and text[quote] == '"'
        and text[end - 1] == '"'
        and is_unescaped(text, quote + 1, end - 1)
        and teams.is_named(team, text, quote + 1, end - 1)
    }
}

spec fn is_unescaped(text: [u8], from: Int, until: Int) -> Bool {
  every at in from..until { text.get(at) is some(byte) and byte != '"' and byte != '\\' }
}

const name_key = word(`"name"`)
const team_key = word(`"team"`)
const offset_key = word(`"offset"`)
const windows_key = word(`"windows`)
const utc = word(`"Z"`)

fn word(text: Str) -> u64 { text.bytes.load_le64_padded() }

pub inline fn skip_space(text: [u8], from: Size) -> Size {
  claim from <= result and every at in from..result { text[at] is ' ' | '\n' | '\t' | '\r' }

  var at = from
  while text[at] <= ' ' and text[at] is ' ' | '\n' | '\t' | '\r' { at += 1 }
  at
}

// Returns where a field's value begins, given where its name ends.
inline fn find_value(text: [u8], from: Size) -> Size? {
  colon = skip_space(text, from)
  if text[colon] == ':' { skip_space(text, colon + 1) } else { none }
}

// Returns the first byte that isn't printable ASCII, or is a quote or a backslash.
inline fn skip_plain(text: [u8], from: Size) -> Size {
  claim from <= result and is_unescaped(text, from, result)

  var at = from
  loop {
    block = text[at..][..32]
    stops = masks.bitmask_x32(k => {
      (block[k] -% ' ' > '~' - ' ') | (block[k] == '"') | (block[k] == '\\')
    })

    if stops != 0 { return at + stops.trailing_zeros() }
    at += 32
  }
}

// Returns the end of a string that has no escapes. It may not be UTF-8.
inline fn skip_string(text: [u8], from: Size) -> Size? {
  claim if result is some(end) {
    from + 2 <= end <= text.size
      and text[from] == '"'
      and is_unescaped(text, from + 1, end - 1)
      and text[end - 1] == '"'
  }

  if text[from] != '"' { return none }
  var at = skip_plain(text, from + 1)
  while text[at] != '"' {
    if text[at] <= '~' { return none }
    at = skip_plain(text, at + 1)
  }

  at + 1
}

// These four return where the value ends.
inline fn read_team(text: [u8], key: Size, teams: Teams, edit entry: Entry) -> Size? {
  proved require appears_at(text, `"team"`, key)
  claim if result is some(end) {
    key < end
      and is_team_field(text, key, end, teams, entry.team)
      and entry.team < teams.by_name.size
  }

  quote = try find_value(text, key + `"team"`.size)
  end = try skip_string(text, quote)
  entry.team = try teams.find(text, quote + 1, end - quote - 2)
  end
}

inline fn read_name(text: [u8], from: Size, edit entry: Entry) -> Size? {
  if text[from] != '"' { return none }
  var quote = skip_plain(text, from + 1)

  // Printable ASCII that begins with something other than a space is always usable.
  if text[quote] != '"' or text[from + 1] <= '"' {
    quote = try skip_string(text, from) - 1
    if not input.is_usable_name(try text[from + 1..quote].utf8()) { return none }
  }

  entry.name_from = from + 1
  entry.name_size = quote - from - 1
  quote + 1
}

inline fn read_offset(text: [u8], from: Size, edit entry: Entry) -> Size? {
  bytes = text.load_le64(from)
  if bytes <<% 40 == utc << 40 {
    entry.offset = 0
    return from + `"Z"`.size
  }

  // The comma is between '+' and '-', so this is 1 for east and -1 for west.
  sign = Int(u8(',')) - text[from + 1]
  if text[from] != '"' or sign * sign != 1 { return none }
  entry.offset = try time.Offset.of(sign * (try read_clock(bytes >> 16, '"')))
  from + `"+01:00"`.size
}

inline fn read_windows(text: [u8], from: Size, edit windows: Windows) -> Size? {
  claim if result is some(end) { from < end }

  if text[from] != '[' { return none }
  var at = skip_space(text, from + 1)
  windows.count = 0
  if text[at] == ']' { return at + 1 }
  for count in 1..=most_windows {
    invariant from < at

    at = skip_space(text, try read_hours(text, at, edit windows.items[count - 1]))
    if text[at] == ']' {
      windows.count = count
      return at + 1
    }

    if text[at] != ',' { return none }
    at = skip_space(text, at + 1)
  }

  none
}

// Reads "Sat 22:00-04:00" or "Mon-Fri 02:00-04:00", with no branch on which it is.
inline fn read_hours(text: [u8], from: Size, edit hours: Hours) -> Size? {
  bytes = text[from..][..32]
  last_at = 1 + 4 * Int(bytes[4] == '-')
  if bytes[0] != '"' or bytes[last_at + 3] != ' ' { return none }
  first = try read_day(bytes.load_le32(1))
  last = try read_day(bytes.load_le32(last_at))
  opens = try read_clock(bytes.load_le64(last_at + 4), '-')
  closes = try read_clock(bytes.load_le64(last_at + 10), '"')
  if opens == minutes_per_day or opens == closes { return none }

  hours = Hours {
    days: day_ranges[first * 8 + last],
    opens: u16(opens),
    closes: u16(closes + minutes_per_day * Int(closes < opens)),
  }

  from + last_at + `Sat 22:00-04:00"`.size
}

const day_ranges: List<Days> = List.filled_by(64, at => days_between(at / 8 % 7, at % 8 % 7))

// No two days' names share a slot. Each slot has a name, and the day's number in its top byte.
inline fn day_slot(name: u32) -> Int { Int((name *% 0x8712_b8bc) >> 29) }

const days_by_slot = make_day_slots()

fn make_day_slots() -> [u32; 8] {
  var slots = [u32(0); 8]
  for day, name in "mon tue wed thu fri sat sun".words().list() {
    slots[day_slot(u32(word(name)))] = u32(word(name)) | (u32(day) << 24)
  }

  slots
}

// Reads the first three bytes, in any case.
inline fn read_day(bytes: u32) -> Int? {
  name = (bytes & 0xff_ffff) | 0x20_2020
  slot = days_by_slot[day_slot(name)]
  if slot & 0xff_ffff == name { Int(slot >> 24) } else { none }
}

const midnight = word("00:00")

// Reads "00:00" to "24:00" and the byte after it, as minutes since midnight.
inline fn read_clock(bytes: u64, after: u8) -> Int? {
  digits = (bytes ^ midnight ^ (u64(after) << 40)) & 0xffff_ffff_ffff

  // The sum sets a byte's top bit if it's over its limit: 9, 9, 0, 5, 9 or 0, from the right.
  if ((digits + 0x7f76_7a7f_7676) | digits) & 0x8080_8080_8080 != 0 { return none }
  pairs = digits * 10 + (digits >> 8)
  minutes = Int(pairs & 0xff) * 60 + Int((pairs >> 24) & 0xff)
  if minutes <= minutes_per_day { minutes } else { none }
}
