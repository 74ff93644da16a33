import ./samples { day, hour }

fn instant(text: Str) -> Instant { parse_instant(text) else panic("not a time") }

test "minutes are counted from a Monday, in UTC" {
  expect instant("2027-01-11T00:00:00Z") % (7 * day) == 0
  expect instant("2027-01-11T05:30:00+05:30") == instant("2027-01-11T00:00:00Z")
  expect parse_instant(each("2027-01-11T00:00:30Z", "2027-01-11T00:00:00.5Z", "2027-01-11")) is none
}

test "a time is written as it was read" {
  text = each("0000-01-01T00:00:00Z", "1969-12-31T23:59:00Z", "9999-12-31T23:59:00Z")
  expect format_instant(instant(text), 0) == text
  expect format_instant(instant("2027-01-01T02:00:00Z"), -330) == "2026-12-31T20:30:00-05:30"
}

expect instant("0000-01-01T00:00:00Z") == first_instant
expect instant("9999-12-31T23:59:00Z") == last_instant

test parse_length {
  "90m"   => 90
  "1h30m" => 90
  "2d"    => 2880
  "0h"    => 0
  "90s"   => none
  "-1h"   => none
  "90"    => none
}

test parse_offset {
  "Z"         => 0
  "+05:45"    => 345
  "-03:30"    => -210
  "-00:30"    => -30
  "+24:00"    => none
  "01:00"     => none
  "+1"        => none
  "+01:00:30" => none
}

// Each window as (day, minute of the day, length).
fn windows(text: Str) -> List<(Int, Int, Int)>? {
  (try parse_windows(text)).map(
    window => (window.opens / day, window.opens % day, Int(window.length))
  )
}

test "a window may cross midnight, and a range of days the weekend" {
  expect windows("Tue 02:00-04:30") == [(1, 2 * hour, 150)]
  expect windows("sun 22:00-04:00") == [(6, 22 * hour, 6 * hour)]
  expect windows("Wed 23:00-00:00") == [(2, 23 * hour, hour)]
  expect windows("Sat-Mon 00:00-24:00") == [(5, 0, day), (6, 0, day), (0, 0, day)]
}

test "a window that's malformed or unclear is refused" {
  expect windows(each("", "Sat", "Sat 02:00", "Sa 02:00-03:00", "Sat- 02:00-03:00")) is none
  expect windows(each("Sat 02:00-02:00", "Sat 24:00-02:00", "Sat 02:00-24:01", "Sat 2:00-3:00"))
    is none
}

test "a blackout covers whole days, including its last" {
  from = instant("2028-02-28T00:00:00Z")
  expect parse_blackout("2028-02-28") == Span { from, until: from + day }
  expect parse_blackout("2028-02-28..2028-03-01") == Span { from, until: from + 3 * day }
  expect parse_blackout(each("2027-02-29", "2027-01-02..2027-01-01", "2027-01-02..", "")) is none
}
