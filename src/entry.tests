import ./padded
import ./plan { Host }
import ./samples { calendar_for }

const long_team = "a team whose name is longer than one block: "

const rollout = """
  \{"start": "2027-01-11T00:00:00Z", "deadline": "2027-02-01T00:00:00Z", "gap": "1h", "hosts": [],
   "waves": [\{"name": "kernel", "duration": "90m"}],
   "blackouts": \{"pay": ["2027-01-16"], "pax": ["2027-01-17"], "": [], "é": ["2027-01-18"],
     "pay\\u0000": [], "p\\tay": [], "{long_team}1": ["2027-01-19"], "{long_team}2": []}}
  """

fn sample_teams(seed: u64) -> Teams {
  given = input.parse(rollout)
  Teams.of(given.blackouts, seed)
}

// Returns whether the host was read, and expects that the plain reader then reads the same one.
fn is_read(source: [u8], teams: Teams) -> Bool {
  text = padded.of(source)
  var entry = Entry {}
  end = read_entry(text, 0, teams, edit entry) else return false
  plain = input.parse_host(source[..end], teams.by_name)
  calendar = calendar_for(entry.windows, teams.by_name.values()[entry.team])
  name = text[entry.name_from..][..entry.name_size].utf8_lossy()
  expect Host { name, offset: entry.offset, calendar } == plain
  expect entry.windows.week() == plain.calendar.week
  true
}

const usual: [Str; 5] = [
  `{"name": "db-1", "team": "pay", "offset": "+05:30", "windows": ["Sat 22:00-04:00"]}`,
  `{"windows":["fri-MON 00:00-24:00","Tue 23:59-00:00"],"offset":"Z","team":"é","name":"é"}`,
  "\{\r\n\t\"name\" : \" a\" , \"offset\": \"-23:59\", \"team\": \"\", \"windows\": [ ]\n}",
  `{"name":"!","team":"pax","offset":"-00:00","windows":[ "Wed-Thu 01:00-01:01" , "Sun 19:09-20:00"]}`,
  "\{\"name\":\"{long_team}\",\"team\":\"{long_team}2\",\"offset\":\"+10:00\",\"windows\":[]}",
]

test "hosts are read with any spacing and in any order of fields" (seed: u64) {
  teams = sample_teams(seed)
  for source in usual { expect is_read(source, teams) }
}

test "no change to one byte is read differently from the plain reader" {
  set_time_limit(120s)
  teams = sample_teams(0)
  source = each(usual)
  for at in 0..source.size {
    _ = is_read(source.bytes[..at], teams)
    _ = is_read(concat([source.bytes[..at], source.bytes[at + 1..]]), teams)
    var replaced = copy source.bytes, added = concat([source.bytes[..=at], source.bytes[at..]])
    for byte in 0..256 {
      replaced[at] = u8(byte)
      added[at] = u8(byte)
      _ = is_read(replaced, teams)
      _ = is_read(added, teams)
    }
  }
}

test "mistakes that take several bytes are left to the plain reader" {
  (text, replacement) = each(
    ("db-1", ""),
    ("db-1", "  "),
    ("db-1", "\u{a0}"),
    ("db-1", "db\u{202e}"),
    ("db-1", "db\u{85}"),
    (`"team": "pay"`, `"name": "pay"`),
    (`"team": "pay", `, ""),
    ("pay", "{long_team}3"),
    ("+05:30", "+24:00"),
    ("22:00", "24:00"),
    ("22:00", "04:00"),
    ("04:00", "24:01"),
    ("]", `], "name": "db-2"`),
  )

  expect not is_read(usual[0].replace(text, replacement), sample_teams(0))
}

test "up to eight windows are read" {
  count = each(7, 8, 9)
  windows = List.filled_by(count, hour => "\"Mon 0{hour}:00-0{hour}:30\"").join(",")
  source = usual[0].replace(`"Sat 22:00-04:00"`, windows)
  expect is_read(source, sample_teams(0)) == (count <= 8)
}

test "every range of days, time of day and offset is read as the plain reader reads it" {
  teams = sample_teams(0)
  days = "Mon Tue Wed Thu Fri Sat Sun".words().list()
  for first in days {
    for last in days {
      expect is_read(usual[0].replace("Sat", "{first}-{last}"), teams)
    }
  }

  for minute in 0..minutes_per_day {
    clock = "{(minute / 60).zero_pad(2)}:{(minute % 60).zero_pad(2)}"
    expect is_read(usual[0].replace("22:00-", "{clock}-"), teams) == (clock != "04:00")
    expect is_read(usual[0].replace("-04:00", "-{clock}"), teams) == (clock != "22:00")
    expect is_read(usual[0].replace("+05:30", "+{clock}"), teams)
    expect is_read(usual[0].replace("+05:30", "-{clock}"), teams)
  }
}
