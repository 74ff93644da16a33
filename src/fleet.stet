// Checks the whole input a piece at a time, since nothing may be printed if there's a mistake in
// it. No host is kept. They're read again as the plan is printed.
import ./outline { Outline }
import ./padded
import ./pieces { HostList, Piece, Reader, Unreadable }
import ./plan { Rollout }
import ./rows { Tables }
import ./source { Source }
import ./teams { Teams }

// Input that has no mistakes, and where its hosts are.
pub data Fleet {
  rollout: Rollout,
  teams: Teams,
  tables: Tables,
  list: HostList,
  pieces: List<Piece>,
  host_count: Size,
}

// Pieces are sized so that their rows take about this much. Fewer writes would be quicker, but the
// rows have to stay in the processor's cache until they're written.
pub const rows_per_piece_bytes = 384 * 1024

// These only size the pieces.
const usual_host_bytes = 140
const usual_name_bytes = 25
const largest_piece = 128 * 1024

// Returns none if the input has to go to the plain reader, which is nearly always for a mistake.
pub fn check(source: Source, rows_bytes: Size = rows_per_piece_bytes) -> Fleet? {
  Outline { rest, from, until } = try Outline.of(source)
  rollout = rest.rollout
  tables = Tables.of(rollout)
  teams = Teams.of(rollout, rest.blackouts, u64(Random.below(1 << 62)))

  hosts = rows_bytes / (tables.bytes_per_host + rollout.waves.size * usual_name_bytes)
  list = HostList { from, until, piece_size: min(max(hosts, 1) * usual_host_bytes, largest_piece) }
  var reader = Reader(), pieces = List<Piece>(), names = Set<List<u8>>(), host_count: Size = 0
  for number in 0..list.piece_count() {
    pieces.push(reader.find(source, list, number))
    host_count += each_name(
      reader,
      teams,
      (text, at, size) => names.add(text[at..][..size]),
    ) catch Unreadable(_) {
      return none
    }
  }

  if names.size < host_count { return none }
  Fleet { rollout, teams, tables, list, pieces, host_count }
}

// Passes on each name in the reader's piece, as a place in padded text, and returns their number.
inline fn each_name(reader: Reader, teams: Teams, add: fn([u8], Size, Size)) -> Size {
  var count: Size = 0
  reader.each_host(teams, (text, host) => {
    count += 1
    match host {
      :usual(entry) => add(text, entry.name_from, entry.name_size)
      :rare(plain) => add(padded.of(plain.name), 0, plain.name.size)
    }
  })

  count
}
