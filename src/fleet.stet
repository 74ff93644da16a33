// Checks the whole input a piece at a time, since nothing may be printed if there's a mistake in
// it. No host is kept. They're read again as the plan is printed.
import cores
import ./blackout_table { Blackouts }
import ./fingerprints { Batch, Fingerprint, bucket_count, find_repeats }
import ./outline { Outline }
import ./padded
import ./pieces { HostList, Piece, Reader }
import ./plan { Rollout }
import ./routing { NeedsPlainPath }
import ./rows { Tables, usual_write_bytes }
import ./source { Source }
import ./teams { Teams }

// Input that has no mistakes, and where its hosts are.
pub type Fleet {
  pub readonly rollout: Rollout,
  pub readonly teams: Teams,
  pub readonly blackouts: Blackouts,
  pub readonly tables: Tables,
  pub readonly list: HostList,
  pub readonly pieces: List<Piece>,
  pub readonly host_count: Size,
}
  // The number that's found for a team's name is that of its own blackouts.
  claim @blackouts.spans.size == @teams.by_name.size
  claim every number, team in @teams.by_name.entry_list() { @blackouts.spans[number] == team.value }
  // Each byte of the list of hosts is in just one piece.
  claim every at in @list.from..@list.until { pieces_with(@pieces, at) == 1 }

spec fn pieces_with(pieces: [Piece], at: Int) -> Int {
  pieces.count(piece => piece.from <= at < piece.from + piece.size)
}

// Pieces are sized by these, so that each one's rows come to about one write.
const usual_host_bytes = 140
const usual_name_bytes = 25
const largest_piece = 128 * 1024

// Names are fingerprinted in batches of pieces, each about this large.
const batch_bytes = 1024 * 1024

// Tests make these small. `kept_bits` masks each name's hash, so that different names match.
pub data Sizes {
  rows_per_piece: Size = usual_write_bytes,
  batch: Size = batch_bytes,
  kept_bits: u64 = u64.max_value(),
}

// Fails with `NeedsPlainPath` for the reasons that routing.stet lists.
pub fn check(source: Source, sizes: Sizes = Sizes {}) -> Fleet {
  Outline { rest, from, until, checksum } = Outline.of(source)
  rollout = rest.rollout
  tables = Tables.of(rollout)
  blackouts = Blackouts.of(rollout, rest.blackouts.values())
  seed = u64(Random.below(1 << 62))
  teams = Teams.of(rest.blackouts, seed)

  hosts = sizes.rows_per_piece / (tables.bytes_per_host + rollout.waves.size * usual_name_bytes)
  list = HostList { from, until, piece_size: min(max(hosts, 1) * usual_host_bytes, largest_piece) }
  survey = Survey {
    list,
    teams,
    seed,
    kept_bits: sizes.kept_bits,
    pieces_per_batch: max(sizes.batch / list.piece_size, 1),
  }

  (pieces, host_count) = survey.check_hosts(source)

  // The rest was read before the hosts, and is now read after them, as they will be again when
  // they're printed. So a file that's rewritten can't give its new hosts its old blackouts.
  if not outline.is_unchanged(source, from, until, checksum) { fail NeedsPlainPath {} }
  Fleet { rollout, teams: survey.teams, blackouts, tables, list, pieces, host_count }
}

type Survey { list: HostList, teams: Teams, seed: u64, kept_bits: u64, pieces_per_batch: Size }

// Returns the pieces and the number of hosts.
fn Survey.check_hosts(self, source: Source) -> (List<Piece>, Size) {
  claim if succeeds {
    every at in @list.from..@list.until { pieces_with(result.0, at) == 1 }
  }

  numbers = List.filled_by(@list.piece_count().ceil_div(@pieces_per_batch), number => number)
  var pieces = List<Piece>(), batches = List<Batch>()
  for (found, batch) in take cores.map(numbers, number => @read_batch(source, number)) {
    pieces.append(found)
    batches.push(batch)
  }

  if not are_end_to_end(pieces, @list) { fail NeedsPlainPath {} }

  // Each share is a range of buckets.
  shares = min(batches.size, 16)
  repeats = cores.map(numbers[..shares], share => {
    find_repeats(batches, bucket_count * share / shares, bucket_count * (share + 1) / shares)
  })

  @compare_names(source, pieces, repeats.flatten())
  (pieces, batches.sum(batch => batch.size()))
}

fn Survey.read_batch(self, source: Source, batch: Size) -> (List<Piece>, Batch) {
  var reader = Reader(), pieces = List<Piece>(), fingerprints = List<Fingerprint>()
  first = batch * @pieces_per_batch
  for number in first..min(first + @pieces_per_batch, @list.piece_count()) {
    pieces.push(reader.find(source, @list, number))
    @add_fingerprints(reader, edit fingerprints)
  }

  (pieces, Batch.of(fingerprints))
}

simd fn Survey.add_fingerprints(self, reader: Reader, edit fingerprints: List<Fingerprint>) {
  each_name(reader, @teams, (text, at, size) => fingerprints.push(@fingerprint(text, at, size)))
}

inline fn Survey.fingerprint(self, text: [u8], at: Size, size: Size) -> Fingerprint {
  Fingerprint.of(padded.hash(text, at, size, @seed) & @kept_bits)
}

// This is false only if the file changed while it was being read, which could hide a host.
fn are_end_to_end(pieces: [Piece], list: HostList) -> Bool {
  claim if result {
    every at in list.from..list.until { pieces_with(pieces, at) == 1 }
  }

  var end = list.from
  for number, piece in pieces {
    invariant list.from <= end
    invariant every at: Size {
      pieces_with(pieces[..number], at) == if list.from <= at < end { 1 } else { 0 }
    }

    if piece.size > 0 and piece.from != end { return false }
    end += piece.size
  }

  end == list.until
}

// Reads the batches that have a repeated fingerprint again, and fails if a name is used twice.
fn Survey.compare_names(self, source: Source, pieces: [Piece], repeats: [(Size, Fingerprint)]) {
  suspects = Set.of(repeats.map(repeat => repeat.1))
  var reader = Reader(), names = Set<List<u8>>()
  for batch in Set.of(repeats.map(repeat => repeat.0)) {
    for piece in pieces.chunk_up_to(batch, @pieces_per_batch) {
      reader.load(source, @list, piece)
      @add_suspects(reader, suspects, edit names)
    }
  }
}

simd fn Survey.add_suspects(
  self,
  reader: Reader,
  suspects: Set<Fingerprint>,
  edit names: Set<List<u8>>,
) {
  each_name(reader, @teams, (text, at, size) => if suspects.has(@fingerprint(text, at, size)) {
    if names.has(text[at..][..size]) { fail NeedsPlainPath {} }
    names.add(text[at..][..size])
  })
}

// Passes on each name in the reader's piece, as a place in padded text.
inline fn each_name(reader: Reader, teams: Teams, add: fn([u8], Size, Size) fails NeedsPlainPath) {
  reader.each_host(teams, (text, host) => match host {
    :usual(entry) => add(text, entry.name_from, entry.name_size)
    :rare(plain) => add(padded.of(plain.name), 0, plain.name.size)
  })
}
