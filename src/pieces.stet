// Cuts the list of hosts into pieces that can be read separately, and reads the hosts in one.
import crc
import json
import ./entry { Entry, read_entry, skip_space }
import ./input
import ./outline { find_host, find_host_end }
import ./padded { padding }
import ./plan { Host }
import ./routing { NeedsPlainPath }
import ./source { Source }
import ./teams { Teams }

// The hosts are between `from` and `until` in the source. Piece n has those that begin in the n-th
// `piece_size` bytes of that.
pub data HostList { from: Size, until: Size, piece_size: Size } where from <= until, piece_size > 0

pub fn HostList.piece_count(self) -> Size { (@until - @from).ceil_div(@piece_size) }

// Where a piece is in the source. Its checksum shows whether a second read has the same bytes.
pub data Piece { from: Size, size: Size, checksum: u32 }

// Holds one piece at a time, from `start` up to `end` in `text`, with zeros after it.
pub type Reader {
  pub readonly text: List<u8> = [],
  start: Size = 0,
  end: Size = 0,
  is_last: Bool = false,
}

pub fn Reader.new() -> Reader { Reader {} }

// How far past its share a piece is read at first, to find the host that begins the next.
const first_overlap = 512

// Finds a piece and loads it. Each ends where the next begins, so every byte is in just one.
pub fn Reader.find(edit self, source: Source, list: HostList, number: Size) -> Piece {
  from = list.from + number * list.piece_size
  left = list.until - from
  var wanted = list.piece_size + first_overlap
  loop {
    size = min(wanted, left)
    @fill(source, from, size)
    end = find_host(@text[..size], min(list.piece_size, size))
    if end is not none or size == left {
      @start = if number == 0 { 0 } else { find_host(@text[..size], 0) else size }
      @cut(end else size, is_last: end is none)
      return Piece { from: from + @start, size: @end - @start, checksum: @checksum() }
    }

    // A long stretch with no host would otherwise be read again for each piece that lies in it.
    if number > 0 and not may_begin_host(@text[..size], list.piece_size) {
      @start = 0
      @cut(0, is_last: false)
      return Piece { from, size: 0, checksum: @checksum() }
    }

    wanted *= 2
  }
}

// Returns false if no host begins in the first `share` bytes, whatever comes after `text`.
fn may_begin_host(text: [u8], share: Size) -> Bool {
  find_host(text, 0) is not none
    or (text[..share].find_last('{') is some(brace) and text[brace + 1..].trim().size <= 1)
}

// Loads a piece again. Fails with `changed` unless it's as it was.
pub fn Reader.load(edit self, source: Source, list: HostList, piece: Piece) {
  @fill(source, piece.from, piece.size)
  @start = 0
  @cut(piece.size, is_last: piece.from + piece.size == list.until)
  if @checksum() != piece.checksum { fail source.changed() }
}

fn Reader.fill(edit self, source: Source, from: Size, size: Size) {
  @text.grow_to(size + padding, 0)
  source.read_into(from, edit @text[..size])
}

fn Reader.cut(edit self, end: Size, is_last: Bool) {
  @text[end..][..padding].fill(0)
  @end = end
  @is_last = is_last
}

fn Reader.checksum(self) -> u32 { crc.crc32c(0, @text[@start..@end]) }

// A host that entry.stet doesn't take is `rare`, and is read by input.stet.
pub type Found = usual(read Entry) | rare(read Host)

// Passes on each host of the piece, with the padded text that an entry's name is in.
pub inline fn Reader.each_host(self, teams: Teams, add: fn([u8], Found) fails NeedsPlainPath) {
  text = @text[..@end + padding]
  var entry = Entry {}, at = skip_space(text, @start)

  // Each host has a comma after it, apart from the last of the whole list.
  while at < @end {
    if read_entry(text, at, teams, edit entry) is some(end) {
      add(text, :usual(entry))
      at = end
    } else {
      end = find_host_end(text[..@end], at) else fail NeedsPlainPath {}
      host = read_rare_host(text[at..end], teams)
      add(text, :rare(host))
      at = end
    }

    at = skip_space(text, at)
    if at == @end and @is_last { return }
    if text[at] != ',' { fail NeedsPlainPath {} }
    at = skip_space(text, at + 1)
    if at == @end and @is_last { fail NeedsPlainPath {} }
  }
}

fn read_rare_host(text: [u8], teams: Teams) -> Host {
  input.parse_host(text, teams.by_name) catch json.Error(_) { fail NeedsPlainPath {} }
}
