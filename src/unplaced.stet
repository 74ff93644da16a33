// Keeps the unplaced hosts until the others are printed, in far less room than their rows take.
import time
import ./calendar { Rule }
import ./plan { Instant }
import ./rows { Unplaced }

// Each host is a header and then its name. The header has `previous`, or 0 if there's none, in 40
// bits, the rule in 8, the offset in 16, and the wave's number and the name's size in 32 each.
pub type Packed {
  bytes: List<u8> = [],
  pub readonly count: Size = 0,
  pub readonly hosts: ProofOnly<List<Named>> = proof_only([]),
}
  claim @bytes == @hosts.flat_map(host => packed(host)) and @count == @hosts.size

pub spec data Named { name: List<u8>, host: Unplaced }
  where name.size < 1 << 32, host.wave < 1 << 32

const header_size = 16

pub fn Packed.new(room: Size = 0) -> Packed {
  claim result.hosts.is_empty()

  var bytes = List<u8>()
  bytes.reserve_exact(room)
  Packed { bytes }
}

pub fn Packed.size(self) -> Size { @bytes.size }

pub fn Packed.clear(edit self) {
  claim @hosts.is_empty()

  @bytes.clear()
  @count = 0
  @hosts = proof_only([])
}

pub fn Packed.add(edit self, name: [u8], host: Unplaced) {
  claim @hosts == old @hosts + [Named { name, host }]

  @bytes.put_le64(first_word(host))
  @bytes.put_le32(u32(host.wave))
  @bytes.put_le32(u32(name.size))
  @bytes.extend(name)
  @count += 1
  prove @bytes == old @bytes + packed(Named { name, host })

  @hosts = proof_only(@hosts + [Named { name, host }])
}

inline fn first_word(host: Unplaced) -> u64 {
  previous: Int = host.previous else 0
  u64(previous) | (u64(Int(host.rule)) << 40) | (u64(u16.wrap(host.offset)) << 48)
}

inline fn from_header(word: u64, wave: u32) -> Unplaced {
  Unplaced {
    offset: time.Offset(i16.wrap(word >> 48)),
    wave,
    rule: Rule.all[u8.wrap(word >> 40)],
    previous: Instant.of(Int(word & ((1 << 40) - 1))),
  }
}

pub fn Packed.add_all(edit self, more: Packed) {
  claim @hosts == old @hosts + more.hosts

  @bytes.extend(more.bytes)
  @count += more.count
  @hosts = proof_only(@hosts + more.hosts)
}

pub fn Packed.each(self, visit: fn([u8], Unplaced)) {
  // Each host comes back once, in order and as it was added.
  claim pass_on.calls.size == @hosts.size
  claim before pass_on(name, host, _) {
    @hosts.get(pass_on.calls.size) is some(next) and next.name == name and next.host == host
  }

  var at: Size = 0
  spec var done = 0
  while at < @bytes.size {
    // `done` hosts have been passed on, and the next begins at `at`.
    invariant done == pass_on.calls.size and done <= @hosts.size and at <= @bytes.size

    proof reads_back(@bytes, at, @hosts[done..])
    name = @bytes[at + header_size..][..@bytes.load_le32(at + 12)]
    pass_on(name, from_header(@bytes.load_le64(at), @bytes.load_le32(at + 8)), visit)
    at += header_size + name.size
    spec done += 1
  }
}

// A claim can name the calls of this, but not those of a parameter.
inline fn pass_on(name: [u8], host: Unplaced, visit: fn([u8], Unplaced)) { visit(name, host) }

spec fn packed(named: Named) -> [u8] {
  opaque

  claim result.size == header_size + named.name.size

  first_word(named.host).le_bytes()[..]
    + u32(named.host.wave).le_bytes()[..]
    + u32(named.name.size).le_bytes()[..]
    + named.name
}

proof fn reads_back(bytes: [u8], at: Int, hosts: [Named]) {
  require 0 <= at < bytes.size, bytes[at..] == hosts.flat_map(host => packed(host))
  claim hosts.size > 0 and at + header_size + hosts[0].name.size <= bytes.size
  claim bytes.load_le64(at) == first_word(hosts[0].host)
  claim bytes.load_le32(at + 8) == hosts[0].host.wave
    and bytes.load_le32(at + 12) == hosts[0].name.size
  claim bytes[at + header_size..][..hosts[0].name.size] == hosts[0].name
  claim bytes[at + header_size + hosts[0].name.size..] == hosts[1..].flat_map(host => packed(host))
  claim from_header(first_word(hosts[0].host), u32(hosts[0].host.wave)) == hosts[0].host

  prove bytes[at..] == packed(hosts[0]) + hosts[1..].flat_map(host => packed(host))
}
