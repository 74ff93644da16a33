// Keeps the unplaced hosts until the others are printed, in far less room than their rows take.
import time
import ./calendar { Rule }
import ./plan { Instant }
import ./rows { Unplaced }

// Each host is a header and then its name. The header has `previous`, or 0 if there's none, in 40
// bits, the rule in 8, the offset in 16, and the wave's number and the name's size in 32 each.
pub type Packed { bytes: List<u8> = [], pub readonly count: Size = 0 }

const header_size = 16

pub fn Packed.new(room: Size = 0) -> Packed {
  var bytes = List<u8>()
  bytes.reserve_exact(room)
  Packed { bytes }
}

pub fn Packed.size(self) -> Size { @bytes.size }

pub fn Packed.clear(edit self) {
  @bytes.clear()
  @count = 0
}

pub fn Packed.add(edit self, name: [u8], host: Unplaced) {
  previous: Int = host.previous else 0
  @bytes.put_le64(u64(previous) | (u64(Int(host.rule)) << 40) | (u64(u16.wrap(host.offset)) << 48))
  @bytes.put_le32(u32(host.wave))
  @bytes.put_le32(u32(name.size))
  @bytes.extend(name)
  @count += 1
}

pub fn Packed.add_all(edit self, more: Packed) {
  @bytes.extend(more.bytes)
  @count += more.count
}

pub fn Packed.each(self, visit: fn([u8], Unplaced)) {
  var at: Size = 0
  while at < @bytes.size {
    bits = @bytes.load_le64(at)
    name = @bytes[at + header_size..][..@bytes.load_le32(at + 12)]
    visit(name, Unplaced {
      offset: time.Offset(i16.wrap(bits >> 48)),
      wave: @bytes.load_le32(at + 8),
      rule: Rule.all[u8.wrap(bits >> 40)],
      previous: Instant.of(Int(bits & ((1 << 40) - 1))),
    })

    at += header_size + name.size
  }
}
