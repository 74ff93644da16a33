// Finds a team by its name, where that lies in the input.
import ./input { BlackoutsByTeam }
import ./padded

// `head` is the name's first block, which is all of nearly every name.
type Team { head: [u64; 4], name: Text }

// Teams are numbered in the order of `by_name`. The rest is a hash table. A slot holds a team's
// number plus one, or 0 if it's free.
pub type Teams {
  pub readonly by_name: BlackoutsByTeam,
  list: List<Team>,
  slots: List<u32>,
  seed: u64,
}

pub fn Teams.of(take by_name: BlackoutsByTeam, seed: u64) -> Teams {
  // With this many free slots, the first one tried is nearly always right.
  var slots = List.filled(8 << u64(by_name.size).bit_width(), u32(0)), list = List<Team>()
  for name, _ in by_name {
    text = padded.of(name)
    list.push(Team { head: padded.block(text, 0, name.size), name })

    var slot = Int(padded.hash(text, 0, name.size, seed) & u64(slots.size - 1))
    while slots[slot] != 0 { slot = (slot + 1) & (slots.size - 1) }
    slots[slot] = u32(list.size)
  }

  Teams { by_name, list, slots, seed }
}

// Returns the number of the team whose name is the `size` bytes at `from`, in padded text.
pub inline fn Teams.find(self, text: [u8], from: Size, size: Size) -> Size? {
  head = padded.block(text, from, size)
  var slot = Int(padded.hash(text, from, size, @seed) & u64(@slots.size - 1))
  loop {
    number = try Size.of(Int(@slots[slot]) - 1)
    team = @list[number]
    var differences = u64(team.name.size ^ size)
    for k in 0..4 { differences |= team.head[k] ^ head[k] }
    if differences == 0 and (size <= padded.block_size or team.name.bytes == text[from..][..size]) {
      return number
    }

    slot = (slot + 1) & (@slots.size - 1)
  }
}
