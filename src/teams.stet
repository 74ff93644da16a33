// Finds a team by its name, where that lies in the input.
import ./input { BlackoutsByTeam }
import ./padded

// `head` is the name's first block, which is all of nearly every name.
type Team { head: [u64; 4], name: Text }

// Teams are numbered in the order of `by_name`. The rest is a hash table. A slot holds a team's
// number plus one, or 0 if it's free.
pub type Teams {
  pub readonly by_name: BlackoutsByTeam,
  list: List<Team>,
  slots: List<u32>,
  seed: u64,
}
  claim @list.map(team => team.name) == @by_name.keys()
  claim every team in @list {
    padded.begins_with(team.head, team.name.bytes, 0, team.name.size)
  }

pub fn Teams.of(take by_name: BlackoutsByTeam, seed: u64) -> Teams {
  claim identical(result.by_name, by_name)

  // With this many free slots, the first one tried is nearly always right.
  var slots = List.filled(8 << u64(by_name.size).bit_width(), u32(0)), list = List<Team>()
  for name in by_name.keys() {
    text = padded.of(name)
    list.push(Team { head: padded.block(text, 0, name.size), name })

    var slot = Int(padded.hash(text, 0, name.size, seed) & u64(slots.size - 1))
    while slots[slot] != 0 { slot = (slot + 1) & (slots.size - 1) }
    slots[slot] = u32(list.size)
  }

  Teams { by_name, list, slots, seed }
}

// The team with this number has the name that's in this part of the text.
pub spec fn Teams.is_named(self, number: Int, text: [u8], from: Int, until: Int) -> Bool {
  0 <= number < @by_name.size
    and 0 <= from <= until <= text.size
    and @by_name.entry_list()[number].key.bytes == text[from..until]
}

// Returns the number of the team whose name is the `size` bytes at `from`, in padded text.
pub inline fn Teams.find(self, text: [u8], from: Size, size: Size) -> Size? {
  // A hash only suggests a team. The one that's found has this very name.
  claim if result is some(number) { @is_named(number, text, from, from + size) }

  head = padded.block(text, from, size)
  var slot = Int(padded.hash(text, from, size, @seed) & u64(@slots.size - 1))
  loop {
    number = try Size.of(Int(@slots[slot]) - 1)
    team = @list[number]
    var differences = u64(team.name.size ^ size)
    for k in 0..4 { differences |= team.head[k] ^ head[k] }
    if differences == 0 and (size <= padded.block_size or team.name.bytes == text[from..][..size]) {
      prove team.head == head and team.name.size == size
      prove team.name.bytes == text[from..from + size]
      return number
    }

    slot = (slot + 1) & (@slots.size - 1)
  }
}
