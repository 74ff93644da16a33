// Hashes text that has spare bytes after it, so that it can be read in whole blocks.

// How many bytes there have to be after the text.
pub const padding = 64

pub const block_size = 32

// The 32 bytes from `block_size - n` on are a mask for a block's first n bytes.
const kept: List<u8> =
  List.filled_by(2 * block_size, at => u8(if at < block_size { 255 } else { 0 }))

pub fn of(text: [u8]) -> List<u8> {
  claim text.is_prefix_of(result)

  concat([text, [u8(0); padding]])
}

// Returns the block that begins at `from`, with zeros in place of all but its first `size` bytes.
pub inline fn block(text: [u8], from: Size, size: Size) -> [u64; 4] {
  claim begins_with(result, text, from, size)

  bytes = text[from..][..block_size]
  mask = kept[block_size - min(size, block_size)..][..block_size]
  var words = [u64(0); 4]
  for k in 0..4 {
    invariant every at in 0..min(size, 8 * k) { byte_of(words[at / 8], at % 8) == bytes[at] }

    words[k] = bytes.load_le64(8 * k) & mask.load_le64(8 * k)
    proof {
      loaded_word_has_bytes(bytes, 8 * k)
      loaded_word_has_bytes(mask, 8 * k)
      masks_each_byte(bytes.load_le64(8 * k), mask.load_le64(8 * k))
    }
  }

  words
}

// The block has the first of the `size` bytes at `from`.
pub spec fn begins_with(words: [u64; 4], text: [u8], from: Int, size: Int) -> Bool {
  every at in 0..min(size, block_size) { text.get(from + at) == byte_of(words[at / 8], at % 8) }
}

proof fn masks_each_byte(word: u64, mask: u64) {
  claim every k in 0..8 {
    byte_of(mask, k) != 255 or byte_of(word & mask, k) == byte_of(word, k)
  } by bits
}

// The seed is chosen anew in each run, so that no input can be made to collide every time.
pub inline fn hash(text: [u8], from: Size, size: Size, seed: u64) -> u64 {
  var state = seed, done: Size = 0
  loop {
    words = block(text, from + done, size - done)
    state = mix(words[0] ^ seed ^ 0x2d35_8dcc_aa6c_78a5, words[1] ^ state ^ 0x8bb8_4b93_962e_acc9)
      ^ mix(words[2] ^ seed ^ 0x4b33_a62e_d433_d4a3, words[3] ^ state ^ 0x4d5a_2da5_1de1_aa47)
    done += block_size
    if done >= size { return mix(state, 0x9e37_79b9_7f4a_7c15) }
  }
}

inline fn mix(a: u64, b: u64) -> u64 { (a *% b) ^ a.mul_high(b) }
