// Finds the names that may be used twice, in four bytes of memory for each.
//
// A fingerprint is 40 bits of a name's hash. The top eight choose a bucket, and so needn't be kept.
// Of a million different names, two share a fingerprint about one time in three, so a match is only
// a reason to compare the names themselves.

pub const bucket_count = 256

pub type Fingerprint = distinct u64

// The lowest 32 bits are never all 0, which marks a free slot.
pub inline fn Fingerprint.of(hash: u64) -> Fingerprint {
  Fingerprint((hash >> 24) | u64(u32.wrap(hash >> 24) == 0))
}

inline fn Fingerprint.bucket(self) -> Int { Int(u8.wrap(u64(self) >> 32)) }

// The fingerprints of some hosts, by bucket. Bucket n is from `starts[n]` up to `starts[n + 1]`.
pub type Batch { starts: [u32; bucket_count + 1], low_bits: List<u32> }

pub fn Batch.of(fingerprints: [Fingerprint]) -> Batch {
  var starts = [u32(0); bucket_count + 1], low_bits = List.filled(fingerprints.size, u32(0))
  for fingerprint in fingerprints { starts[fingerprint.bucket()] += 1 }
  for bucket in 0..bucket_count { starts[bucket + 1] += starts[bucket] }

  // Each bucket is filled from its end.
  for fingerprint in fingerprints {
    edit start = starts[fingerprint.bucket()]
    start -= 1
    low_bits[start] = u32.wrap(u64(fingerprint))
  }

  Batch { starts, low_bits }
}

pub fn Batch.size(self) -> Size { @low_bits.size }

fn Batch.bucket(self, number: Size) -> [u32] { @low_bits[@starts[number]..@starts[number + 1]] }

// Returns each fingerprint in these buckets that occurs more than once, with the number of a batch
// that has it. There's an item for every such batch.
pub fn find_repeats(
  batches: [Batch],
  from_bucket: Size,
  until_bucket: Size,
) -> List<(Size, Fingerprint)> {
  var found = List<(Size, Fingerprint)>(), slots = List<u32>()
  for bucket in from_bucket..until_bucket {
    repeated = repeats_in(batches, bucket, edit slots)
    if repeated.is_empty() { continue }
    for number, batch in batches {
      for low in batch.bucket(bucket) {
        if repeated.has(low) { found.push((number, Fingerprint((u64(bucket) << 32) | low))) }
      }
    }
  }

  found
}

// `slots` is room for a hash table, kept sparse so that the first slot tried is usually free.
fn repeats_in(batches: [Batch], bucket: Size, edit slots: List<u32>) -> Set<u32> {
  count = batches.sum(batch => batch.bucket(bucket).size)
  slots.clear()
  slots.grow_to(4 << u64(count).bit_width(), 0)

  var repeated = Set<u32>()
  for batch in batches {
    for low in batch.bucket(bucket) {
      var slot = Int(low) & (slots.size - 1)
      while slots[slot] != 0 and slots[slot] != low { slot = (slot + 1) & (slots.size - 1) }
      if slots[slot] == low { repeated.add(low) }
      slots[slot] = low
    }
  }

  repeated
}
