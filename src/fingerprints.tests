// Hashes from a few buckets and with a few low bits, including 0, so that they often match.
data Hash { bucket: u8, low: u8 }

fn Hash.fingerprint(self) -> Fingerprint {
  Fingerprint.of((u64(@bucket % 3 * 127 + @bucket % 2) << 56) | (u64(@low % 8) << 28))
}

test "a fingerprint is found wherever it is, if it occurs twice" (hashes: List<List<Hash>>) {
  lists = hashes.map(list => list.map(hash => hash.fingerprint()))
  all = lists.flatten()
  var expected = Set<(Size, Fingerprint)>()
  for number, list in lists {
    for fingerprint in list {
      if all.count(other => other == fingerprint) > 1 { expected.add((number, fingerprint)) }
    }
  }

  batches = lists.map(list => Batch.of(list))
  expect Set.of(find_repeats(batches, 0, 100) + find_repeats(batches, 100, bucket_count))
    == expected
}
