test "hosts come back as they were added" (
  hosts: List<(List<u8>, time.Offset, u32, Rule, Instant)>,
) {
  var all = Packed(), one = Packed(), expected = List<(List<u8>, Unplaced)>()
  for (name, offset, wave, rule, start) in hosts {
    host = Unplaced { offset, wave, rule, previous: if wave == 0 { none } else { start } }
    one.clear()
    one.add(name, host)
    all.add_all(one)
    expected.push((name, host))
  }

  var found = List<(List<u8>, Unplaced)>()
  all.each((name, host) => found.push((name, host)))
  expect found == expected and all.count == hosts.size
}
