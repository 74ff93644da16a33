import ./outline { Outline }

const before = """
  \{"start": "2027-01-11T00:00:00Z", "deadline": "2027-02-01T00:00:00Z", "gap": "1h",
   "waves": [\{"name": "kernel", "duration": "90m"}], "blackouts": \{"pay": []}, "hosts": [
  """

fn host(name: Str, space: Str = "") -> Text {
  "\{{space}\"name\": \"{name}\", \"team\": \"pay\", \"offset\": \"Z\", \"windows\": []}"
}

// The names in a list of hosts, when it's read in pieces. Each piece is found and then loaded
// again.
fn names_in(hosts: Str, piece_size: Size) -> List<Text> {
  source = Source.memory("{before}{hosts}]}".bytes)
  found = Outline.of(source) catch _ { panic("only the hosts can be wrong") }
  teams = Teams.of(found.rest.blackouts, 0)
  list = HostList { from: found.from, until: found.until, piece_size }
  var reader = Reader(), names = List<Text>(), bytes = 0
  for number in 0..list.piece_count() {
    piece = reader.find(source, list, number)
    reader.each_host(teams, (_, _) => {})
    bytes += piece.size

    reader.load(source, list, piece)
    reader.each_host(teams, (text, host) => names.push(match host {
      :usual(entry) => text[entry.name_from..][..entry.name_size].utf8_lossy()
      :rare(plain) => plain.name
    }))
  }

  expect bytes == hosts.size
  names
}

test "every host is read once, wherever the list is cut" {
  long = "x".repeat(3 * first_overlap)
  wide = " ".repeat(3 * first_overlap)
  hosts = [host("a"), host("}, \{"), host(`\"`), host(long), host("b", wide), wide + host("c")]
  size = each(1, 2, 7, 60, 61, 62, 63, 64, 65, 700, 100_000)
  expect names_in("\n{hosts.join(",")}{wide}", size) == ["a", "}, \{", "\"", long, "b", "c"]
  expect names_in(each("", " \n "), size).is_empty()
}

test "a missing or extra comma, or anything but a host, is refused wherever the list is cut" {
  (a, b) = (host("a"), host("b"))
  hosts =
    each("{a}{b}", "{a},,{b}", "{a},{b}, ", ",{a}", ",", "{a},1,{b}", "{a}],[{b}", "{a},\{}", "\0")
  expect names_in(hosts, each(1, 5, 62, 1000)) fails NeedsPlainPath {}
}
