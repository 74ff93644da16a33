import ./spans { Spans }

fn find_name(teams: Teams, name: Str) -> Size? {
  teams.find(padded.of("\"{name}\","), 1, name.size)
}

// The claim on `find` would allow it to find nothing, which would send every host to the plain
// reader.
test "every team is found, among many whose names are nearly alike" (seed: u64) {
  names = List.filled_by(70, size => "x".repeat(size))
    + List.filled_by(70, size => "x".repeat(size) + "\0")
  teams = Teams.of(Map.of(names, name => (name, Frozen.of(Spans.of([])))), seed)
  for number, name in names {
    expect find_name(teams, name) == number
    expect find_name(teams, name + "y") is none
  }
}
