// Parses JSON for both readers, so that no name is read as another.
import json

pub fn parse(source: [u8]) -> json.Doc fails json.Error {
  // The library reads every half as U+FFFD. This comes first, or two keys could seem to be one.
  if find_half_pair(source) is some(at) {
    fail json.Error { path: "", reason: "has half of a surrogate pair at byte {at}" }
  }

  json.parse(source)
}

const escape_size = `\ud800`.size

// Returns where the first escape for half of a surrogate pair begins.
fn find_half_pair(source: [u8]) -> Size? {
  var at: Size = 0
  while at < source.size {
    at += try source[at..].find('\\')
    match escaped_unit(source, at) {
      some(0xd800..=0xdbff) if escaped_unit(source, at + escape_size) is some(0xdc00..=0xdfff) =>
        at += 2 * escape_size
      some(0xd800..=0xdfff) => return at

      // What's escaped may be another backslash.
      else => at += 2
    }
  }

  none
}

// Reads an escape such as \u00e9.
fn escaped_unit(source: [u8], at: Size) -> Int? {
  escape = try source.slice(at, at + escape_size)
  (try escape.strip_prefix(`\u`)).parse_digits(16)
}
