// Parses JSON for both readers, so that no name is read as another, and each refusal says where.
import json

pub fn parse(source: [u8]) -> json.Doc fails json.Error {
  // The library reads every half as U+FFFD. This comes first, or two keys could seem to be one.
  if find_half_pair(source) is some(at) {
    fail json.Error { path: "", reason: "has half of a surrogate pair at byte {at}" }
  }

  json.parse(source) catch e {
    // The library doesn't say where a key is repeated, so the text is read again to find it.
    if e.cause is :duplicate_name {
      options = json.Options { allow_duplicates: true, keep_deeper_raw: true }
      refuse_repeated_key(json.parse_with(source, options).root())
    }

    fail e
  }
}

// Fails at the first key that its object has already had. The parser limits the depth.
fn refuse_repeated_key(node: json.Node) fails json.Error {
  for item in node.as_list() else json.no_items { refuse_repeated_key(item) }

  var keys = Set<Text>()
  for member in node.as_object() else json.no_members {
    if keys.has(member.name) {
      fail json.Error { ..member.value.error("is a duplicate key"), cause: :duplicate_name }
    }

    keys.add(member.name)
    refuse_repeated_key(member.value)
  }
}

const escape_size = `\ud800`.size

// Returns where the first escape for half of a surrogate pair begins.
fn find_half_pair(source: [u8]) -> Size? {
  var at: Size = 0
  while at < source.size {
    at += try source[at..].find('\\')
    match escaped_unit(source, at) {
      some(0xd800..=0xdbff) if escaped_unit(source, at + escape_size) is some(0xdc00..=0xdfff) =>
        at += 2 * escape_size
      some(0xd800..=0xdfff) => return at

      // What's escaped may be another backslash.
      else => at += 2
    }
  }

  none
}

// Reads an escape such as \u00e9.
fn escaped_unit(source: [u8], at: Size) -> Int? {
  escape = try source.slice(at, at + escape_size)
  (try escape.strip_prefix(`\u`)).parse_digits(16)
}
