// Finds the list of hosts without reading it, and reads the rest of the input.
//
// The searches here are only right for valid JSON. That's enough, since all that's outside the list
// is then parsed, and so is all that's inside it.
import crc
import json
import ./input { Input }
import ./routing { NeedsPlainPath, quick_field_count }
import ./source { Source }
import ./strict_json

// `rest` has no hosts. They're between `from` and `until`, inside the list's brackets. `checksum`
// is that of the text that `rest` was read from.
pub data Outline { rest: Input, from: Size, until: Size, checksum: u32 }

// Fails with `NeedsPlainPath` if anything outside the list needs that path. Each end of the input
// is read `first_look` bytes deep, and then further until the list is seen.
pub fn Outline.of(source: Source, first_look: Size = 128 * 1024) -> Outline {
  require first_look > 0

  size = source.size()
  (from, fields_before) = look(size, first_look, depth => find_opening(source.read(0, depth)))
  fields_after = Size.of(quick_field_count - 1 - fields_before) else fail NeedsPlainPath {}
  tail_size = look(size - from, first_look, depth => {
    depth - (try find_closing(source.read(size - depth, size), fields_after))
  })

  until = size - tail_size
  outside = read_outside(source, from, until)
  rest = input.parse(outside) catch json.Error(_) { fail NeedsPlainPath {} }
  Outline { rest, from, until, checksum: crc.crc32c(0, outside) }
}

// Reads all but the list of hosts again, and returns whether it still has an outline's checksum.
pub fn is_unchanged(source: Source, from: Size, until: Size, checksum: u32) -> Bool {
  crc.crc32c(0, read_outside(source, from, until)) == checksum
}

fn read_outside(source: Source, from: Size, until: Size) -> List<u8> {
  source.read(0, from) + source.read(until, source.size())
}

fn look<T: Plain, E>(size: Size, first_look: Size, find: fn(Size) -> T? fails E) -> T {
  var depth = min(first_look, size)
  loop {
    if find(depth) is some(found) { return found }
    if depth == size { fail NeedsPlainPath {} }
    depth = min(2 * depth, size)
  }
}

// Returns where the list's items begin, and how many fields come before it.
fn find_opening(head: [u8]) -> (Size, Size)? {
  var at: Size = 0, depth = 0, commas: Size = 0, is_hosts = false
  while at < head.size {
    match head[at] {
      '"' => {
        is_hosts = head[at..].starts_with(`"hosts"`)
        at = try closing_quote(head, at)
      }
      '[' if depth == 1 and is_hosts => return (at + 1, commas)
      '[' | '{' => {
        depth += 1
        if depth == 1 { check_next_key(head, at) }
      }
      ']' | '}' => depth -= 1
      ',' if depth == 1 => {
        commas += 1
        check_next_key(head, at)
      }
      else => {}
    }

    at += 1
  }

  none
}

// Returns where the list's closing bracket is, by going back over the fields that follow it.
fn find_closing(tail: [u8], fields_after: Size) -> Size? {
  var depth = 0, commas = 0, is_in_string = false
  for at, byte in reverse tail {
    if byte == '"' {
      // A quote that opens a string never has a backslash before it, and one inside always has.
      is_in_string = not is_in_string or tail[..at].ends_with(`\`)
    } else if not is_in_string {
      match byte {
        ']' if depth == 1 and commas == fields_after => return at
        ']' | '}' => depth += 1
        '[' | '{' => depth -= 1
        ',' if depth == 1 => {
          commas += 1
          check_next_key(tail, at)
        }
        else => {}
      }
    }
  }

  none
}

// Checks the rollout's key that follows a brace or a comma, unless the text ends first.
fn check_next_key(text: [u8], separator: Size) fails NeedsPlainPath {
  opening = text.skip(separator + 1, space)
  if text.get(opening) != '"' { return }
  closing = closing_quote(text, opening) else return
  key = strict_json.parse(text[opening..=closing]).root().text() catch _ { fail NeedsPlainPath {} }
  routing.check_rollout_key(key)
}

fn closing_quote(text: [u8], opening: Size) -> Size? {
  var at = opening + 1
  while at < text.size {
    if text[at] == '"' { return at }
    at += if text[at] == '\\' { 2 } else { 1 }
  }

  none
}

// Returns where the host that begins at `from` ends.
pub fn find_host_end(text: [u8], from: Size) -> Size? {
  if text.get(from) != '{' { return none }
  var at = from + 1, depth = 1
  while at < text.size {
    match text[at] {
      '"' => at = try closing_quote(text, at)
      '{' => depth += 1
      '}' if depth == 1 => return at + 1
      '}' => depth -= 1
      else => {}
    }

    at += 1
  }

  none
}

const space = ascii_set(" \t\r\n")

// Returns where the first host from `from` on begins, in text from anywhere inside the list.
//
// That's a brace, a quote and the start of a field's name. If the brace were in a string, the quote
// would end that string, and no letter or backslash could follow it. An object inside a host looks
// the same, and a piece that's cut there can't be read, so routing.stet allows none.
pub fn find_host(text: [u8], from: Size) -> Size? {
  var at = from
  loop {
    brace = at + (try text[at..].find('{'))
    at = text.skip(brace + 1, space)
    if text.get(at) == '"' and (try text.get(at + 1)) is 'a'..='z' | '\\' { return brace }
  }
}
