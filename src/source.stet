// The input, which can be read at any offset and more than once.
import io
import json

// A pipe can only be read once, so all that came through it is kept.
pub type Source = file(io.File, Size) | memory(List<u8>)

// A file up to this size is read whole. That includes those whose size isn't known, as in /proc.
const small_size = 64 * 1024

// Opens standard input if there's no path. Fails with `too_large` if there's more than the JSON
// parser takes.
pub fn Source.open(path: Path?) -> Source {
  if open_regular(path) is some(file) {
    size = file.size()
    if size > json.max_size { fail file.error(:too_large) }
    return if size > small_size { :file(file, size) } else { :memory(file.read_all(json.max_size)) }
  }

  :memory(io.reader_or_stdin(path).read_all(json.max_size))
}

fn open_regular(path: Path?) -> io.File? {
  named = path else return io.open_stdin()

  // If this fails, so does reading the path, with the message that the user needs.
  stat = try (io.stat(named) catch _ { none })
  if stat.kind is :file { io.open(named) } else { none }
}

pub fn Source.size(self) -> Size {
  match self {
    :file(_, size) => size
    :memory(bytes) => bytes.size
  }
}

// Fails with `changed` if the file has become too short.
pub fn Source.read_into(self, at: Size, edit into: [u8]) {
  match self {
    :file(file, _) => if file.read_at(at, edit into) < into.size { fail @changed() }
    :memory(bytes) => into.copy_from(bytes[at..][..into.size])
  }
}

pub fn Source.read(self, from: Size, until: Size) -> List<u8> {
  var bytes = List.filled(until - from, u8(0))
  @read_into(from, edit bytes)
  bytes
}

pub fn Source.read_all(take self) -> List<u8> {
  match take self {
    :file(file, _) => file.read_all(json.max_size)
    :memory(bytes) => bytes
  }
}

// The error for a file that no longer has what was read from it.
pub fn Source.changed(self) -> io.Error {
  match self {
    :file(file, _) => file.error(:changed)
    :memory(_) => panic("input in memory can't change")
  }
}
