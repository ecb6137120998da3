// Where a trace's text is. A long trace is read in chunks, on several cores, and isn't kept: the
// few lines that are left after shrinking are read again.
import io

pub type Source =
  | file(io.File, size: Size)  // Only the bytes that it had when it was opened are read.
  | memory(List<u8>)           // What came through a pipe, which can't be read twice.

// Opens standard input if there's no path.
pub fn open(path: Path?) -> Source {
  file = open_file(path) else return :memory(io.reader_or_stdin(path).read_all())
  size = file.size()

  // Standard input may be a file that doesn't know its size, as those in /proc don't.
  if size > 0 { :file(file, size) } else { :memory(file.read_all()) }
}

// Returns none for anything but a plain file. If that's from an error, reading will report it.
fn open_file(path: Path?) -> io.File? {
  named = path else return io.open_stdin()
  stat = try (io.stat(named) catch _ { none })
  if stat.kind is :file and stat.size > 0 { io.open(named) } else { none }
}

pub fn Source.size(self) -> Size {
  match self {
    :file(_, size) => size
    :memory(bytes) => bytes.size
  }
}

// Leaves out all but the text's first bytes.
pub fn Source.first_bytes(take self, size: Size) -> Source {
  require size <= @size()

  match take self {
    :file(file, _) => :file(file, size)
    :memory(bytes) => {
      var kept = bytes
      kept.truncate(size)
      :memory(kept)
    }
  }
}

// Returns where one of the text's lines starts, or none if it ends with a newline.
pub fn Source.start_if_unfinished(self, line: Size, chunk_size: Size) -> Size? {
  var buffer = List<u8>(), finished = 0, start = 0
  for from in 0..@size() by chunk_size {
    @with_lines(from, chunk_size, edit buffer, text => {
      finished += text.count(byte => byte == '\n')
      if text.find_last('\n') is some(at) { start += at + 1 }
    })

    if finished >= line { return none }
  }

  start
}

pub fn Source.with_all<T: Owned, E>(self, f: fn([u8]) -> T fails E) -> T {
  match self {
    :file(file, size) => f(file.read_exact(0, size) else fail file.error(:changed))
    :memory(bytes) => f(bytes)
  }
}

// Passes on the lines that start in this stretch of the text, whole. A file is read into the
// buffer, which the caller keeps so that it stays in the cache.
pub fn Source.with_lines<T: Owned>(
  self,
  from: Size,
  size: Size,
  edit buffer: List<u8>,
  f: fn([u8]) -> T,
) -> T {
  // A line starts after a newline, so the byte before the stretch matters too.
  before = max(from - 1, 0)
  stretch = min(from + size, @size()) - before
  match self {
    :memory(bytes) => f(lines_in(bytes[before..], stretch, is_first: from == 0))
    :file(file, file_size) => {
      var margin = 256
      loop {
        wanted = min(stretch + margin, file_size - before)
        buffer.grow_to(wanted, 0)
        if file.read_at(before, edit buffer[..wanted]) < wanted { fail file.error(:changed) }
        lines = lines_in(buffer[..wanted], stretch, is_first: from == 0)
        if lines.is_empty() or lines.ends_with("\n") or before + wanted == file_size {
          return f(lines)
        }

        margin *= 4
      }
    }
  }
}

fn lines_in(text: [u8], stretch: Size, is_first: Bool) -> [u8] {
  start = if is_first { 0 } else { text[..stretch].find_or_end('\n') + 1 }
  if start >= stretch { return text[..0] }
  text[start..min(stretch + text[stretch - 1..].find_or_end('\n'), text.size)]
}
