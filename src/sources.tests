import random
import system { FakeDisk }

with Fs, Disk, FileInfo, FileControl = FakeDisk.new()

test "the stretches have each line once, whole" (seed: u64) {
  var rng = random.new(seed)
  lines = List.filled_by(1 + rng.below(12), _ => "x".repeat([0, 1, 7, 1500][rng.below(4)]))
  text = "{lines.join("\n")}{["y", "\n"][rng.below(2)]}"
  io.save("trace", text)
  source: Source = if each(true, false) { open("trace") } else { :memory(copy text.bytes) }

  size = [1, 2, 9, 700][rng.below(4)]
  var joined = List<u8>(), buffer = List<u8>()
  for from in 0..source.size() by size {
    chunk = source.with_lines(from, size, edit buffer, bytes => copy bytes)
    joined.extend(chunk)
    expect chunk.is_empty() or chunk.ends_with("\n") or joined.size == text.size
  }

  expect joined == text.bytes
}

test "a file that has been cut short is reported" {
  io.save("trace", "free a\n")
  source = open("trace")
  io.open_to_write("trace").resize(3)
  var buffer = List<u8>()
  expect source.with_lines(0, 100, edit buffer, bytes => bytes.size) fails io.Error {
    reason: :changed,
    ..,
  }
}
