import random
import ./model { random_events }
import ./recording { lines_with_reallocs }

test "reads events, and skips comments and blank lines" {
  trace = parse("# header\n\nalloc a 16\r\n\talloc  0x7f10 0 # note\nfree a")
  expect trace.events == [
    Event { block: 0, action: :alloc(16) },
    Event { block: 1, action: :alloc(0) },
    Event { block: 0, action: :free },
  ]
  expect trace.origins == [
    Origin { name: "a", size: 16, alloc_line: 3, free_line: 5 },
    Origin { name: "0x7f10", size: 0, alloc_line: 4 },
  ]
}

test "a name that's used again is a new block" {
  trace = parse("alloc a 1\nfree a\nalloc a 2\nfree a\n")
  expect trace.events.map(event => event.block) == [0, 0, 1, 1]
}

test "a block can be freed only while it's allocated" {
  expect parse("free a") fails BadLine { line: 1, problem: :not_allocated }
  expect parse("alloc a 1\nfree a\nfree a") fails BadLine { line: 3, problem: :not_allocated }
  expect parse("alloc a 1\nalloc a 1") fails BadLine { line: 2, problem: :still_allocated }
}

test "a malformed line is refused" {
  line = each("alloc", "alloc a", "alloc a 1 2", "free", "free a 1", "realloc a 1")
  expect parse(line) fails BadLine { line: 1, problem: :unknown_event }
}

test "a line with the wrong number of words is told so, whatever they are" {
  line = each("realloc", "realloc a", "realloc a b", "realloc a b c 1", "alloc a b 1", "free a b 1")
  expect parse(line) fails BadLine { line: 1, problem: :unknown_event }
}

test "a realloc is an alloc and then a free, on one line" {
  trace = parse("alloc a 1\n\trealloc  a b 2 # note\r\nalloc a 3\nfree b")
  expect trace.events == parse("alloc a 1\nalloc b 2\nfree a\nalloc a 3\nfree b").events
  expect trace.origins == [
    Origin { name: "a", size: 1, alloc_line: 1, free_line: 2 },
    Origin { name: "b", size: 2, alloc_line: 2, free_line: 4 },
    Origin { name: "a", size: 3, alloc_line: 3 },
  ]
}

test "after a realloc that keeps its name, the name means the new block" {
  trace = parse("alloc a 1\nrealloc a a 2\nfree a")
  expect trace.events == parse("alloc a 1\nalloc b 2\nfree a\nfree b").events
  expect trace.handovers == [Handover { from: 0, to: 1 }]
}

test "reallocs give the events that they were written from" (seed: u64) {
  var rng = random.new(seed)
  events = random_events(edit rng, count: 100, max_size: 60)
  expect parse(lines_with_reallocs(events, edit rng).join("\n")).events == events
}

test "a realloc's names and size are checked" {
  (line, problem) = each(
    ("realloc x c 1", Problem.not_allocated),
    ("realloc x x 1", Problem.not_allocated),
    ("realloc a b 1", Problem.still_allocated),
    ("realloc x b 1", Problem.still_allocated),
    ("realloc a c 1K", Problem.bad_size),
    ("realloc \u{1b} c 1", Problem.bad_name),
    ("realloc a \u{1b} 1", Problem.bad_name),
  )

  expect parse("alloc a 1\nalloc b 1\n{line}") fails BadLine(bad)
    and bad == BadLine { line: 3, problem }
}

test "an excerpt can have either of a realloc's events alone" {
  trace = parse("realloc a b 1\nrealloc b c 2\nrealloc c d 3", [:only_alloc, :all, :only_free])
  expect trace.events == parse("alloc b 1\nalloc c 2\nfree b\nfree c").events
}

test "a size is any 64-bit number" {
  expect parse("alloc a 18446744073709551615").origins[0].size == u64.max_value()
  size = each("18446744073709551616", "-1", "1.5", "0x10", "4K")
  expect parse("alloc a {size}") fails BadLine { line: 1, problem: :bad_size }
}

test "a name can't hold a terminal's control codes" {
  expect parse("alloc \u{1b}[2J 1") fails BadLine { line: 1, problem: :bad_name }
}

test "damaged text is read or refused, without a panic" (position: u8, new_byte: u8?) {
  var text = copy "alloc a 16 # one\nalloc b 2\nfree a\n".bytes
  at = Int(position) % text.size
  if new_byte is some(byte) { text[at] = byte } else { text.truncate(at) }
  events = parse(text).events.size catch bad {
    expect 1 <= bad.line <= 4
    return
  }

  expect events <= 3
}
