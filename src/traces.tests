test "reads events, and skips comments and blank lines" {
  trace = parse("# header\n\nalloc a 16\r\n\talloc  0x7f10 0 # note\nfree a")
  expect trace.events == [
    Event { block: 0, action: :alloc(16) },
    Event { block: 1, action: :alloc(0) },
    Event { block: 0, action: :free },
  ]
  expect trace.origins == [
    Origin { name: "a", size: 16, alloc_line: 3, free_line: 5 },
    Origin { name: "0x7f10", size: 0, alloc_line: 4 },
  ]
}

test "a name that's used again is a new block" {
  trace = parse("alloc a 1\nfree a\nalloc a 2\nfree a\n")
  expect trace.events.map(event => event.block) == [0, 0, 1, 1]
}

test "a block can be freed only while it's allocated" {
  expect parse("free a") fails BadLine { line: 1, problem: :not_allocated }
  expect parse("alloc a 1\nfree a\nfree a") fails BadLine { line: 3, problem: :not_allocated }
  expect parse("alloc a 1\nalloc a 1") fails BadLine { line: 2, problem: :still_allocated }
}

test "a malformed line is refused" {
  line = each("alloc", "alloc a", "alloc a 1 2", "free", "free a 1", "realloc a 1")
  expect parse(line) fails BadLine { line: 1, problem: :unknown_event }
}

test "a size is any 64-bit number" {
  expect parse("alloc a 18446744073709551615").origins[0].size == u64.max_value()
  size = each("18446744073709551616", "-1", "1.5", "0x10", "4K")
  expect parse("alloc a {size}") fails BadLine { line: 1, problem: :bad_size }
}

test "a name can't hold a terminal's control codes" {
  expect parse("alloc \u{1b}[2J 1") fails BadLine { line: 1, problem: :bad_name }
}

test "damaged text is read or refused, without a panic" (position: u8, new_byte: u8?) {
  var text = copy "alloc a 16 # one\nalloc b 2\nfree a\n".bytes
  at = Int(position) % text.size
  if new_byte is some(byte) { text[at] = byte } else { text.truncate(at) }
  events = parse(text).events.size catch bad {
    expect 1 <= bad.line <= 4
    return
  }

  expect events <= 3
}
