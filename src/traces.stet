// Allocation traces, and the text that they're read from.
import ./lifetimes { frees_only_allocated, history }

// Blocks are numbered from 0, in the order of their allocation. A name can be used again once it's
// freed, but a number stands for one lifetime.
pub type Block = Size

pub type Action = alloc(size: u64) | free
pub data Event { block: Block, action: Action }

// Where a block came from in the trace's text.
pub data Origin { name: Str, size: u64, alloc_line: Size, free_line: Size? = none }

// A realloc that keeps its name. Both blocks have that name until the old one is freed.
pub data Handover { from: Block, to: Block }

pub type Trace {
  pub readonly events: List<Event>,
  pub readonly origins: List<Origin>,
  pub readonly handovers: List<Handover>,
}
  claim frees_only_allocated(@events)

pub table Problem | message: Str {
  unknown_event   | "expected 'alloc NAME SIZE', 'free NAME' or 'realloc OLD NEW SIZE'"
  bad_name        | "a name has to be printable ASCII"
  bad_size        | "a size has to be a decimal number of bytes that fits in 64 bits"
  still_allocated | "this name's block hasn't been freed yet"
  not_allocated   | "no allocated block has this name"
}

pub data BadLine { line: Size, problem: Problem }

// One line of the text. A realloc has both events, and its request comes first.
pub data Entry { request: Request? = none, freed: Str? = none }
pub data Request { name: Str, size: u64 }

// Which of a line's events count. An excerpt may have a realloc for the sake of just one.
pub type Counted = all | only_alloc | only_free

const name_bytes = ascii_set_where(byte => byte is '!'..='~')

// For an excerpt, `counted` has an item for each line.
pub fn parse(text: [u8], counted: [Counted] = []) -> Trace {
  var events = List<Event>(), origins = List<Origin>(), allocated = Map<Str, Block>(), line = 0
  var handovers = List<Handover>()
  for bytes in text.split('\n') {
    invariant frees_only_allocated(events)
    invariant every unused: Int { unused < origins.size or history(events, unused).size == 0 }
    invariant every name, held in allocated {
      held < origins.size and origins[held].name == name and history(events, held).size == 1
    }

    line += 1
    parsed = parse_line(bytes) catch problem { fail BadLine { line, problem } }
    entry = parsed else continue
    wanted = if counted.is_empty() { Counted.all } else { counted[line - 1] }

    // A realloc's old block gives up its name first, since the new one may take it.
    freed = if entry.freed is some(name) { allocated.swap_remove(name) } else { none }
    if entry.request is some(Request { name, size }) and wanted is not :only_free {
      block = origins.size
      if allocated.get_or_insert(name, block) != block {
        fail BadLine { line, problem: :still_allocated }
      }

      origins.push(Origin { name, size, alloc_line: line })
      events.push(Event { block, action: :alloc(size) })
      if freed is some(from) and entry.freed == name {
        handovers.push(Handover { from, to: block })
      }
    }

    if entry.freed is not none and wanted is not :only_alloc {
      block = freed else fail BadLine { line, problem: :not_allocated }
      origins[block].free_line = line
      events.push(Event { block, action: :free })
    }
  }

  Trace { events, origins, handovers }
}

// For a trace that was read from an excerpt, this gives each line the number that it has in full.
pub fn Trace.renumber_lines(edit self, line_numbers: [Size]) {
  for edit origin in @origins {
    origin.alloc_line = line_numbers[origin.alloc_line - 1]
    origin.free_line = origin.free_line.map(line => line_numbers[line - 1])
  }
}

// Returns none for a line that's blank or only a comment.
pub fn parse_line(line: [u8]) -> Entry? {
  var words = line[..line.find_or_end('#')].words()
  verb = try words.next()
  first = words.next() else fail Problem.unknown_event
  second = words.next() else {
    if verb != "free" { fail Problem.unknown_event }
    return Entry { freed: parse_name(first) }
  }

  third = words.next() else {
    if verb != "alloc" { fail Problem.unknown_event }
    return Entry { request: parse_request(first, second) }
  }

  if verb != "realloc" or words.next() is not none { fail Problem.unknown_event }
  Entry { request: parse_request(second, third), freed: parse_name(first) }
}

inline fn parse_request(name: [u8], digits: [u8]) -> Request {
  size = digits.to_u64() else fail Problem.bad_size
  Request { name: parse_name(name), size }
}

inline fn parse_name(word: [u8]) -> Str {
  if word.skip(0, name_bytes) < word.size { fail Problem.bad_name }
  word.utf8() else fail Problem.bad_name
}

// Returns the size of a table that has an item for each of these events' blocks.
pub fn block_count(events: [Event]) -> Size {
  var count = 0
  for event in events { count = max(count, event.block + 1) }
  count
}
