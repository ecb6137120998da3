// Allocation traces, and the text that they're read from.
import ./lifetimes { frees_only_allocated, history }

// Blocks are numbered from 0, in the order of their allocation. A name can be used again once it's
// freed, but a number stands for one lifetime.
pub type Block = Size

pub type Action = alloc(size: u64) | free
pub data Event { block: Block, action: Action }

// Where a block came from in the trace's text.
pub data Origin { name: Str, size: u64, alloc_line: Size, free_line: Size? = none }

pub type Trace { pub readonly events: List<Event>, pub readonly origins: List<Origin> }
  claim frees_only_allocated(@events)

pub table Problem | message: Str {
  unknown_event   | "expected 'alloc NAME SIZE' or 'free NAME'"
  bad_name        | "a name has to be printable ASCII"
  bad_size        | "a size has to be a decimal number of bytes that fits in 64 bits"
  still_allocated | "this name's block hasn't been freed yet"
  not_allocated   | "no allocated block has this name"
}

pub data BadLine { line: Size, problem: Problem }

// One line of the text.
pub data Entry { name: Str, action: Action }

const name_bytes = ascii_set_where(byte => byte is '!'..='~')

pub fn parse(text: [u8]) -> Trace {
  var events = List<Event>(), origins = List<Origin>(), allocated = Map<Str, Block>(), line = 0
  for bytes in text.split('\n') {
    invariant frees_only_allocated(events)
    invariant every unused: Int { unused < origins.size or history(events, unused).size == 0 }
    invariant every name, held in allocated {
      held < origins.size and origins[held].name == name and history(events, held).size == 1
    }

    line += 1
    parsed = parse_line(bytes) catch problem { fail BadLine { line, problem } }
    entry = parsed else continue
    match entry.action {
      :alloc(size) => {
        block = origins.size
        if allocated.get_or_insert(entry.name, block) != block {
          fail BadLine { line, problem: :still_allocated }
        }

        origins.push(Origin { name: entry.name, size, alloc_line: line })
        events.push(Event { block, action: :alloc(size) })
      }
      :free => {
        block = allocated.swap_remove(entry.name)
          else fail BadLine { line, problem: :not_allocated }

        origins[block].free_line = line
        events.push(Event { block, action: :free })
      }
    }
  }

  Trace { events, origins }
}

// For a trace that was read from an excerpt, this gives each line the number that it has in full.
pub fn Trace.renumber_lines(edit self, line_numbers: [Size]) {
  for edit origin in @origins {
    origin.alloc_line = line_numbers[origin.alloc_line - 1]
    origin.free_line = origin.free_line.map(line => line_numbers[line - 1])
  }
}

// Returns none for a line that's blank or only a comment.
pub fn parse_line(line: [u8]) -> Entry? {
  var words = line[..line.find_or_end('#')].words()
  verb = try words.next()
  name = words.next() else fail Problem.unknown_event
  action: Action = if verb == "alloc" {
    digits = words.next() else fail Problem.unknown_event
    :alloc(digits.to_u64() else fail Problem.bad_size)
  } else if verb == "free" {
    :free
  } else {
    fail Problem.unknown_event
  }

  if words.next() is not none { fail Problem.unknown_event }
  if name.skip(0, name_bytes) < name.size { fail Problem.bad_name }
  Entry { name: name.utf8() else fail Problem.bad_name, action }
}

// Returns the size of a table that has a place for each of these events' blocks.
pub fn block_count(events: [Event]) -> Size {
  var count = 0
  for event in events { count = max(count, event.block + 1) }
  count
}
