// A realloc that keeps its name has two blocks of that name for a moment. A short trace that lists
// both wouldn't replay, so there the old one goes by NAME@LINE, after the line of its alloc.
import ./traces { Block, Event, Trace }

pub type Aliases { by_block: Map<Block, Text> }

// The events are those of the short trace.
pub fn Aliases.new(trace: Trace, events: [Event]) -> Aliases {
  var by_block = Map<Block, Text>()
  if trace.handovers.is_empty() { return Aliases { by_block } }

  // No two aliases have the same line, so only the trace's own names can be in one's way.
  var is_listed = List.filled(trace.origins.size, false), taken = Set<Str>()
  for event in events {
    is_listed[event.block] = true
    name = trace.origins[event.block].name
    if name.has('@') { taken.add(name) }
  }

  for handover in trace.handovers {
    if not (is_listed[handover.from] and is_listed[handover.to]) { continue }
    origin = trace.origins[handover.from]
    var alias = "{origin.name}@{origin.alloc_line}"
    while taken.has(alias) { alias.add("'") }
    by_block[handover.from] = alias
  }

  Aliases { by_block }
}

pub fn Aliases.is_empty(self) -> Bool { @by_block.is_empty() }

// Returns the name that the short trace gives this block.
pub inline fn Aliases.name(self, trace: Trace, block: Block) -> Str {
  if not @is_empty() and @by_block.get(block) is some(alias) { return alias }
  trace.origins[block].name
}
