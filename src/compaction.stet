// Copies a few of a log's blocks into a log of their own, so that replays needn't pass over the
// rest.
import ./logs { Log, Part, Survivor, are_numbered }
import ./placing { Slot, Units }
import ./segments { Segment, Step }
import ./selections { Selection }

const part_size = 4096

// For each of the new log's events, `sources` has its index in the old one.
pub data Compacted { log: Log, sources: List<Size> }

pub fn compact(log: Log, blocks: Selection) -> Compacted {
  event_count = log.event_count(blocks)
  slot_limit = min(log.slot_count(), blocks.count + 1)
  var writer = Writer { slot_limit, owners: [none] }, sources = List<Size>()
  var new_slots = List<Slot>.filled(log.slot_count(), 0), interval = 0
  for part in log.parts[log.part_with(blocks.start())..] {
    if sources.size == event_count { break }
    var block = part.first_block
    for at in 0..part.segment.size() {
      slot = part.segment.slot(at)
      is_alloc = part.segment.is_alloc(at)
      if new_slots[slot] != 0 {
        writer.free(replace(edit new_slots[slot], 0))
        sources.push(part.first_event + at)
      } else if interval < blocks.intervals.size
          and (is_alloc & (block >= blocks.intervals[interval].start)) {
        new_slots[slot] = writer.allocate(part.segment.need(at))
        sources.push(part.first_event + at)
        if block + 1 == blocks.intervals[interval].end { interval += 1 }
      }

      block += Int(is_alloc)
    }
  }

  Compacted { log: writer.finish(), sources }
}

type Writer {
  slot_limit: Size,
  owners: List<Size?>,  // By slot, the block that's in it.
  spare: List<Slot> = [],
  parts: List<Part> = [],
  event_count: Size = 0,
  block_count: Size = 0,
}
  claim are_numbered(@parts, @block_count)

fn Writer.allocate(edit self, need: Units) -> Slot {
  slot = @spare.pop() else Slot(@owners.size)
  @owners.grow_to(slot + 1, none)
  @owners[slot] = @block_count
  @push(Step { slot, need })
  slot
}

fn Writer.free(edit self, slot: Slot) {
  @owners[slot] = none
  @spare.push(slot)
  @push(Step { slot, need: 0 })
}

fn Writer.push(edit self, step: Step) {
  if @event_count % part_size == 0 {
    @parts.push(Part {
      segment: Segment(part_size, @slot_limit),
      slot_count: 0,
      first_event: @event_count,
      first_block: @block_count,
    })
  }

  edit part = @parts[@parts.size - 1]
  part.segment.push(step)
  part.slot_count = @owners.size
  @event_count += 1
  @block_count += Int(step.need > 0)
}

fn Writer.finish(take self) -> Log {
  var survivors = List<Survivor>()
  for slot, owner in @owners {
    if owner is some(block) { survivors.push(Survivor { block, slot: Slot(slot) }) }
  }

  Log(take @parts, @block_count, survivors)
}
