// What a long trace does after its refused request. Those events aren't kept, so the frees of the
// blocks that are held then are noted as they go by.
import ./placing { Slot }
import ./segments { Segment }

// A slot isn't used again until its block is freed, so a held block's free is its slot's next
// event.
pub type Sequel {
  next_events: List<Size>,  // By slot, or 0 if there has been none.
  event_count: Size,        // How many of the trace's events have gone by.
}

// The slots of the held blocks are below `slot_count`.
pub fn Sequel.new(request_event: Size, slot_count: Size) -> Sequel {
  Sequel { next_events: List.filled(slot_count, 0), event_count: request_event + 1 }
}

// Takes the segment's events from this position on.
pub fn Sequel.add(edit self, segment: Segment, from: Size) {
  for at in from..segment.size() {
    slot = segment.slot(at)
    if slot < @next_events.size and @next_events[slot] == 0 { @next_events[slot] = @event_count }
    @event_count += 1
  }
}

// Returns the index among the trace's events of the free of the block that this slot held.
pub fn Sequel.free_of(self, slot: Slot) -> Size? {
  if @next_events[slot] > 0 { @next_events[slot] } else { none }
}
