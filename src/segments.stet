// A run of a long trace's events, packed into 32 bits each.
import ./placing { Slot, Units }

// An event frees the block in its slot if `need` is 0, and does nothing if the slot is empty then.
// So to drop a lifetime, a replay only has to pass over its allocation.
pub data Step { slot: Slot, need: Units }

type Shift = Int where 0 <= it < 32

// A need that didn't fit in its event's code.
type Large { at: Size, need: Units }

pub type Segment {
  // The slot is in the low bits. The others have the need, or are all set if that's in `large`.
  codes: List<u32>,
  slot_bits: Shift,
  large: List<Large> = [],
}

// Returns an empty segment for about this many events, whose slots are below this limit.
pub fn Segment.new(capacity: Size, slot_limit: Size) -> Segment {
  var codes = List<u32>()
  codes.reserve(capacity)
  Segment { codes, slot_bits: slot_limit.bit_width() }
}

pub inline fn Segment.size(self) -> Size { @codes.size }

pub inline fn Segment.push(edit self, step: Step) {
  if step.need >= @escape() { @large.push(Large { at: @codes.size, need: step.need }) }
  @codes.push((min(step.need, @escape()) <<% @slot_bits) | step.slot)
}

pub inline fn Segment.slot(self, at: Size) -> Slot {
  @codes[at] & ~(u32.max_value() <<% @slot_bits)
}

pub inline fn Segment.is_alloc(self, at: Size) -> Bool { @codes[at] >> @slot_bits != 0 }

pub inline fn Segment.need(self, at: Size) -> Units {
  need = @codes[at] >> @slot_bits
  if need == @escape() { @large_need(at) } else { need }
}

pub inline fn Segment.prefetch(self, at: Size) { @codes.prefetch(at) }

// Turns a request into an event that does nothing.
pub fn Segment.cancel(edit self, at: Size) { @codes[at] = @slot(at) }

pub fn Segment.truncate(edit self, size: Size) { @codes.truncate(size) }

inline fn Segment.escape(self) -> Units { u32.max_value() >> @slot_bits }

fn Segment.large_need(self, at: Size) -> Units {
  @large[@large.partition_point(large => large.at < at)].need
}
