// A stretch of a long trace's events, packed into 32 bits each.
import ./placing { Slot, Units }

// An event frees the block in its slot if `need` is 0, and does nothing if the slot is empty then.
// So to drop a lifetime, a replay only has to pass over its allocation.
pub data Step { slot: Slot, need: Units }

pub spec fn requests_in(steps: [Step]) -> Int { steps.count(step => step.need > 0) }

type Shift = Int where 0 <= it < 32

// A need that didn't fit in its event's code.
type Large { at: Size, need: Units }

pub type Segment {
  // The slot is in the low bits. The others have the need, or are all set if that's in `large`.
  codes: List<u32>,
  slot_bits: Shift,
  large: List<Large> = [],
  pub readonly steps: ProofOnly<List<Step>> = proof_only([]),
}
  claim @steps.size == @codes.size
  claim every at, step in @steps {
    @codes[at] == code_of(step, @slot_bits)
      and step.slot >> @slot_bits == 0
      and (step.need < escape(@slot_bits)
        or @large.has(Large { at: Size(min(at, 1 << 56)), need: step.need }))
  }
  claim every j, large in @large {
    large.at < @codes.size and every i in 0..j { @large[i].at < large.at }
  }

// Returns an empty segment for about this many events, whose slots are below this limit.
pub fn Segment.new(capacity: Size, slot_limit: Size) -> Segment {
  claim result.steps == []

  var codes = List<u32>()
  codes.reserve(capacity)
  Segment { codes, slot_bits: slot_limit.bit_width() }
}

pub inline fn Segment.size(self) -> Size {
  claim result == @steps.size

  @codes.size
}

pub inline fn Segment.push(edit self, step: Step) {
  require step.slot >> @slot_bits == 0
  claim @steps == old @steps + [step]

  if step.need >= escape(@slot_bits) { @large.push(Large { at: @codes.size, need: step.need }) }
  @codes.push(code_of(step, @slot_bits))
  @steps = proof_only(@steps + [step])
}

pub inline fn Segment.slot(self, at: Size) -> Slot {
  claim at < @steps.size and result == @steps[at].slot

  code = @codes[at]
  code & ~(u32.max_value() <<% @slot_bits)
}

pub inline fn Segment.is_alloc(self, at: Size) -> Bool {
  claim at < @steps.size and result == (@steps[at].need > 0)

  code = @codes[at]
  code >> @slot_bits != 0
}

pub inline fn Segment.need(self, at: Size) -> Units {
  claim at < @steps.size and result == @steps[at].need

  need = @codes[at] >> @slot_bits
  proof unpacks(@steps[at], @slot_bits)
  if need == escape(@slot_bits) { @large_need(at) } else { need }
}

pub inline fn Segment.prefetch(self, at: Size) { @codes.prefetch(at) }

// Turns a request into an event that does nothing.
pub fn Segment.cancel(edit self, at: Size) {
  claim at < @steps.size
    and @steps == (old @steps).with_item_at(at, Step { slot: (old @steps)[at].slot, need: 0 })

  step = Step { slot: @slot(at), need: 0 }
  @codes[at] = code_of(step, @slot_bits)
  @steps = proof_only(@steps.with_item_at(at, step))
}

pub fn Segment.truncate(edit self, size: Size) {
  claim @steps == (old @steps)[..min(size, (old @steps).size)]

  @large.truncate(@large.partition_point(large => large.at < size))
  @codes.truncate(size)
  @steps = proof_only(@steps[..@codes.size])
}

inline fn code_of(step: Step, slot_bits: Shift) -> u32 {
  (min(step.need, escape(slot_bits)) <<% slot_bits) | step.slot
}

inline fn escape(slot_bits: Shift) -> Units { u32.max_value() >> slot_bits }

fn Segment.large_need(self, at: Size) -> Units {
  claim every large in @large { large.at != at or result == large.need }

  @large[@large.partition_point(large => large.at < at)].need
}

proof fn unpacks(step: Step, slot_bits: Shift) {
  require step.slot >> slot_bits == 0
  claim code_of(step, slot_bits) & ~(u32.max_value() <<% slot_bits) == step.slot by bits
  claim code_of(step, slot_bits) >> slot_bits == min(step.need, escape(slot_bits)) by bits
  claim escape(slot_bits) > 0
}
