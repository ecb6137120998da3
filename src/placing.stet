// What the quick heaps have in common. Each places blocks exactly as a FreeList does under one of
// the fits, and is several times as fast, because it counts in 32 bits and knows its blocks.
import ./holes { Span }

// An address or a size, in multiples of the alignment.
pub type Units = u32

// A quick heap's region has at most this many units.
pub const most_units: Units = (1 << 31) - 1

// Numbers a block, from 1, among those that are allocated at the same time.
pub type Slot = u32

// A slot has at most this many bits.
pub const slot_bits = 27

// A trace needs more units or more slots than a quick heap has.
pub data TooLarge {}

pub data Extent { start: Units, size: Units }

pub spec fn Extent.span(self) -> Span { Span { start: @start, size: @size } }

pub trait Placing {
  // Makes room for the slots below this count.
  add_slots(edit self, count: Size)

  // Puts a block in an empty slot, and returns where it ends. If that would be past the region, it
  // returns none and changes nothing.
  allocate(edit self, slot: Slot, need: Units, region: Units) -> Units?

  // Frees the slot's block, and returns its size.
  free(edit self, slot: Slot) -> Units

  holds(self, slot: Slot) -> Bool
  extent(self, slot: Slot) -> Extent
  hole_count(self) -> Int

  // Hints that the slot will soon be used, and then, a little later, what it leads to.
  prefetch(self, slot: Slot)
  prefetch_neighbors(self, slot: Slot)
}
