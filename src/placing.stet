// What the quick heaps have in common. Each places blocks exactly as a FreeList does under one of
// the fits, and is several times as fast, because it counts in 32 bits and knows its blocks.
import ./free_list { Fit }
import ./holes { Span }
import ./ledgers { Ledger }

// An address or a size, in multiples of the alignment.
pub type Units = u32

// A quick heap's region has at most this many units.
pub const most_units: Units = (1 << 31) - 1

// Numbers a block, from 1, among those that are allocated at the same time.
pub type Slot = u32

// A slot has at most this many bits.
pub const slot_bits = 27

// A trace needs more units or more slots than a quick heap has.
pub data TooLarge {}

pub data Extent { start: Units, size: Units }

pub spec fn Extent.span(self) -> Span { Span { start: @start, size: @size } }

// Each heap is proved to keep these claims, so it puts every block just where layouts.stet says.
pub trait Placing {
  spec fit(self) -> Fit
  spec ledger(self) -> Ledger

  spec is_valid(self) -> Bool
    claim not result or @ledger().is_valid()

  // Makes room for the slots below this count.
  add_slots(edit self, count: Size)
    proved require @is_valid()
    claim @is_valid() and @fit() == old @fit() and identical(@ledger(), old @ledger())

  // Puts a block in an empty slot, and returns where it ends. If that would be past the region, it
  // returns none and changes nothing.
  allocate(edit self, slot: Slot, need: Units, region: Units) -> Units?
    proved require @is_valid(), @ledger().can_request(slot, need, region)
    claim @is_valid() and @fit() == old @fit()
    claim (old @ledger()).leads_to(@ledger(), @fit(), slot, need, region, result)

  // Frees the slot's block, and returns its size.
  free(edit self, slot: Slot) -> Units
    proved require @is_valid(), @ledger().held.has(slot)
    claim @is_valid() and @fit() == old @fit()
    claim identical(@ledger(), (old @ledger()).without(slot))
    claim (old @ledger()).held.get(slot) is some(block) and result == block.size

  slot_count(self) -> Size
    claim if @is_valid() {
      every slot, _ in @ledger().held { 0 < slot < result }
    }

  holds(self, slot: Slot) -> Bool
    claim if @is_valid() { result == @ledger().held.has(slot) }

  extent(self, slot: Slot) -> Extent
    claim if @is_valid() and @ledger().held.get(slot) is some(block) { result.span() == block }

  hole_count(self) -> Int

  // Hints that the slot will soon be used, and then, a little later, what it leads to.
  prefetch(self, slot: Slot)
  prefetch_neighbors(self, slot: Slot)
}
