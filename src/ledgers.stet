// What a quick heap is meant to hold: some blocks, each in a slot. None of this is compiled.
import ./free_list { Fit }
import ./holes { Span }
import ./layouts { end_of, is_sound, start_for, top, total, without_block }
import ./placing { Slot, Units, most_units }

pub spec data Ledger { blocks: List<Span>, held: SpecMap<Slot, Span> }

pub spec fn empty_ledger() -> Ledger { Ledger { blocks: [], held: SpecMap() } }

// No two blocks overlap, and each is in just one slot.
pub spec fn Ledger.is_valid(self) -> Bool {
  is_sound(@blocks)
    and top(@blocks) <= most_units
    and (every _, span in @held { @blocks.has(span) })
    and (every block in @blocks {
      any slot: Slot { @held.get(slot) == block }
    })
    and every a: Slot {
      every b: Slot {
        a == b or @held.get(a) is none or @held.get(a) != @held.get(b)
      }
    }
}

pub spec fn Ledger.with_block(self, slot: Slot, block: Span) -> Ledger {
  Ledger { blocks: @blocks + [block], held: @held.with_entry(slot, block) }
}

pub spec fn Ledger.without(self, slot: Slot) -> Ledger {
  block = @held.get(slot) else return self
  Ledger { blocks: without_block(@blocks, block), held: @held.without(slot) }
}

pub spec fn Ledger.can_request(self, slot: Slot, need: Units, region: Units) -> Bool {
  slot > 0 and not @held.has(slot) and need > 0 and top(@blocks) <= region <= most_units
}

// A request leads to this ledger, and to where its block ends if it's served.
pub spec fn Ledger.leads_to(
  self,
  next: Ledger,
  fit: Fit,
  slot: Slot,
  need: Units,
  region: Units,
  end: Units?,
) -> Bool {
  start = start_for(@blocks, fit, need)
  if start + need > region { return end is none and identical(next, self) }
  end is some(given)
    and given == start + need
    and identical(next, @with_block(slot, Span { start: Size(start), size: need }))
}

pub proof fn adding(ledger: Ledger, slot: Slot, block: Span) {
  require ledger.is_valid(), not ledger.held.has(slot)
  require is_sound(ledger.blocks + [block]), end_of(block) <= most_units

  spec after = ledger.with_block(slot, block)
  claim after.is_valid()

  prove after.blocks[ledger.blocks.size] == block
  prove not ledger.blocks.has(block)
  prove after.held.get(slot) == block
  prove every other: Slot {
    other == slot or after.held.get(other) == ledger.held.get(other)
  }
}

pub proof fn removing(ledger: Ledger, slot: Slot, block: Span) {
  require ledger.is_valid(), ledger.held.get(slot) == block

  spec after = ledger.without(slot)
  claim after.is_valid() and total(after.blocks) == total(ledger.blocks) - block.size
  claim ledger.blocks.has(block) and block.size > 0 and end_of(block) <= top(ledger.blocks)
  claim top(after.blocks) <= top(ledger.blocks)
  claim every other, span in ledger.held {
    other == slot or (span.size > 0 and layouts.are_apart(span, block))
  }

  layouts.removing(ledger.blocks, block)
  prove every other: Slot {
    other == slot or after.held.get(other) == ledger.held.get(other)
  }
}
