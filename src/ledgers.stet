// What a quick heap is meant to hold: some blocks, each in a slot. None of this is compiled.
import ./holes { Span }
import ./layouts { end_of, is_sound, top, total, without_block }
import ./placing { Slot, most_units }

pub spec data Ledger { blocks: List<Span>, held: SpecMap<Slot, Span> }

pub spec fn empty_ledger() -> Ledger { Ledger { blocks: [], held: SpecMap() } }

// No two blocks overlap, and each is in just one slot.
pub spec fn Ledger.is_valid(self) -> Bool {
  is_sound(@blocks)
    and top(@blocks) <= most_units
    and (every _, span in @held { @blocks.has(span) })
    and (every block in @blocks {
      any slot: Slot { @held.get(slot) == block }
    })
    and every a: Slot {
      every b: Slot {
        a == b or @held.get(a) is none or @held.get(a) != @held.get(b)
      }
    }
}

pub spec fn Ledger.with_block(self, slot: Slot, block: Span) -> Ledger {
  Ledger { blocks: @blocks + [block], held: @held.with_entry(slot, block) }
}

pub spec fn Ledger.without(self, slot: Slot) -> Ledger {
  block = @held.get(slot) else return self
  Ledger { blocks: without_block(@blocks, block), held: @held.without(slot) }
}

pub proof fn adding(ledger: Ledger, slot: Slot, block: Span) {
  require ledger.is_valid(), not ledger.held.has(slot)
  require is_sound(ledger.blocks + [block]), end_of(block) <= most_units

  spec after = ledger.with_block(slot, block)
  claim after.is_valid()

  prove after.blocks[ledger.blocks.size] == block
  prove not ledger.blocks.has(block)
  prove after.held.get(slot) == block
  prove every other: Slot {
    other == slot or after.held.get(other) == ledger.held.get(other)
  }
}

pub proof fn removing(ledger: Ledger, slot: Slot, block: Span) {
  require ledger.is_valid(), ledger.held.get(slot) == block

  spec after = ledger.without(slot)
  claim after.is_valid() and total(after.blocks) == total(ledger.blocks) - block.size
  claim ledger.blocks.has(block) and block.size > 0 and end_of(block) <= top(ledger.blocks)
  claim top(after.blocks) <= top(ledger.blocks)
  claim every other, span in ledger.held {
    other == slot or (span.size > 0 and layouts.are_apart(span, block))
  }

  layouts.removing(ledger.blocks, block)
  prove every other: Slot {
    other == slot or after.held.get(other) == ledger.held.get(other)
  }
}
