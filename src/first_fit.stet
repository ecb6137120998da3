// The quick heap for first fit. Its holes, and the space on top, are runs in a B-tree.
import ./frames { endless }
import ./free_list { Fit }
import ./free_runs { FreeRuns, Held }
import ./holes { Span }
import ./layouts { end_of, is_hole, top }
import ./ledgers { Ledger, empty_ledger }
import ./pages { FreeRun }
import ./placing { Extent, Placing, Slot, Units, slot_bits }

pub type FirstFit {
  held: List<Held>,  // By slot. An empty one has size 0.
  runs: FreeRuns,
  record: ProofOnly<Ledger>,
}

pub fn FirstFit.new() -> FirstFit {
  claim result.is_valid() and identical(result.ledger(), empty_ledger())

  FirstFit { held: [], runs: FreeRuns(), record: proof_only(empty_ledger()) }
}

pub FirstFit is Placing {
  spec fn fit(self) -> Fit { :first }
  spec fn ledger(self) -> Ledger { @record }

  spec fn is_valid(self) -> Bool {
    @record.is_valid()
      and @held.size <= 1 << slot_bits
      and not @record.held.has(0)
      and (every slot: Slot { @record.held.get(slot) == span_of(@held, slot) })
      and @runs.is_valid()
      and are_free(@runs, @record.blocks)
      and every block in @held { block.size == 0 or @runs.knows(block) }
  }

  fn add_slots(edit self, count: Size) {
    if count > 1 << slot_bits { panic("a slot has few enough bits") }
    @held.grow_to(count, Held { start: 0, size: 0, page: 0 })
  }

  inline fn allocate(edit self, slot: Slot, need: Units, region: Units) -> Units? {
    if need > region { return none }
    proof are_separate(@runs, @record)
    fitting = @runs.first_fitting(need)
    proof starts_in_run(@runs, @record, need, fitting.run)
    end = fitting.run.start + need
    if end > region { return none }

    spec was = self
    spec block = Span { start: fitting.run.start, size: need }
    proof are_clear(self)
    @held[slot] = @runs.cut(fitting, need)
    proof cutting(was.runs, @runs, @record, fitting.run, block)
    proof ledgers.adding(@record, slot, block)
    @record = proof_only(@record.with_block(slot, block))
    end
  }

  inline fn free(edit self, slot: Slot) -> Units {
    spec was = self
    block = @held[slot]
    spec span = Span { start: block.start, size: block.size }
    proof {
      are_separate(@runs, @record)
      are_clear(self)
      ledgers.removing(@record, slot, span)
      prove @runs.has(Units(top(@record.blocks)), endless)
    }

    @runs.release(block)
    @held[slot].size = 0
    proof freeing(was.runs, @runs, @record, span)
    @record = proof_only(@record.without(slot))
    prove every other, kept in @held { kept.size == 0 or @runs.knows(kept) } by {
      prove was.record.held.get(Slot(other)) == span_of(was.held, other)
    }

    block.size
  }

  fn slot_count(self) -> Size { @held.size }
  inline fn holds(self, slot: Slot) -> Bool { @held[slot].size > 0 }

  fn extent(self, slot: Slot) -> Extent {
    Extent { start: @held[slot].start, size: @held[slot].size }
  }

  inline fn hole_count(self) -> Int { @runs.hole_count }
  inline fn prefetch(self, slot: Slot) { @held.prefetch(slot) }
  inline fn prefetch_neighbors(self, slot: Slot) { @runs.prefetch(@held[slot].page) }
}

spec fn span_of(held: [Held], slot: Int) -> Span? {
  block = try held.get(slot)
  if block.size > 0 { Span { start: block.start, size: block.size } } else { none }
}

// The runs are just the holes and the space on top.
spec fn are_free(runs: FreeRuns, blocks: [Span]) -> Bool {
  every start: Units {
    every end: Units { runs.has(start, end) == is_free(blocks, start, end) }
  }
}

spec fn is_free(blocks: [Span], start: Units, end: Units) -> Bool {
  if end == endless { return start == top(blocks) }
  start < end and is_hole(blocks, Span { start, size: Size(end - start) })
}

proof fn are_separate(runs: FreeRuns, ledger: Ledger) {
  require ledger.is_valid(), are_free(runs, ledger.blocks)
  claim runs.are_separate()
}

spec fn hole_of(run: FreeRun) -> Span {
  Span { start: run.start, size: Size(max(run.end - run.start, 0)) }
}

proof fn has_every_hole(runs: FreeRuns, ledger: Ledger) {
  require ledger.is_valid(), are_free(runs, ledger.blocks)
  claim every hole: Span {
    if is_hole(ledger.blocks, hole) {
      hole.size > 0
        and end_of(hole) < top(ledger.blocks)
        and runs.has(Units(hole.start), Units(end_of(hole)))
    }
  }
}

proof fn are_clear(heap: FirstFit) {
  require heap.is_valid()
  claim every slot, block in heap.held {
    block.size == 0 or heap.runs.is_clear(block.start, block.start + block.size)
  } by {
    prove heap.record.held.get(Slot(slot)) == span_of(heap.held, slot)
    is_clear(heap.runs, heap.record, Span { start: block.start, size: block.size })
  }
}

proof fn is_clear(runs: FreeRuns, ledger: Ledger, block: Span) {
  require ledger.is_valid(), are_free(runs, ledger.blocks), ledger.blocks.has(block)
  claim runs.is_clear(block.start, end_of(block))
}

proof fn starts_in_run(runs: FreeRuns, ledger: Ledger, need: Units, run: FreeRun) {
  require ledger.is_valid(),
    are_free(runs, ledger.blocks),
    runs.has(run.start, run.end),
    run.end - run.start >= need
  require every other: FreeRun {
    not runs.has(other.start, other.end)
      or other.end - other.start < need
      or other.start >= run.start
  }

  claim layouts.start_for(ledger.blocks, :first, need) == run.start

  has_every_hole(runs, ledger)

  if run.end != endless {
    layouts.starts_in_hole(ledger.blocks, :first, need, hole_of(run))
  }
}

proof fn cutting(was: FreeRuns, now: FreeRuns, ledger: Ledger, run: FreeRun, block: Span) {
  require ledger.is_valid(), are_free(was, ledger.blocks), was.has(run.start, run.end)
  require block.start == run.start,
    block.size > 0,
    end_of(block) <= min(run.end, placing.most_units)
  require every start: Units {
    every end: Units {
      now.has(start, end)
        == if end == run.end { start == end_of(block) < end } else { was.has(start, end) }
    }
  }

  claim layouts.is_sound(ledger.blocks + [block]) and are_free(now, ledger.blocks + [block])

  if run.end == endless {
    layouts.appending(ledger.blocks, block)
  } else {
    layouts.cutting(ledger.blocks, hole_of(run), block)
  }
}

proof fn freeing(was: FreeRuns, now: FreeRuns, ledger: Ledger, block: Span) {
  spec blocks = ledger.blocks

  require ledger.is_valid(), are_free(was, blocks), blocks.has(block)
  require now.is_joining_of(was, block.start, end_of(block))

  claim are_free(now, layouts.without_block(blocks, block))

  has_every_hole(was, ledger)
  are_separate(was, ledger)
  layouts.are_listed(blocks)
  gaps = blocks.map(other => layouts.gap_below(blocks, other))
  below = gaps.first_where(gap => is_hole(blocks, gap) and end_of(gap) == block.start)
  above = gaps.first_where(gap => is_hole(blocks, gap) and gap.start == end_of(block))
  layouts.surroundings(blocks, block, below, above)
  (low, high) = (block.start - (below?.size else 0), end_of(block) + (above?.size else 0))
  layouts.freeing(blocks, block, low, high)
  prove was.has(Units(top(blocks)), endless)
  prove every start: Units { was.joins_down(start, block.start) == (start == low) } by {
    if below is some(hole) and was.has(start, Units(block.start)) {
      layouts.holes_are_joined(blocks, hole, hole_of(FreeRun { start, end: Units(block.start) }))
    }
  }

  prove every end: Units {
    was.joins_up(end_of(block), end)
      == (end == if end_of(block) == top(blocks) { endless } else { high })
  } by {
    if above is some(hole) and end != endless and was.has(Units(end_of(block)), end) {
      layouts.holes_are_joined(blocks, hole, hole_of(FreeRun { start: Units(end_of(block)), end }))
    }
  }
}
