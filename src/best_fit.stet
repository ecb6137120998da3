// The quick heap for best fit. Each small size has a queue of its holes, lowest first, and two
// levels of bits say which sizes have any.
import sorted { SortedMap }
import ./chains { Chain, Gap }
import ./free_list { Fit }
import ./layouts
import ./ledgers { Ledger, empty_ledger }
import ./placing { Extent, Placing, Slot, Units, most_units }
import ./queues { Queue, no_rank }
import ./size_sets { SizeSet, size_limit }

pub type BestFit { chain: Chain, index: Index }

// The holes by size. Those of `size_limit` and up are kept in one sorted map.
type Index {
  queues: List<Queue>,  // By size, as far as the largest that has been needed.
  sizes: SizeSet,  // Those whose queues aren't empty.
  large: SortedMap<(Units, Units, Slot), ()>,  // Each hole's size, start and owner.
}
  claim @queues.size <= size_limit and @large.is_valid()
  claim every size: Units {
    @sizes.has(size) == (size < @queues.size and @queues[size].least() != no_rank)
  }

spec fn Index.offers(self, hole: Gap) -> Bool {
  if hole.size >= size_limit { return @large.has((hole.size, hole.start, hole.owner)) }
  hole.size < @queues.size and hole.start <= most_units and @queues[hole.size].offers(rank(hole))
}

spec fn Index.keeps(self, hole: Gap) -> Bool {
  if hole.size >= size_limit { return @large.has((hole.size, hole.start, hole.owner)) }
  hole.size < @queues.size and hole.start <= most_units and @queues[hole.size].keeps(rank(hole))
}

pub fn BestFit.new() -> BestFit {
  claim result.is_valid() and identical(result.ledger(), empty_ledger())

  BestFit { chain: Chain(), index: Index { queues: [], sizes: SizeSet(), large: SortedMap.new() } }
}

pub BestFit is Placing {
  spec fn fit(self) -> Fit { :best }
  spec fn ledger(self) -> Ledger { @chain.ledger }

  // The index has every hole, and offers nothing else.
  spec fn is_valid(self) -> Bool {
    every gap: Gap {
      if @chain.has_hole(gap) { @index.keeps(gap) } else { not @index.offers(gap) }
    }
  }

  fn add_slots(edit self, count: Size) { @chain.add_slots(count) }

  inline fn allocate(edit self, slot: Slot, need: Units, region: Units) -> Units? {
    hole = @index.least_queued(need) else return @allocate_large(slot, need, region)
    proof chains.starts_in_gap(@chain, :best, need, hole)
    left = @chain.cut(hole.owner, slot, need)
    @index.remove_least(hole.size, @chain)
    if left.size > 0 { @index.add(left, @chain) }
    left.start
  }

  inline fn free(edit self, slot: Slot) -> Units {
    proof chains.has_every_hole(@chain)
    freed = @chain.free(slot)
    proof chains.has_every_hole(@chain)
    if freed.below.size > 0 { @index.remove(freed.below, @chain) }
    if freed.above.size > 0 { @index.remove(freed.above, @chain) }
    if freed.joined.size > 0 { @index.add(freed.joined, @chain) }
    freed.size
  }

  fn slot_count(self) -> Size { @chain.slot_count() }
  inline fn holds(self, slot: Slot) -> Bool { @chain.holds(slot) }
  fn extent(self, slot: Slot) -> Extent { @chain.extent(slot) }
  inline fn hole_count(self) -> Int { @chain.hole_count }
  inline fn prefetch(self, slot: Slot) { @chain.prefetch(slot) }
  inline fn prefetch_neighbors(self, slot: Slot) { @chain.prefetch_neighbors(slot) }
}

simd fn BestFit.allocate_large(edit self, slot: Slot, need: Units, region: Units) -> Units? {
  proved require @is_valid(), @chain.ledger.can_request(slot, need, region)
  proved require every gap: Gap {
    not @index.keeps(gap) or gap.size < need or gap.size >= size_limit
  }

  claim @is_valid()
    and (old @chain.ledger).leads_to(@chain.ledger, :best, slot, need, region, result)

  hole = @index.least_large(need) else {
    proof chains.starts_on_top(@chain, :best, need)
    return @chain.append(slot, need, region)
  }

  proof chains.starts_in_gap(@chain, :best, need, hole)
  left = @chain.cut(hole.owner, slot, need)
  @index.remove_large(hole)
  if left.size > 0 { @index.add(left, @chain) }
  left.start
}

// Finds the lowest of the smallest queued holes that fit.
inline fn Index.least_queued(self, need: Units) -> Gap? {
  claim if result is some(hole) {
    need <= hole.size < size_limit and @offers(hole) and @queues[hole.size].least() == rank(hole)
  }

  claim every other: Gap {
    if @keeps(other) and need <= other.size < size_limit {
      result is some(hole) and is_no_better(other, hole)
    }
  }

  size = try @sizes.least_from(need)
  hole_of(@queues[size].least(), size)
}

fn Index.least_large(self, need: Units) -> Gap? {
  claim if result is some(hole) { hole.size >= max(need, size_limit) and @offers(hole) }
  claim every other: Gap {
    if @keeps(other) and other.size >= max(need, size_limit) {
      result is some(hole) and is_no_better(other, hole)
    }
  }

  (size, start, owner) = (try @large.iter().at_least((max(need, size_limit), 0, 0)).next()).key
  Gap { owner, start, size }
}

spec fn is_no_better(other: Gap, hole: Gap) -> Bool {
  not layouts.prefers(:best, other.span(), hole.span())
}

// Every hole that the index kept is still there, unless it's the one that has gone.
spec fn Index.still_keeps(self, before: Index, chain: Chain, gone: Gap?) -> Bool {
  every gap: Gap {
    if gap != gone and before.keeps(gap) and chain.has_hole(gap) { @keeps(gap) }
  }
}

// It no longer offers the hole that has gone, and whatever it offers in its place is a hole.
spec fn Index.has_lost(self, before: Index, chain: Chain, gone: Gap) -> Bool {
  @still_keeps(before, chain, gone) and every gap: Gap {
    if @offers(gap) {
      (before.offers(gap) and gap != gone) or (gap.size == gone.size and chain.has_hole(gap))
    }
  }
}

inline fn Index.add(edit self, hole: Gap, chain: Chain) {
  proved require chain.has_hole(hole), hole.start < most_units, not @offers(hole)
  claim @keeps(hole) and @still_keeps(old self, chain, none)
  claim every gap: Gap { not @offers(gap) or gap == hole or (old self).offers(gap) }

  if hole.size >= @queues.size and not @make_queue(hole.size) { return @add_large(hole) }
  @queues[hole.size].add(rank(hole), other => is_hole(chain, hole.size, other))
  @sizes.add(hole.size)
}

inline fn Index.remove(edit self, hole: Gap, chain: Chain) {
  proved require hole.start < most_units
  claim @has_lost(old self, chain, hole)

  if hole.size >= size_limit { return @remove_large(hole) }
  is_empty = @queues[hole.size].remove(rank(hole), other => is_hole(chain, hole.size, other))
  @sizes.remove_if(is_empty, hole.size)
}

inline fn Index.remove_least(edit self, size: Units, chain: Chain) {
  claim size < (old @queues).size
    and @has_lost(old self, chain, hole_of((old @queues)[size].least(), size))

  is_empty = @queues[size].remove_least(other => is_hole(chain, size, other))
  @sizes.remove_if(is_empty, size)
}

// Returns false if holes of this size are too large to have one.
fn Index.make_queue(edit self, size: Units) -> Bool {
  claim result == (size < size_limit) and result == (size < @queues.size)
  claim every gap: Gap {
    @offers(gap) == (old self).offers(gap) and @keeps(gap) == (old self).keeps(gap)
  }

  if size < size_limit { @queues.grow_to(size + 1, Queue()) }
  size < size_limit
}

fn Index.add_large(edit self, hole: Gap) {
  proved require hole.size >= size_limit
  claim every gap: Gap {
    @offers(gap) == (gap == hole or (old self).offers(gap))
      and @keeps(gap) == (gap == hole or (old self).keeps(gap))
  }

  _ = @large.put((hole.size, hole.start, hole.owner), ())
}

fn Index.remove_large(edit self, hole: Gap) {
  proved require hole.size >= size_limit
  claim every gap: Gap {
    @offers(gap) == (gap != hole and (old self).offers(gap))
      and @keeps(gap) == (gap != hole and (old self).keeps(gap))
  }

  _ = @large.remove((hole.size, hole.start, hole.owner))
}

// Orders holes of one size by their start, with the owner in the low bits.
inline fn rank(hole: Gap) -> Int {
  claim if hole.start <= most_units { result == hole.start * (1 << 32) + hole.owner }

  Int(hole.start) <<% 32 | Int(hole.owner)
}

inline fn hole_of(rank: Int, size: Units) -> Gap {
  claim result.size == size and (rank < 0 or rank == result.start * (1 << 32) + result.owner)

  Gap { owner: Slot.wrap(rank), start: Units.wrap(rank >> 32), size }
}

fn is_hole(chain: Chain, size: Units, rank: Int) -> Bool {
  claim never panics
  claim result == chain.has_hole(hole_of(rank, size))

  chain.is_hole(hole_of(rank, size))
}
