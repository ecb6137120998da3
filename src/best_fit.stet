// The quick heap for best fit. Each small size has a queue of its holes, lowest first, and two
// levels of bits say which sizes have any.
import sorted { SortedSet }
import ./chains { Chain, Gap }
import ./placing { Extent, Placing, Slot, Units }
import ./queues { Queue, no_rank }

// Holes of this size and up are kept in one sorted set.
const least_large = 64 * 64

pub type BestFit {
  chain: Chain,
  queues: List<Queue>,                     // By size, as far as the largest that has been needed.
  sizes: [u64; 64] = [0; 64],              // A bit for each queue that isn't empty.
  words: u64 = 0,                          // A bit for each word of `sizes` that isn't 0.
  large: SortedSet<(Units, Units, Slot)>,  // Each hole's size, start and owner.
}

pub fn BestFit.new() -> BestFit {
  BestFit { chain: Chain(), queues: [], large: SortedSet.new() }
}

pub BestFit is Placing {
  fn add_slots(edit self, count: Size) { @chain.add_slots(count) }

  inline fn allocate(edit self, slot: Slot, need: Units, region: Units) -> Units? {
    size = @smallest_queued(need) else return @allocate_large(slot, need, region)
    left = @chain.cut(owner_of(@queues[size].least()), slot, need)
    is_empty = @queues[size].remove_least(other => is_hole(@chain, size, other))
    @note_removal(size, is_empty)
    if left.size > 0 { @add(left) }
    left.start
  }

  inline fn free(edit self, slot: Slot) -> Units {
    freed = @chain.free(slot)
    if freed.below.size > 0 { @remove(freed.below) }
    if freed.above.size > 0 { @remove(freed.above) }
    if freed.joined.size > 0 { @add(freed.joined) }
    freed.size
  }

  inline fn holds(self, slot: Slot) -> Bool { @chain.holds(slot) }
  fn extent(self, slot: Slot) -> Extent { @chain.extent(slot) }
  inline fn hole_count(self) -> Int { @chain.hole_count }
  inline fn prefetch(self, slot: Slot) { @chain.prefetch(slot) }
  inline fn prefetch_neighbors(self, slot: Slot) { @chain.prefetch_neighbors(slot) }
}

// Returns the least size, of at least this one, whose queue isn't empty.
inline fn BestFit.smallest_queued(self, need: Units) -> Units? {
  if need >= least_large { return none }
  near = @sizes[need / 64] >> (need % 64)
  if near != 0 { return need + Units(near.trailing_zeros()) }
  later = @words >> (need / 64) >> 1
  if later == 0 { return none }
  word = need / 64 + 1 + later.trailing_zeros()
  Units(word * 64 + @sizes[word].trailing_zeros())
}

simd fn BestFit.allocate_large(edit self, slot: Slot, need: Units, region: Units) -> Units? {
  found = @large.iter().at_least((need, 0, 0)).next() else return @chain.append(slot, need, region)
  (size, start, owner) = found
  left = @chain.cut(owner, slot, need)
  @remove_large(Gap { owner, start, size })
  if left.size > 0 { @add(left) }
  left.start
}

inline fn BestFit.add(edit self, hole: Gap) {
  if hole.size >= @queues.size and not @make_queue(hole.size) { return @add_large(hole) }
  @queues[hole.size].add(rank(hole), other => is_hole(@chain, hole.size, other))
  @sizes[hole.size / 64] |= u64(1) << (hole.size % 64)
  @words |= u64(1) << (hole.size / 64)
}

inline fn BestFit.remove(edit self, hole: Gap) {
  if hole.size >= least_large { return @remove_large(hole) }
  is_empty = @queues[hole.size].remove(rank(hole), other => is_hole(@chain, hole.size, other))
  @note_removal(hole.size, is_empty)
}

inline fn BestFit.note_removal(edit self, size: Units, is_empty: Bool) {
  word = @sizes[size / 64] & ~(u64(is_empty) << (size % 64))
  @sizes[size / 64] = word
  @words &= ~(u64(word == 0) << (size / 64))
}

// Returns false if holes of this size are too large to have one.
fn BestFit.make_queue(edit self, size: Units) -> Bool {
  if size < least_large { @queues.grow_to(size + 1, Queue()) }
  size < least_large
}

fn BestFit.add_large(edit self, hole: Gap) { _ = @large.add((hole.size, hole.start, hole.owner)) }

fn BestFit.remove_large(edit self, hole: Gap) {
  _ = @large.remove((hole.size, hole.start, hole.owner))
}

// Orders holes of one size by their start, with the owner in the low bits.
inline fn rank(hole: Gap) -> Int { Int(hole.start) <<% 32 | Int(hole.owner) }

inline fn owner_of(rank: Int) -> Slot { Slot.wrap(rank) }

fn is_hole(chain: Chain, size: Units, other: Int) -> Bool {
  gap = chain.gap(owner_of(other))
  gap.size == size and rank(gap) == other
}
