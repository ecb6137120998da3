// The quick heap for worst fit. Only the largest holes are ever chosen, so only they are queued.
import sorted
import ./chains { Chain, Gap }
import ./placing { Extent, Placing, Slot, Units, most_units, slot_bits }
import ./queues { Queue, no_rank }

pub type WorstFit {
  chain: Chain,
  floor: Units = 1,  // The queue has just the holes of this size or more.
  queue: Queue,
  target: Size = 16,  // About how many holes the floor is chosen to let in.
  // These are since the floor was last looked at.
  requests: Size = 0,
  smallest_cut: Units = most_units,
}

pub fn WorstFit.new() -> WorstFit { WorstFit { chain: Chain(), queue: Queue() } }

pub WorstFit is Placing {
  fn add_slots(edit self, count: Size) { @chain.add_slots(count) }

  inline fn allocate(edit self, slot: Slot, need: Units, region: Units) -> Units? {
    @requests += 1
    if @requests > 2 * @chain.slot_count() { @raise_floor() }
    if @queue.least() == no_rank and need < @floor { @lower_floor() }

    least = @queue.least()
    if least == no_rank or @chain.gap(owner_of(least)).size < need {
      return @chain.append(slot, need, region)
    }

    left = @chain.cut(owner_of(least), slot, need)
    @smallest_cut = min(@smallest_cut, left.size + need)
    @add(left)
    @queue.remove_least(other => is_hole(@chain, other))
    left.start
  }

  inline fn free(edit self, slot: Slot) -> Units {
    freed = @chain.free(slot)
    @add(freed.joined)
    if max(freed.below.size, freed.above.size) >= @floor {
      @remove(freed.below)
      @remove(freed.above)
    }

    freed.size
  }

  inline fn holds(self, slot: Slot) -> Bool { @chain.holds(slot) }
  fn extent(self, slot: Slot) -> Extent { @chain.extent(slot) }
  inline fn hole_count(self) -> Int { @chain.hole_count }
  inline fn prefetch(self, slot: Slot) { @chain.prefetch(slot) }
  inline fn prefetch_neighbors(self, slot: Slot) { @chain.prefetch_neighbors(slot) }
}

inline fn WorstFit.add(edit self, gap: Gap) {
  if gap.size >= @floor { @queue.add(rank(gap), other => is_hole(@chain, other)) }
}

inline fn WorstFit.remove(edit self, gap: Gap) {
  if gap.size >= @floor { @queue.remove(rank(gap), other => is_hole(@chain, other)) }
}

// Raises it to the smallest hole that has lately been needed. That can leave the queue empty.
fn WorstFit.raise_floor(edit self) {
  if @floor < @smallest_cut < most_units {
    holes = @chain.holes()
    @set_floor(@smallest_cut, holes)
    @target = max(holes.count(hole => hole.size >= @floor), 16)
  }

  (@requests, @smallest_cut) = (0, most_units)
}

// This visits every slot, so it lets in four times as many holes as there were before.
fn WorstFit.lower_floor(edit self) {
  var holes = @chain.holes(), floor: Units = 1
  @target *= 4
  if holes.size > @target {
    sorted.select_nth(edit holes, @target, (a, b) => a.size > b.size)
    floor = holes[@target].size
  }

  @set_floor(floor, holes)
  (@requests, @smallest_cut) = (0, most_units)
}

fn WorstFit.set_floor(edit self, floor: Units, holes: [Gap]) {
  (@floor, @queue) = (floor, Queue())
  for hole in holes { @add(hole) }
}

// Orders holes from the largest down, and then lowest first, with the owner in the low bits. The
// size is written like a float. All three then fit in one word, since holes of the same size start
// further apart than that size: the more bits that the size takes, the fewer the start needs.
inline fn rank(hole: Gap) -> Int {
  exponent = (hole.size | 1).bit_width() - 1
  fraction = (Int(~hole.size) <<% (31 - exponent)) & most_units
  order = ((31 - exponent) << 31) | fraction | (Int(hole.start) >> exponent)
  (order <<% slot_bits) | Int(hole.owner)
}

inline fn owner_of(rank: Int) -> Slot { Slot(rank & ((1 << slot_bits) - 1)) }

fn is_hole(chain: Chain, other: Int) -> Bool {
  gap = chain.gap(owner_of(other))
  gap.size > 0 and rank(gap) == other
}
