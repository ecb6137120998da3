// The quick heap for worst fit. Only the largest holes are ever chosen, so only they are queued.
import sorted
import ./chains { Chain, Gap }
import ./free_list { Fit }
import ./holes { Span }
import ./layouts
import ./ledgers { Ledger, empty_ledger }
import ./placing { Extent, Placing, Slot, Units, most_units, slot_bits }
import ./queues { Queue, no_rank }

pub type WorstFit {
  chain: Chain,
  floor: Units = 1,  // The queue has just the holes of this size or more.
  queue: Queue,
  target: Size = 16,  // About how many holes the floor is chosen to let in.
  // These are since the floor was last looked at.
  requests: Size = 0,
  smallest_cut: Units = most_units,
}

pub fn WorstFit.new() -> WorstFit {
  claim result.is_valid() and identical(result.ledger(), empty_ledger())

  WorstFit { chain: Chain(), queue: Queue() }
}

pub WorstFit is Placing {
  spec fn fit(self) -> Fit { :worst }
  spec fn ledger(self) -> Ledger { @chain.ledger }

  // The queue has every hole from the floor up, and offers nothing else.
  spec fn is_valid(self) -> Bool {
    @floor > 0
      and (every gap: Gap {
        if @chain.has_hole(gap) and gap.size >= @floor { @queue.keeps(rank_of(gap)) }
      })
      and every rank: Int { not @queue.offers(rank) or is_queued(@chain, @floor, rank) }
  }

  fn add_slots(edit self, count: Size) { @chain.add_slots(count) }

  inline fn allocate(edit self, slot: Slot, need: Units, region: Units) -> Units? {
    @adjust_floor(need)
    hole = @largest(need) else {
      proof chains.starts_on_top(@chain, :worst, need)
      return @chain.append(slot, need, region)
    }

    proof chains.starts_in_gap(@chain, :worst, need, hole)
    @cut(hole, slot, need)
  }

  inline fn free(edit self, slot: Slot) -> Units {
    proof are_ranked(@chain)
    freed = @chain.free(slot)
    proof {
      are_ranked(@chain)
      if freed.joined.size > 0 and freed.below.size > 0 {
        larger_is_first(freed.joined, freed.below)
      }
    }

    @add(freed.joined)
    if max(freed.below.size, freed.above.size) >= @floor {
      @remove(freed.below)
      @remove(freed.above)
    }

    freed.size
  }

  fn slot_count(self) -> Size { @chain.slot_count() }
  inline fn holds(self, slot: Slot) -> Bool { @chain.holds(slot) }
  fn extent(self, slot: Slot) -> Extent { @chain.extent(slot) }
  inline fn hole_count(self) -> Int { @chain.hole_count }
  inline fn prefetch(self, slot: Slot) { @chain.prefetch(slot) }
  inline fn prefetch_neighbors(self, slot: Slot) { @chain.prefetch_neighbors(slot) }
}

// Afterward, the queue isn't empty if any hole fits.
inline fn WorstFit.adjust_floor(edit self, need: Units) {
  proved require @is_valid()
  claim @is_valid() and identical(@chain, old @chain)
  claim every gap: Gap {
    not @chain.has_hole(gap) or gap.size < need or @queue.least() != no_rank
  }

  @requests += 1
  if @requests > 2 * @chain.slot_count() { @raise_floor() }
  if @queue.least() == no_rank and need < @floor { @lower_floor() }
}

// Returns the lowest of the largest holes, if it fits.
inline fn WorstFit.largest(self, need: Units) -> Gap? {
  proved require @is_valid()
  proved require every gap: Gap {
    not @chain.has_hole(gap) or gap.size < need or @queue.least() != no_rank
  }

  claim if result is some(hole) {
    @chain.is_choice(:worst, need, hole) and hole.size >= @floor and rank_of(hole) == @queue.least()
  } else {
    every gap: Gap { not @chain.has_hole(gap) or gap.size < need }
  }

  least = @queue.least()
  if least == no_rank { return none }
  hole = @chain.gap(owner_of(least))
  proof are_ranked(@chain)

  if hole.size < need { none } else { hole }
}

inline fn WorstFit.cut(edit self, hole: Gap, slot: Slot, need: Units) -> Units {
  proved require @is_valid(),
    @chain.has_hole(hole),
    hole.size >= @floor,
    rank_of(hole) == @queue.least()
  proved require slot > 0, not @chain.ledger.held.has(slot), need > 0
  claim @is_valid() and result == hole.start + need
  claim identical(@chain.ledger, (old @chain.ledger).with_block(slot, Span {
    start: hole.start,
    size: need,
  }))

  proof are_ranked(@chain)
  left = @chain.cut(hole.owner, slot, need)
  proof are_ranked(@chain)
  proof if left.size > 0 { larger_is_first(hole, left) }
  @smallest_cut = min(@smallest_cut, hole.size)
  @add(left)
  prove @queue.least() == rank_of(hole)
  @queue.remove_least(other => is_current(@chain, @floor, other))
  left.start
}

inline fn WorstFit.add(edit self, gap: Gap) {
  proved require gap.size < @floor or (is_in_range(gap) and not @queue.offers(rank_of(gap)))
  claim @floor == old @floor and identical(@chain, old @chain)
  claim @queue.least()
    == min(old @queue.least(), if gap.size < @floor { no_rank } else { rank_of(gap) })
  claim every other: Int {
    not @queue.offers(other)
      or (old @queue).offers(other)
      or (gap.size >= @floor and other == rank_of(gap))
  }

  claim every hole: Gap {
    if @chain.has_hole(hole)
        and hole.size >= @floor
        and (hole == gap or (old @queue).keeps(rank_of(hole))) {
      @queue.keeps(rank_of(hole))
    }
  }

  if gap.size >= @floor {
    @queue.add(rank(gap), other => is_current(@chain, @floor, other))
  }
}

inline fn WorstFit.remove(edit self, gap: Gap) {
  proved require gap.size < @floor or is_in_range(gap)
  claim @floor == old @floor and identical(@chain, old @chain)
  claim every other: Int {
    not @queue.offers(other)
      or is_queued(@chain, @floor, other)
      or ((old @queue).offers(other) and (gap.size < @floor or other != rank_of(gap)))
  }

  claim every hole: Gap {
    if @chain.has_hole(hole) and hole.size >= @floor and (old @queue).keeps(rank_of(hole)) {
      @queue.keeps(rank_of(hole)) or (gap.size >= @floor and rank_of(hole) == rank_of(gap))
    }
  }

  if gap.size >= @floor {
    @queue.remove(rank(gap), other => is_current(@chain, @floor, other))
  }
}

// Raises it to the smallest hole that has lately been needed. That can leave the queue empty.
fn WorstFit.raise_floor(edit self) {
  proved require @is_valid()
  claim @is_valid() and identical(@chain, old @chain)

  if @floor < @smallest_cut < most_units {
    holes = @chain.holes()
    @set_floor(@smallest_cut, holes)
    @target = max(holes.count(hole => hole.size >= @floor), 16)
  }

  (@requests, @smallest_cut) = (0, most_units)
}

// This visits every slot, so it lets in four times as many holes as there were before.
fn WorstFit.lower_floor(edit self) {
  claim @is_valid() and identical(@chain, old @chain)
  claim every gap: Gap { not @chain.has_hole(gap) or @queue.least() != no_rank }

  holes = @chain.holes()
  @target *= 4
  floor = if holes.size > @target { nth_largest(holes, @target) } else { 1 }
  @set_floor(floor, holes)
  (@requests, @smallest_cut) = (0, most_units)
}

fn WorstFit.set_floor(edit self, floor: Units, holes: [Gap]) {
  proved require floor > 0, are_holes_of(holes, @chain)
  claim @is_valid() and @floor == floor and identical(@chain, old @chain)

  proof are_ranked(@chain)
  (@floor, @queue) = (floor, Queue())
  for at, hole in holes {
    invariant @floor == floor and identical(@chain, old @chain)
    invariant every gap in holes[..at] { gap.size < floor or @queue.keeps(rank_of(gap)) }
    invariant every rank: Int {
      not @queue.offers(rank)
        or any gap in holes[..at] { gap.size >= floor and rank_of(gap) == rank }
    }

    prove holes[..at].count_of(hole) == 0 by {
      prove holes == holes[..at] + [hole] + holes[at + 1..]
    }

    @add(hole)
  }
}

spec fn are_holes_of(holes: [Gap], chain: Chain) -> Bool {
  every gap: Gap { holes.count_of(gap) == Int(chain.has_hole(gap)) }
}

fn nth_largest(holes: [Gap], n: Size) -> Units {
  claim any hole in holes { hole.size == result }

  var sizes = holes.map(hole => hole.size)
  sorted.select_nth(edit sizes, n, (a, b) => a > b)
  sizes[n]
}

// Orders holes from the largest down, and then lowest first, with the owner in the low bits. The
// size is written like a float. All three then fit in one word, since holes of the same size start
// further apart than that size: the more bits that the size takes, the fewer the start needs.
inline fn rank(hole: Gap) -> Int {
  claim if is_in_range(hole) { result == rank_of(hole) }

  exponent = (hole.size | 1).bit_width() - 1
  fraction = (Int(~hole.size) <<% (31 - exponent)) & most_units
  order = ((31 - exponent) << 31) | fraction | (Int(hole.start) >> exponent)
  prove if is_in_range(hole) { order == order_of(hole.size, hole.start, exponent) } by {
    cases exponent
  }

  (order <<% slot_bits) | Int(hole.owner)
}

spec fn rank_of(hole: Gap) -> Int {
  opaque

  claim if is_in_range(hole) {
    0 <= result < no_rank and result % (1 << slot_bits) == hole.owner
  }

  if not is_in_range(hole) { return 0 }
  order_of(hole.size, hole.start, (hole.size | 1).bit_width() - 1) * (1 << slot_bits) + hole.owner
}

spec fn order_of(size: Int, start: Int, exponent: Int) -> Int {
  require 0 <= exponent <= 31

  ((31 - exponent) << 31) + (((2 << exponent) - 1 - size) << (31 - exponent)) + (start >> exponent)
}

spec fn is_in_range(hole: Gap) -> Bool {
  hole.size > 0 and hole.start + hole.size < most_units and hole.owner < 1 << slot_bits
}

proof fn larger_is_first(a: Gap, b: Gap) {
  require is_in_range(a), is_in_range(b), a.size > b.size
  claim rank_of(a) < rank_of(b)

  (high, low) = ((a.size | 1).bit_width() - 1, (b.size | 1).bit_width() - 1)
  prove order_of(a.size, a.start, high) < (32 - high) << 31
  prove order_of(b.size, b.start, low) >= (31 - low) << 31
}

proof fn lower_is_first(a: Gap, b: Gap) {
  require is_in_range(a), is_in_range(b), a.size == b.size, a.start + a.size < b.start
  claim rank_of(a) < rank_of(b)
}

// The ranks of a chain's holes are in worst fit's order, and tell whose each is.
proof fn are_ranked(chain: Chain) {
  claim every gap: Gap { not chain.has_hole(gap) or is_in_range(gap) }
  claim every a: Gap {
    every b: Gap {
      if chain.has_hole(a) and chain.has_hole(b) and layouts.prefers(:worst, a.span(), b.span()) {
        rank_of(a) < rank_of(b)
      }
    }
  } by {
    chains.has_one_owner(chain, a, b)
    if a.size > b.size { larger_is_first(a, b) } else { lower_is_first(a, b) }
  }
}

inline fn owner_of(rank: Int) -> Slot {
  claim result == rank.floor_mod(1 << slot_bits)

  Slot(rank & ((1 << slot_bits) - 1))
}

spec fn is_queued(chain: Chain, floor: Units, rank: Int) -> Bool {
  any gap: Gap {
    chain.has_hole(gap) and gap.size >= floor and rank_of(gap) == rank
  }
}

fn is_current(chain: Chain, floor: Units, other: Int) -> Bool {
  claim never panics
  claim result == is_queued(chain, floor, other)

  proof are_ranked(chain)
  if owner_of(other) >= chain.slot_count() { return false }
  gap = chain.gap(owner_of(other))
  chain.is_hole(gap) and gap.size >= floor and rank(gap) == other
}
