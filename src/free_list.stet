// The built-in heap. It holds no data, and only decides where each block goes.
//
// A request takes the start of a hole if one is large enough. Otherwise it goes on top, after the
// last block, as in dlmalloc. So the region's size decides whether a request is served, but never
// where. That lets one replay, and one checkpoint, stand for regions of every size.
import ./free_space { FreeSpace }
import ./holes { Cursor, Span, is_ascending }
import ./layouts { end_of, is_hole, is_sound, no_hole_fits, start_for, total, without_block }

pub type Fit = first | best | worst
pub type Alignment = Size where it.is_power_of_two(), "must be a power of two"
pub data Policy { fit: Fit, alignment: Alignment, header: Size }

// A block takes its size and header, or one byte, rounded up to the alignment.
pub spec fn Policy.need(self, size: u64) -> Int {
  opaque

  claim result >= 1

  max(size + @header, 1).ceil_div(@alignment) * @alignment
}

// Returns the bytes that a request takes up, or none if that's more than any region has.
pub fn Policy.footprint(self, size: u64) -> Size? {
  claim if result is some(need) {
    least = max(size + @header, 1)
    least <= need < least + @alignment and need % @alignment == 0
  } else {
    size + @header + @alignment > 1 << 56
  }

  claim if result is some(need) { need == @need(size) } else { @need(size) > 1 << 56 }

  unpadded = max(try Size.of(size) + @header, 1)
  Size.of((unpadded + @alignment - 1) & ~(@alignment - 1))
}

pub type Answer =
  | served(Span)
  | scattered  // There are enough free bytes, but not in one piece.
  | full       // There aren't enough free bytes.

// How a heap with these blocks is meant to answer a request.
pub spec fn answer(blocks: [Span], policy: Policy, size: u64, region: Size) -> Answer {
  need = policy.need(size)
  start = start_for(blocks, policy.fit, need)
  if start + need <= region {
    return :served(Span { start: Size(start), size: Size(need) })
  }

  if need <= region - total(blocks) { :scattered } else { :full }
}

pub type FreeList {
  pub readonly policy: Policy,
  pub readonly space: FreeSpace,  // What's free below the top.
  pub readonly top: Size = 0,
  pub readonly peak: Size = 0,  // The highest that the top has been.
  pub readonly used: Size = 0,
  // The spans that have been served, and not yet freed.
  pub readonly blocks: ProofOnly<List<Span>> = proof_only([]),
}
  // No two blocks overlap.
  claim is_sound(@blocks)
  // The holes are just the gaps between the blocks, so each is joined to all that it touches.
  claim every hole: Span { @space.items().has(hole) == is_hole(@blocks, hole) }
  // The counts are right, and every byte below the top is in a block or a hole.
  claim @used == total(@blocks) and @used + total(@space.items()) == @top
  claim @top == layouts.top(@blocks) and @top <= @peak
  claim @space.fit == @policy.fit

pub fn FreeList.new(policy: Policy) -> FreeList {
  claim result.policy == policy and result.blocks == [] and result.peak == 0

  FreeList { policy, space: FreeSpace(policy.fit) }
}

pub fn FreeList.allocate(edit self, size: u64, region: Size) -> Answer {
  require @peak <= region
  claim result == answer(old @blocks, @policy, size, region) and @policy == old @policy
  claim if result is :served(block) {
    @blocks == old @blocks + [block] and @peak == max(old @peak, end_of(block)) <= region
  }

  // A refusal is put down to scattered space only if there are enough free bytes, and to a full
  // heap only if there aren't.
  claim (result is not :full)
    == (@policy.footprint(size) is some(need) and need <= region - old @used)
  claim if result is not :served(_) { identical(self, old self) }

  proof if @policy.need(size) > region - @used { is_short(self, @policy.need(size)) }
  need = @policy.footprint(size) else return :full
  if need > region - @used { return :full }

  var start = @top
  if @space.choose(need) is some(cursor) {
    hole = @space.holes.at(cursor)
    start = hole.start
    proof {
      layouts.starts_in_hole(@blocks, @policy.fit, need, hole)
      layouts.cutting(@blocks, hole, Span { start, size: need })
      are_in_order(self)
    }

    if hole.size == need {
      @space.remove(cursor)
    } else {
      @space.replace(cursor, Span { start: start + need, size: hole.size - need })
    }
  } else {
    proof layouts.starts_on_top(@blocks, @policy.fit, need)
    if need > region - @top { return :scattered }
    proof layouts.appending(@blocks, Span { start, size: need })
    @top += need
    @peak = max(@peak, @top)
  }

  @used += need
  @blocks = proof_only(@blocks + [Span { start, size: need }])
  :served(Span { start, size: need })
}

// Frees a span that allocate returned, and joins it to the free space on either side.
pub fn FreeList.free(edit self, block: Span) {
  proved require @blocks.has(block)
  claim @blocks == without_block(old @blocks, block)
  claim @policy == old @policy and @peak == old @peak

  Neighbors { gap, below, above } = @neighbors(block)
  spec lower = @hole_at(below)
  spec upper = @hole_at(above)
  proof {
    layouts.removing(@blocks, block)
    layouts.surroundings(@blocks, block, lower, upper)
    layouts.freeing(
      @blocks,
      block,
      block.start - (lower?.size else 0),
      end_of(block) + (upper?.size else 0),
    )
    are_in_order(self)
  }

  @used -= block.size
  @blocks = proof_only(without_block(@blocks, block))
  var joined = block
  if below is some(cursor) { joined = @space.holes.at(cursor).joined_to(joined) }
  if above is some(cursor) { joined = joined.joined_to(@space.holes.at(cursor)) }
  if block.end() == @top {
    @top = joined.start
    if below is some(cursor) { @space.remove(cursor) }
  } else if below is some(cursor) {
    @space.replace(cursor, joined)
    if above is some(other) { @space.remove(other) }
  } else if above is some(cursor) {
    @space.replace(cursor, joined)
  } else {
    @space.insert(gap, joined)
  }
}

// Where a block is among the holes, and those that touch it.
type Neighbors { gap: Cursor, below: Cursor?, above: Cursor? }

fn FreeList.neighbors(self, block: Span) -> Neighbors {
  spec at = @space.holes.index(result.gap)
  proved require @blocks.has(block)
  claim @space.holes.has_gap_at(result.gap) and 0 <= at <= @space.items().size
  claim every i, hole in @space.items() {
    if i < at { end_of(hole) <= block.start } else { hole.start >= end_of(block) }
  }

  claim if result.below is some(cursor) {
    @space.holes.index(cursor) == at - 1 >= 0 and end_of(@space.items()[at - 1]) == block.start
  } else {
    every hole in @space.items() { end_of(hole) != block.start }
  }

  claim if result.above is some(cursor) {
    @space.holes.index(cursor) == at < @space.items().size
      and @space.items()[at].start == end_of(block)
  } else {
    every hole in @space.items() { hole.start != end_of(block) }
  }

  proof are_in_order(self)

  holes = @space.holes
  gap = holes.gap_at(block.start)
  var below = holes.hole_before(gap), above = holes.hole_after(gap)
  if below is some(cursor) and holes.at(cursor).end() != block.start { below = none }
  if above is some(cursor) and holes.at(cursor).start != block.end() { above = none }
  Neighbors { gap, below, above }
}

spec fn FreeList.hole_at(self, cursor: Cursor?) -> Span? {
  try @space.items().get(@space.holes.index(try cursor))
}

// Returns the smallest region that would have served every request so far, and would now refuse
// this one from scattered space, or none if no region would.
pub fn FreeList.smallest_failing_region(self, size: u64) -> Size? {
  claim if result is some(region) {
    region >= @peak and answer(@blocks, @policy, size, region) is :scattered
  }

  claim every region: Size {
    if region >= @peak and answer(@blocks, @policy, size, region) is :scattered {
      result is some(smallest) and smallest <= region
    }
  }

  need = try @policy.footprint(size)
  proof layouts.starts_somewhere(@blocks, @policy.fit, need)
  region = try Size.of(max(@peak, @used + need))
  if @space.holes.largest() < need and region - @top < need { region } else { none }
}

// Lists the holes, and then the space on top.
pub fn FreeList.free_pieces(self, region: Size) -> List<Span> {
  require @peak <= region
  claim layouts.are_free_pieces(result, @blocks, region)

  proof are_in_order(self)
  var pieces = @space.holes.list()
  if @top < region { pieces.push(Span { start: @top, size: region - @top }) }
  pieces
}

proof fn are_in_order(heap: FreeList) {
  spec holes = heap.space.items()
  claim every hole in holes {
    is_hole(heap.blocks, hole) and hole.size > 0 and end_of(hole) < heap.top
  }

  claim every j in 0..holes.size {
    every i in 0..j { end_of(holes[i]) < holes[j].start }
  }
}

// No hole is larger than all the free space.
proof fn is_short(heap: FreeList, need: Int) {
  claim start_for(heap.blocks, heap.policy.fit, need) >= heap.used or need <= heap.top - heap.used

  layouts.starts_somewhere(heap.blocks, heap.policy.fit, need)
}
