// Allocated blocks, linked in address order. Each owns the gap that follows it, so a free finds the
// holes on both sides without a search.
import ./placing { Extent, Slot, Units }

// The chain is a ring through this slot, which owns the gap at address 0.
const head: Slot = 0

// An empty slot's `end` and `gap` are 0. The top isn't a hole, so the last link's `gap` is 0 too.
type Link { before: Slot = 0, after: Slot = 0, end: Units = 0, gap: Units = 0 }

// The gap after a block, which is a hole unless its size is 0.
pub data Gap { owner: Slot, start: Units, size: Units }

// A freed block's size, the gaps that were beside it, and the one that replaces them.
pub data Freed { size: Units, below: Gap, above: Gap, joined: Gap }

pub type Chain { links: List<Link>, pub readonly hole_count: Int = 0 }

pub fn Chain.new() -> Chain { Chain { links: [Link {}] } }

pub fn Chain.add_slots(edit self, count: Size) { @links.grow_to(count, Link {}) }

pub fn Chain.slot_count(self) -> Size { @links.size }

pub inline fn Chain.holds(self, slot: Slot) -> Bool { @links[slot].end > 0 }

pub inline fn Chain.gap(self, owner: Slot) -> Gap {
  Gap { owner, start: @links[owner].end, size: @links[owner].gap }
}

// Lists the holes, in no particular order.
pub fn Chain.holes(self) -> List<Gap> {
  var holes = List<Gap>()
  holes.reserve(@hole_count)
  for owner, link in @links {
    if link.gap > 0 { holes.push(@gap(Slot(owner))) }
  }

  holes
}

pub fn Chain.extent(self, slot: Slot) -> Extent {
  below = @gap(@links[slot].before)
  start = below.start + below.size
  Extent { start, size: @links[slot].end - start }
}

// Puts a block at the start of another's hole, and returns what's left of that.
pub inline fn Chain.cut(edit self, owner: Slot, slot: Slot, need: Units) -> Gap {
  Link { after, end, gap, .. } = @links[owner]
  left = Gap { owner: slot, start: end + need, size: gap - need }
  @links[slot] = Link { before: owner, after, end: left.start, gap: left.size }
  @links[after].before = slot
  @links[owner].after = slot
  @links[owner].gap = 0
  @hole_count -= Int(left.size == 0)
  left
}

// Puts a block on top, and returns its end, if that's within the region.
pub inline fn Chain.append(edit self, slot: Slot, need: Units, region: Units) -> Units? {
  last = @links[head].before
  if need > region - @links[last].end { return none }
  end = @links[last].end + need
  @links[slot] = Link { before: last, after: head, end }
  @links[last].after = slot
  @links[head].before = slot
  end
}

pub inline fn Chain.free(edit self, slot: Slot) -> Freed {
  Link { before, after, end, gap } = @links[slot]
  below = @gap(before)
  size = if after == head { 0 } else { end + gap - below.start }
  @links[slot] = Link {}
  @links[after].before = before
  @links[before].after = after
  @links[before].gap = size
  @hole_count += Int(size > 0) - Int(gap > 0) - Int(below.size > 0)
  Freed {
    size: end - below.start - below.size,
    below,
    above: Gap { owner: slot, start: end, size: gap },
    joined: Gap { ..below, size },
  }
}

pub inline fn Chain.prefetch(self, slot: Slot) { @links.prefetch(slot) }

pub inline fn Chain.prefetch_neighbors(self, slot: Slot) {
  @links.prefetch(@links[slot].before)
  @links.prefetch(@links[slot].after)
}
