// Allocated blocks, linked in address order. Each owns the gap that follows it, so a free finds the
// holes on both sides without a search.
import ./free_list { Fit }
import ./holes { Span }
import ./layouts { end_of, is_hole, top }
import ./ledgers { Ledger, empty_ledger }
import ./placing { Extent, Slot, Units, most_units, slot_bits }

// The chain is a ring through this slot, which owns the gap at address 0.
const head: Slot = 0

// An empty slot's `end` and `gap` are 0. The top isn't a hole, so the last link's `gap` is 0 too.
type Link { before: Slot = 0, after: Slot = 0, end: Units = 0, gap: Units = 0 }

// The gap after a block, which is a hole unless its size is 0.
pub data Gap { owner: Slot, start: Units, size: Units }

pub spec fn Gap.span(self) -> Span { Span { start: @start, size: @size } }

// A freed block's size, the gaps that were beside it, and the one that replaces them.
pub data Freed { size: Units, below: Gap, above: Gap, joined: Gap }

pub type Chain {
  links: List<Link>,
  pub readonly hole_count: Int = 0,
  pub readonly ledger: ProofOnly<Ledger> = proof_only(empty_ledger()),
}
  claim @ledger.is_valid() and 0 < @links.size <= 1 << slot_bits and @links[head].end == 0
  claim every slot: Slot {
    @ledger.held.has(slot) == (slot < @links.size and @links[slot].end > 0)
  }
  claim every slot in 0..@links.size { is_linked(@links, Slot(slot), @ledger) }
  claim every slot in 0..@links.size { has_right_gap(@links, Slot(slot), @ledger.blocks) }
  claim @hole_count == @links.count(link => link.gap > 0)

spec fn is_in_ring(links: [Link], slot: Int) -> Bool {
  0 <= slot < links.size and (slot == head or links[slot].end > 0)
}

// A slot's neighbors link back to it, and its block runs from the gap before it to its own.
spec fn is_linked(links: [Link], slot: Slot, ledger: Ledger) -> Bool {
  if not is_in_ring(links, slot) { return true }
  link = links[slot]
  is_in_ring(links, link.before)
    and is_in_ring(links, link.after)
    and links[link.before].after == slot
    and links[link.after].before == slot
    and if ledger.held.get(slot) is some(block) {
      block.start == links[link.before].end + links[link.before].gap and end_of(block) == link.end
    } else {
      true
    }
}

spec fn has_right_gap(links: [Link], slot: Slot, blocks: [Span]) -> Bool {
  link = links.get(slot) else return true
  if not is_in_ring(links, slot) { return link.gap == 0 }
  if link.after == head { return link.gap == 0 and link.end == top(blocks) }
  link.gap == 0 or is_hole(blocks, Span { start: link.end, size: link.gap })
}

pub spec fn Chain.has_hole(self, gap: Gap) -> Bool {
  gap.size > 0
    and @links.get(gap.owner) is some(link)
    and link.end == gap.start
    and link.gap == gap.size
}

pub spec fn Chain.slots(self) -> Int { @links.size }

// The gaps that aren't empty are exactly the holes between the blocks.
pub proof fn has_every_hole(chain: Chain) {
  spec blocks = chain.ledger.blocks
  claim every gap: Gap {
    if chain.has_hole(gap) {
      is_hole(blocks, gap.span())
        and gap.start + gap.size < top(blocks) <= most_units
        and gap.owner < 1 << slot_bits
    }
  }

  claim every hole: Span {
    if is_hole(blocks, hole) {
      any gap: Gap { chain.has_hole(gap) and gap.span() == hole }
    }
  } by {
    prove every owner: Slot {
      if is_in_ring(chain.links, owner) and chain.links[owner].end == hole.start {
        chain.has_hole(Gap { owner, start: chain.links[owner].end, size: chain.links[owner].gap })
          and chain.links[owner].gap == hole.size
      }
    } by {
      owns(chain, owner, hole)
    }
  }
}

proof fn owns(chain: Chain, owner: Slot, hole: Span) {
  spec links = chain.links
  spec blocks = chain.ledger.blocks

  require is_hole(blocks, hole), is_in_ring(links, owner), links[owner].end == hole.start

  claim links[owner].gap == hole.size > 0

  prove is_linked(links, owner, chain.ledger) and has_right_gap(links, owner, blocks)
  prove is_linked(links, links[owner].after, chain.ledger)
  layouts.holes_are_joined(blocks, hole, hole)
  unfold is_hole(blocks, hole)
  if links[owner].gap > 0 {
    layouts.holes_are_joined(blocks, hole, Span { start: links[owner].end, size: links[owner].gap })
  } else if chain.ledger.held.get(links[owner].after) is some(next) {
    ledgers.removing(chain.ledger, links[owner].after, next)
  }
}

pub proof fn has_one_owner(chain: Chain, a: Gap, b: Gap) {
  require chain.has_hole(a), chain.has_hole(b)
  claim a == b or a.start + a.size < b.start or b.start + b.size < a.start

  layouts.holes_are_joined(chain.ledger.blocks, a.span(), b.span())
  end_apart(chain, a.owner)
}

proof fn end_apart(chain: Chain, slot: Slot) {
  spec links = chain.links

  require is_in_ring(links, slot)

  claim every other: Slot {
    other == slot or not is_in_ring(links, other) or links[other].end != links[slot].end
  } by {
    prove is_linked(links, slot, chain.ledger) and is_linked(links, other, chain.ledger)
    if chain.ledger.held.get(slot) is some(block) { ledgers.removing(chain.ledger, slot, block) }
  }
}

pub fn Chain.new() -> Chain {
  claim identical(result.ledger, empty_ledger())
  claim every gap: Gap { not result.has_hole(gap) }

  Chain { links: [Link {}] }
}

pub fn Chain.add_slots(edit self, count: Size) {
  require count <= 1 << slot_bits
  claim identical(@ledger, old @ledger)
  claim every gap: Gap { @has_hole(gap) == (old self).has_hole(gap) }

  @links.grow_to(count, Link {})
}

pub fn Chain.slot_count(self) -> Size { @links.size }

pub inline fn Chain.holds(self, slot: Slot) -> Bool {
  claim result == @ledger.held.has(slot)

  @links[slot].end > 0
}

pub inline fn Chain.gap(self, owner: Slot) -> Gap {
  Gap { owner, start: @links[owner].end, size: @links[owner].gap }
}

pub inline fn Chain.is_hole(self, gap: Gap) -> Bool {
  claim result == @has_hole(gap)

  gap.size > 0 and gap.owner < @links.size and @gap(gap.owner) == gap
}

// Lists the holes, in no particular order.
pub fn Chain.holes(self) -> List<Gap> {
  claim every gap: Gap { result.count_of(gap) == Int(@has_hole(gap)) }

  var holes = List<Gap>()
  holes.reserve(@hole_count)
  for owner, link in @links {
    if link.gap > 0 { holes.push(@gap(Slot(owner))) }
  }

  holes
}

pub fn Chain.extent(self, slot: Slot) -> Extent {
  claim if @ledger.held.get(slot) is some(block) { result.span() == block }

  below = @gap(@links[slot].before)
  start = below.start + below.size
  Extent { start, size: @links[slot].end - start }
}

// Puts a block at the start of another's hole, and returns what's left of that.
pub inline fn Chain.cut(edit self, owner: Slot, slot: Slot, need: Units) -> Gap {
  proved require slot != head, not @ledger.held.has(slot), need > 0
  claim owner < (old self).slots()
  claim if (old self).gap(owner) returns hole {
    identical(@ledger, (old @ledger).with_block(slot, Span { start: hole.start, size: need }))
      and result.owner == slot
      and result.start == hole.start + need
      and result.size == hole.size - need
  }

  claim every gap: Gap {
    @has_hole(gap)
      == ((gap == result and gap.size > 0) or ((old self).has_hole(gap) and gap.owner != owner))
  }

  Link { after, end, gap, .. } = @links[owner]
  left = Gap { owner: slot, start: end + need, size: gap - need }
  spec block = Span { start: end, size: need }
  proof {
    prove is_linked(@links, owner, @ledger) and has_right_gap(@links, owner, @ledger.blocks)
    prove is_linked(@links, after, @ledger) and has_right_gap(@links, slot, @ledger.blocks)
    layouts.cutting(@ledger.blocks, Span { start: end, size: gap }, block)
    ledgers.adding(@ledger, slot, block)
    end_apart(self, owner)
  }

  @links[slot] = Link { before: owner, after, end: left.start, gap: left.size }
  @links[after].before = slot
  @links[owner].after = slot
  @links[owner].gap = 0
  @hole_count -= Int(left.size == 0)
  @ledger = proof_only(@ledger.with_block(slot, block))
  proof {
    prove every other in 0..@links.size { is_linked(@links, Slot(other), @ledger) } by {
      prove is_linked(old @links, Slot(other), old @ledger)
    }

    prove every other in 0..@links.size { has_right_gap(@links, Slot(other), @ledger.blocks) }
  }

  left
}

// Puts a block on top, and returns its end, if that's within the region.
pub inline fn Chain.append(edit self, slot: Slot, need: Units, region: Units) -> Units? {
  spec start = top(old @ledger.blocks)
  proved require slot != head, not @ledger.held.has(slot), need > 0, region <= most_units
  claim if result is some(end) {
    end == start + need <= region and identical(@ledger, (old @ledger).with_block(slot, Span {
      start: Size(start),
      size: need,
    }))
  } else {
    start + need > region and identical(@ledger, old @ledger)
  }

  claim every gap: Gap { @has_hole(gap) == (old self).has_hole(gap) }

  last = @links[head].before
  prove is_linked(@links, head, @ledger) and is_linked(@links, last, @ledger)
  prove has_right_gap(@links, last, @ledger.blocks) and has_right_gap(@links, slot, @ledger.blocks)
  if need > region - @links[last].end { return none }
  spec block = Span { start: @links[last].end, size: need }
  proof {
    layouts.appending(@ledger.blocks, block)
    ledgers.adding(@ledger, slot, block)
  }

  end = @links[last].end + need
  @links[slot] = Link { before: last, after: head, end }
  @links[last].after = slot
  @links[head].before = slot
  @ledger = proof_only(@ledger.with_block(slot, block))

  end
}

pub inline fn Chain.free(edit self, slot: Slot) -> Freed {
  spec was = old self
  proved require @ledger.held.has(slot)
  claim identical(@ledger, was.ledger.without(slot))
    and was.ledger.held.get(slot)?.size == result.size
  claim result.below.size == 0 or was.has_hole(result.below)
  claim result.above.size == 0 or was.has_hole(result.above)
  claim result.below.owner != result.above.owner and result.joined.owner == result.below.owner
  claim result.joined.size == 0 or result.joined.size > max(result.below.size, result.above.size)
  claim not was.has_hole(result.joined)
  claim every gap: Gap {
    @has_hole(gap)
      == ((gap == result.joined and gap.size > 0)
        or (was.has_hole(gap) and gap != result.below and gap != result.above))
  }

  Link { before, after, end, gap } = @links[slot]
  below = @gap(before)
  size = if after == head { 0 } else { end + gap - below.start }
  proof frees_between(self, slot)
  @links[slot] = Link {}
  @links[after].before = before
  @links[before].after = after
  @links[before].gap = size
  @hole_count += Int(size > 0) - Int(gap > 0) - Int(below.size > 0)
  @ledger = proof_only(@ledger.without(slot))
  proof {
    prove every other in 0..@links.size { is_linked(@links, Slot(other), @ledger) }
  }

  Freed {
    size: end - below.start - below.size,
    below,
    above: Gap { owner: slot, start: end, size: gap },
    joined: Gap { ..below, size },
  }
}

// A free leaves every hole but those of the slot and the one before it, and joins those.
proof fn frees_between(chain: Chain, slot: Slot) {
  spec links = chain.links
  spec blocks = chain.ledger.blocks
  spec rest = chain.ledger.without(slot).blocks

  require chain.ledger.held.has(slot)

  claim slot < links.size
    and is_linked(links, slot, chain.ledger)
    and has_right_gap(links, slot, blocks)
  claim chain.ledger.without(slot).is_valid()
  claim is_in_ring(links, links[slot].before)
    and links[slot].before != slot
    and links[slot].after != slot
  claim links[links[slot].before].end + links[links[slot].before].gap < links[slot].end
  claim top(rest)
    == if links[slot].after == head { links[links[slot].before].end } else { top(blocks) }
  claim every hole: Span {
    if links[slot].after != head
        and hole.start == links[links[slot].before].end
        and end_of(hole) == links[slot].end + links[slot].gap {
      is_hole(rest, hole)
    }
  }

  claim every other: Slot {
    if other < links.size
        and other != slot
        and other != links[slot].before
        and links[other].gap > 0 {
      is_hole(rest, Span { start: links[other].end, size: links[other].gap })
    }
  } by {
    prove has_right_gap(links, other, blocks)
    layouts.holes_are_joined(
      blocks,
      Span { start: links[other].end, size: links[other].gap },
      Span { start: links[other].end, size: links[other].gap },
    )
    prove is_linked(links, other, chain.ledger)
      and is_linked(links, links[other].after, chain.ledger)
    end_apart(chain, slot)
  }

  if chain.ledger.held.get(slot) is some(block) {
    link = links[slot]
    prove is_linked(links, slot, chain.ledger) and has_right_gap(links, slot, blocks)
    prove is_linked(links, link.before, chain.ledger) and has_right_gap(links, link.before, blocks)
    prove is_linked(links, link.after, chain.ledger)
    ledgers.removing(chain.ledger, slot, block)
    lower = links[link.before]
    if chain.ledger.held.get(link.after) is some(next) {
      ledgers.removing(chain.ledger, link.after, next)
    }

    unfold is_hole(blocks, Span { start: lower.end, size: lower.gap })
    unfold is_hole(blocks, Span { start: link.end, size: link.gap })
    layouts.removing(blocks, block)
    layouts.freeing(blocks, block, lower.end, link.end + link.gap)
  }
}

pub inline fn Chain.prefetch(self, slot: Slot) { @links.prefetch(slot) }

pub inline fn Chain.prefetch_neighbors(self, slot: Slot) {
  @links.prefetch(@links[slot].before)
  @links.prefetch(@links[slot].after)
}

// No other hole that's large enough suits the fit better.
pub spec fn Chain.is_choice(self, fit: Fit, need: Units, hole: Gap) -> Bool {
  @has_hole(hole) and hole.size >= need and every other: Gap {
    if @has_hole(other) and other.size >= need {
      not layouts.prefers(fit, other.span(), hole.span())
    }
  }
}

pub proof fn starts_in_gap(chain: Chain, fit: Fit, need: Units, hole: Gap) {
  require chain.is_choice(fit, need, hole)
  claim layouts.start_for(chain.ledger.blocks, fit, need) == hole.start
  claim hole.start + hole.size < top(chain.ledger.blocks)

  has_every_hole(chain)
  layouts.starts_in_hole(chain.ledger.blocks, fit, need, hole.span())
}

pub proof fn starts_on_top(chain: Chain, fit: Fit, need: Units) {
  require every gap: Gap { not chain.has_hole(gap) or gap.size < need }
  claim layouts.start_for(chain.ledger.blocks, fit, need) == top(chain.ledger.blocks)

  has_every_hole(chain)
  layouts.starts_on_top(chain.ledger.blocks, fit, need)
}
