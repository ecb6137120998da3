// What a heap is meant to do, in terms of its blocks alone. Nothing here is counted or stored, so
// nothing can get out of step: the holes, the top and the bytes in use all follow from where the
// blocks are. None of this is compiled.
import ./free_list { Fit }
import ./holes { Span, is_ascending }

pub spec fn end_of(span: Span) -> Int { span.start + span.size }

pub spec fn are_apart(a: Span, b: Span) -> Bool { end_of(a) <= b.start or end_of(b) <= a.start }

// No block is empty, and no two overlap.
pub spec fn is_sound(blocks: [Span]) -> Bool {
  every j, block in blocks {
    block.size > 0 and every i in 0..j { are_apart(blocks[i], block) }
  }
}

pub spec fn total(spans: [Span]) -> Int { spans.sum(span => span.size) }

// The end of the highest block.
pub spec fn top(blocks: [Span]) -> Int {
  opaque

  claim result >= 0 and every block in blocks { end_of(block) <= result }
  claim result == 0 or any block in blocks { end_of(block) == result }

  last = blocks.last() else return 0
  max(top(blocks[..blocks.size - 1]), end_of(last))
}

// A hole is all the free space between a block and the one below it, or address 0.
pub spec fn is_hole(blocks: [Span], hole: Span) -> Bool {
  opaque

  hole.size > 0
    and (every block in blocks { are_apart(block, hole) })
    and (hole.start == 0 or any block in blocks { end_of(block) == hole.start })
    and (any block in blocks { block.start == end_of(hole) })
}

// Of holes that suit equally well, each fit takes the lowest.
pub spec fn prefers(fit: Fit, a: Span, b: Span) -> Bool {
  if fit is :first or a.size == b.size { return a.start < b.start }
  if fit is :best { a.size < b.size } else { a.size > b.size }
}

pub spec fn is_choice(blocks: [Span], fit: Fit, need: Int, hole: Span) -> Bool {
  is_hole(blocks, hole) and hole.size >= need and every other: Span {
    if is_hole(blocks, other) and other.size >= need { not prefers(fit, other, hole) }
  }
}

pub spec fn no_hole_fits(blocks: [Span], need: Int) -> Bool {
  every hole: Span { not is_hole(blocks, hole) or hole.size < need }
}

// Where a new block goes: at the start of the hole that the fit chooses, or else on top.
pub spec fn start_for(blocks: [Span], fit: Fit, need: Int) -> Int {
  opaque

  claim result >= 0

  gaps = blocks.map(block => gap_below(blocks, block))
  at = gaps.find_where(gap => is_choice(blocks, fit, need, gap)) else return top(blocks)
  gaps[at].start
}

pub spec fn gap_below(blocks: [Span], block: Span) -> Span {
  start = min(top(blocks.filter(other => end_of(other) <= block.start)), block.start)
  Span { start: Size(start), size: Size(block.start - start) }
}

pub spec fn without_block(blocks: [Span], block: Span) -> [Span] {
  at = blocks.find_where(other => other == block) else return blocks
  blocks.without(at)
}

// The pieces are the holes and the space on top, each once, and add up to all the free bytes.
pub spec fn are_free_pieces(pieces: [Span], blocks: [Span], region: Int) -> Bool {
  is_ascending(pieces) and total(pieces) == region - total(blocks) and every piece: Span {
    is_on_top = piece.size > 0 and piece.start == top(blocks) and end_of(piece) == region
    pieces.has(piece) == (is_on_top or is_hole(blocks, piece))
  }
}

// The rest of this file is lemmas.

// Holes never touch each other or the top, which is what it means for them to be joined.
pub proof fn holes_are_joined(blocks: [Span], a: Span, b: Span) {
  require is_sound(blocks), is_hole(blocks, a), is_hole(blocks, b)
  claim a == b or end_of(a) < b.start or end_of(b) < a.start
  claim a.size > 0 and end_of(a) < top(blocks)
}

pub proof fn are_listed(blocks: [Span]) {
  require is_sound(blocks)
  claim every hole: Span {
    not is_hole(blocks, hole) or blocks.map(block => gap_below(blocks, block)).has(hole)
  } by {
    is_listed(blocks, hole)
  }
}

proof fn is_listed(blocks: [Span], hole: Span) {
  require is_sound(blocks), is_hole(blocks, hole)
  claim blocks.map(block => gap_below(blocks, block)).has(hole)
}

pub proof fn starts_in_hole(blocks: [Span], fit: Fit, need: Int, hole: Span) {
  require is_sound(blocks), is_choice(blocks, fit, need, hole)
  claim start_for(blocks, fit, need) == hole.start

  is_listed(blocks, hole)
}

pub proof fn starts_on_top(blocks: [Span], fit: Fit, need: Int) {
  require no_hole_fits(blocks, need)
  claim start_for(blocks, fit, need) == top(blocks)
}

// A block goes on top only if no hole fits.
pub proof fn starts_somewhere(blocks: [Span], fit: Fit, need: Int) {
  require is_sound(blocks)

  spec start = start_for(blocks, fit, need)
  claim if no_hole_fits(blocks, need) {
    start == top(blocks)
  } else {
    start + need < top(blocks)
      and any hole: Span { is_choice(blocks, fit, need, hole) and hole.start == start }
  }

  gaps = blocks.map(block => gap_below(blocks, block))
  prove every hole: Span { not is_hole(blocks, hole) or gaps.has(hole) }

  if favorite(gaps, blocks, fit, need) is some(hole) { starts_in_hole(blocks, fit, need, hole) }
}

spec fn favorite(gaps: [Span], blocks: [Span], fit: Fit, need: Int) -> Span? {
  claim if result is some(hole) { is_hole(blocks, hole) and hole.size >= need }
  claim every gap in gaps {
    if is_hole(blocks, gap) and gap.size >= need {
      result is some(hole) and not prefers(fit, gap, hole)
    }
  }

  last = try gaps.last()
  earlier = favorite(gaps[..gaps.size - 1], blocks, fit, need)
  if not is_hole(blocks, last) or last.size < need { return earlier }
  if earlier is some(hole) and prefers(fit, hole, last) { hole } else { last }
}

pub proof fn cutting(blocks: [Span], hole: Span, block: Span) {
  require is_sound(blocks), is_hole(blocks, hole)
  require block.start == hole.start, 0 < block.size <= hole.size
  claim is_sound(blocks + [block]) and top(blocks + [block]) == top(blocks)
  claim end_of(hole) < top(blocks)
  claim every other: Span {
    is_left = other.size > 0 and other.start == end_of(block) and end_of(other) == end_of(hole)
    is_hole(blocks + [block], other) == (is_left or (is_hole(blocks, other) and other != hole))
  }
}

pub proof fn appending(blocks: [Span], block: Span) {
  require is_sound(blocks), block.start == top(blocks), block.size > 0
  claim is_sound(blocks + [block]) and top(blocks + [block]) == end_of(block)
  claim every other: Span { is_hole(blocks + [block], other) == is_hole(blocks, other) }
}

pub proof fn placing(blocks: [Span], fit: Fit, block: Span) {
  require is_sound(blocks), block.size > 0, block.start == start_for(blocks, fit, block.size)
  claim is_sound(blocks + [block]) and top(blocks + [block]) == max(top(blocks), end_of(block))

  // It's at the start of a hole or on top, and no other block is in either.
  starts_somewhere(blocks, fit, block.size)
}

pub proof fn removing(blocks: [Span], block: Span) {
  require is_sound(blocks), blocks.has(block)

  spec rest = without_block(blocks, block)
  claim is_sound(rest) and total(rest) == total(blocks) - block.size
  claim every other: Span { rest.has(other) == (blocks.has(other) and other != block) }
  claim every other in rest { are_apart(other, block) }
}

// The free space that touches a block reaches down to `low` and up to `high`.
pub spec fn is_surrounded(blocks: [Span], block: Span, low: Int, high: Int) -> Bool {
  0 <= low <= block.start
    and end_of(block) <= high
    and (every other in blocks {
      other == block or end_of(other) <= low or other.start >= high
    })
    and (low == 0 or any other in blocks { end_of(other) == low })
    and (high == end_of(block) == top(blocks) or any other in blocks { other.start == high })
}

pub proof fn freeing(blocks: [Span], block: Span, low: Int, high: Int) {
  require is_sound(blocks), blocks.has(block), is_surrounded(blocks, block, low, high)

  spec rest = without_block(blocks, block)
  spec is_last = end_of(block) == top(blocks)
  claim top(rest) == if is_last { low } else { top(blocks) }
  claim every other: Span {
    is_joined = not is_last and other.start == low and end_of(other) == high
    touches = end_of(other) == block.start or other.start == end_of(block)
    is_hole(rest, other) == (is_joined or (is_hole(blocks, other) and not touches))
  } by {
    unfold is_hole(rest, other)
    unfold is_hole(blocks, other)
    cases is_hole(rest, other), is_hole(blocks, other)
  }

  removing(blocks, block)
}

// A block's surroundings can be found from the holes alone.
pub proof fn surroundings(blocks: [Span], block: Span, below: Span?, above: Span?) {
  require is_sound(blocks), blocks.has(block), top(blocks) <= 1 << 56
  require if below is some(hole) {
    is_hole(blocks, hole) and end_of(hole) == block.start
  } else {
    every hole: Span { not is_hole(blocks, hole) or end_of(hole) != block.start }
  }

  require if above is some(hole) {
    is_hole(blocks, hole) and hole.start == end_of(block)
  } else {
    every hole: Span { not is_hole(blocks, hole) or hole.start != end_of(block) }
  }

  spec low = block.start - (below?.size else 0)
  spec high = end_of(block) + (above?.size else 0)
  claim is_surrounded(blocks, block, low, high)

  removing(blocks, block)
  gap = gap_below(blocks, block)
  is_gap(blocks, block)
  unfold is_hole(blocks, below else gap)
  if above is some(hole) { unfold is_hole(blocks, hole) }
  if above is none and end_of(block) < top(blocks) { has_next(blocks, block, top(blocks)) }
}

proof fn is_gap(blocks: [Span], block: Span) {
  require is_sound(blocks), blocks.has(block)

  spec gap = gap_below(blocks, block)
  claim end_of(gap) == block.start and (gap.size == 0 or is_hole(blocks, gap))
  claim gap.start == 0 or any other in blocks { end_of(other) == gap.start }
  claim every other in blocks { are_apart(other, gap) }
}

// Going down from any higher block leads to one that follows this block, or to a hole that does.
proof fn has_next(blocks: [Span], block: Span, end: Int) {
  require is_sound(blocks), blocks.has(block), end_of(block) < end
  require any other in blocks { end_of(other) == end }
  decreases end
  claim (any other in blocks { other.start == end_of(block) })
    or any hole: Span { is_hole(blocks, hole) and hole.start == end_of(block) }

  if blocks.first_where(other => end_of(other) == end) is some(higher) {
    gap = gap_below(blocks, higher)
    is_gap(blocks, higher)
    if end_of(block) < gap.start { has_next(blocks, block, gap.start) }
  }
}

pub proof fn fit_below_top(blocks: [Span]) {
  require is_sound(blocks)
  decreases blocks.size
  claim total(blocks) <= top(blocks)

  if blocks.first_where(block => end_of(block) == top(blocks)) is some(highest) {
    removing(blocks, highest)
    fit_below_top(without_block(blocks, highest))
  }
}

// A block that's put past the top leaves a hole below it.
pub proof fn skipping_ahead(blocks: [Span], block: Span) {
  require is_sound(blocks), block.start >= top(blocks), block.size > 0
  claim is_sound(blocks + [block]) and top(blocks + [block]) == end_of(block)
  claim every other: Span {
    is_skipped = other.size > 0 and other.start == top(blocks) and end_of(other) == block.start
    is_hole(blocks + [block], other) == (is_skipped or is_hole(blocks, other))
  }
}

pub spec fn have_same_blocks(a: [Span], b: [Span]) -> Bool {
  is_sound(a) and is_sound(b) and every block: Span { a.has(block) == b.has(block) }
}

// The order in which the blocks are listed doesn't matter.
pub proof fn in_any_order(a: [Span], b: [Span]) {
  require have_same_blocks(a, b)
  claim top(a) == top(b) and total(a) == total(b)
  claim every hole: Span { is_hole(a, hole) == is_hole(b, hole) }

  prove every block in a { b.has(block) }
  prove every block in b { a.has(block) }

  add_up_alike(a, b)
}

proof fn add_up_alike(a: [Span], b: [Span]) {
  require have_same_blocks(a, b)
  decreases a.size
  claim total(a) == total(b)

  if a.first() is some(block) {
    add_up_alike(without_block(a, block), without_block(b, block))
  } else {
    // Neither has any blocks.
    prove b.size == 0 or a.has(b[0])
  }
}
