// The quick heaps count in multiples of the alignment. This shows that they lose nothing by it.
// None of this is compiled.
import ./free_list { Fit, Policy, answer }
import ./holes { Span }
import ./layouts { end_of, is_choice, is_hole, is_sound, no_hole_fits, start_for, top, total }

pub spec fn in_bytes(blocks: [Span], alignment: Size) -> [Span] {
  blocks.map(block => scaled(block, alignment))
}

pub spec fn scaled(span: Span, alignment: Size) -> Span {
  Span {
    start: Size(min(times(span.start, alignment), 1 << 56)),
    size: Size(min(times(span.size, alignment), 1 << 56)),
  }
}

pub spec fn times(units: Int, alignment: Size) -> Int {
  opaque

  claim units < 0 or result >= 0

  units * alignment
}

// A request is served at the same address, or refused for the same reason, in units as in bytes.
pub proof fn answers_alike(blocks: [Span], policy: Policy, size: u64, need: u64, region: Size) {
  spec alignment = policy.alignment
  spec in_units = Policy { fit: policy.fit, alignment: 1, header: 0 }

  require is_sound(blocks), top(blocks) <= region / alignment, policy.need(size) == need * alignment

  claim answer(in_bytes(blocks, alignment), policy, size, region)
    == match answer(blocks, in_units, need, Size(region / alignment)) {
      :served(span) => :served(scaled(span, alignment))
      :scattered => :scattered
      :full => :full
    }

  scales(blocks, alignment)
  starts_alike(blocks, policy.fit, need, alignment)
  start = start_for(blocks, policy.fit, need)
  fits_region(start + need, alignment, region)
  fits_region(total(blocks) + need, alignment, region)
}

pub proof fn fits_region(units: Int, alignment: Size, region: Size) {
  require alignment > 0
  claim (times(units, alignment) <= region) == (units <= region / alignment)
}

pub proof fn adds(a: Int, b: Int, alignment: Size) {
  claim times(a + b, alignment) == times(a, alignment) + times(b, alignment)
}

pub proof fn keeps_order(a: Int, b: Int, alignment: Size) {
  about times(a, alignment), times(b, alignment)
  claim alignment == 0 or (a <= b) == (times(a, alignment) <= times(b, alignment))
}

pub spec fn is_scaled(bytes: Span, units: Span, alignment: Size) -> Bool {
  bytes.start == times(units.start, alignment)
    and bytes.size == times(units.size, alignment)
    and end_of(bytes) == times(end_of(units), alignment)
    and (bytes.size > 0) == (units.size > 0)
    and (bytes.start > 0) == (units.start > 0)
}

pub proof fn scales(blocks: [Span], alignment: Size) {
  spec bytes = in_bytes(blocks, alignment)

  require is_sound(blocks), alignment > 0, times(top(blocks), alignment) <= 1 << 56

  claim every at, block in blocks { is_scaled(bytes[at], block, alignment) }

  claim is_sound(bytes) and top(bytes) == times(top(blocks), alignment)
  claim total(bytes) == times(total(blocks), alignment)

  prove times(0, alignment) == 0

  adds_up(blocks, bytes, alignment)
}

proof fn adds_up(blocks: [Span], bytes: [Span], alignment: Size) {
  require bytes.size == blocks.size,
    every at, block in blocks { bytes[at].size == times(block.size, alignment) }
  claim total(bytes) == times(total(blocks), alignment)

  if blocks.last() is some(last) {
    adds_up(blocks[..blocks.size - 1], bytes[..blocks.size - 1], alignment)
  }
}

proof fn scales_hole(blocks: [Span], hole: Span, alignment: Size) {
  spec bytes = in_bytes(blocks, alignment)

  require is_sound(blocks),
    alignment > 0,
    times(top(blocks), alignment) <= 1 << 56,
    end_of(hole) <= top(blocks)

  claim is_scaled(scaled(hole, alignment), hole, alignment)
  claim is_hole(bytes, scaled(hole, alignment)) == is_hole(blocks, hole)

  scales(blocks, alignment)
  unfold is_hole(blocks, hole)
}

// Every hole among the bytes is one among the units.
proof fn comes_from_hole(blocks: [Span], hole: Span, alignment: Size) {
  spec bytes = in_bytes(blocks, alignment)

  require is_sound(blocks),
    alignment > 0,
    times(top(blocks), alignment) <= 1 << 56,
    is_hole(bytes, hole)

  claim any units: Span { is_hole(blocks, units) and is_scaled(hole, units, alignment) }

  scales(blocks, alignment)
  if bytes.find_where(block => block.start == end_of(hole)) is some(above) {
    start = if bytes.find_where(block => end_of(block) == hole.start) is some(below) {
      end_of(blocks[below])
    } else {
      0
    }

    units = Span { start: Size(start), size: Size(blocks[above].start - start) }
    scales_hole(blocks, units, alignment)
  }
}

proof fn starts_alike(blocks: [Span], fit: Fit, need: Int, alignment: Size) {
  spec bytes = in_bytes(blocks, alignment)
  spec wanted = times(need, alignment)

  require is_sound(blocks), alignment > 0, times(top(blocks), alignment) <= 1 << 56

  claim start_for(bytes, fit, wanted) == times(start_for(blocks, fit, need), alignment)

  scales(blocks, alignment)
  layouts.starts_somewhere(blocks, fit, need)
  if no_hole_fits(blocks, need) {
    prove every hole: Span { not is_hole(bytes, hole) or hole.size < wanted } by {
      comes_from_hole(blocks, hole, alignment)
    }
  }

  prove every hole: Span {
    if is_choice(blocks, fit, need, hole) {
      start_for(bytes, fit, wanted) == times(hole.start, alignment)
    }
  } by {
    is_still_chosen(blocks, fit, need, hole, alignment)
  }
}

proof fn is_still_chosen(blocks: [Span], fit: Fit, need: Int, hole: Span, alignment: Size) {
  spec bytes = in_bytes(blocks, alignment)
  spec wanted = times(need, alignment)

  require is_sound(blocks),
    alignment > 0,
    times(top(blocks), alignment) <= 1 << 56,
    is_choice(blocks, fit, need, hole)

  claim start_for(bytes, fit, wanted) == times(hole.start, alignment)

  scales(blocks, alignment)
  scales_hole(blocks, hole, alignment)
  prove every other: Span {
    if is_hole(bytes, other) and other.size >= wanted {
      not layouts.prefers(fit, other, scaled(hole, alignment))
    }
  } by {
    comes_from_hole(blocks, other, alignment)
  }

  layouts.starts_in_hole(bytes, fit, wanted, scaled(hole, alignment))
}

pub proof fn in_any_order(a: [Span], b: [Span], alignment: Size) {
  spec first = in_bytes(a, alignment)
  spec second = in_bytes(b, alignment)

  require layouts.have_same_blocks(a, b), alignment > 0, times(top(b), alignment) <= 1 << 56

  claim layouts.have_same_blocks(first, second)
  claim top(first) == top(second) and total(first) == total(second)
  claim every hole: Span { is_hole(first, hole) == is_hole(second, hole) }

  layouts.in_any_order(a, b)
  scales(a, alignment)
  scales(b, alignment)
  prove every block in a { b.has(block) and second.has(scaled(block, alignment)) }
  prove every block in b { a.has(block) and first.has(scaled(block, alignment)) }
  layouts.in_any_order(first, second)
}
