// What's left in the heap when a long trace comes to its last request.
import ./holes { Span, is_ascending }
import ./layouts { are_free_pieces, end_of, have_same_blocks, is_hole, is_sound, top, total }
import ./placing { Extent, Units }
import ./playbacks { Mark, Progress }
import ./scaling { in_bytes, times }

// A block that's never freed. Its rank is how many of the trace's blocks come before it.
pub data Remnant { rank: Size, extent: Extent }

pub type Ending {
  pub readonly remnants: List<Remnant>,  // In address order.
  marks: List<Mark>,                     // As far as the last block's allocation.
  pub readonly peak: Units,
}

pub spec fn spans_of(remnants: [Remnant]) -> [Span] {
  remnants.map(remnant => remnant.extent.span())
}

pub spec fn Ending.blocks(self) -> [Span] { spans_of(@remnants) }

// The remnants are just these blocks, in address order.
pub spec fn Ending.has_just(self, blocks: [Span]) -> Bool {
  is_ascending(spans_of(@remnants)) and have_same_blocks(spans_of(@remnants), blocks)
}

pub fn Ending.new(take remnants: List<Remnant>, progress: Progress) -> Ending {
  claim if is_sound(spans_of(remnants)) { result.has_just(spans_of(remnants)) }

  spec given = remnants
  var sorted = remnants
  sorted.sort_by_int(remnant => remnant.extent.start)
  proof if is_sound(spans_of(given)) { sorting(given, sorted) }
  marks = progress.marks.filter(mark => mark.blocks < progress.now.blocks)
  Ending { remnants: sorted, marks, peak: progress.now.peak }
}

// Returns the smallest region that would have served every request so far, and would now refuse
// this one from scattered space, or none if no region would.
pub fn Ending.smallest_failing_region(self, need: Units) -> Size? {
  var top = 0, used = 0
  for remnant in @remnants {
    if remnant.extent.start - top >= need { return none }
    top = remnant.extent.start + remnant.extent.size
    used += remnant.extent.size
  }

  region = max(@peak, used + need)
  if region - top < need { region } else { none }
}

// Returns the latest checkpoint that a Replayer would have before the block of this rank.
pub fn Ending.mark_before(self, rank: Size) -> Mark { @marks[@marks_before(rank) - 1] }

fn Ending.marks_before(self, rank: Size) -> Size {
  @marks.partition_point(mark => mark.blocks <= rank)
}

// Later blocks can't move earlier ones, so a trace's first blocks, by themselves, end up just where
// they are here. Only their peak may be unknown, and then it's the lowest that it could be.
pub data Prefix { ending: Ending, is_peak_known: Bool }

pub fn Ending.of_first(self, count: Size) -> Prefix {
  require count > 0

  remnants = @remnants.filter(remnant => remnant.rank < count)
  top = remnants.last().map(last => last.extent.start + last.extent.size) else 0
  peak = max(@mark_before(count).peak, top)
  later_peak = @marks.get(@marks_before(count))?.peak else @peak
  Prefix {
    ending: Ending { remnants, marks: @marks[..@marks_before(count - 1)], peak },
    is_peak_known: peak == later_peak,
  }
}

// Lists the free space in bytes, including what's on top.
pub fn Ending.free_pieces(self, alignment: Size, region: Size) -> List<Span> {
  spec units = spans_of(@remnants)
  spec blocks = in_bytes(units, alignment)
  spec is_real = @has_just(units) and alignment > 0 and times(top(units), alignment) <= region
  claim if is_real { are_free_pieces(result, blocks, region) }

  proof if is_real { scaling.scales(units, alignment) }
  var pieces = List<Span>(), end = 0
  for at, remnant in @remnants {
    invariant if is_real {
      are_free_pieces(pieces, blocks[..at], end) and end == top(blocks[..at])
    }

    start = remnant.extent.start * alignment
    size = remnant.extent.size * alignment
    proof if is_real {
      unfold times(remnant.extent.start, alignment)
      unfold times(remnant.extent.size, alignment)
      prove blocks[at] == Span { start: Size(start), size: Size(size) }
      prove every i in 0..at { end_of(blocks[i]) <= blocks[at].start } by {
        prove end_of(units[i]) <= units[at].start
      }

      comes_next(pieces, blocks[..at], blocks[at])
    }

    if start > end { pieces.push(Span { start: end, size: start - end }) }
    end = start + size
  }

  proof if is_real { ends_with_top(pieces, blocks, region) }
  if end < region { pieces.push(Span { start: end, size: region - end }) }
  pieces
}

spec fn with_gap(pieces: [Span], from: Int, to: Size) -> [Span] {
  if 0 <= from < to { pieces + [Span { start: Size(from), size: Size(to - from) }] } else { pieces }
}

proof fn ends_with_top(pieces: [Span], blocks: [Span], region: Size) {
  require is_sound(blocks), are_free_pieces(pieces, blocks, top(blocks)), top(blocks) <= region
  claim are_free_pieces(with_gap(pieces, top(blocks), region), blocks, region)
}

proof fn comes_next(pieces: [Span], blocks: [Span], block: Span) {
  require is_sound(blocks), are_free_pieces(pieces, blocks, top(blocks))
  require block.size > 0, every other in blocks { end_of(other) <= block.start }
  claim top(blocks + [block]) == end_of(block)
  claim are_free_pieces(with_gap(pieces, top(blocks), block.start), blocks + [block], end_of(block))

  ends_with_top(pieces, blocks, block.start)
  layouts.skipping_ahead(blocks, block)
}

proof fn sorting(remnants: [Remnant], sorted: [Remnant]) {
  require is_sound(spans_of(remnants)), is_permutation(sorted, remnants)
  require every j in 0..sorted.size {
    every i in 0..j { sorted[i].extent.start <= sorted[j].extent.start }
  }

  claim is_ascending(spans_of(sorted)) and have_same_blocks(spans_of(sorted), spans_of(remnants))

  permutation_map(sorted, remnants, remnant => remnant.extent.span())
}
