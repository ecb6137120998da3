// What's left in the heap when a long trace comes to its last request.
import ./holes { Span }
import ./placing { Extent, Units }
import ./playbacks { Mark, Progress }

// A block that's never freed. Its rank is how many of the trace's blocks come before it.
pub data Remnant { rank: Size, extent: Extent }

pub type Ending {
  remnants: List<Remnant>,  // In address order.
  marks: List<Mark>,        // As far as the last block's allocation.
  pub readonly peak: Units,
}

pub fn Ending.new(take remnants: List<Remnant>, progress: Progress) -> Ending {
  var sorted = remnants
  sorted.sort_by_int(remnant => remnant.extent.start)
  marks = progress.marks.filter(mark => mark.blocks < progress.now.blocks)
  Ending { remnants: sorted, marks, peak: progress.now.peak }
}

// Returns the smallest region that would have served every request so far, and would now refuse
// this one from scattered space, or none if no region would.
pub fn Ending.smallest_failing_region(self, need: Units) -> Size? {
  var top = 0, used = 0
  for remnant in @remnants {
    if remnant.extent.start - top >= need { return none }
    top = remnant.extent.start + remnant.extent.size
    used += remnant.extent.size
  }

  region = max(@peak, used + need)
  if region - top < need { region } else { none }
}

// Returns the latest checkpoint that a Replayer would have before the block of this rank.
pub fn Ending.mark_before(self, rank: Size) -> Mark { @marks[@marks_before(rank) - 1] }

fn Ending.marks_before(self, rank: Size) -> Size {
  @marks.partition_point(mark => mark.blocks <= rank)
}

// Later blocks can't move earlier ones, so a trace's first blocks, by themselves, end up just where
// they are here. Only their peak may be unknown, and then it's the lowest that it could be.
pub data Prefix { ending: Ending, is_peak_known: Bool }

pub fn Ending.of_first(self, count: Size) -> Prefix {
  require count > 0

  remnants = @remnants.filter(remnant => remnant.rank < count)
  top = remnants.last().map(last => last.extent.start + last.extent.size) else 0
  peak = max(@mark_before(count).peak, top)
  later_peak = @marks.get(@marks_before(count))?.peak else @peak
  Prefix {
    ending: Ending { remnants, marks: @marks[..@marks_before(count - 1)], peak },
    is_peak_known: peak == later_peak,
  }
}

// Lists the free space in bytes, including what's on top.
pub fn Ending.free_pieces(self, alignment: Size, region: Size) -> List<Span> {
  var pieces = List<Span>(), top = 0
  for remnant in @remnants {
    start = remnant.extent.start * alignment
    if start > top { pieces.push(Span { start: top, size: start - top }) }
    top = start + remnant.extent.size * alignment
  }

  if top < region { pieces.push(Span { start: top, size: region - top }) }
  pieces
}
