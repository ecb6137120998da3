// What's left in the heap when a long trace comes to its last request.
import ./holes { Span }
import ./placing { Extent, Units }
import ./playbacks { Mark, Progress }

// A block that's never freed. Its rank is how many of the trace's blocks come before it.
pub data Remnant { rank: Size, extent: Extent }

pub type Ending {
  remnants: List<Remnant>,  // In address order.
  pub readonly marks: List<Mark>,
  pub readonly peak: Units,
}

pub fn Ending.new(take remnants: List<Remnant>, progress: Progress) -> Ending {
  var sorted = remnants
  sorted.sort_by_int(remnant => remnant.extent.start)
  Ending { remnants: sorted, marks: progress.marks, peak: progress.now.peak }
}

// Returns the smallest region that would have served every request so far, and would now refuse
// this one from scattered space, or none if no region would.
pub fn Ending.smallest_failing_region(self, need: Units) -> Size? {
  var top = 0, used = 0
  for remnant in @remnants {
    if remnant.extent.start - top >= need { return none }
    top = remnant.extent.start + remnant.extent.size
    used += remnant.extent.size
  }

  region = max(@peak, used + need)
  if region - top < need { region } else { none }
}

// Lists the free space in bytes, including what's on top.
pub fn Ending.free_pieces(self, alignment: Size, region: Size) -> List<Span> {
  var pieces = List<Span>(), top = 0
  for remnant in @remnants {
    start = remnant.extent.start * alignment
    if start > top { pieces.push(Span { start: top, size: start - top }) }
    top = start + remnant.extent.size * alignment
  }

  if top < region { pieces.push(Span { start: top, size: region - top }) }
  pieces
}
