// The built-in heap. It holds no data, and only decides where each block goes.
//
// A request takes the start of a hole if one is large enough. Otherwise it goes on top, after the
// last block, as in dlmalloc. So the region's size decides whether a request is served, but never
// where. That lets one replay, and one checkpoint, stand for regions of every size.
import sorted { SortedSet }
import ./holes { Holes, Place, Span }

pub type Fit = first | best | worst
pub type Alignment = Size where it.is_power_of_two(), "must be a power of two"
pub data Policy { fit: Fit, alignment: Alignment, header: Size }

// Returns the bytes that a request takes up, or none if that's more than any region has.
pub fn Policy.footprint(self, size: u64) -> Size? {
  claim if result is some(need) {
    least = max(size + @header, 1)
    least <= need < least + @alignment and need % @alignment == 0
  } else {
    size + @header + @alignment > 1 << 56
  }

  unpadded = max(try Size.of(size) + @header, 1)
  Size.of((unpadded + @alignment - 1) & ~(@alignment - 1))
}

pub type Answer =
  | served(Span)
  | scattered  // There are enough free bytes, but not in one piece.
  | full       // There aren't enough free bytes.

pub type FreeList {
  pub readonly policy: Policy,
  // The free space below the top. No two touch, and none touches the top.
  pub readonly holes: Holes,
  by_size: SortedSet<(Size, Size)>,  // Each hole's size and start. Only best fit keeps this.
  pub readonly top: Size = 0,        // The end of the last block.
  pub readonly peak: Size = 0,       // The highest that the top has been.
  pub readonly used: Size = 0,
}

pub fn FreeList.new(policy: Policy) -> FreeList {
  FreeList { policy, holes: Holes(), by_size: SortedSet.new() }
}

pub fn FreeList.allocate(edit self, size: u64, region: Size) -> Answer {
  require @peak <= region

  // A refusal is put down to scattered space only if there are enough free bytes, and to a full
  // heap only if there aren't.
  claim (result is not :full)
    == (@policy.footprint(size) is some(need) and need <= region - old @used)
  claim if result is not :served(_) { identical(self, old self) }

  need = @policy.footprint(size) else return :full
  if need > region - @used { return :full }

  var start = @top
  if @choose_hole(need) is some(place) {
    hole = @holes.at(place)
    start = hole.start
    if hole.size == need {
      @remove_hole(place)
    } else {
      @replace_hole(place, Span { start: start + need, size: hole.size - need })
    }
  } else {
    if need > region - @top { return :scattered }
    @top += need
    @peak = max(@peak, @top)
  }

  @used += need
  :served(Span { start, size: need })
}

// Frees a span that allocate returned, and joins it to the free space on either side.
pub fn FreeList.free(edit self, block: Span) {
  @used -= block.size
  gap = @holes.gap_at(block.start)
  var joined = block, below: Place? = none
  if @holes.hole_before(gap) is some(place) and @holes.at(place).end() == block.start {
    below = place
    joined = @holes.at(place).joined_to(block)
  }

  if block.end() == @top {
    @top = joined.start
    if below is some(place) { @remove_hole(place) }
  } else if @holes.hole_after(gap) is some(above) and @holes.at(above).start == block.end() {
    @replace_hole(above, joined.joined_to(@holes.at(above)))
    if below is some(place) { @remove_hole(place) }
  } else if below is some(place) {
    @replace_hole(place, joined)
  } else {
    @insert_hole(gap, joined)
  }
}

// Returns the smallest region that would have served every request so far, and would now refuse
// this one from scattered space, or none if no region would.
pub fn FreeList.smallest_failing_region(self, size: u64) -> Size? {
  need = try @policy.footprint(size)
  region = try Size.of(max(@peak, @used + need))
  if @holes.largest() < need and region - @top < need { region } else { none }
}

// Lists the holes, and then the space on top.
pub fn FreeList.free_pieces(self, region: Size) -> List<Span> {
  var pieces = @holes.list()
  if @top < region { pieces.push(Span { start: @top, size: region - @top }) }
  pieces
}

// Of holes that suit equally well, each fit takes the lowest.
fn FreeList.choose_hole(self, need: Size) -> Place? {
  match @policy.fit {
    :first => @holes.first_with(need)
    :worst => @holes.first_with(max(need, @holes.largest()))
    :best => {
      (_, start) = try @by_size.iter().at_least((need, 0)).next()
      @holes.hole_after(@holes.gap_at(start))
    }
  }
}

fn FreeList.insert_hole(edit self, gap: Place, hole: Span) {
  proved require @holes.has_gap_at(gap)

  @add_to_index(hole)
  @holes.insert(gap, hole)
}

fn FreeList.replace_hole(edit self, place: Place, hole: Span) {
  @remove_from_index(@holes.at(place))
  @add_to_index(hole)
  @holes.replace(place, hole)
}

fn FreeList.remove_hole(edit self, place: Place) {
  @remove_from_index(@holes.at(place))
  @holes.remove(place)
}

fn FreeList.add_to_index(edit self, hole: Span) {
  if @policy.fit is :best { _ = @by_size.add((hole.size, hole.start)) }
}

fn FreeList.remove_from_index(edit self, hole: Span) {
  if @policy.fit is :best { _ = @by_size.remove((hole.size, hole.start)) }
}
