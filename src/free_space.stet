// The plain heap's holes, and the choice among them.
import sorted { SortedMap }
import ./free_list { Fit }
import ./holes { Cursor, Holes, Span, is_ascending }
import ./layouts { prefers }

pub type FreeSpace {
  pub readonly fit: Fit,
  pub readonly holes: Holes,
  by_size: SortedMap<(Size, Size), ()>,  // Each hole's size and start. Only best fit keeps this.
}
  claim is_ascending(@holes.items()) and @by_size.is_valid()
  claim if @fit is :best {
    every hole: Span {
      @by_size.has((hole.size, hole.start)) == @holes.items().has(hole)
    }
  }

pub spec fn FreeSpace.items(self) -> [Span] { @holes.items() }

pub fn FreeSpace.new(fit: Fit) -> FreeSpace {
  claim result.fit == fit and result.items() == []

  FreeSpace { fit, holes: Holes(), by_size: SortedMap.new() }
}

pub fn FreeSpace.choose(self, need: Size) -> Cursor? {
  require need > 0
  claim if result is some(cursor) {
    at = @holes.index(cursor)
    0 <= at < @items().size
      and @items()[at].size >= need
      and every other in @items() { other.size < need or not prefers(@fit, other, @items()[at]) }
  } else {
    every hole in @items() { hole.size < need }
  }

  match @fit {
    :first => @holes.first_with(need)
    :worst => @holes.first_with(max(need, @holes.largest()))
    :best => {
      hole = try @smallest(need)
      @holes.hole_after(@holes.gap_at(hole.start))
    }
  }
}

fn FreeSpace.smallest(self, need: Size) -> Span? {
  proved require @fit is :best
  claim if result is some(hole) { @items().has(hole) and hole.size >= need }
  claim every other in @items() {
    other.size < need or (result is some(hole) and not prefers(:best, other, hole))
  } by {
    prove @by_size.has((other.size, other.start))
  }

  entry = try @by_size.iter().at_least((need, 0)).next()
  hole = Span { start: entry.key.1, size: entry.key.0 }
  hole
}

pub fn FreeSpace.insert(edit self, gap: Cursor, hole: Span) {
  spec at = (old @holes).index(gap)
  proved require @holes.has_gap_at(gap)
  proved require every i, other in @items() {
    if i < at { other.start < hole.start } else { other.start > hole.start }
  }

  claim @fit == old @fit
  claim every other: Span {
    @items().has(other) == (other == hole or (old @items()).has(other))
  }

  claim 0 <= at <= (old @items()).size
  claim @items() == (old @items())[..at] + [hole] + (old @items())[at..]

  if @fit is :best { _ = @by_size.put((hole.size, hole.start), ()) }
  @holes.insert(gap, hole)
}

// The new hole has to start between the old one's neighbors.
pub fn FreeSpace.replace(edit self, cursor: Cursor, hole: Span) {
  spec at = (old @holes).index(cursor)
  proved require every i, other in @items() {
    i == at or if i < at { other.start < hole.start } else { other.start > hole.start }
  }

  claim @fit == old @fit
  claim 0 <= at < (old @items()).size and @items() == (old @items()).with_item_at(at, hole)
  claim every other: Span {
    @items().has(other)
      == (other == hole or ((old @items()).has(other) and other != (old @items())[at]))
  }

  claim every other: Cursor { @holes.index(other) == (old @holes).index(other) }

  gone = @holes.at(cursor)
  if @fit is :best {
    _ = @by_size.remove((gone.size, gone.start))
    _ = @by_size.put((hole.size, hole.start), ())
  }

  @holes.replace(cursor, hole)
}

pub fn FreeSpace.remove(edit self, cursor: Cursor) {
  spec at = (old @holes).index(cursor)
  claim @fit == old @fit
  claim 0 <= at < (old @items()).size and @items() == (old @items()).without(at)
  claim every other: Span {
    @items().has(other) == ((old @items()).has(other) and other != (old @items())[at])
  }

  gone = @holes.at(cursor)
  if @fit is :best { _ = @by_size.remove((gone.size, gone.start)) }
  @holes.remove(cursor)
}
