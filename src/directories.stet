// The branches of first fit's B-tree. They lead to the lowest page that has a large enough run.
import ./frames { Frame, Link, Range, Split, endless, reads_lane, reads_parent }
import ./placing { Units }
import ./rows { Row, first_at_least, lanes, with_lane }

pub type Directory {
  pub readonly frame: Frame,
  largest: List<Row>,  // By branch, the size of the largest run below each child.
  pub readonly sizes: ProofOnly<List<Units>>,  // The same, by page.
}

pub spec fn Directory.is_valid(self) -> Bool {
  @frame.is_valid(none) and @frame.has_room(-1) and are_apart(@frame) and @is_right_except(-1)
}

// No two pages cover the same address.
pub spec fn are_apart(frame: Frame) -> Bool {
  every a in 0..frame.bounds.size {
    frame.range(a).low < frame.range(a).high and every b in 0..frame.bounds.size {
      a == b
        or frame.range(a).high <= frame.range(b).low
        or frame.range(b).high <= frame.range(a).low
    }
  }
}

pub spec fn Directory.size(self, page: Int) -> Int { @sizes.get(page) else 0 }

spec fn Directory.most(self, level: Int, node: Int) -> Int {
  if level == 0 {
    @size(node)
  } else if 0 <= node < @largest.size {
    most_of(@largest[node])
  } else {
    0
  }
}

spec fn most_of(row: Row) -> Int {
  opaque

  claim rows.is_largest(row, result)

  most_among(row)
}

spec fn most_among(sizes: [u32]) -> Int {
  claim result >= 0 and every size in sizes { size <= result }
  claim sizes.size == 0 or any size in sizes { size == result }

  last = sizes.last() else return 0
  max(most_among(sizes[..sizes.size - 1]), Int(last))
}

spec fn Directory.noted(self, branch: Int, lane: Int) -> Int {
  if 0 <= branch < @largest.size and 0 <= lane < lanes { @largest[branch][lane] } else { 0 }
}

// What a lane should say.
spec fn Directory.wanted(self, branch: Int, lane: Int) -> Int {
  if not @frame.is_used(branch, lane) { return 0 }
  @most(@frame.level(branch) - 1, @frame.child_at(branch, lane))
}

spec fn Directory.is_right(self, branch: Int, lane: Int) -> Bool {
  opaque

  @noted(branch, lane) == @wanted(branch, lane)
}

spec fn Directory.is_right_except(self, link: Int) -> Bool {
  @largest.size == @frame.lows.size and @sizes.size == @frame.bounds.size and every branch: u32 {
    every lane: u32 {
      (lane < lanes and branch * lanes + lane == link) or @is_right(branch, lane)
    }
  }
}

pub fn Directory.new() -> Directory {
  claim result.is_valid() and result.sizes == [endless]
  claim result.frame.range(0) == Range { low: 0, reach: endless, high: endless }

  Directory {
    frame: Frame(),
    largest: [rows.starting_with(endless, 0)],
    sizes: proof_only([endless]),
  }
}

// Returns the lowest page that has a run of this size or more. There has to be one.
pub inline fn Directory.first_with(self, need: Units) -> u32 {
  proved require @is_valid(), need > 0
  claim result < @sizes.size and @size(result) >= need
  claim @are_below(0, @frame.range(result).low, need)

  @descend(@frame.root, @frame.depth, need)
}

// The pages that start from one address up to another have no run this large.
pub spec fn Directory.are_below(self, from: Int, to: Int, limit: Int) -> Bool {
  every page in 0..@sizes.size {
    not from <= @frame.range(page).low < to or @size(page) < limit
  }
}

inline fn Directory.descend(self, top: u32, level: Size, need: Units) -> u32 {
  spec from = @frame.low(level, top)
  proved require @is_valid(), need > 0, @frame.has_node(level, top), level > 0 or @size(top) >= need
  claim result < @sizes.size and @size(result) >= need and @frame.range(result).low >= from
  claim @are_below(from, @frame.range(result).low, need)

  var node = top
  for gone in 0..level {
    invariant @frame.has_node(level - gone, node) and (gone < level or @size(node) >= need)
    invariant from <= @frame.low(level - gone, node)
      and @are_below(from, @frame.low(level - gone, node), need)

    lane = first_at_least(@largest[node], need)
    child = @frame.children[node][lane]
    proof {
      unfold @is_right(node, lane)
      reads_lane(@frame, node, lane, none)
      passes_lanes(self, node, 0, lane, need)
    }

    node = child
  }

  node
}

// Returns the next page that has a run. There has to be one.
pub inline fn Directory.next_with_runs(self, page: u32) -> u32 {
  spec from = @frame.range(page).high
  proved require @is_valid(), page < @sizes.size
  proved require any later in 0..@sizes.size {
    @frame.range(later).low >= from and @size(later) > 0
  }

  claim result < @sizes.size and @size(result) > 0 and @frame.range(result).low >= from
  claim @are_below(from, @frame.range(result).low, 1)

  var link = @frame.bounds[page].link, level: Size = 0
  proof leads_up(self, 0, page)
  loop {
    invariant @frame.is_used(link / lanes, link % lanes) and @frame.level(link / lanes) == level + 1
    invariant from <= @frame.high_at(link / lanes, link % lanes)
    invariant @are_below(from, @frame.high_at(link / lanes, link % lanes), 1)

    branch = link / lanes
    if rows.next_nonzero(@largest[branch], link % lanes) is some(lane) {
      proof {
        prove @is_right(branch, lane)
        reads_lane(@frame, branch, lane, none)
        passes_lanes(self, branch, link % lanes + 1, lane, 1)
      }

      return @descend(@frame.children[branch][lane], level, 1)
    }

    proof {
      passes_lanes(self, branch, link % lanes + 1, lanes, 1)
      is_within_bounds(self)
      leads_up(self, level + 1, branch)
    }

    link = @frame.links[branch]
    level += 1
  }
}

// Tells the branches above a page the size of its largest run.
pub inline fn Directory.set_largest(edit self, page: u32, size: Units) {
  proved require @is_valid(), page < @sizes.size
  claim @is_valid()
    and identical(@frame, old @frame)
    and @sizes == (old @sizes).with_item_at(page, size)

  var largest = size, link = @frame.bounds[page].link
  @note_size(page, size)
  for level in 1..@frame.depth {
    invariant @is_due(link, level) and @wanted(link / lanes, link % lanes) == largest

    // Leaving out the changed lane lets every level's work overlap.
    row = @largest[link / lanes]
    others = rows.largest(with_lane(row, link % lanes, 0))
    @write_row(link, with_lane(row, link % lanes, largest))
    largest = max(largest, others)
    link = @frame.links[link / lanes]
  }

  @write_row(link, with_lane(@largest[link / lanes], link % lanes, largest))
}

// The same, for a size that's no smaller than before.
pub inline fn Directory.raise_largest(edit self, page: u32, size: Units) {
  proved require @is_valid(), page < @sizes.size, size >= @size(page)
  claim @is_valid()
    and identical(@frame, old @frame)
    and @sizes == (old @sizes).with_item_at(page, size)

  var link = @frame.bounds[page].link
  @note_size(page, size)
  for gone in 0..@frame.depth {
    invariant if gone < @frame.depth {
      @is_due(link, gone + 1)
        and @wanted(link / lanes, link % lanes) == max(size, @noted(link / lanes, link % lanes))
    } else {
      @is_right_except(-1)
    }

    row = @largest[link / lanes]
    var raised = with_lane([0; lanes], link % lanes, size)
    for k in 0..lanes { raised[k] = max(raised[k], row[k]) }
    @write_row(link, raised)
    link = @frame.links[link / lanes]
  }
}

// Only this lane, of a branch at this level, may be out of date.
spec fn Directory.is_due(self, link: Int, level: Int) -> Bool {
  @frame.is_used(link / lanes, link % lanes)
    and @frame.level(link / lanes) == level
    and @is_right_except(link)
}

// This does nothing at run time.
inline fn Directory.note_size(edit self, page: u32, size: Units) {
  spec link = old @frame.link(0, page)
  proved require @is_valid(), page < @sizes.size
  claim identical(@frame, old @frame) and @sizes == (old @sizes).with_item_at(page, size)
  claim @is_due(link, 1) and @wanted(link / lanes, link % lanes) == size
  claim @noted(link / lanes, link % lanes) == (old self).size(page)

  @sizes = proof_only(@sizes.with_item_at(page, size))
}

// Brings a lane up to date, which may leave its branch's own lane out of date.
inline fn Directory.write_row(edit self, link: Link, row: Row) {
  spec index = link / lanes
  spec level = old @frame.level(index)
  spec above = old @frame.link(1, index)
  proved require @frame.is_valid(none), @is_due(link, level)
  proved require every k in 0..lanes {
    row[k] == if k == link % lanes { @wanted(index, k) } else { @noted(index, k) }
  }

  claim identical(@frame, old @frame)
    and @sizes == old @sizes
    and index < @largest.size
    and @largest[index] == row
  claim if level == @frame.depth {
    @is_right_except(-1)
  } else {
    @is_due(above, level + 1)
      and @wanted(above / lanes, above % lanes) == most_of(row)
      and @noted(above / lanes, above % lanes) == (old self).most(level, index)
  }

  @largest[link / lanes] = row
  proof {
    reads_parent(@frame, Size(level), index, none)
    prove level == @frame.depth or (old self).is_right(u32(above / lanes), u32(above % lanes))
    prove every branch: u32 {
      every lane: u32 {
        (level < @frame.depth and lane < lanes and branch * lanes + lane == above)
          or @is_right(branch, lane)
      }
    } by {
      reads_lane(@frame, branch, lane, none)
    }
  }
}

pub inline fn Directory.set_reach(edit self, page: u32, reach: Units) {
  spec was = old @frame
  proved require @is_valid()
  claim @is_valid() and @sizes == old @sizes
  claim every other in 0..@sizes.size {
    @frame.range(other)
      == if other == page { Range { ..was.range(page), reach } } else { was.range(other) }
  }

  @frame.set_reach(page, reach)
}

// The largest run in each half of a page or a branch that was split.
pub data Halves { lower: Units, upper: Units }

// Gives the part of a page's range that's past the boundary to a new page, which comes last.
pub fn Directory.split_page(edit self, page: u32, boundary: Units, halves: Halves) {
  spec was = old @frame
  spec range = was.range(page)
  proved require @is_valid(), page < @sizes.size, range.low < boundary < range.high
  proved require max(halves.lower, halves.upper) == @size(page)
  claim @is_valid() and @sizes == (old @sizes).with_item_at(page, halves.lower) + [halves.upper]
  claim @frame.range(was.bounds.size) == Range { ..range, low: boundary }
  claim every other in 0..was.bounds.size {
    @frame.range(other)
      == if other == page {
        Range { low: range.low, reach: boundary, high: boundary }
      } else {
        was.range(other)
      }
  }

  proof leads_up(self, 0, page)
  split = @frame.halve_page(page, boundary)
  @sizes = proof_only(@sizes.with_item_at(page, halves.lower) + [halves.upper])
  spec link = was.link(0, page)
  prove every branch: u32 {
    every lane: u32 {
      (lane < lanes and branch * lanes + lane == link) or @is_right(branch, lane)
    }
  } by {
    reads_lane(was, branch, lane, none)
  }

  @add_child(split, halves)
}

// Only the lane of the split's lower half is out of date, and it still speaks for both halves.
spec fn Directory.awaits(self, split: Split, halves: Halves) -> Bool {
  link = @frame.link(split.level, split.lower)
  @frame.is_valid(split)
    and @frame.has_room(-1)
    and @is_right_except(link)
    and halves.lower == @most(split.level, split.lower)
    and halves.upper == @most(split.level, split.upper)
    and @noted(link / lanes, link % lanes) == max(halves.lower, halves.upper)
}

// Each parent that this fills is split in its turn.
fn Directory.add_child(edit self, split: Split, halves: Halves) {
  proved require @awaits(split, halves)
  claim @frame.is_valid(none) and @frame.has_room(-1) and @is_right_except(-1)
  claim @frame.has_ranges_of(old @frame) and @sizes == old @sizes

  index = @insert_lane(split, halves)
  if @frame.lows[index][lanes - 1] == rows.unused { return }
  if split.level + 1 == @frame.depth { @grow(index) }
  (next, next_halves) = @halve_branch(index, split.level + 1)
  @add_child(next, next_halves)
}

// Returns the branch that the upper half has joined.
fn Directory.insert_lane(edit self, split: Split, halves: Halves) -> u32 {
  spec was = old self
  proved require @awaits(split, halves)
  claim @frame.is_valid(none) and @frame.has_room(result) and @is_right_except(-1)
  claim @frame.has_ranges_of(was.frame) and @sizes == was.sizes
  claim @frame.level(result) == split.level + 1 <= @frame.depth

  proof reads_parent(@frame, split.level, split.lower, split)
  link = @frame.add_child(split)
  (index, at) = (link / lanes, link % lanes)
  @largest[index][at] = halves.lower
  rows.insert(edit @largest[index], at + 1, halves.upper)
  proof {
    prove was.is_right(index, lanes - 1)
    prove every k in 0..lanes { was.largest[index][k] <= most_of(@largest[index]) }

    prove every branch: u32 {
      every lane: u32 { @is_right(branch, lane) }
    } by {
      from = lane - Int(branch == index and lane > at)
      prove (branch == index and from == at) or was.is_right(branch, u32(from))
    }
  }

  index
}

fn Directory.grow(edit self, root: u32) {
  spec was = old self
  proved require @frame.is_valid(none),
    @frame.has_room(root),
    @is_right_except(-1),
    @frame.level(root) == @frame.depth
  claim @frame.is_valid(none) and @frame.has_room(root) and @is_right_except(-1)
  claim @frame.has_ranges_of(was.frame) and @sizes == was.sizes
  claim @frame.level(root) == was.frame.depth < @frame.depth
  claim @frame.is_used(root, lanes - 1) == was.frame.is_used(root, lanes - 1)

  proof reads_parent(@frame, @frame.depth, root, none)
  @largest.push(rows.starting_with(rows.largest(@largest[root]), 0))
  @frame.grow()
  prove every branch: u32 {
    every lane: u32 { @is_right(branch, lane) }
  } by {
    reads_lane(was.frame, branch, lane, none)
  }
}

fn Directory.halve_branch(edit self, index: u32, level: Size) -> (Split, Halves) {
  spec was = old self
  proved require @frame.is_valid(none), @frame.has_room(index), @is_right_except(-1)
  proved require @frame.level(index) == level < @frame.depth, @frame.is_used(index, lanes - 1)
  claim @awaits(result.0, result.1)
  claim @frame.has_ranges_of(was.frame) and @sizes == was.sizes

  proof reads_lane(@frame, index, lanes - 1, none)
  proof reads_parent(@frame, level, index, none)
  split = @frame.halve_branch(index, level)
  upper = rows.split(edit @largest[index], 0)
  halves = Halves { lower: rows.largest(@largest[index]), upper: rows.largest(upper) }
  @largest.push(upper)
  spec link = was.frame.link(level, index)
  proof {
    prove max(halves.lower, halves.upper) == most_of(was.largest[index])
    prove was.is_right(u32(link / lanes), u32(link % lanes))
    reads_lane(@frame, link / lanes, link % lanes, split)
    prove every branch: u32 {
      every lane: u32 {
        (lane < lanes and branch * lanes + lane == link) or @is_right(branch, lane)
      }
    } by {
      from = if branch == split.upper { index } else { branch }
      shift = if branch == split.upper and lane < lanes / 2 { lanes / 2 } else { 0 }
      reads_lane(was.frame, from, lane + shift, none)
      prove was.is_right(from, u32(lane + shift))
      unfold @is_right(branch, lane)
    }
  }

  (split, halves)
}

proof fn leads_up(directory: Directory, level: Size, node: u32) {
  spec frame = directory.frame
  spec link = frame.link(level, node)

  require directory.is_valid(), frame.has_node(level, node)

  claim if level == frame.depth {
    frame.high(level, node) == endless
  } else {
    frame.is_used(link / lanes, link % lanes)
      and frame.level(link / lanes) == level + 1
      and frame.child_at(link / lanes, link % lanes) == node
      and frame.high_at(link / lanes, link % lanes) == frame.high(level, node)
      and directory.noted(link / lanes, link % lanes) == directory.most(level, node)
  }
}

pub proof fn is_within_bounds(directory: Directory) {
  spec frame = directory.frame

  require directory.is_valid()

  claim every page in 0..frame.bounds.size {
    page < 1 << 32 and frame.range(page).high <= endless
  } by {
    leads_up(directory, 0, u32(page))
  }
}

// If some lanes of a branch are all less than a limit, so is every page below them.
proof fn passes_lanes(directory: Directory, branch: u32, from: Int, to: Int, limit: Int) {
  spec frame = directory.frame
  spec end = min(frame.low_at(branch, to), frame.high(1, branch))

  require directory.is_valid(), branch < frame.lows.size, 0 <= from <= to <= lanes
  require every lane in from..to { directory.noted(branch, lane) < limit }
  decreases (frame.level(branch), to - from)

  claim directory.are_below(frame.low_at(branch, from), end, limit)

  if from < to and frame.is_used(branch, from) {
    passes_lanes(directory, branch, from + 1, to, limit)
    reads_lane(frame, branch, from, none)
    prove directory.is_right(branch, u32(from))
    if frame.level(branch) > 1 {
      passes_lanes(directory, u32(frame.child_at(branch, from)), 0, lanes, limit)
    }
  }
}
