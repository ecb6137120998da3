// The quick heap for first fit: a B-tree of holes in address order, whose nodes are rows of 16
// numbers, so that vector instructions search and edit each without a branch.
import ./free_list { Fit }
import ./ledgers { Ledger, empty_ledger }
import ./pages { Page }
import ./placing { Extent, Placing, Slot, Units }
import ./rows { Row, first_at_least, lanes, unused, with_lane }

// The space on top is kept as one last hole, which ends here and so fits any request.
const endless: Units = unused - 1

// A page has the holes that end after `low` and no later than `high`. A block that was cut from one
// of them, and lies strictly between `low` and `reach`, touches no other page's hole.
type Bounds { low: Units, reach: Units, high: Units, link: Link }

// A lane of a branch, as 16 times the branch's index plus the lane's.
type Link = u32

// `page` is the one that it was cut from, which saves most frees a search.
type Held { start: Units, size: Units, page: u32 }

pub type FirstFit {
  held: List<Held>,  // By slot. An empty one has size 0.
  pages: List<Page>,
  bounds: List<Bounds>,  // By page.
  // These are by branch. The rows have, for each child, the size of the largest hole below it, its
  // index and the `low` of its first page.
  largest: List<Row>,
  children: List<Row>,
  lows: List<Row>,
  links: List<Link>,  // Where the branch is in its parent.
  root: u32 = 0,
  depth: Size = 1,  // The levels of branches.
  holes: Int = 0,
}

pub fn FirstFit.new() -> FirstFit {
  FirstFit {
    held: [],
    pages: [Page(endless)],
    bounds: [Bounds { low: 0, reach: endless, high: endless, link: 0 }],
    largest: [rows.starting_with(endless, 0)],
    children: [[0; lanes]],
    lows: [rows.starting_with(0, unused)],
    links: [0],
  }
}

pub FirstFit is Placing {
  spec fn fit(self) -> Fit { :first }
  spec fn ledger(self) -> Ledger { empty_ledger() }
  spec fn is_valid(self) -> Bool { false }

  fn add_slots(edit self, count: Size) { @held.grow_to(count, Held { start: 0, size: 0, page: 0 }) }

  inline fn allocate(edit self, slot: Slot, need: Units, region: Units) -> Units? {
    if need > region { return none }
    var node = @root
    for _ in 0..@depth { node = @children[node][first_at_least(@largest[node], need)] }

    lane = @pages[node].first_fitting(need)
    run = @pages[node].run(lane)
    (start, end) = (run.start, run.start + need)
    if end > region { return none }
    @set_largest(node, @pages[node].cut(lane, need))
    @holes -= Int(end == run.end)
    @held[slot] = Held { start, size: need, page: node }
    end
  }

  inline fn free(edit self, slot: Slot) -> Units {
    Held { start, size, page } = @held[slot]
    @held[slot].size = 0
    end = start + size
    if (start <= @bounds[page].low) | (end >= @bounds[page].reach) {
      @free_by_search(start, end)
    } else {
      @join(page, start, end)
    }

    size
  }

  fn slot_count(self) -> Size { @held.size }
  inline fn holds(self, slot: Slot) -> Bool { @held[slot].size > 0 }

  fn extent(self, slot: Slot) -> Extent {
    Extent { start: @held[slot].start, size: @held[slot].size }
  }

  inline fn hole_count(self) -> Int { @holes }
  inline fn prefetch(self, slot: Slot) { @held.prefetch(slot) }

  inline fn prefetch_neighbors(self, slot: Slot) {
    @pages.prefetch(@held[slot].page)
    @bounds.prefetch(@held[slot].page)
  }
}

// Adds free space to a page, joined to those of the page's holes that it touches.
inline fn FirstFit.join(edit self, index: u32, start: Units, end: Units) {
  @holes += 1 - @pages[index].join(start, end)
  @raise_largest(index, @pages[index].largest())
  if @pages[index].is_full() { @split_page(index) }
}

// Frees a block whose neighbors may be in other pages.
simd fn FirstFit.free_by_search(edit self, block_start: Units, end: Units) {
  var start = block_start, first = @page_of(block_start)
  if @pages[first].first_from(block_start) is some(below) and below.end == block_start {
    start = below.start
    @pages[first].remove(below)
    @set_largest(first, @pages[first].largest())
    @holes -= 1
  }

  var index = if end <= @bounds[first].high { first } else { @page_of(end) }
  if @pages[index].first_from(end) is none {
    next = @next_page_with_holes(index)
    above = @pages[next].run(0).start
    @bounds[index].reach = min(above, @bounds[index].high)
    if above == end { index = next }
  }

  // The block below this hole may be in an earlier page, which has to learn of it.
  if start <= @bounds[index].low and start > 0 {
    if start <= @bounds[first].low { first = @page_of(start) }
    @bounds[first].reach = start
  }

  @join(index, start, end)
}

// Returns the page for a hole that ends at this address.
inline fn FirstFit.page_of(self, end: Units) -> u32 {
  var node = @root
  for _ in 0..@depth {
    node = @children[node][first_at_least(@lows[node], max(end, 1)) - 1]
  }

  node
}

// There always is one, unless this page has the top.
inline fn FirstFit.next_page_with_holes(self, page: u32) -> u32 {
  var link = @bounds[page].link, climbed = 0
  loop {
    later = Int(rows.at_least(@largest[link / lanes], 1)) >> (link % lanes + 1)
    if later != 0 {
      var node = @children[link / lanes][link % lanes + 1 + later.trailing_zeros()]
      for _ in 0..climbed { node = @children[node][first_at_least(@largest[node], 1)] }

      return node
    }

    link = @links[link / lanes]
    climbed += 1
  }
}

// Tells the branches above a page the size of its largest hole.
inline fn FirstFit.set_largest(edit self, page: u32, size: Units) {
  var largest = size, link = @bounds[page].link
  for _ in 1..@depth {
    // Leaving out the changed lane lets every level's work overlap.
    row = @largest[link / lanes]
    others = rows.largest(with_lane(row, link % lanes, 0))
    @largest[link / lanes] = with_lane(row, link % lanes, largest)
    largest = max(largest, others)
    link = @links[link / lanes]
  }

  @largest[link / lanes] = with_lane(@largest[link / lanes], link % lanes, largest)
}

// The same, for a size that's no smaller than before.
inline fn FirstFit.raise_largest(edit self, page: u32, size: Units) {
  var link = @bounds[page].link
  for _ in 0..@depth {
    row = @largest[link / lanes]
    var raised = with_lane([0; lanes], link % lanes, size)
    for k in 0..lanes { raised[k] = max(raised[k], row[k]) }
    @largest[link / lanes] = raised
    link = @links[link / lanes]
  }
}

fn FirstFit.split_page(edit self, index: u32) {
  (upper, last) = @pages[index].split()
  boundary = last.end
  halves = Halves { lower: @pages[index].largest(), upper: upper.largest(), boundary }
  @pages.push(upper)
  @bounds.push(Bounds { ..@bounds[index], low: boundary })
  @bounds[index].reach = boundary
  @bounds[index].high = boundary
  @add_child(@bounds[index].link, u32(@pages.size - 1), halves, 0)
}

// The largest hole in each half of a page or a branch that was split, and the upper half's `low`.
type Halves { lower: Units, upper: Units, boundary: Units }

// Adds the upper half of the child at this link. A page's level is 0, and its parent's is 1.
fn FirstFit.add_child(edit self, link: Link, child: u32, halves: Halves, level: Size) {
  index = link / lanes
  lane = Int(link % lanes)
  @largest[index][lane] = halves.lower
  rows.insert(edit @largest[index], lane + 1, halves.upper)
  rows.insert(edit @children[index], lane + 1, child)
  rows.insert(edit @lows[index], lane + 1, halves.boundary)
  @link_children(index, level)
  if @lows[index][lanes - 1] != unused { @split_branch(index, level + 1) }
}

fn FirstFit.split_branch(edit self, index: u32, level: Size) {
  if index == @root {
    @root = @add_branch([0; lanes], rows.starting_with(index, 0), rows.starting_with(0, unused))
    @links[index] = @root * lanes
    @depth += 1
  }

  largest = rows.split(edit @largest[index], 0)
  children = rows.split(edit @children[index], 0)
  lows = rows.split(edit @lows[index], unused)
  upper = @add_branch(largest, children, lows)
  @link_children(upper, level - 1)
  halves = Halves {
    lower: rows.largest(@largest[index]),
    upper: rows.largest(largest),
    boundary: lows[0],
  }

  @add_child(@links[index], upper, halves, level)
}

fn FirstFit.add_branch(edit self, largest: Row, children: Row, lows: Row) -> u32 {
  @largest.push(largest)
  @children.push(children)
  @lows.push(lows)
  @links.push(0)
  u32(@links.size - 1)
}

fn FirstFit.link_children(edit self, index: u32, child_level: Size) {
  for lane in 0..first_at_least(@lows[index], unused) {
    child = @children[index][lane]
    link = index * lanes + u32(lane)
    if child_level == 0 { @bounds[child].link = link } else { @links[child] = link }
  }
}
