// The frame of first fit's B-tree: which pages and branches are below which, and the addresses that
// each covers. A page's level is 0, and its parent's is 1.
import ./placing { Units }
import ./rows { Row, first_at_least, lanes, unused }

// The space on top is kept as one last run, which ends here and so fits any request.
pub const endless: Units = unused - 1

// A lane of a branch, as 16 times the branch's index plus the lane's.
pub type Link = u32

// A page has the runs that end after `low` and no later than `high`. free_runs.stet explains
// `reach`.
pub data Range { low: Units, reach: Units, high: Units }

pub data Bounds { range: Range, link: Link }

pub data Branch { level: Size, high: Units }

pub data Frame {
  bounds: List<Bounds>,  // By page.
  // These are by branch. The rows have each child's index, and the `low` of its first page.
  children: List<Row>,
  lows: List<Row>,
  links: List<Link>,  // Where the branch is in its parent.
  branches: ProofOnly<List<Branch>>,
  root: u32 = 0,
  depth: Size = 1,  // The levels of branches.
}

// A page or a branch that has been halved, and whose upper half isn't in its parent yet.
pub data Split { level: Size, lower: u32, upper: u32 }

pub spec fn Frame.range(self, page: Int) -> Range {
  @bounds.get(page)?.range else Range { low: 0, reach: 0, high: 0 }
}

pub spec fn Frame.level(self, branch: Int) -> Int { @branches.get(branch)?.level else -1 }

pub spec fn Frame.has_node(self, level: Int, node: Int) -> Bool {
  if level == 0 { 0 <= node < @bounds.size } else { level > 0 and @level(node) == level }
}

pub spec fn Frame.low(self, level: Int, node: Int) -> Int {
  if level == 0 { @range(node).low } else { @low_at(node, 0) }
}

pub spec fn Frame.high(self, level: Int, node: Int) -> Int {
  if level == 0 { @range(node).high } else { @branches.get(node)?.high else 0 }
}

pub spec fn Frame.link(self, level: Int, node: Int) -> Int {
  if level == 0 { @bounds.get(node)?.link else 0 } else { @links.get(node) else 0 }
}

pub spec fn Frame.low_at(self, branch: Int, lane: Int) -> Int {
  if 0 <= branch < @lows.size and 0 <= lane < lanes { @lows[branch][lane] } else { unused }
}

pub spec fn Frame.high_at(self, branch: Int, lane: Int) -> Int {
  min(@low_at(branch, lane + 1), @high(1, branch))
}

pub spec fn Frame.child_at(self, branch: Int, lane: Int) -> Int {
  if 0 <= branch < @children.size and 0 <= lane < lanes { @children[branch][lane] } else { -1 }
}

pub spec fn Frame.is_used(self, branch: Int, lane: Int) -> Bool { @low_at(branch, lane) != unused }

// Every branch has a lane to spare, except perhaps this one.
pub spec fn Frame.has_room(self, except: Int) -> Bool {
  every branch in 0..@lows.size { branch == except or not @is_used(branch, lanes - 1) }
}

pub spec fn Frame.is_valid(self, split: Split?) -> Bool {
  @children.size == @lows.size == @links.size == @branches.size
    and max(@lows.size, @bounds.size) <= 1 << 32
    and @depth > 0
    and @has_node(@depth, @root)
    and @low(@depth, @root) == 0
    and @high(@depth, @root) == endless
    and (every branch in 0..@lows.size { @is_branch(branch) })
    and (every branch: u32 {
      every lane: u32 { @is_lane(branch, lane, split) }
    })
    and (every level: Size {
      every node: u32 { @has_parent(level, node, split) }
    })
    and if split is some(halves) {
      halves.level < @depth
        and halves.lower != halves.upper
        and @has_node(halves.level, halves.lower)
        and @has_node(halves.level, halves.upper)
        and @low(halves.level, halves.lower) < @high(halves.level, halves.lower)
        and @high(halves.level, halves.lower) == @low(halves.level, halves.upper)
        and @low(halves.level, halves.upper) < @high(halves.level, halves.upper)
    } else {
      true
    }
}

// Its lanes are in order, and the used ones come first.
pub spec fn Frame.is_branch(self, branch: Int) -> Bool {
  opaque

  0 < @level(branch)
    and (branch == @root or @level(branch) < @depth)
    and @is_used(branch, 0)
    and @high(1, branch) <= endless
    and every j in 0..lanes {
      not @is_used(branch, j)
        or (@low_at(branch, j) < @high(1, branch)
          and every i in 0..j { @low_at(branch, i) < @low_at(branch, j) })
    }
}

// A lane's child covers just the lane's addresses, and links back to it.
pub spec fn Frame.is_lane(self, branch: Int, lane: Int, split: Split?) -> Bool {
  opaque

  if not @is_used(branch, lane) { return true }
  (level, child) = (@level(branch) - 1, @child_at(branch, lane))
  last = if split is some(halves) and halves.level == level and halves.lower == child {
    halves.upper
  } else {
    child
  }

  @has_node(level, child)
    and not is_upper(split, level, child)
    and @link(level, child) == branch * lanes + lane
    and @low(level, child) == @low_at(branch, lane)
    and @high(level, last) == @high_at(branch, lane)
}

pub spec fn Frame.has_parent(self, level: Int, node: Int, split: Split?) -> Bool {
  opaque

  if not @has_node(level, node) or level == @depth or is_upper(split, level, node) { return true }
  (branch, lane) = (@link(level, node) / lanes, @link(level, node) % lanes)
  @is_used(branch, lane) and @level(branch) == level + 1 and @child_at(branch, lane) == node
}

spec fn is_upper(split: Split?, level: Int, node: Int) -> Bool {
  split is some(halves) and halves.level == level and halves.upper == node
}

pub spec fn Frame.has_ranges_of(self, other: Frame) -> Bool {
  @bounds.size == other.bounds.size
    and every page in 0..@bounds.size { @range(page) == other.range(page) }
}

pub proof fn reads_lane(frame: Frame, branch: Int, lane: Int, split: Split?) {
  require frame.is_valid(split)
  claim if frame.is_used(branch, lane) {
    (level, child) = (frame.level(branch) - 1, frame.child_at(branch, lane))
    0 <= level < frame.depth
      and frame.has_node(level, child)
      and not is_upper(split, level, child)
      and frame.link(level, child) == branch * lanes + lane
      and frame.low(level, child) == frame.low_at(branch, lane)
      and (split is not none or frame.high(level, child) == frame.high_at(branch, lane))
      and frame.low(1, branch) <= frame.low_at(branch, lane) < frame.high_at(branch, lane)
  }
}

pub proof fn reads_parent(frame: Frame, level: Size, node: u32, split: Split?) {
  spec branch = frame.link(level, node) / lanes
  spec lane = frame.link(level, node) % lanes

  require frame.is_valid(split), frame.has_node(level, node)

  claim if level == frame.depth {
    node == frame.root
  } else {
    level < frame.depth
      and (is_upper(split, level, node)
        or (frame.is_used(branch, lane)
          and frame.level(branch) == level + 1
          and frame.child_at(branch, lane) == node))
  }
}

pub fn Frame.new() -> Frame {
  claim result.is_valid(none) and result.has_room(-1)
  claim result.bounds.size == 1
    and result.range(0) == Range { low: 0, reach: endless, high: endless }
  claim result.lows.size == 1 and result.level(0) == 1 and result.child_at(0, 0) == 0
  claim every lane in 0..lanes { result.is_used(0, lane) == (lane == 0) }

  Frame {
    bounds: [Bounds { range: Range { low: 0, reach: endless, high: endless }, link: 0 }],
    children: [[0; lanes]],
    lows: [rows.starting_with(0, unused)],
    links: [0],
    branches: proof_only([Branch { level: 1, high: endless }]),
  }
}

// Returns the page for a run that ends at this address.
pub inline fn Frame.page_of(self, end: Units) -> u32 {
  proved require @is_valid(none), end <= endless
  claim result < @bounds.size and @range(result).low < max(end, 1) <= @range(result).high

  var node = @root
  for climbed in 0..@depth {
    invariant @has_node(@depth - climbed, node)
    invariant @low(@depth - climbed, node) < max(end, 1) <= @high(@depth - climbed, node)

    lane = first_at_least(@lows[node], max(end, 1)) - 1
    proof reads_lane(self, node, lane, none)
    node = @children[node][lane]
  }

  node
}

pub inline fn Frame.set_reach(edit self, page: u32, reach: Units) {
  proved require @is_valid(none)
  claim @is_valid(none)
    and identical(self, Frame { ..old self, bounds: @bounds })
    and @bounds.size == (old @bounds).size
  claim every other in 0..@bounds.size {
    @range(other)
      == if other == page {
        Range { ..(old self).range(page), reach }
      } else {
        (old self).range(other)
      }
  }

  @bounds[page].range.reach = reach
}

// Gives the part of a page's range that's past the boundary to a new page.
pub fn Frame.halve_page(edit self, page: u32, boundary: Units) -> Split {
  spec range = (old self).range(page)
  proved require @is_valid(none), range.low < boundary < range.high
  claim result == Split { level: 0, lower: page, upper: result.upper }
    and result.upper == (old @bounds).size
  claim @is_valid(result) and identical(self, Frame { ..old self, bounds: @bounds })
  claim @link(0, page) == (old self).link(0, page)
  claim @bounds.size == result.upper + 1
    and @range(result.upper) == Range { ..range, low: boundary }
  claim every other in 0..result.upper {
    @range(other)
      == if other == page {
        Range { low: range.low, reach: boundary, high: boundary }
      } else {
        (old self).range(other)
      }
  }

  split = Split { level: 0, lower: page, upper: u32(@bounds.size) }
  @bounds.push(@bounds[page])
  @bounds[split.upper].range.low = boundary
  @bounds[page].range.reach = boundary
  @bounds[page].range.high = boundary
  split
}

// Puts a new root above the old one.
pub fn Frame.grow(edit self) {
  spec was = old self
  proved require @is_valid(none)
  claim @is_valid(none)
    and @bounds == was.bounds
    and @root == was.lows.size
    and @depth == was.depth + 1
  claim @lows == was.lows + [rows.starting_with(0, unused)]
  claim @children == was.children + [rows.starting_with(was.root, 0)]
  claim @branches == was.branches + [Branch { level: @depth, high: endless }]

  @links[@root] = u32(@links.size) * lanes
  @children.push(rows.starting_with(@root, 0))
  @lows.push(rows.starting_with(0, unused))
  @root = u32(@links.size)
  @links.push(0)
  @depth += 1
  @branches = proof_only(@branches + [Branch { level: @depth, high: endless }])
  proof {
    prove every branch in 0..@lows.size { @is_branch(branch) }

    prove every branch: u32 {
      every lane: u32 { @is_lane(branch, lane, none) }
    }
  }
}

// Moves the upper half of a full branch's children to a new branch.
pub fn Frame.halve_branch(edit self, index: u32, level: Size) -> Split {
  spec was = old self
  proved require @is_valid(none), @level(index) == level < @depth, @is_used(index, lanes - 1)
  claim result == Split { level, lower: index, upper: result.upper }
    and result.upper == was.lows.size
  claim @is_valid(result) and @has_ranges_of(was) and @is_halving_of(was, index)

  upper = u32(@links.size)
  children = rows.split(edit @children[index], 0)
  lows = rows.split(edit @lows[index], unused)
  @children.push(children)
  @lows.push(lows)
  @links.push(0)
  @branches =
    proof_only(@branches.with_item_at(index, Branch { level, high: lows[0] }) + [@branches[index]])
  proof {
    prove @is_halving_of(was, index)
    has_distinct_children(was, index, none)
  }

  @link_children(upper, level - 1)
  split = Split { level, lower: index, upper }
  proof after_halving(was, self, split)
  split
}

pub spec fn Frame.is_halving_of(self, was: Frame, index: u32) -> Bool {
  upper = was.lows.size
  @root == was.root
    and @depth == was.depth
    and @bounds.size == was.bounds.size
    and @children.size == @lows.size == @links.size == @branches.size == upper + 1
    and upper < 1 << 32
    and (every branch in 0..upper + 1 {
      from = if branch == upper { Int(index) } else { branch }
      @level(branch) == was.level(from)
        and @high(1, branch)
          == if branch == index { was.low_at(index, lanes / 2) } else { was.high(1, from) }
    })
    and every branch: u32 {
      every lane: u32 {
        from = if branch == upper { index } else { branch }
        shift = if branch == upper { lanes / 2 } else { 0 }
        if from == index and lane >= lanes / 2 {
          not @is_used(branch, lane)
        } else {
          @low_at(branch, lane) == was.low_at(from, lane + shift)
            and @child_at(branch, lane) == was.child_at(from, lane + shift)
        }
      }
    }
}

proof fn after_halving(was: Frame, now: Frame, split: Split) {
  spec index = split.lower
  spec upper = split.upper

  require was.is_valid(none),
    was.level(index) == split.level < was.depth,
    was.is_used(index, lanes - 1)
  require upper == was.lows.size, now.is_halving_of(was, index), now.has_ranges_of(was)
  require now.links_back(upper, split.level - 1)
  require now.relinks_only(was, upper, split.level - 1)

  claim now.is_valid(split)

  prove every branch in 0..now.lows.size { now.is_branch(branch) }

  prove every branch: u32 {
    every lane: u32 { now.is_lane(branch, lane, split) }
  } by {
    lane_after_halving(was, now, split, branch, lane)
  }

  prove every level: Size {
    every node: u32 { now.has_parent(level, node, split) }
  }
}

proof fn lane_after_halving(was: Frame, now: Frame, split: Split, branch: u32, lane: u32) {
  spec index = split.lower
  spec upper = split.upper

  require was.is_valid(none),
    was.level(index) == split.level < was.depth,
    was.is_used(index, lanes - 1)
  require upper == was.lows.size, now.is_halving_of(was, index), now.has_ranges_of(was)
  require now.links_back(upper, split.level - 1)
  require now.relinks_only(was, upper, split.level - 1)

  claim now.is_lane(branch, lane, split)

  unfold was.is_branch(index)
  if now.is_used(branch, lane) {
    from = if branch == upper { index } else { branch }
    shift = if branch == upper { lanes / 2 } else { 0 }
    reads_lane(was, from, lane + shift, none)
    (level, child) = (now.level(branch) - 1, now.child_at(branch, lane))
    reads_lane(was, index, now.link(level, child) % lanes + lanes / 2, none)
  }
}

// Puts a split's upper half in the lane after its lower half's.
pub fn Frame.add_child(edit self, split: Split) -> Link {
  spec was = old self
  proved require @is_valid(split), @has_room(-1)
  claim result == was.link(split.level, split.lower) and result % lanes < lanes - 1
  claim @is_valid(none) and @has_ranges_of(was) and @is_insertion_in(was, split)

  (link, boundary) = if split.level == 0 {
    (@bounds[split.lower].link, @bounds[split.upper].range.low)
  } else {
    (@links[split.lower], @lows[split.upper][0])
  }

  index = link / lanes
  proof reads_parent(was, split.level, split.lower, split)
  rows.insert(edit @children[index], link % lanes + 1, split.upper)
  rows.insert(edit @lows[index], link % lanes + 1, boundary)
  proof {
    prove @is_insertion_in(was, split)
    has_distinct_children(was, index, split)
    prove every lane in 0..lanes {
      not was.is_used(index, lane) or was.child_at(index, lane) != split.upper
    }
  }

  @link_children(index, split.level)
  proof after_insertion(was, self, split)
  link
}

pub spec fn Frame.is_insertion_in(self, was: Frame, split: Split) -> Bool {
  link = was.link(split.level, split.lower)
  @root == was.root
    and @depth == was.depth
    and @bounds.size == was.bounds.size
    and @branches == was.branches
    and @children.size == @lows.size == @links.size == was.lows.size
    and every branch: u32 {
      every lane: u32 {
        from = lane - Int(branch == link / lanes and lane > link % lanes)
        if lane >= lanes {
          true
        } else if branch == link / lanes and lane == link % lanes + 1 {
          @low_at(branch, lane) == was.low(split.level, split.upper)
            and @child_at(branch, lane) == split.upper
        } else {
          @low_at(branch, lane) == was.low_at(branch, from)
            and @child_at(branch, lane) == was.child_at(branch, from)
        }
      }
    }
}

proof fn is_branch_after_insertion(was: Frame, now: Frame, split: Split) {
  require was.is_valid(split), was.has_room(-1), now.is_insertion_in(was, split)
  claim every branch in 0..now.lows.size { now.is_branch(branch) } by {
    reads_parent(was, split.level, split.lower, split)
  }
}

proof fn after_insertion(was: Frame, now: Frame, split: Split) {
  spec link = was.link(split.level, split.lower)
  spec index = link / lanes

  require was.is_valid(split),
    was.has_room(-1),
    now.is_insertion_in(was, split),
    now.has_ranges_of(was)
  require now.links_back(index, split.level)
  require now.relinks_only(was, index, split.level)

  claim now.is_valid(none)

  is_branch_after_insertion(was, now, split)
  reads_parent(was, split.level, split.lower, split)
  prove every branch: u32 {
    every lane: u32 { now.is_lane(branch, lane, none) }
  } by {
    if now.is_used(branch, lane) {
      from = lane - Int(branch == index and lane > link % lanes)
      reads_lane(was, branch, from, split)
      unfold was.is_lane(branch, from, split)
      (level, child) = (now.level(branch) - 1, now.child_at(branch, lane))
      moved = now.link(level, child) % lanes
      reads_lane(was, index, moved - Int(moved > link % lanes), split)
      prove now.low(level, child) == was.low(level, child)
    }
  }

  prove every level: Size {
    every node: u32 { now.has_parent(level, node, none) }
  } by {
    if was.has_node(level, node) {
      lane = was.link(level, node) % lanes
      prove now.is_used(index, link % lanes + 1)
      if level < was.depth
          and was.link(level, node) / lanes == index
          and not is_upper(split, level, node) {
        prove now.is_used(index, lane + Int(lane > link % lanes))
      }
    }
  }
}

spec fn Frame.links_back(self, branch: Int, level: Int) -> Bool {
  every lane in 0..lanes {
    not @is_used(branch, lane) or @link(level, @child_at(branch, lane)) == branch * lanes + lane
  }
}

spec fn Frame.relinks_only(self, was: Frame, branch: Int, child_level: Int) -> Bool {
  every level: Size {
    every node: u32 {
      not was.has_node(level, node)
        or @link(level, node) == was.link(level, node)
        or @is_in(branch, child_level, level, node)
    }
  }
}

// The node is a child of this branch, whose children are of this level, and links to it.
spec fn Frame.is_in(self, branch: Int, child_level: Int, level: Int, node: Int) -> Bool {
  link = @link(level, node)
  level == child_level
    and link / lanes == branch
    and @is_used(branch, link % lanes)
    and @child_at(branch, link % lanes) == node
}

spec fn Frame.has_distinct(self, branch: Int) -> Bool {
  every j in 0..lanes {
    every i in 0..j {
      not @is_used(branch, j)
        or (@is_used(branch, i) and @child_at(branch, i) != @child_at(branch, j))
    }
  }
}

proof fn has_distinct_children(frame: Frame, branch: Int, split: Split?) {
  require frame.is_valid(split), 0 <= branch < frame.lows.size
  claim frame.has_distinct(branch)
  claim every lane in 0..lanes {
    not frame.is_used(branch, lane)
      or frame.has_node(frame.level(branch) - 1, frame.child_at(branch, lane))
  }
}

fn Frame.link_children(edit self, index: u32, child_level: Size) {
  spec was = old self
  proved require @has_distinct(index)
  proved require every lane in 0..lanes {
    not @is_used(index, lane) or @has_node(child_level, @child_at(index, lane))
  }

  claim identical(self, Frame { ..was, bounds: @bounds, links: @links })
  claim @has_ranges_of(was) and @links.size == was.links.size and @links_back(index, child_level)
  claim @relinks_only(was, index, child_level)

  for lane in 0..first_at_least(@lows[index], unused) {
    invariant every done in 0..lane {
      @link(child_level, @child_at(index, done)) == index * lanes + done
    }

    child = @children[index][lane]
    link = index * lanes + u32(lane)
    if child_level == 0 { @bounds[child].link = link } else { @links[child] = link }
  }
}
