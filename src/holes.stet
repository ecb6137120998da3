// A heap's holes, in address order. A fragmented heap can have hundreds of thousands, so they're
// kept in short pages, with a tree of each page's largest hole to lead a search to the right page.

pub data Span { start: Size, size: Size }

pub fn Span.end(self) -> Size { @start + @size }

pub fn Span.joined_to(self, next: Span) -> Span { Span { start: @start, size: @size + next.size } }

// The position of a hole, or of the gap before it. It's good until the next insert or remove.
pub type Place { page: Size, slot: Size }

pub type PageLimit = Size where it >= 1

pub type Holes {
  pages: List<List<Span>>,  // None is empty.
  starts: List<Size>,  // Where each page's first hole starts, packed together for a quick search.
  page_limit: PageLimit,
  // A binary tree, whose root is at 1 and whose second half has a leaf for each page. Each node is
  // the size of the largest hole below it.
  tree: List<Size>,
  pub readonly count: Size,
}

pub fn Holes.new(page_limit: PageLimit = 64) -> Holes {
  Holes { pages: [], starts: [], page_limit, tree: [0, 0], count: 0 }
}

pub fn Holes.at(self, place: Place) -> Span { @pages[place.page][place.slot] }

pub fn Holes.list(self) -> List<Span> { @pages.flatten() }

// Returns the size of the largest hole, or 0 if there are none.
pub fn Holes.largest(self) -> Size { @tree[1] }

// Finds the lowest hole that has at least this many bytes.
pub fn Holes.first_with(self, size: Size) -> Place? {
  require size > 0

  if @largest() < size { return none }
  var node = 1
  while node < @first_leaf() { node = 2 * node + Int(@tree[2 * node] < size) }
  page = node - @first_leaf()
  slot = @pages[page].find_where(hole => hole.size >= size) else panic("the tree is out of date")
  Place { page, slot }
}

// Returns the gap that has all the holes below this address before it, and the others after it.
pub fn Holes.gap_at(self, address: Size) -> Place {
  pages_below = @starts.partition_point(start => start < address)
  if pages_below == 0 { return Place { page: 0, slot: 0 } }
  page = pages_below - 1
  Place { page, slot: @pages[page].partition_point(hole => hole.start < address) }
}

// The gap has to come from gap_at, which puts one that's between pages at the end of the first.
pub fn Place.hole_before(self) -> Place? {
  if @slot > 0 { Place { page: @page, slot: @slot - 1 } } else { none }
}

pub fn Holes.hole_after(self, gap: Place) -> Place? {
  page = try @pages.get(gap.page)
  if gap.slot < page.size { return gap }
  if gap.page + 1 < @pages.size { Place { page: gap.page + 1, slot: 0 } } else { none }
}

// The new hole has to lie between the old one's neighbors.
pub fn Holes.replace(edit self, place: Place, hole: Span) {
  old_size = @at(place).size
  @pages[place.page][place.slot] = hole
  if place.slot == 0 { @starts[place.page] = hole.start }
  @note_resize(place.page, old_size, hole.size)
}

pub fn Holes.insert(edit self, gap: Place, hole: Span) {
  if @pages.is_empty() {
    @pages.push([])
    @starts.push(hole.start)
  }

  @pages[gap.page].insert(gap.slot, hole)
  if gap.slot == 0 { @starts[gap.page] = hole.start }
  @count += 1
  @note_resize(gap.page, 0, hole.size)
  if @pages[gap.page].size > @page_limit { @split_page(gap.page) }
}

pub fn Holes.remove(edit self, place: Place) {
  hole = @pages[place.page].remove(place.slot)
  @count -= 1
  @note_resize(place.page, hole.size, 0)
  match @pages[place.page].first() {
    some(first) => @starts[place.page] = first.start
    none => @remove_page(place.page)
  }
}

fn Holes.first_leaf(self) -> Size { @tree.size / 2 }

// Updates the tree after one of a page's holes has changed size.
fn Holes.note_resize(edit self, page: Size, old_size: Size, new_size: Size) {
  var node = @first_leaf() + page
  if new_size > @tree[node] {
    @tree[node] = new_size
  } else if old_size == @tree[node] {
    @tree[node] = largest_of(@pages[page])
  } else {
    return
  }

  while node > 1 {
    node /= 2
    largest = max(@tree[2 * node], @tree[2 * node + 1])
    if @tree[node] == largest { return }
    @tree[node] = largest
  }
}

fn Holes.split_page(edit self, page: Size) {
  var leaves = @leaves()
  upper = @pages[page].split_off(@pages[page].size / 2)
  leaves[page] = largest_of(@pages[page])
  leaves.insert(page + 1, largest_of(upper))
  @starts.insert(page + 1, upper[0].start)
  @pages.insert(page + 1, upper)
  @tree = tree_of(leaves)
}

fn Holes.remove_page(edit self, page: Size) {
  var leaves = @leaves()
  leaves.remove(page)
  @pages.remove(page)
  @starts.remove(page)
  @tree = tree_of(leaves)
}

fn Holes.leaves(self) -> List<Size> { copy @tree[@first_leaf()..@first_leaf() + @pages.size] }

fn tree_of(leaves: [Size]) -> List<Size> {
  var first_leaf = 1
  while first_leaf < leaves.size { first_leaf *= 2 }
  var tree = List<Size>.filled(2 * first_leaf, 0)
  tree[first_leaf..first_leaf + leaves.size].copy_from(leaves)
  for node in reverse 1..first_leaf { tree[node] = max(tree[2 * node], tree[2 * node + 1]) }
  tree
}

fn largest_of(page: [Span]) -> Size {
  var largest: Size = 0
  for hole in page { largest = max(largest, hole.size) }
  largest
}
