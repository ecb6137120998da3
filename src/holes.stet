// A heap's holes, in address order. A fragmented heap can have hundreds of thousands, so they're
// kept in short pages, with a tree of each page's largest hole to lead a search to the right page.
// The claims say that it acts as one plain list, `items()`.
import ./maxima { Maxima }

pub data Span { start: Size, size: Size }

pub fn Span.end(self) -> Size { @start + @size }

pub fn Span.joined_to(self, next: Span) -> Span { Span { start: @start, size: @size + next.size } }

// The position of a hole, or of the gap before it. It's good until the next insert or remove.
pub type Cursor { page: Size, offset: Size }

pub type PageLimit = Size where it >= 1

pub type Holes {
  pages: List<List<Span>>,
  starts: List<Size>,  // Where each page's first hole starts, packed together for a quick search.
  page_limit: PageLimit,
  maxima: Maxima,  // The size of each page's largest hole.
  pub readonly count: Size,
}
  claim @starts.size == @pages.size and @pages.size <= @maxima.row().size
  claim every at, page in @pages { page.size > 0 and @starts[at] == page[0].start }
  claim every at, size in @maxima.row() {
    if at < @pages.size { is_largest(@pages[at], size) } else { size == 0 }
  }
  claim @count == joined(@pages).size

pub spec fn Holes.items(self) -> [Span] { joined(@pages) }

// Counts the holes before a cursor.
pub spec fn Holes.index(self, cursor: Cursor) -> Int {
  joined(@pages[..min(cursor.page, @pages.size)]).size + cursor.offset
}

pub spec fn Holes.has_hole_at(self, cursor: Cursor) -> Bool {
  cursor.page < @pages.size and cursor.offset < @pages[cursor.page].size
}

// A gap that's between pages is at the end of the first.
pub spec fn Holes.has_gap_at(self, cursor: Cursor) -> Bool {
  if cursor.offset == 0 { return cursor.page == 0 }
  cursor.page < @pages.size and cursor.offset <= @pages[cursor.page].size
}

pub spec fn is_largest(spans: [Span], size: Int) -> Bool {
  (every span in spans { span.size <= size })
    and (size == 0 or any span in spans { span.size == size })
}

pub spec fn is_ascending(spans: [Span]) -> Bool {
  every j in 0..spans.size {
    every i in 0..j { spans[i].start < spans[j].start }
  }
}

spec fn joined(pages: [List<Span>]) -> [Span] { pages.flat_map(page => page) }

pub fn Holes.new(page_limit: PageLimit = 64) -> Holes {
  claim result.items() == []

  Holes { pages: [], starts: [], page_limit, maxima: Maxima([]), count: 0 }
}

pub fn Holes.at(self, cursor: Cursor) -> Span {
  claim 0 <= @index(cursor) < @items().size and result == @items()[@index(cursor)]

  hole = @pages[cursor.page][cursor.offset]
  proof splits_at(@pages, cursor.page)
  hole
}

pub fn Holes.list(self) -> List<Span> {
  claim result == @items()

  @pages.flatten()
}

// Returns the size of the largest hole, or 0 if there are none.
pub fn Holes.largest(self) -> Size {
  claim is_largest(@items(), result)

  size = @maxima.largest()

  size
}

// Finds the lowest hole that has at least this many bytes.
pub fn Holes.first_with(self, size: Size) -> Cursor? {
  require size > 0
  claim if result is some(cursor) {
    @has_hole_at(cursor)
      and 0 <= @index(cursor) < @items().size
      and @items()[@index(cursor)].size >= size
      and every i in 0..@index(cursor) { @items()[i].size < size }
  } else {
    every hole in @items() { hole.size < size }
  }

  page = @maxima.first_at_least(size) else return none

  offset = @pages[page].find_where(hole => hole.size >= size) else panic("the tree is out of date")
  proof splits_at(@pages, page)
  proof all_are_below(@pages[..page], size)
  Cursor { page, offset }
}

// Returns the gap that has all the holes below this address before it, and the others after it.
pub fn Holes.gap_at(self, address: Size) -> Cursor {
  claim @has_gap_at(result) and 0 <= @index(result) <= @items().size
  claim if is_ascending(@items()) {
    every i, hole in @items() { (hole.start < address) == (i < @index(result)) }
  }

  pages_below = @starts.partition_point(start => start < address)
  proof if pages_below < @pages.size { splits_at(@pages, pages_below) }
  if pages_below == 0 { return Cursor { page: 0, offset: 0 } }
  page = pages_below - 1
  gap = Cursor { page, offset: @pages[page].partition_point(hole => hole.start < address) }

  gap
}

pub fn Holes.hole_before(self, gap: Cursor) -> Cursor? {
  proved require @has_gap_at(gap)
  claim if result is some(cursor) {
    @has_hole_at(cursor) and @index(cursor) == @index(gap) - 1
  } else {
    @index(gap) == 0
  }

  if gap.offset > 0 { Cursor { page: gap.page, offset: gap.offset - 1 } } else { none }
}

pub fn Holes.hole_after(self, gap: Cursor) -> Cursor? {
  proved require @has_gap_at(gap)
  claim if result is some(cursor) {
    @has_hole_at(cursor) and @index(cursor) == @index(gap) < @items().size
  } else {
    @index(gap) == @items().size
  }

  page = try @pages.get(gap.page)
  proof splits_at(@pages, gap.page)
  if gap.offset < page.size { return gap }
  if gap.page + 1 < @pages.size { Cursor { page: gap.page + 1, offset: 0 } } else { none }
}

pub fn Holes.replace(edit self, cursor: Cursor, hole: Span) {
  spec index = (old self).index(cursor)
  claim 0 <= index < (old @items()).size and @items() == (old @items()).with_item_at(index, hole)
  claim every other: Cursor {
    @index(other) == (old self).index(other)
      and @has_hole_at(other) == (old self).has_hole_at(other)
  }

  old_size = @at(cursor).size
  @pages[cursor.page][cursor.offset] = hole
  if cursor.offset == 0 { @starts[cursor.page] = hole.start }
  note_resize(edit @maxima, cursor.page, @pages[cursor.page], old_size, hole.size)
  proof changes_one_page(old @pages, @pages, cursor.page)
  prove every count in 0..=@pages.size {
    joined(@pages[..count]).size == joined((old @pages)[..count]).size
  }
}

pub fn Holes.insert(edit self, gap: Cursor, hole: Span) {
  spec index = (old self).index(gap)
  proved require @has_gap_at(gap)
  claim 0 <= index <= (old @items()).size
  claim @items() == (old @items())[..index] + [hole] + (old @items())[index..]

  if @pages.is_empty() {
    @pages.push([])
    @starts.push(hole.start)
  }

  spec before = @pages
  @pages[gap.page].insert(gap.offset, hole)
  if gap.offset == 0 { @starts[gap.page] = hole.start }
  @count += 1
  note_resize(edit @maxima, gap.page, @pages[gap.page], 0, hole.size)
  proof changes_one_page(before, @pages, gap.page)

  // A split rebuilds the tree, so the more pages there are, the longer each has to get first.
  if @pages[gap.page].size > max(@page_limit, @pages.size / 16) { @split_page(gap.page) }
}

pub fn Holes.remove(edit self, cursor: Cursor) {
  spec index = (old self).index(cursor)
  claim 0 <= index < (old @items()).size and @items() == (old @items()).without(index)

  hole = @pages[cursor.page].remove(cursor.offset)
  @count -= 1
  proof changes_one_page(old @pages, @pages, cursor.page)
  if @pages[cursor.page].first() is some(first) {
    @starts[cursor.page] = first.start
    note_resize(edit @maxima, cursor.page, @pages[cursor.page], hole.size, 0)
    return
  }

  var sizes = @maxima.first_items(@pages.size)
  sizes.remove(cursor.page)
  @pages.remove(cursor.page)
  @starts.remove(cursor.page)
  @maxima = Maxima(sizes)
  prove @pages == (old @pages)[..cursor.page] + (old @pages)[cursor.page + 1..]
}

// Updates a page's largest size, after one of its holes has changed size.
fn note_resize(edit maxima: Maxima, at: Size, page: [Span], old_size: Size, new_size: Size) {
  proved require at < maxima.row().size
  proved require new_size == 0 or any hole in page { hole.size == new_size }
  proved require every hole in page { hole.size <= max(maxima.row()[at], new_size) }
  proved require maxima.row()[at] == old_size
    or maxima.row()[at] == 0
    or any hole in page { hole.size == maxima.row()[at] }
  claim maxima.row().size == (old maxima).row().size and is_largest(page, maxima.row()[at])
  claim every other, size in maxima.row() { other == at or size == (old maxima).row()[other] }

  if new_size > maxima.at(at) {
    maxima.set(at, new_size)
  } else if old_size == maxima.at(at) {
    maxima.set(at, largest_of(page))
  }
}

fn Holes.split_page(edit self, page: Size) {
  proved require page < @pages.size and @pages[page].size >= 2
  claim @items() == old @items()

  var sizes = @maxima.first_items(@pages.size)
  upper = @pages[page].split_off(@pages[page].size / 2)
  sizes[page] = largest_of(@pages[page])
  sizes.insert(page + 1, largest_of(upper))
  @starts.insert(page + 1, upper[0].start)
  @pages.insert(page + 1, upper)
  @maxima = Maxima(sizes)
  proof {
    splits_at(old @pages, page)
    splits_at(@pages, page)
    splits_at(@pages, page + 1)
  }
}

fn largest_of(page: [Span]) -> Size {
  claim is_largest(page, result)

  var largest: Size = 0
  for hole in page { largest = max(largest, hole.size) }

  largest
}

proof fn splits_at(pages: [List<Span>], at: Int) {
  require 0 <= at < pages.size
  claim joined(pages[..at + 1]) == joined(pages[..at]) + pages[at]
  claim joined(pages) == joined(pages[..at]) + pages[at] + joined(pages[at + 1..])
}

proof fn changes_one_page(before: [List<Span>], after: [List<Span>], at: Int) {
  require 0 <= at < before.size == after.size
  require every other in 0..before.size { other == at or before[other] == after[other] }
  claim joined(before) == joined(before[..at]) + before[at] + joined(before[at + 1..])
  claim joined(after) == joined(before[..at]) + after[at] + joined(before[at + 1..])
}

proof fn all_are_below(pages: [List<Span>], limit: Int) {
  require every page in pages {
    every hole in page { hole.size < limit }
  }

  claim every hole in joined(pages) { hole.size < limit }
}
