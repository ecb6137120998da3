// First fit's free space: a B-tree of runs in address order, whose nodes are rows of 16 numbers, so
// that vector instructions search and edit each without a branch.
import ./directories { Directory, Halves }
import ./frames { endless }
import ./pages { FreeRun, Page }
import ./placing { Units }

pub type FreeRuns { pages: List<Page>, directory: Directory, pub readonly hole_count: Int = 0 }

// A block, and the page that it was cut from, which saves most frees a search.
pub data Held { start: Units, size: Units, page: u32 }

pub spec fn FreeRuns.has(self, start: Units, end: Units) -> Bool {
  opaque

  claim not result or start < end <= endless

  any page in @pages { page.has(start, end) }
}

pub spec fn FreeRuns.is_valid(self) -> Bool { @is_filed() and @has_room(-1) }

spec fn FreeRuns.has_room(self, except: Int) -> Bool {
  every index, page in @pages { index == except or page.has_room() }
}

// Each run is in the page that covers its end, and the directory knows each page's largest.
spec fn FreeRuns.is_filed(self) -> Bool {
  @directory.is_valid()
    and @pages.size == @directory.sizes.size
    and (every index, page in @pages {
      page.is_largest(@directory.sizes[index]) and @reach(index) <= @high(index)
    })
    and every index, page in @pages {
      every start: Units {
        every end: Units {
          not page.has(start, end) or @low(index) < end <= @high(index)
        }
      }
    }
}

spec fn FreeRuns.low(self, page: Int) -> Int { @directory.frame.range(page).low }
spec fn FreeRuns.reach(self, page: Int) -> Int { @directory.frame.range(page).reach }
spec fn FreeRuns.high(self, page: Int) -> Int { @directory.frame.range(page).high }

// No two runs touch.
pub spec fn FreeRuns.are_separate(self) -> Bool {
  every a: FreeRun {
    every b: FreeRun {
      not @has(a.start, a.end)
        or not @has(b.start, b.end)
        or a == b
        or a.end < b.start
        or b.end < a.start
    }
  }
}

pub spec fn FreeRuns.is_clear(self, from: Int, to: Int) -> Bool {
  from < to and every start: Units {
    every end: Units { not @has(start, end) or end <= from or start >= to }
  }
}

// If a block lies strictly between its page's `low` and `reach`, it touches no other page's run.
pub spec fn FreeRuns.knows(self, block: Held) -> Bool {
  end = block.start + block.size
  block.page < @pages.size
    and (block.start <= @low(block.page) or end >= @reach(block.page) or every next: FreeRun {
      next.start != end or not @has(next.start, next.end) or next.end <= @high(block.page)
    })
}

// That's still true of every block that was there before, apart from any in this stretch.
pub spec fn FreeRuns.still_knows(self, was: FreeRuns, from: Int, to: Int) -> Bool {
  every block: Held {
    end = block.start + block.size
    if was.knows(block) and was.is_clear(block.start, end) and (end <= from or block.start >= to) {
      @knows(block)
    }
  }
}

spec fn FreeRuns.has_runs_of(self, was: FreeRuns) -> Bool {
  every start: Units {
    every end: Units { @has(start, end) == was.has(start, end) }
  }
}

spec fn FreeRuns.has_ranges_of(self, was: FreeRuns) -> Bool {
  @pages.size == was.pages.size and every page in 0..@pages.size {
    @low(page) == was.low(page) and @high(page) == was.high(page)
  }
}

pub fn FreeRuns.new() -> FreeRuns {
  claim result.is_valid()
  claim every start: Units {
    every end: Units { result.has(start, end) == (start == 0 and end == endless) }
  }

  runs = FreeRuns { pages: [Page(endless)], directory: Directory() }
  prove runs.pages[0].has(0, endless)
  runs
}

pub inline fn FreeRuns.prefetch(self, page: u32) {
  @pages.prefetch(page)
  @directory.frame.bounds.prefetch(page)
}

// The lowest run that's large enough.
pub data Fitting { page: u32, lane: Int, run: FreeRun }

// There has to be one.
pub inline fn FreeRuns.first_fitting(self, need: Units) -> Fitting {
  proved require @is_valid(), @are_separate(), need > 0
  claim @points_to(result) and result.run.end - result.run.start >= need
  claim every other: FreeRun {
    not @has(other.start, other.end)
      or other.end - other.start < need
      or other.start >= result.run.start
  }

  page = @directory.first_with(need)
  lane = @pages[page].first_fitting(need)
  Fitting { page, lane, run: @pages[page].run(lane) }
}

pub spec fn FreeRuns.points_to(self, fitting: Fitting) -> Bool {
  fitting.page < @pages.size
    and @pages[fitting.page].run_at(fitting.lane) == fitting.run
    and @pages[fitting.page].has(fitting.run.start, fitting.run.end)
    and @has(fitting.run.start, fitting.run.end)
}

// Takes a block from the start of a run.
pub inline fn FreeRuns.cut(edit self, fitting: Fitting, need: Units) -> Held {
  spec was = old self
  spec run = fitting.run
  proved require @is_valid(), @are_separate(), @points_to(fitting), 0 < need <= run.end - run.start
  claim @is_valid() and result.start == run.start and result.size == need
  claim every start: Units {
    every end: Units {
      @has(start, end)
        == if end == run.end { start == run.start + need < end } else { was.has(start, end) }
    }
  }

  claim @knows(result) and @still_knows(was, 0, 0)

  largest = @pages[fitting.page].cut(fitting.lane, need)
  @directory.set_largest(fitting.page, largest)
  @hole_count -= Int(fitting.run.start + need == fitting.run.end)
  Held { start: fitting.run.start, size: need, page: fitting.page }
}

// Makes a block's space free again, joined to the runs that it touches.
pub inline fn FreeRuns.release(edit self, block: Held) {
  spec was = old self
  spec to = block.start + block.size
  proved require @is_valid(), @are_separate(), @knows(block), @is_clear(block.start, to)
  proved require any start: Units { @has(start, endless) and to <= start }
  claim @is_valid() and @is_joining_of(was, block.start, to) and @still_knows(was, block.start, to)

  end = block.start + block.size
  range = @directory.frame.bounds[block.page].range
  if (block.start <= range.low) | (end >= range.reach) {
    @release_by_search(block.start, end)
  } else {
    @join(block.page, block.start, end)
  }
}

pub spec fn FreeRuns.is_joining_of(self, was: FreeRuns, from: Int, to: Int) -> Bool {
  every start: Units {
    every end: Units {
      @has(start, end)
        == ((was.has(start, end) and end != from and start != to)
          or (was.joins_down(start, from) and was.joins_up(to, end)))
    }
  }
}

// Free space that starts here reaches down to `low`, once it's joined.
pub spec fn FreeRuns.joins_down(self, low: Units, start: Int) -> Bool {
  at = Units.of(start) else return false
  @has(low, at) or (low == at and every other: Units { not @has(other, at) })
}

pub spec fn FreeRuns.joins_up(self, end: Int, high: Units) -> Bool {
  at = Units.of(end) else return false
  @has(at, high) or (high == at and every other: Units { not @has(at, other) })
}

// Adds free space to a page, which has to have whichever runs it touches.
inline fn FreeRuns.join(edit self, index: u32, start: Units, end: Units) {
  spec was = old self
  proved require @is_valid(),
    @are_separate(),
    @is_clear(start, end),
    index < @pages.size,
    end <= @high(index)
  proved require end > @low(index) or any next: Units { @has(end, next) }
  proved require every next: Units { not @has(end, next) or @low(index) < next <= @high(index) }
  proved require every earlier: Units { not @has(earlier, start) or start > @low(index) }
  proved require every page in 0..@pages.size {
    page == index or not @low(page) < start < @reach(page)
  }

  claim @is_valid() and @is_joining_of(was, start, end) and @still_knows(was, start, end)

  @join_in_page(index, start, end)
  if @pages[index].is_full() {
    spec joined = self
    @split_page(index)
    prove every block: Held {
      to = block.start + block.size
      if was.is_clear(block.start, to) and (to <= start or block.start >= end) {
        joined.is_clear(block.start, to)
      }
    }
  }
}

inline fn FreeRuns.join_in_page(edit self, index: u32, start: Units, end: Units) {
  spec was = old self
  proved require @is_valid(),
    @are_separate(),
    @is_clear(start, end),
    index < @pages.size,
    end <= @high(index)
  proved require end > @low(index) or any next: Units { @has(end, next) }
  proved require every next: Units { not @has(end, next) or @low(index) < next <= @high(index) }
  proved require every earlier: Units { not @has(earlier, start) or start > @low(index) }
  proved require every page in 0..@pages.size {
    page == index or not @low(page) < start < @reach(page)
  }

  claim @is_filed() and @has_room(index) and index < @pages.size
  claim @is_joining_of(was, start, end) and @still_knows(was, start, end)

  proof are_in_pages(self)
  proof directories.is_within_bounds(@directory)
  prove every low: Units {
    @joins_down(low, start) == @pages[index].joins_down(low, start)
  }

  prove every high: Units { @joins_up(end, high) == @pages[index].joins_up(end, high) }
  @hole_count += 1 - @pages[index].join(start, end)
  largest = @pages[index].largest()
  proof only_grows(was.pages[index], @pages[index], start, end, was.directory.sizes[index], largest)
  @directory.raise_largest(index, largest)
  prove @is_filed()
  proof changes_one_page(was, self, index)
  prove @is_joining_of(was, start, end)
}

// Frees a block whose neighbors may be in other pages.
simd fn FreeRuns.release_by_search(edit self, block_start: Units, end: Units) {
  spec was = old self
  proved require @is_valid(), @are_separate(), @is_clear(block_start, end)
  proved require any start: Units { @has(start, endless) and end <= start }
  claim @is_valid()
    and @is_joining_of(was, block_start, end)
    and @still_knows(was, block_start, end)

  first = @directory.frame.page_of(block_start)
  start = @remove_below(first, block_start)
  prove @are_separate()
    and @is_clear(start, end)
    and every earlier: Units { not @has(earlier, start) }

  index = @page_to_join(
    if end <= @directory.frame.bounds[first].range.high {
      first
    } else {
      @directory.frame.page_of(end)
    },
    end,
  )

  if start <= @directory.frame.bounds[index].range.low and start > 0 {
    is_in_first = start > @directory.frame.bounds[first].range.low
    @set_reach(if is_in_first { first } else { @directory.frame.page_of(start) }, start)
  }

  @join(index, start, end)
  prove @is_joining_of(was, block_start, end)
}

// Takes out the run that ends at this address, and returns where it started, or else the address.
inline fn FreeRuns.remove_below(edit self, index: u32, address: Units) -> Units {
  spec was = old self
  proved require @is_valid(), index < @pages.size, @low(index) < max(address, 1) <= @high(index)
  claim @is_valid() and @has_ranges_of(was) and @still_knows(was, 0, 0)
  claim was.joins_down(result, address)
  claim every start: Units {
    every end: Units { @has(start, end) == (was.has(start, end) and end != address) }
  }

  below = @pages[index].first_from(address) else return address
  if below.end != address { return address }
  @pages[index].remove(below)
  @directory.set_largest(index, @pages[index].largest())
  @hole_count -= 1
  proof changes_one_page(was, self, index)
  below.start
}

// Given the page that covers where some space ends, returns the one that has the run that starts
// there, if that's another.
inline fn FreeRuns.page_to_join(edit self, index: u32, end: Units) -> u32 {
  spec was = old self
  proved require @is_valid(),
    @are_separate(),
    index < @pages.size,
    @low(index) < end <= @high(index)
  proved require @is_clear(end - 1, end), any start: Units { @has(start, endless) and end <= start }
  claim @is_valid() and @has_ranges_of(was) and @has_runs_of(was) and @still_knows(was, 0, 0)
  claim result < @pages.size and end <= @high(result)
  claim end > @low(result) or any next: Units { @has(end, next) }
  claim every next: Units { not @has(end, next) or @low(result) < next <= @high(result) }

  proof are_in_pages(self)
  if @pages[index].first_from(end) is some(run) {
    prove every next: Units { not @has(end, next) or next <= run.end } by {
      prove FreeRun { start: end, end: next }.start == end
    }

    return index
  }

  next = @next_run(index)
  @set_reach(index, min(next.run.start, @directory.frame.bounds[index].range.high))

  if next.run.start == end { next.page } else { index }
}

type Next { page: u32, run: FreeRun }

// Returns the lowest run that's in a later page. There has to be one.
inline fn FreeRuns.next_run(self, index: u32) -> Next {
  proved require @is_valid(), @are_separate(), index < @pages.size
  proved require any start: Units {
    any end: Units { @has(start, end) and end > @high(index) }
  }

  claim result.page < @pages.size and @has(result.run.start, result.run.end)
  claim @high(index) <= @low(result.page) < result.run.end <= @high(result.page)
  claim every other: FreeRun {
    not @has(other.start, other.end)
      or other.end <= @high(index)
      or other == result.run
      or other.start > result.run.end
  }

  proof are_in_pages(self)
  page = @directory.next_with_runs(index)
  Next { page, run: @pages[page].first_from(0) else panic("the directory is up to date") }
}

inline fn FreeRuns.set_reach(edit self, index: u32, reach: Units) {
  spec was = old self
  proved require @is_valid(), reach <= @high(index)
  proved require every run: FreeRun {
    not @has(run.start, run.end) or run.start >= reach or run.end <= @high(index)
  }

  claim @is_valid() and @has_ranges_of(was) and @has_runs_of(was) and @still_knows(was, 0, 0)
  claim every page in 0..@pages.size {
    @reach(page) == if page == index { reach } else { was.reach(page) }
  }

  @directory.set_reach(index, reach)
  prove @has_runs_of(was)
}

fn FreeRuns.split_page(edit self, index: u32) {
  spec was = old self
  proved require @is_filed(),
    @has_room(index),
    @are_separate(),
    index < @pages.size,
    not @pages[index].has_room()
  claim @is_valid() and @has_runs_of(was) and @still_knows(was, 0, 0)

  proof are_in_pages(self)
  (upper, last) = @pages[index].split()
  halves = Halves { lower: @pages[index].largest(), upper: upper.largest() }
  @pages.push(upper)
  @directory.split_page(index, last.end, halves)
  prove @is_filed()
  prove every start: Units {
    every end: Units { @has(start, end) == was.has(start, end) }
  }

  prove was.has(last.start, last.end)
}

proof fn are_in_pages(runs: FreeRuns) {
  require runs.is_filed()
  claim every index, page in runs.pages {
    every start: Units {
      every end: Units {
        page.has(start, end) == (runs.has(start, end) and runs.low(index) < end <= runs.high(index))
      }
    }
  }

  claim every start: Units {
    every end: Units {
      not runs.has(start, end) or any index, page in runs.pages {
        page.has(start, end) and end - start <= runs.directory.size(index)
      }
    }
  }
}

proof fn changes_one_page(was: FreeRuns, now: FreeRuns, index: Int) {
  require was.is_filed(), 0 <= index < was.pages.size == now.pages.size
  require every page in 0..was.pages.size { page == index or now.pages[page] == was.pages[page] }
  claim every start: Units {
    every end: Units {
      now.has(start, end)
        == (now.pages[index].has(start, end)
          or (was.has(start, end) and not was.pages[index].has(start, end)))
    }
  }

  claim every start: Units {
    every end: Units {
      was.pages[index].has(start, end)
        == (was.has(start, end) and was.low(index) < end <= was.high(index))
    }
  }
}

proof fn only_grows(was: Page, now: Page, from: Units, to: Units, before: Units, after: Units) {
  require from < to, was.is_largest(before), now.is_largest(after)
  require every start: Units {
    every end: Units {
      now.has(start, end)
        == ((was.has(start, end) and end != from and start != to)
          or (was.joins_down(start, from) and was.joins_up(to, end)))
    }
  }

  claim before <= after

  prove any low: Units { was.joins_down(low, from) }
  prove any high: Units { was.joins_up(to, high) }
}
