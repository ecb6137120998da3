// A few runs of free space, in address order, as two rows that vector instructions search and edit
// without a branch.
import ./placing { Units }
import ./rows { Row, first_at_least, lanes, unused, unused_if, with_lane, with_value, without }

pub type Page { starts: Row, ends: Row }
  claim are_runs(@starts, @ends)

// The runs are in order, none is empty and no two touch.
spec fn are_runs(starts: Row, ends: Row) -> Bool {
  every j in 0..lanes {
    if ends[j] == unused {
      starts[j] == unused
    } else {
      starts[j] < ends[j] and every i in 0..j { ends[i] < starts[j] }
    }
  }
}

pub spec fn Page.has(self, start: Units, end: Units) -> Bool {
  opaque

  claim not result or start < end < unused

  end != unused and any k in 0..lanes { @starts[k] == start and @ends[k] == end }
}

pub spec fn Page.is_largest(self, size: Units) -> Bool {
  (every start: Units {
    every end: Units { not @has(start, end) or end - start <= size }
  })
    and (size == 0 or any start: Units {
      any end: Units { @has(start, end) and end - start == size }
    })
}

pub spec fn Page.has_room(self) -> Bool { @ends[lanes - 1] == unused }

pub data FreeRun { start: Units, end: Units }

pub fn Page.new(end: Units) -> Page {
  proved require 0 < end < unused
  claim result.has_room()
  claim every a: Units {
    every b: Units { result.has(a, b) == (a == 0 and b == end) }
  }

  Page { starts: rows.starting_with(0, unused), ends: rows.starting_with(end, unused) }
}

pub inline fn Page.is_full(self) -> Bool {
  claim result == not @has_room()

  @ends[lanes - 1] != unused
}

pub inline fn Page.largest(self) -> Units {
  claim @is_largest(result)

  proof has_its_lanes(self)
  rows.largest(@sizes())
}

pub spec fn Page.run_at(self, lane: Int) -> FreeRun {
  FreeRun { start: @starts.get(lane) else unused, end: @ends.get(lane) else unused }
}

// Returns the lane of the lowest run that's large enough. There has to be one.
pub inline fn Page.first_fitting(self, need: Units) -> Int {
  proved require need > 0
  claim 0 <= result <= lanes
  claim if result < lanes {
    run = @run_at(result)
    @has(run.start, run.end) and run.end - run.start >= need and every start: Units {
      every end: Units {
        not @has(start, end) or end - start < need or start >= run.start
      }
    }
  }

  first_at_least(@sizes(), need)
}

pub inline fn Page.run(self, lane: Int) -> FreeRun {
  claim 0 <= lane < lanes and result == @run_at(lane)

  FreeRun { start: @starts[lane], end: @ends[lane] }
}

// Returns the lowest run that ends at this address or later.
pub inline fn Page.first_from(self, address: Units) -> FreeRun? {
  proved require @has_room()
  claim if result is some(run) { @has(run.start, run.end) and run.end >= address }
  claim every start: Units {
    every end: Units {
      if @has(start, end) and end >= address {
        result is some(run) and run.start <= start and run.end <= end
      }
    }
  }

  run = @run(first_at_least(@ends, address))
  if run.end == unused { none } else { run }
}

// Takes the start of a lane's run, and returns the size of the largest run that's left.
pub inline fn Page.cut(edit self, lane: Int, need: Units) -> Units {
  spec run = (old self).run_at(lane)
  proved require @has_room(), @has(run.start, run.end), 0 < need <= run.end - run.start
  claim @has_room() and @is_largest(result)
  claim every start: Units {
    every end: Units {
      @has(start, end)
        == if end == run.end { start == run.start + need < end } else { (old self).has(start, end) }
    }
  }

  page = self
  room = @sizes()
  cut_end = @starts[lane] + need
  var left = copy room
  for k in 0..lanes {
    left[k] = room[k] -% if u32(k) == u32(lane) { need } else { 0 }
  }

  gone = unused_if(cut_end != @ends[lane], cut_end)
  moved = with_lane(page.starts, u32(lane), cut_end)
  starts = without(moved, gone)
  ends = without(page.ends, gone)
  prove if gone == unused {
    starts == moved and ends == page.ends
  } else {
    is_removal(page.starts, starts, lane) and is_removal(page.ends, ends, lane)
  }

  proof if gone == unused {
    reshaping(page.starts, page.ends, starts, ends, lane)
  } else {
    removing(page.starts, page.ends, starts, ends, lane)
  }

  self = Page { starts, ends }
  proof has_its_lanes(old self)
  proof has_its_lanes(self)
  prove every k in 0..lanes { left[k] == (old @ends)[k] - moved[k] }
  rows.largest(left)
}

pub inline fn Page.remove(edit self, run: FreeRun) {
  proved require @has_room(), @has(run.start, run.end)
  claim @has_room()
  claim every start: Units {
    every end: Units {
      @has(start, end) == (end != run.end and (old self).has(start, end))
    }
  }

  page = self
  spec lane = page.ends.find_where(end => end == run.end) else 0
  starts = without(page.starts, run.start)
  ends = without(page.ends, run.end)

  prove is_removal(page.starts, starts, lane) and is_removal(page.ends, ends, lane)
  self = Page { starts, ends }
}

// Adds free space, joined to the runs that it touches, and returns how many of those there were.
pub inline fn Page.join(edit self, start: Units, end: Units) -> Int {
  spec was = old self
  proved require @has_room(), start < end < unused
  proved require every a: Units {
    every b: Units { not @has(a, b) or b <= start or a >= end }
  }

  claim every a: Units {
    every b: Units {
      @has(a, b)
        == ((was.has(a, b) and b != start and a != end)
          or (was.joins_down(a, start) and was.joins_up(end, b)))
    }
  }

  page = self
  has_below = rows.has(page.ends, start)
  has_above = rows.has(page.starts, end)
  starts =
    with_value(without(page.starts, unused_if(not has_above, end)), unused_if(has_below, start))
  ends = with_value(without(page.ends, unused_if(not has_below, start)), unused_if(has_above, end))
  proof has_its_lanes(old self)
  spec lane = page.ends.find_where(other => other > start) else 0
  prove is_between(page.starts, page.ends, lane, start, end)
  prove has_below == (lane > 0 and page.ends[lane - 1] == start)
    and has_above == (page.starts[lane] == end)
  prove every k in 0..lanes {
    starts[k] == joined_at(page.starts, k, lane, start, not has_below, has_above)
  }

  prove every k in 0..lanes {
    ends[k] == joined_at(page.ends, k, lane - Int(has_below), end, not has_above, has_below)
  }

  proof joining(page, starts, ends, lane, start, end)
  self = Page { starts, ends }
  proof has_its_lanes(self)
  Int(has_below) + Int(has_above)
}

// Free space that starts here reaches down to `low`, once it's joined.
pub spec fn Page.joins_down(self, low: Units, start: Units) -> Bool {
  @has(low, start) or (low == start and every other: Units { not @has(other, start) })
}

pub spec fn Page.joins_up(self, end: Units, high: Units) -> Bool {
  @has(end, high) or (high == end and every other: Units { not @has(end, other) })
}

// Moves the upper half of a full page to a new one. Returns that, and the last run that stays.
pub fn Page.split(edit self) -> (Page, FreeRun) {
  spec upper = result.0
  spec last = result.1
  proved require not @has_room()
  claim @has_room() and upper.has_room() and @has(last.start, last.end)
  claim any start: Units {
    any end: Units { upper.has(start, end) }
  }

  claim every start: Units {
    every end: Units {
      @has(start, end) == ((old self).has(start, end) and end <= last.end)
        and upper.has(start, end) == ((old self).has(start, end) and end > last.end)
    }
  }

  starts = rows.split(edit @starts, unused)
  ends = rows.split(edit @ends, unused)
  moved = Page { starts, ends }
  proof has_its_lanes(moved)
  (moved, @run(lanes / 2 - 1))
}

inline fn Page.sizes(self) -> Row {
  claim every k in 0..lanes { result[k] == @ends[k] - @starts[k] }

  var row = @ends
  for k in 0..lanes { row[k] = row[k] -% @starts[k] }
  row
}

spec fn rows_have(starts: Row, ends: Row, start: Units, end: Units) -> Bool {
  opaque

  end != unused and any k in 0..lanes { starts[k] == start and ends[k] == end }
}

proof fn has_its_lanes(page: Page) {
  claim every k in 0..lanes {
    page.ends[k] == unused or page.has(page.starts[k], page.ends[k])
  }

  claim every start: Units {
    every end: Units {
      page.has(start, end) == rows_have(page.starts, page.ends, start, end)
    }
  }
}

spec fn is_removal(row: Row, rest: Row, lane: Int) -> Bool {
  every k in 0..lanes {
    rest[k] == if k < lane { row[k] } else { row.get(k + 1) else unused }
  }
}

proof fn removing(starts: Row, ends: Row, new_starts: Row, new_ends: Row, lane: Int) {
  require are_runs(starts, ends), 0 <= lane < lanes
  require is_removal(starts, new_starts, lane), is_removal(ends, new_ends, lane)
  claim are_runs(new_starts, new_ends)
  claim every start: Units {
    every end: Units {
      rows_have(new_starts, new_ends, start, end)
        == (end != ends[lane] and rows_have(starts, ends, start, end))
    }
  }
}

proof fn reshaping(starts: Row, ends: Row, new_starts: Row, new_ends: Row, lane: Int) {
  require are_runs(starts, ends), 0 <= lane < lanes, new_ends == ends
  require starts[lane] <= new_starts[lane] < ends[lane] < unused
  require every k in 0..lanes { k == lane or new_starts[k] == starts[k] }
  claim are_runs(new_starts, ends)
  claim every start: Units {
    every end: Units {
      rows_have(new_starts, ends, start, end)
        == if end == ends[lane] {
          start == new_starts[lane]
        } else {
          rows_have(starts, ends, start, end)
        }
    }
  }
}

// The space is after the runs before this lane, and before the others.
spec fn is_between(starts: Row, ends: Row, lane: Int, start: Units, end: Units) -> Bool {
  0 <= lane < lanes and every k in 0..lanes {
    if k < lane { ends[k] <= start } else { starts[k] >= end }
  }
}

// A row's item, once a value may have been put in at a lane, and the one there may have gone.
spec fn joined_at(row: Row, k: Int, lane: Int, value: Units, adds: Bool, removes: Bool) -> Units {
  if adds and k == lane { return value }
  row.get(if k < lane { k } else { k - Int(adds) + Int(removes) }) else unused
}

proof fn joining(page: Page, starts: Row, ends: Row, lane: Int, start: Units, end: Units) {
  spec has_below = lane > 0 and page.ends.get(lane - 1) == start
  spec has_above = page.starts.get(lane) == end

  require page.has_room(),
    start < end < unused,
    is_between(page.starts, page.ends, lane, start, end)
  require every k in 0..lanes {
    starts[k] == joined_at(page.starts, k, lane, start, not has_below, has_above)
  }

  require every k in 0..lanes {
    ends[k] == joined_at(page.ends, k, lane - Int(has_below), end, not has_above, has_below)
  }

  claim are_runs(starts, ends)
  claim every a: Units {
    every b: Units {
      rows_have(starts, ends, a, b)
        == ((page.has(a, b) and b != start and a != end)
          or (page.joins_down(a, start) and page.joins_up(end, b)))
    }
  } by {
    has_its_lanes(page)
    low = if has_below { page.starts[lane - 1] } else { start }
    high = if has_above { page.ends[lane] } else { end }
    prove page.joins_down(a, start) == (a == low)
    prove page.joins_up(end, b) == (b == high)
    prove rows_have(starts, ends, a, b)
      == ((rows_have(page.starts, page.ends, a, b) and b != start and a != end)
        or (a == low and b == high))
  }
}
