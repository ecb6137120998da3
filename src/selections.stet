// Some of a log's blocks. Dropping lifetimes in portions leaves only a few intervals of them, so a
// candidate takes no time to make, however long it is.

// The blocks from `start` up to `end`.
pub data Interval { start: Size, end: Size }

// A block's rank is how many of the selected blocks come before it.
pub type Selection {
  pub readonly intervals: List<Interval>,  // No two touch.
  pub readonly count: Size,
}
  claim are_in_order(@intervals) and @count == blocks_in(@intervals)

spec fn are_in_order(intervals: [Interval]) -> Bool {
  every j, interval in intervals {
    interval.start < interval.end and every i in 0..j { intervals[i].end <= interval.start }
  }
}

spec fn blocks_in(intervals: [Interval]) -> Int {
  intervals.sum(interval => interval.end - interval.start)
}

pub spec fn Selection.has(self, block: Int) -> Bool { covers(@intervals, block) }

pub spec fn Selection.rank(self, block: Int) -> Int { blocks_before(@intervals, block) }

spec fn covers(intervals: [Interval], block: Int) -> Bool {
  any interval in intervals { interval.start <= block < interval.end }
}

spec fn blocks_before(intervals: [Interval], block: Int) -> Int {
  intervals.sum(interval => max(min(block, interval.end) - interval.start, 0))
}

pub fn Selection.all(count: Size) -> Selection {
  claim every block: Size { result.has(block) == (block < count) }

  Selection { intervals: if count > 0 { [Interval { start: 0, end: count }] } else { [] }, count }
}

// Keeps the ranks from `from` up to `to`.
pub fn Selection.only(self, from: Size, to: Size) -> Selection {
  claim every block: Size {
    result.has(block) == (@has(block) and from <= @rank(block) < to)
  }

  var intervals = List<Interval>(), rank = 0
  for at, interval in @intervals {
    invariant rank == blocks_in(@intervals[..at]) and are_in_order(intervals)
    invariant every kept in intervals { at > 0 and kept.end <= @intervals[at - 1].end }
    invariant every block: Size {
      covers(intervals, block) == (covers(@intervals[..at], block) and from <= @rank(block) < to)
    }

    start = interval.start + max(from - rank, 0)
    end = min(interval.start + to - rank, interval.end)
    if start < end { intervals.push(Interval { start, end }) }
    rank += interval.end - interval.start
  }

  Selection { intervals, count: intervals.sum(interval => interval.end - interval.start) }
}

pub fn Selection.without(self, from: Size, to: Size) -> Selection {
  require from < to
  claim every block: Size {
    result.has(block) == (@has(block) and not from <= @rank(block) < to)
  }

  (before, after) = (@only(0, from), @only(to, @count))
  prove every first in before.intervals {
    every second in after.intervals { first.end <= second.start }
  } by {
    prove before.has(Size(first.end - 1)) and after.has(second.start)
  }

  Selection { intervals: before.intervals + after.intervals, count: before.count + after.count }
}

pub fn Selection.block_at(self, rank: Size) -> Size {
  claim every block: Size { block >= result or @rank(block) <= rank }

  claim every block: Size { block >= result or not @has(block) or @rank(block) != rank }

  @only(rank, rank + 1).start()
}

pub fn Selection.start(self) -> Size {
  claim (result == 0 or @has(result)) and every block: Size { not @has(block) or block >= result }

  @intervals.first()?.start else 0
}

pub fn Selection.end(self) -> Size { @intervals.last()?.end else 0 }

// Returns the interval that has this block, or else the next one.
pub fn Selection.interval_from(self, block: Size) -> Interval? {
  claim if result is some(interval) { block < interval.end and interval.start < interval.end }
  claim every later: Size {
    if later >= block and later < (result?.end else (later + 1)) {
      @has(later) == (result is some(interval) and later >= interval.start)
    }
  }

  try @intervals.get(@intervals.partition_point(interval => interval.end <= block))
}
