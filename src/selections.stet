// Some of a log's blocks. Dropping lifetimes in portions leaves only a few runs of them, so a
// candidate takes no time to make, however long it is.

// The blocks from `start` up to `end`.
pub data Run { start: Size, end: Size }

// A block's rank is how many of the selected blocks come before it.
pub type Selection {
  pub readonly runs: List<Run>,  // In order. None is empty, and no two touch.
  pub readonly count: Size,
}

pub fn Selection.all(count: Size) -> Selection {
  Selection { runs: if count > 0 { [Run { start: 0, end: count }] } else { [] }, count }
}

// Keeps the ranks from `from` up to `to`.
pub fn Selection.only(self, from: Size, to: Size) -> Selection {
  var runs = List<Run>(), rank = 0
  for run in @runs {
    start = run.start + max(from - rank, 0)
    end = min(run.start + to - rank, run.end)
    if start < end { runs.push(Run { start, end }) }
    rank += run.end - run.start
  }

  Selection { runs, count: runs.sum(run => run.end - run.start) }
}

pub fn Selection.without(self, from: Size, to: Size) -> Selection {
  require from < to

  (before, after) = (@only(0, from), @only(to, @count))
  Selection { runs: before.runs + after.runs, count: before.count + after.count }
}

pub fn Selection.block_at(self, rank: Size) -> Size { @only(rank, rank + 1).start() }

pub fn Selection.start(self) -> Size { @runs.first()?.start else 0 }

pub fn Selection.end(self) -> Size { @runs.last()?.end else 0 }

// Returns the run that has this block, or else the next one.
pub fn Selection.run_from(self, block: Size) -> Run? {
  try @runs.get(@runs.partition_point(run => run.end <= block))
}
