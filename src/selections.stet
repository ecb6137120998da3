// Some of a log's blocks. Dropping lifetimes in portions leaves only a few runs of them, so a
// candidate takes no time to make, however long it is.

// The blocks from `start` up to `end`.
pub data Run { start: Size, end: Size }

// A block's rank is how many of the selected blocks come before it.
pub type Selection {
  pub readonly runs: List<Run>,  // No two touch.
  pub readonly count: Size,
}
  claim are_in_order(@runs) and @count == blocks_in(@runs)

spec fn are_in_order(runs: [Run]) -> Bool {
  every j, run in runs {
    run.start < run.end and every i in 0..j { runs[i].end <= run.start }
  }
}

spec fn blocks_in(runs: [Run]) -> Int { runs.sum(run => run.end - run.start) }

pub spec fn Selection.has(self, block: Int) -> Bool { covers(@runs, block) }

pub spec fn Selection.rank(self, block: Int) -> Int { blocks_before(@runs, block) }

spec fn covers(runs: [Run], block: Int) -> Bool {
  any run in runs { run.start <= block < run.end }
}

spec fn blocks_before(runs: [Run], block: Int) -> Int {
  runs.sum(run => max(min(block, run.end) - run.start, 0))
}

pub fn Selection.all(count: Size) -> Selection {
  claim every block: Size { result.has(block) == (block < count) }

  Selection { runs: if count > 0 { [Run { start: 0, end: count }] } else { [] }, count }
}

// Keeps the ranks from `from` up to `to`.
pub fn Selection.only(self, from: Size, to: Size) -> Selection {
  claim every block: Size {
    result.has(block) == (@has(block) and from <= @rank(block) < to)
  }

  var runs = List<Run>(), rank = 0
  for at, run in @runs {
    invariant rank == blocks_in(@runs[..at]) and are_in_order(runs)
    invariant every kept in runs { at > 0 and kept.end <= @runs[at - 1].end }
    invariant every block: Size {
      covers(runs, block) == (covers(@runs[..at], block) and from <= @rank(block) < to)
    }

    start = run.start + max(from - rank, 0)
    end = min(run.start + to - rank, run.end)
    if start < end { runs.push(Run { start, end }) }
    rank += run.end - run.start
  }

  Selection { runs, count: runs.sum(run => run.end - run.start) }
}

pub fn Selection.without(self, from: Size, to: Size) -> Selection {
  require from < to
  claim every block: Size {
    result.has(block) == (@has(block) and not from <= @rank(block) < to)
  }

  (before, after) = (@only(0, from), @only(to, @count))
  prove every first in before.runs {
    every second in after.runs { first.end <= second.start }
  } by {
    prove before.has(Size(first.end - 1)) and after.has(second.start)
  }

  Selection { runs: before.runs + after.runs, count: before.count + after.count }
}

pub fn Selection.block_at(self, rank: Size) -> Size {
  claim every block: Size { block >= result or @rank(block) <= rank }

  claim every block: Size { block >= result or not @has(block) or @rank(block) != rank }

  @only(rank, rank + 1).start()
}

pub fn Selection.start(self) -> Size {
  claim (result == 0 or @has(result)) and every block: Size { not @has(block) or block >= result }

  @runs.first()?.start else 0
}

pub fn Selection.end(self) -> Size { @runs.last()?.end else 0 }

// Returns the run that has this block, or else the next one.
pub fn Selection.run_from(self, block: Size) -> Run? {
  claim if result is some(run) { block < run.end and run.start < run.end }
  claim every later: Size {
    if later >= block and later < (result?.end else (later + 1)) {
      @has(later) == (result is some(run) and later >= run.start)
    }
  }

  try @runs.get(@runs.partition_point(run => run.end <= block))
}

pub proof fn has_a_rank(selection: Selection, block: Int) {
  claim selection.rank(block) >= 0
    and (not selection.has(block) or selection.rank(block) < selection.count)
}
