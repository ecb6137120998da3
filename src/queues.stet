// A priority queue of holes' ranks, where the least is next. Most holes are taken soon after they
// appear, so the least few are kept in a sorted row that's edited without a branch.
import masks
import ./backlogs { Backlog }

// A rank isn't negative, and is less than this.
pub const no_rank = Int.max_value()

const lanes = 16

type Row = [Int; lanes]

pub type Queue {
  front: Row,     // The ranks below `limit`, and then `no_rank`.
  back: Backlog,  // The others. Some may have been removed, so methods ask which are current.
  limit: Int = no_rank,
  _padding: [Int; 3] = [0; 3],  // In a list of queues, this keeps each row on whole cache lines.
}
  claim is_row(@front, @limit)
  claim @front[0] != no_rank or @limit == no_rank
  claim every rank: Int { not @back.has(rank) or 0 <= rank < no_rank }

spec fn is_row(row: Row, limit: Int) -> Bool {
  every j in 0..lanes {
    row[j] == no_rank or (0 <= row[j] < limit and every i in 0..j { row[i] < row[j] })
  }
}

// The queue may give this rank as its least, without asking whether it's current.
pub spec fn Queue.offers(self, rank: Int) -> Bool { rank != no_rank and @front.has(rank) }

// The queue won't pass this rank by, for as long as it's current.
pub spec fn Queue.keeps(self, rank: Int) -> Bool {
  if rank < @limit { @front.has(rank) } else { @back.has(rank) }
}

pub fn Queue.new() -> Queue {
  claim every rank: Int { not result.offers(rank) and not result.keeps(rank) }
  claim result.least() == no_rank

  Queue { front: [no_rank; lanes], back: Backlog() }
}

pub inline fn Queue.least(self) -> Int {
  claim result == no_rank or @offers(result)
  claim every rank: Int { not @keeps(rank) or (result <= rank and result != no_rank) }

  @front[0]
}

pub inline fn Queue.add(edit self, rank: Int, is_current: fn(Int) -> Bool) {
  proved require 0 <= rank < no_rank, not @offers(rank)
  claim @least() <= rank and @least() == min(old @least(), rank)
  claim every other: Int {
    not @offers(other) or other == rank or (old self).offers(other)
  }

  claim every other: Int {
    if (other == rank or (old self).keeps(other)) and is_current(other) { @keeps(other) }
  }

  if rank >= @limit { return @back.push(rank, is_current) }
  pushed_out = max(rank, @front[lanes - 1])
  @front = with_rank(@front, rank)
  if pushed_out != no_rank {
    @limit = pushed_out
    @back.push(pushed_out, is_current)
  }
}

// The rank mustn't be current any longer, and so may have been discarded already. Returns true if
// the queue is now empty.
pub inline fn Queue.remove(edit self, rank: Int, is_current: fn(Int) -> Bool) -> ignorable Bool {
  proved require rank != no_rank
  claim result == (@least() == no_rank)
  claim every other: Int {
    if @offers(other) {
      ((old self).offers(other) and other != rank) or is_current(other)
    }
  }

  claim every other: Int {
    if other != rank and (old self).keeps(other) and is_current(other) { @keeps(other) }
  }

  @remove_lane(lane_of(@front, rank), is_current)
}

// The same, for the least rank.
pub inline fn Queue.remove_least(edit self, is_current: fn(Int) -> Bool) -> ignorable Bool {
  spec rank = old @least()
  claim result == (@least() == no_rank)
  claim every other: Int {
    if @offers(other) {
      ((old self).offers(other) and other != rank) or is_current(other)
    }
  }

  claim every other: Int {
    if other != rank and (old self).keeps(other) and is_current(other) { @keeps(other) }
  }

  @remove_lane(0, is_current)
}

// A lane of 16 removes nothing.
inline fn Queue.remove_lane(edit self, lane: Int, is_current: fn(Int) -> Bool) -> Bool {
  spec rank = (old @front).get(lane) else no_rank
  proved require 0 <= lane <= lanes
  claim result == (@least() == no_rank)
  claim every other: Int {
    if @offers(other) {
      ((old self).offers(other) and other != rank) or is_current(other)
    }
  }

  claim every other: Int {
    if other != rank and (old self).keeps(other) and is_current(other) { @keeps(other) }
  }

  is_empty = @front[Int(lane == 0)] == no_rank
  @front = without_lane(@front, lane, proof_only(@limit))
  if not (is_empty & (@limit != no_rank)) { return is_empty }
  @limit = refill(edit @front, edit @back, is_current)
  @front[0] == no_rank
}

// Moves the least few current ranks to an empty row, and returns the new limit.
fn refill(edit front: Row, edit back: Backlog, is_current: fn(Int) -> Bool) -> Int {
  proved require every rank in front { rank == no_rank }
  proved require every rank: Int { not back.has(rank) or 0 <= rank < no_rank }
  claim is_row(front, result) and (front[0] != no_rank or result == no_rank)
  claim every rank in front { rank == no_rank or is_current(rank) }
  claim every rank: Int { not back.has(rank) or (old back).has(rank) }

  claim every rank: Int {
    if (old back).has(rank) and is_current(rank) {
      if rank < result { front.has(rank) } else { back.has(rank) }
    }
  }

  var count = 0, last = -1
  while count < lanes / 4 and back.pop_least() is some(rank) {
    invariant 0 <= count <= lanes / 4 and last == if count == 0 { -1 } else { front[count - 1] }
    invariant is_row(front, last + 1)
    invariant every k, other in front {
      if k < count { other != no_rank and is_current(other) } else { other == no_rank }
    }

    invariant every other: Int {
      not back.has(other) or ((old back).has(other) and other >= last)
    }

    if rank == last or not is_current(rank) { continue }
    front[count] = rank
    count += 1
    last = rank
  }

  if back.is_empty() { no_rank } else { last + 1 }
}

inline fn lane_of(row: Row, rank: Int) -> Int {
  claim 0 <= result <= lanes
    and if result < lanes { row[result] == rank } else { not row.has(rank) }

  masks.bitmask_x16(k => row[k] == rank).trailing_zeros()
}

// Whichever is greatest falls off the end.
inline fn with_rank(row: Row, rank: Int) -> Row {
  spec gone = max(rank, row[lanes - 1])
  proved require is_row(row, no_rank), 0 <= rank < no_rank, not row.has(rank)
  claim is_row(result, gone) and result[0] == min(row[0], rank)
  claim every other in result { other == no_rank or other == rank or row.has(other) }
  claim every other in row { other == gone or result.has(other) }
  claim rank == gone or result.has(rank)

  var earlier = [0; lanes], all = [0; lanes]
  for k in 1..lanes { earlier[k] = row[k - 1] }
  for k in 0..lanes { all[k] = max(earlier[k], min(row[k], rank)) }
  all
}

inline fn without_lane(row: Row, lane: Int, limit: ProofOnly<Int>) -> Row {
  spec gone = row.get(lane) else no_rank
  proved require is_row(row, limit), 0 <= lane <= lanes
  claim is_row(result, limit) and result[0] == row[Int(lane == 0)]
  claim every other in result { other == no_rank or (other != gone and row.has(other)) }
  claim every other in row { other == gone or result.has(other) }

  var later = [0; lanes], rest = [0; lanes]
  for k in 0..lanes {
    later[k] = if k == lanes - 1 { no_rank } else { row[min(k + 1, lanes - 1)] }
  }

  for k in 0..lanes {
    rest[k] = if k < lane { row[k] } else { later[k] }
  }

  rest
}
