// A priority queue of holes' ranks, where the least is next. Most holes are taken soon after they
// appear, so the least few are kept in a sorted row that's edited without a branch.
import masks

// A rank isn't negative, and is less than this.
pub const no_rank = Int.max_value()

const lanes = 16

pub type Queue {
  front: [Int; lanes],  // The rest is `no_rank`. It's empty only if the queue is.
  // The ranks from `limit` up. A removed one stays until it's reached or purged, so the methods
  // that read them ask which are current. One that has been added again may be here twice.
  back: List<Int>,      // A binary heap.
  limit: Int = no_rank,
  purge_at: Size = 0,
  _padding: [Int; 3] = [0; 3],  // In a list of queues, this keeps each row on whole cache lines.
}

pub fn Queue.new() -> Queue { Queue { front: [no_rank; lanes], back: [] } }

pub inline fn Queue.least(self) -> Int { @front[0] }

pub inline fn Queue.add(edit self, rank: Int, is_current: fn(Int) -> Bool) {
  if rank >= @limit { return @push_back(rank, is_current) }
  row = @front
  pushed_out = max(rank, @front[lanes - 1])
  var earlier = [0; lanes], all = [0; lanes]
  for k in 1..lanes { earlier[k] = row[k - 1] }
  for k in 0..lanes { all[k] = max(earlier[k], min(row[k], rank)) }
  @front = all
  if pushed_out != no_rank {
    @limit = pushed_out
    @push_back(pushed_out, is_current)
  }
}

// The rank mustn't be current any longer, and so may have been discarded already. Returns true if
// the queue is now empty.
pub inline fn Queue.remove(edit self, rank: Int, is_current: fn(Int) -> Bool) -> ignorable Bool {
  row = @front
  lane = masks.bitmask_x16(k => row[k] == rank).trailing_zeros()
  @remove_lane(lane, is_current)
}

// The same, for the least rank.
pub inline fn Queue.remove_least(edit self, is_current: fn(Int) -> Bool) -> ignorable Bool {
  @remove_lane(0, is_current)
}

inline fn Queue.remove_lane(edit self, lane: Int, is_current: fn(Int) -> Bool) -> Bool {
  row = @front
  var later = [0; lanes], rest = [0; lanes]
  for k in 0..lanes {
    later[k] = if k == lanes - 1 { no_rank } else { row[min(k + 1, lanes - 1)] }
  }

  for k in 0..lanes {
    rest[k] = if k < lane { row[k] } else { later[k] }
  }

  is_empty = @front[Int(lane == 0)] == no_rank
  @front = rest
  if not (is_empty & (@limit != no_rank)) { return is_empty }
  @refill(is_current)
  @least() == no_rank
}

fn Queue.push_back(edit self, rank: Int, is_current: fn(Int) -> Bool) {
  @back.push(rank)
  rise(edit @back, @back.size - 1, rank)
  if @back.size < @purge_at { return }
  var ranks = @back.filter(other => is_current(other))
  ranks.sort_by_int(other => other)
  ranks.dedup()
  @purge_at = 2 * ranks.size + 256
  @back = ranks  // A sorted list is a heap.
}

fn Queue.refill(edit self, is_current: fn(Int) -> Bool) {
  var count = 0, last = -1
  while count < lanes / 4 and pop_least(edit @back) is some(rank) {
    if rank == last or not is_current(rank) { continue }
    @front[count] = rank
    count += 1
    last = rank
  }

  @limit = if @back.is_empty() { no_rank } else { last + 1 }
}

inline fn rise(edit heap: [Int], from: Int, rank: Int) {
  var at = from
  while at > 0 and heap[(at - 1) / 2] > rank {
    heap[at] = heap[(at - 1) / 2]
    at = (at - 1) / 2
  }

  heap[at] = rank
}

// The gap sinks all the way before the last item rises from it, so that no branch depends on
// which child is less.
inline fn pop_least(edit heap: List<Int>) -> Int? {
  last = try heap.pop()
  if heap.is_empty() { return last }
  least = heap[0]
  var at = 0
  while 2 * at + 2 < heap.size {
    (left, right) = (heap[2 * at + 1], heap[2 * at + 2])
    heap[at] = min(left, right)
    at = 2 * at + 1 + Int(right < left)
  }

  if 2 * at + 1 < heap.size {
    heap[at] = heap[2 * at + 1]
    at = 2 * at + 1
  }

  rise(edit heap, at, last)
  least
}
