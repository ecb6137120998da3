// The ranks that a queue has no room for in its row. A removed one stays until it's reached or
// purged, and one that has been added again may be here twice.

// A binary heap.
pub type Backlog { ranks: List<Int> = [], purge_at: Size = 0 }
  claim is_heap(@ranks)

pub spec fn Backlog.has(self, rank: Int) -> Bool { @ranks.has(rank) }

spec fn is_heap(ranks: [Int]) -> Bool {
  every at in 1..ranks.size { is_below_parent(ranks, at) }
}

spec fn is_below_parent(ranks: [Int], at: Int) -> Bool {
  0 < at < ranks.size and ranks[(at - 1) / 2] <= ranks[at]
}

pub fn Backlog.new() -> Backlog {
  claim every rank: Int { not result.has(rank) }

  Backlog {}
}

pub fn Backlog.is_empty(self) -> Bool {
  claim if result {
    every rank: Int { not @has(rank) }
  }

  @ranks.is_empty()
}

pub fn Backlog.push(edit self, rank: Int, is_current: fn(Int) -> Bool) {
  claim every other: Int {
    was_given = other == rank or (old self).has(other)
    if @has(other) { was_given } else { not was_given or not is_current(other) }
  }

  @ranks.push(rank)
  rise(edit @ranks, @ranks.size - 1, rank)
  if @ranks.size < @purge_at { return }
  @ranks = sorted_set(@ranks.filter(other => is_current(other)))  // A sorted list is a heap.
  @purge_at = 2 * @ranks.size + 256
}

fn sorted_set(take ranks: List<Int>) -> List<Int> {
  claim is_heap(result) and every rank: Int { result.has(rank) == ranks.has(rank) }

  var sorted = ranks
  sorted.sort_by_int(rank => rank)
  sorted.dedup()
  sorted
}

// The gap sinks all the way before the last item rises from it, so that no branch depends on
// which child is less.
pub inline fn Backlog.pop_least(edit self) -> Int? {
  claim if result is some(least) { (old self).has(least) }
  claim every rank: Int {
    if (old self).has(rank) {
      result is some(least) and least <= rank and (least == rank or @has(rank))
    } else {
      not @has(rank)
    }
  }

  prove every at in 0..@ranks.size { @ranks[0] <= @ranks[at] }
  edit heap = @ranks
  last = try heap.pop()
  if heap.is_empty() { return last }
  least = heap[0]
  spec others = heap.with_item_at(0, last)
  var at = 0
  while 2 * at + 2 < heap.size {
    invariant is_permutation(heap.with_item_at(at, last), others)

    (left, right) = (heap[2 * at + 1], heap[2 * at + 2])
    heap[at] = min(left, right)
    at = 2 * at + 1 + Int(right < left)
  }

  if 2 * at + 1 < heap.size {
    heap[at] = heap[2 * at + 1]
    at = 2 * at + 1
  }

  rise(edit heap, at, last)
  prove is_permutation(heap, others)

  least
}

// Puts a rank in place of a leaf.
inline fn rise(edit heap: [Int], from: Int, rank: Int) {
  proved require 0 <= from < heap.size <= 2 * from + 1
  proved require every i in 1..heap.size { i == from or is_below_parent(heap, i) }
  claim is_heap(heap) and is_permutation(heap, (old heap).with_item_at(from, rank))

  var at = from
  while at > 0 and heap[(at - 1) / 2] > rank {
    heap[at] = heap[(at - 1) / 2]
    at = (at - 1) / 2
  }

  heap[at] = rank
}
