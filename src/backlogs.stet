// The ranks that a queue has no room for in its row. A removed one stays until it's reached or
// purged, and one that has been added again may be here twice.

// A binary heap.
pub type Backlog { ranks: List<Int> = [], purge_at: Size = 0 }
  claim is_heap(@ranks)

pub spec fn Backlog.has(self, rank: Int) -> Bool { @ranks.has(rank) }

spec fn is_heap(ranks: [Int]) -> Bool {
  every at in 1..ranks.size { is_below_parent(ranks, at) }
}

spec fn is_below_parent(ranks: [Int], at: Int) -> Bool {
  0 < at < ranks.size and ranks[(at - 1) / 2] <= ranks[at]
}

pub fn Backlog.new() -> Backlog {
  claim every rank: Int { not result.has(rank) }

  Backlog {}
}

pub fn Backlog.is_empty(self) -> Bool {
  claim if result {
    every rank: Int { not @has(rank) }
  }

  @ranks.is_empty()
}

pub fn Backlog.push(edit self, rank: Int, is_current: fn(Int) -> Bool) {
  claim every other: Int {
    was_given = other == rank or (old self).has(other)
    if @has(other) { was_given } else { not was_given or not is_current(other) }
  }

  @ranks.push(rank)
  rise(edit @ranks, @ranks.size - 1, rank)
  if @ranks.size < @purge_at { return }
  @ranks = sorted_set(@ranks.filter(other => is_current(other)))  // A sorted list is a heap.
  @purge_at = 2 * @ranks.size + 256
}

fn sorted_set(take ranks: List<Int>) -> List<Int> {
  claim is_heap(result) and every rank: Int { result.has(rank) == ranks.has(rank) }

  var sorted = ranks
  sorted.sort_by_int(rank => rank)
  proof keeps_members(sorted)
  sorted.dedup()
  sorted
}

proof fn keeps_members(ranks: [Int]) {
  require is_in_order(ranks)
  claim is_in_order(ranks.deduped())
  claim every rank in ranks { ranks.deduped().has(rank) }
  claim every rank in ranks.deduped() { ranks.has(rank) }

  if ranks.size > 0 { keeps_members(ranks[..ranks.size - 1]) }
}

spec fn is_in_order(ranks: [Int]) -> Bool {
  every j in 0..ranks.size {
    every i in 0..j { ranks[i] <= ranks[j] }
  }
}

// The gap sinks all the way before the last item rises from it, so that no branch depends on
// which child is less.
pub inline fn Backlog.pop_least(edit self) -> Int? {
  claim if result is some(least) { (old self).has(least) }
  claim every rank: Int {
    if (old self).has(rank) {
      result is some(least) and least <= rank and (least == rank or @has(rank))
    } else {
      not @has(rank)
    }
  }

  prove every at in 0..@ranks.size { @ranks[0] <= @ranks[at] } by { is_below_root(@ranks, at) }
  edit heap = @ranks
  last = try heap.pop()
  if heap.is_empty() { return last }
  least = heap[0]
  spec others = heap.with_item_at(0, last)
  var at = 0
  while 2 * at + 2 < heap.size {
    invariant 0 <= at < heap.size and is_heap(heap)
    invariant is_permutation(heap.with_item_at(at, last), others)

    (left, right) = (heap[2 * at + 1], heap[2 * at + 2])
    proof moves_up(heap, at, 2 * at + 1 + Int(right < left), last)
    heap[at] = min(left, right)
    at = 2 * at + 1 + Int(right < left)
  }

  if 2 * at + 1 < heap.size {
    proof moves_up(heap, at, 2 * at + 1, last)
    heap[at] = heap[2 * at + 1]
    at = 2 * at + 1
  }

  rise(edit heap, at, last)
  prove is_permutation(heap, others)
  prove every i in 1..(old @ranks).size { others.has((old @ranks)[i]) } by {
    prove others[if i < others.size { i } else { 0 }] == (old @ranks)[i]
  }

  least
}

// Puts a rank in place of a leaf.
inline fn rise(edit heap: [Int], from: Int, rank: Int) {
  proved require 0 <= from < heap.size <= 2 * from + 1
  proved require every i in 1..heap.size { i == from or is_below_parent(heap, i) }
  claim is_heap(heap) and is_permutation(heap, (old heap).with_item_at(from, rank))

  var at = from
  while at > 0 and heap[(at - 1) / 2] > rank {
    invariant 0 <= at <= from and heap.size == (old heap).size
    invariant every i in 1..heap.size { (i == at == from) or is_below_parent(heap, i) }
    invariant at == from or rank <= heap[at]
    invariant is_permutation(heap.with_item_at(at, rank), (old heap).with_item_at(from, rank))

    proof swaps(heap, at, (at - 1) / 2, rank)
    prove at < 3 or is_below_parent(heap, (at - 1) / 2)
    heap[at] = heap[(at - 1) / 2]
    at = (at - 1) / 2
  }

  heap[at] = rank
}

proof fn swaps(heap: [Int], gap: Int, next: Int, rank: Int) {
  require 0 <= gap < heap.size, 0 <= next < heap.size, gap != next
  claim is_permutation(
    heap.with_item_at(gap, heap[next]).with_item_at(next, rank),
    heap.with_item_at(gap, rank),
  )
}

proof fn moves_up(heap: [Int], gap: Int, child: Int, rank: Int) {
  require is_heap(heap), 0 <= gap, 2 * gap < child <= 2 * gap + 2, child < heap.size
  require every other in 2 * gap + 1..min(2 * gap + 3, heap.size) { heap[child] <= heap[other] }

  spec moved = heap.with_item_at(gap, heap[child])
  claim is_heap(moved)
  claim is_permutation(moved.with_item_at(child, rank), heap.with_item_at(gap, rank))

  swaps(heap, gap, child, rank)
  prove is_below_parent(heap, child)
  prove every at in 1..heap.size { is_below_parent(moved, at) } by {
    prove is_below_parent(heap, at)
  }
}

proof fn is_below_root(heap: [Int], at: Int) {
  require is_heap(heap), 0 <= at < heap.size
  claim heap[0] <= heap[at]

  if at > 0 {
    is_below_root(heap, (at - 1) / 2)
    prove is_below_parent(heap, at)
  }
}
