import random
import ./helpers { bytewise }
import ./model { SlowHeap, policy_from }

fn FreeList.must_allocate(edit self, size: u64) -> Span {
  :served(block) = @allocate(size, 100) else panic("a request for {size} bytes was refused")
  block
}

test "a footprint includes the header and padding, and is never empty" {
  policy = Policy { fit: :first, alignment: 8, header: 4 }
  expect policy.footprint(4) == 8 and policy.footprint(5) == 16
  expect bytewise.footprint(0) == 1
  expect policy.footprint(u64.max_value()) is none and policy.footprint(1 << 56) is none
}

test "each fit takes its own hole, and leaves the top for last" {
  (fit, start) = each((Fit.first, 0), (Fit.best, 21), (Fit.worst, 32))
  var heap = FreeList(Policy { ..bytewise, fit })
  blocks = [20, 1, 10, 1, 30, 33].map(size => heap.must_allocate(u64(size)))
  for i in [0, 2, 4] { heap.free(blocks[i]) }
  expect heap.must_allocate(5).start == start
}

test "a refusal is scattered only if the free bytes add up" {
  var heap = FreeList(bytewise)
  first = heap.must_allocate(40)
  _ = heap.must_allocate(30)
  heap.free(first)
  expect heap.allocate(71, 100) == :full
  expect heap.allocate(70, 100) == :scattered and heap.allocate(41, 100) == :scattered
  expect heap.allocate(40, 100) == :served(first)
}

test "agrees with the slow heap" (seed: u64) {
  var rng = random.new(seed)
  policy = policy_from(edit rng)
  region = rng.below(600)
  var heap = FreeList(policy), slow = SlowHeap(policy, region), blocks = List<Span>()
  for _ in 0..150 {
    if blocks.size > 0 and rng.below(5) < 2 {
      free_one(edit heap, edit slow, edit blocks, edit rng)
    } else {
      request(edit heap, edit slow, edit blocks, rng.below(40), region)
    }

    expect heap.space.holes.list() == slow.holes()
    expect heap.used == blocks.sum(block => block.size)
  }
}

test "agrees with the slow heap when the holes fill several pages" {
  var rng = random.new(1)
  policy = Policy { ..bytewise, fit: each(Fit.all) }
  var heap = FreeList(policy), slow = SlowHeap(policy, 1 << 20), blocks = List<Span>()
  for _ in 0..600 {
    request(edit heap, edit slow, edit blocks, rng.below(40), 1 << 20)
  }

  while blocks.size > 0 {
    free_one(edit heap, edit slow, edit blocks, edit rng)
    if rng.below(3) == 0 {
      request(edit heap, edit slow, edit blocks, rng.below(40), 1 << 20)
    }

    expect heap.space.holes.list() == slow.holes()
  }
}

test "the smallest failing region is the one that trying every region finds" (seed: u64) {
  var rng = random.new(seed)
  policy = policy_from(edit rng)
  sizes = List.filled_by(4, _ => Size(rng.below(20)))
  freed = [0, 1, 2, 3].filter(_ => rng.below(2) == 0)
  last = rng.below(40)

  var heap = FreeList(policy)
  blocks =
    sizes.filter_map(size => if heap.allocate(u64(size), 999) is :served(b) { b } else { none })
  for i in freed { heap.free(blocks[i]) }

  var smallest: Size? = none
  for region in reverse 0..300 {
    var slow = SlowHeap(policy, region)
    if not sizes.all(size => slow.allocate(size) is :served(_)) { continue }
    for i in freed { slow.free(blocks[i]) }
    if slow.allocate(last) == :scattered { smallest = region }
  }

  expect heap.smallest_failing_region(u64(last)) == smallest
}

fn request(
  edit heap: FreeList,
  edit slow: SlowHeap,
  edit blocks: List<Span>,
  size: Size,
  region: Size,
) {
  answer = heap.allocate(u64(size), region)
  expect answer == slow.allocate(size)
  if answer is :served(block) { blocks.push(block) }
}

fn free_one(
  edit heap: FreeList,
  edit slow: SlowHeap,
  edit blocks: List<Span>,
  edit rng: random.Rng,
) {
  block = blocks.swap_remove(rng.below(blocks.size))
  heap.free(block)
  slow.free(block)
}
