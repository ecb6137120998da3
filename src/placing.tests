import random
import ./best_fit { BestFit }
import ./first_fit { FirstFit }
import ./free_list { Fit, FreeList, Policy }
import ./holes { Span }
import ./worst_fit { WorstFit }

// The heap grows and drains by turns, so that holes pile up, join and run out.
type Load { fit: Fit, steps: Size, phase_steps: Size, max_need: Size, region: Units }

test "a quick heap places each block as a FreeList does" (seed: u64) {
  var rng = random.new(seed)
  max_need = [1, 3, 40, 9000, 1 << 27][rng.below(5)]
  region = Units(min(rng.below(200 * max_need), most_units))
  load = Load { fit: each(Fit.all), steps: 600, phase_steps: 1 + rng.below(300), max_need, region }
  compare(load, edit rng)
}

test "it still does with thousands of holes" {
  set_time_limit(120s)
  var rng = random.new(1)
  (fit, max_need) = (each(Fit.all), each(2, 50, 9000))
  compare(Load { fit, steps: 60_000, phase_steps: 12_000, max_need, region: most_units }, edit rng)
}

// Cutting only large holes for a while makes worst fit stop queuing the small one.
test "worst fit finds a small hole again after the large ones have gone" {
  var heap = WorstFit()
  heap.add_slots(6)
  for slot, need in [u32(2), 1, 50, 1] { _ = heap.allocate(Slot(slot + 1), need, 100) }
  for slot in [Slot(1), 3] { _ = heap.free(slot) }
  for _ in 0..each(0..40) {
    _ = heap.allocate(3, 50, 100)
    _ = heap.free(3)
  }

  expect heap.allocate(3, 50, 100) == 53 and heap.allocate(5, 2, 100) == 2
}

// Random requests seldom leave more than a few holes of one size, so a queue's row would never
// overflow, and worst fit's floor would never matter. These heaps start out crowded with them.
test "it still does when many holes are alike, and frees join the next ones in line" (seed: u64) {
  var rng = random.new(seed)
  match each(Fit.all) {
    :first => crowd(Pair.of(FirstFit(), :first, most_units), edit rng)
    :best => crowd(Pair.of(BestFit(), :best, most_units), edit rng)
    :worst => crowd(Pair.of(WorstFit(), :worst, most_units), edit rng)
  }
}

fn crowd<H: Placing>(take empty: Pair<H>, edit rng: random.Rng) {
  var pair = empty
  size = [1, 2, 63, 64, 4095, 4096][rng.below(6)]
  (hole_count, spread) = (17 + rng.below(30), 1 + rng.below(2))
  for _ in 0..2 * hole_count { pair.allocate(size + rng.below(spread)) }
  for at in 0..hole_count { pair.free(at) }

  // The blocks that pin the holes are first in `held`, from the lowest up.
  var pin = 0
  for _ in 0..hole_count {
    if rng.below(8) == 0 and pin < pair.held.size {
      pair.free(pin)
    } else {
      pair.allocate(size + rng.below(spread))
      pin += 1
    }
  }

  while pair.held.size > 0 {
    if rng.below(3) == 0 { pair.allocate(size) } else { pair.free(rng.below(pair.held.size)) }
  }
}

test "worst fit lowers its floor a step at a time, through hundreds of small holes" {
  var pair = Pair.of(WorstFit(), :worst, most_units), rng = random.new(1)
  for size in [1000, 1] + List.filled_by(800, _ => 1 + rng.below(40)) { pair.allocate(size) }
  for at in 0..401 { pair.free(at) }

  // Only the large hole is needed for a while, and then only the others are left.
  for _ in 0..4000 {
    pair.allocate(1000)
    pair.free(pair.held.size - 1)
  }

  pair.allocate(1000)
  for _ in 0..600 { pair.allocate(1 + rng.below(20)) }
}

test "first fit joins holes across many pages and levels, from either end or the middle" {
  set_time_limit(120s)
  var pair = Pair.of(FirstFit(), :first, most_units), rng = random.new(1)
  for _ in 0..6000 { pair.allocate(1 + rng.below(3)) }
  for at in 0..3000 { pair.free(at) }
  share = each(0, 1, 2)
  while pair.held.size > 0 {
    pair.free((pair.held.size - 1) * share / 2)
    if rng.below(4) == 0 { pair.allocate(1 + rng.below(60)) }
  }
}

fn compare(load: Load, edit rng: random.Rng) {
  match load.fit {
    :first => churn(Pair.of(FirstFit(), :first, load.region), load, edit rng)
    :best => churn(Pair.of(BestFit(), :best, load.region), load, edit rng)
    :worst => churn(Pair.of(WorstFit(), :worst, load.region), load, edit rng)
  }
}

fn churn<H: Placing>(take empty: Pair<H>, load: Load, edit rng: random.Rng) {
  var pair = empty
  for step in 0..load.steps {
    free_chance = [1, 8, 5][step / load.phase_steps % 3]
    if pair.held.size > 0 and rng.below(10) < free_chance {
      is_recent = rng.below(3) == 0
      pair.free(if is_recent { pair.held.size - 1 } else { rng.below(pair.held.size) })
    } else {
      pair.allocate(1 + rng.below(load.max_need))
    }
  }
}

// A quick heap and a plain one, which are given the same events and compared after each.
type Pair<H> {
  heap: H,
  plain: FreeList,
  region: Units,
  held: List<(Slot, Span)> = [],  // In the order of their requests.
  spare: List<Slot> = [],
}

fn Pair.of<H: Placing>(take heap: H, fit: Fit, region: Units) -> Pair<H> {
  Pair { heap, plain: FreeList(Policy { fit, alignment: 1, header: 0 }), region }
}

fn Pair.allocate<H: Placing>(edit self, need: Int) {
  slot = @spare.pop() else Slot(@held.size + 1)
  @heap.add_slots(slot + 1)
  end = @heap.allocate(slot, Units(need), @region)
  if @plain.allocate(u64(need), @region) is :served(span) {
    expect end == Units(span.end()) and is_at(@heap.extent(slot), span)
    @held.push((slot, span))
  } else {
    expect end is none and not @heap.holds(slot)
    @spare.push(slot)
  }

  expect @heap.hole_count() == @plain.space.holes.count
}

fn Pair.free<H: Placing>(edit self, at: Size) {
  (slot, span) = @held.remove(at)
  expect @heap.holds(slot) and is_at(@heap.extent(slot), span)
  expect @heap.free(slot) == span.size and not @heap.holds(slot)
  @plain.free(span)
  @spare.push(slot)
  expect @heap.hole_count() == @plain.space.holes.count
}

fn is_at(extent: Extent, span: Span) -> Bool {
  extent.start == span.start and extent.size == span.size
}
