import random
import ./best_fit { BestFit }
import ./first_fit { FirstFit }
import ./free_list { Fit, FreeList, Policy }
import ./holes { Span }
import ./worst_fit { WorstFit }

// The heap grows and drains by turns, so that holes pile up, join and run out.
type Load { fit: Fit, steps: Size, phase_steps: Size, max_need: Size, region: Units }

test "a quick heap places each block as a FreeList does" (seed: u64) {
  var rng = random.new(seed)
  max_need = [1, 3, 40, 9000, 1 << 27][rng.below(5)]
  region = Units(min(rng.below(200 * max_need), most_units))
  load = Load { fit: each(Fit.all), steps: 600, phase_steps: 1 + rng.below(300), max_need, region }
  compare(load, edit rng)
}

test "it still does with thousands of holes" {
  set_time_limit(120s)
  var rng = random.new(1)
  (fit, max_need) = (each(Fit.all), each(2, 50, 9000))
  compare(Load { fit, steps: 60_000, phase_steps: 12_000, max_need, region: most_units }, edit rng)
}

// Cutting only large holes for a while makes worst fit stop queuing the small one.
test "worst fit finds a small hole again after the large ones have gone" {
  var heap = WorstFit()
  heap.add_slots(6)
  for slot, need in [u32(2), 1, 50, 1] { _ = heap.allocate(Slot(slot + 1), need, 100) }
  for slot in [Slot(1), 3] { _ = heap.free(slot) }
  for _ in 0..each(0..40) {
    _ = heap.allocate(3, 50, 100)
    _ = heap.free(3)
  }

  expect heap.allocate(3, 50, 100) == 53 and heap.allocate(5, 2, 100) == 2
}

fn compare(load: Load, edit rng: random.Rng) {
  match load.fit {
    :first => compare_heap(FirstFit(), load, edit rng)
    :best => compare_heap(BestFit(), load, edit rng)
    :worst => compare_heap(WorstFit(), load, edit rng)
  }
}

fn compare_heap<H: Placing>(take empty: H, load: Load, edit rng: random.Rng) {
  var heap = empty, plain = FreeList(Policy { fit: load.fit, alignment: 1, header: 0 })
  var held = List<(Slot, Span)>(), spare = List<Slot>()
  for step in 0..load.steps {
    free_chance = [1, 8, 5][step / load.phase_steps % 3]
    if held.size > 0 and rng.below(10) < free_chance {
      is_recent = rng.below(3) == 0
      (slot, span) = held.swap_remove(if is_recent { held.size - 1 } else { rng.below(held.size) })
      expect heap.holds(slot) and is_at(heap.extent(slot), span)
      expect heap.free(slot) == span.size and not heap.holds(slot)
      plain.free(span)
      spare.push(slot)
    } else {
      slot = spare.pop() else Slot(held.size + 1)
      heap.add_slots(slot + 1)
      need = Units(1 + rng.below(load.max_need))
      end = heap.allocate(slot, need, load.region)
      if plain.allocate(need, load.region) is :served(span) {
        expect end == Units(span.end()) and is_at(heap.extent(slot), span)
        held.push((slot, span))
      } else {
        expect end is none and not heap.holds(slot)
        spare.push(slot)
      }
    }

    expect heap.hole_count() == plain.space.holes.count
  }
}

fn is_at(extent: Extent, span: Span) -> Bool {
  extent.start == span.start and extent.size == span.size
}
