import random
import ./failures
import ./free_list { Fit }
import ./model { policy_from, random_events }
import ./recording { record }
import ./traces

test "finds the request and the heap that the plain scan finds" (seed: u64) {
  var rng = random.new(seed)
  policy = policy_from(edit rng)
  events = random_events(edit rng, count: 400, max_size: 60)
  region = rng.below(3500)
  plain = failures.scan(events, policy, region)
  recorder = record(events, policy, region, segment_size: 1 + rng.below(50))
  expect recorder.full_count == plain.full_count
  expect recorder.peak() * policy.alignment == plain.heap.peak

  finished = recorder.finish()
  expect (finished is none) == (plain.failure is none)
  (some(found), some(failure)) = (finished, plain.failure) else return
  expect events[found.request.event] == failure.request()
  expect found.log.block_count == failure.earlier_lifetimes()
  expect 2 * found.log.block_count - found.log.survivors.size == failure.events.size - 1

  expect found.free_pieces == plain.heap.free_pieces(region)

  :alloc(size) = failure.request().action else panic("a failure ends with a request")
  smallest = found.ending.smallest_failing_region(found.request.need)
  expect smallest.map(units => units * policy.alignment) == plain.heap.smallest_failing_region(size)
}

test "gives up only when a heap outgrows the quick one and the region has room" {
  policy = Policy { fit: each(Fit.all), alignment: 2, header: 0 }
  events = traces.parse("alloc a {2 * most_units}\nalloc b 1").events
  expect record(events[..1], policy, 1 << 50, 9).peak() == most_units
  expect record(events, policy, 2 * most_units + 1, 9).full_count == 1
  expect record(events, policy, 2 * most_units + 2, 9) fails TooLarge {}
}
