import random
import ./helpers { bytewise }
import ./model { fails_as_stated, first_scattered, policy_from, random_events }
import ./traces

test "stops at the first scattered request" {
  trace = traces.parse("alloc a 4\nalloc b 4\nfree a\nalloc c 5\nalloc d 6\nfree b")
  expect scan(trace.events, bytewise, 10).failure?.events == trace.events[..4]
}

test "passes over a request that the heap has too few bytes for, and its free" {
  trace = traces.parse("alloc a 4\nalloc huge 7\nalloc b 4\nfree huge\nfree a\nalloc c 5")
  found = scan(trace.events, bytewise, 10)
  expect found.failure?.events == [0, 2, 4, 5].map(at => trace.events[at])
  expect found.full_count == 1
}

test "an empty trace, or a full heap, isn't a failure" {
  trace = traces.parse(each("", "alloc a 11", "alloc a 4\nalloc b 4\nfree a\nalloc c 7"))
  expect scan(trace.events, bytewise, 10).failure is none
}

test "finds the request that the slow heap finds" (seed: u64) {
  var rng = random.new(seed)
  policy = policy_from(edit rng)
  events = random_events(edit rng, count: 100, max_size: 60)
  region = rng.below(900)

  failure = scan(events, policy, region).failure
  expect failure?.request() == first_scattered(events, policy, region).map(at => events[at])
  if failure is some(found) { expect fails_as_stated(found) }
}
