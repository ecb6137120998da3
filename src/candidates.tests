import random
import ./model { random_events }
import ./traces

test "the last portion has the blocks that are left over" {
  trace = traces.parse("alloc a 1\nalloc b 1\nfree a\nalloc c 1\nfree c")
  expect portions(trace.events, 2)
    == [Portion { start: 0, first: 0, last: 1 }, Portion { start: 3, first: 2, last: 2 }]
  expect portions([], 2) == []
}

test "keeping only a portion keeps its frees and the last request too" {
  trace = traces.parse("alloc a 1\nalloc b 1\nfree a\nalloc c 1\nfree b\nalloc d 1")
  candidate = only(trace.events, portions(trace.events, 1)[1])
  expect candidate.kept == 0 and candidate.rest == [1, 4, 5].map(at => trace.events[at])
}

test "dropping a portion removes its lifetimes whole, and nothing else" (seed: u64) {
  var rng = random.new(seed)
  events = random_events(edit rng, count: 40, max_size: 9)
  blocks_each = 1 + rng.below(5)
  for number, portion in portions(events, blocks_each) {
    candidate = without(events, portion)
    expect events[..candidate.kept] + candidate.rest
      == events.filter(event => event.block / blocks_each != number)
  }
}
