import random
import ./free_list { Policy }
import ./model { fails_as_stated, random_failure }
import ./traces { Event }

const ample = 1_000_000_000
const bytewise = Policy { fit: :first, alignment: 1, header: 0 }

test "the result still fails, and is made of the trace's own lifetimes" (seed: u64) {
  var rng = random.new(seed)
  failure = random_failure(edit rng, count: 150, max_size: 60)
  shrunk = shrink(failure, ample)
  expect shrunk.is_minimal and fails_as_stated(shrunk.failure)
  expect_part_of(shrunk.failure, failure)
}

test "a search that runs out of budget stays within it, and its result still fails" (seed: u64) {
  var rng = random.new(seed)
  failure = random_failure(edit rng, count: 150, max_size: 60)
  needed = shrink(failure, ample).work.spent
  budget = rng.below(needed)
  shrunk = shrink(failure, budget)
  expect shrunk.work.spent <= budget and not shrunk.is_minimal
  expect fails_as_stated(shrunk.failure)
  expect_part_of(shrunk.failure, failure)
  expect shrink(failure, needed).is_minimal
}

// In the given region, every one of these blocks is needed to fill it.
test "a checkerboard comes down to one hole and the block that pins it" {
  var text = ""
  for i in 0..2000 { text.add("alloc b{i} 10\n") }
  for i in 0..2000 by 2 { text.add("free b{i}\n") }
  trace = traces.parse("{text}alloc big 11")
  shrunk = shrink(Failure { policy: bytewise, region: 20_000, events: trace.events }, ample)
  expect shrunk.failure.events.size == 4 and shrunk.failure.request().block == 2000
}

// The part has each of its blocks' events up to its own request, in their order.
fn expect_part_of(part: Failure, whole: Failure) {
  expect part.policy == whole.policy and part.region <= whole.region
  expect part.request() == whole.request()
  blocks = Set.of(part.events.map(event => event.block))
  expect part.events == whole.events.filter(event => blocks.has(event.block))
}
