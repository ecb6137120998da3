import random
import ./free_list { Policy }
import ./helpers { bytewise }
import ./model {
  expect_minimal, expect_part_of, fails_as_stated, is_larger, random_batch_failure, random_failure,
}
import ./traces

const ample = budget_alone(1_000_000_000)

// With no shortcut, the allowance has no say.
pub fn budget_alone(budget: Size) -> Limits { Limits { budget, allowance: 20, shortcut: none } }

fn for_larger(budget: Size, allowance: Allowance) -> Limits {
  Limits { budget, allowance, shortcut: :larger }
}

test "the result still fails, and is made of the trace's own lifetimes" (seed: u64) {
  var rng = random.new(seed)
  failure = random_failure(edit rng, count: 150, max_size: 60)
  shrunk = shrink(failure, ample)
  expect shrunk.is_minimal and fails_as_stated(shrunk.failure)
  expect_part_of(shrunk.failure, failure)
}

test "without any one of the result's lifetimes, nothing is refused from scattered space" (
  seed: u64,
) {
  var rng = random.new(seed)
  max_size = [5, 20, 4000, 1 << 40][rng.below(4)]
  expect_minimal(shrink(random_failure(edit rng, count: 80, max_size), ample).failure)
}

// Without c, the sliver that's too small for `last` is gone, but d is refused in its place.
const slivered = """
  alloc a 7
  alloc b 16
  free a
  alloc c 8
  alloc pin 4
  free b
  alloc d 18
  alloc last 2
  """

test "moves to an earlier request if that's the only way to be minimal" {
  trace = traces.parse(slivered)
  policy = Policy { ..bytewise, fit: :worst }
  shrunk = shrink(Failure { policy, region: 32, events: trace.events }, ample)
  expect trace.origins[shrunk.failure.request().block].name == "d"
  expect_minimal(shrunk.failure)
}

test "the shortcut ends at the original request, even if the search had moved on from it" {
  trace = traces.parse(slivered)
  failure = Failure { policy: Policy { ..bytewise, fit: :worst }, region: 32, events: trace.events }
  for allowance in 20..shrink(failure, ample).work.spent {
    shrunk = shrink(failure, for_larger(ample.budget, allowance))
    expect shrunk.is_minimal and trace.origins[shrunk.failure.request().block].name == "last"
    expect_minimal(shrunk.failure)
    expect_part_of(shrunk.failure, failure)
  }
}

test "a search that runs out of budget stays within it, and its result still fails" (seed: u64) {
  var rng = random.new(seed)
  failure = random_failure(edit rng, count: 150, max_size: 60)
  needed = shrink(failure, ample).work.spent
  budget = rng.below(needed)
  shrunk = shrink(failure, budget_alone(budget))
  expect shrunk.work.spent <= budget and not shrunk.is_minimal
  expect fails_as_stated(shrunk.failure)
  expect_part_of(shrunk.failure, failure)
  expect shrink(failure, budget_alone(needed)).is_minimal
}

// In the given region, every one of these blocks is needed to fill it.
test "a checkerboard comes down to one hole and the block that pins it" {
  var text = ""
  for i in 0..2000 { text.add("alloc b{i} 10\n") }
  for i in 0..2000 by 2 { text.add("free b{i}\n") }
  trace = traces.parse("{text}alloc big 11")
  shrunk = shrink(Failure { policy: bytewise, region: 20_000, events: trace.events }, ample)
  expect shrunk.failure.events.size == 4 and shrunk.failure.request().block == 2000
}

test "sizes and the region come down to the least that the padding allows" {
  trace = traces.parse("alloc a 5000\nalloc b 3000\nfree a\nalloc c 6000")
  (alignment, header, request, region) = each((1, 0, 2, 3), (8, 0, 9, 24), (16, 8, 9, 48))
  policy = Policy { fit: :first, alignment, header }
  shrunk = shrink(Failure { policy, region: 10_000, events: trace.events }, ample).failure
  expect shrunk.events == traces.parse("alloc a 1\nalloc b 1\nfree a\nalloc c {request}").events
  expect shrunk.region == region
}

test "the region comes down even if no size can" {
  trace = traces.parse("alloc a 0\nalloc b 1\nfree a\nalloc c 2")
  policy = Policy { fit: :first, alignment: 8, header: 7 }
  expect shrink(Failure { policy, region: 31, events: trace.events }, ample).failure
    == Failure { policy, region: 24, events: trace.events }
}

test "huge sizes that have to stay close don't use up the budget" {
  trace = traces.parse("""
    alloc a 110972514051
    alloc b 407600266361
    alloc c 365442618175
    alloc pin 1
    free b
    free c
    free a
    alloc nearly_all 884015398618
    alloc last 1
    """)
  policy = Policy { fit: :worst, alignment: 1, header: 16 }
  failure = Failure { policy, region: 884015398668, events: trace.events }
  expect shrink(failure, budget_alone(10_000)).is_minimal
}

// The limits are drawn near the work that delta debugging needs, and near each other.
test "an allowance changes only a search that's stuck, and that gets a few events" (seed: u64) {
  var rng = random.new(seed)
  failure = random_batch_failure(edit rng, blocks_each: 3 + rng.below(20))
  if not is_larger(failure.request(), failure.policy) { return }
  needed = shrink(failure, ample).work.spent
  for allowance in [20 + rng.below(needed), needed - 1, needed, 2 * needed] {
    for budget in [rng.below(allowance), allowance, allowance + 1, needed + 5, 2 * allowance] {
      alone = shrink(failure, budget_alone(budget))
      shrunk = shrink(failure, for_larger(budget, allowance))
      is_soon_short = alone.work.spent <= allowance and alone.failure.events.size <= 10
      if (if alone.is_minimal { is_soon_short } else { budget <= allowance }) {
        expect shrunk.failure == alone.failure and shrunk.is_minimal == alone.is_minimal
        expect shrunk.work.spent == alone.work.spent and shrunk.work.replays == alone.work.replays
        continue
      }

      expect shrunk.failure.events.size <= 10
      expect shrunk.failure.request().block == failure.request().block
      expect shrunk.work.spent <= min(budget, 2 * allowance)
      expect shrunk.is_minimal or budget < min(needed, allowance) + 9
      expect_minimal(shrunk.failure)
      expect_part_of(shrunk.failure, failure)
    }
  }
}

test "the shortcut's replays are counted, and a budget that can't pay for them runs out" {
  trace = traces.parse("alloc a 5000\nalloc b 3000\nfree a\nalloc c 6000")
  failure = Failure { policy: bytewise, region: 10_000, events: trace.events }
  before = shrink(failure, budget_alone(20)).work
  paid = shrink(failure, for_larger(before.spent + 9, allowance: 20))
  expect paid.is_minimal
  expect paid.work.spent == before.spent + 9 and paid.work.replays == before.replays + 3
  expect not shrink(failure, for_larger(before.spent + 8, allowance: 20)).is_minimal
}
