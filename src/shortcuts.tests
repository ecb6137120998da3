import random
import ./helpers { events_of, padded }
import ./model {
  expect_minimal, expect_part_of, has_either_shape, random_batch_failure, random_events,
  random_failure, random_smallest_failure,
}
import ./recording { found_in, is_selected, random_selection }

fn taken(failure: Failure) -> Failure? { find(failure)?.taken_from(failure) }

test "any failure whose request takes more than the smallest block has four events that do" (
  seed: u64,
) {
  var rng = random.new(seed)
  max_size = [2, 20, 4000, 1 << 40][rng.below(4)]
  for failure in [
    random_failure(edit rng, count: 12, max_size),
    random_failure(edit rng, count: 150, max_size),
    random_batch_failure(edit rng, blocks_each: 12),
  ] {
    if not model.is_larger(failure.request(), failure.policy) { continue }
    short = taken(failure) else panic("it has a shortcut")
    expect short.events.size == 4 and short.request().block == failure.request().block
    expect_minimal(short)
    expect_part_of(short, failure)
  }
}

test "a block that's freed before the pin comes, or allocated after it, isn't picked" {
  events = events_of("""
    alloc early 8
    free early
    alloc freed 8
    alloc brief 8
    free brief
    alloc pin 8
    alloc late 8
    free late
    free freed
    alloc last 9
    """)
  failure = Failure { policy: padded, region: 999, events }
  expect pick(failure) == [2, 5, 8]
  expect pick(Failure { ..failure, events: events[..8] + events[9..] }) is none
}

test "some of a log's blocks give the same picks as their events do" (seed: u64) {
  var rng = random.new(seed)
  for failure in [
    random_failure(edit rng, count: 150, max_size: 60),
    random_smallest_failure(edit rng, blocks_each: 3 + rng.below(30)),
  ] {
    Found { log, request, .. } = found_in(failure, segment_size: 1 + rng.below(60))
    blocks = random_selection(edit rng, log.block_count)
    events = failure.earlier_events().filter(event => is_selected(blocks, event))
    in_log = pick_in_log(log, blocks, failure.policy, request.need)
    in_events = pick(Failure { ..failure, events: events + [failure.request()] })
    expect in_log.map(picks => picks.map(at => failure.events[at]))
      == in_events.map(picks => picks.map(at => events[at]))
  }
}

test "a block of 0 bytes doesn't grow, and leaves a hole that 1 byte doesn't fit" {
  events = events_of("alloc a 0\nalloc b 0\nfree a\nalloc c 9")
  expect taken(Failure { policy: padded, region: 32, events }) == Failure {
    policy: padded,
    region: 24,
    events: events_of("alloc a 0\nalloc b 0\nfree a\nalloc c 1"),
  }
}

expect not is_larger(padded, 8) and not is_larger(padded, 16) and is_larger(padded, 24)

test "each shape is cut to its least sizes and region" {
  (given, short, region) = each(
    (
      "alloc a 90, alloc pin 30, free a, alloc filler 80, alloc last 8",
      "alloc a 9, alloc pin 1, free a, alloc filler 1, alloc last 1",
      48,
    ),
    (
      "alloc a 8, alloc b 8, alloc pin 30, free b, free a, alloc filler 16, alloc last 8",
      "alloc a 1, alloc b 1, alloc pin 1, free b, free a, alloc filler 9, alloc last 1",
      56,
    ),
  )

  failure = Failure { policy: padded, region: 152, events: events_of(given) }
  expect taken(failure) == Failure { policy: padded, region, events: events_of(short) }
}

test "a block of 0 bytes doesn't grow, and counts if it takes as much as 1 byte would" {
  events = events_of("alloc a 5, alloc pin 0, free a, alloc filler 0, alloc last 0")
  failure = Failure { policy: Policy { ..padded, header: 12 }, region: 48, events }
  expect taken(failure) == failure
}

// Nearly every real failure has a shape, so these are any events, of which many just miss one.
test "there are picks just when a trace has either shape" (seed: u64) {
  var rng = random.new(seed)
  for _ in 0..100 {
    count = 4 + rng.below(20)
    last = Event { block: count, action: :alloc(u64(rng.below(2))) }
    events = random_events(edit rng, count, max_size: 5) + [last]

    // Only with the smaller header does a request for 0 bytes take as much as one for 1.
    for (header, least_size) in [(4, u64(1)), (1, u64(0))] {
      failure = Failure { policy: Policy { ..padded, alignment: 4, header }, region: 999, events }
      expect (pick(failure) is not none) == has_either_shape(failure, least_size)
    }
  }
}

test "a shape fails, needs each lifetime, and is made of the trace's own" (seed: u64) {
  var rng = random.new(seed)
  failure = random_smallest_failure(edit rng, blocks_each: 3 + rng.below(12))
  short = taken(failure) else return
  expect short.request().block == failure.request().block
  expect_minimal(short)
  expect_part_of(short, failure)
}

test "a log gives the same shape as its events do, and a larger request gets none" (seed: u64) {
  var rng = random.new(seed)
  for failure in [
    random_smallest_failure(edit rng, blocks_each: 3 + rng.below(30)),
    random_failure(edit rng, count: 60, max_size: 20),
  ] {
    found = found_in(failure, segment_size: 1 + rng.below(60))
    shape = shape_in_log(found, failure.policy)
    if model.is_larger(failure.request(), failure.policy) {
      expect shape is none and find(failure) == :larger
    } else {
      expect shape == pick(failure).map(picks => picks + [failure.events.size - 1])
    }
  }
}
