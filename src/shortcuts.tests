import random
import ./model { expect_minimal, expect_part_of, random_batch_failure, random_failure }
import ./recording { found_in, is_selected, random_selection }
import ./traces

const padded = Policy { fit: :first, alignment: 8, header: 8 }

fn events_of(text: Str) -> List<Event> { traces.parse(text).events }

test "any failure whose request takes more than the smallest block has four events that do" (
  seed: u64,
) {
  var rng = random.new(seed)
  max_size = [2, 20, 4000, 1 << 40][rng.below(4)]
  for failure in [
    random_failure(edit rng, count: 12, max_size),
    random_failure(edit rng, count: 150, max_size),
    random_batch_failure(edit rng, blocks_each: 12),
  ] {
    if not is_open_to(failure.policy, failure.need()) { continue }
    short = shortcut(failure)
    expect short.events.size == 4 and short.request().block == failure.request().block
    expect_minimal(short)
    expect_part_of(short, failure)
  }
}

test "a block that's freed before the pin comes, or allocated after it, isn't picked" {
  events = events_of("""
    alloc early 8
    free early
    alloc freed 8
    alloc brief 8
    free brief
    alloc pin 8
    alloc late 8
    free late
    free freed
    """)
  expect pick(events) == Picks { freed: 2, pin: 5, free: 8 }
  expect pick(events[..8]) is none
}

test "some of a log's blocks give the same picks as their events do" (seed: u64) {
  var rng = random.new(seed)
  failure = random_failure(edit rng, count: 150, max_size: 60)
  log = found_in(failure, segment_size: 1 + rng.below(60)).log
  blocks = random_selection(edit rng, log.block_count)
  events = failure.earlier_events().filter(event => is_selected(blocks, event))
  expect pick_in_log(log, blocks).map(picks => picked(failure.events, picks))
    == pick(events).map(picks => picked(events, picks))
}

fn picked(events: [Event], picks: Picks) -> List<Event> {
  [events[picks.freed], events[picks.pin], events[picks.free]]
}

test "a block of 0 bytes doesn't grow, and leaves a hole that 1 byte doesn't fit" {
  events = events_of("alloc a 0\nalloc b 0\nfree a\nalloc c 9")
  expect shortcut(Failure { policy: padded, region: 32, events }) == Failure {
    policy: padded,
    region: 24,
    events: events_of("alloc a 0\nalloc b 0\nfree a\nalloc c 1"),
  }
}

expect not is_open_to(padded, 8) and not is_open_to(padded, 16) and is_open_to(padded, 24)
