// Replays candidates, each from the last checkpoint before its change.
import ./candidates { Candidate }
import ./failures { Failure }
import ./free_list { FreeList, Policy }
import ./holes { Span }
import ./lifetimes { frees_only_allocated }
import ./outcomes { fails_at_end, is_all_served, outcome }
import ./traces { Block, Event, block_count }

// The heap as it is after the failure's first `at` events.
type Checkpoint { at: Size, heap: FreeList }

// A candidate's event at this position is refused from scattered space, in this region and in none
// that's smaller.
pub data Refusal { at: Size, region: Size }

pub type Replayer {
  pub readonly failure: Failure,  // What the candidates are made from.
  checkpoints: List<Checkpoint>,  // In order, and the first is of the empty heap.
  // Where the latest replay put each block. The checkpoints share this one table, so a replay,
  // which overwrites it from its change onward, has to discard the checkpoints after that.
  spans: List<Span>,
  min_spacing: Size,
}
  claim frees_only_allocated(@failure.events)
  claim @checkpoints.size > 0 and @checkpoints[0].at == 0 and are_in_order(@checkpoints)
  // Each checkpoint is just what a replay from the start would come to.
  claim every checkpoint in @checkpoints {
    checkpoint.is_of(@failure.events, @failure.policy, @spans)
  }

spec fn are_in_order(checkpoints: [Checkpoint]) -> Bool {
  every j in 0..checkpoints.size {
    every i in 0..j { checkpoints[i].at <= checkpoints[j].at }
  }
}

spec fn Checkpoint.is_of(self, events: [Event], policy: Policy, spans: [Span]) -> Bool {
  @at <= events.size and is_after(@heap, spans, events[..@at], policy)
}

const largest_region: Size = 1 << 56

// The heap has served all these events, and the table has the blocks that it still holds.
spec fn is_after(heap: FreeList, spans: [Span], events: [Event], policy: Policy) -> Bool {
  opaque

  now = outcome(events, policy, largest_region)
  now.refusals == 0
    and heap.policy == policy
    and heap.blocks == now.blocks
    and heap.peak == now.peak
    and every block, span in now.held { spans.get(block) == span }
}

// A replay in this region gets as far as this event, which is the last or else is refused.
pub spec fn stops_at(events: [Event], at: Int, policy: Policy, region: Size) -> Bool {
  0 <= at < events.size
    and is_all_served(events[..at], policy, region)
    and (at == events.size - 1 or not is_all_served(events[..at + 1], policy, region))
}

pub const usual_spacing = 64

// A checkpoint's size is its holes. Spacing them by that keeps the time and memory that they take
// in proportion to the trace.
pub inline fn is_checkpoint_due(events_since: Int, min_spacing: Size, hole_count: Int) -> Bool {
  events_since > max(min_spacing, hole_count)
}

pub fn Replayer.new(take failure: Failure, min_spacing: Size = usual_spacing) -> Replayer {
  proved require frees_only_allocated(failure.events)
  claim result.failure == failure

  checkpoints: List<Checkpoint> = [Checkpoint { at: 0, heap: FreeList(failure.policy) }]
  spans = List.filled(block_count(failure.events), Span { start: 0, size: 0 })
  Replayer { failure, checkpoints, spans, min_spacing }
}

// Counts the events that have really been applied to a plain heap.
pub spec fn replayed() -> Int { FreeList.allocate.calls.size + FreeList.free.calls.size }

// Returns the most events that running this candidate next would replay.
pub fn Replayer.cost(self, candidate: Candidate) -> Size {
  candidate.kept - @saved_before(candidate.kept) + candidate.rest.size
}

// Returns the position of the latest checkpoint among this many events.
fn Replayer.saved_before(self, count: Size) -> Size {
  @checkpoints[checkpoints_up_to(@checkpoints, count) - 1].at
}

// Replays a candidate up to the first request that this region refuses, or else up to its last
// event. Returns none unless this region or a smaller one refuses that from scattered space.
pub fn Replayer.run(edit self, candidate: Candidate, region: Size) -> Refusal? {
  spec whole = candidate.applied_to(old @failure.events)
  spec policy = old @failure.policy
  require region >= @failure.region, candidate.kept < @failure.events.size
  proved require candidate.frees_only_allocated(@failure.events)
  claim @failure == old @failure
  claim replayed() <= (old self).cost(candidate)

  // The result depends only on the candidate's events, and not on the checkpoints.
  claim if result is some(refusal) {
    refusal.at >= candidate.kept
      and refusal.region <= region
      and stops_at(whole, refusal.at, policy, region)
      and fails_at_end(whole[..refusal.at + 1], policy, refusal.region)
  }

  claim every at in candidate.kept..whole.size {
    every other: Size {
      if other <= region
          and stops_at(whole, at, policy, region)
          and fails_at_end(whole[..at + 1], policy, other) {
        result is some(refusal) and refusal.at == at and refusal.region <= other
      }
    }
  }

  var heap = @heap_after(candidate.kept, region)
  spec first_spans = @spans
  for i, event in candidate.rest {
    invariant i < candidate.rest.size or i == 0
    invariant replayed() <= candidate.kept - (old self).saved_before(candidate.kept) + i

    at = candidate.kept + i
    proof fails_if_refused(heap, @spans, whole, at, policy)
    if i < candidate.rest.size - 1
        and apply(edit heap, edit @spans, event, region, proof_only(whole), at) {
      continue
    }

    proof {
      fails_if_refused(heap, @spans, whole, at, policy)
      stay_good(@checkpoints, @failure.events, candidate.kept, policy, first_spans, @spans)
      prove every later in at + 1..whole.size { not stops_at(whole, later, policy, region) } by {
        outcomes.refusals_add_up(whole[..later], at + 1, policy, region)
      }
    }

    :alloc(size) = event.action else return none
    smallest = try heap.smallest_failing_region(size)
    if smallest <= region { return Refusal { at, region: smallest } }
    return none
  }

  proof stay_good(@checkpoints, @failure.events, candidate.kept, policy, first_spans, @spans)
  none
}

// Makes a candidate the failure, as far as the refusal that running it returned.
pub fn Replayer.adopt(edit self, candidate: Candidate, refusal: Refusal) {
  spec whole = candidate.applied_to(old @failure.events)
  proved require candidate.frees_only_allocated(@failure.events)
  claim refusal.at < whole.size and @failure.events == whole[..refusal.at + 1]
  claim @failure.region == refusal.region and @failure.policy == old @failure.policy

  @checkpoints.truncate(checkpoints_up_to(@checkpoints, candidate.kept))
  @failure.events.truncate(candidate.kept)
  @failure.events.extend(candidate.rest[..refusal.at + 1 - candidate.kept])
  @failure.region = refusal.region
}

fn checkpoints_up_to(checkpoints: [Checkpoint], at: Size) -> Size {
  proved require are_in_order(checkpoints)
  claim result <= checkpoints.size
  claim every i, checkpoint in checkpoints { (checkpoint.at <= at) == (i < result) }

  checkpoints.partition_point(checkpoint => checkpoint.at <= at)
}

// Returns the heap after the failure's first events, and saves checkpoints on the way there.
fn Replayer.heap_after(edit self, count: Size, region: Size) -> FreeList {
  proved require count <= @failure.events.size
  claim @failure == old @failure
  claim is_after(result, @spans, @failure.events[..count], @failure.policy)
  claim every checkpoint in @checkpoints { checkpoint.at <= count }
  claim replayed() <= count - (old self).saved_before(count)

  @checkpoints.truncate(checkpoints_up_to(@checkpoints, count))
  var saved_at = @checkpoints[@checkpoints.size - 1].at
  var heap = copy @checkpoints[@checkpoints.size - 1].heap
  for at in saved_at..count {
    invariant is_after(heap, @spans, @failure.events[..at], @failure.policy)
    invariant replayed() <= at - (old self).saved_before(count)

    if is_checkpoint_due(at - saved_at, @min_spacing, heap.space.holes.count) {
      @checkpoints.push(Checkpoint { at, heap })
      saved_at = at
    }

    spec before = @spans
    proof unfold is_after(heap, @spans, @failure.events[..at], @failure.policy)
    if not apply(
      edit heap,
      edit @spans,
      @failure.events[at],
      region,
      proof_only(@failure.events),
      at,
    ) {
      panic("a request before the failure was refused")
    }

    proof stay_good(@checkpoints, @failure.events, at, @failure.policy, before, @spans)
  }

  heap
}

// Applies the event that's at this position in a trace. Returns false if the heap refuses it.
fn apply(
  edit heap: FreeList,
  edit spans: [Span],
  event: Event,
  region: Size,
  trace: ProofOnly<List<Event>>,
  at: Size,
) -> Bool {
  spec policy = old heap.policy
  proved require frees_only_allocated(trace), trace.get(at) == event
  proved require is_after(heap, spans, trace[..at], policy)
  claim is_after(heap, spans, trace[..at + Int(result)], policy) and heap.policy == policy
  claim if old heap.peak <= region { heap.peak <= region }
  claim if heap.peak <= region { is_all_served(trace[..at + 1], policy, region) == result }
  claim have_same(old spans, spans, trace[..at])
  claim replayed() <= 1

  proof {
    unfold is_after(heap, spans, trace[..at], policy)
    outcomes.takes_a_step(trace, at, policy, largest_region)
    outcomes.takes_a_step(trace, at, policy, region)
    outcomes.stays_valid(trace[..at], policy, largest_region)
    outcomes.holds_what_was_allocated(trace[..at], event.block, policy, largest_region)
    if heap.peak <= region {
      outcomes.in_other_region(trace[..at], policy, largest_region, region)
    }

    lifetimes.comes_in_turn(trace, at)
  }

  match event.action {
    :free => heap.free(spans[event.block])
    :alloc(size) => {
      :served(span) = heap.allocate(size, region) else return false
      spans[event.block] = span
    }
  }

  proof unfold is_after(heap, spans, trace[..at + 1], policy)
  true
}

// Two tables agree on these events' blocks.
spec fn have_same(a: [Span], b: [Span], events: [Event]) -> Bool {
  every event in events { a.get(event.block) == b.get(event.block) }
}

// Later requests overwrite no span that a checkpoint needs.
proof fn stay_good(
  checkpoints: [Checkpoint],
  events: [Event],
  count: Int,
  policy: Policy,
  before: [Span],
  after: [Span],
) {
  require 0 <= count <= events.size, have_same(before, after, events[..count])
  require every checkpoint in checkpoints {
    checkpoint.at <= count and checkpoint.is_of(events, policy, before)
  }

  claim every checkpoint in checkpoints { checkpoint.is_of(events, policy, after) } by {
    earlier = events[..checkpoint.at]
    prove every block, _ in outcome(earlier, policy, largest_region).held {
      before.get(block) == after.get(block)
    } by {
      outcomes.holds_what_was_allocated(earlier, block, policy, largest_region)
    }
  }
}

// What the heap would now say to a request, in any region, is what a replay from the start would.
proof fn fails_if_refused(heap: FreeList, spans: [Span], events: [Event], at: Int, policy: Policy) {
  require 0 <= at < events.size, is_after(heap, spans, events[..at], policy)
  claim heap.policy == policy
  claim every region: Size {
    is_all_served(events[..at], policy, region) == (heap.peak <= region)
      and fails_at_end(events[..at + 1], policy, region)
        == (heap.peak <= region
          and events[at].action is :alloc(size)
          and free_list.answer(heap.blocks, policy, size, region) is :scattered)
  } by {
    outcomes.stays_valid(events[..at], policy, region)
    if heap.peak <= region {
      outcomes.in_other_region(events[..at], policy, largest_region, region)
    }
  }
}

// Without one of a failure's lifetimes, either every request is served, or a run finds a refusal.
pub proof fn goes_to_end(failure: Failure, block: Block, kept: Int) {
  spec rest = outcomes.without_lifetime(failure.events, block)
  spec policy = failure.policy
  spec region = failure.region

  require failure.is_real()

  claim if 0 <= kept < failure.events.size
      and kept <= rest.size
      and rest[..kept] == failure.events[..kept] {
    is_all_served(rest, policy, region) or any at in kept..rest.size {
      stops_at(rest, at, policy, region) and fails_at_end(rest[..at + 1], policy, region)
    }
  }

  outcomes.can_only_scatter(failure.events, block, policy, region)
  if 0 <= kept < failure.events.size
      and kept <= rest.size
      and rest[..kept] == failure.events[..kept] {
    outcomes.refusals_add_up(failure.events[..failure.events.size - 1], kept, policy, region)
    prove every at in 0..rest.size {
      if fails_at_end(rest[..at + 1], policy, region) {
        at >= kept and stops_at(rest, at, policy, region)
      }
    } by {
      if at < kept {
        outcomes.refusals_add_up(rest[..kept], at + 1, policy, region)
      }
    }
  }
}
