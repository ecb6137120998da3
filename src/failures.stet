// Finds the first request that a heap refuses although it has enough free bytes.
import ./cuts { is_cut_from }
import ./free_list { FreeList, Policy }
import ./holes { Span }
import ./lifetimes { dropping_is_safe, frees_only_allocated, history }
import ./outcomes { answer_at, fails_at_end, needs_every_lifetime, outcome }
import ./traces { Block, Event, block_count }

// A heap with these settings serves all of these events but the last, which it refuses from
// scattered space.
pub data Failure { policy: Policy, region: Size, events: List<Event> }

pub spec fn Failure.is_real(self) -> Bool { fails_at_end(@events, @policy, @region) }

// Without any one of its lifetimes, the heap serves every request.
pub spec fn Failure.is_minimal(self) -> Bool { needs_every_lifetime(@events, @policy, @region) }

pub spec fn Failure.is_cut_from(self, whole: Failure) -> Bool {
  @policy == whole.policy and @region <= whole.region and is_cut_from(@events, whole.events)
}

pub fn Failure.request(self) -> Event { @events[@events.size - 1] }

// Returns the bytes that the refused request would take up.
pub fn Failure.need(self) -> Size {
  :alloc(size) = @request().action else panic("a failure ends with a request")
  @policy.footprint(size) else panic("a scattered request is no larger than the region")
}

pub fn Failure.earlier_events(self) -> [Event] { @events[..@events.size - 1] }

pub fn Failure.earlier_lifetimes(self) -> Size {
  @earlier_events().count(event => event.action is :alloc(_))
}

// Replays the failure from its start, with no checkpoints, and panics unless it fails as it says.
pub fn Failure.confirm(self) -> Scan {
  proved require frees_only_allocated(@events)
  claim @is_real()

  replayed = scan(@events, @policy, @region)
  if replayed.failure != self {
    panic("the trace doesn't fail from scattered space at its end")
  }

  replayed
}

pub data Scan {
  failure: Failure?,
  heap: FreeList,           // The heap at the failure, or else at the end of the trace.
  spans: List<Span?>,       // Where each block was put, if it was served.
  full_count: Size,         // How many requests were refused until then for lack of free bytes.
  passed: ProofOnly<Size>,  // How many events came before the failure, or else all of them.
}

// The block was put here, and isn't freed before the failure's request.
pub spec fn Scan.holds(self, failure: Failure, block: Int, span: Span) -> Bool {
  @spans.get(block) == some(some(span)) and not frees(failure.events, block)
}

pub spec fn frees(events: [Event], block: Int) -> Bool {
  any event in events { event.block == block and event.action is :free }
}

// A request that finds the heap full leaves it as it was, so its lifetime is left out of the
// failure.
pub fn scan(events: [Event], policy: Policy, region: Size) -> Scan {
  spec before = outcome(events[..min(result.passed, events.size)], policy, region)
  proved require frees_only_allocated(events)

  // The failure is the first, and none is missed.
  claim every at in 0..result.passed { answer_at(events, at, policy, region) != :scattered }
  claim if result.failure is some(found) {
    answer_at(events, result.passed, policy, region) == :scattered
      and found.events.last() == events.get(result.passed)
  } else {
    result.passed == events.size
  }

  claim if result.failure is some(found) {
    found.policy == policy
      and found.region == region
      and frees_only_allocated(found.events)
      and found.is_real()
  }

  claim if result.failure is some(found) { is_cut_from(found.events, events) }
  claim result.heap.blocks == before.blocks and result.heap.peak == before.peak
  claim result.full_count == before.refusals
  claim if result.failure is some(found) {
    every block: Block {
      every span: Span {
        result.holds(found, block, span) == (before.held.get(block) == span)
      }
    }
  }

  var heap = FreeList(policy), full_count = 0
  var spans = List<Span?>.filled(block_count(events), none)
  proof unfold outcome(events[..0], policy, region)
  for at, event in events {
    spec now = outcome(events[..at], policy, region)

    invariant heap.policy == policy and heap.blocks == now.blocks and heap.peak == now.peak
    invariant full_count == now.refusals
    invariant every i in 0..at { answer_at(events, i, policy, region) != :scattered }
    invariant are_noted(spans, events, at, policy, region)
    invariant every block, span in now.held { spans.get(block) == some(some(span)) }
    invariant every block, span in spans {
      span is none or now.held.has(block) or history(events[..at], block).size == 2
    }

    invariant every block, span in spans { span is none or history(events[..at], block).size > 0 }

    invariant every block, _ in now.held { not frees(events[..at], block) }
    invariant every block, span in spans {
      span is none or now.held.has(block) or frees(events[..at], block)
    }

    proof {
      outcomes.takes_a_step(events, at, policy, region)
      outcomes.stays_valid(events[..at], policy, region)
      lifetimes.comes_in_turn(events, at)
      lifetimes.history_grows(events, at)
    }

    match event.action {
      :free => if spans[event.block] is some(span) { heap.free(span) }
      :alloc(size) => match heap.allocate(size, region) {
        :served(span) => spans[event.block] = span
        :full => full_count += 1
        :scattered => {
          kept = keep_served(events, at, spans, policy, region)
          failure = Failure { policy, region, events: kept }
          return Scan { failure, heap, spans, full_count, passed: proof_only(at) }
        }
      }
    }
  }

  Scan { failure: none, heap, spans, full_count, passed: proof_only(events.size) }
}

// Of the requests among this many events, just those that were served have a span.
spec fn are_noted(
  spans: [Span?],
  events: [Event],
  count: Int,
  policy: Policy,
  region: Size,
) -> Bool {
  count <= events.size and every at in 0..count {
    if answer_at(events, at, policy, region) is some(given) {
      is_served(spans, events[at].block) == (given is :served(_))
    }
  }
}

// Goes as far as the request at this position, and leaves out each earlier one that was refused,
// with its free.
fn keep_served(
  events: [Event],
  at: Size,
  spans: [Span?],
  policy: Policy,
  region: Size,
) -> List<Event> {
  proved require frees_only_allocated(events), are_noted(spans, events, at, policy, region)
  proved require answer_at(events, at, policy, region) == :scattered
  claim frees_only_allocated(result) and fails_at_end(result, policy, region)
  claim result.last() == events.get(at) and is_cut_from(result, events)
  claim every block: Int {
    not is_served(spans, block) or frees(result, block) == frees(events[..at], block)
  }

  request = events[at].block
  kept = events[..at + 1].filter(event => is_served(spans, event.block) or event.block == request)
  proof {
    lifetimes.comes_in_turn(events, at)
    dropping_is_safe(events[..at + 1], 0, block => is_served(spans, block) or block == request)

    outcomes.dropping_refused(
      events[..at],
      block => is_served(spans, block) or block == request,
      policy,
      region,
    )
    cuts.by_dropping(events[..at + 1], 0, block => is_served(spans, block) or block == request)
    cuts.by_ending_early(events, at + 1)
    cuts.in_turn(kept, events[..at + 1], events)
  }

  kept
}

fn is_served(spans: [Span?], block: Int) -> Bool { spans.get(block) is some(some(_)) }
