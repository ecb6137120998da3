// Finds the first request that a heap refuses although it has enough free bytes.
import ./free_list { FreeList, Policy }
import ./holes { Span }
import ./lifetimes { dropping_is_safe, frees_only_allocated }
import ./traces { Event, block_count }

// A heap with these settings serves all of these events but the last, which it refuses from
// scattered space.
pub data Failure { policy: Policy, region: Size, events: List<Event> }

pub fn Failure.request(self) -> Event { @events[@events.size - 1] }

// Returns the bytes that the refused request would take up.
pub fn Failure.need(self) -> Size {
  :alloc(size) = @request().action else panic("a failure ends with a request")
  @policy.footprint(size) else panic("a scattered request is no larger than the region")
}

pub fn Failure.earlier_events(self) -> [Event] { @events[..@events.size - 1] }

pub fn Failure.earlier_lifetimes(self) -> Size {
  @earlier_events().count(event => event.action is :alloc(_))
}

// Replays the failure from its start, with no checkpoints, and panics unless it fails as it says.
pub fn Failure.confirm(self) -> Scan {
  replayed = scan(@events, @policy, @region)
  if replayed.failure != self {
    panic("the trace doesn't fail from scattered space at its end")
  }

  replayed
}

pub data Scan {
  failure: Failure?,
  heap: FreeList,      // The heap at the failure, or else at the end of the trace.
  spans: List<Span?>,  // Where each block was put, if it was served.
  full_count: Size,    // How many requests were refused until then for lack of free bytes.
}

// A request that finds the heap full leaves it as it was, so its lifetime is left out of the
// failure.
pub fn scan(events: [Event], policy: Policy, region: Size) -> Scan {
  claim if frees_only_allocated(events) and result.failure is some(found) {
    frees_only_allocated(found.events)
  }

  var heap = FreeList(policy), full_count = 0
  var spans = List<Span?>.filled(block_count(events), none)
  for at, event in events {
    match event.action {
      :free => if spans[event.block] is some(span) { heap.free(span) }
      :alloc(size) => match heap.allocate(size, region) {
        :served(span) => spans[event.block] = span
        :full => full_count += 1
        :scattered => {
          prove if frees_only_allocated(events) { frees_only_allocated(events[..at + 1]) }

          kept = keep_served(events[..at + 1], spans)
          failure = Failure { policy, region, events: kept }
          return Scan { failure, heap, spans, full_count }
        }
      }
    }
  }

  Scan { failure: none, heap, spans, full_count }
}

// Leaves out the lifetime of each request that was refused, apart from the last event.
fn keep_served(events: [Event], spans: [Span?]) -> List<Event> {
  claim if frees_only_allocated(events) { frees_only_allocated(result) }

  request = events[events.size - 1].block
  kept = events.filter(event => is_served(spans, event.block) or event.block == request)
  prove if frees_only_allocated(events) { frees_only_allocated(kept) } by {
    dropping_is_safe(events, 0, block => is_served(spans, block) or block == request)
  }

  kept
}

fn is_served(spans: [Span?], block: Int) -> Bool { spans.get(block) is some(some(_)) }
