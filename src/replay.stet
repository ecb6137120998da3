// Replays candidates, each from the last checkpoint before its change.
import ./candidates { Candidate }
import ./failures { Failure }
import ./free_list { FreeList }
import ./holes { Span }
import ./lifetimes { frees_only_allocated }
import ./traces { Event, block_count }

// The heap as it is after the failure's first `at` events.
type Checkpoint { at: Size, heap: FreeList }

// A candidate's event at this position is refused from scattered space, in this region and in none
// that's smaller.
pub data Refusal { at: Size, region: Size }

pub type Replayer {
  pub readonly failure: Failure,  // What the candidates are made from.
  checkpoints: List<Checkpoint>,  // In order, and the first is of the empty heap.
  // Where the latest replay put each block. The checkpoints share this one table, so a replay,
  // which overwrites it from its change onward, has to discard the checkpoints after that.
  spans: List<Span>,
  min_spacing: Size,
}
  claim frees_only_allocated(@failure.events)

pub const usual_spacing = 64

// A checkpoint's size is its holes. Spacing them by that keeps the time and memory that they take
// in proportion to the trace.
pub inline fn is_checkpoint_due(events_since: Int, min_spacing: Size, hole_count: Int) -> Bool {
  events_since > max(min_spacing, hole_count)
}

pub fn Replayer.new(take failure: Failure, min_spacing: Size = usual_spacing) -> Replayer {
  proved require frees_only_allocated(failure.events)

  checkpoints: List<Checkpoint> = [Checkpoint { at: 0, heap: FreeList(failure.policy) }]
  spans = List.filled(block_count(failure.events), Span { start: 0, size: 0 })
  Replayer { failure, checkpoints, spans, min_spacing }
}

// Returns the most events that running this candidate next would replay.
pub fn Replayer.cost(self, candidate: Candidate) -> Size {
  checkpoint = @checkpoints[@checkpoints_up_to(candidate.kept) - 1]
  candidate.kept - checkpoint.at + candidate.rest.size
}

// Replays a candidate up to the first request that this region refuses, or else up to its last
// event. Returns none unless this region or a smaller one refuses that from scattered space.
pub fn Replayer.run(edit self, candidate: Candidate, region: Size) -> Refusal? {
  require region >= @failure.region, candidate.kept < @failure.events.size
  proved require candidate.frees_only_allocated(@failure.events)

  var heap = @heap_after(candidate.kept, region)
  for i, event in candidate.rest {
    if i < candidate.rest.size - 1 and apply(edit heap, edit @spans, event, region) { continue }
    :alloc(size) = event.action else return none
    smallest = try heap.smallest_failing_region(size)
    if smallest <= region { return Refusal { at: candidate.kept + i, region: smallest } }
    return none
  }

  none
}

// Makes a candidate the failure, as far as the refusal that running it returned.
pub fn Replayer.adopt(edit self, candidate: Candidate, refusal: Refusal) {
  proved require candidate.frees_only_allocated(@failure.events)

  @checkpoints.truncate(@checkpoints_up_to(candidate.kept))
  @failure.events.truncate(candidate.kept)
  @failure.events.extend(candidate.rest[..refusal.at + 1 - candidate.kept])
  @failure.region = refusal.region
}

fn Replayer.checkpoints_up_to(self, at: Size) -> Size {
  @checkpoints.partition_point(checkpoint => checkpoint.at <= at)
}

// Returns the heap after the failure's first events, and saves checkpoints on the way there.
fn Replayer.heap_after(edit self, count: Size, region: Size) -> FreeList {
  @checkpoints.truncate(@checkpoints_up_to(count))
  var saved_at = @checkpoints[@checkpoints.size - 1].at
  var heap = copy @checkpoints[@checkpoints.size - 1].heap
  for at in saved_at..count {
    if is_checkpoint_due(at - saved_at, @min_spacing, heap.space.holes.count) {
      @checkpoints.push(Checkpoint { at, heap })
      saved_at = at
    }

    if not apply(edit heap, edit @spans, @failure.events[at], region) {
      panic("a request before the failure was refused")
    }
  }

  heap
}

// Returns false if the heap refuses the event.
fn apply(edit heap: FreeList, edit spans: [Span], event: Event, region: Size) -> Bool {
  match event.action {
    :free => heap.free(spans[event.block])
    :alloc(size) => {
      :served(span) = heap.allocate(size, region) else return false
      spans[event.block] = span
    }
  }

  true
}
