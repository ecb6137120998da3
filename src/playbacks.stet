// Plays a segment's events on the quick heap for a fit.
import ./best_fit { BestFit }
import ./first_fit { FirstFit }
import ./free_list { Fit }
import ./placing { Extent, Placing, Slot, Units }
import ./replay { is_checkpoint_due, usual_spacing }
import ./segments { Segment }
import ./worst_fit { WorstFit }

// How far a playback had come: the events that it had applied, and the blocks that those allocate.
pub data Mark { events: Size = 0, blocks: Size = 0, peak: Units = 0 }

pub data Progress {
  now: Mark = Mark {},
  used: Units = 0,
  // Where a Replayer would save its checkpoints, which decides what each replay counts for.
  marks: List<Mark> = [Mark {}],
}

type QuickHeap = first(FirstFit) | best(BestFit) | worst(WorstFit)

pub type Playback { heap: QuickHeap, region: Units, pub readonly progress: Progress = Progress {} }

// The events from `from` up to `to`, as far as the request after this many.
pub data Stretch { from: Size, to: Size, requests: Size }

// Where a call stopped, and how many requests it had passed.
pub data Stop { at: Size, requests: Size, is_refused: Bool = false }

pub fn Playback.new(fit: Fit, region: Units) -> Playback {
  heap: QuickHeap = match fit {
    :first => :first(FirstFit())
    :best => :best(BestFit())
    :worst => :worst(WorstFit())
  }

  Playback { heap, region }
}

pub fn Playback.add_slots(edit self, count: Size) {
  match edit @heap {
    :first(heap) => heap.add_slots(count)
    :best(heap) => heap.add_slots(count)
    :worst(heap) => heap.add_slots(count)
  }
}

pub fn Playback.extent(self, slot: Slot) -> Extent? {
  match @heap {
    :first(heap) => if heap.holds(slot) { heap.extent(slot) } else { none }
    :best(heap) => if heap.holds(slot) { heap.extent(slot) } else { none }
    :worst(heap) => if heap.holds(slot) { heap.extent(slot) } else { none }
  }
}

// Stops early at a request that's refused. `served` gets each new block's slot and number.
pub fn Playback.play(
  edit self,
  segment: Segment,
  stretch: Stretch,
  served: fn(Slot, Size),
) -> Stop {
  match edit @heap {
    :first(heap) => play_on(edit heap, edit @progress, @region, segment, stretch, served)
    :best(heap) => play_on(edit heap, edit @progress, @region, segment, stretch, served)
    :worst(heap) => play_on(edit heap, edit @progress, @region, segment, stretch, served)
  }
}

// Drops the stretch's own lifetimes, but frees the earlier blocks that it frees.
pub fn Playback.pass_over(edit self, segment: Segment, stretch: Stretch) -> Stop {
  match edit @heap {
    :first(heap) => pass_over_on(edit heap, edit @progress, segment, stretch)
    :best(heap) => pass_over_on(edit heap, edit @progress, segment, stretch)
    :worst(heap) => pass_over_on(edit heap, edit @progress, segment, stretch)
  }
}

simd fn play_on<H: Placing>(
  edit heap: H,
  edit progress: Progress,
  region: Units,
  segment: Segment,
  stretch: Stretch,
  served: fn(Slot, Size),
) -> Stop {
  first_block = progress.now.blocks
  last_block = first_block + stretch.requests
  var at = stretch.from, is_refused = false
  while at < stretch.to {
    prefetch(heap, segment, at)
    slot = segment.slot(at)
    if segment.is_alloc(at) {
      if progress.now.blocks == last_block { break }
      progress.mark_if_due(heap.hole_count())
      need = segment.need(at)
      end = heap.allocate(slot, need, region) else {
        is_refused = true
        break
      }

      served(slot, progress.now.blocks)
      progress.now.events += 1
      progress.now.blocks += 1
      progress.now.peak = max(progress.now.peak, end)
      progress.used += need
    } else if heap.holds(slot) {
      free(edit heap, edit progress, slot)
    }

    at += 1
  }

  Stop { at, requests: progress.now.blocks - first_block, is_refused }
}

simd fn pass_over_on<H: Placing>(
  edit heap: H,
  edit progress: Progress,
  segment: Segment,
  stretch: Stretch,
) -> Stop {
  var requests = 0
  for at in stretch.from..stretch.to {
    prefetch(heap, segment, at)
    requests += Int(segment.is_alloc(at))
    if requests > stretch.requests { return Stop { at, requests: stretch.requests } }

    // A request's slot is always empty, so this needn't ask which kind of event it is.
    if heap.holds(segment.slot(at)) { free(edit heap, edit progress, segment.slot(at)) }
  }

  Stop { at: stretch.to, requests }
}

inline fn prefetch<H: Placing>(heap: H, segment: Segment, at: Size) {
  segment.prefetch(at + 256)
  if at + 16 >= segment.size() { return }
  heap.prefetch(segment.slot(at + 16))
  heap.prefetch_neighbors(segment.slot(at + 6))
}

inline fn free<H: Placing>(edit heap: H, edit progress: Progress, slot: Slot) {
  progress.mark_if_due(heap.hole_count())
  progress.used -= heap.free(slot)
  progress.now.events += 1
}

inline fn Progress.mark_if_due(edit self, hole_count: Int) {
  since = @now.events - @marks[@marks.size - 1].events
  if is_checkpoint_due(since, usual_spacing, hole_count) { @marks.push(@now) }
}
