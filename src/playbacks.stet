// Plays a segment's events on the quick heap for a fit.
import ./best_fit { BestFit }
import ./first_fit { FirstFit }
import ./free_list { Fit }
import ./layouts { total }
import ./ledgers { Ledger }
import ./lifetimes { frees_only_allocated }
import ./placing { Extent, Placing, Slot, Units, most_units }
import ./replay { is_checkpoint_due, usual_spacing }
import ./segments { Segment, Step, requests_in }
import ./tracks { Track, empty_track }
import ./worst_fit { WorstFit }

// How far a playback had come: the events that it had applied, and the blocks that those allocate.
pub data Mark { events: Size = 0, blocks: Size = 0, peak: Units = 0 }

pub data Progress {
  now: Mark = Mark {},
  used: Units = 0,
  // Where a Replayer would save its checkpoints, which decides what each replay counts for.
  marks: List<Mark> = [Mark {}],
}

type QuickHeap = first(FirstFit) | best(BestFit) | worst(WorstFit)

pub type Playback {
  heap: QuickHeap,
  region: Units,
  pub readonly progress: Progress = Progress {},
  pub readonly track: ProofOnly<Track>,  // The events that have been applied to the heap.
}
  // Whichever lifetimes are passed over, it frees only blocks that it has allocated, and none
  // twice.
  claim frees_only_allocated(@track.events)
  claim @track.region == @region and match @heap {
    :first(heap) => is_in_step(heap, @progress, @track)
    :best(heap) => is_in_step(heap, @progress, @track)
    :worst(heap) => is_in_step(heap, @progress, @track)
  }

// The heap and the counts are just what a replay of the track from its start comes to.
spec fn is_in_step<H: Placing>(heap: H, progress: Progress, track: Track) -> Bool {
  heap.is_valid()
    and heap.fit() == track.fit
    and track.region <= most_units
    and track.is_true_of(heap.ledger(), progress.now.peak)
    and progress.used == total(heap.ledger().blocks)
    and progress.now.events == track.events.size
    and progress.now.blocks == track.next
}

pub spec fn Playback.ledger(self) -> Ledger {
  claim result.is_valid() and @track.is_true_of(result, @progress.now.peak)
  claim @progress.used == total(result.blocks)

  match @heap {
    :first(heap) => heap.ledger()
    :best(heap) => heap.ledger()
    :worst(heap) => heap.ledger()
  }
}

// The events from `from` up to `to`, as far as the request after this many.
pub data Stretch { from: Size, to: Size, requests: Size }

// Where a call stopped, and how many requests it had passed.
pub data Stop { at: Size, requests: Size, is_refused: Bool = false }

pub fn Playback.new(fit: Fit, region: Units) -> Playback {
  require region <= most_units
  claim identical(result.track, empty_track(fit, region))

  heap: QuickHeap = match fit {
    :first => :first(FirstFit())
    :best => :best(BestFit())
    :worst => :worst(WorstFit())
  }

  proof tracks.starting(fit, region)
  Playback { heap, region, track: proof_only(empty_track(fit, region)) }
}

pub fn Playback.add_slots(edit self, count: Size) {
  claim identical(@track, old @track) and @progress == old @progress

  match edit @heap {
    :first(heap) => heap.add_slots(count)
    :best(heap) => heap.add_slots(count)
    :worst(heap) => heap.add_slots(count)
  }
}

pub fn Playback.slot_count(self) -> Size {
  claim every slot, _ in @ledger().held { 0 < slot < result }

  match @heap {
    :first(heap) => heap.slot_count()
    :best(heap) => heap.slot_count()
    :worst(heap) => heap.slot_count()
  }
}

pub fn Playback.extent(self, slot: Slot) -> Extent? {
  claim result?.span() == @ledger().held.get(slot)

  match @heap {
    :first(heap) => if heap.holds(slot) { heap.extent(slot) } else { none }
    :best(heap) => if heap.holds(slot) { heap.extent(slot) } else { none }
    :worst(heap) => if heap.holds(slot) { heap.extent(slot) } else { none }
  }
}

// Stops early at a request that's refused. `served` gets each new block's slot and number.
pub fn Playback.play(
  edit self,
  segment: Segment,
  stretch: Stretch,
  served: fn(Slot, Size),
) -> Stop {
  claim plays(old @track, @track, segment.steps, stretch, result)

  match edit @heap {
    :first(heap) =>
      play_on(edit heap, edit @progress, edit @track, @region, segment, stretch, served)
    :best(heap) =>
      play_on(edit heap, edit @progress, edit @track, @region, segment, stretch, served)
    :worst(heap) =>
      play_on(edit heap, edit @progress, edit @track, @region, segment, stretch, served)
  }
}

// Every request is served as far as the stop, and no more events are applied than were gone
// through.
pub spec fn plays(
  before: Track,
  after: Track,
  steps: [Step],
  stretch: Stretch,
  stop: Stop,
) -> Bool {
  stretch.from <= stop.at <= max(stretch.from, min(stretch.to, steps.size))
    and identical(after, before.along(steps, stretch.from, stop.at, true))
    and counts_requests(steps, stretch, stop)
    and after.events.size - before.events.size <= stop.at - stretch.from
    and (every at in stretch.from..stop.at {
      before.along(steps, stretch.from, at, true).answer(steps[at]) is none | some(:served(_))
    })
    and if stop.is_refused {
      stop.at < min(stretch.to, steps.size)
        and after.answer(steps[stop.at]) is some(:scattered | :full)
    } else {
      stop.at >= stretch.to or stop.requests == stretch.requests <= stop.at - stretch.from
    }
}

spec fn counts_requests(steps: [Step], stretch: Stretch, stop: Stop) -> Bool {
  stop.requests + Int(stop.is_refused) <= stretch.requests
    and if stop.at > stretch.from {
      stop.at <= steps.size and stop.requests == requests_in(steps[stretch.from..stop.at])
    } else {
      stop.requests == 0
    }
}

// Drops the stretch's own lifetimes, but frees the earlier blocks that it frees.
pub fn Playback.pass_over(edit self, segment: Segment, stretch: Stretch) -> Stop {
  require stretch.from <= stretch.to
  claim passes_over(old @track, @track, segment.steps, stretch, result)

  match edit @heap {
    :first(heap) => pass_over_on(edit heap, edit @progress, edit @track, segment, stretch)
    :best(heap) => pass_over_on(edit heap, edit @progress, edit @track, segment, stretch)
    :worst(heap) => pass_over_on(edit heap, edit @progress, edit @track, segment, stretch)
  }
}

pub spec fn passes_over(
  before: Track,
  after: Track,
  steps: [Step],
  stretch: Stretch,
  stop: Stop,
) -> Bool {
  stretch.from <= stop.at <= stretch.to
    and not stop.is_refused
    and identical(after, before.along(steps, stretch.from, stop.at, false))
    and counts_requests(steps, stretch, stop)
    and after.events.size - before.events.size <= stop.at - stretch.from
}

simd fn play_on<H: Placing>(
  edit heap: H,
  edit progress: Progress,
  edit track: ProofOnly<Track>,
  region: Units,
  segment: Segment,
  stretch: Stretch,
  served: fn(Slot, Size),
) -> Stop {
  proved require is_in_step(heap, progress, track), region == track.region
  claim is_in_step(heap, progress, track) and frees_only_allocated(track.events)
  claim plays(old track, track, segment.steps, stretch, result)

  first_block = progress.now.blocks
  last_block = first_block + stretch.requests
  var at = stretch.from, is_refused = false
  while at < stretch.to {
    invariant is_in_step(heap, progress, track) and not is_refused
    invariant track.events.size - (old track).events.size <= at - stretch.from

    prefetch(heap, segment, at)
    slot = segment.slot(at)
    if segment.is_alloc(at) {
      if progress.now.blocks == last_block { break }
      if not allocate(
        edit heap,
        edit progress,
        edit track,
        Step { slot, need: segment.need(at) },
        region,
      ) {
        is_refused = true
        break
      }

      served(slot, progress.now.blocks - 1)
    } else if heap.holds(slot) {
      free(edit heap, edit progress, edit track, slot)
    } else {
      proof tracks.skipping(track, heap.ledger(), progress.now.peak, segment.steps[at], true)
    }

    at += 1
  }

  Stop { at, requests: progress.now.blocks - first_block, is_refused }
}

simd fn pass_over_on<H: Placing>(
  edit heap: H,
  edit progress: Progress,
  edit track: ProofOnly<Track>,
  segment: Segment,
  stretch: Stretch,
) -> Stop {
  proved require is_in_step(heap, progress, track), stretch.from <= stretch.to
  claim is_in_step(heap, progress, track)
  claim frees_only_allocated(track.events)

  claim passes_over(old track, track, segment.steps, stretch, result)

  var requests = 0
  for at in stretch.from..stretch.to {
    invariant identical(track, (old track).along(segment.steps, stretch.from, at, false))
    invariant 0 <= requests <= stretch.requests
      and counts_requests(segment.steps, stretch, Stop { at, requests: Size(requests) })

    prefetch(heap, segment, at)
    requests += Int(segment.is_alloc(at))
    if requests > stretch.requests { return Stop { at, requests: stretch.requests } }

    // Few slots are held, so that's the question to ask first.
    if heap.holds(segment.slot(at)) {
      if segment.is_alloc(at) { panic("a request's slot is empty") }
      free(edit heap, edit progress, edit track, segment.slot(at))
    } else {
      proof tracks.skipping(track, heap.ledger(), progress.now.peak, segment.steps[at], false)
    }
  }

  Stop { at: stretch.to, requests }
}

inline fn prefetch<H: Placing>(heap: H, segment: Segment, at: Size) {
  segment.prefetch(at + 256)
  if at + 16 >= segment.size() { return }
  heap.prefetch(segment.slot(at + 16))
  heap.prefetch_neighbors(segment.slot(at + 6))
}

// Returns false if the request is refused.
inline fn allocate<H: Placing>(
  edit heap: H,
  edit progress: Progress,
  edit track: ProofOnly<Track>,
  step: Step,
  region: Units,
) -> Bool {
  proved require is_in_step(heap, progress, track), region == track.region, step.need > 0
  claim is_in_step(heap, progress, track)
  claim result == ((old track).answer(step) is some(:served(_)))
  claim identical(track, if result { (old track).then(step, true) } else { old track })
  claim track.events.size == (old track).events.size + Int(result)
    and track.next == (old track).next + Int(result)

  if (step.slot == 0) | heap.holds(step.slot) { panic("a request's slot is empty") }
  progress.mark_if_due(heap.hole_count())
  spec (before, peak) = (heap.ledger(), progress.now.peak)
  proof tracks.what_is_true(track, before, peak)
  end = heap.allocate(step.slot, step.need, region) else {
    proof tracks.requesting(track, before, peak, step, heap.ledger(), none)
    return false
  }

  progress.now.events += 1
  progress.now.blocks += 1
  progress.now.peak = max(progress.now.peak, end)
  progress.used += step.need
  proof tracks.requesting(track, before, peak, step, heap.ledger(), end)
  track = proof_only(track.then(step, true))
  true
}

inline fn free<H: Placing>(
  edit heap: H,
  edit progress: Progress,
  edit track: ProofOnly<Track>,
  slot: Slot,
) {
  spec step = Step { slot, need: 0 }
  proved require is_in_step(heap, progress, track), heap.ledger().held.has(slot)
  claim is_in_step(heap, progress, track)
  claim identical(track, (old track).then(step, true))
    and identical(track, (old track).then(step, false))
  claim track.events.size == (old track).events.size + 1 and track.next == (old track).next

  proof {
    tracks.freeing(track, heap.ledger(), progress.now.peak, slot, true)
    if heap.ledger().held.get(slot) is some(block) { ledgers.removing(heap.ledger(), slot, block) }
  }

  progress.mark_if_due(heap.hole_count())
  progress.used -= heap.free(slot)
  progress.now.events += 1
  track = proof_only(track.then(step, true))
}

inline fn Progress.mark_if_due(edit self, hole_count: Int) {
  since = @now.events - @marks[@marks.size - 1].events
  if is_checkpoint_due(since, usual_spacing, hole_count) { @marks.push(@now) }
}

// The count of units in use tells a full heap from a scattered one.
pub proof fn counts_right(playback: Playback, step: Step) {
  spec track = playback.track

  require track.answer(step) is some(:scattered | :full)

  claim (track.answer(step) == :scattered) == (step.need <= track.region - playback.progress.used)
}
