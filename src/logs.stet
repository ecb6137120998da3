// A long trace, packed, up to the first request that's refused from scattered space.
import ./endings { Ending, Remnant, spans_of }
import ./free_list { Policy, answer }
import ./holes { Span, is_ascending }
import ./layouts { are_free_pieces, is_sound }
import ./ledgers { Ledger }
import ./placing { Slot, TooLarge, Units, most_units }
import ./playbacks { Playback, Stretch }
import ./readings { Reading, reading }
import ./scaling { in_bytes }
import ./segments { Segment, Step, requests_in }
import ./selections { Interval, Selection }
import ./tracks { Track, empty_track }

// A segment's slots are below `slot_count`. Only requests that were served count as blocks.
pub data Part { segment: Segment, slot_count: Size, first_event: Size, first_block: Size }

// A block that's never freed.
pub data Survivor { block: Size, slot: Slot }

pub type Log {
  pub readonly parts: List<Part>,
  pub readonly block_count: Size,
  pub readonly survivors: List<Survivor>,  // In order.
}
  claim are_numbered(@parts, @block_count)

// The blocks are numbered from 0, in the order of their requests.
pub spec fn are_numbered(parts: [Part], block_count: Int) -> Bool {
  block_count == first_block(parts, parts.size)
    and every at, part in parts { part.first_block == first_block(parts, at) }
}

pub spec fn first_block(parts: [Part], at: Int) -> Int {
  if not 0 < at <= parts.size { return 0 }
  parts[at - 1].first_block + requests_in(parts[at - 1].segment.steps)
}

pub fn Log.new(take parts: List<Part>, block_count: Size, take survivors: List<Survivor>) -> Log {
  proved require are_numbered(parts, block_count)

  var sorted = survivors
  sorted.sort_by_int(survivor => survivor.block)
  Log { parts, block_count, survivors: sorted }
}

pub fn Log.slot_count(self) -> Size { @parts.last()?.slot_count else 0 }

pub fn Log.part_with(self, block: Size) -> Size {
  claim result < @parts.size and @parts[result].first_block <= block

  @parts.partition_point(part => part.first_block <= block) - 1
}

pub fn Log.survivors_in(self, interval: Interval) -> [Survivor] {
  start = @survivors.partition_point(survivor => survivor.block < interval.start)
  @survivors[start..@survivors.partition_point(survivor => survivor.block < interval.end)]
}

pub fn Log.survivor_count(self, blocks: Selection) -> Size {
  blocks.intervals.sum(interval => @survivors_in(interval).size)
}

// Counts these blocks' allocations and frees.
pub fn Log.event_count(self, blocks: Selection) -> Size {
  2 * blocks.count - @survivor_count(blocks)
}

// Counts the events that do nothing: each request that found the heap full, and its free.
pub fn Log.idle_count(self) -> Size {
  @parts.sum(part => part.segment.size()) - @event_count(Selection.all(@block_count))
}

// The refused request, which isn't in the log, and its index among the trace's events.
pub data RefusedRequest { event: Size, need: Units }

pub data Found { log: Log, request: RefusedRequest, ending: Ending, free_pieces: List<Span> }

pub fn region_units(policy: Policy, region: Size) -> Units {
  Units(min(region / policy.alignment, most_units))
}

// Replays a trace as it's read, and keeps its segments.
pub type Recorder {
  pub readonly policy: Policy,
  pub readonly region: Size,
  playback: Playback,
  parts: List<Part> = [],
  pub readonly event_count: Size = 0,
  block_count: Size = 0,
  blocks: List<Size> = [],  // By slot, the latest block to be put there.
  pub readonly request: RefusedRequest? = none,
  pub readonly full_count: Size = 0,  // How many requests were refused for lack of free bytes.
  pub readonly steps: ProofOnly<List<Step>> = proof_only([]),  // All those before the request.
}
  claim @is_up_to(@steps) and @event_count == @steps.size
  claim are_numbered(@parts, @block_count)
  // The request is refused from scattered space, and is the first that is.
  claim if @request is some(request) {
    request.event == @steps.size
      and @region / @policy.alignment <= most_units
      and @playback.track.answer(Step { slot: 0, need: request.need }) == :scattered
  }

spec fn Recorder.is_up_to(self, steps: [Step]) -> Bool {
  identical(reading(start_of(@policy, @region), steps), Reading {
    track: @playback.track,
    full: @full_count,
    scattered: 0,
  })
}

spec fn start_of(policy: Policy, region: Size) -> Track {
  empty_track(policy.fit, Units(min(region / policy.alignment, most_units)))
}

// The blocks that are allocated now, in bytes.
pub spec fn Recorder.layout(self) -> [Span] {
  in_bytes(reading(start_of(@policy, @region), @steps).track.outcome().blocks, @policy.alignment)
}

pub fn Recorder.new(policy: Policy, region: Size) -> Recorder {
  claim result.policy == policy and result.region == region
  claim result.steps == [] and result.request is none

  Recorder { policy, region, playback: Playback(policy.fit, region_units(policy, region)) }
}

pub fn Recorder.peak(self) -> Units { @playback.progress.now.peak }

// If this fails, the recorder can't be used again.
pub fn Recorder.add(edit self, take segment: Segment, slot_count: Size) {
  require @request is none
  claim @policy == old @policy and @region == old @region
  claim if succeeds {
    taken = @steps.size - (old @steps).size
    0 <= taken <= segment.steps.size
      and @steps == old @steps + segment.steps[..taken]
      and @request?.need == segment.steps.get(taken)?.need
  }

  spec given = segment.steps
  var part = Part { segment, slot_count, first_event: @event_count, first_block: @block_count }
  var from = 0, served = 0
  units = region_units(@policy, @region)
  @playback.add_slots(slot_count)
  @blocks.grow_to(slot_count, 0)
  loop {
    invariant 0 <= from <= given.size and @is_up_to(@steps + given[..from])
    invariant part.segment.steps.size == given.size and part.segment.steps[from..] == given[from..]
    invariant served == requests_in(part.segment.steps[..from]) and part.first_block == @block_count
    invariant @request is none and @steps == old @steps and @event_count == @steps.size

    stretch = Stretch { from, to: part.segment.size(), requests: part.segment.size() }
    stop = @playback.play(part.segment, stretch, (slot, block) => { @blocks[slot] = block })
    proof readings.takes_a_stretch(
      start_of(@policy, @region),
      @steps,
      given,
      part.segment.steps,
      from,
      stop.at,
    )
    served += stop.requests
    prove served == requests_in(part.segment.steps[..stop.at])
    if not stop.is_refused { break }

    // If the real region is larger, a refusal here proves nothing.
    if @region / @policy.alignment > units {
      @event_count += stop.at
      @steps = proof_only(@steps + given[..stop.at])
      fail TooLarge {}
    }

    need = part.segment.need(stop.at)
    proof playbacks.counts_right(@playback, given[stop.at])
    if need <= units - @playback.progress.used {
      @request = RefusedRequest { event: @event_count + stop.at, need }
      part.segment.truncate(stop.at)
      break
    }

    // A request that finds the heap full leaves it as it was, so its lifetime is left out.
    proof readings.takes_a_step(start_of(@policy, @region), @steps, given, stop.at)
    part.segment.cancel(stop.at)
    @full_count += 1
    from = stop.at + 1
  }

  @event_count += part.segment.size()
  @block_count += served
  @steps = proof_only(@steps + given[..part.segment.steps.size])
  @parts.push(part)
}

// Returns none if no request was refused from scattered space.
pub fn Recorder.finish(take self) -> Found? {
  claim result?.request == @request

  // These are in bytes, as the report gives them, and in the plain heap's terms.
  claim if result is some(found) {
    are_free_pieces(found.free_pieces, @layout(), @region) and every size: u64 {
      @policy.need(size) != found.request.need * @policy.alignment
        or answer(@layout(), @policy, size, @region) == :scattered
    }
  }

  // The ending has just the blocks that are held, in address order.
  claim if result is some(found) {
    is_ascending(found.ending.blocks())
      and layouts.have_same_blocks(in_bytes(found.ending.blocks(), @policy.alignment), @layout())
  }

  request = try @request
  spec ledger = @playback.ledger()
  var survivors = List<Survivor>(), remnants = List<Remnant>()
  proof tracks.what_is_true(@playback.track, ledger, @playback.progress.now.peak)
  for slot in 1..@playback.slot_count() {
    invariant are_in_slots(spans_of(remnants), ledger, slot)

    extent = @playback.extent(Slot(slot))
    proof takes_a_slot(spans_of(remnants), ledger, Slot(slot))
    if extent is some(held) {
      survivors.push(Survivor { block: @blocks[slot], slot: Slot(slot) })
      remnants.push(Remnant { rank: @blocks[slot], extent: held })
    }
  }

  prove layouts.have_same_blocks(spans_of(remnants), ledger.blocks)
  ending = Ending(remnants, @playback.progress)
  free_pieces = ending.free_pieces(@policy.alignment, @region)
  proof {
    scaling.fits_region(layouts.top(ledger.blocks), @policy.alignment, @region)
    layouts.in_any_order(ending.blocks(), ledger.blocks)
    scaling.in_any_order(ending.blocks(), ledger.blocks, @policy.alignment)
    prove every size: u64 {
      @policy.need(size) != request.need * @policy.alignment
        or answer(@layout(), @policy, size, @region) == :scattered
    } by {
      scaling.answers_alike(ledger.blocks, @policy, size, request.need, @region)
    }
  }

  Found { log: Log(take @parts, @block_count, survivors), request, ending, free_pieces }
}

// The spans are the blocks of the slots below this one.
spec fn are_in_slots(spans: [Span], ledger: Ledger, count: Int) -> Bool {
  is_sound(spans) and every span: Span {
    spans.has(span) == any slot: Slot { 0 < slot < count and ledger.held.get(slot) == span }
  }
}

proof fn takes_a_slot(spans: [Span], ledger: Ledger, slot: Slot) {
  require ledger.is_valid(), slot > 0, are_in_slots(spans, ledger, slot)
  claim are_in_slots(
    if ledger.held.get(slot) is some(block) { spans + [block] } else { spans },
    ledger,
    slot + 1,
  )

  if ledger.held.get(slot) is some(block) { ledgers.removing(ledger, slot, block) }
}
