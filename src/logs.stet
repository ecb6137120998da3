// A long trace, packed, up to the first request that's refused from scattered space.
import ./endings { Ending, Remnant }
import ./free_list { Policy }
import ./placing { Slot, TooLarge, Units, most_units }
import ./playbacks { Playback, Stretch }
import ./segments { Segment }
import ./selections { Run, Selection }

// A segment's slots are below `slot_count`. Only requests that were served count as blocks.
pub data Part { segment: Segment, slot_count: Size, first_event: Size, first_block: Size }

// A block that's never freed.
pub data Survivor { block: Size, slot: Slot }

pub data Log {
  parts: List<Part>,
  block_count: Size,
  survivors: List<Survivor>,  // In order.
}

pub fn Log.slot_count(self) -> Size { @parts.last()?.slot_count else 0 }

pub fn Log.part_with(self, block: Size) -> Size {
  @parts.partition_point(part => part.first_block <= block) - 1
}

pub fn Log.survivors_in(self, run: Run) -> [Survivor] {
  start = @survivors.partition_point(survivor => survivor.block < run.start)
  @survivors[start..@survivors.partition_point(survivor => survivor.block < run.end)]
}

pub fn Log.survivor_count(self, blocks: Selection) -> Size {
  blocks.runs.sum(run => @survivors_in(run).size)
}

// Counts these blocks' allocations and frees.
pub fn Log.event_count(self, blocks: Selection) -> Size {
  2 * blocks.count - @survivor_count(blocks)
}

// The refused request, which isn't in the log, and its place among the trace's events.
pub data Request { event: Size, need: Units }

pub data Found { log: Log, request: Request, ending: Ending }

pub fn region_units(policy: Policy, region: Size) -> Units {
  Units(min(region / policy.alignment, most_units))
}

// Replays a trace as it's read, and keeps its segments.
pub type Recorder {
  playback: Playback,
  region: Units,
  is_region_cut: Bool,  // The real one is larger, so a refusal here proves nothing.
  parts: List<Part> = [],
  event_count: Size = 0,
  blocks: List<Size> = [],  // By slot, the latest block to be put there.
  pub readonly request: Request? = none,
  pub readonly full_count: Size = 0,  // How many requests were refused for lack of free bytes.
}

pub fn Recorder.new(policy: Policy, region: Size) -> Recorder {
  units = region_units(policy, region)
  is_region_cut = region / policy.alignment > units
  Recorder { playback: Playback(policy.fit, units), region: units, is_region_cut }
}

pub fn Recorder.peak(self) -> Units { @playback.progress.now.peak }

pub fn Recorder.add(edit self, take segment: Segment, slot_count: Size) {
  require @request is none

  first_block = @playback.progress.now.blocks
  var part = Part { segment, slot_count, first_event: @event_count, first_block }, from = 0
  @playback.add_slots(slot_count)
  @blocks.grow_to(slot_count, 0)
  loop {
    stretch = Stretch { from, to: part.segment.size(), requests: part.segment.size() }
    stop = @playback.play(part.segment, stretch, (slot, block) => { @blocks[slot] = block })
    if not stop.is_refused { break }
    if @is_region_cut { fail TooLarge {} }

    need = part.segment.need(stop.at)
    if need <= @region - @playback.progress.used {
      @request = Request { event: @event_count + stop.at, need }
      part.segment.truncate(stop.at)
      break
    }

    // A request that finds the heap full leaves it as it was, so its lifetime is left out.
    part.segment.cancel(stop.at)
    @full_count += 1
    from = stop.at + 1
  }

  @event_count += part.segment.size()
  @parts.push(part)
}

// Returns none if no request was refused from scattered space.
pub fn Recorder.finish(take self) -> Found? {
  request = try @request
  var survivors = List<Survivor>(), remnants = List<Remnant>()
  for slot in 1..@blocks.size {
    extent = @playback.extent(Slot(slot)) else continue
    survivors.push(Survivor { block: @blocks[slot], slot: Slot(slot) })
    remnants.push(Remnant { rank: @blocks[slot], extent })
  }

  survivors.sort_by_int(survivor => survivor.block)
  progress = @playback.progress
  log = Log { parts: take @parts, block_count: progress.now.blocks, survivors }
  Found { log, request, ending: Ending(remnants, progress) }
}
