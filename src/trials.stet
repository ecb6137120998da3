// Replays some of a log's blocks, a slice at a time. A trial that has stopped at the start of a
// portion is a checkpoint: copies of it go on with the candidates that change nothing before there.
import ./endings { Ending, Remnant }
import ./free_list { Fit }
import ./logs { Log }
import ./placing { Units }
import ./playbacks { Playback, Stretch }
import ./selections { Selection }
import ./traces { Event }

// The lifetimes of these blocks, up to where the log allocates the block `until`.
pub data Course { blocks: Selection, until: Size }

// Tests whether a trial of the other course would pass through the end of this one.
pub fn Course.leads_to(self, other: Course) -> Bool {
  count = @blocks.count
  next = if count < other.blocks.count { other.blocks.block_at(count) } else { other.until }
  @until <= next and @blocks == other.blocks.only(0, count)
}

pub type Trial {
  playback: Playback,
  part: Size = 0,
  at: Size = 0,     // The next event in that part.
  block: Size = 0,  // The next one that the log allocates.
  pub readonly is_refused: Bool = false,
}

pub fn Trial.new(fit: Fit, region: Units) -> Trial { Trial { playback: Playback(fit, region) } }

// Counts the events that have been replayed, including those before its checkpoint.
pub fn Trial.events(self) -> Size {
  claim result == @applied().size

  @playback.progress.now.events
}

pub spec fn Trial.applied(self) -> [Event] { @playback.track.events }

pub fn Trial.has_finished(self, log: Log, course: Course) -> Bool {
  if @is_refused or @part == log.parts.size { return true }
  segment = log.parts[@part].segment
  @block == course.until and @at < segment.size() and segment.is_alloc(@at)
}

// Goes through at most this many of the log's events, and returns how many it applied to the heap.
pub fn Trial.advance(edit self, log: Log, course: Course, most_events: Size) -> Size {
  claim result == @applied().size - (old self).applied().size and result <= most_events

  before = @events()
  if before == 0 { @seek(log, course.blocks.start()) }
  var left = most_events
  while left > 0 and not @has_finished(log, course) {
    invariant @applied().size - before <= most_events - left

    part = log.parts[@part]
    @playback.add_slots(part.slot_count)
    to = min(@at + left, part.segment.size())
    run = course.blocks.run_from(@block)
    stop = if run is some(kept) and kept.start <= @block {
      stretch = Stretch { from: @at, to, requests: kept.end - @block }
      @playback.play(part.segment, stretch, (_, _) => {})
    } else {
      stretch = Stretch { from: @at, to, requests: (run?.start else course.until) - @block }
      @playback.pass_over(part.segment, stretch)
    }

    left -= stop.at - @at
    @block += stop.requests
    @is_refused = stop.is_refused
    (@part, @at) = if stop.at == part.segment.size() { (@part + 1, 0) } else { (@part, stop.at) }
  }

  @events() - before
}

// While the heap is empty, the parts before its first block can be skipped.
fn Trial.seek(edit self, log: Log, block: Size) {
  part = log.part_with(block)
  if part > @part {
    (@part, @at, @block) = (part, 0, log.parts[part].first_block)
  }
}

// Once the last of these blocks is placed, the frees that remain can't move any. So they needn't be
// replayed, and it's enough to look up the blocks that are never freed.
pub fn Trial.ending(self, log: Log, blocks: Selection) -> Ending {
  var remnants = List<Remnant>(), rank = 0
  remnants.reserve(log.survivor_count(blocks))
  for run in blocks.runs {
    for survivor in log.survivors_in(run) {
      extent = @playback.extent(survivor.slot) else panic("a survivor is still allocated")
      remnants.push(Remnant { rank: rank + survivor.block - run.start, extent })
    }

    rank += run.end - run.start
  }

  Ending(remnants, @playback.progress)
}
