// Replays some of a log's blocks, a slice at a time. A trial that has stopped at the start of a
// portion is a checkpoint: copies of it go on with the candidates that change nothing before there.
import ./endings { Ending, Remnant }
import ./free_list { Fit }
import ./logs { Log }
import ./passages { Passage, block_at, is_in_log, passage }
import ./placing { Units }
import ./playbacks { Playback, Stretch }
import ./selections { Selection }
import ./traces { Event }
import ./tracks { Track, empty_track }

// The lifetimes of these blocks, up to where the log allocates the block `until`.
pub data Course { blocks: Selection, until: Size }

// Tests whether a trial of the other course would pass through the end of this one.
pub fn Course.leads_to(self, other: Course) -> Bool {
  claim not result or @is_start_of(other)

  count = @blocks.count
  next = if count < other.blocks.count { other.blocks.block_at(count) } else { other.until }

  @until <= min(next, other.until) and @blocks == other.blocks.only(0, count)
}

pub spec fn Course.is_start_of(self, other: Course) -> Bool {
  @until <= other.until and every block: Size {
    block >= @until or @blocks.has(block) == other.blocks.has(block)
  }
}

pub type Trial {
  playback: Playback,
  part: Size = 0,
  at: Size = 0,     // The next event in that part.
  block: Size = 0,  // The next one that the log allocates.
  pub readonly is_refused: Bool = false,
}

// However it got here, it has applied just the events that a replay of the course from the log's
// start would have, and hasn't gone past the course's end.
pub spec fn Trial.follows(self, log: Log, course: Course) -> Bool {
  opaque

  at = @at + Int(@is_refused)
  is_in_log(log, @part, at)
    and @block == block_at(log, @part, @at)
    and block_at(log, @part, at) <= course.until
    and identical(passage(@start(), log, course.blocks, @part, at), Passage {
      track: @playback.track,
      is_refused: @is_refused,
    })
}

pub spec fn Trial.start(self) -> Track { empty_track(@playback.track.fit, @playback.track.region) }

pub fn Trial.new(fit: Fit, region: Units) -> Trial {
  claim identical(result.start(), empty_track(fit, region))
  claim every log: Log {
    every course: Course { result.follows(log, course) }
  }

  Trial { playback: Playback(fit, region) }
}

// A checkpoint can go on with any course that it's the start of.
pub proof fn can_go_on(trial: Trial, log: Log, saved: Course, course: Course) {
  require trial.follows(log, saved), saved.is_start_of(course)
  claim trial.follows(log, course)

  at = trial.at + Int(trial.is_refused)

  passages.starts_alike(trial.start(), log, saved.blocks, course.blocks, trial.part, at)
}

// Counts the events that have been replayed, including those before its checkpoint.
pub fn Trial.events(self) -> Size {
  claim result == @applied().size

  @playback.progress.now.events
}

pub spec fn Trial.applied(self) -> [Event] { @playback.track.events }

pub fn Trial.has_finished(self, log: Log, course: Course) -> Bool {
  if @is_refused or @part == log.parts.size { return true }
  segment = log.parts[@part].segment
  @block == course.until and @at < segment.size() and segment.is_alloc(@at)
}

// Goes through at most this many of the log's events, and returns how many it applied to the heap.
pub fn Trial.advance(edit self, log: Log, course: Course, most_events: Size) -> Size {
  proved require @follows(log, course)
  claim @follows(log, course) and identical(@start(), old @start())
  claim result == @applied().size - (old self).applied().size and result <= most_events

  before = @events()
  if before == 0 and not @is_refused { @seek(log, course) }
  var left = most_events
  while left > 0 and not @has_finished(log, course) { left -= @go_on(log, course, left) }

  @events() - before
}

// Goes on within one part and one interval, or the gap before one. Returns how far it went.
fn Trial.go_on(edit self, log: Log, course: Course, most_events: Size) -> Size {
  spec was = old self
  proved require @follows(log, course), not @is_refused
  claim @follows(log, course) and identical(@start(), was.start())
  claim @applied().size - was.applied().size <= result <= most_events

  proof unfold was.follows(log, course)
  part = log.parts[@part]
  @playback.add_slots(part.slot_count)
  to = min(@at + most_events, part.segment.size())
  interval = course.blocks.interval_from(@block)
  keeps = interval is some(next) and next.start <= @block
  until = min((if keeps { interval?.end } else { interval?.start }) else course.until, course.until)
  stretch = Stretch { from: @at, to, requests: until - @block }
  stop = if keeps {
    @playback.play(part.segment, stretch, (_, _) => {})
  } else {
    @playback.pass_over(part.segment, stretch)
  }

  proof {
    prove block_at(log, @part, stop.at) == @block + stop.requests
    prove every block in @block..until { course.blocks.has(Size(block)) == keeps }
    passages.takes_a_stretch(was.start(), log, course.blocks, @part, @at, stop.at, keeps)
    passages.counts_a_part(log, @part)
    if stop.is_refused { passages.counts_a_step(log, @part, stop.at) }
  }

  gone_through = stop.at - @at
  @block += stop.requests
  @is_refused = stop.is_refused
  (@part, @at) = if stop.at == part.segment.size() { (@part + 1, 0) } else { (@part, stop.at) }
  proof unfold @follows(log, course)
  gone_through
}

// The parts before a course's first block can be skipped.
fn Trial.seek(edit self, log: Log, course: Course) {
  proved require @follows(log, course), not @is_refused
  claim @follows(log, course) and identical(@playback, old @playback)

  part = log.part_with(min(course.blocks.start(), course.until))
  if part > @part {
    proof { passages.stays_idle(@start(), log, course.blocks, part, 0) }

    (@part, @at, @block) = (part, 0, log.parts[part].first_block)
  }
}

// Once the last of these blocks is placed, the frees that remain can't move any. So they needn't be
// replayed, and it's enough to look up the blocks that are never freed.
pub fn Trial.ending(self, log: Log, blocks: Selection) -> Ending {
  var remnants = List<Remnant>(), rank = 0
  remnants.reserve(log.survivor_count(blocks))
  for interval in blocks.intervals {
    for survivor in log.survivors_in(interval) {
      extent = @playback.extent(survivor.slot) else panic("a survivor is still allocated")
      remnants.push(Remnant { rank: rank + survivor.block - interval.start, extent })
    }

    rank += interval.end - interval.start
  }

  Ending(remnants, @playback.progress)
}
