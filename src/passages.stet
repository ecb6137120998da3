// What it means to replay some of a log's blocks from the log's start, with no checkpoint and no
// skipping. None of this is compiled.
import ./logs { Log, first_block }
import ./placing { Slot }
import ./segments { Step, requests_in }
import ./selections { Selection }
import ./tracks { Track }

// It ends at the first request that's refused.
pub spec data Passage { track: Track, is_refused: Bool }

// Goes through the parts before this one, and then `at` of its steps.
pub spec fn passage(start: Track, log: Log, blocks: Selection, part: Int, at: Int) -> Passage {
  decreases (part, at)

  if 0 < at <= steps_of(log, part).size and part >= 0 {
    keeps = blocks.has(block_at(log, part, at - 1))
    return passage(start, log, blocks, part, at - 1).then(steps_of(log, part)[at - 1], keeps)
  }

  if part <= 0 or at != 0 { return Passage { track: start, is_refused: false } }
  passage(start, log, blocks, part - 1, steps_of(log, part - 1).size)
}

pub spec fn Passage.then(self, step: Step, keeps: Bool) -> Passage {
  if @is_refused or (keeps and @track.answer(step) is some(:scattered | :full)) {
    return Passage { ..self, is_refused: true }
  }

  Passage { ..self, track: @track.then(step, keeps) }
}

pub spec fn steps_of(log: Log, part: Int) -> [Step] {
  if 0 <= part < log.parts.size { log.parts[part].segment.steps } else { [] }
}

// The next block that the log allocates.
pub spec fn block_at(log: Log, part: Int, at: Int) -> Int {
  steps = steps_of(log, part)
  first_block(log.parts, part) + requests_in(steps[..max(min(at, steps.size), 0)])
}

pub spec fn is_in_log(log: Log, part: Int, at: Int) -> Bool {
  0 <= part <= log.parts.size and 0 <= at <= steps_of(log, part).size
}

// The rest of this file is lemmas.

pub proof fn counts_a_step(log: Log, part: Int, at: Int) {
  require is_in_log(log, part, at + 1), at >= 0
  claim block_at(log, part, at + 1)
    == block_at(log, part, at) + Int(steps_of(log, part)[at].need > 0)
}

pub proof fn counts_a_part(log: Log, part: Int) {
  require 0 <= part < log.parts.size
  claim block_at(log, part + 1, 0) == block_at(log, part, steps_of(log, part).size)
  claim block_at(log, part, 0) == log.parts[part].first_block
}

// A stretch's requests are all kept and served, or all passed over.
pub proof fn takes_a_stretch(
  start: Track,
  log: Log,
  blocks: Selection,
  part: Int,
  from: Int,
  to: Int,
  keeps: Bool,
) {
  spec steps = steps_of(log, part)
  spec before = passage(start, log, blocks, part, from)

  require 0 <= from <= to, is_in_log(log, part, to), not before.is_refused
  require every block in block_at(log, part, from)..block_at(log, part, to) {
    blocks.has(block) == keeps
  }

  require not keeps or every at in from..to {
    before.track.along(steps, from, at, true).answer(steps[at]) is none | some(:served(_))
  }

  decreases to

  claim block_at(log, part, to) == block_at(log, part, from) + requests_in(steps[from..to])
  claim identical(passage(start, log, blocks, part, to), Passage {
    track: before.track.along(steps, from, to, keeps),
    is_refused: false,
  })

  if from < to {
    takes_a_stretch(start, log, blocks, part, from, to - 1, keeps)
  }
}

// Only the blocks that have been reached make a difference, which is why a checkpoint can be
// shared.
pub proof fn starts_alike(start: Track, log: Log, a: Selection, b: Selection, part: Int, at: Int) {
  require is_in_log(log, part, at),
    every block in 0..block_at(log, part, at) { a.has(block) == b.has(block) }
  decreases (part, at)
  claim identical(passage(start, log, a, part, at), passage(start, log, b, part, at))

  if at > 0 {
    starts_alike(start, log, a, b, part, at - 1)
  } else if part > 0 {
    starts_alike(start, log, a, b, part - 1, steps_of(log, part - 1).size)
  }
}

// Nothing happens before the first of the blocks.
pub proof fn stays_idle(start: Track, log: Log, blocks: Selection, part: Int, at: Int) {
  require is_in_log(log, part, at),
    every block in 0..block_at(log, part, at) { not blocks.has(block) }
  require every slot: Slot { not start.owners.has(slot) }
  decreases (part, at)
  claim every earlier in 0..=part {
    every step in 0..=steps_of(log, earlier).size {
      (earlier == part and step > at)
        or identical(passage(start, log, blocks, earlier, step), Passage {
          track: start,
          is_refused: false,
        })
    }
  }

  if at > 0 {
    stays_idle(start, log, blocks, part, at - 1)
  } else if part > 0 {
    stays_idle(start, log, blocks, part - 1, steps_of(log, part - 1).size)
  }
}
