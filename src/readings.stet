// What a quick heap is meant to make of a whole trace, in which some requests may be refused. None
// of this is compiled.
import ./segments { Step }
import ./tracks { Track }

// The events that were served, and how many requests were refused for each reason.
pub spec data Reading { track: Track, full: Int, scattered: Int }

pub spec fn reading(start: Track, steps: [Step]) -> Reading {
  opaque

  claim result.track.fit == start.fit and result.track.region == start.region

  last = steps.last() else return Reading { track: start, full: 0, scattered: 0 }
  reading(start, steps[..steps.size - 1]).then(last)
}

pub spec fn Reading.then(self, step: Step) -> Reading {
  match @track.answer(step) {
    some(:full) => Reading { ..self, full: @full + 1 }
    some(:scattered) => Reading { ..self, scattered: @scattered + 1 }
    else => Reading { ..self, track: @track.then(step, true) }
  }
}

pub proof fn takes_a_step(start: Track, earlier: [Step], steps: [Step], at: Int) {
  require 0 <= at < steps.size
  claim identical(
    reading(start, earlier + steps[..at + 1]),
    reading(start, earlier + steps[..at]).then(steps[at]),
  )
}

// A stretch in which nothing is refused only adds to the track. It may be played from a copy of the
// steps that differs before it.
pub proof fn takes_a_stretch(
  start: Track,
  earlier: [Step],
  steps: [Step],
  played: [Step],
  from: Int,
  to: Int,
) {
  spec before = reading(start, earlier + steps[..from])

  require 0 <= from <= to <= steps.size, played.size == steps.size
  require every at in from..to {
    played[at] == steps[at]
      and before.track.along(played, from, at, true).answer(played[at]) is none | some(:served(_))
  }

  decreases to

  claim identical(reading(start, earlier + steps[..to]), Reading {
    ..before,
    track: before.track.along(played, from, to, true),
  })

  if from < to { takes_a_stretch(start, earlier, steps, played, from, to - 1) }
}
