import random
import ./candidates { portions, without }
import ./helpers { bytewise }
import ./model { fails_as_stated, random_failure, refusals }
import ./traces

// The candidates come in any order, and some are adopted, so that a stale checkpoint would show.
test "a replay from a checkpoint ends as one from the start does" (seed: u64) {
  var rng = random.new(seed)
  failure = random_failure(edit rng, count: 120, max_size: 40)
  var replayer = Replayer(failure, min_spacing: rng.below(4))
  for _ in 0..25 {
    events = copy replayer.failure.events
    choices = portions(events[..events.size - 1], 1 + rng.below(3))
    candidate = without(events, choices[rng.below(choices.size)])
    region = if rng.below(2) == 0 { failure.region } else { replayer.failure.region }

    var fresh = Replayer(replayer.failure, min_spacing: events.size)
    refusal = replayer.run(candidate, region)
    expect refusal == fresh.run(candidate, region)

    whole = events[..candidate.kept] + candidate.rest
    if refusals(whole, failure.policy, region) is [(at, _), ..] { expect refusal?.at == at }
    if refusal is some(found) and rng.below(3) == 0 {
      replayer.adopt(candidate, found)
      expect replayer.failure.events == whole[..found.at + 1] and found.region <= region
      expect fails_as_stated(replayer.failure)
    }
  }
}

test "checkpoints make a late change cheap" {
  var text = ""
  for _ in 0..5000 { text.add("alloc brief 1\nfree brief\n") }
  trace = traces.parse("{text}alloc a 4\nalloc b 4\nalloc extra 1\nfree a\nalloc c 5")
  var replayer = Replayer(Failure { policy: bytewise, region: 10, events: trace.events })
  candidate = without(trace.events, portions(trace.events, 1)[5002])

  expect replayer.cost(candidate) == 10_004
  expect replayer.run(candidate, 10) == Refusal { at: 10_003, region: 9 }
  expect replayer.cost(candidate) < 70
}
