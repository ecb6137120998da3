import random
import ./failures { Failure }
import ./model { random_failure }
import ./recording { found_in }
import ./shrink { Shrunk, resume, shrink }

test "thinning and then resuming ends just as the plain search does" (seed: u64) {
  var rng = random.new(seed)
  failure = random_failure(edit rng, count: 500, max_size: [4, 60, 9000][rng.below(3)])
  needed = shrink(failure, 1_000_000_000).work.spent
  for budget in [needed, rng.below(needed), rng.below(8 * failure.events.size)] {
    pace = Pace { cores: 1 + rng.below(6), slice: 1 + rng.below(100), least_shared_blocks: 0 }
    few_blocks = rng.below(9)
    settings = Settings { policy: failure.policy, region: failure.region, budget, few_blocks, pace }
    thinned = thin(found_in(failure, segment_size: 1 + rng.below(60)), settings)
    expect finished(failure, thinned) == shrink(failure, budget)
    expect thinned.replayed <= thinned.begun.work.spent
  }
}

fn finished(given: Failure, thinned: Thinned) -> Shrunk {
  events = thinned.events.map(at => given.events[at])
  failure = Failure { policy: given.policy, region: thinned.region, events }
  if not thinned.is_out_of_budget { return resume(failure, thinned.begun) }
  Shrunk { failure, is_minimal: false, work: thinned.begun.work }
}
