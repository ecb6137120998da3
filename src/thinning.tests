import random
import ./model { is_larger, random_failure }
import ./recording { found_in }
import ./shortcuts
import ./shrink { budget_alone, shrink }

test "thinning and then resuming ends just as the plain search does" (seed: u64) {
  var rng = random.new(seed)
  failure = random_failure(edit rng, count: 500, max_size: [4, 60, 9000][rng.below(3)])
  needed = shrink(failure, budget_alone(1_000_000_000)).work.spent
  budgets = [needed, rng.below(needed), rng.below(8 * failure.events.size)]
  var choices = budgets.map(budget => budget_alone(budget))
  if is_larger(failure.request(), failure.policy) {
    for work in budgets {
      budget = 20 + work + rng.below(30)
      choices.push(Limits { budget, allowance: 20 + work, shortcut: :larger })
    }
  }

  for limits in choices {
    pace = Pace { cores: 1 + rng.below(6), slice: 1 + rng.below(100), least_shared_blocks: 0 }
    few_blocks = rng.below(9)
    settings = Settings { policy: failure.policy, region: failure.region, limits, few_blocks, pace }
    thinned = thin(found_in(failure, segment_size: 1 + rng.below(60)), settings)
    events = thinned.events.map(at => failure.events[at])
    expect thinned.finish(events, failure.policy, limits) == shrink(failure, limits)
    expect thinned.replayed <= thinned.begun.work.spent
  }
}

// Each event that's handed on is read again, and takes far more memory than it does in the log.
test "a search that stops for the shortcut hands on only the events that it needs" (seed: u64) {
  var rng = random.new(seed)
  failure = random_failure(edit rng, count: 500, max_size: 60)
  shortcut = shortcuts.find(failure) else return
  allowance = 20 + rng.below(3 * failure.events.size)
  settings = Settings {
    policy: failure.policy,
    region: failure.region,
    limits: Limits { budget: 1_000_000, allowance, shortcut },
    few_blocks: 0,
    pace: Pace {},
  }

  thinned = thin(found_in(failure, segment_size: 50), settings)
  needed = if is_larger(failure.request(), failure.policy) { 4 } else { 1 }
  expect not thinned.is_out_of_budget or thinned.events.size == needed
}

// The budget counts only a candidate's own events, but its replay goes past all that's between
// them.
test "wherever the search is, the log has little between a pass's blocks" (seed: u64) {
  var rng = random.new(seed)
  failure = random_failure(edit rng, count: 120, max_size: 60)
  padded = Failure { ..failure, events: with_refused_requests(failure.events, edit rng) }
  Found { log, request, ending, .. } = found_in(padded, segment_size: 1 + rng.below(600))
  region = region_units(failure.policy, failure.region)
  var thinning = Thinning {
    pass: Pass(Selection.all(log.block_count)),
    log,
    ending: Frozen.of(ending),
    judge: Judge(Question { fit: failure.policy.fit, region, need: request.need }, Pace {}),
    work: Work(rng.below(4 * failure.events.size)),
  }

  thinning.run(few_blocks: 0) catch _ {
    pass = thinning.pass
    expect steps_across(thinning.log, pass.blocks) <= 64 * pass.portions * pass.blocks_each
  }
}

// They come in bursts, and each may keep its name to the end.
fn with_refused_requests(events: [Event], edit rng: random.Rng) -> List<Event> {
  burst = [0, 3, 100][rng.below(3)]
  are_freed = rng.below(4) > 0
  var padded = List<Event>()
  for event in events {
    for _ in 0..rng.below(burst + 1) {
      block = events.size + padded.size
      padded.push(Event { block, action: :alloc(1 << 40) })
      if are_freed { padded.push(Event { block, action: :free }) }
    }

    padded.push(event)
  }

  padded
}

// Counts the log's steps from the first of these blocks' requests up to the last.
fn steps_across(log: Log, blocks: Selection) -> Int {
  var steps = 0, requests = 0
  for part in log.parts {
    for at in 0..part.segment.size() {
      requests += Int(part.segment.is_alloc(at))
      if blocks.start() < requests < blocks.end() { steps += 1 }
    }
  }

  steps
}
