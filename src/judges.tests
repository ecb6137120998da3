import random
import ./logs { Found, region_units }
import ./model { random_failure }
import ./recording { found_in }
import ./shrink { OutOfBudget }

// A trial is filed under its course, so it must never go further than that says.
test "a candidate's course goes as far as its checkpoint, even if that's past a gap" {
  blocks = Selection.all(5).without(2, 3)
  expect courses_of(Pass(blocks)) == List.filled(2, Course { blocks: Selection.all(2), until: 3 })
}

test "a replay that hasn't been counted is paid for as it goes, or else isn't made" (seed: u64) {
  var rng = random.new(seed)
  failure = random_failure(edit rng, count: 200, max_size: 40)
  Found { log, request, ending, .. } = found_in(failure, segment_size: 50)
  pass = Pass(Selection.all(log.block_count), 4)
  region = region_units(failure.policy, failure.region)
  pace = Pace { cores: 1 + rng.below(4), slice: 1 + rng.below(30), least_shared_blocks: 0 }
  fresh = Judge(Question { fit: failure.policy.fit, region, need: request.need }, pace)

  var paid = Work(10_000), first = copy fresh
  paid.pay_for_replay(1000)
  verdict = first.decide(log, pass, Frozen.of(ending), edit paid)
  expect paid.spent == 1000

  var unpaid = Work(10_000), second = copy fresh
  expect second.decide(log, pass, Frozen.of(ending), edit unpaid) == verdict
  expect second.replayed <= unpaid.spent
  if second.replayed == 0 { return }

  var short = Work(second.replayed - 1), third = copy fresh
  expect third.decide(log, pass, Frozen.of(ending), edit short) fails OutOfBudget {}
  expect third.replayed <= short.budget
}
