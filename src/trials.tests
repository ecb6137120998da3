import random
import ./compaction { compact }
import ./failures
import ./logs { region_units }
import ./model { random_failure }
import ./recording { found_in, is_selected, random_selection }

test "a trial ends as a plain replay does, from a checkpoint or in a compacted log" (seed: u64) {
  var rng = random.new(seed)
  failure = random_failure(edit rng, count: 300, max_size: 40)
  log = found_in(failure, segment_size: 1 + rng.below(40)).log
  blocks = random_selection(edit rng, log.block_count)
  events = failure.earlier_events().filter(event => is_selected(blocks, event))
  plain = failures.scan(events, failure.policy, failure.region)
  is_refused = plain.failure is not none or plain.full_count > 0

  empty = Trial(failure.policy.fit, region_units(failure.policy, failure.region))
  rank = rng.below(blocks.count)
  slice = 1 + rng.below(30)
  saved =
    finish(empty, log, Course { blocks: blocks.only(0, rank), until: blocks.block_at(rank) }, slice)
  trial = finish(saved, log, Course { blocks, until: blocks.end() }, slice)
  expect trial.is_refused == is_refused and log.event_count(blocks) == events.size
  if is_refused { return }

  ending = trial.ending(log, blocks)
  expect ending.peak * failure.policy.alignment == plain.heap.peak
  expect ending.free_pieces(failure.policy.alignment, plain.heap.top)
    == plain.heap.space.holes.list()

  small = compact(log, blocks)
  all = Selection.all(blocks.count)
  expect small.sources.map(at => failure.events[at]) == events
  expect finish(empty, small.log, Course { blocks: all, until: all.end() }, slice)
      .ending(small.log, all)
    == ending
}

test "an ending tells where its first blocks would end up by themselves" (seed: u64) {
  var rng = random.new(seed)
  failure = random_failure(edit rng, count: 400, max_size: 40)
  found = found_in(failure, segment_size: 50)
  blocks = Selection.all(1 + rng.below(found.log.block_count))
  empty = Trial(failure.policy.fit, region_units(failure.policy, failure.region))
  course = Course { blocks, until: blocks.end() }
  replayed = finish(empty, found.log, course, 1000).ending(found.log, blocks)

  prefix = found.ending.of_first(blocks.count)
  expect prefix.ending.free_pieces(1, failure.region) == replayed.free_pieces(1, failure.region)
  expect prefix.ending.mark_before(blocks.count - 1) == replayed.mark_before(blocks.count - 1)
  expect prefix.ending.peak <= replayed.peak
  if prefix.is_peak_known { expect prefix.ending == replayed }
}

fn finish(take start: Trial, log: Log, course: Course, slice: Size) -> Trial {
  var trial = start
  while not trial.has_finished(log, course) { expect trial.advance(log, course, slice) <= slice }

  trial
}
