// Helpers that put a plain trace through the quick path.
import random
import ./failures { Failure }
import ./free_list { Policy }
import ./logs { Found, Recorder }
import ./names { Names }
import ./selections { Selection }
import ./tokens
import ./traces { Event }

pub fn lines_of(events: [Event]) -> List<Text> {
  events.map(event => match event.action {
    :alloc(size) => "alloc b{event.block} {size}"
    :free => "free b{event.block}"
  })
}

pub fn record(events: [Event], policy: Policy, region: Size, segment_size: Size) -> Recorder {
  var names = Names(), recorder = Recorder(policy, region)
  for lines in lines_of(events).chunks(segment_size) {
    segment = names.resolve(tokens.read(lines.join("\n"), policy))
    if recorder.request is none { recorder.add(segment, names.slot_count()) }
  }

  recorder
}

pub fn found_in(failure: Failure, segment_size: Size) -> Found {
  recorder = record(failure.events, failure.policy, failure.region, segment_size) catch _ {
    panic("the failure suits the quick path")
  }

  recorder.finish() else panic("the failure is found again")
}

pub fn random_selection(edit rng: random.Rng, count: Size) -> Selection {
  var blocks = Selection.all(count)
  for _ in 0..rng.below(5) {
    from = rng.below(blocks.count)
    fewer = blocks.without(from, from + 1 + rng.below(blocks.count / 2 + 1))
    if fewer.count > 0 { blocks = fewer }
  }

  blocks
}

// Tests whether a selection has the block of an event from `random_events`.
pub fn is_selected(blocks: Selection, event: Event) -> Bool {
  blocks.runs.any(run => run.start <= event.block < run.end)
}
