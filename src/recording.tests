// Helpers that put a plain trace through the quick path.
import random
import ./failures { Failure }
import ./free_list { Policy }
import ./logs { Found, Recorder }
import ./names { Names }
import ./selections { Selection }
import ./tokens
import ./traces { Event }

pub fn lines_of(events: [Event]) -> List<Text> {
  events.map(event => match event.action {
    :alloc(size) => "alloc b{event.block} {size}"
    :free => "free b{event.block}"
  })
}

// Writes most allocs that come just before another block's free as one line with it. Half of those
// keep their name, and some names are too long for a token.
pub fn lines_with_reallocs(events: [Event], edit rng: random.Rng) -> List<Text> {
  var lines = List<Text>(), names = Map<Size, Text>(), rest = events
  while rest.first() is some(event) {
    rest = rest[1..]
    :alloc(size) = event.action else {
      lines.push("free {names.swap_remove(event.block) else panic("it's allocated")}")
      continue
    }

    var name = "{"long_".repeat(4 * rng.below(2))}b{event.block}"
    if rest.first() is some(Event { block, action: :free })
        and rng.below(4) > 0
        and names.swap_remove(block) is some(old_name) {
      if rng.below(2) == 0 { name = old_name }
      lines.push("realloc {old_name} {name} {size}")
      rest = rest[1..]
    } else {
      lines.push("alloc {name} {size}")
    }

    names[event.block] = name
  }

  lines
}

pub fn record(events: [Event], policy: Policy, region: Size, segment_size: Size) -> Recorder {
  var names = Names(), recorder = Recorder(policy, region)
  for lines in lines_of(events).chunks(segment_size) {
    segment = names.resolve(tokens.read(lines.join("\n"), policy))
    if recorder.request is none { recorder.add(segment, names.slot_count()) }
  }

  recorder
}

pub fn found_in(failure: Failure, segment_size: Size) -> Found {
  recorder = record(failure.events, failure.policy, failure.region, segment_size) catch _ {
    panic("the failure suits the quick path")
  }

  recorder.finish() else panic("the failure is found again")
}

pub fn random_selection(edit rng: random.Rng, count: Size) -> Selection {
  var blocks = Selection.all(count)
  for _ in 0..rng.below(5) {
    from = rng.below(blocks.count)
    fewer = blocks.without(from, from + 1 + rng.below(blocks.count / 2 + 1))
    if fewer.count > 0 { blocks = fewer }
  }

  blocks
}

// Tests whether a selection has the block of an event from `random_events`.
pub fn is_selected(blocks: Selection, event: Event) -> Bool {
  blocks.intervals.any(interval => interval.start <= event.block < interval.end)
}
