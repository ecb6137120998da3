// Helpers that put a plain trace through the quick path.
import ./free_list { Policy }
import ./logs { Recorder }
import ./names { Names }
import ./tokens
import ./traces { Event }

pub fn lines_of(events: [Event]) -> List<Text> {
  events.map(event => match event.action {
    :alloc(size) => "alloc b{event.block} {size}"
    :free => "free b{event.block}"
  })
}

pub fn record(events: [Event], policy: Policy, region: Size, segment_size: Size) -> Recorder {
  var names = Names(), recorder = Recorder(policy, region)
  for lines in lines_of(events).chunks(segment_size) {
    segment = names.resolve(tokens.read(lines.join("\n"), policy))
    if recorder.request is none { recorder.add(segment, names.slot_count()) }
  }

  recorder
}
