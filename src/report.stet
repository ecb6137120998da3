// The text that the command prints. All that isn't an event is a comment, so a report is a trace.
import ./failures { Failure, Scan }
import ./free_list { FreeList }
import ./shrink { Shrunk }
import ./traces { Event, Origin, Trace }

// Describes the failure in the trace as it was given.
pub fn first_failure(trace: Trace, failure: Failure, scan: Scan) -> Text {
  origin = trace.origins[failure.request().block]
  var text = "# Line {origin.alloc_line} is the first request refused from scattered space: "
  text.add("alloc {origin.name} {origin.size}\n")
  text.add(refusal(scan.heap, origin.size, failure.region))
  if scan.full_count > 0 {
    text.add("# Passed over before it: {full_requests(scan.full_count)}.\n")
  }

  text
}

// Describes the search, and lists the short trace.
pub fn short_trace(trace: Trace, original: Failure, shrunk: Shrunk) -> Text {
  failure = shrunk.failure
  var text = "#\n# Cut from {trace.events.size.with_commas()} events to "
  text.add("{failure.events.size.with_commas()}, by {counted(shrunk.work.replays, "replay")} ")
  text.add("of {counted(shrunk.work.spent, "event")} in all.\n")
  text.add(
    if shrunk.is_minimal {
      "# Without any one of these lifetimes, the failure disappears.\n"
    } else {
      "# The budget ran out, so this may not be minimal. A larger --budget goes further.\n"
    }
  )
  if failure.request().block != original.request().block {
    line = trace.origins[failure.request().block].alloc_line
    text.add("# It now fails at an earlier request, from line {line}, which let more be cut.\n")
  }

  text.add("# Settings: {settings(failure)}\n#\n")
  for event in failure.events {
    text.add("{event_text(event, trace.origins[event.block])}\n")
  }

  text
}

pub fn no_failure(scan: Scan) -> Text {
  var text = "no request is refused from scattered space. The heap reaches {bytes(scan.heap.peak)}"
  if scan.full_count > 0 { text.add(", with {full_requests(scan.full_count)}") }
  text
}

fn settings(failure: Failure) -> Text {
  "--region {failure.region} --fit {failure.policy.fit.name} "
    + "--align {failure.policy.alignment} --header {failure.policy.header}"
}

fn event_text(event: Event, origin: Origin) -> Text {
  match event.action {
    :alloc(size) => "alloc {origin.name} {size}"
    :free => "free {origin.name}"
  }
}

// Shows that there were enough free bytes, and that no piece of them was large enough.
fn refusal(heap: FreeList, size: u64, region: Size) -> Text {
  need = heap.policy.footprint(size) else panic("a scattered request fits in the region")
  above_top = region - heap.top
  pieces = counted(heap.holes.count + Int(above_top > 0), "piece")
  largest = max(heap.holes.largest(), above_top)
  "# It needs {bytes(need)}. The heap has {(region - heap.used).with_commas()} free, "
    + "but in {pieces}, and the largest is {largest.with_commas()}.\n"
}

fn full_requests(count: Size) -> Text {
  "{counted(count, "request")} refused for lack of free bytes"
}

fn bytes(count: Size) -> Text { counted(count, "byte") }

fn counted(count: Size, noun: Str) -> Text {
  "{count.with_commas()} {noun}{if count == 1 { "" } else { "s" }}"
}
