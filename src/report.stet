// The text that the command prints. All that isn't an event is a comment, so a report is a trace.
import parallel
import ./aliases { Aliases }
import ./blockers { Blocker, Listing }
import ./cuts { is_cut_from }
import ./diagrams { NamedSpan, Scale }
import ./failures { Failure, Scan }
import ./holes { Span }
import ./lifetimes { frees_only_allocated }
import ./places { Place }
import ./shrink { Shrunk }
import ./traces { Block, Event, Origin, Trace }

// A longer result, as when the budget ran out, gets an overview in place of a row for each event.
const most_events_drawn = 40

// The failure in the trace as it was given.
pub data Original {
  event_count: Size,
  request: Block,
  need: Size,
  region: Size,
  free_pieces: List<Span>,
  full_count: Size,  // How many requests were refused before it for lack of free bytes.
}

// The places go between the two parts, and have no say in either.
pub data Report { first_failure: Text, short_trace: Text }

// The trace needs only the original request and the blocks of the result.
pub fn whole(trace: Trace, original: Original, shrunk: Shrunk) -> Report {
  proved require frees_only_allocated(shrunk.failure.events)
  proved require is_cut_from(shrunk.failure.events, trace.events),
    shrunk.failure.region <= original.region
  proved require not shrunk.is_minimal or shrunk.failure.is_minimal()
  claim shrunk.failure.is_real()

  Report {
    first_failure: first_failure(trace, original),
    short_trace: short_trace(trace, original, shrunk),
  }
}

const lines_per_core = 1024
const lines_per_batch = 32 * lines_per_core

// A place can have millions of blocks, so their lines are made in batches, on every core.
pub fn Report.write<E>(self, listing: Listing, add: fn(Str) fails E) {
  add(@first_failure)
  var rest = listing.blockers[..]
  for at, place in listing.places {
    count = place.end - place.first
    add("#\n{place_heading(at + 1, place)}")
    for batch in rest[..count].chunks(lines_per_batch) {
      texts =
        parallel.map(batch.chunks(lines_per_core).list(), part => blocker_lines(listing, part))
      for text in texts { add(text) }
    }

    add(place_ending(rest[..count]))
    rest = rest[count..]
  }

  add(@short_trace)
}

fn place_heading(number: Size, place: Place) -> Text {
  "# Place {number.with_commas()}: freeing {counted(place.end - place.first, "block")} "
    + "({bytes(place.bytes)}) would make a piece of {bytes(place.piece.size)} "
    + "at {place.piece.start.with_commas()}.\n"
}

fn blocker_lines(listing: Listing, blockers: [Blocker]) -> Text {
  var text = ""
  for blocker in blockers {
    Blocker { start, size, alloc_line, free_line, .. } = blocker
    name = listing.name(blocker)
    text.add("#   at {start.with_commas()}: alloc {name} {size}, line {alloc_line}, ")
    if free_line is some(line) {
      text.add("freed at line {line}\n")
    } else {
      text.add("never freed\n")
    }
  }

  text
}

fn place_ending(blockers: [Blocker]) -> Text {
  never_freed = blockers.count(blocker => blocker.free_line is none)
  if never_freed > 0 { return "#   Never freed: {counted(never_freed, "block")}.\n" }
  last = blockers.filter_map(blocker => blocker.free_line).max() else panic("a place has blocks")
  "#   All freed by line {last}.\n"
}

fn first_failure(trace: Trace, original: Original) -> Text {
  origin = trace.origins[original.request]
  var text = "# Line {origin.alloc_line} is the first request refused from scattered space: "
  text.add("alloc {origin.name} {origin.size}\n")
  text.add(refusal(original.need, original.free_pieces))
  if original.full_count > 0 {
    text.add("# Passed over before it: {full_requests(original.full_count)}.\n")
  }

  text + overview(original.free_pieces, original.region)
}

// Describes the search, and lists the short trace.
fn short_trace(trace: Trace, original: Original, shrunk: Shrunk) -> Text {
  proved require frees_only_allocated(shrunk.failure.events)
  claim shrunk.failure.is_real()

  failure = shrunk.failure
  scan = failure.confirm()
  pieces = scan.heap.free_pieces(failure.region)
  aliases = Aliases(trace, failure.events)
  var summary = search_summary(trace, original, shrunk)
  if not aliases.is_empty() {
    summary.add("# NAME@LINE is that line's block, whose name a realloc gave to a new one.\n")
  }

  listing = if failure.events.size <= most_events_drawn {
    drawn_events(trace, aliases, failure, scan)
  } else {
    listed_events(trace, aliases, failure) + overview(pieces, failure.region)
  }

  "#\n{summary}#\n{listing}#\n{refusal(failure.need(), pieces)}"
}

pub fn no_failure(peak: Size, full_count: Size) -> Text {
  var text = "no request is refused from scattered space. The heap reaches {bytes(peak)}"
  if full_count > 0 { text.add(", with {full_requests(full_count)}") }
  text
}

fn search_summary(trace: Trace, original: Original, shrunk: Shrunk) -> Text {
  failure = shrunk.failure
  var text = "# Cut from {original.event_count.with_commas()} events to "
  text.add("{failure.events.size.with_commas()}, by {counted(shrunk.work.replays, "replay")} ")
  text.add("of {counted(shrunk.work.spent, "event")} in all.\n")
  if shrunk.is_minimal {
    text.add("# Without any one of these lifetimes, the failure disappears.\n")
  } else {
    text.add("# The budget ran out, so this may not be minimal. A larger --budget goes further.\n")
  }

  if failure.request().block != original.request {
    line = trace.origins[failure.request().block].alloc_line
    text.add("# It now fails at an earlier request, from line {line}, which let more be cut.\n")
  }

  text.add("# These blocks show the pattern, but may not be the ones in your heap's way. ")
  text.add("See --blockers.\n")
  text.add("# Settings: --region {failure.region} --fit {failure.policy.fit.name} ")
  text + "--align {failure.policy.alignment} --header {failure.policy.header}\n"
}

// Lists each event beside a picture of the heap after it.
fn drawn_events(trace: Trace, aliases: Aliases, failure: Failure, scan: Scan) -> Text {
  scale = Scale(failure.events.filter_map(event => scan.spans[event.block]), failure.region)
  lines = failure.events.map(event => event_text(event, aliases.name(trace, event.block)))
  margin = (lines.map(line => line.size).max() else panic("a failure has a request")) + 2
  blank = "#".pad_end(margin + 2)

  var text = "{blank}{scale.ruler()}\n", allocated = Map<Block, NamedSpan>()
  for at, event in failure.events {
    origin = trace.origins[event.block]
    if event.action is :free {
      _ = allocated.swap_remove(event.block)
    } else if scan.spans[event.block] is some(span) {
      allocated[event.block] = NamedSpan { name: aliases.name(trace, event.block), span }
    }

    row = scale.row(allocated.values())
    text.add("{lines[at].pad_end(margin)}# {row}  {source(event, origin)}\n")
  }

  name = trace.origins[failure.request().block].name
  text + "{blank}{scale.unplaced(name, failure.need(), allocated.values())} fits nowhere\n"
}

fn listed_events(trace: Trace, aliases: Aliases, failure: Failure) -> Text {
  var text = ""
  for event in failure.events {
    origin = trace.origins[event.block]
    name = aliases.name(trace, event.block)
    text.add("{event_text(event, name)}  # {source(event, origin)}\n")
  }

  text
}

fn event_text(event: Event, name: Str) -> Text {
  match event.action {
    :alloc(size) => "alloc {name} {size}"
    :free => "free {name}"
  }
}

// Says where an event is in the given trace.
fn source(event: Event, origin: Origin) -> Text {
  match event.action {
    :alloc(size) if size == origin.size => "line {origin.alloc_line}"
    :alloc(_) => "line {origin.alloc_line}, was {origin.size}"
    :free => "line {origin.free_line else panic("a free comes from the trace")}"
  }
}

// Shows that there were enough free bytes, and that no piece of them was large enough.
fn refusal(need: Size, pieces: [Span]) -> Text {
  largest = pieces.map(piece => piece.size).max() else panic("scattered space has pieces")
  "# It needs {bytes(need)}. The heap has {pieces.sum(piece => piece.size).with_commas()} "
    + "free, but in {counted(pieces.size, "piece")}, and the largest is {largest.with_commas()}.\n"
}

fn overview(pieces: [Span], region: Size) -> Text {
  picture = diagrams.overview(pieces, region)
  "#\n#   0 |{picture}| {region.with_commas()}\n#     ({diagrams.overview_key})\n"
}

fn full_requests(count: Size) -> Text {
  "{counted(count, "request")} refused for lack of free bytes"
}

fn bytes(count: Size) -> Text { counted(count, "byte") }

fn counted(count: Size, noun: Str) -> Text {
  "{count.with_commas()} {noun}{if count == 1 { "" } else { "s" }}"
}
