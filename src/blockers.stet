// The blocks that stand in the refused request's way, and where they are in the trace's text.
import ./failures { Failure, Scan, frees }
import ./holes { Span }
import ./places { Place }
import ./traces { Block, Origin, Trace }

pub data Blocker {
  start: Size,
  name: Span,  // Where it is in the listing's names.
  size: u64,   // What it asked for.
  alloc_line: Size,
  free_line: Size?,
}

pub data Listing {
  places: List<Place> = [],
  // The first place's in address order, then the second's, and so on.
  blockers: List<Blocker> = [],
  names: Text = "",  // In one text, since there can be millions.
}

pub fn Listing.name(self, blocker: Blocker) -> Str {
  @names[blocker.name.start..blocker.name.end()]
}

// Returns where they're put.
pub fn Listing.keep_names(edit self, names: Str) -> Span {
  span = Span { start: @names.size, size: names.size }
  @names.add(names)
  span
}

pub fn in_trace(trace: Trace, scan: Scan, failure: Failure, count: Size) -> Listing {
  if count == 0 { return Listing {} }
  held = held_blocks(scan, failure)
  chosen = places.find(held.map(each => each.span), failure.need(), failure.region, count)
  var listing = Listing {}
  for place in chosen {
    for Held { block, span } in held[place.first..place.end] {
      Origin { name, size, alloc_line, free_line } = trace.origins[block]
      kept = listing.keep_names(name)
      listing.blockers.push(Blocker { start: span.start, name: kept, size, alloc_line, free_line })
    }
  }

  Listing { ..listing, places: chosen }
}

type Held { block: Block, span: Span }

// Lists them in address order.
fn held_blocks(scan: Scan, failure: Failure) -> List<Held> {
  claim every each: Held {
    result.has(each) == scan.holds(failure, each.block, each.span)
  }

  claim every j, later in result {
    every i in 0..j { result[i].span.start <= later.span.start }
  }

  var is_freed = List.filled(scan.spans.size, false)
  for at, event in failure.events {
    invariant every block, freed in is_freed { freed == frees(failure.events[..at], block) }

    if event.action is :free { is_freed[event.block] = true }
  }

  var held = List<Held>()
  for block, served in scan.spans {
    if served is some(span) and not is_freed[block] { held.push(Held { block, span }) }
  }

  held.sort_by_int(each => each.span.start)
  held
}
