// The blocks that stand in the refused request's way, and where they are in the trace's text.
import ./failures { Failure, Scan }
import ./holes { Span }
import ./places { Place }
import ./traces { Block, Origin, Trace }

// `size` is what it asked for.
pub data Blocker { start: Size, name: Text, size: u64, alloc_line: Size, free_line: Size? }

// The blockers are the first place's in address order, then the second's, and so on.
pub data Listing { places: List<Place> = [], blockers: List<Blocker> = [] }

pub fn in_trace(trace: Trace, scan: Scan, failure: Failure, count: Size) -> Listing {
  if count == 0 { return Listing {} }
  held = held_blocks(scan, failure)
  chosen = places.find(held.map(each => each.span), failure.need(), failure.region, count)
  var blockers = List<Blocker>()
  for place in chosen {
    for Held { block, span } in held[place.first..place.end] {
      Origin { name, size, alloc_line, free_line } = trace.origins[block]
      blockers.push(Blocker { start: span.start, name, size, alloc_line, free_line })
    }
  }

  Listing { places: chosen, blockers }
}

type Held { block: Block, span: Span }

// Lists them in address order.
fn held_blocks(scan: Scan, failure: Failure) -> List<Held> {
  var is_freed = List.filled(scan.spans.size, false)
  for event in failure.events {
    if event.action is :free { is_freed[event.block] = true }
  }

  var held = List<Held>()
  for block, served in scan.spans {
    if served is some(span) and not is_freed[block] { held.push(Held { block, span }) }
  }

  held.sort_by_int(each => each.span.start)
  held
}
