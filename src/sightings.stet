// Lists a long trace's blockers. The log has no names, exact sizes or line numbers, so it only says
// which events are theirs, and the lines of those are read again.
import cores
import ./blockers { Blocker, Listing }
import ./contents { Contents }
import ./holes { Span }
import ./logs { Found, Log }
import ./places { Place }
import ./sequels { Sequel }
import ./sources { Source }
import ./traces { Action }

// Blockers are numbered in the order of the listing.
pub type Sightings {
  places: List<Place>,
  starts: List<Size>,      // By blocker.
  events: List<Sighting>,  // In the trace's order.
}

// The alloc or the free of a blocker, and its place among the trace's events.
type Sighting { blocker: Size, event: Size }

// A blocker, and how many of the log's blocks come before it.
type Ranked { blocker: Size, rank: Size }

pub fn Sightings.new(
  found: Found,
  sequel: Sequel,
  alignment: Size,
  region: Size,
  place_count: Size,
) -> Sightings {
  remnants = found.ending.remnants
  blocks = remnants.map(remnant => Span {
    start: remnant.extent.start * alignment,
    size: remnant.extent.size * alignment,
  })

  chosen = places.find(blocks, found.request.need * alignment, region, place_count)
  var starts = List<Size>(), ranked = List<Ranked>()
  for place in chosen {
    for at in place.first..place.end {
      ranked.push(Ranked { blocker: starts.size, rank: remnants[at].rank })
      starts.push(blocks[at].start)
    }
  }

  Sightings { places: chosen, starts, events: events_of(ranked, found.log, sequel) }
}

fn events_of(take ranked: List<Ranked>, log: Log, sequel: Sequel) -> List<Sighting> {
  var wanted = ranked, allocs = List<Sighting>(), frees = List<Sighting>()
  wanted.sort_by_int(each => each.rank)
  for part in log.parts {
    var rank = part.first_block
    for at in 0..part.segment.size() {
      next = wanted.get(allocs.size) else break
      is_alloc = part.segment.is_alloc(at)
      if is_alloc & (rank == next.rank) {
        allocs.push(Sighting { blocker: next.blocker, event: part.first_event + at })
        if sequel.free_of(part.segment.slot(at)) is some(event) {
          frees.push(Sighting { blocker: next.blocker, event })
        }
      }

      rank += Int(is_alloc)
    }
  }

  // Every alloc is before the refused request, and every free is after it.
  frees.sort_by_int(free => free.event)
  allocs + frees
}

type Line { blocker: Size, number: Size, name: Text, action: Action }

// A few blocks' lines can be spread over the whole text, so it's read on every core, several pieces
// at a time.
pub fn Sightings.look_up(take self, contents: Contents, source: Source) -> Listing {
  unread =
    @starts.map(start => Blocker { start, name: "", size: 0, alloc_line: 0, free_line: none })
  batches = @events.chunks_by(sighting => sighting.event / contents.piece_size).list()
  filled = cores.fold(
    batches,
    :any_order,
    unread,
    batch => read_lines(batch, contents, source),
    (edit blockers, take lines) => {
      for line in take lines { fill_in(edit blockers[line.blocker], line) }
    },
  )

  Listing { places: take @places, blockers: filled }
}

fn read_lines(events: [Sighting], contents: Contents, source: Source) -> List<Line> {
  excerpt = contents.excerpt(source, events.map(sighting => sighting.event))
  var lines = List<Line>(), rest = excerpt.text[..]
  for at, number in excerpt.line_numbers {
    (text, some(later)) = rest.cut('\n') else panic("an excerpt has whole lines")
    entry = (traces.parse_line(text) catch _ { none }) else panic("it was an event when first read")
    lines.push(Line { blocker: events[at].blocker, number, name: entry.name, action: entry.action })
    rest = later
  }

  lines
}

fn fill_in(edit blocker: Blocker, take line: Line) {
  match line.action {
    :alloc(size) => {
      blocker.name = take line.name
      (blocker.size, blocker.alloc_line) = (size, line.number)
    }
    :free => blocker.free_line = line.number
  }
}
