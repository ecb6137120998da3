// Lists a long trace's blockers. The log has no names, exact sizes or line numbers, so it only says
// which events are theirs, and the lines of those are read again.
import cores
import parallel
import ./blockers { Blocker, Listing }
import ./contents { Contents, Excerpt, Visit }
import ./holes { Span }
import ./logs { Found, Log }
import ./places { Place }
import ./sequels { Sequel }
import ./sources { Source }
import ./traces

// Blockers are numbered in the order of the listing.
pub type Sightings {
  places: List<Place>,
  starts: List<Size>,  // By blocker.
  // The indexes of their allocs and frees among the trace's events, in order.
  events: List<Size> = [],
  owners: List<Size> = [],  // The blocker of each of those.
}

// A blocker, and how many of the log's blocks come before it.
type Ranked { blocker: Size, rank: Size }

pub fn Sightings.new(
  found: Found,
  sequel: Sequel,
  alignment: Size,
  region: Size,
  place_count: Size,
) -> Sightings {
  remnants = found.ending.remnants
  blocks = remnants.map(remnant => Span {
    start: remnant.extent.start * alignment,
    size: remnant.extent.size * alignment,
  })

  chosen = places.find(blocks, found.request.need * alignment, region, place_count)
  var starts = List<Size>(), ranked = List<Ranked>()
  for place in chosen {
    for at in place.first..place.end {
      ranked.push(Ranked { blocker: starts.size, rank: remnants[at].rank })
      starts.push(blocks[at].start)
    }
  }

  var sightings = Sightings { places: chosen, starts }
  sightings.find_events(ranked, found.log, sequel)
  sightings
}

type Free { blocker: Size, event: Size }

fn Sightings.find_events(edit self, take ranked: List<Ranked>, log: Log, sequel: Sequel) {
  var wanted = ranked, frees = List<Free>()
  parallel.sort_by_int(edit wanted, each => each.rank)
  for part in log.parts {
    var rank = part.first_block
    for at in 0..part.segment.size() {
      next = wanted.get(@events.size) else break
      is_alloc = part.segment.is_alloc(at)
      if is_alloc & (rank == next.rank) {
        @add(next.blocker, part.first_event + at)
        if sequel.free_of(part.segment.slot(at)) is some(event) {
          frees.push(Free { blocker: next.blocker, event })
        }
      }

      rank += Int(is_alloc)
    }
  }

  // Every alloc is before the refused request, and every free is after it.
  parallel.sort_by_int(edit frees, free => free.event)
  for free in frees { @add(free.blocker, free.event) }
}

fn Sightings.add(edit self, blocker: Size, event: Size) {
  @events.push(event)
  @owners.push(blocker)
}

// A few blocks' lines can be spread over all of the text's chunks, so they're read on every core.
pub fn Sightings.look_up(take self, contents: Contents, source: Source) -> Listing {
  blockers = @starts.map(start => Blocker { ..unread, start })
  listing = cores.fold(
    contents.visits(@events),
    :any_order,
    Listing { blockers },
    visit => @read_lines(contents, source, visit),
    (edit partial, take lines) => @fill_in(edit partial, lines),
  )

  Listing { ..listing, places: take @places }
}

const unread = Blocker {
  start: 0,
  name: Span { start: 0, size: 0 },
  size: 0,
  alloc_line: 0,
  free_line: none,
}

// The lines of one visit's events. Its allocs come first, and only they need parsing.
// No two share a line, since the refused request comes between the allocs and the frees.
type Lines { visit: Visit, numbers: List<Size>, allocs: List<AllocLine>, names: Text }
type AllocLine { name: Span, size: u64 }

fn Sightings.read_lines(self, contents: Contents, source: Source, visit: Visit) -> Lines {
  var buffer = List<u8>()
  Excerpt { text, line_numbers, .. } = contents.read(source, @events, visit, edit buffer)
  var allocs = List<AllocLine>(), names = "", rest = text[..]
  for _ in visit.from..min(visit.to, @starts.size) {
    (line, some(later)) = rest.cut('\n') else panic("an excerpt has a whole line for each event")
    some(traces.Request { name, size }) = (traces.parse_line(line) catch _ { none })?.request
      else panic("it was an alloc when it was first read")

    allocs.push(AllocLine { name: Span { start: names.size, size: name.size }, size })
    names.add(name)
    rest = later
  }

  Lines { visit, numbers: line_numbers, allocs, names }
}

fn Sightings.fill_in(self, edit listing: Listing, lines: Lines) {
  names = listing.keep_names(lines.names)
  for at, owner in @owners[lines.visit.from..lines.visit.to] {
    edit blocker = listing.blockers[owner]
    if lines.allocs.get(at) is some(AllocLine { name, size }) {
      blocker.name = Span { ..name, start: names.start + name.start }
      blocker.size = size
      blocker.alloc_line = lines.numbers[at]
    } else {
      blocker.free_line = lines.numbers[at]
    }
  }
}
