// A long trace's table of contents, by which its events' lines are found again.
import ./sources { Source }
import ./tokens { Summary }
import ./traces { Counted, Trace }

pub data Contents { chunk_size: Size, summaries: List<Summary> }

// Some of a text's lines, the number that each has there, and which of its events count.
pub data Excerpt { text: List<u8> = [], line_numbers: List<Size> = [], counted: List<Counted> = [] }

// Reads an excerpt of whole lifetimes, whose lines keep the numbers that they have in full.
pub fn Excerpt.trace(self) -> Trace {
  var trace = traces.parse(@text, @counted) catch _ { panic("whole lifetimes make a trace") }
  trace.renumber_lines(@line_numbers)
  trace
}

// The text isn't what it was when it was first read.
pub data Changed {}

pub fn Contents.event_count(self) -> Size { @summaries.sum(summary => summary.events) }

// The events' indexes have to be in order.
pub fn Contents.excerpt(self, source: Source, events: [Size]) -> Excerpt {
  var excerpt = Excerpt {}, buffer = List<u8>()
  for visit in @visits(events) {
    found = @read(source, events, visit, edit buffer)
    excerpt.text.extend(found.text)
    excerpt.line_numbers.extend(found.line_numbers)
    excerpt.counted.extend(found.counted)
  }

  excerpt
}

// A chunk that has some of the wanted events: those from `from` up to `to`.
pub type Visit {
  chunk: Size,
  first_event: Size,
  first_line: Size,
  pub readonly from: Size,
  pub readonly to: Size,
}

// The events' indexes have to be in order.
pub fn Contents.visits(self, events: [Size]) -> List<Visit> {
  var visits = List<Visit>(), from = 0, first_event = 0, first_line = 0
  for chunk, summary in @summaries {
    to = from + events[from..].partition_point(event => event < first_event + summary.events)
    if to > from {
      visits.push(Visit { chunk, first_event, first_line, from, to })
    }

    from = to
    first_event += summary.events
    first_line += summary.lines
  }

  visits
}

pub fn Contents.read(
  self,
  source: Source,
  events: [Size],
  visit: Visit,
  edit buffer: List<u8>,
) -> Excerpt {
  indexes: List<Size> = events[visit.from..visit.to].map(event => event - visit.first_event)
  var found = source.with_lines(visit.chunk * @chunk_size, @chunk_size, edit buffer, text => {
    pick(text, @summaries[visit.chunk], indexes)
  }) else fail Changed {}

  for edit line in found.line_numbers { line += visit.first_line }
  found
}

// Finds the lines of a chunk's events at these indexes. Returns none if the chunk has changed.
pub fn pick(text: [u8], summary: Summary, indexes: [Size]) -> Excerpt? {
  if not summary.is_of(text) { return none }
  var excerpt = Excerpt {}, wanted = indexes, end = 0, number = 0
  for line in text.split('\n') {
    next = wanted.first() else break
    number += 1
    start = end
    end += events_in(line)
    if next >= end { continue }

    count = 1 + Int(wanted.get(1) is some(second) and second < end)
    wanted = wanted[count..]
    excerpt.text.extend(line)
    excerpt.text.push('\n')
    excerpt.line_numbers.push(number)
    excerpt.counted.push(
      if count == end - start { :all } else if next == start { :only_alloc } else { :only_free }
    )
  }

  excerpt
}

// The line is known to be good, so its first letter tells what it is.
fn events_in(line: [u8]) -> Size {
  if line.first() is some('a' | 'f') { return 1 }  // Most lines need no trimming.
  match line.trim_start().first() {
    none | some('#') => 0
    some('r') => 2
    else => 1
  }
}
