// A long trace's table of contents, by which its events' lines are found again.
import ./sources { Source }
import ./tokens { Summary }

pub data Contents { piece_size: Size, summaries: List<Summary> }

// Some of a text's lines, and the number that each has there.
pub data Excerpt { text: List<u8> = [], line_numbers: List<Size> = [] }

// The text isn't what it was when it was first read.
pub data Changed {}

pub fn Contents.event_count(self) -> Size { @summaries.sum(summary => summary.events) }

// The events' places have to be in order.
pub fn Contents.excerpt(self, source: Source, events: [Size]) -> Excerpt {
  var excerpt = Excerpt {}, buffer = List<u8>()
  for visit in @visits(events) {
    found = @read(source, events, visit, edit buffer)
    excerpt.text.extend(found.text)
    excerpt.line_numbers.extend(found.line_numbers)
  }

  excerpt
}

// A piece that has some of the wanted events: those from `from` up to `to`.
pub type Visit {
  piece: Size,
  first_event: Size,
  first_line: Size,
  pub readonly from: Size,
  pub readonly to: Size,
}

// The events' places have to be in order.
pub fn Contents.visits(self, events: [Size]) -> List<Visit> {
  var visits = List<Visit>(), from = 0, first_event = 0, first_line = 0
  for piece, summary in @summaries {
    to = from + events[from..].partition_point(event => event < first_event + summary.events)
    if to > from {
      visits.push(Visit { piece, first_event, first_line, from, to })
    }

    from = to
    first_event += summary.events
    first_line += summary.lines
  }

  visits
}

pub fn Contents.read(
  self,
  source: Source,
  events: [Size],
  visit: Visit,
  edit buffer: List<u8>,
) -> Excerpt {
  places: List<Size> = events[visit.from..visit.to].map(event => event - visit.first_event)
  var found = source.with_lines(visit.piece * @piece_size, @piece_size, edit buffer, text => {
    pick(text, @summaries[visit.piece], places)
  }) else fail Changed {}

  for edit line in found.line_numbers { line += visit.first_line }
  found
}

// Finds the lines of a piece's events at these places. Returns none if the piece has changed.
pub fn pick(text: [u8], summary: Summary, places: [Size]) -> Excerpt? {
  if not summary.is_of(text) { return none }
  var excerpt = Excerpt {}, event = 0, number = 0
  for line in text.split('\n') {
    if excerpt.line_numbers.size == places.size { break }
    number += 1
    if summary.events < summary.lines and not has_event(line) { continue }
    if event == places[excerpt.line_numbers.size] {
      excerpt.text.extend(line)
      excerpt.text.push('\n')
      excerpt.line_numbers.push(number)
    }

    event += 1
  }

  excerpt
}

fn has_event(line: [u8]) -> Bool { line.words().first() is some(word) and word[0] != '#' }
