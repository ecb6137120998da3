// A long trace's table of contents, by which its events' lines are found again.
import ./sources { Source }
import ./tokens { Summary }

pub data Contents { piece_size: Size, summaries: List<Summary> }

// Some of a text's lines, and the number that each has there.
pub data Excerpt { text: List<u8> = [], line_numbers: List<Size> = [] }

// The text isn't what it was when it was first read.
pub data Changed {}

pub fn Contents.event_count(self) -> Size { @summaries.sum(summary => summary.events) }

// The events' places have to be in order.
pub fn Contents.excerpt(self, source: Source, events: [Size]) -> Excerpt {
  var excerpt = Excerpt {}, rest = events, first_event = 0, first_line = 0, buffer = List<u8>()
  for number, summary in @summaries {
    count = rest.partition_point(event => event < first_event + summary.events)
    if count > 0 {
      places: List<Size> = rest[..count].map(event => event - first_event)
      found = source.with_lines(number * @piece_size, @piece_size, edit buffer, text => {
        pick(text, summary, places)
      }) else fail Changed {}

      excerpt.text.extend(found.text)
      for line in found.line_numbers { excerpt.line_numbers.push(first_line + line) }
    }

    rest = rest[count..]
    first_event += summary.events
    first_line += summary.lines
  }

  excerpt
}

// Finds the lines of a piece's events at these places. Returns none if the piece has changed.
pub fn pick(text: [u8], summary: Summary, places: [Size]) -> Excerpt? {
  if not summary.is_of(text) { return none }
  var excerpt = Excerpt {}, event = 0, number = 0
  for line in text.split('\n') {
    if excerpt.line_numbers.size == places.size { break }
    number += 1
    if summary.events < summary.lines and not has_event(line) { continue }
    if event == places[excerpt.line_numbers.size] {
      excerpt.text.extend(line)
      excerpt.text.push('\n')
      excerpt.line_numbers.push(number)
    }

    event += 1
  }

  excerpt
}

fn has_event(line: [u8]) -> Bool { line.words().first() is some(word) and word[0] != '#' }
