// Reads a long trace and finds its first failure, with a core for each stage: two turn chunks of
// the text into tokens, one resolves their names, and one replays the events.
import cores
import queue { Queue }
import ./contents { Changed, Contents, pick }
import ./free_list { Policy }
import ./logs { Found, Recorder }
import ./names { BadName, Names }
import ./placing { Units }
import ./segments { Segment }
import ./sequels { Sequel }
import ./sources { Source }
import ./tokens { Summary, Tokens }
import ./traces { BadLine }

pub data Intake {
  contents: Contents,
  found: Found?,
  sequel: Sequel?,
  peak: Units,
  full_count: Size,
}

type Resolved { segment: Segment, slot_count: Size, summary: Summary }

locked port EvenChunks = Queue<Tokens> { handle }
locked port OddChunks = Queue<Tokens> { handle }
locked port Segments = Queue<Resolved> { handle }
locked port Results = Queue<Intake> { handle }

fn chunks(parity: Int, take request: queue.Request<Tokens>) -> queue.Response<Tokens> {
  if parity == 0 { EvenChunks.handle(request) } else { OddChunks.handle(request) }
}

fn segments(take request: queue.Request<Resolved>) -> queue.Response<Resolved> {
  Segments.handle(request)
}

fn results(take request: queue.Request<Intake>) -> queue.Response<Intake> {
  Results.handle(request)
}

const queued_chunks = 4
const queued_segments = 32

// There's a sequel only if it's wanted, and a failure is found.
pub fn read(
  source: Source,
  chunk_size: Size,
  policy: Policy,
  region: Size,
  wants_sequel: Bool = false,
) -> Intake {
  with EvenChunks = Queue<Tokens>.new(queued_chunks),
      OddChunks = Queue<Tokens>.new(queued_chunks),
      Segments = Queue<Resolved>.new(queued_segments),
      Results = Queue<Intake>.new(1) {
    cores.each(4, stage => match stage {
      0 => record(chunk_size, policy, region, wants_sequel)
      1 => resolve(source, chunk_size)
      else => tokenize(source, chunk_size, policy, parity: stage - 2)
    })

    :ok(intake) = take queue.try_pop(results) else panic("the stages end early only if one fails")
    intake
  }
}

fn tokenize(source: Source, chunk_size: Size, policy: Policy, parity: Int) {
  var buffer = List<u8>()
  for from in parity * chunk_size..source.size() by 2 * chunk_size {
    chunk = source.with_lines(from, chunk_size, edit buffer, text => tokens.read(text, policy))
    if not queue.put(request => chunks(parity, request), chunk) { return }
  }
}

fn resolve(source: Source, chunk_size: Size) {
  var table = Names(), lines = 0
  for number in 0..source.size().ceil_div(chunk_size) {
    :ok(chunk) = take queue.pop<Tokens>(request => chunks(number % 2, request)) else return
    segment = table.resolve(chunk) catch BadName { at, problem } {
      var buffer = List<u8>()
      bad = source.with_lines(number * chunk_size, chunk_size, edit buffer, text => {
        pick(text, chunk.summary, [at])
      }) else fail Changed {}

      fail BadLine { line: lines + bad.line_numbers[0], problem }
    }

    lines += chunk.summary.lines
    if chunk.problem is some(problem) { fail BadLine { line: lines, problem } }
    resolved = Resolved { segment, slot_count: table.slot_count(), summary: chunk.summary }
    if not queue.put(segments, resolved) { return }
  }

  queue.close(segments)
}

fn record(chunk_size: Size, policy: Policy, region: Size, wants_sequel: Bool) {
  var recorder = Recorder(policy, region), summaries = List<Summary>()
  var sequel: Sequel? = none
  while recorder.request is none and take queue.pop_many(segments, queued_segments) is :ok(batch) {
    for resolved in take batch {
      summaries.push(resolved.summary)
      if edit sequel is some(begun) {
        begun.add(resolved.segment, from: 0)
      } else if wants_sequel {
        sequel = add_until_sequel(edit recorder, resolved)
      } else if recorder.request is none {
        recorder.add(take resolved.segment, resolved.slot_count)
      }
    }
  }

  (peak, full_count) = (recorder.peak(), recorder.full_count)
  found = recorder.finish()

  // The rest of the trace is checked and counted, but isn't kept.
  while queue.pop(segments) is :ok(resolved) {
    summaries.push(resolved.summary)
    if edit sequel is some(begun) { begun.add(resolved.segment, from: 0) }
  }

  index = Contents { chunk_size, summaries }
  _ = queue.try_put(results, Intake { contents: index, found, sequel, peak, full_count })
}

// The recorder cuts its segment short at the refused request, so it gets a copy.
fn add_until_sequel(edit recorder: Recorder, resolved: Resolved) -> Sequel? {
  first_event = recorder.event_count
  recorder.add(resolved.segment, resolved.slot_count)
  request = try recorder.request
  var sequel = Sequel(request.event, resolved.slot_count)
  sequel.add(resolved.segment, from: request.event - first_event + 1)
  sequel
}
