// shrink-trace --region SIZE [FILE]
//
// Replays an allocation trace on a free-list heap, finds the first request that's refused from
// scattered space, and prints a short trace that fails in the same way.
import cli
import cores
import io
import settings
import system
import ./blockers { Listing }
import ./contents { Changed }
import ./free_list { Alignment, Fit, Policy }
import ./jobs { Answer, Job, Tuning }
import ./judges { Pace }
import ./report { Report }
import ./sources { Source }
import ./traces { BadLine }

// Shrinks a trace that fails from scattered space. Each line of the trace is `alloc NAME SIZE`,
// `free NAME` or `realloc OLD NEW SIZE`, which allocates NEW and then frees OLD.
data Options {
  file: cli.FileOrDash?,  // the trace, if it isn't on standard input
  region: RegionSize,     // the heap's size in bytes, such as 4096 or 64M
  fit: Fit = :first,      // which hole a request takes
  align: Alignment = 8,   // round each block up to a multiple of N bytes
  header: Size = 0,       // add N bytes to each block
  budget: Size?,          // replay at most N events while shrinking (default: 500000000 or more)
  // list up to N places whose blocks keep the request out
  blockers: PlaceCount = PlaceCount { most: 0 },
}

Options is cli.Cli {
  file as "FILE", region as "--region SIZE", fit as "--fit", blockers as "--blockers N"
}

type RegionSize { bytes: Size }

RegionSize is Shown {
  fn text(self) -> Text { "{@bytes}" }
}

RegionSize is FromText {
  misfit = "must be a size such as 4096 or 64M, up to 64P"

  fn read(text: Str) -> RegionSize? {
    RegionSize { bytes: try Size.of(try settings.SizeBase.binary.parse_size(text)) }
  }
}

type PlaceCount { most: Size }

PlaceCount is Shown {
  fn text(self) -> Text { "{@most}" }
}

PlaceCount is FromText {
  misfit = "must be a whole number"

  fn read(text: Str) -> PlaceCount? {
    if text.to_int() is some(number) and Size.of(number) is some(most) {
      return PlaceCount { most }
    }

    // No heap has more blocks than the largest Size, so any number above that asks for the same.
    is_huge = not text.is_empty() and text.bytes.all(byte => byte.is_digit())
    if is_huge { PlaceCount { most: 1 << 56 } } else { none }
  }
}

const exit_no_failure: u8 = 1
const exit_bad_input: u8 = 2
const exit_lost_output: u8 = 3

fn main() -> u8 {
  options = cli.read<Options>("shrink-trace") catch e { return cli.report(e) }
  policy = Policy { fit: options.fit, alignment: options.align, header: options.header }
  job = Job {
    policy,
    region: options.region.bytes,
    budget: options.budget,
    place_count: options.blockers.most,
  }

  answer = run(job, sources.open(options.file?.path())) catch e {
    return complain(exit_bad_input, match e {
      io.Error(unread) => "{unread}"
      BadLine(bad) => "line {bad.line}: {bad.problem.message}"
      Changed(_) => "the trace changed while it was being shrunk"
    })
  }

  match answer {
    :report(report, listing) => print(report, listing)
    :no_failure(message) => complain(exit_no_failure, message)
  }
}

// If a bad line has no newline, the job starts again without it, so no part of it can count.
fn run(job: Job, take source: Source) -> Answer {
  claim before Source.first_bytes(_, _) { warn_of_skipping called }
  claim warn_of_skipping.calls.size <= 1

  tuning = Tuning { pace: Pace { cores: cores.count() } }
  job.answer(source, tuning) catch BadLine(bad) {
    start = source.start_if_unfinished(bad.line, tuning.chunk_size) else fail bad
    warn_of_skipping(bad)
    job.answer(source.first_bytes(start), tuning)
  }
}

fn warn_of_skipping(bad: BadLine) {
  say("line {bad.line} is unfinished, and was skipped: {bad.problem.message}")
}

fn print(report: Report, listing: Listing) -> u8 {
  io.with_stdout(add => report.write(listing, text => add(text))) catch e {
    return complain(exit_lost_output, "the output is incomplete: {e}")
  }

  0
}

fn complain(exit_code: u8, message: Str) -> u8 {
  say(message)
  exit_code
}

fn say(message: Str) { Log.line("shrink-trace: {system.unquoted_line(message)}") }
