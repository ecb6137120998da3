// The command's whole job, from a trace's text to the report.
//
// The plain path can do any job. The quick path gives the very same answer for a long trace, unless
// its heap is too large, and leaves the last of the search to the plain one.
import ./blockers { Listing }
import ./cuts
import ./failures { Failure }
import ./free_list { Policy }
import ./intake { Intake }
import ./judges { Pace }
import ./placing { TooLarge }
import ./report { Original, Report }
import ./shortcuts { Shortcut }
import ./shrink { Limits, shrink }
import ./sightings { Sightings }
import ./sources { Source }
import ./thinning { Settings, thin }
import ./traces

pub data Job {
  policy: Policy,
  region: Size,
  budget: Size? = none,
  place_count: Size = 0,              // The most places to list.
  base_allowance: Size = 10_000_000,  // Only tests change this.
}

const allowance_per_event = 10
const least_default_budget = 500_000_000

pub type Answer = report(Report, Listing) | no_failure(Text)

// These change how long a job takes, and never its answer.
pub data Tuning {
  chunk_size: Size = 1 << 18,  // A text that's no longer than this takes the plain path.
  few_blocks: Size = 128,      // A search is left to the plain path from this many blocks down.
  pace: Pace = Pace {},
}

pub fn Job.answer(self, source: Source, tuning: Tuning = Tuning {}) -> Answer {
  // Whichever path it takes, what's reported keeps to this job's own settings.
  claim before report.whole(_, original, shrunk) {
    shrunk.work.spent <= @budget_for(original.event_count)
      and shrunk.failure.policy == @policy
      and shrunk.failure.region <= @region
  }

  // For a larger request, or if a shape is picked for the smallest block, a few events come soon,
  // or else a budget that was given ran out.
  claim before report.whole(_, original, shrunk) {
    most_work = 2 * (@base_allowance + 10 * original.event_count)
    if original.need > @policy.need(1)
        or shortcuts.find returned some(_)
        or shortcuts.shape_in_log returned some(_) {
      shrunk.work.spent <= most_work
        and if shrunk.is_minimal {
          shrunk.failure.events.size <= 10
        } else {
          @budget is some(given) and given < most_work
        }
    }
  }

  if source.size() > tuning.chunk_size {
    quick: Answer? = @answer_quickly(source, tuning) catch TooLarge(_) { none }
    if take quick is some(answer) { return answer }
  }

  source.with_all(text => @answer_plainly(text))
}

spec fn Job.budget_for(self, event_count: Size) -> Int {
  @budget else max(500_000_000, 2 * (@base_allowance + 10 * event_count))
}

fn Job.limits(self, event_count: Size, take shortcut: Shortcut?) -> Limits {
  claim result.budget == @budget_for(event_count)

  allowance = @base_allowance + allowance_per_event * event_count
  budget = @budget else max(least_default_budget, 2 * allowance)
  Limits { budget, allowance, shortcut }
}

fn Job.answer_plainly(self, text: [u8]) -> Answer {
  claim before shrink(searched, given) {
    if shortcuts.has_a_shape(searched) { given.shortcut is not none }
  }

  trace = traces.parse(text)
  scan = failures.scan(trace.events, @policy, @region)
  failure = scan.failure else return :no_failure(report.no_failure(scan.heap.peak, scan.full_count))
  original = Original {
    event_count: trace.events.size,
    request: failure.request().block,
    need: failure.need(),
    region: @region,
    free_pieces: scan.heap.free_pieces(@region),
    full_count: scan.full_count,
  }

  listing = blockers.in_trace(trace, scan, failure, @place_count)
  shrunk = shrink(failure, @limits(original.event_count, shortcuts.find(failure)))
  proof cuts.in_turn(shrunk.failure.events, failure.events, trace.events)
  :report(report.whole(trace, original, shrunk), listing)
}

// The log has no names or exact sizes, so the lines of the events that matter are read again.
fn Job.answer_quickly(self, source: Source, tuning: Tuning) -> Answer {
  Intake { contents, found, sequel, peak, full_count } =
    intake.read(source, tuning.chunk_size, @policy, @region, wants_sequel: @place_count > 0)
  first =
    take found else return :no_failure(report.no_failure(peak * @policy.alignment, full_count))
  (event_count, need) = (contents.event_count(), first.request.need * @policy.alignment)
  free_pieces = first.free_pieces
  sightings = sequel.map(later => Sightings(first, later, @policy.alignment, @region, @place_count))

  // The shortcut is chosen first, since the search may drop its events.
  shape = shortcuts.shape_in_log(first, @policy)
  shape_lines = contents.excerpt(source, shape else [])
  shape_trace = shape_lines.trace()
  picked = shape.map(_ => Failure { policy: @policy, region: @region, events: shape_trace.events })
  limits = @limits(event_count, shortcuts.choose(@policy, need, picked))

  // The search starts on the log, and ends on the lines that are left.
  thinned = thin(first, @settings(limits, tuning))
  thinned_lines = contents.excerpt(source, thinned.events)
  thinned_trace = thinned_lines.trace()
  shrunk = thinned.finish(thinned_trace.events, @policy, limits)
  proof if shrunk.is_shape and limits.shortcut is some(:smallest(cut)) {
    cuts.in_turn(shrunk.failure.events, cut.failure.events, shape_trace.events)
  }

  trace = if shrunk.is_shape { shape_trace } else { thinned_trace }
  request = trace.origins.size - 1
  original = Original { event_count, request, need, region: @region, free_pieces, full_count }
  listing = if take sightings is some(seen) { seen.look_up(contents, source) } else { Listing {} }
  :report(report.whole(trace, original, shrunk), listing)
}

fn Job.settings(self, limits: Limits, tuning: Tuning) -> Settings {
  Tuning { few_blocks, pace, .. } = tuning
  Settings { policy: @policy, region: @region, limits, few_blocks, pace }
}
