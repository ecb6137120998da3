// The command's whole job, from a trace's text to the report.
//
// The plain path can do any job. The quick path gives the very same answer for a long trace, unless
// its heap is too large, and leaves the last of the search to the plain one.
import ./blockers { Listing }
import ./cuts
import ./failures { Failure }
import ./free_list { Policy }
import ./intake { Intake }
import ./judges { Pace }
import ./lifetimes
import ./placing { TooLarge }
import ./report { Original, Report }
import ./shortcuts { Spare }
import ./shrink { Limits, resume, shrink, stop }
import ./sightings { Sightings }
import ./sources { Source }
import ./thinning { Settings, thin }
import ./traces

pub data Job {
  policy: Policy,
  region: Size,
  budget: Size? = none,
  place_count: Size = 0,              // The most places to list.
  base_allowance: Size = 10_000_000,  // Only tests change this.
}

const allowance_per_event = 10
const least_default_budget = 500_000_000

pub type Answer = report(Report, Listing) | no_failure(Text)

// These change how long a job takes, and never its answer.
pub data Tuning {
  piece_size: Size = 1 << 18,  // A text that's no longer than this takes the plain path.
  few_blocks: Size = 128,      // A search is left to the plain path from this many blocks down.
  pace: Pace = Pace {},
}

pub fn Job.answer(self, source: Source, tuning: Tuning = Tuning {}) -> Answer {
  // Whichever path it takes, what's reported keeps to this job's own settings.
  claim before report.whole(_, original, shrunk) {
    shrunk.work.spent <= @budget_for(original.event_count)
      and shrunk.failure.policy == @policy
      and shrunk.failure.region <= @region
  }

  // For a larger request, or if there are picks for the smallest, a few events come soon, or else a
  // budget that was given ran out.
  claim before report.whole(_, original, shrunk) {
    most_work = 2 * (@base_allowance + 10 * original.event_count)
    if original.need > @policy.need(1)
        or shortcuts.pick_shape returned some(_)
        or shortcuts.pick_shape_in_log returned some(_) {
      shrunk.work.spent <= most_work
        and if shrunk.is_minimal {
          shrunk.failure.events.size <= 10
        } else {
          @budget is some(given) and given < most_work
        }
    }
  }

  if source.size() > tuning.piece_size {
    quick: Answer? = @answer_quickly(source, tuning) catch TooLarge(_) { none }
    if take quick is some(answer) { return answer }
  }

  source.with_all(text => @answer_plainly(text))
}

spec fn Job.budget_for(self, event_count: Size) -> Int {
  @budget else max(500_000_000, 2 * (@base_allowance + 10 * event_count))
}

// `need` is the bytes that the refused request would take up.
fn Job.limits(self, need: Size, event_count: Size, has_spare: Bool = false) -> Limits {
  claim result.budget == @budget_for(event_count)

  allowance = @base_allowance + allowance_per_event * event_count
  budget = @budget else max(least_default_budget, 2 * allowance)
  has_shortcut = has_spare or shortcuts.is_open_to(@policy, need)
  if has_shortcut { Limits { budget, allowance } } else { Limits { budget } }
}

fn Job.answer_plainly(self, text: [u8]) -> Answer {
  claim before shrink(searched, given, _) {
    if shortcuts.has_a_shape(searched) { given.allowance is not none }
  }

  trace = traces.parse(text)
  scan = failures.scan(trace.events, @policy, @region)
  failure = scan.failure else return :no_failure(report.no_failure(scan.heap.peak, scan.full_count))
  original = Original {
    event_count: trace.events.size,
    request: failure.request().block,
    need: failure.need(),
    region: @region,
    free_pieces: scan.heap.free_pieces(@region),
    full_count: scan.full_count,
  }

  listing = blockers.in_trace(trace, scan, failure, @place_count)
  spare = shortcuts.pick_shape(failure).map(picks => Spare(failure, picks))
  limits = @limits(original.need, original.event_count, has_spare: spare is not none)
  shrunk = shrink(failure, limits, spare)
  proof cuts.in_turn(shrunk.failure.events, failure.events, trace.events)
  :report(report.whole(trace, original, shrunk), listing)
}

fn Job.answer_quickly(self, source: Source, tuning: Tuning) -> Answer {
  Intake { contents, found, sequel, peak, full_count } =
    intake.read(source, tuning.piece_size, @policy, @region, wants_sequel: @place_count > 0)

  first =
    take found else return :no_failure(report.no_failure(peak * @policy.alignment, full_count))
  need = first.request.need * @policy.alignment
  free_pieces = first.free_pieces
  event_count = contents.event_count()
  picks = shortcuts.pick_shape_in_log(first, @policy)
  limits = @limits(need, event_count, has_spare: picks is not none)
  settings = Settings {
    policy: @policy,
    region: @region,
    limits,
    few_blocks: tuning.few_blocks,
    pace: tuning.pace,
  }

  sightings = sequel.map(later => Sightings(first, later, @policy.alignment, @region, @place_count))
  thinned = thin(first, settings)

  // The log has no names or exact sizes, so the lines that are left are read again, and with them
  // any picks that were dropped.
  var places = take thinned.events
  dropped = merge(edit places, picks else [])
  excerpt = contents.excerpt(source, places)
  var trace = traces.parse(excerpt.text, excerpt.parts) catch _ {
    panic("whole lifetimes make a trace")
  }

  trace.renumber_lines(excerpt.line_numbers)

  var failure = Failure { policy: @policy, region: @region, events: trace.events }
  spare = picks.map(picked => Spare(failure, picked.map(place => rank(places, place))))
  blocks: List<Int> = dropped.map(at => trace.events[at].block)
  failure.events.retain(event => not blocks.has(event.block))
  failure.region = thinned.region
  proof lifetimes.dropping_is_safe(trace.events, 0, block => not blocks.has(block))
  proof cuts.by_dropping(trace.events, 0, block => not blocks.has(block))
  spec thinned_events = failure.events

  request = failure.request().block
  shrunk = if thinned.is_out_of_budget {
    stop(failure, thinned.begun.work, limits, spare)
  } else {
    resume(failure, thinned.begun, limits, spare)
  }

  proof if spare is some(given) and shrunk.failure.is_cut_from(given.failure) {
    cuts.in_turn(shrunk.failure.events, given.failure.events, trace.events)
  } else {
    cuts.in_turn(shrunk.failure.events, thinned_events, trace.events)
  }

  original = Original { event_count, request, need, region: @region, free_pieces, full_count }
  listing = if take sightings is some(seen) { seen.look_up(contents, source) } else { Listing {} }
  :report(report.whole(trace, original, shrunk), listing)
}

// Both lists are in order. Returns where it put those that weren't there already.
fn merge(edit places: List<Size>, others: [Size]) -> List<Size> {
  var added = List<Size>()
  for place in others {
    at = rank(places, place)
    if places.get(at) == place { continue }
    places.insert(at, place)
    added.push(at)
  }

  added
}

fn rank(places: [Size], place: Size) -> Size { places.partition_point(other => other < place) }
