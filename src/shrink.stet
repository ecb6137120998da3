// Delta debugging: the search for a smaller trace that still fails.
import ./candidates { Candidate, Portion }
import ./cuts
import ./failures { Failure }
import ./lifetimes { frees_only_allocated }
import ./outcomes { fails_at_end, is_all_served, without_lifetime }
import ./replay { Refusal, Replayer, replayed }
import ./shortcuts { Shortcut }

// Work is counted in replayed events and not in time, so that a run can be repeated exactly.
pub type Work {
  pub readonly budget: Size,
  pub readonly spent: Size = 0,
  pub readonly replays: Size = 0,
}
  claim @spent <= @budget

pub fn Work.new(budget: Size) -> Work { Work { budget } }

pub type OutOfBudget {}

pub fn Work.pay_for_replay(edit self, cost: Size) {
  claim fails == (old @spent + cost > @budget)
  claim @spent == if succeeds { old @spent + cost } else { old @spent }

  if cost > @budget - @spent { fail OutOfBudget {} }
  @spent += cost
  @replays += 1
}

// A step took no more than this, and ran out of budget only if that much wasn't left.
spec fn costs_at_most(cost: Int, before: Work, after: Work, has_run_out: Bool) -> Bool {
  after.spent <= before.spent + cost and (not has_run_out or before.spent + cost > before.budget)
}

// Checking a shortcut of n events takes at most n * (n + 1) of work, which is 20 for a larger
// request's four. A trace that has a shape allows ten for each of its five or seven events.
pub type Allowance = Size where it >= 20

// Delta debugging gives way to the shortcut if it would do more work than its allowance, or if it
// leaves more than a few events. With no shortcut, it has the whole budget and the last word.
pub data Limits { budget: Size, allowance: Allowance, shortcut: Shortcut? }

const few_events = 10

pub fn Limits.first_budget(self) -> Size {
  if @shortcut is none { @budget } else { min(@budget, @allowance) }
}

// Tests whether there's budget left for the shortcut when delta debugging's runs out.
pub fn Limits.has_reserve(self) -> Bool { @first_budget() < @budget }

pub data Shrunk {
  failure: Failure,
  is_minimal: Bool,  // False if the budget ran out.
  work: Work,
  is_shape: Bool = false,  // Its events are the shortcut's shape, and not those that were searched.
}

// If it's out of budget, that's the whole budget. With a shortcut, a few events come within twice
// the allowance, unless the budget is smaller.
pub spec fn Shrunk.keeps_to(self, limits: Limits) -> Bool {
  @work.budget <= limits.budget
    and (@is_minimal or @work.budget == limits.budget)
    and if limits.shortcut is not none {
      @work.spent <= 2 * limits.allowance
        and if @is_minimal {
          @failure.events.size <= 10
        } else {
          limits.budget < 2 * limits.allowance
        }
    }
}

pub spec fn Shrunk.comes_from(self, failure: Failure, limits: Limits) -> Bool {
  if not @is_shape { return @failure.is_cut_from(failure) }
  limits.shortcut is some(:smallest(shape)) and @failure.is_cut_from(shape.failure)
}

pub fn shrink(take failure: Failure, limits: Limits) -> Shrunk {
  proved require frees_only_allocated(failure.events)
  proved require if limits.shortcut is some(:smallest(shape)) { shape.failure.is_cut_from(failure) }
  claim frees_only_allocated(result.failure.events)
  claim if failure.is_real() { result.failure.is_real() }
  claim if result.is_minimal { result.failure.is_real() and result.failure.is_minimal() }
  claim result.is_minimal or Work.pay_for_replay failed _
  claim result.failure.is_cut_from(failure)
  claim replayed() <= result.work.spent <= limits.budget and result.keeps_to(limits)

  begun = Begun {
    given_region: failure.region,
    portion_count: 2,
    work: Work(limits.first_budget()),
  }

  spec whole = failure.events
  shrunk = resume(failure, begun, limits)
  proof if shrunk.is_shape and limits.shortcut is some(:smallest(shape)) {
    cuts.in_turn(shrunk.failure.events, shape.failure.events, whole)
  }

  shrunk
}

// A search that has been dropping lifetimes, and is about to start a pass.
pub data Begun { given_region: Size, portion_count: Size, work: Work }

pub fn resume(take failure: Failure, begun: Begun, limits: Limits) -> Shrunk {
  require failure.region <= begun.given_region
  proved require frees_only_allocated(failure.events), begun.work.budget == limits.first_budget()
  claim frees_only_allocated(result.failure.events)
  claim if failure.is_real() { result.failure.is_real() }
  claim if result.is_minimal { result.failure.is_real() and result.failure.is_minimal() }
  claim result.is_minimal or Work.pay_for_replay failed _
  claim result.comes_from(Failure { ..failure, region: begun.given_region }, limits)
  claim begun.work.spent + replayed() <= result.work.spent and result.keeps_to(limits)

  spec given = failure
  var search = Search(failure, begun.given_region, begun.work)
  _ = search.drop_lifetimes(begun.portion_count) catch _ {
    return stop(search.replayer.failure, search.work, limits)
  }

  // The shortcut needs the original request at its full size, which the rest may not leave.
  unreduced = search.replayer.failure
  var is_minimal = true
  search.run() catch _ { is_minimal = false }
  is_stuck = if is_minimal {
    limits.shortcut is not none and search.replayer.failure.events.size > few_events
  } else {
    limits.has_reserve()
  }

  if not is_stuck {
    return Shrunk { failure: search.replayer.failure, is_minimal, work: search.work }
  }

  short = take_shortcut(unreduced, search.work, limits)
  proof if not short.is_shape {
    cuts.in_turn(short.failure.events, unreduced.events, given.events)
  }

  short
}

// Ends a search whose first budget ran out before any size was reduced.
pub fn stop(take failure: Failure, work: Work, limits: Limits) -> Shrunk {
  proved require frees_only_allocated(failure.events), work.budget == limits.first_budget()
  claim frees_only_allocated(result.failure.events) and result.comes_from(failure, limits)
  claim if failure.is_real() { result.failure.is_real() }
  claim if result.is_minimal { result.failure.is_real() and result.failure.is_minimal() }
  claim work.spent + replayed() <= result.work.spent and result.keeps_to(limits)

  proof cuts.by_resizing(failure.events, failure.events)
  if limits.has_reserve() { return take_shortcut(failure, work, limits) }
  Shrunk { failure, is_minimal: false, work }
}

// Replays the shortcut, and then the shortcut without each lifetime, with all the budget that's
// left.
fn take_shortcut(failure: Failure, work: Work, limits: Limits) -> Shrunk {
  proved require frees_only_allocated(failure.events)
  proved require limits.shortcut is not none, work.budget == limits.first_budget()
  claim frees_only_allocated(result.failure.events) and result.comes_from(failure, limits)
  claim result.failure.is_real()
  claim if result.is_minimal { result.failure.is_minimal() } else { Work.pay_for_replay failed _ }
  claim work.spent + replayed() <= result.work.spent and result.keeps_to(limits)

  shortcut = limits.shortcut else panic("a search is stuck only if it has a shortcut")
  short = shortcut.taken_from(failure)
  if short.events.size * (short.events.size + 1) > limits.allowance {
    panic("an allowance of ten for each event is enough to check a shortcut")
  }

  var search = Search(short, short.region, Work { ..work, budget: limits.budget })
  var is_minimal = true
  {
    search.reduce_region()
    if search.move_to_earlier_request() { panic("the shortcut needs all its lifetimes") }
  } catch _ {
    is_minimal = false
  }

  is_shape = shortcut is :smallest(_)
  proof if not is_shape {
    cuts.in_turn(search.replayer.failure.events, search.first.events, failure.events)
  }

  Shrunk { failure: search.replayer.failure, is_minimal, work: search.work, is_shape }
}

type Search { first: ProofOnly<Failure>, given_region: Size, replayer: Replayer, work: Work }
  claim @replayer.failure.is_cut_from(Failure { ..@first, region: @given_region })
  claim if @first.is_real() { @replayer.failure.is_real() }
  claim every method {
    @first == old @first and @given_region == old @given_region and @work.budget == old @work.budget
  }
  claim every method { replayed() <= @work.spent - old @work.spent }

fn Search.new(take failure: Failure, given_region: Size, work: Work) -> Search {
  proved require frees_only_allocated(failure.events), failure.region <= given_region

  proof cuts.by_resizing(failure.events, failure.events)
  Search { first: proof_only(failure), given_region, replayer: Replayer(failure), work }
}

// Goes on from where no more lifetimes can be dropped.
fn Search.run(edit self) {
  claim if succeeds {
    @replayer.failure.is_real() and @replayer.failure.is_minimal()
  }

  @reduce()
  while @move_to_earlier_request() {
    _ = @drop_lifetimes(2)
    @reduce()
  }
}

// Cuts all else that it can while the same request is refused.
fn Search.reduce(edit self) {
  claim if succeeds { @replayer.failure.is_real() }

  // Smaller sizes can let more lifetimes go, and the reverse.
  loop {
    cut_deeply = @reduce_sizes()
    dropped_any = @drop_lifetimes(2)
    if not cut_deeply and not dropped_any { break }
  }

  @reduce_region()
}

// Drops portions of the lifetimes until no single one can go, and returns true if any went. The
// portions only get finer after a pass that dropped nothing, since a pass costs the trace's length
// times their number. passes.stet has the same order for a long trace, so change the two together.
fn Search.drop_lifetimes(edit self, first_portion_count: Size) -> Bool {
  var portion_count = first_portion_count, dropped_any = false
  loop {
    blocks_each = @replayer.failure.earlier_lifetimes().ceil_div(portion_count)
    portions = candidates.portions(@replayer.failure.earlier_events(), blocks_each)
    if portions.size > 2 and @keep_one_portion(portions) {
      dropped_any = true
      portion_count = 2
    } else if @drop_portions(portions) {
      dropped_any = true
      portion_count = max(portion_count / 2, 2)
    } else if blocks_each > 1 {
      portion_count *= 2
    } else {
      return dropped_any
    }
  }
}

// Looks for a portion that fails by itself. Trying them all replays each event just once. It helps
// most with a heap in a steady state, where a trace that's nearly whole seldom fails at the same
// request again.
fn Search.keep_one_portion(edit self, portions: [Portion]) -> Bool {
  for _, portion in reverse portions {
    if @attempt(candidates.only(@replayer.failure.events, portion)) { return true }
  }

  false
}

// Returns true if any were dropped. This goes from the newest to the oldest, so that the
// checkpoints and the portions that are still to come lie before each change, and stay good.
fn Search.drop_portions(edit self, portions: [Portion]) -> Bool {
  var dropped_any = false
  for _, portion in reverse portions {
    if @attempt(candidates.without(@replayer.failure.events, portion)) { dropped_any = true }
  }

  dropped_any
}

// Returns true if some size fell by more than an eighth. Less than that isn't worth another pass:
// two huge sizes that have to stay close would take turns to lose a few bytes, for all the budget.
fn Search.reduce_sizes(edit self) -> Bool {
  var cut_deeply = false
  for at in reverse 0..@replayer.failure.events.size {
    :alloc(size) = @replayer.failure.events[at].action else continue
    if @reduce_size(at, size) < size - size / 8 { cut_deeply = true }
  }

  cut_deeply
}

// Tries one byte first, and then ever smaller cuts. Returns the size that's left.
fn Search.reduce_size(edit self, at: Size, first_size: u64) -> u64 {
  proved require @size_at(at) == first_size

  if first_size == 0 { return 0 }
  var size = first_size, cut = first_size - 1
  while cut > 0 {
    invariant @size_at(at) == size

    if cut < size and @attempt(candidates.resized(@replayer.failure.events, at, size - cut)) {
      size -= cut
    } else {
      cut /= 2
    }
  }

  size
}

spec fn Search.size_at(self, at: Int) -> u64? {
  :alloc(size) = (try @replayer.failure.events.get(at)).action else return none
  size
}

// An adopted candidate comes with its smallest region, so this matters only if there was none.
fn Search.reduce_region(edit self) {
  spec count = old @replayer.failure.events.size
  claim if succeeds { @replayer.failure.is_real() }
  claim @replayer.failure.events.size == count and costs_at_most(count, old @work, @work, fails)

  if not @attempt(candidates.unchanged(@replayer.failure.events)) { panic("the failure is gone") }
}

// Looks for a lifetime without which the final region still refuses some request from scattered
// space, and adopts that failure. If there's none, the trace is minimal. The request's own lifetime
// needn't be tried, since all that comes before it is served.
fn Search.move_to_earlier_request(edit self) -> Bool {
  spec given = old @replayer.failure
  proved require given.is_real()
  claim if succeeds and not result { @replayer.failure == given and given.is_minimal() }
  claim costs_at_most(given.events.size * given.events.size, old @work, @work, fails)

  singles = candidates.portions(@replayer.failure.earlier_events(), 1)
  for done, lifetime in reverse singles {
    // Without any one that has been tried, every request is served.
    invariant every single in singles[done..] { is_needed(given, single) }
    invariant @work.spent <= old @work.spent + given.events.size * (singles.size - done)

    candidate = candidates.without(@replayer.failure.events, lifetime)
    refusal = @replay(candidate, @replayer.failure.region) else {
      proof replay.goes_to_end(given, lifetime.first, candidate.kept)
      continue
    }

    @adopt(candidate, refusal)
    return true
  }

  proof needs_them_all(given, singles)
  false
}

spec fn is_needed(failure: Failure, portion: Portion) -> Bool {
  request = failure.events.get(portion.start) else return true
  if request.action is :free or request.block != portion.first or request.block != portion.last {
    return true
  }

  is_all_served(without_lifetime(failure.events, request.block), failure.policy, failure.region)
}

proof fn needs_them_all(failure: Failure, singles: [Portion]) {
  spec events = failure.events

  require failure.is_real(), frees_only_allocated(events)
  require candidates.are_lifetimes(singles, events[..events.size - 1])
  require every single in singles { is_needed(failure, single) }

  claim failure.is_minimal()

  last = events.size - 1
  lifetimes.comes_in_turn(events, last)
  prove every at in 0..events.size {
    is_all_served(without_lifetime(events, events[at].block), failure.policy, failure.region)
  } by {
    lifetimes.has_a_request(events, at)
  }
}

// Adopts a candidate if the same request is still the first to be refused, from scattered space, in
// the given region or a smaller one.
fn Search.attempt(edit self, candidate: Candidate) -> Bool {
  spec events = old @replayer.failure.events
  proved require candidate.frees_only_allocated(events), candidate.is_cut_from(events)
  claim if succeeds and result {
    @replayer.failure.is_real() and @replayer.failure.events == candidate.applied_to(events)
  } else {
    @replayer.failure == old @replayer.failure
  }

  claim costs_at_most(candidate.kept + candidate.rest.size, old @work, @work, fails)

  refusal = @replay(candidate, @given_region) else return false
  if refusal.at < candidate.kept + candidate.rest.size - 1 { return false }
  @adopt(candidate, refusal)
  true
}

fn Search.adopt(edit self, candidate: Candidate, refusal: Refusal) {
  spec events = old @replayer.failure.events
  spec whole = candidate.applied_to(events)
  proved require candidate.frees_only_allocated(events), candidate.is_cut_from(events)
  proved require refusal.at < whole.size
    and refusal.region <= @given_region
    and fails_at_end(whole[..refusal.at + 1], @replayer.failure.policy, refusal.region)
  claim @replayer.failure.is_real() and @replayer.failure.events == whole[..refusal.at + 1]

  proof {
    cuts.by_ending_early(whole, refusal.at + 1)
    cuts.in_turn(whole[..refusal.at + 1], whole, events)
  }

  @replayer.adopt(candidate, refusal)
}

inline fn Search.replay(edit self, candidate: Candidate, region: Size) -> Refusal? {
  proved require candidate.frees_only_allocated(@replayer.failure.events)

  @work.pay_for_replay(@replayer.cost(candidate))
  @replayer.run(candidate, region)
}
