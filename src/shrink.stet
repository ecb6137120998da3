// Delta debugging: the search for a smaller trace that still fails.
import ./candidates { Candidate }
import ./failures { Failure }
import ./replay { Refusal, Replayer }

// Work is counted in replayed events and not in time, so that a run can be repeated exactly.
pub type Work {
  pub readonly budget: Size,
  pub readonly spent: Size = 0,
  pub readonly replays: Size = 0,
}

type OutOfBudget {}

fn Work.pay_for_replay(edit self, cost: Size) {
  if cost > @budget - @spent { fail OutOfBudget {} }
  @spent += cost
  @replays += 1
}

pub data Shrunk {
  failure: Failure,
  is_minimal: Bool,  // False if the budget ran out.
  work: Work,
}

pub fn shrink(take failure: Failure, budget: Size) -> Shrunk {
  var search = Search {
    given_region: failure.region,
    replayer: Replayer(failure),
    work: Work { budget },
  }

  var is_minimal = true
  search.drop_lifetimes() catch _ { is_minimal = false }
  Shrunk { failure: search.replayer.failure, is_minimal, work: search.work }
}

type Search { given_region: Size, replayer: Replayer, work: Work }

// Drops portions of the lifetimes until no single one can go. The portions only get finer after a
// pass that dropped nothing, since a pass costs the trace's length times their number.
fn Search.drop_lifetimes(edit self) {
  var portion_count = 2
  loop {
    blocks_each = @replayer.failure.earlier_lifetimes().ceil_div(portion_count)
    if @drop_portions(blocks_each) {
      portion_count = max(portion_count / 2, 2)
    } else if blocks_each > 1 {
      portion_count *= 2
    } else {
      return
    }
  }
}

// Returns true if any were dropped. This goes from the newest to the oldest, so that the
// checkpoints and the portions that are still to come lie before each change, and stay good.
fn Search.drop_portions(edit self, blocks_each: Size) -> Bool {
  portions = candidates.portions(@replayer.failure.earlier_events(), blocks_each)
  var dropped_any = false
  for _, portion in reverse portions {
    if @attempt(candidates.without(@replayer.failure.events, portion)) { dropped_any = true }
  }

  dropped_any
}

// Adopts a candidate if the same request is still the first to be refused, from scattered space, in
// the given region or a smaller one.
fn Search.attempt(edit self, candidate: Candidate) -> Bool {
  refusal = @replay(candidate, @given_region) else return false
  if refusal.at < candidate.kept + candidate.rest.size - 1 { return false }
  @replayer.adopt(candidate, refusal)
  true
}

fn Search.replay(edit self, candidate: Candidate, region: Size) -> Refusal? {
  @work.pay_for_replay(@replayer.cost(candidate))
  @replayer.run(candidate, region)
}
