// When delta debugging is stuck, a shortcut picks a few of a failure's events that fail by
// themselves. There are two kinds, by what the refused request takes.
//
// For a larger request, four events always do. A failure has a hole, and the block above it was
// placed against one that has since been freed. So some block that stays, the pin, was allocated
// while another that is freed was held. By themselves those two leave a hole below the pin, and a
// larger request is refused.
//
// For the smallest block, no freed block leaves a hole that's too small. So another block that
// stays, the filler, has to take all but a sliver of the pinned hole. There are two shapes: either
// the hole is of one larger block, or it's of two and the filler is larger. A trace may have
// neither.
part shortcuts/picking, shortcuts/cutting

import ./cuts
import ./failures { Failure }
import ./free_list { Policy }
import ./holes { Span }
import ./layouts
import ./lifetimes { frees_only_allocated }
import ./logs { Found, Log }
import ./outcomes { fails_at_end, outcome }
import ./placing { Units }
import ./selections { Selection }
import ./traces { Event }

// No size is cut below 1, so a hole can only be made too small for a request that takes more.
pub fn is_open_to(policy: Policy, need: Size) -> Bool {
  claim result == (need > policy.need(1))

  policy.footprint(1) is some(smallest) and need > smallest
}

// Returns the four events, with the least sizes and the least region in which they fail.
pub fn shortcut(failure: Failure) -> Failure {
  require is_open_to(failure.policy, failure.need())
  proved require frees_only_allocated(failure.events)
  claim is_short(result) and result.is_cut_from(failure) and result.events.size == 4

  picked = only_picks(failure, pick(failure) else panic("a failure has a pin"))
  short = cut_for_larger(picked)
  proof cuts.in_turn(short.events, picked.events, failure.events)
  short
}

// Returns none unless the request takes the smallest block, and either shape comes before it.
pub fn pick_shape(failure: Failure) -> Picks? {
  proved require frees_only_allocated(failure.events)
  claim if has_a_shape(failure) { result is not none }

  if is_open_to(failure.policy, failure.need()) { none } else { pick(failure) }
}

pub fn pick_shape_in_log(found: Found, policy: Policy) -> Picks? {
  if is_open_to(policy, found.request.need * policy.alignment) { return none }
  pick_in_log(found.log, Selection.all(found.log.block_count), policy, found.request.need)
}

pub type Spare { pub readonly failure: Failure }
  claim is_short(@failure)

pub fn Spare.new(whole: Failure, picks: Picks) -> Spare {
  proved require frees_only_allocated(whole.events)
  claim result.failure.is_cut_from(whole)

  picked = only_picks(whole, picks)
  short = cut_for_smallest(picked)
  proof cuts.in_turn(short.events, picked.events, whole.events)
  Spare { failure: short }
}
