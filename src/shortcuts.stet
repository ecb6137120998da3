// When delta debugging is stuck, a shortcut picks a few of a failure's events that fail by
// themselves. There are two kinds, by what the refused request takes.
//
// For a larger request, four events always do. A failure has a hole, and the block above it was
// placed against one that has since been freed. So some block that stays, the pin, was allocated
// while another that is freed was held. By themselves those two leave a hole below the pin, and a
// larger request is refused.
//
// For the smallest block, no freed block leaves a hole that's too small. So another block that
// stays, the filler, has to take all but a sliver of the pinned hole. There are two shapes: either
// the hole is of one larger block, or it's of two and the filler is larger. A trace may have
// neither.
part shortcuts/picking, shortcuts/cutting

import ./cuts
import ./failures { Failure }
import ./free_list { Policy }
import ./holes { Span }
import ./layouts
import ./lifetimes { frees_only_allocated }
import ./logs { Found, Log }
import ./outcomes { fails_at_end, outcome }
import ./placing { Units }
import ./selections { Selection }
import ./traces { Event }

pub type Shortcut =
  | larger           // It's picked when it's taken, from the lifetimes that are left.
  | smallest(Shape)  // Delta debugging may drop every shape, so it's picked before that starts.

// A shape's events and the request, with their sizes and the region cut.
pub type Shape { pub readonly failure: Failure }
  claim is_short(@failure)

// Returns none if the failure has no shortcut of either kind.
pub fn find(failure: Failure) -> Shortcut? {
  proved require frees_only_allocated(failure.events)
  claim if has_a_shape(failure) or is_for_larger(failure) { result is not none }
  claim if result is some(:smallest(shape)) { shape.failure.is_cut_from(failure) }

  need = failure.need()
  picks = if is_larger(failure.policy, need) { none } else { pick(failure) }
  picked = picks.map(indexes => only_picks(failure, indexes))
  shortcut = choose(failure.policy, need, picked)
  proof if shortcut is some(:smallest(shape)) and picked is some(kept) {
    cuts.in_turn(shape.failure.events, kept.events, failure.events)
  }

  shortcut
}

spec fn is_for_larger(failure: Failure) -> Bool {
  failure.events.last() is some(request) and takes_more(request, failure.policy)
}

// Returns the indexes of the shape's events that `find` would pick, and then the request's. The log
// has no exact sizes, so those events have to be read again and given to `choose`.
pub fn shape_in_log(found: Found, policy: Policy) -> List<Size>? {
  Found { log, request, .. } = found
  if is_larger(policy, request.need * policy.alignment) { return none }
  (try pick_in_log(log, Selection.all(log.block_count), policy, request.need)) + [request.event]
}

// The refused request needs this many bytes. If a shape was picked, `picked` has just its events
// and the request.
pub fn choose(policy: Policy, need: Size, picked: Failure?) -> Shortcut? {
  proved require if picked is some(kept) { frees_only_allocated(kept.events) }
  claim (result is not none) == (need > policy.need(1) or picked is not none)
  claim if result is some(:smallest(shape)) {
    picked is some(kept) and shape.failure.is_cut_from(kept)
  }

  if is_larger(policy, need) { return :larger }
  :smallest(Shape { failure: cut_for_smallest(try picked) })
}

// Returns its events, given those that delta debugging had left before it cut any size.
pub fn Shortcut.taken_from(self, left: Failure) -> Failure {
  proved require frees_only_allocated(left.events)
  claim is_short(result) and match self {
    :larger => result.is_cut_from(left) and result.events.size == 4
    :smallest(shape) => result == shape.failure
  }

  if self is :smallest(shape) { return shape.failure }
  picked = only_picks(left, pick(left) else panic("a failure has a pin"))
  short = cut_for_larger(picked)
  proof cuts.in_turn(short.events, picked.events, left.events)
  short
}

// Of the blocks that are left in a log, `taken_from` needs only the events at these indexes.
pub fn Shortcut.needs(self, log: Log, left: Selection, policy: Policy, refused: Units) -> Picks {
  match self {
    :larger => pick_in_log(log, left, policy, refused) else panic("a failure has a pin")
    :smallest(_) => []
  }
}

// No size is cut below 1, so a hole can only be made too small for a request that takes more.
fn is_larger(policy: Policy, need: Size) -> Bool {
  claim result == (need > policy.need(1))

  policy.footprint(1) is some(smallest) and need > smallest
}
