// The shortcut for a request that takes the smallest block.
//
// No freed block leaves a hole that's too small for that. So a block that stays, the filler, has to
// take all but a sliver of a pinned hole. Either the hole is of one larger block, or it's of two
// and the filler is larger. Delta debugging may drop every such set of blocks, so they're picked
// from the whole trace before it starts, and kept as a spare.
import ./cuts
import ./failures { Failure }
import ./free_list { Policy }
import ./holes { Span }
import ./layouts
import ./lifetimes { frees_only_allocated }
import ./logs { Found }
import ./outcomes { fails_at_end, outcome }
import ./shortcuts { Picks, footprint, resized, size_of }
import ./traces { Event }

// The request takes the smallest block, and either shape comes before it.
pub spec fn has_a_spare(failure: Failure) -> Bool {
  request = failure.events.last() else return false
  (events, policy) = (failure.events[..failure.events.size - 1], failure.policy)
  need_of(request, policy) == policy.need(1) and any first: Pinned {
    first.is_in(events, policy)
      and (takes_more(events[first.start], policy)
        or any second: Pinned { first.pairs_with(second, events, policy) })
  }
}

// The places of a block's request and free, and of two that stay: one during it, and one after.
spec data Pinned { start: Int, pin: Int, free: Int, filler: Int }

spec fn Pinned.is_in(self, events: [Event], policy: Policy) -> Bool {
  0 <= @start < @pin < @free < @filler < events.size
    and need_of(events[@start], policy) >= policy.need(1)
    and events[@free] == free_of(events[@start])
    and stays(events[@pin], events, policy)
    and stays(events[@filler], events, policy)
}

spec fn Pinned.pairs_with(self, later: Pinned, events: [Event], policy: Policy) -> Bool {
  later.is_in(events, policy)
    and @start < later.start
    and @pin == later.pin
    and @filler == later.filler
    and takes_more(events[@filler], policy)
}

spec fn stays(request: Event, events: [Event], policy: Policy) -> Bool {
  need_of(request, policy) >= policy.need(1) and not failures.frees(events, request.block)
}

spec fn takes_more(request: Event, policy: Policy) -> Bool {
  need_of(request, policy) > policy.need(1)
}

// This is told of the events before the refused request, newest first. A key stands for a block,
// and can be used again once that's freed. Neither a free nor a filler can be the first event, so
// for those, 0 means that there's none.
type Picker {
  smallest: Size,          // What a request for 1 byte needs.
  frees: List<Size>,       // By key.
  pin: Size? = none,       // The oldest block so far that stays.
  filler: Size = 0,        // The newest that stays.
  large_filler: Size = 0,  // The newest larger one that stays.
  pinned: Picks? = none,   // The oldest block so far that's pinned, and freed before that one.
}

fn Picker.new(smallest: Size, key_count: Size) -> Picker {
  Picker { smallest, frees: List.filled(key_count, 0) }
}

fn Picker.note_free(edit self, key: Size, at: Size) { @frees[key] = at }

// If this request starts either shape, returns the places of that shape's events, in order.
fn Picker.note_request(edit self, key: Size, at: Size, need: Size) -> List<Size>? {
  if need < @smallest { return none }
  free = @frees[key]
  if free == 0 {
    @pin = at
    @filler = max(@filler, at)
    if need > @smallest { @large_filler = max(@large_filler, at) }
    return none
  }

  pin = try @pin
  if need > @smallest and pin < free < @filler { return [at, pin, free, @filler] }
  if not pin < free < @large_filler { return none }
  if @pinned is some(other) and other.pin < free {
    (sooner, later) = (min(free, other.free), max(free, other.free))
    return [at, other.freed, other.pin, sooner, later, @large_filler]
  }

  @pinned = Picks { freed: at, pin, free }
  none
}

// Returns the places of a spare's events, except for the request, or none if there's no spare.
pub fn pick(failure: Failure) -> List<Size>? {
  spec events = failure.events[..max(failure.events.size - 1, 0)]
  spec policy = failure.policy
  proved require frees_only_allocated(failure.events)
  claim if has_a_spare(failure) { result is not none }

  if failure.policy.footprint(1) != failure.need() { return none }
  var picker = Picker(failure.need(), key_count: failure.request().block)
  for at, event in reverse failure.earlier_events() {
    invariant every key, free in picker.frees { free == 0 or failures.frees(events, key) }
    invariant every i in at..events.size {
      events[i].action is not :free or picker.frees.get(events[i].block) == Size(i)
    }

    invariant every i in at..events.size {
      if stays(events[i], events, policy) {
        picker.pin is some(pin)
          and pin <= i <= picker.filler
          and (i <= picker.large_filler or not takes_more(events[i], policy))
      }
    }

    // No shape starts among the events so far.
    invariant every first: Pinned {
      if first.is_in(events, policy) and first.start >= at {
        not takes_more(events[first.start], policy)
          and (every second: Pinned { not first.pairs_with(second, events, policy) })
          and if takes_more(events[first.filler], policy) {
            picker.pinned is some(oldest) and oldest.pin <= first.pin
          }
      }
    }

    // No block is freed twice, so no free that has been noted is overwritten.
    prove every i in at + 1..events.size { event.action is not :free or events[i] != event } by {
      lifetimes.frees_once(failure.events, at, i)
    }

    :alloc(size) = event.action else {
      picker.note_free(event.block, at)
      continue
    }

    need = footprint(failure.policy, size)
    if picker.note_request(event.block, at, need) is some(picks) { return picks }
  }

  none
}

// Makes the same picks from a log.
pub fn pick_in_log(found: Found, policy: Policy) -> List<Size>? {
  if policy.footprint(1) != found.request.need * policy.alignment { return none }
  var picker = Picker(found.request.need, key_count: found.log.slot_count())
  for _, part in reverse found.log.parts {
    for at in reverse 0..part.segment.size() {
      (slot, place) = (Size(part.segment.slot(at)), part.first_event + at)
      if not part.segment.is_alloc(at) {
        picker.note_free(slot, place)
      } else if picker.note_request(slot, place, part.segment.need(at)) is some(picks) {
        return picks
      }
    }
  }

  none
}

pub type Spare { pub readonly failure: Failure }
  claim is_spare(@failure)

spec fn is_spare(failure: Failure) -> Bool {
  frees_only_allocated(failure.events) and failure.is_real() and failure.events.size <= 7
}

// Gives the picked events and the request the least sizes and the least region in which they fail.
pub fn Spare.new(whole: Failure, picks: [Size]) -> Spare {
  proved require frees_only_allocated(whole.events)
  claim result.failure.is_cut_from(whole)

  Failure { policy, events, .. } = whole
  blocks: List<Int> = picks.map(at => events[at].block) + [whole.request().block]
  kept = events.filter(event => blocks.has(event.block))

  smallest = footprint(policy, 1)
  larger = u64(smallest - policy.header + 1)
  if footprint(policy, larger) >= 2 * smallest { panic("the heap had a sliver") }
  proof lifetimes.dropping_is_safe(events, 0, block => blocks.has(block))
  short = if kept.size == 5 {
    with_one_freed(kept, policy, larger)
  } else {
    with_two_freed(kept, policy, larger)
  }

  if short.region > whole.region { panic("the region doesn't have to grow") }
  proof {
    cuts.by_dropping(events, 0, block => blocks.has(block))
    cuts.in_turn(short.events, kept, events)
  }

  Spare { failure: short }
}

fn with_one_freed(kept: [Event], policy: Policy, larger: u64) -> Failure {
  proved require frees_only_allocated(kept), is_a_little_larger(larger, policy)
  claim is_spare(result) and result.policy == policy and cuts.is_cut_from(result.events, kept)

  [freed, pin, free, filler, request] = kept else panic("the picks are three lifetimes")
  if free != free_of(freed) { panic("the oldest is freed") }
  events: List<Event> = [
    cut(freed, larger, policy),
    cut(pin, 1, policy),
    free,
    cut(filler, 1, policy),
    cut(request, 1, policy),
  ]

  region: Size = 3 * footprint(policy, 1)
  proof {
    cuts.by_resizing(events, kept)
    lifetimes.comes_in_turn(kept, 1)
    one_leaves_a_sliver(events, policy, larger, region)
  }

  Failure { policy, region, events }
}

fn with_two_freed(kept: [Event], policy: Policy, larger: u64) -> Failure {
  proved require frees_only_allocated(kept), is_a_little_larger(larger, policy)
  claim is_spare(result) and result.policy == policy and cuts.is_cut_from(result.events, kept)

  [low, high, pin, sooner, later, filler, request] = kept else panic("the picks are four lifetimes")
  frees = (free_of(low), free_of(high))
  if frees != (sooner, later) and frees != (later, sooner) { panic("the oldest two are freed") }
  events: List<Event> = [
    cut(low, 1, policy),
    cut(high, 1, policy),
    cut(pin, 1, policy),
    sooner,
    later,
    cut(filler, larger, policy),
    cut(request, 1, policy),
  ]

  region: Size = 2 * footprint(policy, 1) + footprint(policy, larger)
  proof {
    cuts.by_resizing(events, kept)
    lifetimes.comes_in_turn(kept, 1)
    lifetimes.comes_in_turn(kept, 2)
    two_leave_a_sliver(events, policy, larger, region)
  }

  Failure { policy, region, events }
}

fn free_of(request: Event) -> Event { Event { ..request, action: :free } }

// A request for 0 bytes can't grow, but is picked only if it takes as much as one for 1.
fn cut(request: Event, size: u64, policy: Policy) -> Event {
  least = min(size_of(request), size)
  if footprint(policy, least) != footprint(policy, size) { panic("no block has to grow") }
  resized(request, least)
}

spec fn is_a_little_larger(size: u64, policy: Policy) -> Bool {
  policy.need(1) < policy.need(size) < 2 * policy.need(1)
}

// A free takes nothing.
spec fn need_of(event: Event, policy: Policy) -> Int {
  if event.action is :alloc(size) { policy.need(size) } else { 0 }
}

// The filler leaves the larger block's extra bytes, and the rest of the request's are on top.
proof fn one_leaves_a_sliver(events: [Event], policy: Policy, larger: u64, region: Size) {
  spec small = policy.need(1)
  spec large = policy.need(larger)

  require is_a_little_larger(larger, policy), region == 3 * small
  require events.size == 5, events[0].block != events[1].block, events[2] == free_of(events[0])
  require need_of(events[0], policy) == large, need_of(events[1], policy) == small
  require need_of(events[3], policy) == small, need_of(events[4], policy) == small

  claim fails_at_end(events, policy, region)

  freed = Span { start: 0, size: Size(large) }
  pin = Span { start: Size(large), size: Size(small) }
  outcomes.takes_a_step(events, 0, policy, region)
  prove outcome(events[..1], policy, region).blocks == [freed]
  layouts.starts_on_top([freed], policy.fit, small)
  prove outcome(events[..2], policy, region).blocks == [freed, pin]  // The pin goes on top.
  prove outcome(events[..3], policy, region).blocks == [pin]
  nearly_fills(events, pin, policy, region)
}

// The filler takes its extra bytes from the second freed block, and as many are free on top.
proof fn two_leave_a_sliver(events: [Event], policy: Policy, larger: u64, region: Size) {
  spec small = policy.need(1)
  spec large = policy.need(larger)

  require is_a_little_larger(larger, policy), region == 2 * small + large
  require events.size == 7, events[0].block != events[1].block
  require events[2].block != events[0].block, events[2].block != events[1].block
  require (events[3] == free_of(events[0]) and events[4] == free_of(events[1]))
    or (events[3] == free_of(events[1]) and events[4] == free_of(events[0]))
  require every at in 0..3 { need_of(events[at], policy) == small }
  require need_of(events[5], policy) == large, need_of(events[6], policy) == small

  claim fails_at_end(events, policy, region)

  low = Span { start: 0, size: Size(small) }
  high = Span { ..low, start: Size(small) }
  pin = Span { ..low, start: Size(2 * small) }
  outcomes.takes_a_step(events, 0, policy, region)
  prove outcome(events[..1], policy, region).blocks == [low]
  outcomes.takes_a_step(events, 1, policy, region)
  layouts.starts_on_top([low], policy.fit, small)
  prove outcome(events[..2], policy, region).blocks == [low, high]
  outcomes.takes_a_step(events, 2, policy, region)
  layouts.starts_on_top([low, high], policy.fit, small)
  prove outcome(events[..3], policy, region).blocks == [low, high, pin]
  outcomes.takes_a_step(events, 3, policy, region)
  left = if events[3] == free_of(events[0]) { high } else { low }
  prove outcome(events[..4], policy, region).blocks == [left, pin]
  outcomes.takes_a_step(events, 4, policy, region)
  prove outcome(events[..5], policy, region).blocks == [pin]
  nearly_fills(events, pin, policy, region)
}

// With only the pin left, the filler goes below it, and then the request fits on neither side.
proof fn nearly_fills(events: [Event], pin: Span, policy: Policy, region: Size) {
  require events.size >= 2, pin.size > 0

  spec before = outcome(events[..events.size - 2], policy, region)
  spec filled = need_of(events[events.size - 2], policy)

  require before.blocks == [pin], before.refusals == 0
  require need_of(events[events.size - 1], policy) == pin.size
  require 0 < filled < pin.start < filled + pin.size, region == filled + 2 * pin.size

  claim fails_at_end(events, policy, region)

  filler = Span { start: 0, size: Size(filled) }
  layouts.starts_in_hole([pin], policy.fit, filled, Span { start: 0, size: pin.start })
  layouts.starts_on_top([pin, filler], policy.fit, pin.size)
}
