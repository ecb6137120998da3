// Gives a shortcut's events the least sizes and the least region in which they fail, and proves
// that they do.
part of shortcuts

// Leaves just the picked lifetimes and the request, which may not fail until their sizes are cut.
fn only_picks(whole: Failure, picks: Picks) -> Failure {
  proved require frees_only_allocated(whole.events)
  claim frees_only_allocated(result.events) and result.is_cut_from(whole)

  Failure { policy, region, events } = whole
  blocks: List<Int> = picks.map(at => events[at].block) + [whole.request().block]
  proof lifetimes.dropping_is_safe(events, 0, block => blocks.has(block))
  proof cuts.by_dropping(events, 0, block => blocks.has(block))
  Failure { policy, region, events: events.filter(event => blocks.has(event.block)) }
}

spec fn is_short(failure: Failure) -> Bool {
  frees_only_allocated(failure.events) and failure.is_real() and failure.events.size <= 7
}

fn cut_for_larger(picked: Failure) -> Failure {
  proved require frees_only_allocated(picked.events)
  claim is_short(result) and result.is_cut_from(picked) and result.events.size == 4

  policy = picked.policy
  [freed, pin, free, request] = picked.events else panic("the picks are two lifetimes")
  if free != free_of(freed) { panic("the older one is freed") }

  (freed_size, pin_size) = (min(size_of(freed), 1), min(size_of(pin), 1))
  size = u64(footprint(policy, freed_size) - policy.header + 1)
  region = footprint(policy, pin_size) + footprint(policy, size)
  if size > size_of(request) or region > picked.region { panic("nothing has to grow") }
  events: List<Event> = [
    resized(freed, freed_size),
    resized(pin, pin_size),
    free,
    resized(request, size),
  ]

  proof {
    cuts.by_resizing(events, picked.events)  // Only their sizes have changed.
    lifetimes.comes_in_turn(picked.events, 1)
    lifetimes.comes_in_turn(picked.events, 3)
    leaves_a_hole(events, freed_size, pin_size, size, policy, region)
  }

  Failure { policy, region, events }
}

fn cut_for_smallest(picked: Failure) -> Failure {
  proved require frees_only_allocated(picked.events)
  claim is_short(result) and result.is_cut_from(picked)

  policy = picked.policy
  smallest = footprint(policy, 1)
  larger = u64(smallest - policy.header + 1)
  if footprint(policy, larger) >= 2 * smallest { panic("the heap had a sliver") }
  short = if picked.events.size == 5 {
    with_one_freed(picked.events, policy, larger)
  } else {
    with_two_freed(picked.events, policy, larger)
  }

  if short.region > picked.region { panic("the region doesn't have to grow") }
  short
}

fn with_one_freed(kept: [Event], policy: Policy, larger: u64) -> Failure {
  proved require frees_only_allocated(kept), is_a_little_larger(larger, policy)
  claim is_short(result) and result.policy == policy and cuts.is_cut_from(result.events, kept)

  [freed, pin, free, filler, request] = kept else panic("the picks are three lifetimes")
  if free != free_of(freed) { panic("the oldest is freed") }
  events: List<Event> = [
    cut(freed, larger, policy),
    cut(pin, 1, policy),
    free,
    cut(filler, 1, policy),
    cut(request, 1, policy),
  ]

  region: Size = 3 * footprint(policy, 1)
  proof {
    cuts.by_resizing(events, kept)
    lifetimes.comes_in_turn(kept, 1)
    one_leaves_a_sliver(events, policy, larger, region)
  }

  Failure { policy, region, events }
}

fn with_two_freed(kept: [Event], policy: Policy, larger: u64) -> Failure {
  proved require frees_only_allocated(kept), is_a_little_larger(larger, policy)
  claim is_short(result) and result.policy == policy and cuts.is_cut_from(result.events, kept)

  [low, high, pin, sooner, later, filler, request] = kept else panic("the picks are four lifetimes")
  frees = (free_of(low), free_of(high))
  if frees != (sooner, later) and frees != (later, sooner) { panic("the oldest two are freed") }
  events: List<Event> = [
    cut(low, 1, policy),
    cut(high, 1, policy),
    cut(pin, 1, policy),
    sooner,
    later,
    cut(filler, larger, policy),
    cut(request, 1, policy),
  ]

  region: Size = 2 * footprint(policy, 1) + footprint(policy, larger)
  proof {
    cuts.by_resizing(events, kept)
    lifetimes.comes_in_turn(kept, 1)
    lifetimes.comes_in_turn(kept, 2)
    two_leave_a_sliver(events, policy, larger, region)
  }

  Failure { policy, region, events }
}

fn free_of(request: Event) -> Event { Event { ..request, action: :free } }

fn size_of(request: Event) -> u64 {
  :alloc(size) = request.action else panic("it's a request")
  size
}

fn resized(request: Event, size: u64) -> Event { Event { ..request, action: :alloc(size) } }

fn footprint(policy: Policy, size: u64) -> Size {
  policy.footprint(size) else panic("it's no larger than a block that the heap had room for")
}

// A request for 0 bytes can't grow, but is picked only if it takes as much as one for 1.
fn cut(request: Event, size: u64, policy: Policy) -> Event {
  least = min(size_of(request), size)
  if footprint(policy, least) != footprint(policy, size) { panic("no block has to grow") }
  resized(request, least)
}

spec fn is_a_little_larger(size: u64, policy: Policy) -> Bool {
  policy.need(1) < policy.need(size) < 2 * policy.need(1)
}

// A free takes nothing.
spec fn need_of(event: Event, policy: Policy) -> Int {
  if event.action is :alloc(size) { policy.need(size) } else { 0 }
}

// The pin keeps the freed block's bytes apart from those on top, and the request needs them both.
proof fn leaves_a_hole(
  events: [Event],
  freed: u64,
  pin: u64,
  request: u64,
  policy: Policy,
  region: Size,
) {
  require events.size == 4, events[0].block != events[1].block, events[2].block == events[0].block
  require events[0].action == :alloc(freed), events[1].action == :alloc(pin)
  require events[2].action == :free, events[3].action == :alloc(request)
  require policy.need(freed) < policy.need(request)
  require region == policy.need(pin) + policy.need(request)
  claim fails_at_end(events, policy, region)

  low = Span { start: 0, size: Size(policy.need(freed)) }
  high = Span { start: low.size, size: Size(policy.need(pin)) }
  outcomes.takes_a_step(events, 0, policy, region)
  prove outcome(events[..1], policy, region).blocks == [low]
  outcomes.takes_a_step(events, 1, policy, region)
  layouts.starts_on_top([low], policy.fit, high.size)
  prove outcome(events[..2], policy, region).blocks == [low, high]  // The pin goes on top.
  prove outcome(events[..3], policy, region).blocks == [high]
  layouts.starts_on_top([high], policy.fit, policy.need(request))
}

// The filler leaves the larger block's extra bytes, and the rest of the request's are on top.
proof fn one_leaves_a_sliver(events: [Event], policy: Policy, larger: u64, region: Size) {
  spec small = policy.need(1)
  spec large = policy.need(larger)

  require is_a_little_larger(larger, policy), region == 3 * small
  require events.size == 5, events[0].block != events[1].block, events[2] == free_of(events[0])
  require need_of(events[0], policy) == large, need_of(events[1], policy) == small
  require need_of(events[3], policy) == small, need_of(events[4], policy) == small

  claim fails_at_end(events, policy, region)

  freed = Span { start: 0, size: Size(large) }
  pin = Span { start: Size(large), size: Size(small) }
  outcomes.takes_a_step(events, 0, policy, region)
  prove outcome(events[..1], policy, region).blocks == [freed]
  layouts.starts_on_top([freed], policy.fit, small)
  prove outcome(events[..2], policy, region).blocks == [freed, pin]  // The pin goes on top.
  prove outcome(events[..3], policy, region).blocks == [pin]         // The free leaves the hole.
  nearly_fills(events, pin, policy, region)
}

// The filler takes its extra bytes from the second freed block, and as many are free on top.
proof fn two_leave_a_sliver(events: [Event], policy: Policy, larger: u64, region: Size) {
  spec small = policy.need(1)
  spec large = policy.need(larger)

  require is_a_little_larger(larger, policy), region == 2 * small + large
  require events.size == 7, events[0].block != events[1].block
  require events[2].block != events[0].block, events[2].block != events[1].block
  require (events[3] == free_of(events[0]) and events[4] == free_of(events[1]))
    or (events[3] == free_of(events[1]) and events[4] == free_of(events[0]))
  require every at in 0..3 { need_of(events[at], policy) == small }
  require need_of(events[5], policy) == large, need_of(events[6], policy) == small

  claim fails_at_end(events, policy, region)

  low = Span { start: 0, size: Size(small) }
  high = Span { ..low, start: Size(small) }
  pin = Span { ..low, start: Size(2 * small) }
  outcomes.takes_a_step(events, 0, policy, region)
  prove outcome(events[..1], policy, region).blocks == [low]
  outcomes.takes_a_step(events, 1, policy, region)
  layouts.starts_on_top([low], policy.fit, small)
  prove outcome(events[..2], policy, region).blocks == [low, high]
  outcomes.takes_a_step(events, 2, policy, region)
  layouts.starts_on_top([low, high], policy.fit, small)
  prove outcome(events[..3], policy, region).blocks == [low, high, pin]
  outcomes.takes_a_step(events, 3, policy, region)
  left = if events[3] == free_of(events[0]) { high } else { low }
  prove outcome(events[..4], policy, region).blocks == [left, pin]
  outcomes.takes_a_step(events, 4, policy, region)
  prove outcome(events[..5], policy, region).blocks == [pin]
  nearly_fills(events, pin, policy, region)
}

// With only the pin left, the filler goes below it, and then the request fits on neither side.
proof fn nearly_fills(events: [Event], pin: Span, policy: Policy, region: Size) {
  require events.size >= 2, pin.size > 0

  spec before = outcome(events[..events.size - 2], policy, region)
  spec filled = need_of(events[events.size - 2], policy)

  require before.blocks == [pin], before.refusals == 0
  require need_of(events[events.size - 1], policy) == pin.size
  require 0 < filled < pin.start < filled + pin.size, region == filled + 2 * pin.size

  claim fails_at_end(events, policy, region)

  filler = Span { start: 0, size: Size(filled) }
  layouts.starts_in_hole([pin], policy.fit, filled, Span { start: 0, size: pin.start })
  layouts.starts_on_top([pin, filler], policy.fit, pin.size)
}
