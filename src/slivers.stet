// The shortcut for a request that takes the smallest block.
//
// No freed block leaves a hole that's too small for that. So a block that stays, the filler, has to
// take all but a sliver of a pinned hole. Either the hole is of one larger block, or it's of two
// and the filler is larger. Delta debugging may drop every such set of blocks, so they're picked
// from the whole trace before it starts, and kept as a spare.
import ./cuts
import ./failures { Failure }
import ./free_list { Policy }
import ./lifetimes { frees_only_allocated }
import ./logs { Found }
import ./shortcuts { Picks, footprint, resized, size_of }
import ./traces { Event }

// This is told of the events before the refused request, newest first. A key stands for a block,
// and can be used again once that's freed. Neither a free nor a filler can be the first event, so
// for those, 0 means that there's none.
type Picker {
  smallest: Size,          // What a request for 1 byte needs.
  frees: List<Size>,       // By key.
  pin: Size? = none,       // The oldest block so far that stays.
  filler: Size = 0,        // The newest that stays.
  large_filler: Size = 0,  // The newest larger one that stays.
  pinned: Picks? = none,   // The oldest block so far that's pinned, and freed before that one.
}

fn Picker.new(smallest: Size, key_count: Size) -> Picker {
  Picker { smallest, frees: List.filled(key_count, 0) }
}

fn Picker.note_free(edit self, key: Size, at: Size) { @frees[key] = at }

// If this request starts either shape, returns the places of that shape's events, in order.
fn Picker.note_request(edit self, key: Size, at: Size, need: Size) -> List<Size>? {
  if need < @smallest { return none }
  free = @frees[key]
  if free == 0 {
    @pin = at
    @filler = max(@filler, at)
    if need > @smallest { @large_filler = max(@large_filler, at) }
    return none
  }

  pin = try @pin
  if need > @smallest and pin < free < @filler { return [at, pin, free, @filler] }
  if not pin < free < @large_filler { return none }
  if @pinned is some(other) and other.pin < free {
    (sooner, later) = (min(free, other.free), max(free, other.free))
    return [at, other.freed, other.pin, sooner, later, @large_filler]
  }

  @pinned = Picks { freed: at, pin, free }
  none
}

// Returns none unless the request takes the smallest block, and either shape comes before it.
pub fn pick(failure: Failure) -> List<Size>? {
  if failure.policy.footprint(1) != failure.need() { return none }
  var picker = Picker(failure.need(), key_count: failure.request().block)
  for at, event in reverse failure.earlier_events() {
    :alloc(size) = event.action else {
      picker.note_free(event.block, at)
      continue
    }

    need = footprint(failure.policy, size)
    if picker.note_request(event.block, at, need) is some(picks) { return picks }
  }

  none
}

// Makes the same picks from a log.
pub fn pick_in_log(found: Found, policy: Policy) -> List<Size>? {
  if policy.footprint(1) != found.request.need * policy.alignment { return none }
  var picker = Picker(found.request.need, key_count: found.log.slot_count())
  for _, part in reverse found.log.parts {
    for at in reverse 0..part.segment.size() {
      (slot, place) = (Size(part.segment.slot(at)), part.first_event + at)
      if not part.segment.is_alloc(at) {
        picker.note_free(slot, place)
      } else if picker.note_request(slot, place, part.segment.need(at)) is some(picks) {
        return picks
      }
    }
  }

  none
}

pub type Spare { pub readonly failure: Failure }
  claim frees_only_allocated(@failure.events) and @failure.is_real() and @failure.events.size <= 7

// Gives the picked events and the request the least sizes and the least region in which they fail.
pub fn Spare.new(whole: Failure, picks: [Size]) -> Spare {
  proved require frees_only_allocated(whole.events)
  claim result.failure.is_cut_from(whole)

  Failure { policy, events, .. } = whole
  blocks: List<Int> = picks.map(at => events[at].block) + [whole.request().block]
  kept = events.filter(event => blocks.has(event.block))

  smallest = footprint(policy, 1)
  larger = u64(smallest - policy.header + 1)
  if footprint(policy, larger) >= 2 * smallest { panic("the heap had a sliver") }
  short = if kept.size == 5 {
    with_one_freed(kept, policy, larger)
  } else {
    with_two_freed(kept, policy, larger)
  }

  if short.region > whole.region { panic("the region doesn't have to grow") }
  Spare { failure: short }
}

fn with_one_freed(kept: [Event], policy: Policy, larger: u64) -> Failure {
  [freed, pin, free, filler, request] = kept else panic("the picks are three lifetimes")
  if free != free_of(freed) { panic("the oldest is freed") }
  events: List<Event> = [
    cut(freed, larger, policy),
    cut(pin, 1, policy),
    free,
    cut(filler, 1, policy),
    cut(request, 1, policy),
  ]
  Failure { policy, region: 3 * footprint(policy, 1), events }
}

fn with_two_freed(kept: [Event], policy: Policy, larger: u64) -> Failure {
  [low, high, pin, sooner, later, filler, request] = kept else panic("the picks are four lifetimes")
  frees = (free_of(low), free_of(high))
  if frees != (sooner, later) and frees != (later, sooner) { panic("the oldest two are freed") }
  events: List<Event> = [
    cut(low, 1, policy),
    cut(high, 1, policy),
    cut(pin, 1, policy),
    sooner,
    later,
    cut(filler, larger, policy),
    cut(request, 1, policy),
  ]
  Failure { policy, region: 2 * footprint(policy, 1) + footprint(policy, larger), events }
}

fn free_of(request: Event) -> Event { Event { ..request, action: :free } }

// A request for 0 bytes can't grow, but is picked only if it takes as much as one for 1.
fn cut(request: Event, size: u64, policy: Policy) -> Event {
  least = min(size_of(request), size)
  if footprint(policy, least) != footprint(policy, size) { panic("no block has to grow") }
  resized(request, least)
}
