// Picks four of a failure's events that fail by themselves, for when delta debugging is stuck.
//
// A failure has a hole, and the block above it was placed against one that has since been freed. So
// some block that's never freed, the pin, was allocated while another that is freed was held. By
// themselves those two leave a hole below the pin, and a larger request is refused.
import ./cuts
import ./failures { Failure }
import ./free_list { Policy }
import ./holes { Span }
import ./layouts
import ./lifetimes { frees_only_allocated }
import ./logs { Log }
import ./outcomes { fails_at_end }
import ./selections { Selection }
import ./traces { Action, Event }

// The places of the freed block's request, the pin's request and the free, which are in that order.
pub data Picks { freed: Size, pin: Size, free: Size }

// This is told of the events before the refused request, newest first. A key stands for a block,
// and can be used again once that's freed.
type Picker { frees: Map<Size, Size> = Map(), pin: Size? = none }

fn Picker.note_free(edit self, key: Size, at: Size) { @frees[key] = at }

// Returns the picks if a pin was allocated during this block's lifetime.
fn Picker.note_request(edit self, key: Size, at: Size) -> Picks? {
  free = @frees.swap_remove(key) else {
    @pin = at
    return none
  }

  pin = try @pin
  if pin < free { Picks { freed: at, pin, free } } else { none }
}

// No size is cut below 1, so a hole can only be made too small for a request that takes more.
pub fn is_open_to(policy: Policy, need: Size) -> Bool {
  claim result == (need > policy.need(1))

  policy.footprint(1) is some(smallest) and need > smallest
}

// Returns the four events, with the least sizes and the least region in which they fail.
pub fn shortcut(failure: Failure) -> Failure {
  require is_open_to(failure.policy, failure.need())
  proved require frees_only_allocated(failure.events)
  claim frees_only_allocated(result.events) and result.is_cut_from(failure)
  claim result.is_real() and result.events.size == 4

  Failure { policy, events, .. } = failure
  picks = pick(failure.earlier_events()) else panic("a failure has a pin")
  blocks: List<Int> = [events[picks.freed].block, events[picks.pin].block, failure.request().block]
  kept = events.filter(event => blocks.has(event.block))
  [freed, pin, free, request] = kept else panic("the picks are two lifetimes")
  if free != (Event { block: freed.block, action: :free }) { panic("the older one is freed") }

  (freed_size, pin_size) = (min(size_of(freed), 1), min(size_of(pin), 1))
  size = u64(footprint(policy, freed_size) - policy.header + 1)
  region = footprint(policy, pin_size) + footprint(policy, size)
  if size > size_of(request) or region > failure.region { panic("nothing has to grow") }
  short: List<Event> = [
    resized(freed, freed_size),
    resized(pin, pin_size),
    free,
    resized(request, size),
  ]

  proof {
    lifetimes.dropping_is_safe(events, 0, block => blocks.has(block))
    cuts.by_dropping(events, 0, block => blocks.has(block))
    cuts.by_resizing(short, kept)
    cuts.in_turn(short, kept, events)
    lifetimes.comes_in_turn(kept, 1)
    lifetimes.comes_in_turn(kept, 3)
    leaves_a_hole(short, freed_size, pin_size, size, policy, region)
  }

  Failure { policy, region, events: short }
}

// The pin keeps the freed block's bytes apart from those on top, and the request needs them both.
proof fn leaves_a_hole(
  events: [Event],
  freed: u64,
  pin: u64,
  request: u64,
  policy: Policy,
  region: Size,
) {
  require events.size == 4, events[0].block != events[1].block, events[2].block == events[0].block
  require events[0].action == :alloc(freed), events[1].action == :alloc(pin)
  require events[2].action == :free, events[3].action == :alloc(request)
  require policy.need(freed) < policy.need(request)
  require region == policy.need(pin) + policy.need(request)
  claim fails_at_end(events, policy, region)

  low = Span { start: 0, size: Size(policy.need(freed)) }
  high = Span { start: low.size, size: Size(policy.need(pin)) }
  outcomes.takes_a_step(events, 0, policy, region)
  prove outcomes.outcome(events[..1], policy, region).blocks == [low]
  outcomes.takes_a_step(events, 1, policy, region)
  layouts.starts_on_top([low], policy.fit, high.size)
  prove outcomes.outcome(events[..2], policy, region).blocks == [low, high]
  prove outcomes.outcome(events[..3], policy, region).blocks == [high]
  layouts.starts_on_top([high], policy.fit, policy.need(request))
}

fn pick(events: [Event]) -> Picks? {
  var picker = Picker {}
  for at, event in reverse events {
    if event.action is :free {
      picker.note_free(event.block, at)
    } else if picker.note_request(event.block, at) is some(picks) {
      return picks
    }
  }

  none
}

// Makes the same picks from some of a log's blocks.
pub fn pick_in_log(log: Log, blocks: Selection) -> Picks? {
  var picker = Picker {}, block = log.block_count
  for _, part in reverse log.parts {
    for at in reverse 0..part.segment.size() {
      (slot, place) = (Size(part.segment.slot(at)), part.first_event + at)

      // A free that's of no selected block does no harm, since a block's own comes next in its
      // slot.
      if not part.segment.is_alloc(at) {
        picker.note_free(slot, place)
        continue
      }

      block -= 1
      is_selected = blocks.run_from(block) is some(run) and run.start <= block
      if is_selected and picker.note_request(slot, place) is some(picks) { return picks }
    }
  }

  none
}

pub fn size_of(request: Event) -> u64 {
  :alloc(size) = request.action else panic("it's a request")
  size
}

pub fn resized(request: Event, size: u64) -> Event { Event { ..request, action: :alloc(size) } }

pub fn footprint(policy: Policy, size: u64) -> Size {
  policy.footprint(size) else panic("it's no larger than a block that the heap had room for")
}
