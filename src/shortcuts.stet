// Picks four of a failure's events that fail by themselves, for when delta debugging is stuck.
//
// A failure has a hole, and the block above it was placed against one that has since been freed. So
// some block that's never freed, the pin, was allocated while another that is freed was held. By
// themselves those two leave a hole below the pin, and a larger request is refused.
import ./failures { Failure }
import ./free_list { Policy }
import ./lifetimes { frees_only_allocated }
import ./logs { Log }
import ./selections { Selection }
import ./traces { Action, Event }

// The places of the freed block's request, the pin's request and the free, which are in that order.
pub data Picks { freed: Size, pin: Size, free: Size }

// This is told of the events before the refused request, newest first. A key stands for a block,
// and can be used again once that's freed.
type Picker { frees: Map<Size, Size> = Map(), pin: Size? = none }

fn Picker.note_free(edit self, key: Size, at: Size) { @frees[key] = at }

// Returns the picks if a pin was allocated during this block's lifetime.
fn Picker.note_request(edit self, key: Size, at: Size) -> Picks? {
  free = @frees.swap_remove(key) else {
    @pin = at
    return none
  }

  pin = try @pin
  if pin < free { Picks { freed: at, pin, free } } else { none }
}

// No size is cut below 1, so a hole can only be made too small for a request that takes more.
pub fn is_open_to(policy: Policy, need: Size) -> Bool {
  claim result == (need > policy.need(1))

  policy.footprint(1) is some(smallest) and need > smallest
}

// Returns the four events, with the least sizes and the least region in which they fail.
pub fn shortcut(failure: Failure) -> Failure {
  require is_open_to(failure.policy, failure.need())
  proved require frees_only_allocated(failure.events)

  Failure { policy, events, .. } = failure
  picks = pick(failure.earlier_events()) else panic("a failure has a pin")
  blocks = [events[picks.freed].block, events[picks.pin].block, failure.request().block]
  [freed, pin, free, request] =
    events.filter(event => blocks.has(event.block)) else panic("the picks are two whole lifetimes")

  (freed_size, pin_size) = (min(size_of(freed), 1), min(size_of(pin), 1))
  size = u64(footprint(policy, freed_size) - policy.header + 1)
  region = footprint(policy, pin_size) + footprint(policy, size)
  if size > size_of(request) or region > failure.region { panic("nothing has to grow") }
  Failure {
    policy,
    region,
    events: [resized(freed, freed_size), resized(pin, pin_size), free, resized(request, size)],
  }
}

fn pick(events: [Event]) -> Picks? {
  var picker = Picker {}
  for at, event in reverse events {
    if event.action is :free {
      picker.note_free(event.block, at)
    } else if picker.note_request(event.block, at) is some(picks) {
      return picks
    }
  }

  none
}

// Makes the same picks from some of a log's blocks.
pub fn pick_in_log(log: Log, blocks: Selection) -> Picks? {
  var picker = Picker {}, block = log.block_count
  for _, part in reverse log.parts {
    for at in reverse 0..part.segment.size() {
      (slot, place) = (Size(part.segment.slot(at)), part.first_event + at)

      // A free that's of no selected block does no harm, since a block's own comes next in its
      // slot.
      if not part.segment.is_alloc(at) {
        picker.note_free(slot, place)
        continue
      }

      block -= 1
      is_selected = blocks.run_from(block) is some(run) and run.start <= block
      if is_selected and picker.note_request(slot, place) is some(picks) { return picks }
    }
  }

  none
}

fn size_of(request: Event) -> u64 {
  :alloc(size) = request.action else panic("it's a request")
  size
}

fn resized(request: Event, size: u64) -> Event { Event { ..request, action: :alloc(size) } }

fn footprint(policy: Policy, size: u64) -> Size {
  policy.footprint(size) else panic("it's no larger than a block that the heap had room for")
}
