// What it means for a short trace to be made of another's events. None of this is compiled.
import ./traces { Event }

// The part has some of the whole's events, in their order, and none asks for more than it did.
pub spec fn is_cut_from(part: [Event], whole: [Event]) -> Bool {
  decreases whole.size

  last = part.last() else return true
  original = whole.last() else return false
  earlier = whole[..whole.size - 1]
  is_cut_from(part, earlier)
    or (stands_for(last, original) and is_cut_from(part[..part.size - 1], earlier))
}

pub spec fn stands_for(event: Event, original: Event) -> Bool {
  event.block == original.block and match original.action {
    :alloc(limit) => event.action is :alloc(size) and size <= limit
    :free => event.action is :free
  }
}

pub proof fn by_resizing(part: [Event], whole: [Event]) {
  require part.size == whole.size, every at, event in part { stands_for(event, whole[at]) }
  claim is_cut_from(part, whole)

  if part.size > 0 { by_resizing(part[..part.size - 1], whole[..whole.size - 1]) }
}

// From any position on, any blocks can be left out.
pub proof fn by_dropping(events: [Event], start: Int, keeps: fn(Int) -> Bool) {
  require 0 <= start <= events.size
  claim is_cut_from(events[..start] + events[start..].filter(event => keeps(event.block)), events)

  if start < events.size { by_dropping(events[..events.size - 1], start, keeps) }
}

pub proof fn by_ending_early(events: [Event], count: Int) {
  require 0 <= count <= events.size
  claim is_cut_from(events[..count], events)

  if count < events.size { by_ending_early(events[..events.size - 1], count) }
}

pub proof fn in_turn(part: [Event], middle: [Event], whole: [Event]) {
  require is_cut_from(part, middle), is_cut_from(middle, whole)
  decreases whole.size
  claim is_cut_from(part, whole)

  if part.size > 0 and middle.size > 0 and whole.size > 0 {
    (earlier, before) = (whole[..whole.size - 1], middle[..middle.size - 1])
    if is_cut_from(middle, earlier) {
      in_turn(part, middle, earlier)
    } else if is_cut_from(part, before) {
      in_turn(part, before, earlier)
    } else {
      in_turn(part[..part.size - 1], before, earlier)
    }
  }
}
