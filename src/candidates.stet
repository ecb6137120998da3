// The smaller traces that the search tries.
import ./cuts
import ./lifetimes { dropping_is_safe, frees_only_allocated }
import ./outcomes { without_lifetime }
import ./traces { Block, Event }

// A changed copy of some events. The part before the change isn't copied, so a candidate costs as
// little to make as it does to replay from a checkpoint.
pub type Candidate {
  pub readonly kept: Size,  // How many events at the start are the same as before.
  pub readonly rest: List<Event>,
}

pub spec fn Candidate.applied_to(self, events: [Event]) -> [Event] {
  events[..min(@kept, events.size)] + @rest
}

pub spec fn Candidate.frees_only_allocated(self, events: [Event]) -> Bool {
  @kept <= events.size and frees_only_allocated(@applied_to(events))
}

pub spec fn Candidate.is_cut_from(self, events: [Event]) -> Bool {
  cuts.is_cut_from(@applied_to(events), events)
}

// The blocks from first to last, of which the first is allocated by the event at start.
pub data Portion { start: Size, first: Block, last: Block }

fn Portion.has(self, block: Int) -> Bool { @first <= block <= @last }

// Each request has a portion to itself.
pub spec fn are_lifetimes(portions: [Portion], events: [Event]) -> Bool {
  every at, event in events {
    event.action is :free or any portion in portions {
      portion.start == at and portion.first == event.block and portion.last == event.block
    }
  }
}

// Divides the blocks that these events allocate into portions of at most this many, oldest first.
pub fn portions(events: [Event], blocks_each: Size) -> List<Portion> {
  require blocks_each > 0
  claim if blocks_each == 1 { are_lifetimes(result, events) }
  claim result.size <= events.size

  var found = List<Portion>(), room = 0
  for at, event in events {
    invariant if blocks_each == 1 { room == 0 and are_lifetimes(found, events[..at]) }

    if event.action is :free { continue }
    if room == 0 {
      found.push(Portion { start: at, first: event.block, last: event.block })
      room = blocks_each
    }

    found[found.size - 1].last = event.block
    room -= 1
  }

  found
}

// Drops the whole lifetime of each of a portion's blocks.
pub fn without(events: [Event], portion: Portion) -> Candidate {
  proved require frees_only_allocated(events)
  claim result.frees_only_allocated(events) and result.is_cut_from(events)
  claim if portion.first == portion.last and events.get(portion.start) is some(request) {
    if request.block == portion.first and request.action is :alloc(_) {
      result.applied_to(events) == without_lifetime(events, portion.first)
    }
  } by {
    if portion.start < events.size { lifetimes.comes_in_turn(events, portion.start) }
  }

  claim result.kept == portion.start

  rest = events[portion.start..].filter(event => not portion.has(event.block))
  proof dropping_is_safe(events, portion.start, block => not portion.has(block))
  proof cuts.by_dropping(events, portion.start, block => not portion.has(block))
  Candidate { kept: portion.start, rest }
}

// Drops every lifetime but the portion's and the last event's.
pub fn only(events: [Event], portion: Portion) -> Candidate {
  proved require frees_only_allocated(events)
  claim result.frees_only_allocated(events) and result.is_cut_from(events)

  request = events[events.size - 1].block
  rest = events.filter(event => portion.has(event.block) or event.block == request)
  proof dropping_is_safe(events, 0, block => portion.has(block) or block == request)
  proof cuts.by_dropping(events, 0, block => portion.has(block) or block == request)
  Candidate { kept: 0, rest }
}

// Lowers the size that the allocation at this position asks for.
pub fn resized(events: [Event], at: Size, size: u64) -> Candidate {
  proved require events.get(at)?.action is some(:alloc(limit)) and size <= limit
  proved require frees_only_allocated(events)
  claim result.frees_only_allocated(events) and result.is_cut_from(events)
  claim result.applied_to(events).get(at)?.action == :alloc(size)

  var rest = copy events[at..]
  rest[0].action = :alloc(size)
  proof cuts.by_resizing(events[..at] + rest, events)
  Candidate { kept: at, rest }
}

// Changes nothing, to find how small a region the events need.
pub fn unchanged(events: [Event]) -> Candidate {
  require events.size > 0
  proved require frees_only_allocated(events)
  claim result.frees_only_allocated(events) and result.is_cut_from(events)

  proof cuts.by_resizing(events, events)
  Candidate { kept: events.size - 1, rest: copy events[events.size - 1..] }
}
