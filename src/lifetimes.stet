// What it means for events to free only blocks that they've allocated, and why dropping lifetimes
// keeps that true. None of this is compiled.
import ./traces { Event }

// Each block is allocated at most once, and is freed at most once, after that.
pub spec fn frees_only_allocated(events: [Event]) -> Bool {
  every block: Int { is_lifetime(history(events, block)) }
}

pub spec fn history(events: [Event], block: Int) -> [Event] {
  events.filter(event => event.block == block)
}

spec fn is_lifetime(history: [Event]) -> Bool {
  history.size <= 2
    and (history.size < 1 or history[0].action is :alloc(_))
    and (history.size < 2 or history[1].action is :free)
}

proof fn history_of_filter(events: [Event], keeps: fn(Int) -> Bool, block: Int) {
  claim history(events.filter(event => keeps(event.block)), block)
    == if keeps(block) { history(events, block) } else { [] }

  if events.size > 0 { history_of_filter(events[..events.size - 1], keeps, block) }
}

// From any position on, any blocks can be left out.
pub proof fn dropping_is_safe(events: [Event], start: Int, keeps: fn(Int) -> Bool) {
  require frees_only_allocated(events), 0 <= start <= events.size
  claim frees_only_allocated(events[..start] + events[start..].filter(event => keeps(event.block)))

  rest = events[start..].filter(event => keeps(event.block))
  prove every block: Int { is_lifetime(history(events[..start] + rest, block)) } by {
    history_of_filter(events[start..], keeps, block)
  }
}

// A request's block is new, and a free's has had just its request.
pub proof fn comes_in_turn(events: [Event], at: Int) {
  require frees_only_allocated(events), 0 <= at < events.size

  spec earlier = history(events[..at], events[at].block)
  claim if events[at].action is :free {
    earlier.size == 1 and earlier[0].action is :alloc(_)
  } else {
    earlier.size == 0 and every event in events[..at] { event.block != events[at].block }
  }
}

pub proof fn frees_once(events: [Event], at: Int, later: Int) {
  require frees_only_allocated(events), 0 <= at < later < events.size
  claim events[at].action is not :free or events[later] != events[at]

  comes_in_turn(events, at)
}

pub proof fn history_grows(events: [Event], at: Int) {
  require 0 <= at < events.size
  claim every block: Int {
    history(events[..at + 1], block).size
      == history(events[..at], block).size + Int(block == events[at].block)
  }
}

// Every block that these events name has a request among them.
pub proof fn has_a_request(events: [Event], at: Int) {
  require frees_only_allocated(events), 0 <= at < events.size
  claim any i in 0..at + 1 {
    events[i].block == events[at].block and events[i].action is :alloc(_)
  }

  comes_in_turn(events, at)
}

pub proof fn one_more_is_safe(events: [Event], event: Event) {
  require frees_only_allocated(events)
  require history(events, event.block).size == Int(event.action is :free)
  claim frees_only_allocated(events + [event])
  claim every block: Int {
    history(events + [event], block).size == history(events, block).size + Int(block == event.block)
  }
}
