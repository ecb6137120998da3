// What it means for events to free only blocks that they've allocated, and why cutting a trace in
// the search's ways keeps that true. None of this is compiled.
import ./traces { Event }

// Each block is allocated at most once, and is freed at most once, after that.
pub spec fn frees_only_allocated(events: [Event]) -> Bool {
  every block: Int { is_lifetime(history(events, block)) }
}

pub spec fn history(events: [Event], block: Int) -> [Event] {
  events.filter(event => event.block == block)
}

pub spec fn is_lifetime(history: [Event]) -> Bool {
  history.size <= 2
    and (history.size < 1 or history[0].action is :alloc(_))
    and (history.size < 2 or history[1].action is :free)
}

pub proof fn history_of_join(first: [Event], second: [Event], block: Int) {
  claim history(first + second, block) == history(first, block) + history(second, block)

  filter_join(first, second, event => event.block == block)
}

proof fn history_of_filter(events: [Event], keeps: fn(Int) -> Bool, block: Int) {
  claim history(events.filter(event => keeps(event.block)), block)
    == if keeps(block) { history(events, block) } else { [] }

  if events.size > 0 { history_of_filter(events[..events.size - 1], keeps, block) }
}

// A trace can be cut off anywhere.
pub proof fn cutting_is_safe(events: [Event], end: Int) {
  require frees_only_allocated(events), 0 <= end <= events.size
  claim frees_only_allocated(events[..end])

  prove events == events[..end] + events[end..]
  prove every block: Int { is_lifetime(history(events[..end], block)) } by {
    history_of_join(events[..end], events[end..], block)
    prove is_lifetime(history(events, block))
  }
}

// From any position on, any blocks can be left out.
pub proof fn dropping_is_safe(events: [Event], start: Int, keeps: fn(Int) -> Bool) {
  require frees_only_allocated(events), 0 <= start <= events.size
  claim frees_only_allocated(events[..start] + events[start..].filter(event => keeps(event.block)))

  rest = events[start..].filter(event => keeps(event.block))
  prove events == events[..start] + events[start..]
  prove every block: Int { is_lifetime(history(events[..start] + rest, block)) } by {
    history_of_join(events[..start], events[start..], block)
    history_of_join(events[..start], rest, block)
    history_of_filter(events[start..], keeps, block)
    prove is_lifetime(history(events, block))
  }
}

// An allocation can be replaced by another of the same block.
pub proof fn resizing_is_safe(events: [Event], at: Int, resized: Event) {
  require frees_only_allocated(events), 0 <= at < events.size
  require events[at].action is :alloc(_), resized.action is :alloc(_)
  require resized.block == events[at].block
  claim frees_only_allocated(events[..at] + [resized] + events[at + 1..])

  before = events[..at]
  after = events[at + 1..]
  prove events == before + [events[at]] + after
  prove every block: Int { is_lifetime(history(before + [resized] + after, block)) } by {
    history_of_join(before, [events[at]], block)
    history_of_join(before + [events[at]], after, block)
    history_of_join(before, [resized], block)
    history_of_join(before + [resized], after, block)
    prove is_lifetime(history(events, block))
  }
}
