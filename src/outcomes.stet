// What it means to replay events from their start, and for that to fail from scattered space. The
// claims about the search are in these terms. None of this is compiled.
import ./free_list { Answer, Policy, answer }
import ./holes { Span }
import ./layouts { end_of, is_sound, top, total, without_block }
import ./lifetimes { frees_only_allocated }
import ./traces { Block, Event }

pub spec data Outcome {
  blocks: List<Span>,
  held: SpecMap<Block, Span>,  // The same spans, by block.
  peak: Int,
  refusals: Int,
}

pub spec fn outcome(events: [Event], policy: Policy, region: Size) -> Outcome {
  opaque

  claim result.refusals >= 0 and result.peak >= 0

  last = events.last() else return Outcome { blocks: [], held: SpecMap(), peak: 0, refusals: 0 }
  outcome(events[..events.size - 1], policy, region).then(last, policy, region)
}

// A refused request changes nothing, and nor does its free.
pub spec fn Outcome.then(self, event: Event, policy: Policy, region: Size) -> Outcome {
  :alloc(size) = event.action else {
    span = @held.get(event.block) else return self
    blocks = without_block(@blocks, span)
    return Outcome { ..self, blocks, held: @held.without(event.block) }
  }

  :served(span) = answer(@blocks, policy, size, region)
    else return Outcome { ..self, refusals: @refusals + 1 }
  held = @held.with_entry(event.block, span)
  Outcome { ..self, blocks: @blocks + [span], held, peak: max(@peak, end_of(span)) }
}

// Returns none unless the event at this position is a request.
pub spec fn answer_at(events: [Event], at: Int, policy: Policy, region: Size) -> Answer? {
  :alloc(size) = (try events.get(at)).action else return none
  answer(outcome(events[..at], policy, region).blocks, policy, size, region)
}

pub spec fn is_all_served(events: [Event], policy: Policy, region: Size) -> Bool {
  outcome(events, policy, region).refusals == 0
}

// The last request, and no other, is refused, and that's from scattered space.
pub spec fn fails_at_end(events: [Event], policy: Policy, region: Size) -> Bool {
  events.size > 0
    and is_all_served(events[..events.size - 1], policy, region)
    and answer_at(events, events.size - 1, policy, region) is some(:scattered)
}

// Without any one lifetime, no request is refused at all.
pub spec fn needs_every_lifetime(events: [Event], policy: Policy, region: Size) -> Bool {
  every event in events {
    is_all_served(without_lifetime(events, event.block), policy, region)
  }
}

pub spec fn without_lifetime(events: [Event], block: Int) -> [Event] {
  events.filter(event => event.block != block)
}

// The rest of this file is lemmas.

pub proof fn takes_a_step(events: [Event], at: Int, policy: Policy, region: Size) {
  require 0 <= at < events.size
  claim identical(
    outcome(events[..at + 1], policy, region),
    outcome(events[..at], policy, region).then(events[at], policy, region),
  )
}

pub proof fn takes_one_more(events: [Event], event: Event, policy: Policy, region: Size) {
  claim identical(
    outcome(events + [event], policy, region),
    outcome(events, policy, region).then(event, policy, region),
  )
}

pub spec fn Outcome.is_valid(self, region: Int) -> Bool {
  is_sound(@blocks)
    and top(@blocks) <= @peak <= region
    and (every _, span in @held { @blocks.has(span) })
    and every a: Block {
      every b: Block {
        a == b or @held.get(a) is none or @held.get(a) != @held.get(b)
      }
    }
}

// No replay makes blocks overlap, or puts one outside the region.
pub proof fn stays_valid(events: [Event], policy: Policy, region: Size) {
  claim outcome(events, policy, region).is_valid(region)

  if events.last() is some(last) {
    stays_valid(events[..events.size - 1], policy, region)
    step_stays_valid(outcome(events[..events.size - 1], policy, region), last, policy, region)
  }
}

proof fn step_stays_valid(before: Outcome, event: Event, policy: Policy, region: Size) {
  require before.is_valid(region)
  claim before.then(event, policy, region).is_valid(region)

  if event.action is :alloc(size) {
    if answer(before.blocks, policy, size, region) is :served(span) {
      layouts.placing(before.blocks, policy.fit, span)
      prove not before.blocks.has(span)
    }
  } else if before.held.get(event.block) is some(span) {
    layouts.removing(before.blocks, span)
  }
}

pub proof fn refusals_add_up(events: [Event], count: Int, policy: Policy, region: Size) {
  require 0 <= count <= events.size
  decreases events.size - count
  claim outcome(events[..count], policy, region).refusals
    <= outcome(events, policy, region).refusals

  if count < events.size { refusals_add_up(events, count + 1, policy, region) }
}

// A region's size decides whether a request is served, but never where.
pub proof fn in_other_region(events: [Event], policy: Policy, region: Size, other: Size) {
  require is_all_served(events, policy, region), outcome(events, policy, region).peak <= other
  claim identical(outcome(events, policy, other), outcome(events, policy, region))

  if events.size > 0 {
    in_other_region(events[..events.size - 1], policy, region, other)
  }
}

// A block is held only after its request, and if all are served, until its free.
pub proof fn holds_what_was_allocated(events: [Event], block: Block, policy: Policy, region: Size) {
  spec now = outcome(events, policy, region)
  claim if now.held.has(block) {
    any event in events { event.block == block }
  }

  claim if now.refusals == 0
      and lifetimes.history(events, block).last()?.action is some(:alloc(_)) {
    now.held.has(block)
  }

  if events.size > 0 {
    holds_what_was_allocated(events[..events.size - 1], block, policy, region)
  }
}

// Leaving out the lifetimes of refused requests changes nothing else.
pub proof fn dropping_refused(
  events: [Event],
  keeps: fn(Int) -> Bool,
  policy: Policy,
  region: Size,
) {
  require every at, event in events {
    if answer_at(events, at, policy, region) is some(given) {
      keeps(event.block) == (given is :served(_))
    }
  }

  spec whole = outcome(events, policy, region)
  claim identical(outcome(events.filter(event => keeps(event.block)), policy, region), Outcome {
    ..whole,
    refusals: 0,
  })

  claim every block, _ in whole.held { keeps(block) }

  unfold outcome(events, policy, region)
  if events.last() is some(last) {
    earlier = events[..events.size - 1]
    prove every at in 0..earlier.size {
      answer_at(earlier, at, policy, region) == answer_at(events, at, policy, region)
    } by {
      prove earlier[..at] == events[..at]
    }

    dropping_refused(earlier, keeps, policy, region)
    takes_one_more(earlier.filter(event => keeps(event.block)), last, policy, region)
    prove if answer_at(events, earlier.size, policy, region) is some(given) {
      keeps(last.block) == (given is :served(_))
    }
  }
}

// With a lifetime left out, the heap has just that block fewer, until it refuses a request.
proof fn holds_less(events: [Event], block: Block, policy: Policy, region: Size) {
  spec rest = without_lifetime(events, block)
  spec all = outcome(events, policy, region)
  spec fewer = outcome(rest, policy, region)

  require all.refusals == 0, fewer.refusals == 0

  claim total(fewer.blocks) + (all.held.get(block)?.size else 0) <= total(all.blocks)
  claim every other: Block {
    fewer.held.get(other)?.size == if other == block { none } else { all.held.get(other)?.size }
  }

  unfold outcome(events, policy, region)
  if events.last() is some(last) {
    earlier = events[..events.size - 1]
    others = without_lifetime(earlier, block)
    takes_one_more(others, last, policy, region)
    prove rest == if last.block == block { others } else { others + [last] }
    holds_less(earlier, block, policy, region)
    changes_total(others, last, policy, region)
  }
}

proof fn changes_total(events: [Event], event: Event, policy: Policy, region: Size) {
  spec before = outcome(events, policy, region)
  spec after = before.then(event, policy, region)
  claim if after.refusals == before.refusals {
    total(after.blocks)
      == total(before.blocks) + match event.action {
        :alloc(size) => policy.need(size)
        :free => -(before.held.get(event.block)?.size else 0)
      }
  }

  stays_valid(events, policy, region)
  if before.held.get(event.block) is some(span) { layouts.removing(before.blocks, span) }
}

// Every request finds enough free bytes, and all but perhaps the last are served.
spec fn is_never_full(events: [Event], policy: Policy, region: Size) -> Bool {
  is_all_served(events, policy, region) or fails_at_end(events, policy, region)
}

// Leaving a lifetime out of a failure can't make the heap full. So if it then refuses anything, the
// first refusal is from scattered space.
pub proof fn can_only_scatter(events: [Event], block: Block, policy: Policy, region: Size) {
  spec rest = without_lifetime(events, block)

  require is_never_full(events, policy, region)

  claim is_all_served(rest, policy, region)
    or any at in 0..rest.size { fails_at_end(rest[..at + 1], policy, region) }

  if events.last() is some(last) {
    earlier = events[..events.size - 1]
    others = without_lifetime(earlier, block)
    can_only_scatter(earlier, block, policy, region)
    if last.block != block and is_all_served(others, policy, region) {
      holds_less(earlier, block, policy, region)
      stays_valid(events, policy, region)
      layouts.fit_below_top(outcome(events, policy, region).blocks)
      prove is_all_served(rest, policy, region) or fails_at_end(rest, policy, region)
    }
  }
}
