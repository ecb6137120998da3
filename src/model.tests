// A slow and obvious heap for the tests to compare with. It shares only types with the real one.
import random
import ./failures { Failure }
import ./free_list { Answer, Fit, Policy }
import ./holes { Span }
import ./traces { Block, Event }

pub type SlowHeap { policy: Policy, region: Size, blocks: List<Span> = [] }

pub fn SlowHeap.new(policy: Policy, region: Size) -> SlowHeap { SlowHeap { policy, region } }

pub fn SlowHeap.allocate(edit self, size: Size) -> Answer {
  need = max(size + @policy.header, 1).round_up(@policy.alignment)
  fitting = @holes().filter(hole => hole.size >= need)
  chosen = match @policy.fit {
    :first => fitting.min_by(hole => hole.start)
    :best => fitting.min_by(hole => (hole.size, hole.start))
    :worst => fitting.min_by(hole => (-hole.size, hole.start))
  }

  top = @blocks.map(block => block.start + block.size).max() else 0
  start = chosen?.start else top
  if start + need > @region {
    return if @region - @blocks.sum(block => block.size) >= need { :scattered } else { :full }
  }

  @blocks.push(Span { start, size: need })
  @blocks.sort_by(block => block.start)
  :served(Span { start, size: need })
}

pub fn SlowHeap.free(edit self, block: Span) {
  @blocks.remove(@blocks.find(block) else panic("freed a block that isn't allocated"))
}

pub fn SlowHeap.holes(self) -> List<Span> {
  var holes = List<Span>(), end = 0
  for block in @blocks {
    if block.start > end { holes.push(Span { start: end, size: block.start - end }) }
    end = block.start + block.size
  }

  holes
}

// Draws from every fit, with and without padding and headers.
pub fn policy_from(edit rng: random.Rng) -> Policy {
  Policy {
    fit: Fit.all[rng.below(3)],
    alignment: [1, 2, 8, 16][rng.below(4)],
    header: [0, 0, 3, 16][rng.below(4)],
  }
}

// Returns the position and the answer of each request that's refused. It panics at a free of a
// block that isn't allocated.
pub fn refusals(events: [Event], policy: Policy, region: Size) -> List<(Size, Answer)> {
  var heap = SlowHeap(policy, region), answers = Map<Block, Answer>()
  var refused = List<(Size, Answer)>()
  for at, event in events {
    match event.action {
      :alloc(size) => {
        answer = heap.allocate(Size(size))
        if answer is not :served(_) { refused.push((at, answer)) }
        answers[event.block] = answer
      }
      :free => {
        answer = answers.swap_remove(event.block) else panic("block {event.block} isn't allocated")
        if answer is :served(span) { heap.free(span) }
      }
    }
  }

  refused
}

pub fn first_scattered(events: [Event], policy: Policy, region: Size) -> Size? {
  refusals(events, policy, region).first_where(((_, answer)) => answer == :scattered)?.0
}

// Checks that only the last event is refused, and from scattered space.
pub fn fails_as_stated(failure: Failure) -> Bool {
  refusals(failure.events, failure.policy, failure.region)
    == [(failure.events.size - 1, Answer.scattered)]
}

pub fn expect_minimal(failure: Failure) {
  expect fails_as_stated(failure)
  expect not fails_as_stated(Failure { ..failure, region: failure.region - 1 })
  for removed in failure.events {
    others = failure.events.filter(event => event.block != removed.block)
    expect first_scattered(others, failure.policy, failure.region) is none
  }
}

// The part has each of its blocks' events up to its own request, in their order, and none asks for
// more than it did.
pub fn expect_part_of(part: Failure, whole: Failure) {
  expect part.policy == whole.policy and part.region <= whole.region
  end = whole.events.find_where(event => event.block == part.request().block)
    else panic("no request")
  blocks = Set.of(part.events.map(event => event.block))
  originals = whole.events[..end + 1].filter(event => blocks.has(event.block))
  expect part.events.size == originals.size
  for at, event in part.events {
    expect event.block == originals[at].block
    match originals[at].action {
      :alloc(limit) => expect event.action is :alloc(size) and size <= limit
      :free => expect event.action == :free
    }
  }
}

pub fn random_events(edit rng: random.Rng, count: Size, max_size: Size) -> List<Event> {
  var events = List<Event>(), allocated = List<Block>(), next_block = 0
  for _ in 0..count {
    if allocated.size > 0 and rng.below(5) < 2 {
      events.push(Event { block: allocated.swap_remove(rng.below(allocated.size)), action: :free })
    } else {
      events.push(Event { block: next_block, action: :alloc(u64(rng.below(max_size + 1))) })
      allocated.push(next_block)
      next_block += 1
    }
  }

  events
}

// Draws traces and settings until the slow heap refuses a request from scattered space, and no
// request before it.
pub fn random_failure(edit rng: random.Rng, count: Size, max_size: Size) -> Failure {
  loop {
    policy = policy_from(edit rng)
    events = random_events(edit rng, count, max_size)
    region = rng.below(count * (max_size + 32) / 8)
    if refusals(events, policy, region) is [(at, :scattered), ..] {
      return Failure { policy, region, events: events[..at + 1] }
    }
  }
}

// Allocates small blocks in batches, and frees most of each, so that hardly any portion can go.
fn random_batches(edit rng: random.Rng, blocks_each: Size, max_size: Size) -> List<Event> {
  var events = List<Event>()
  for first in 0..(2 + rng.below(3)) * blocks_each by blocks_each {
    var blocks = List.filled_by(blocks_each, i => first + i)
    for block in blocks {
      events.push(Event { block, action: :alloc(u64(rng.below(max_size + 1))) })
    }

    if rng.below(2) == 0 { rng.shuffle(edit blocks) }
    for block in blocks {
      if rng.below(8) > 0 { events.push(Event { block, action: :free }) }
    }
  }

  events
}

// Draws batches and settings until a region that's a little too small refuses a request from
// scattered space, and no request before it.
pub fn random_batch_failure(edit rng: random.Rng, blocks_each: Size) -> Failure {
  loop {
    policy = policy_from(edit rng)
    events = random_batches(edit rng, blocks_each, max_size: 3 * policy.alignment)
    region = max(failures.scan(events, policy, 1 << 40).heap.peak - 1 - rng.below(8), 0)
    if refusals(events, policy, region) is [(at, :scattered), ..] {
      return Failure { policy, region, events: events[..at + 1] }
    }
  }
}

// Draws traces until a region refuses a request for the smallest block from scattered space, and no
// request before it. Some have few larger blocks, and some have blocks of 0 bytes.
pub fn random_smallest_failure(edit rng: random.Rng, blocks_each: Size) -> Failure {
  loop {
    policy = Policy { ..policy_from(edit rng), header: [16, 19][rng.below(2)] }
    var events = if rng.below(2) == 0 {
      random_batches(edit rng, blocks_each, max_size: 3 * policy.alignment)
    } else {
      random_events(edit rng, count: 4 * blocks_each, max_size: 3 * policy.alignment)
    }

    rarity = 1 + rng.below(8)
    for edit event in events {
      if event.action is :alloc(_) and rng.below(rarity) > 0 { event.action = :alloc(1) }
    }

    region = max(failures.scan(events, policy, 1 << 40).heap.peak - 1 - rng.below(8), 0)
    if refusals(events, policy, region) is [(at, :scattered), ..] {
      failure = Failure { policy, region, events: events[..at + 1] }
      if not is_larger(failure.request(), policy) { return failure }
    }
  }
}

pub fn is_larger(request: Event, policy: Policy) -> Bool {
  smallest = (1 + policy.header).round_up(policy.alignment)
  request.action is :alloc(size) and Int(size) + policy.header > smallest
}

// The indexes of a block's request and of its free.
type Lifetime { start: Size, end: Size?, is_larger: Bool }

// Tests for the two shapes that README.md gives, among the blocks of at least this size.
pub fn has_either_shape(failure: Failure, least_size: u64 = 1) -> Bool {
  var lives = List<Lifetime>()
  for start, event in failure.events {
    if event.action is :alloc(size) and size >= least_size {
      end = failure.events.find(Event { block: event.block, action: :free })
      lives.push(Lifetime { start, end, is_larger: is_larger(event, failure.policy) })
    }
  }

  if lives.pop()?.start != failure.events.size - 1 { return false }
  staying = lives.filter(life => life.end is none)
  staying.any(first => staying.any(second => {
    freed = lives.filter(life => {
      life.end is some(end) and life.start < first.start < end < second.start
    })

    freed.any(life => life.is_larger) or (freed.size >= 2 and second.is_larger)
  }))
}
