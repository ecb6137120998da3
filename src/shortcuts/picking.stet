// Picks a shortcut's events: from a failure on the plain path, and from a log on the quick one.
part of shortcuts

// The indexes of a shortcut's events, in order, except for the refused request.
pub type Picks = List<Size>

// This is told of the events before the refused request, newest first. A key stands for a block,
// and can be used again once that's freed. Neither a free nor a filler can be the first event, so
// for those, 0 means that there's none.
type Picker {
  smallest: Size,            // What a request for 1 byte needs.
  is_for_larger: Bool,       // The refused request needs more than that.
  frees: List<Size>,         // By key.
  pin: Size? = none,         // The oldest block so far that stays.
  filler: Size = 0,          // The newest that stays.
  large_filler: Size = 0,    // The newest larger one that stays.
  hole: PinnedHole? = none,  // The oldest block so far that's pinned, and freed before that one.
}

// The indexes of a freed block's request, the pin's request and the free.
type PinnedHole { start: Size, pin: Size, free: Size }

fn Picker.new(smallest: Size, refused: Size, key_count: Size) -> Picker {
  Picker { smallest, is_for_larger: refused > smallest, frees: List.filled(key_count, 0) }
}

fn Picker.note_free(edit self, key: Size, at: Size) { @frees[key] = at }

// Returns the picks if this request is the first of them.
fn Picker.note_request(edit self, key: Size, at: Size, need: Size) -> Picks? {
  if need < @smallest and not @is_for_larger { return none }
  free = @frees[key]
  if free == 0 {
    @pin = at
    @filler = max(@filler, at)
    if need > @smallest { @large_filler = max(@large_filler, at) }
    return none
  }

  pin = try @pin
  if free <= pin { return none }
  if @is_for_larger { return [at, pin, free] }
  if need > @smallest and free < @filler { return [at, pin, free, @filler] }
  if free >= @large_filler { return none }
  if @hole is some(other) and other.pin < free {
    (sooner, later) = (min(free, other.free), max(free, other.free))
    return [at, other.start, other.pin, sooner, later, @large_filler]
  }

  @hole = PinnedHole { start: at, pin, free }
  none
}

// Makes the picks for the kind of shortcut that suits the failure's request.
fn pick(failure: Failure) -> Picks? {
  spec events = failure.events[..max(failure.events.size - 1, 0)]
  spec policy = failure.policy
  proved require frees_only_allocated(failure.events)
  claim if has_a_shape(failure) { result is not none }

  refused = failure.need()
  smallest = try failure.policy.footprint(1)
  if refused < smallest { return none }
  var picker = Picker(smallest, refused, key_count: failure.request().block)
  for at, event in reverse failure.earlier_events() {
    invariant every key, free in picker.frees { free == 0 or failures.frees(events, key) }
    invariant every i in at..events.size {
      events[i].action is not :free or picker.frees.get(events[i].block) == Size(i)
    }

    invariant every i in at..events.size {
      if stays(events[i], events, policy) {
        picker.pin is some(pin)
          and pin <= i <= picker.filler
          and (i <= picker.large_filler or not takes_more(events[i], policy))
      }
    }

    // No shape starts among the events so far.
    invariant every first: Pinned {
      if not picker.is_for_larger and first.is_in(events, policy) and first.start >= at {
        not takes_more(events[first.start], policy)
          and (every second: Pinned { not first.pairs_with(second, events, policy) })
          and if takes_more(events[first.filler], policy) {
            picker.hole is some(oldest) and oldest.pin <= first.pin
          }
      }
    }

    // No block is freed twice, so no free that has been noted is overwritten.
    prove every i in at + 1..events.size { event.action is not :free or events[i] != event } by {
      lifetimes.frees_once(failure.events, at, i)
    }

    :alloc(size) = event.action else {
      picker.note_free(event.block, at)
      continue
    }

    need = footprint(failure.policy, size)
    if picker.note_request(event.block, at, need) is some(picks) { return picks }
  }

  none
}

// Makes the same picks from some of a log's blocks, for a refused request of this many units.
fn pick_in_log(log: Log, blocks: Selection, policy: Policy, refused: Units) -> Picks? {
  smallest = (try policy.footprint(1)) / policy.alignment
  if refused < smallest { return none }
  var picker = Picker(smallest, refused, key_count: log.slot_count())
  var block = log.block_count, interval = blocks.intervals.size - 1
  for _, part in reverse log.parts {
    for at in reverse 0..part.segment.size() {
      (slot, index) = (Size(part.segment.slot(at)), part.first_event + at)

      // A free that's of no selected block does no harm, since a block's own comes next in its
      // slot.
      if not part.segment.is_alloc(at) {
        picker.note_free(slot, index)
        continue
      }

      block -= 1
      selected = try blocks.intervals.get(interval)
      if block >= selected.end { continue }
      if block == selected.start { interval -= 1 }
      if picker.note_request(slot, index, part.segment.need(at)) is some(picks) { return picks }
    }
  }

  none
}

// The request takes the smallest block, and either shape comes before it.
pub spec fn has_a_shape(failure: Failure) -> Bool {
  request = failure.events.last() else return false
  (events, policy) = (failure.events[..failure.events.size - 1], failure.policy)
  need_of(request, policy) == policy.need(1) and any first: Pinned {
    first.is_in(events, policy)
      and (takes_more(events[first.start], policy)
        or any second: Pinned { first.pairs_with(second, events, policy) })
  }
}

// The indexes of a block's request and free, and of two that stay: one during it, and one after.
spec data Pinned { start: Int, pin: Int, free: Int, filler: Int }

spec fn Pinned.is_in(self, events: [Event], policy: Policy) -> Bool {
  0 <= @start < @pin < @free < @filler < events.size
    and need_of(events[@start], policy) >= policy.need(1)
    and events[@free] == free_of(events[@start])
    and stays(events[@pin], events, policy)
    and stays(events[@filler], events, policy)
}

spec fn Pinned.pairs_with(self, later: Pinned, events: [Event], policy: Policy) -> Bool {
  later.is_in(events, policy)
    and @start < later.start
    and @pin == later.pin
    and @filler == later.filler
    and takes_more(events[@filler], policy)
}

spec fn stays(request: Event, events: [Event], policy: Policy) -> Bool {
  need_of(request, policy) >= policy.need(1) and not failures.frees(events, request.block)
}

spec fn takes_more(request: Event, policy: Policy) -> Bool {
  need_of(request, policy) > policy.need(1)
}
