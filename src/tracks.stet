// The plain events that a quick heap has applied, which lets claims about the quick path use the
// same terms as those about the plain one. Sizes are in units. None of this is compiled.
import ./free_list { Answer, Fit, Policy, answer }
import ./layouts { total }
import ./ledgers { Ledger }
import ./lifetimes { frees_only_allocated, history }
import ./outcomes { Outcome, outcome }
import ./placing { Slot, Units }
import ./segments { Step }
import ./traces { Block, Event }

pub spec data Track {
  fit: Fit,
  region: Units,
  events: List<Event>,
  owners: SpecMap<Slot, Block>,  // The block that's in each slot.
  next: Block,
}

pub spec fn empty_track(fit: Fit, region: Units) -> Track {
  Track { fit, region, events: [], owners: SpecMap(), next: 0 }
}

pub spec fn Track.policy(self) -> Policy { Policy { fit: @fit, alignment: 1, header: 0 } }

pub spec fn Track.outcome(self) -> Outcome { outcome(@events, @policy(), @region) }

// Returns none for a free.
pub spec fn Track.answer(self, step: Step) -> Answer? {
  if step.need == 0 { none } else { answer(@outcome().blocks, @policy(), step.need, @region) }
}

// A request that's kept and served starts a lifetime, and the next free of its slot ends that.
pub spec fn Track.then(self, step: Step, keeps: Bool) -> Track {
  opaque

  claim result.fit == @fit and result.region == @region

  if step.need == 0 {
    block = @owners.get(step.slot) else return self
    events = @events + [Event { block, action: :free }]
    return Track { ..self, events, owners: @owners.without(step.slot) }
  }

  if not keeps or @answer(step) is not some(:served(_)) { return self }
  next = Block.of(@next + 1) else return self
  events = @events + [Event { block: @next, action: :alloc(step.need) }]
  Track { ..self, events, owners: @owners.with_entry(step.slot, @next), next }
}

pub spec fn Track.along(self, steps: [Step], from: Int, to: Int, keeps: Bool) -> Track {
  decreases to - from
  claim result.fit == @fit and result.region == @region

  if not 0 <= from < to <= steps.size { return self }
  @along(steps, from, to - 1, keeps).then(steps[to - 1], keeps)
}

// A heap with this ledger is just as a replay of the track's events from their start leaves it.
pub spec fn Track.is_true_of(self, ledger: Ledger, peak: Int) -> Bool {
  opaque

  now = @outcome()
  frees_only_allocated(@events)
    and now.refusals == 0
    and now.blocks == ledger.blocks
    and now.peak == peak
    and (every event in @events { event.block < @next })
    and (every slot: Slot { @owners.has(slot) == ledger.held.has(slot) })
    and every slot, block in @owners {
      block < @next
        and now.held.get(block) == ledger.held.get(slot)
        and history(@events, block).size == 1
    }
}

pub proof fn what_is_true(track: Track, ledger: Ledger, peak: Int) {
  require track.is_true_of(ledger, peak)
  claim frees_only_allocated(track.events) and track.outcome().refusals == 0
  claim track.outcome().blocks == ledger.blocks and track.outcome().peak == peak
  claim layouts.top(ledger.blocks) <= peak <= track.region

  outcomes.stays_valid(track.events, track.policy(), track.region)
}

pub proof fn starting(fit: Fit, region: Units) {
  claim empty_track(fit, region).is_true_of(ledgers.empty_ledger(), 0)
}

pub proof fn requesting(
  track: Track,
  before: Ledger,
  peak: Int,
  step: Step,
  after: Ledger,
  end: Units?,
) {
  spec next = track.then(step, true)

  require track.is_true_of(before, peak), before.can_request(step.slot, step.need, track.region)
  require before.leads_to(after, track.fit, step.slot, step.need, track.region, end)
  require end is none or track.next < 1 << 56

  claim (end is none) == (track.answer(step) is not some(:served(_)))
  claim if end is some(given) {
    next.is_true_of(after, max(peak, given))
      and next.next == track.next + 1
      and next.events.size == track.events.size + 1
      and total(after.blocks) == total(before.blocks) + step.need
  }

  unfold track.is_true_of(before, peak)
  unfold track.then(step, true)
  unfold track.policy().need(step.need)
  if end is some(given) {
    event = Event { block: track.next, action: :alloc(step.need) }
    outcomes.takes_one_more(track.events, event, track.policy(), track.region)
    filter_none(track.events, other => other.block == track.next)
    lifetimes.one_more_is_safe(track.events, event)
    unfold next.is_true_of(after, max(peak, given))
  }
}

pub proof fn freeing(track: Track, before: Ledger, peak: Int, slot: Slot, keeps: Bool) {
  spec next = track.then(Step { slot, need: 0 }, keeps)

  require track.is_true_of(before, peak), before.is_valid(), before.held.has(slot)

  claim next.is_true_of(before.without(slot), peak)
  claim next.next == track.next and next.events.size == track.events.size + 1

  unfold track.is_true_of(before, peak)
  unfold track.then(Step { slot, need: 0 }, keeps)
  if track.owners.get(slot) is some(block) {
    event = Event { block, action: :free }
    outcomes.takes_one_more(track.events, event, track.policy(), track.region)
    lifetimes.one_more_is_safe(track.events, event)
    prove every other, owner in track.owners { other == slot or owner != block }
    unfold next.is_true_of(before.without(slot), peak)
  }
}

// A free of an empty slot does nothing, and nor does a request that isn't kept.
pub proof fn skipping(track: Track, ledger: Ledger, peak: Int, step: Step, keeps: Bool) {
  require track.is_true_of(ledger, peak), not ledger.held.has(step.slot)
  claim if step.need == 0 or not keeps { identical(track.then(step, keeps), track) }
}
