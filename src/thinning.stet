// Drops lifetimes from a long trace, until it's short enough for the plain search to go on with.
// It tries the candidates that the plain search would, and counts the same work for them.
import ./compaction { compact }
import ./endings { Ending }
import ./failures { Failure }
import ./free_list { Policy }
import ./judges { Judge, Pace, Question }
import ./lifetimes { frees_only_allocated }
import ./logs { Found, Log, region_units }
import ./passes { Pass }
import ./selections { Selection }
import ./shrink { Begun, Limits, Shrunk, Work, resume, stop }
import ./traces { Event }

// If the shortcut is to be taken now, there are only the events that it needs, which may not fail
// until their sizes are cut.
pub data Thinned {
  events: List<Size>,  // Each one's index among the trace's events. The last is the request.
  region: Size,        // They fail in this region.
  begun: Begun,
  is_out_of_budget: Bool,  // The first budget, which may be only the allowance.
  replayed: Size,  // How many events were really replayed, which is at most the work's count.
}

// A trace of `few_blocks` or fewer goes to the plain search.
pub data Settings { policy: Policy, region: Size, limits: Limits, few_blocks: Size, pace: Pace }

type Thinning {
  log: Log,
  sources: List<Size>? = none,  // Once the log is compacted, each event's index in the trace.
  pass: Pass,
  ending: Frozen<Ending>,
  has_adopted: Bool = false,
  judge: Judge,
  work: Work,
}

pub fn thin(take found: Found, settings: Settings) -> Thinned {
  claim result.replayed <= result.begun.work.spent <= result.begun.work.budget
  claim result.begun.work.budget == settings.limits.first_budget()
  claim result.region <= result.begun.given_region == settings.region

  Found { log, request, ending, .. } = take found
  Settings { policy, limits, .. } = settings
  units = region_units(policy, settings.region)
  pass = Pass(Selection.all(log.block_count))
  judge = Judge(Question { fit: policy.fit, region: units, need: request.need }, settings.pace)
  var thinning = Thinning {
    log,
    pass,
    ending: Frozen.of(ending),
    judge,
    work: Work(limits.first_budget()),
  }

  var is_out_of_budget = false
  thinning.run(settings.few_blocks) catch _ { is_out_of_budget = true }

  var region = settings.region
  if thinning.has_adopted {
    smallest = thinning.ending.smallest_failing_region(request.need) else panic("it still fails")
    region = smallest * policy.alignment
    if region > settings.region { panic("it fails in the given region or a smaller one") }
  }

  indexes = if is_out_of_budget and limits.has_reserve() and limits.shortcut is some(shortcut) {
    shortcut.needs(thinning.log, thinning.pass.blocks, policy, request.need)
  } else {
    compact(thinning.log, thinning.pass.blocks).sources
  }

  portion_count = thinning.pass.portion_count
  Thinned {
    events: thinning.traced(indexes) + [request.event],
    region,
    begun: Begun { given_region: settings.region, portion_count, work: thinning.work },
    is_out_of_budget,
    replayed: thinning.judge.replayed,
  }
}

// Leaves the rest to the plain search, given the events that are left, with their exact sizes.
pub fn Thinned.finish(self, take events: List<Event>, policy: Policy, limits: Limits) -> Shrunk {
  proved require frees_only_allocated(events), @region <= @begun.given_region
  proved require @begun.work.budget == limits.first_budget()
  claim frees_only_allocated(result.failure.events) and result.keeps_to(limits)
  claim if result.is_minimal { result.failure.is_minimal() }
  claim result.comes_from(Failure { policy, region: @begun.given_region, events }, limits)

  left = Failure { policy, region: @region, events }
  if @is_out_of_budget { stop(left, @begun.work, limits) } else { resume(left, @begun, limits) }
}

fn Thinning.run(edit self, few_blocks: Size) {
  proved require @judge.follows(@log), @judge.replayed <= @work.spent
  claim @judge.replayed <= @work.spent and @work.budget == old @work.budget

  loop {
    invariant @judge.replayed <= @work.spent and @work.budget == old @work.budget

    if @pass.is_starting() {
      if @is_sparse() or @is_too_fine() { @compact() }
      if @pass.blocks.count <= few_blocks or @is_too_fine() { return }
    }

    @work.pay_for_replay(@cost())
    verdict = @judge.decide(@log, @pass, @ending, edit @work)
    if verdict is :still_fails(ending) { (@ending, @has_adopted) = (ending, true) }
    @pass = @pass.after(verdict is :still_fails(_))
  }
}

// Returns what a Replayer would count for the next candidate, with its last request.
fn Thinning.cost(self) -> Size {
  checkpoint = @ending.mark_before(@pass.saved_portions() * @pass.blocks_each)
  @log.event_count(@pass.candidate()) + 1 - checkpoint.events
}

// A pass has a checkpoint for each portion, and each of those has every slot. When that's out of
// proportion to the trace, the plain search's are cheaper. It also makes the last pass.
fn Thinning.is_too_fine(self) -> Bool {
  slots = @pass.portions * @log.slot_count()
  @pass.blocks_each == 1 or @pass.portions > 256 or slots > max(16 * @pass.blocks.count, 1 << 20)
}

// A replay goes past the blocks that were dropped, the frees of earlier ones and the idle events.
// The budget counts none of those, so they have to stay in proportion to the trace.
fn Thinning.is_sparse(self) -> Bool {
  blocks = @pass.blocks
  most = 16 * blocks.count
  blocks.end() - blocks.start() > most or @log.slot_count() > most or @log.idle_count() > most
}

fn Thinning.compact(edit self) {
  compacted = compact(@log, @pass.blocks)
  @sources = @traced(compacted.sources)
  @log = take compacted.log
  @pass = Pass(Selection.all(@log.block_count), @pass.portion_count)
  @judge.forget()
}

// Turns indexes in the log into indexes in the trace.
fn Thinning.traced(self, indexes: [Size]) -> List<Size> {
  sources = @sources else return indexes
  indexes.map(at => sources[at])
}
