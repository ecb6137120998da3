// The order in which Search.drop_lifetimes tries candidates, as a value. That lets a search look
// ahead to the candidates that either answer would lead to.
import ./selections { Selection }

// A pass first tries each portion by itself, and then the trace without each, newest first.
type Stage = keeping | dropping

pub type Pass {
  pub readonly blocks: Selection,  // The shortest trace so far.
  pub readonly portion_count: Size,
  pub readonly blocks_each: Size,
  pub readonly portions: Size,  // Rounding can leave fewer than `portion_count`.
  stage: Stage,
  portion: Size,  // The one that's tried next.
  has_dropped: Bool = false,
}

pub fn Pass.new(take blocks: Selection, portion_count: Size = 2) -> Pass {
  require blocks.count > 0, portion_count > 0

  blocks_each = blocks.count.ceil_div(portion_count)
  portions = blocks.count.ceil_div(blocks_each)
  stage: Stage = if portions > 2 { :keeping } else { :dropping }
  Pass { blocks, portion_count, blocks_each, portions, stage, portion: portions - 1 }
}

pub fn Pass.candidate(self) -> Selection {
  (from, to) = (@portion * @blocks_each, (@portion + 1) * @blocks_each)
  match @stage {
    :keeping => @blocks.only(from, to)
    :dropping => @blocks.without(from, to)
  }
}

// Goes on to the next candidate, once it's known whether this one still fails.
pub fn Pass.after(take self, still_fails: Bool) -> Pass {
  if @stage is :keeping {
    if still_fails { return Pass(@candidate()) }
    if @portion > 0 { return Pass { ..self, portion: @portion - 1 } }
    return Pass { ..self, stage: :dropping, portion: @portions - 1 }
  }

  blocks = if still_fails { @candidate() } else { @blocks }
  has_dropped = @has_dropped or still_fails
  if @portion > 0 {
    return Pass { ..self, blocks, has_dropped, portion: @portion - 1 }
  }

  Pass(blocks, if has_dropped { max(@portion_count / 2, 2) } else { 2 * @portion_count })
}

pub fn Pass.is_starting(self) -> Bool {
  @portion == @portions - 1 and (@stage is :keeping or @portions <= 2)
}

pub fn Pass.keeps_only_the_oldest(self) -> Bool {
  candidate = @candidate()
  candidate == @blocks.only(0, candidate.count)
}

// This is only a rough guide to what's worth replaying early. The blocks that pin the holes are
// mostly recent, so the newest portion often fails by itself, and other candidates seldom do.
pub fn Pass.chance_of_failing(self) -> F64 {
  is_newest_alone = match @stage {
    :keeping => @portion == @portions - 1
    :dropping => @portions == 2 and @portion == 0
  }

  if is_newest_alone { 0.6 } else { 0.1 }
}

// Counts the portions at the start that the candidate leaves as they are.
pub fn Pass.unchanged_portions(self) -> Size {
  if @stage is :dropping { @portion } else { 0 }
}

// The same, but only those in which a Replayer would have checkpoints by now.
pub fn Pass.saved_portions(self) -> Size {
  if @portion < @portions - 1 { @unchanged_portions() } else { 0 }
}
