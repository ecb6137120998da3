// Finds out whether a long trace's candidates still fail. While one core replays the candidate
// that the search is waiting for, the others replay those that it's likeliest to try next.
import ./endings { Ending }
import ./free_list { Fit }
import ./logs { Log }
import ./passes { Pass }
import ./placing { Units }
import ./selections { Selection }
import ./shrink { Work }
import ./tracks { empty_track }
import ./trials { Course, Trial }

// What a candidate has to do: have this need refused, in this region or a smaller one.
pub data Question { fit: Fit, region: Units, need: Units }

pub type Verdict = still_fails(Frozen<Ending>) | gone

pub data Pace {
  cores: Size = 1,
  slice: Size = 1 << 18,                // The guesses are chosen again after this many events.
  least_shared_blocks: Size = 1 << 13,  // A shorter trace isn't worth another core.
}

pub type Judge {
  question: Question,
  pace: Pace,
  trials: Map<Course, Trial> = Map(),  // Those that are under way, and the checkpoints.
  verdicts: Map<Selection, Verdict> = Map(),
  pub readonly replayed: Size = 0,  // How many events have really been replayed.
}

// Each trial, wherever it was copied from, is as a replay of its course from the log's start.
pub spec fn Judge.follows(self, log: Log) -> Bool {
  every course, trial in @trials { @question.is_tried_by(trial, log, course) }
}

spec fn Question.is_tried_by(self, trial: Trial?, log: Log, course: Course) -> Bool {
  given = trial else return true
  given.follows(log, course) and identical(given.start(), empty_track(@fit, @region))
}

pub fn Judge.new(question: Question, pace: Pace) -> Judge {
  claim result.replayed == 0 and every log: Log { result.follows(log) }

  Judge { question, pace }
}

// This has to be called before it's given another log.
pub fn Judge.forget(edit self) {
  claim @replayed == old @replayed and every log: Log { @follows(log) }

  @trials.clear()
  @verdicts.clear()
}

// `ending` is that of the pass's shortest trace so far, and `work` has counted this candidate.
pub fn Judge.decide(
  edit self,
  log: Log,
  pass: Pass,
  ending: Frozen<Ending>,
  edit work: Work,
) -> Verdict {
  proved require @follows(log), @replayed <= work.spent
  claim @follows(log)
  claim @replayed <= work.spent and work.budget == old work.budget
  claim never uses Trial.advance except [Judge.run]

  loop {
    if @known(log, pass, ending) is some(verdict) { return verdict }

    // A candidate's count should cover its replay. If it ever didn't, the rest would be paid for.
    if work.spent == @replayed { work.pay_for_replay(max(@pace.slice, 1)) }
    outlook = @look_ahead(log, pass, ending)
    @drop_trials(log, pass, outlook)
    @take_turns(log, @choose_turns(log, outlook, credit: work.spent - @replayed))
  }
}

fn Judge.take_turns(edit self, log: Log, take chosen: List<Turn>) {
  proved require @follows(log), every turn in chosen { turn.is_planned() }
  claim @follows(log) and @replayed <= old @replayed + most_replayed(chosen)
  claim Judge.finish_all.calls.size == 1

  spec given = chosen
  var turns = chosen
  for at in 0..turns.size {
    invariant @follows(log) and turns.size == given.size
    invariant every i, turn in turns {
      turn.most_events == given[i].most_events
        and turn.has_right_checkpoint()
        and @question.is_tried_by(turn.trial, log, turn.course)
    }

    turns[at].trial = @trials.swap_remove(turns[at].course)
  }

  turns.parallel_each((_, edit turn) => @run(log, edit turn))

  @finish_all(proof_only(log), turns)
}

fn Judge.finish_all(edit self, log: ProofOnly<Log>, take turns: List<Turn>) {
  proved require @follows(log),
    every turn in turns { @question.is_tried_by(turn.trial, log, turn.course) }
  claim @follows(log) and @replayed == old @replayed + turns.sum(turn => turn.replayed)

  for turn in take turns { @finish(log, turn) }
}

spec fn most_replayed(turns: [Turn]) -> Int { turns.sum(turn => turn.most_events) }

// Returns the verdict on the pass's candidate, unless that needs more replaying.
fn Judge.known(edit self, log: Log, pass: Pass, ending: Frozen<Ending>?) -> Verdict? {
  candidate = pass.candidate()
  if @verdicts.get(candidate) is some(verdict) { return verdict }

  // If every block is freed, the free space is in one piece.
  if log.survivor_count(candidate) == 0 { return :gone }
  if not pass.keeps_only_the_oldest() { return none }

  // A higher peak could only make the failure go away.
  prefix = (try ending).of_first(candidate.count)
  verdict = @question.verdict(prefix.ending)
  if verdict is :still_fails(_) and not prefix.is_peak_known { return none }
  @verdicts[candidate] = verdict
  verdict
}

// A point that the search may come to. Its ending is none if a verdict on the way is still open.
type Guess { pass: Pass, ending: Frozen<Ending>?, chance: F64 }

const most_guesses = 48

// Lists the courses that each open verdict needs, with the likeliest to be asked for first. It
// drops the verdicts that the search has left behind.
fn Judge.look_ahead(edit self, log: Log, pass: Pass, ending: Frozen<Ending>) -> List<List<Course>> {
  var guesses: List<Guess> = [Guess { pass, ending, chance: 1.0 }]
  var outlook = List<List<Course>>(), candidates = Set<Selection>()
  is_shared = @pace.cores > 1 and pass.blocks.count >= @pace.least_shared_blocks
  for _ in 0..(if is_shared { most_guesses } else { 1 }) {
    guess = guesses.swap_remove(guesses.find_max_by(guess => guess.chance) else break)
    if outlook.size > 0 and guess.pass.blocks_each == 1 { continue }
    _ = candidates.add(guess.pass.candidate())
    match @known(log, guess.pass, guess.ending) {
      some(:gone) => guesses.push(guess.if_gone(1.0))
      some(:still_fails(next)) => guesses.push(guess.if_still_failing(next, 1.0))
      none => {
        is_waiting = guess.ending is none and guess.pass.keeps_only_the_oldest()
        if not is_waiting { outlook.push(courses_of(guess.pass)) }
        chance = guess.pass.chance_of_failing()
        guesses.push(guess.if_gone(1.0 - chance))
        guesses.push(guess.if_still_failing(none, chance))
      }
    }
  }

  @verdicts.retain((candidate, _) => candidates.has(candidate))
  outlook
}

fn Guess.if_gone(self, chance: F64) -> Guess {
  Guess { pass: @pass.after(still_fails: false), ending: @ending, chance: @chance * chance }
}

fn Guess.if_still_failing(self, take ending: Frozen<Ending>?, chance: F64) -> Guess {
  Guess { pass: @pass.after(still_fails: true), ending, chance: @chance * chance }
}

// The first turn is for the verdict that's wanted now. The others may turn out to be wasted, so
// they only get work that the search has counted and then been spared. That keeps it within its
// budget. The credit is all that has been counted and not yet done.
fn Judge.choose_turns(self, log: Log, outlook: [List<Course>], credit: Size) -> List<Turn> {
  claim most_replayed(result) <= credit and every turn in result { turn.is_planned() }

  first = @next_turn(log, outlook[0], 0)
  owed = Size(log.event_count(outlook[0][outlook[0].size - 1].blocks) + 1 - first.done)

  // All the turns wait for the longest, so none should be much longer than the first.
  first_size = log.event_count(first.course.blocks) - first.done
  slice = first_size.clamp(@pace.slice.ceil_div(8), @pace.slice)
  var guesses = List<Turn>(), left = credit
  for courses in outlook[1..] {
    invariant left + most_replayed(guesses) == credit

    if guesses.size + 1 == @pace.cores or left - owed < slice { break }
    turn = @next_turn(log, courses, slice)
    if first.clashes_with(turn) or guesses.any(other => other.clashes_with(turn)) { continue }
    guesses.push(turn)
    left -= slice
  }

  guesses.insert(0, Turn { ..first, most_events: min(@pace.slice, left) })
  guesses
}

fn Question.verdict(self, take ending: Ending) -> Verdict {
  smallest = ending.smallest_failing_region(@need) else return :gone
  if smallest <= @region { :still_fails(Frozen.of(ending)) } else { :gone }
}

// Lists the checkpoints that lead up to the candidate, one for each portion, and then the
// candidate.
fn courses_of(pass: Pass) -> List<Course> {
  var courses = List<Course>()
  for portions in 1..=pass.unchanged_portions() {
    rank = portions * pass.blocks_each
    courses.push(Course { blocks: pass.blocks.only(0, rank), until: pass.blocks.block_at(rank) })
  }

  candidate = pass.candidate()
  until = max(candidate.end(), courses.last()?.until else 0)
  courses.push(Course { blocks: candidate, until })
  courses
}

// One slice of a trial.
type Turn {
  course: Course,
  checkpoint: Course? = none,  // It starts from a copy of this, if not from its own trial.
  done: Size = 0,              // How many of its events that has replayed.
  is_candidate: Bool,
  most_events: Size,
  trial: Trial? = none,
  replayed: Size = 0,
  verdict: Verdict? = none,
}

spec fn Turn.is_planned(self) -> Bool { @trial is none and @has_right_checkpoint() }

spec fn Turn.has_right_checkpoint(self) -> Bool {
  checkpoint = @checkpoint else return true
  checkpoint.is_start_of(@course)
}

// A turn has its trial to itself while it runs.
fn Turn.clashes_with(self, other: Turn) -> Bool {
  @course == other.course or @course == other.checkpoint or @checkpoint == other.course
}

// Works on the first course that's unfinished, from the trial that has come furthest along it.
fn Judge.next_turn(self, log: Log, courses: [Course], most_events: Size) -> Turn {
  claim result.most_events == most_events and result.is_planned()

  last = courses.size - 1
  next = courses[..last].find_where(course => not @has_finished(log, course)) else last
  var turn = Turn { course: courses[next], is_candidate: next == last, most_events }
  turn.done = @trials.get(turn.course)?.events() else 0
  for course, trial in @trials {
    if trial.events() > turn.done
        and trial.has_finished(log, course)
        and course.leads_to(turn.course) {
      (turn.checkpoint, turn.done) = (course, trial.events())
    }
  }

  turn
}

// Besides those that are wanted, this keeps earlier passes' checkpoints until the present pass has
// made its own, since each of those is then only a short replay away.
fn Judge.drop_trials(edit self, log: Log, pass: Pass, outlook: [List<Course>]) {
  proved require @follows(log)
  claim @follows(log) and @replayed == old @replayed

  wanted = Set.of(outlook.flatten())
  whole = Course { blocks: pass.blocks, until: pass.blocks.end() }
  saved = outlook[0][..outlook[0].size - 1].last_where(course => @has_finished(log, course))
  reached = saved?.until else 0
  @trials.retain((course, trial) => {
    is_ahead = course.until > reached and trial.has_finished(log, course)
    wanted.has(course) or (is_ahead and course.leads_to(whole))
  })
}

fn Judge.has_finished(self, log: Log, course: Course) -> Bool {
  @trials.get(course) is some(trial) and trial.has_finished(log, course)
}

fn Judge.run(self, log: Log, edit turn: Turn) {
  proved require @follows(log),
    turn.has_right_checkpoint(),
    @question.is_tried_by(turn.trial, log, turn.course)
  claim @question.is_tried_by(turn.trial, log, turn.course)
  claim turn.most_events == old turn.most_events and turn.replayed <= turn.most_events
  claim Trial.advance.calls.size == 1
    and last Trial.advance returned count
    and count == turn.replayed

  if turn.checkpoint is some(course) {
    turn.trial = @trials.get(course) else panic("a checkpoint stays while a turn copies it")
    proof if turn.trial is some(saved) { trials.can_go_on(saved, log, course, turn.course) }
  }

  var trial = turn.trial.take() else Trial(@question.fit, @question.region)
  turn.replayed = trial.advance(log, turn.course, turn.most_events)
  if turn.is_candidate and trial.has_finished(log, turn.course) {
    turn.verdict = if trial.is_refused {
      :gone
    } else {
      @question.verdict(trial.ending(log, turn.course.blocks))
    }
  }

  turn.trial = trial
}

fn Judge.finish(edit self, log: ProofOnly<Log>, take turn: Turn) {
  proved require @follows(log), @question.is_tried_by(turn.trial, log, turn.course)
  claim @follows(log) and @question == old @question and @replayed == old @replayed + turn.replayed

  Turn { course, trial, replayed, verdict, .. } = take turn
  @replayed += replayed
  if take verdict is some(known) { @verdicts[course.blocks] = known }
  if take trial is some(paused) { @trials[course] = paused }
}
