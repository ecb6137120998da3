// Finds out whether a long trace's candidates still fail.
import ./endings { Ending }
import ./free_list { Fit }
import ./logs { Log }
import ./passes { Pass }
import ./placing { Units }
import ./selections { Selection }
import ./trials { Course, Trial }

// What a candidate has to do: have this need refused, in this region or a smaller one.
pub data Question { fit: Fit, region: Units, need: Units }

pub type Verdict = still_fails(Frozen<Ending>) | gone

// Trials go this many events at a time.
pub data Pace { slice: Size = 1 << 18 }

pub type Judge {
  question: Question,
  pace: Pace,
  trials: Map<Course, Trial> = Map(),  // Those that are under way, and the pass's checkpoints.
  verdicts: Map<Selection, Verdict> = Map(),
  pub readonly replayed: Size = 0,  // How many events have really been replayed.
}

pub fn Judge.new(question: Question, pace: Pace) -> Judge { Judge { question, pace } }

// This has to be called before it's given another log.
pub fn Judge.forget(edit self) {
  @trials.clear()
  @verdicts.clear()
}

// `ending` is that of the pass's shortest trace so far.
pub fn Judge.decide(edit self, log: Log, pass: Pass, ending: Ending) -> Verdict {
  if @without_replay(log, pass, ending) is some(verdict) { return verdict }
  candidate = pass.candidate()
  courses = courses_of(pass)
  @trials.retain((course, _) => courses.has(course))
  loop {
    if @verdicts.swap_remove(candidate) is some(verdict) { return verdict }
    var job = @next_job(log, courses, @pace.slice)
    job.trial = @trials.swap_remove(job.course)
    @run(log, edit job)
    @finish(job)
  }
}

fn Judge.without_replay(self, log: Log, pass: Pass, ending: Ending) -> Verdict? {
  // If every block is freed, the free space is in one piece.
  candidate = pass.candidate()
  if log.survivor_count(candidate) == 0 { return :gone }
  if candidate != pass.blocks.only(0, candidate.count) { return none }

  // A higher peak could only make the failure go away.
  prefix = ending.of_first(candidate.count)
  verdict = @question.verdict(prefix.ending)
  if verdict is :gone or prefix.is_peak_known { verdict } else { none }
}

fn Question.verdict(self, take ending: Ending) -> Verdict {
  smallest = ending.smallest_failing_region(@need) else return :gone
  if smallest <= @region { :still_fails(Frozen.of(ending)) } else { :gone }
}

// Lists the checkpoints that lead up to the candidate, one for each portion, and then the
// candidate.
fn courses_of(pass: Pass) -> List<Course> {
  var courses = List<Course>()
  for portions in 1..=pass.unchanged_portions() {
    rank = portions * pass.blocks_each
    courses.push(Course { blocks: pass.blocks.only(0, rank), until: pass.blocks.block_at(rank) })
  }

  candidate = pass.candidate()
  courses.push(Course { blocks: candidate, until: candidate.end() })
  courses
}

// One slice of a trial.
type Job {
  course: Course,
  checkpoint: Course?,  // What it starts from, if it hasn't started.
  is_candidate: Bool,
  most_events: Size,
  trial: Trial? = none,
  replayed: Size = 0,
  verdict: Verdict? = none,
}

fn Judge.next_job(self, log: Log, courses: [Course], most_events: Size) -> Job {
  last = courses.size - 1
  next = courses[..last].find_where(course => not @has_finished(log, course)) else last
  checkpoint = if next > 0 { courses[next - 1] } else { none }
  Job { course: courses[next], checkpoint, is_candidate: next == last, most_events }
}

fn Judge.has_finished(self, log: Log, course: Course) -> Bool {
  @trials.get(course) is some(trial) and trial.has_finished(log, course)
}

fn Judge.run(self, log: Log, edit job: Job) {
  var trial = job.trial.take() else @start_from(job.checkpoint)
  before = trial.events()
  trial.advance(log, job.course, job.most_events)
  job.replayed = trial.events() - before
  if job.is_candidate and trial.has_finished(log, job.course) {
    job.verdict = if trial.is_refused {
      :gone
    } else {
      @question.verdict(trial.ending(log, job.course.blocks))
    }
  }

  job.trial = trial
}

fn Judge.start_from(self, checkpoint: Course?) -> Trial {
  course = checkpoint else return Trial(@question.fit, @question.region)
  @trials.get(course) else panic("a job starts from a finished trial")
}

fn Judge.finish(edit self, take job: Job) {
  Job { course, trial, replayed, verdict, .. } = take job
  @replayed += replayed
  if take verdict is some(known) { @verdicts[course.blocks] = known }
  if take trial is some(paused) { @trials[course] = paused }
}
