// Whole jobs on generated traces. After the helpers come the two paths, the budget and the
// shortcut, the short trace, the places, and a file that changes.
import io
import random
import system { FakeDisk }
import ./failures { Failure }
import ./helpers { aligned, padded, printed_region, printed_work }
import ./holes { Span }
import ./model {
  SlowHeap, expect_minimal, fails_as_stated, has_either_shape, is_larger, policy_from,
  random_batch_failure, random_events, random_failure, random_smallest_failure,
}
import ./recording { lines_of, lines_with_reallocs }
import ./shrink { budget_alone }
import ./traces { Event }

// ---- Helpers for every subject

with Fs, Disk, FileInfo, FileControl = FakeDisk.new()

fn random_tuning(edit rng: random.Rng) -> Tuning {
  Tuning { chunk_size: 1 + rng.below(500), few_blocks: rng.below(20) }
}

fn expect_paths_agree(job: Job, text: Str, edit rng: random.Rng) {
  tuning = random_tuning(edit rng)
  expect job.answer_quickly(:memory(copy text.bytes), tuning) == job.answer_plainly(text)
}

fn on_either_path(job: Job, text: Str, edit rng: random.Rng) -> Answer {
  job.answer(:memory(copy text.bytes), Tuning { chunk_size: [99, text.size][rng.below(2)] })
}

// Names are used again, and some are too long for a token.
fn random_text(edit rng: random.Rng, count: Size, max_size: Size) -> Text {
  names = List.filled_by(5 + rng.below(60), i => "{"long_".repeat(4 * rng.below(2))}b{i}")
  var text = "", allocated = Set<Text>()
  for _ in 0..count {
    name = names[rng.below(names.size)]
    new_name = if rng.below(2) == 0 { name } else { names[rng.below(names.size)] }
    size = if rng.below(20) == 0 { 1 << 60 } else { rng.below(max_size + 1) }
    if not allocated.has(name) {
      allocated.add(name)
      text.add("alloc {name} {size}")
    } else if rng.below(2) == 0 and (new_name == name or not allocated.has(new_name)) {
      _ = allocated.swap_remove(name)
      allocated.add(new_name)
      text.add("realloc {name} {new_name} {size}")
    } else {
      _ = allocated.swap_remove(name)
      text.add("free {name}")
    }

    text.add(["\n", "\n", "\n", "\r\n", " # note\n", "\n\n# note\n"][rng.below(6)])
  }

  text
}

// Draws texts and jobs until one has a failure.
fn random_case(edit rng: random.Rng) -> (Text, Job) {
  loop {
    max_size = [20, 60, 9000][rng.below(3)]
    text = random_text(edit rng, count: 200, max_size)
    job = Job {
      policy: policy_from(edit rng),
      region: rng.below(20 * (max_size + 16)),
      budget: [0, rng.below(3000), 100_000][rng.below(3)],
      place_count: 1 + rng.below(12),
    }

    events = (traces.parse(text) catch _ { panic("the text is a trace") }).events
    if failures.scan(events, job.policy, job.region).failure is not none { return (text, job) }
  }
}

fn written(answer: Answer) -> Text {
  :report(report, listing) = answer else panic("there's a failure")
  var text = ""
  report.write(listing, part => text.add(part))
  text
}

// ---- The two paths give one answer

test "the quick path's answer is the plain path's" (seed: u64) {
  var rng = random.new(seed)
  max_size = [4, 60, 9000][rng.below(3)]
  var lines = lines_of(random_events(edit rng, count: 400, max_size))
  for extra in ["", "# note", "alloc huge {1 << 60}", "alloc a_name_of_more_than_16_bytes 5"] {
    lines.insert(rng.below(lines.size), extra)
  }

  // Enough refused requests can make it copy the log before its first replay.
  lines.insert(rng.below(lines.size), "alloc no {1 << 60}\nfree no\n".repeat(1500 * rng.below(2)))

  text = lines.join("\n")
  budget = [rng.below(3000), 1_000_000][rng.below(2)]
  job = Job { policy: policy_from(edit rng), region: rng.below(50 * (max_size + 16)), budget }
  expect_paths_agree(job, text, edit rng)
}

test "both paths agree on reallocs, whichever of their events are kept" (seed: u64) {
  var rng = random.new(seed)
  given = if rng.below(2) == 0 {
    random_failure(edit rng, count: 200, max_size: 60)
  } else {
    random_batch_failure(edit rng, blocks_each: 4 + rng.below(30))
  }

  // With this free, the refused request can be a realloc too.
  blocks = given.events.map(event => event.block)
  held = blocks.filter(block => blocks.count(other => other == block) == 1)
  events = given.events + [Event { block: held[rng.below(held.size)], action: :free }]

  text = lines_with_reallocs(events, edit rng).join("\n")
  budget = [0, rng.below(3000), 100_000][rng.below(3)]
  base_allowance = [0, 50_000][rng.below(2)]
  job = Job { policy: given.policy, region: given.region, budget, base_allowance }
  expect_paths_agree(job, text, edit rng)
}

test "a heap that's too large for the quick path takes the plain one" {
  text = "alloc a {1 << 40}\nalloc b 1\nfree a\nalloc c {1 << 41}"
  source: Source = :memory(copy text.bytes)
  job = Job { policy: aligned, region: 5 << 39, budget: 999 }
  tuning = Tuning { chunk_size: 9 }
  expect job.answer_quickly(source, tuning) fails TooLarge {}
  expect job.answer(source, tuning) is :report(report, _)
    and report.short_trace.contains("--region 24 ")
}

// ---- The budget and the shortcut

test "the default budget grows with the trace, and one that's given doesn't" {
  job = Job { policy: aligned, region: 1000 }
  shortcut: Shortcut? = each(none, some(Shortcut.larger))
  expect job.limits(4, shortcut).budget == 500_000_000
  expect job.limits(24_000_000, shortcut).budget == 500_000_000
  expect job.limits(24_000_001, shortcut).budget == 500_000_020
  expect job.limits(52_000_000, shortcut).budget == 1_060_000_000

  budget = each(0, 500_000_000, 2_000_000_000)
  expect Job { ..job, budget }.limits(52_000_000, shortcut).budget == budget
}

test "batches come down to a few events, for a larger request or a shape" (seed: u64) {
  var rng = random.new(seed)
  given = random_batch_failure(edit rng, blocks_each: 4 + rng.below(30))
  job = Job { policy: given.policy, region: given.region, budget: 1_000_000_000 }
  :report(report, _) = job.answer_plainly(lines_of(given.events).join("\n")) else panic("it fails")
  expect report.short_trace.contains("# Without any one of these lifetimes")
  if is_larger(given.request(), given.policy) or has_either_shape(given) {
    expect traces.parse(report.short_trace).events.size <= 10
  }
}

test "the smallest block gets a few events if the trace has either shape" (seed: u64) {
  var rng = random.new(seed)
  given = random_smallest_failure(edit rng, blocks_each: 3 + rng.below(30))
  if not has_either_shape(given) { return }
  base_allowance = [0, rng.below(5000), 10_000_000][rng.below(3)]
  job = Job { policy: given.policy, region: given.region, base_allowance }
  text = lines_with_reallocs(given.events, edit rng).join("\n")
  tuning = Tuning { chunk_size: [50, text.size][rng.below(2)], few_blocks: rng.below(20) }
  printed = written(job.answer(:memory(copy text.bytes), tuning))
  events = traces.parse(printed).events
  expect events.size <= 10 and printed.contains("# Without any one of these lifetimes")
  expect_minimal(Failure { policy: job.policy, region: printed_region(printed), events })
}

test "both paths take the same shortcut, wherever the allowance runs out" (seed: u64) {
  var rng = random.new(seed)
  given = random_batch_failure(edit rng, blocks_each: 4 + rng.below(60))
  var lines = lines_of(given.events)
  for _ in 0..rng.below(8) {
    lines.insert(rng.below(lines.size), "alloc no {1 << 60}\nfree no")
  }

  text = lines.join("\n") + "\nalloc later 1\nfree later".repeat(rng.below(50))

  base_allowance = [0, rng.below(50_000)][rng.below(2)]
  job = Job { policy: given.policy, region: given.region, budget: 100_000, base_allowance }
  expect_paths_agree(job, text, edit rng)
}

// The allowance and the budget are drawn near the work that delta debugging needs.
test "a shape changes only a search that's stuck, and does so alike on both paths" (seed: u64) {
  var rng = random.new(seed)
  given = random_smallest_failure(edit rng, blocks_each: 3 + rng.below(20))
  var lines = lines_with_reallocs(given.events, edit rng)
  lines.insert(rng.below(lines.size), "alloc no {1 << 60}")
  text = lines.join("\n")
  least_allowance = 10 * (given.events.size + 1)
  needed = shrink(given, budget_alone(1_000_000_000)).work.spent
  base_allowance =
    max([0, rng.below(needed), needed - 1, needed][rng.below(4)] - least_allowance, 0)
  allowance = base_allowance + least_allowance
  tuning = random_tuning(edit rng)
  for budget in [rng.below(allowance), allowance, allowance + 1, 2 * allowance, 1_000_000_000] {
    job = Job { policy: given.policy, region: given.region, budget, base_allowance }
    printed = written(job.answer_plainly(text))
    expect written(job.answer_quickly(:memory(copy text.bytes), tuning)) == printed

    alone = shrink(given, budget_alone(budget))
    (count, work) = (traces.parse(printed).events.size, printed_work(printed))
    is_soon_short = alone.work.spent <= allowance and alone.failure.events.size <= 10
    is_stuck = if alone.is_minimal { not is_soon_short } else { budget > allowance }
    if is_stuck and shortcuts.find(given) is not none {
      expect count <= 10 and work <= min(budget, 2 * allowance)
      expect budget < allowance + 29 or not printed.contains("# The budget ran out")
    } else {
      expect (count, work) == (alone.failure.events.size, alone.work.spent)
    }
  }
}

// Only one block is held when the pin comes, and it isn't larger.
test "with neither shape, delta debugging goes on past the allowance" {
  text = "alloc a 1\nalloc b 1\nfree a\nalloc pin 99\nfree b\nalloc filler 16\nalloc last 8"
  job = Job { policy: padded, region: 152, base_allowance: 0 }
  printed = written(job.answer(:memory(copy text.bytes), Tuning { chunk_size: each(9, 999) }))
  expect printed_work(printed) > 2 * 70 and printed.contains("# Without any one")
}

// ---- The short trace and its diagram

test "every report warns once, just before its settings, that its blocks may be innocent" (
  seed: u64,
) {
  var rng = random.new(seed)
  (text, drawn) = random_case(edit rng)
  job = Job { ..drawn, place_count: rng.below(2) }
  printed = written(on_either_path(job, text, edit rng))
  warning =
    "# These blocks show the pattern, but may not be the ones in your heap's way. See --blockers."
  expect printed.count(warning) == 1 and printed.contains("\n{warning}\n# Settings: ")
}

test "the short trace replays as the given lines' events, whatever names they share" (seed: u64) {
  var rng = random.new(seed)
  (text, job) = random_case(edit rng)
  answer = on_either_path(job, text, edit rng)
  :report(report, _) = answer else panic("it fails")
  short = traces.parse(report.short_trace)
  region = printed_region(report.short_trace)
  expect fails_as_stated(Failure { policy: job.policy, region, events: short.events })

  // Each block's lines are one lifetime's, and it keeps its name or says where it's from.
  (given, printed) = (traces.parse(text).origins, report.short_trace.lines())
  for shown in short.origins {
    line = cited_line(printed[shown.alloc_line - 1])
    origin = given.first_where(each => each.alloc_line == line) else panic("no alloc at {line}")
    expect shown.name == origin.name or shown.name == "{origin.name}@{line}"
    if shown.free_line is some(at) { expect origin.free_line == cited_line(printed[at - 1]) }
  }
}

fn cited_line(printed: Str) -> Size {
  Size(printed.cut_text(" line ").1?.cut(',').0.to_int() else panic("an event has its line"))
}

test "the refused block is to scale, unless it then looks as if it fits" (seed: u64) {
  var rng = random.new(seed)
  given = random_failure(edit rng, count: 30, max_size: [3, 60, 9000][rng.below(3)])
  job = Job { policy: given.policy, region: given.region, budget: [0, 100_000][rng.below(2)] }
  printed = written(job.answer_plainly(lines_of(given.events).join("\n")))
  [last_event, refused, _, _] = printed.lines().last_items(4) else panic("there's a diagram")

  // Between the brackets, free pieces and blocks take turns.
  row = last_event.cut_text("# ").1?.cut_text("  line ").0 else panic("it has a row")
  var widest = 0
  for at, part in row.replace("]", "[").split('[').list() {
    if at % 2 == 0 { widest = max(widest, part.size) }
  }

  region = printed_region(printed)
  to_scale = Failure { ..given, events: traces.parse(printed).events }.need() * 48 / region
  drawn = refused.trim_prefix("#").trim_suffix("fits nowhere").trim().size
  expect drawn > widest
  expect drawn == if to_scale > widest { to_scale } else { widest + 1 }
}

// ---- The places

test "both paths list the same places, whatever the budget, and change nothing else" (seed: u64) {
  var rng = random.new(seed)
  (text, job) = random_case(edit rng)
  :report(report, _) = Job { ..job, place_count: 0 }.answer_plainly(text) else panic("it fails")
  :report(_, listing) = Job { ..job, budget: 0 }.answer_plainly(text) else panic("it fails")
  expected = written(:report(report, listing))
  expect written(job.answer_plainly(text)) == expected

  tuning = random_tuning(edit rng)
  expect written(job.answer_quickly(:memory(copy text.bytes), tuning)) == expected
}

// A block in the slow heap, and the line of its alloc.
type Allocated { span: Span, line: Size }

// Returns none for a size that no region could hold.
fn request_in(line: Str) -> (Str, Size)? {
  match line.words().list() {
    ["alloc", name, digits, ..] => (name, try Size.of(try digits.to_int()))
    ["realloc", _, name, digits, ..] => (name, try Size.of(try digits.to_int()))
    else => none
  }
}

fn freed_in(line: Str) -> Str? {
  if line.words().first() is some("free" | "realloc") { line.words().get(1) } else { none }
}

// Replays the lines on the slow heap, and returns it as it is at its first scattered refusal, with
// its blocks and the size that was refused.
fn at_failure(lines: [Str], job: Job) -> (SlowHeap, Map<Text, Allocated>, Size) {
  var heap = SlowHeap(job.policy, job.region), held = Map<Text, Allocated>()
  for at, line in lines {
    var served: Allocated? = none
    if request_in(line) is some((_, size)) {
      match heap.allocate(size) {
        :served(span) => served = Allocated { span, line: at + 1 }
        :scattered => return (heap, held, size)
        :full => {}
      }
    }

    if freed_in(line) is some(name) and held.swap_remove(name) is some(block) {
      heap.free(block.span)
    }

    if request_in(line) is some((name, _)) and served is some(block) { held[name] = block }
  }

  panic("there's a failure")
}

test "each listed block is held, with its own lines, and freeing a place is enough" (seed: u64) {
  var rng = random.new(seed)
  (text, job) = random_case(edit rng)
  answer = on_either_path(job, text, edit rng)
  :report(report, listing) = answer else panic("it fails")
  expect traces.parse(written(answer)).events == traces.parse(report.short_trace).events
  expect not listing.places.is_empty()

  lines = text.lines()
  (heap, held, refused) = at_failure(lines, job)
  var rest = listing.blockers[..]
  for place in listing.places {
    var freer = copy heap
    for blocker in rest[..place.end - place.first] {
      name = listing.name(blocker)
      block = held.get(name) else panic("{name} isn't held")
      expect (blocker.start, blocker.alloc_line) == (block.span.start, block.line)
      expect request_in(lines[block.line - 1]) == (name, Size(blocker.size))

      later = lines[block.line..].find_where(line => freed_in(line) == name)
      expect blocker.free_line == later.map(at => block.line + at + 1)
      freer.free(block.span)
    }

    expect freer.allocate(refused) is :served(span) and span.start == place.piece.start
    rest = rest[place.end - place.first..]
  }
}

// ---- A file that changes

test "a line that's added while a large heap's trace is being shrunk isn't read" {
  text = "alloc a {1 << 40}\nalloc b 1\nfree a\nalloc c {1 << 41}\n"
  io.save("trace", text)
  source = sources.open("trace")
  io.open_to_write("trace").add("alloc half_writ")

  job = Job { policy: aligned, region: 5 << 39, budget: 999 }
  expect job.answer(source, Tuning { chunk_size: 9 }) == job.answer_plainly(text)
}

// The sizes and the chunks are drawn so that it takes the plain path, the quick one or both.
test "the answer is for the file as it was opened, or else there's none" (seed: u64) {
  var rng = random.new(seed)
  max_size = [60, 1 << 40][rng.below(2)]
  text = "{lines_of(random_events(edit rng, count: 60, max_size)).join("\n")}\n"
  job = Job { policy: policy_from(edit rng), region: rng.below(8 * max_size), budget: 9999 }
  tuning = Tuning { chunk_size: [50, text.size][rng.below(2)], few_blocks: 2 }
  io.save("trace", text)
  source = sources.open("trace")

  io.open_to_write("trace").add(["alloc la", "alloc late 1\n"][rng.below(2)])
  expect job.answer(source, tuning) == job.answer_plainly(text)

  io.open_to_write("trace").resize(rng.below(text.size))
  expect job.answer(source, tuning) fails io.Error { reason: :changed, .. }
}
