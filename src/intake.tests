import random
import sim
import ./failures { Failure }
import ./helpers { bytewise }
import ./model { policy_from, random_events, random_failure }
import ./recording { lines_of, lines_with_reallocs }

test "finds what the plain parser and scan find, and the same bad line" (seed: u64) {
  var rng = random.new(seed)
  policy = policy_from(edit rng)
  region = rng.below(1500)
  events = random_events(edit rng, count: 200, max_size: 60)
  var lines = if rng.below(2) == 0 {
    lines_of(events)
  } else {
    lines_with_reallocs(events, edit rng)
  }

  for _ in 0..rng.below(9) {
    extra = ["", " # note", "\r", "", "#", "", "free b3", "alloc b5 1", "free"][rng.below(9)]
    lines.insert(rng.below(lines.size), extra)
  }

  if rng.below(4) == 0 {
    lines.insert(rng.below(lines.size), " realloc b{rng.below(9)} b{rng.below(9)} 1")
  }

  text = lines.join("\n")
  source: Source = :memory(copy text.bytes)
  chunk_size = 1 + rng.below(400)
  trace = traces.parse(text) catch bad {
    expect read(source, chunk_size, policy, region) fails BadLine(other) and other == bad
    return
  }

  intake = read(source, chunk_size, policy, region)
  scan = failures.scan(trace.events, policy, region)
  expect intake.contents.event_count() == trace.events.size
  expect intake.peak * policy.alignment == scan.heap.peak and intake.full_count == scan.full_count
  expect intake.found.map(found => trace.events[found.request.event]) == scan.failure?.request()

  indexes = List<Size>.filled_by(trace.events.size, at => at).filter(_ => rng.below(9) == 0)
  var numbers = indexes.map(at => line_of(trace, at))
  numbers.dedup()  // A realloc's line comes once, even if both of its events are wanted.
  excerpt = intake.contents.excerpt(source, indexes)
  expect excerpt.line_numbers == numbers
  expect excerpt.text == numbers.map(number => "{lines[number - 1]}\n").join("").bytes
}

test "the sequel has the free of each block that's held at the failure" (seed: u64) {
  var rng = random.new(seed)
  Failure { policy, region, events: earlier } = random_failure(edit rng, count: 60, max_size: 60)
  held = earlier[..earlier.size - 1]
    .map(event => event.block)
    .filter(block => { earlier.count(event => event.block == block) == 1 })

  // Some are freed, and then their names and their slots are used again.
  var lines = lines_of(earlier), frees = Map<Size, Size>()
  for block in held {
    if rng.below(3) == 0 { continue }
    frees[block] = lines.size
    lines.extend(["free b{block}", "alloc b{block} 1", "free b{block}"][..1 + rng.below(3)])
  }

  source: Source = :memory(copy lines.join("\n").bytes)
  intake = read(source, 1 + rng.below(400), policy, region, wants_sequel: true)
  (some(found), some(sequel)) = (intake.found, intake.sequel) else panic("it fails")
  expect found.log.survivors.map(survivor => sequel.free_of(survivor.slot))
    == held.map(block => frees.get(block))
}

fn line_of(trace: traces.Trace, at: Size) -> Size {
  origin = trace.origins[trace.events[at].block]
  if trace.events[at].action is :alloc(_) { return origin.alloc_line }
  origin.free_line else panic("a free has a line")
}

test "the stages agree however they take turns" {
  source: Source =
    :memory(copy "alloc a 4\nalloc b 4\nfree a\n{"alloc c 5\nfree c\n".repeat(9)}".bytes)
  simulate(() => {
    intake = read(source, 11, bytewise, 10)
    expect intake.found?.request.event == 3 and intake.contents.event_count() == 21
  })
}

test "a long name that has changed is noticed" {
  intake = read(:memory(copy "alloc {"a".repeat(20)} 4".bytes), 100, bytewise, 100)
  changed: Source = :memory(copy "alloc {"b".repeat(20)} 4".bytes)
  expect intake.contents.excerpt(changed, [0]) fails Changed {}
}

test "a line that has changed since it was read is noticed" {
  intake = read(:memory(copy "alloc a 40\nalloc b 4\n".bytes), 100, bytewise, 100)
  changed = each("alloc a 41\nalloc b 4\n", "alloc c 40\nalloc b 4\n", "\nalloc a 40\nalloc b 4")
  expect intake.contents.excerpt(:memory(copy changed.bytes), [1]) fails Changed {}
}

test "changes to two sizes don't cancel out" {
  intake = read(:memory(copy "alloc a 40\nalloc b 19\n".bytes), 100, bytewise, 100)
  changed: Source = :memory(copy "alloc a 41\nalloc b 10\n".bytes)
  expect intake.contents.excerpt(changed, [0, 1]) fails Changed {}
}

test "an excerpt is given just when the text is what was first read" (seed: u64) {
  var rng = random.new(seed)
  var lines = lines_of(random_events(edit rng, count: 4, max_size: 30)) + ["", "# note"]
  text = lines.join("\n")
  intake = read(:memory(copy text.bytes), 1000, bytewise, 1000)
  for _ in 0..20 {
    if rng.below(3) == 0 { lines.swap(rng.below(lines.size), rng.below(lines.size)) }
    var other = copy lines.join("\n").bytes
    for _ in 0..rng.below(3) { other[rng.below(other.size)] = " #019a".bytes[rng.below(6)] }
    if other == text.bytes {
      expect intake.contents.excerpt(:memory(other), [0]).line_numbers == [1]
    } else {
      expect intake.contents.excerpt(:memory(other), [0]) fails Changed {}
    }
  }
}
