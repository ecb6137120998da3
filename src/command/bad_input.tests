// A trace that can't be read, a bad line, and a last line that's unfinished.
import random
import server/scenarios { CommandResult, run_command }
import ../main { expect_result, known_forms, pinned, pinned_report, with_tool }
import ../model { random_failure }
import ../recording { lines_with_reallocs }

test "input that can't be read exits with 2" with scenarios {
  with_tool(() => {
    expect run_command("x --region 1K")
      == CommandResult { exit_code: 2, stderr: "shrink-trace: \"x\": no such file or folder\n" }
    expect run_command("--region 1K", input: "\nfree a\n") == CommandResult {
      exit_code: 2,
      stderr: "shrink-trace: line 2: no allocated block has this name\n",
    }
  })
}

test "a bad realloc exits with 2" with scenarios {
  with_tool(() => {
    for (input, message) in [
      ("alloc a 8\nrealloc a b 16\nrealloc a c 32\n", "line 3: no allocated block has this name"),
      (
        "alloc a 8\nalloc b 8\n\nrealloc a b 16\n",
        "line 4: this name's block hasn't been freed yet",
      ),
      ("alloc a 8\nrealloc a 16\n", "line 2: {known_forms}"),
      ("calloc a 8\n", "line 1: {known_forms}"),
    ] {
      stderr = "shrink-trace: {message}\n"
      expect run_command("--region 4096", input: input) == CommandResult { exit_code: 2, stderr }
    }
  })
}

test "if both of a realloc's names are wrong, the message is about NEW" with scenarios {
  stderr = "shrink-trace: line 5: this name's block hasn't been freed yet\n"
  input = "{pinned}realloc a b 16\nfree b\n"
  expect_result("--region 200", input, CommandResult { exit_code: 2, stderr })
}

const recorded = "alloc cache 4000\nalloc session 48\nfree cache\nalloc frame 6000\n"

fn skipped(line: Int, problem: Str) -> Text {
  "shrink-trace: line {line} is unfinished, and was skipped: {problem}\n"
}

test "a last line is skipped only if it's bad and has no newline" with scenarios {
  stdout = """
    # Line 4 is the first request refused from scattered space: alloc frame 6000
    # It needs 6,000 bytes. The heap has 8,144 free, but in 2 pieces, and the largest is 4,144.
    #
    #   0 |.......................-........................| 8,192
    #     (# all used, + half or more, - less than half, . all free)
    #
    # Cut from 4 events to 4, by 59 replays of 221 events in all.
    # Without any one of these lifetimes, the failure disappears.
    # These blocks show the pattern, but may not be the ones in your heap's way. See --blockers.
    # Settings: --region 24 --fit first --align 8 --header 0
    #
    #                  0               8               16              24
    alloc cache 1    # [=== cache ====].............. 16 ..............  line 1, was 4000
    alloc session 1  # [=== cache ====][== session ===]...... 8 .......  line 2, was 48
    free cache       # ...... 8 .......[== session ===]...... 8 .......  line 3
    alloc frame 9    # ...... 8 .......[== session ===]...... 8 .......  line 4, was 6000
    #                  [=========== frame ============] fits nowhere
    #
    # It needs 16 bytes. The heap has 16 free, but in 2 pieces, and the largest is 8.

    """
  problem = "no allocated block has this name"
  with_tool(() => {
    expect run_command("--region 8K", input: recorded.trim_end()) == CommandResult { stdout }
    expect run_command("--region 8K", input: "{recorded}free sess\n")
      == CommandResult { exit_code: 2, stderr: "shrink-trace: line 5: {problem}\n" }
    expect run_command("--region 8K", input: "{recorded}free sess")
      == CommandResult { stdout, stderr: skipped(5, problem) }
  })
}

test "a bad last line that's cut between CR and LF is skipped" with scenarios {
  input = "alloc a 100\r\nalloc b 50\r\nfree a\r\nalloc c 120\r\nfree a\r"
  stderr = skipped(5, "no allocated block has this name")
  arguments = "--fit first --align 8 --header 0 --region 200"
  expect_result(arguments, input, CommandResult { stdout: pinned_report, stderr })
}

test "a realloc that's cut off doesn't free its block" with scenarios {
  stdout = """
    # Line 4 is the first request refused from scattered space: alloc frame 6000
    # It needs 6,000 bytes. The heap has 8,144 free, but in 2 pieces, and the largest is 4,144.
    #
    #   0 |.......................-........................| 8,192
    #     (# all used, + half or more, - less than half, . all free)
    #
    # Place 1: freeing 1 block (48 bytes) would make a piece of 8,192 bytes at 0.
    #   at 4,000: alloc session 48, line 2, never freed
    #   Never freed: 1 block.
    #
    # Cut from 4 events to 4, by 59 replays of 221 events in all.
    # Without any one of these lifetimes, the failure disappears.
    # These blocks show the pattern, but may not be the ones in your heap's way. See --blockers.
    # Settings: --region 24 --fit first --align 8 --header 0
    #
    #                  0               8               16              24
    alloc cache 1    # [=== cache ====].............. 16 ..............  line 1, was 4000
    alloc session 1  # [=== cache ====][== session ===]...... 8 .......  line 2, was 48
    free cache       # ...... 8 .......[== session ===]...... 8 .......  line 3
    alloc frame 9    # ...... 8 .......[== session ===]...... 8 .......  line 4, was 6000
    #                  [=========== frame ============] fits nowhere
    #
    # It needs 16 bytes. The heap has 16 free, but in 2 pieces, and the largest is 8.

    """
  with_tool(() => {
    scenarios.write_file("cut.trace", "{recorded}realloc session gro")
    expect run_command("cut.trace --region 8K --blockers 1")
      == CommandResult { stdout, stderr: skipped(5, known_forms) }
  })
}

test "a recording that's cut off before any failure exits with 1" with scenarios {
  stderr = skipped(3, known_forms)
    + "shrink-trace: no request is refused from scattered space. The heap reaches 4,048 bytes\n"
  input = "alloc cache 4000\nalloc session 48\nfre"
  expect_result("--region 8K", input, CommandResult { exit_code: 1, stderr })
}

// A newline after the last line shows whether it's bad, and what's wrong with it.
fn expect_read_or_skipped(options: Str, finished: Str, last: Str) {
  number = finished.count("\n") + 1
  var expected = run_command(options, input: "{finished}{last}\n")
  if expected.stderr.strip_prefix("shrink-trace: line {number}: ") is some(problem) {
    warning = skipped(number, problem.trim_end())
    expected = run_command(options, input: finished)
    expected.stderr = warning + expected.stderr
  }

  scenarios.write_file("cut", finished + last)
  expect run_command("cut {options}") == expected
  expect run_command(options, input: finished + last) == expected
}

test "wherever a recording is cut, its last line is read, or else skipped with a warning" (
  seed: u64,
) with scenarios {
  var rng = random.new(seed)
  given = random_failure(edit rng, count: 40, max_size: 60)
  policy = given.policy
  options = "--region {given.region} --fit {policy.fit.name} --align {policy.alignment} "
    + "--header {policy.header} --blockers 3"

  var lines = lines_with_reallocs(given.events, edit rng)
  lines.extend(["alloc late 10 # note", "realloc late later 20\r", "free later"])
  if rng.below(8) == 0 { lines.insert(rng.below(lines.size), "free nothing") }
  text = lines.join("\n")
  cut = text[..text.size - rng.below(80)]
  start = cut.find_last('\n').map(at => at + 1) else 0
  with_tool(() => expect_read_or_skipped(options, cut[..start], cut[start..]))
}

// Either half of a realloc may be good, and would then add an event or free the block in the way.
test "all of a bad last line is skipped, in a short trace or a long one" with scenarios {
  filler = "alloc brief 8\nfree brief\n".repeat(each(0, 12_000))
  last = each("realloc x y 1", "realloc x x 1", "realloc b c 1", "realloc b y 1K", "alloc b 1")
  with_tool(() => expect_read_or_skipped("--region 200 --blockers 1", pinned + filler, last))
}

test "an unfinished line can be the only one, or longer than a chunk" with scenarios {
  finished = each("", pinned, "free a\n")
  last = "\u{0}".repeat(each(1, 600_000))
  with_tool(() => expect_read_or_skipped("--region 200", finished, last))
}
