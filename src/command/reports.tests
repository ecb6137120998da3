// What the report says of the first failure and the short trace, and what's said if there's none.
import random
import server/scenarios { CommandResult, run_command }
import ../helpers { printed_region, printed_work }
import ../main { expect_result, pinned, pinned_report, with_tool }
import ../model { first_scattered, random_failure }
import ../recording { lines_of }
import ../traces

test "shrinks the first failure in a file or on standard input" with scenarios {
  with_tool(() => {
    expect run_command("pinned --region 200") == CommandResult { stdout: pinned_report }
    expect run_command("--region 200", input: pinned) == CommandResult { stdout: pinned_report }
  })
}

// This goes by the printed text alone, as a user who replayed it would.
test "the printed trace fails under the printed settings, and needs each lifetime" (seed: u64)
    with scenarios {
  var rng = random.new(seed)
  given = random_failure(edit rng, count: 100, max_size: 60)
  input = lines_of(given.events).join("\n")
  policy = given.policy
  options = "--fit {policy.fit.name} --align {policy.alignment} --header {policy.header}"

  with_tool(() => {
    budget = [0, 300, 1_000_000][Int(seed % 3)]
    arguments = "--region {given.region} {options} --budget {budget}"
    printed = run_command(arguments, input: input).stdout
    region = printed_region(printed)
    expect printed.contains("# Settings: --region {region} {options}\n")
    expect region <= given.region and printed_work(printed) <= budget

    events = traces.parse(printed).events
    expect first_scattered(events, policy, region) == events.size - 1
    if budget < 1_000_000 and printed.contains("# The budget ran out") { return }
    for removed in events {
      others = events.filter(event => event.block != removed.block)
      expect first_scattered(others, policy, region) is none
    }
  })
}

test "says when the failure has moved to an earlier request" with scenarios {
  input = "alloc a 7\nalloc b 16\nfree a\nalloc c 8\nalloc pin 4\nfree b\nalloc d 18\nalloc last 2"
  with_tool(() => {
    printed = run_command("--region 32 --fit worst --align 1", input: input).stdout
    expect printed.starts_with("# Line 8 is the first")
    expect printed.contains("# It now fails at an earlier request, from line 7,")
  })
}

test "says when the budget ran out" with scenarios {
  with_tool(() => {
    stopped = run_command("pinned --region 200 --budget 0")
    expect stopped.exit_code == 0 and stopped.stdout.contains("# The budget ran out")
    expect not stopped.stdout.contains("the failure disappears")
  })
}

test "counts the requests that found the heap full" with scenarios {
  with_tool(() => {
    report = run_command("--region 200", input: "alloc huge 18446744073709551615\n{pinned}").stdout
    expect report.contains("# Passed over before it: 1 request refused for lack of free bytes.\n")
  })
}

// It's `session` that keeps `frame` out.
test "warns that the short trace's blocks may not be the ones in the way" with scenarios {
  input = """
    alloc tmp 16
    alloc tag 16
    free tmp
    alloc cache 4000
    alloc session 48
    free cache
    alloc frame 6000

    """
  stdout = """
    # Line 7 is the first request refused from scattered space: alloc frame 6000
    # It needs 6,000 bytes. The heap has 8,128 free, but in 3 pieces, and the largest is 4,112.
    #
    #   0 |-......................-........................| 8,192
    #     (# all used, + half or more, - less than half, . all free)
    #
    # Cut from 7 events to 4, by 48 replays of 174 events in all.
    # Without any one of these lifetimes, the failure disappears.
    # These blocks show the pattern, but may not be the ones in your heap's way. See --blockers.
    # Settings: --region 24 --fit first --align 8 --header 0
    #
    #                0               8               16              24
    alloc tmp 1    # [==== tmp =====].............. 16 ..............  line 1, was 16
    alloc tag 1    # [==== tmp =====][==== tag =====]...... 8 .......  line 2, was 16
    free tmp       # ...... 8 .......[==== tag =====]...... 8 .......  line 3
    alloc frame 9  # ...... 8 .......[==== tag =====]...... 8 .......  line 7, was 6000
    #                [=========== frame ============] fits nowhere
    #
    # It needs 16 bytes. The heap has 16 free, but in 2 pieces, and the largest is 8.

    """
  expect_result("--region 8K", input, CommandResult { stdout })
}

test "a trace with no such failure exits with 1" with scenarios {
  start = "shrink-trace: no request is refused from scattered space. The heap reaches"
  with_tool(() => {
    expect run_command("pinned --region 1K")
      == CommandResult { exit_code: 1, stderr: "{start} 280 bytes\n" }
    expect run_command("pinned --region 160") == CommandResult {
      exit_code: 1,
      stderr: "{start} 160 bytes, with 1 request refused for lack of free bytes\n",
    }
  })
}

test "a long trace is read in chunks, from a file or a pipe" with scenarios {
  filler = "alloc brief 8\nfree brief\n".repeat(12_000)
  with_tool(() => {
    scenarios.write_file("long", filler + pinned + filler)
    printed = run_command("long --region 200")
    expect printed.stdout.starts_with("# Line 24004 is the first")
    expect printed.stdout.contains("# Cut from 48,004 events to 4, by ")
    expect run_command("--region 200", input: filler + pinned + filler) == printed
    expect run_command("--region 200", input: "{pinned}{filler}free a\n") == CommandResult {
      exit_code: 2,
      stderr: "shrink-trace: line 24005: no allocated block has this name\n",
    }
  })
}
