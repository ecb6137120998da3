// These tests run the real main on a simulated machine.
import random
import server/scenarios { CommandResult, run_command }
import ./model { first_scattered, random_failure }

const pinned = "alloc a 100\nalloc b 50\nfree a\nalloc c 120\n"

fn with_tool(scene: fn()) {
  scenarios.run(main, autostart: false, files: [("pinned", pinned)], scene)
}

test "shrinks the first failure in a file or on standard input" with scenarios {
  stdout = """
    # Line 4 is the first request refused from scattered space: alloc c 120
    # It needs 120 bytes. The heap has 144 free, but in 2 pieces, and the largest is 104.
    #
    #   0 |.........................#############+.........| 200
    #     (# all used, + half or more, - less than half, . all free)
    #
    # Cut from 4 events to 4, by 39 replays of 141 events in all.
    # Without any one of these lifetimes, the failure disappears.
    # Settings: --region 24 --fit first --align 8 --header 0
    #
    #            0               8               16              24
    alloc a 1  # [===== a ======].............. 16 ..............  line 1, was 100
    alloc b 1  # [===== a ======][===== b ======]...... 8 .......  line 2, was 50
    free a     # ...... 8 .......[===== b ======]...... 8 .......  line 3
    alloc c 9  # ...... 8 .......[===== b ======]...... 8 .......  line 4, was 120
    #            [============= c ==============] fits nowhere
    #
    # It needs 16 bytes. The heap has 16 free, but in 2 pieces, and the largest is 8.

    """
  with_tool(() => {
    expect run_command("pinned --region 200") == CommandResult { stdout }
    expect run_command("--region 200", input: pinned) == CommandResult { stdout }
  })
}

// This goes by the printed text alone, as a user who replayed it would.
test "the printed trace fails under the printed settings, and needs each lifetime" (seed: u64)
    with scenarios {
  var rng = random.new(seed)
  given = random_failure(edit rng, count: 100, max_size: 60)
  lines = given.events.map(event => match event.action {
    :alloc(size) => "alloc b{event.block} {size}"
    :free => "free b{event.block}"
  })

  policy = given.policy
  options = "--fit {policy.fit.name} --align {policy.alignment} --header {policy.header}"

  with_tool(() => {
    budget = [0, 300, 1_000_000][Int(seed % 3)]
    arguments = "--region {given.region} {options} --budget {budget}"
    printed = run_command(arguments, input: lines.join("\n")).stdout
    region = printed_region(printed) else panic("no region in {printed}")
    expect printed.contains("# Settings: --region {region} {options}\n")
    expect region <= given.region and printed_work(printed) is some(work) and work <= budget

    events = traces.parse(printed).events
    expect first_scattered(events, policy, region) == events.size - 1
    if budget < 1_000_000 and printed.contains("# The budget ran out") { return }
    for removed in events {
      others = events.filter(event => event.block != removed.block)
      expect first_scattered(others, policy, region) is none
    }
  })
}

fn printed_region(printed: Str) -> Size? {
  after = try printed.cut_text("--region ").1
  Size.of(try after.cut(' ').0.to_int())
}

fn printed_work(printed: Str) -> Int? {
  summary = try printed.cut_text("# Cut from ").1
  work = try summary.cut_text(" of ").1
  work.cut(' ').0.replace(",", "").to_int()
}

test "a long trace is read in pieces, from a file or a pipe" with scenarios {
  filler = "alloc brief 8\nfree brief\n".repeat(12_000)
  with_tool(() => {
    scenarios.write_file("long", filler + pinned + filler)
    printed = run_command("long --region 200")
    expect printed.stdout.starts_with("# Line 24004 is the first")
    expect printed.stdout.contains("# Cut from 48,004 events to 4, by ")
    expect run_command("--region 200", input: filler + pinned + filler) == printed
    expect run_command("--region 200", input: "{pinned}{filler}free a") == CommandResult {
      exit_code: 2,
      stderr: "shrink-trace: line 24005: no allocated block has this name\n",
    }
  })
}

test "a long result is listed without a row of the diagram for each event" with scenarios {
  with_tool(() => {
    input = "alloc brief 8\nfree brief\n".repeat(20) + pinned
    printed = run_command("--region 200 --budget 0", input: input).stdout
    expect printed.contains("\nfree a  # line 43\nalloc c 120  # line 44\n#\n#   0 |....")
  })
}

test "says when the failure has moved to an earlier request" with scenarios {
  input = "alloc a 7\nalloc b 16\nfree a\nalloc c 8\nalloc pin 4\nfree b\nalloc d 18\nalloc last 2"
  with_tool(() => {
    printed = run_command("--region 32 --fit worst --align 1", input: input).stdout
    expect printed.starts_with("# Line 8 is the first")
    expect printed.contains("# It now fails at an earlier request, from line 7,")
  })
}

test "the largest region can be shrunk and drawn" with scenarios {
  input = "alloc a {1 << 54}\nalloc b {1 << 55}\nfree a\nalloc c {1 << 55}"
  with_tool(() => {
    expect run_command("--region 64P", input: input).stdout.contains("--region 24 ")
    expect run_command("--region 64P --budget 0", input: input).stdout.contains("fits nowhere")
  })
}

test "says when the budget ran out" with scenarios {
  with_tool(() => {
    stopped = run_command("pinned --region 200 --budget 0")
    expect stopped.exit_code == 0 and stopped.stdout.contains("# The budget ran out")
    expect not stopped.stdout.contains("the failure disappears")
  })
}

test "counts the requests that found the heap full" with scenarios {
  with_tool(() => {
    report = run_command("--region 200", input: "alloc huge 18446744073709551615\n{pinned}").stdout
    expect report.contains("# Passed over before it: 1 request refused for lack of free bytes.\n")
  })
}

test "a trace with no such failure exits with 1" with scenarios {
  start = "shrink-trace: no request is refused from scattered space. The heap reaches"
  with_tool(() => {
    expect run_command("pinned --region 1K")
      == CommandResult { exit_code: 1, stderr: "{start} 280 bytes\n" }
    expect run_command("pinned --region 160") == CommandResult {
      exit_code: 1,
      stderr: "{start} 160 bytes, with 1 request refused for lack of free bytes\n",
    }
  })
}

test "the header and the alignment count toward a block's size" with scenarios {
  with_tool(() => {
    expect run_command("pinned --region 1K --align 1 --header 3").stderr.contains("279 bytes")
  })
}

test "a bad setting exits with 2, and is named" with scenarios {
  with_tool(() => {
    for (arguments, message) in [
      ("", "--region"),
      ("--region lots", "must be a size"),
      ("--region 65P", "must be a size"),
      ("--region 1K --align 12", "must be a power of two"),
      ("--region 1K --header -1", "--header"),
      ("--region 1K --fit next", "--fit"),
    ] {
      refused = run_command("pinned {arguments}")
      expect refused.exit_code == 2 and refused.stderr.contains(message)
    }
  })
}

test "input that can't be read exits with 2" with scenarios {
  with_tool(() => {
    expect run_command("x --region 1K")
      == CommandResult { exit_code: 2, stderr: "shrink-trace: \"x\": no such file or folder\n" }
    expect run_command("--region 1K", input: "\nfree a\n") == CommandResult {
      exit_code: 2,
      stderr: "shrink-trace: line 2: no allocated block has this name\n",
    }
  })
}
