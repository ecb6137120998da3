// These tests run the real main on a simulated machine.
import server/scenarios { CommandResult, run_command }

const pinned = "alloc a 100\nalloc b 50\nfree a\nalloc c 120\n"

fn with_tool(scene: fn()) {
  scenarios.run(main, autostart: false, files: [("pinned", pinned)], scene)
}

test "shrinks the first failure in a file or on standard input" with scenarios {
  stdout = """
    # Line 4 is the first request refused from scattered space: alloc c 120
    # It needs 120 bytes. The heap has 144 free, but in 2 pieces, and the largest is 104.
    #
    # Cut from 4 events to 4, by 39 replays of 141 events in all.
    # Without any one of these lifetimes, the failure disappears.
    # Settings: --region 24 --fit first --align 8 --header 0
    #
    alloc a 1
    alloc b 1
    free a
    alloc c 9

    """
  with_tool(() => {
    expect run_command("pinned --region 200") == CommandResult { stdout }
    expect run_command("--region 200", input: pinned) == CommandResult { stdout }
  })
}

test "says when the budget ran out" with scenarios {
  with_tool(() => {
    stopped = run_command("pinned --region 200 --budget 0")
    expect stopped.exit_code == 0 and stopped.stdout.contains("# The budget ran out")
    expect not stopped.stdout.contains("the failure disappears")
  })
}

test "counts the requests that found the heap full" with scenarios {
  with_tool(() => {
    report = run_command("--region 200", input: "alloc huge 18446744073709551615\n{pinned}").stdout
    expect report.contains("# Passed over before it: 1 request refused for lack of free bytes.\n")
  })
}

test "a trace with no such failure exits with 1" with scenarios {
  start = "shrink-trace: no request is refused from scattered space. The heap reaches"
  with_tool(() => {
    expect run_command("pinned --region 1K")
      == CommandResult { exit_code: 1, stderr: "{start} 280 bytes\n" }
    expect run_command("pinned --region 160") == CommandResult {
      exit_code: 1,
      stderr: "{start} 160 bytes, with 1 request refused for lack of free bytes\n",
    }
  })
}

test "the header and the alignment count toward a block's size" with scenarios {
  with_tool(() => {
    expect run_command("pinned --region 1K --align 1 --header 3").stderr.contains("279 bytes")
  })
}

test "a bad setting exits with 2, and is named" with scenarios {
  with_tool(() => {
    for (arguments, message) in [
      ("", "--region"),
      ("--region lots", "must be a size"),
      ("--region 65P", "must be a size"),
      ("--region 1K --align 12", "must be a power of two"),
      ("--region 1K --header -1", "--header"),
      ("--region 1K --fit next", "--fit"),
    ] {
      refused = run_command("pinned {arguments}")
      expect refused.exit_code == 2 and refused.stderr.contains(message)
    }
  })
}

test "input that can't be read exits with 2" with scenarios {
  with_tool(() => {
    expect run_command("x --region 1K")
      == CommandResult { exit_code: 2, stderr: "shrink-trace: \"x\": no such file or folder\n" }
    expect run_command("--region 1K", input: "\nfree a\n") == CommandResult {
      exit_code: 2,
      stderr: "shrink-trace: line 2: no allocated block has this name\n",
    }
  })
}
