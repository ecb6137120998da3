// These tests run the real main on a simulated machine.
import server/scenarios { CommandResult, run_command }

const pinned = "alloc a 100\nalloc b 50\nfree a\nalloc c 120\n"

fn with_tool(scene: fn()) {
  scenarios.run(main, autostart: false, files: [("pinned", pinned)], scene)
}

test "reads a file or standard input" with scenarios {
  with_tool(() => {
    expect run_command("pinned") == CommandResult { stdout: "4 events\n" }
    expect run_command("", input: pinned) == CommandResult { stdout: "4 events\n" }
  })
}

test "input that can't be read exits with 2" with scenarios {
  with_tool(() => {
    expect run_command("x")
      == CommandResult { exit_code: 2, stderr: "shrink-trace: \"x\": no such file or folder\n" }
    expect run_command("", input: "\nfree a\n") == CommandResult {
      exit_code: 2,
      stderr: "shrink-trace: line 2: no allocated block has this name\n",
    }
  })
}
