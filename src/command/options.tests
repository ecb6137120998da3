// The options and the help.
import server/scenarios { run_command }
import ../main { pinned, with_tool }

test "the header and the alignment count toward a block's size" with scenarios {
  with_tool(() => {
    expect run_command("pinned --region 1K --align 1 --header 3").stderr.contains("279 bytes")
  })
}

test "the help gives each kind of line" with scenarios {
  with_tool(() => {
    help = run_command("--help").stdout
    expect ["alloc NAME SIZE", "free NAME", "realloc OLD NEW SIZE"].all(form => help.contains(form))
  })
}

test "a bad setting exits with 2, and is named" with scenarios {
  with_tool(() => {
    for (arguments, message) in [
      ("", "--region"),
      ("--region lots", "must be a size"),
      ("--region 65P", "must be a size"),
      ("--region 1K --align 12", "must be a power of two"),
      ("--region 1K --header -1", "--header"),
      ("--region 1K --fit next", "--fit"),
      ("--region 8K --blockers -1", "--blockers"),
      ("--region 8K --blockers 1.5", "--blockers"),
      ("--region 8K --blockers 1K", "--blockers"),
      ("--region 8K --blockers=", "--blockers"),
      ("--region 8K --blockers", "--blockers"),
    ] {
      refused = run_command("pinned {arguments}")
      expect refused.exit_code == 2 and refused.stderr.contains(message)
    }
  })
}
