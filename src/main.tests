// What the tests in command/ share. They run the real main on a simulated machine, and have a file
// for each subject.
import server/scenarios { CommandResult, run_command }

pub const pinned = "alloc a 100\nalloc b 50\nfree a\nalloc c 120\n"

pub const pinned_report = """
  # Line 4 is the first request refused from scattered space: alloc c 120
  # It needs 120 bytes. The heap has 144 free, but in 2 pieces, and the largest is 104.
  #
  #   0 |.........................#############+.........| 200
  #     (# all used, + half or more, - less than half, . all free)
  #
  # Cut from 4 events to 4, by 39 replays of 141 events in all.
  # Without any one of these lifetimes, the failure disappears.
  # These blocks show the pattern, but may not be the ones in your heap's way. See --blockers.
  # Settings: --region 24 --fit first --align 8 --header 0
  #
  #            0               8               16              24
  alloc a 1  # [===== a ======].............. 16 ..............  line 1, was 100
  alloc b 1  # [===== a ======][===== b ======]...... 8 .......  line 2, was 50
  free a     # ...... 8 .......[===== b ======]...... 8 .......  line 3
  alloc c 9  # ...... 8 .......[===== b ======]...... 8 .......  line 4, was 120
  #            [============= c ==============] fits nowhere
  #
  # It needs 16 bytes. The heap has 16 free, but in 2 pieces, and the largest is 8.

  """

pub const known_forms = "expected 'alloc NAME SIZE', 'free NAME' or 'realloc OLD NEW SIZE'"

pub fn with_tool(scene: fn()) {
  scenarios.run(main, autostart: false, files: [("pinned", pinned)], scene)
}

pub fn expect_result(arguments: Str, input: Str, result: CommandResult) {
  with_tool(() => { expect run_command(arguments, input: input) == result })
}
