// The pictures of the heap.
import server/scenarios { CommandResult, run_command }
import ../main { expect_result, pinned, with_tool }

test "the refused block is drawn wider than a free piece that's a byte too small" with scenarios {
  input = "alloc a 1\nalloc b 1\nfree a\nalloc c 0\nalloc d 0\n"
  stdout = """
    # Line 5 is the first request refused from scattered space: alloc d 0
    # It needs 32 bytes. The heap has 32 free, but in 2 pieces, and the largest is 31.
    #
    #   0 |################+################...............| 97
    #     (# all used, + half or more, - less than half, . all free)
    #
    # Cut from 5 events to 5, by 20 replays of 64 events in all.
    # Without any one of these lifetimes, the failure disappears.
    # These blocks show the pattern, but may not be the ones in your heap's way. See --blockers.
    # Settings: --region 97 --fit first --align 1 --header 32
    #
    #            0              32               66              97
    alloc a 1  # [====== a ======]............. 64 ..............  line 1
    alloc b 1  # [====== a ======][===== b =====]...... 31 ......  line 2
    free a     # ...... 33 .......[===== b =====]...... 31 ......  line 3
    alloc c 0  # [===== c =====]..[===== b =====]...... 31 ......  line 4
    alloc d 0  # [===== c =====]..[===== b =====]...... 31 ......  line 5
    #            [====== d ======] fits nowhere
    #
    # It needs 32 bytes. The heap has 32 free, but in 2 pieces, and the largest is 31.

    """
  expect_result("--region 97 --align 1 --header 32", input, CommandResult { stdout })
}

test "a long result is listed without a row of the diagram for each event" with scenarios {
  with_tool(() => {
    input = "alloc brief 8\nfree brief\n".repeat(20) + pinned
    printed = run_command("--region 200 --budget 0", input: input).stdout
    expect printed.contains("\nfree a  # line 43\nalloc c 120  # line 44\n#\n#   0 |....")
  })
}

test "a result of 41 events is listed with one overview" with scenarios {
  var lines = List.filled_by(27, i => "alloc b{i} 8")
  for i in 0..26 by 2 { lines.push("free b{i}") }
  lines.push("alloc big 9")
  listed = List.filled_by(41, at => "{lines[at]}  # line {at + 1}").join("\n")
  stdout = """
    # Line 41 is the first request refused from scattered space: alloc big 9
    # It needs 16 bytes. The heap has 104 free, but in 13 pieces, and the largest is 8.
    #
    #   0 |.-#+.+#-.#+.+#-.#+.-#-.+#.-#+.+#.-#+.+#-.#+.+###| 216
    #     (# all used, + half or more, - less than half, . all free)
    #
    # Cut from 41 events to 41, by 0 replays of 0 events in all.
    # The budget ran out, so this may not be minimal. A larger --budget goes further.
    # These blocks show the pattern, but may not be the ones in your heap's way. See --blockers.
    # Settings: --region 216 --fit first --align 8 --header 0
    #
    {listed}
    #
    #   0 |.-#+.+#-.#+.+#-.#+.-#-.+#.-#+.+#.-#+.+#-.#+.+###| 216
    #     (# all used, + half or more, - less than half, . all free)
    #
    # It needs 16 bytes. The heap has 104 free, but in 13 pieces, and the largest is 8.

    """
  arguments = "--fit first --align 8 --header 0 --region 216 --budget 0"
  expect_result(arguments, "{lines.join("\n")}\n", CommandResult { stdout })
}

test "the largest region can be shrunk and drawn" with scenarios {
  input = "alloc a {1 << 54}\nalloc b {1 << 55}\nfree a\nalloc c {1 << 55}"
  with_tool(() => {
    expect run_command("--region 64P", input: input).stdout.contains("--region 24 ")
    expect run_command("--region 64P --budget 0", input: input).stdout.contains("fits nowhere")
  })
}
