// Reallocs, and the names of their blocks.
import server/scenarios { CommandResult, run_command }
import ../main { expect_result, with_tool }

test "a realloc can be the refused request" with scenarios {
  input = """
    alloc 0x10 400
    alloc 0x20 64
    alloc 0x30 300
    alloc 0x40 16
    free 0x10
    free 0x30
    realloc 0x20 0x50 600
    free 0x50

    """
  stdout = """
    # Line 7 is the first request refused from scattered space: alloc 0x50 600
    # It needs 600 bytes. The heap has 944 free, but in 3 pieces, and the largest is 400.
    #
    #   0 |..................-##+..............+...........| 1,024
    #     (# all used, + half or more, - less than half, . all free)
    #
    # Cut from 9 events to 4, by 50 replays of 182 events in all.
    # Without any one of these lifetimes, the failure disappears.
    # These blocks show the pattern, but may not be the ones in your heap's way. See --blockers.
    # Settings: --region 24 --fit first --align 8 --header 0
    #
    #               0               8               16              24
    alloc 0x10 1  # [==== 0x10 ====].............. 16 ..............  line 1, was 400
    alloc 0x20 1  # [==== 0x10 ====][==== 0x20 ====]...... 8 .......  line 2, was 64
    free 0x10     # ...... 8 .......[==== 0x20 ====]...... 8 .......  line 5
    alloc 0x50 9  # ...... 8 .......[==== 0x20 ====]...... 8 .......  line 7, was 600
    #               [============ 0x50 ============] fits nowhere
    #
    # It needs 16 bytes. The heap has 16 free, but in 2 pieces, and the largest is 8.

    """
  expect_result("--region 1024", input, CommandResult { stdout })
}

test "a realloc's events have its line, in the places too" with scenarios {
  input = """
    # a table that grows
    alloc table 1000
    alloc note 10
    realloc note memo 24
    realloc table grown 1200
    free grown
    alloc frame 2000
    realloc memo essay 80
    free frame

    """
  stdout = """
    # Line 7 is the first request refused from scattered space: alloc frame 2000
    # It needs 2,016 bytes. The heap has 2,968 free, but in 2 pieces, and the largest is 1,928.
    #
    #   0 |................--..............................| 3,000
    #     (# all used, + half or more, - less than half, . all free)
    #
    # Place 1: freeing 1 block (32 bytes) would make a piece of 3,000 bytes at 0.
    #   at 1,040: alloc memo 24, line 4, freed at line 8
    #   All freed by line 8.
    #
    # Cut from 11 events to 4, by 58 replays of 214 events in all.
    # Without any one of these lifetimes, the failure disappears.
    # These blocks show the pattern, but may not be the ones in your heap's way. See --blockers.
    # Settings: --region 48 --fit best --align 16 --header 8
    #
    #                0               16              32              48
    alloc table 1  # [=== table ====].............. 32 ..............  line 2, was 1000
    alloc memo 1   # [=== table ====][==== memo ====]...... 16 ......  line 4, was 24
    free table     # ...... 16 ......[==== memo ====]...... 16 ......  line 5
    alloc frame 9  # ...... 16 ......[==== memo ====]...... 16 ......  line 7, was 2000
    #                [=========== frame ============] fits nowhere
    #
    # It needs 32 bytes. The heap has 32 free, but in 2 pieces, and the largest is 16.

    """
  expect_result(
    "--region 3000 --header 8 --align 16 --fit best --blockers 2",
    input,
    CommandResult { stdout },
  )
}

test "a realloc that finds the heap full still frees its old block" with scenarios {
  input = """
    alloc cache 500
    alloc pin 8
    realloc cache huge 5000
    alloc frame 700
    free huge

    """
  stdout = """
    # Line 4 is the first request refused from scattered space: alloc frame 700
    # It needs 704 bytes. The heap has 1,016 free, but in 2 pieces, and the largest is 512.
    # Passed over before it: 1 request refused for lack of free bytes.
    #
    #   0 |.......................-........................| 1,024
    #     (# all used, + half or more, - less than half, . all free)
    #
    # Cut from 6 events to 4, by 46 replays of 169 events in all.
    # Without any one of these lifetimes, the failure disappears.
    # These blocks show the pattern, but may not be the ones in your heap's way. See --blockers.
    # Settings: --region 24 --fit first --align 8 --header 0
    #
    #                0               8               16              24
    alloc cache 1  # [=== cache ====].............. 16 ..............  line 1, was 500
    alloc pin 1    # [=== cache ====][==== pin =====]...... 8 .......  line 2, was 8
    free cache     # ...... 8 .......[==== pin =====]...... 8 .......  line 3
    alloc frame 9  # ...... 8 .......[==== pin =====]...... 8 .......  line 4, was 700
    #                [=========== frame ============] fits nowhere
    #
    # It needs 16 bytes. The heap has 16 free, but in 2 pieces, and the largest is 8.

    """
  expect_result("--region 1024", input, CommandResult { stdout })
}

test "a realloc can keep its name" with scenarios {
  input = """
    alloc log 16
    realloc log log 100
    realloc log log 0  # emptied
    realloc log log 900
    alloc tag 16
    free log
    alloc frame 1500

    """
  stdout = """
    # Line 7 is the first request refused from scattered space: alloc frame 1500
    # It needs 1,504 bytes. The heap has 2,032 free, but in 2 pieces, and the largest is 1,120.
    #
    #   0 |.....................-..........................| 2,048
    #     (# all used, + half or more, - less than half, . all free)
    #
    # Place 1: freeing 1 block (16 bytes) would make a piece of 2,048 bytes at 0.
    #   at 912: alloc tag 16, line 5, never freed
    #   Never freed: 1 block.
    #
    # Cut from 10 events to 4, by 51 replays of 192 events in all.
    # Without any one of these lifetimes, the failure disappears.
    # These blocks show the pattern, but may not be the ones in your heap's way. See --blockers.
    # Settings: --region 24 --fit worst --align 8 --header 0
    #
    #                0               8               16              24
    alloc log 1    # [==== log =====].............. 16 ..............  line 4, was 900
    alloc tag 1    # [==== log =====][==== tag =====]...... 8 .......  line 5, was 16
    free log       # ...... 8 .......[==== tag =====]...... 8 .......  line 6
    alloc frame 9  # ...... 8 .......[==== tag =====]...... 8 .......  line 7, was 1500
    #                [=========== frame ============] fits nowhere
    #
    # It needs 16 bytes. The heap has 16 free, but in 2 pieces, and the largest is 8.

    """
  expect_result("--region 2048 --fit worst --blockers 1", input, CommandResult { stdout })
}

test "a realloc's old block is still held when the new one is placed" with scenarios {
  input = "alloc buf 100\nrealloc buf buf 200\nrealloc buf buf 50\n"
  stderr = "shrink-trace: no request is refused from scattered space. The heap reaches 304 bytes\n"
  expect_result("--region 4096", input, CommandResult { exit_code: 1, stderr })
}

test "a block that's in its own realloc's way is renamed, so the report replays" with scenarios {
  input = "alloc a 100\nalloc buf 50\nfree a\nrealloc buf buf 120\nfree buf\n"
  stdout = """
    # Line 4 is the first request refused from scattered space: alloc buf 120
    # It needs 120 bytes. The heap has 144 free, but in 2 pieces, and the largest is 104.
    #
    #   0 |.........................#############+.........| 200
    #     (# all used, + half or more, - less than half, . all free)
    #
    # Place 1: freeing 1 block (56 bytes) would make a piece of 200 bytes at 0.
    #   at 104: alloc buf 50, line 2, freed at line 4
    #   All freed by line 4.
    #
    # Cut from 6 events to 4, by 39 replays of 141 events in all.
    # Without any one of these lifetimes, the failure disappears.
    # These blocks show the pattern, but may not be the ones in your heap's way. See --blockers.
    # Settings: --region 24 --fit first --align 8 --header 0
    # NAME@LINE is that line's block, whose name a realloc gave to a new one.
    #
    #                0               8               16              24
    alloc a 1      # [===== a ======].............. 16 ..............  line 1, was 100
    alloc buf@2 1  # [===== a ======][=== buf@2 ====]...... 8 .......  line 2, was 50
    free a         # ...... 8 .......[=== buf@2 ====]...... 8 .......  line 3
    alloc buf 9    # ...... 8 .......[=== buf@2 ====]...... 8 .......  line 4, was 120
    #                [============ buf =============] fits nowhere
    #
    # It needs 16 bytes. The heap has 16 free, but in 2 pieces, and the largest is 8.

    """
  with_tool(() => {
    expect run_command("--region 200 --blockers 1", input: input) == CommandResult { stdout }
    expect run_command("--region 24", input: stdout).exit_code == 0
  })
}

test "a renamed block gets a mark if another has its new name" with scenarios {
  input = "alloc buf@2 100\nalloc buf 50\nfree buf@2\nrealloc buf buf 120\n"
  stdout = """
    # Line 4 is the first request refused from scattered space: alloc buf 120
    # It needs 120 bytes. The heap has 144 free, but in 2 pieces, and the largest is 104.
    #
    #   0 |.........................#############+.........| 200
    #     (# all used, + half or more, - less than half, . all free)
    #
    # Place 1: freeing 1 block (56 bytes) would make a piece of 200 bytes at 0.
    #   at 104: alloc buf 50, line 2, freed at line 4
    #   All freed by line 4.
    #
    # Cut from 5 events to 4, by 39 replays of 141 events in all.
    # Without any one of these lifetimes, the failure disappears.
    # These blocks show the pattern, but may not be the ones in your heap's way. See --blockers.
    # Settings: --region 24 --fit first --align 8 --header 0
    # NAME@LINE is that line's block, whose name a realloc gave to a new one.
    #
    #                 0               8               16              24
    alloc buf@2 1   # [=== buf@2 ====].............. 16 ..............  line 1, was 100
    alloc buf@2' 1  # [=== buf@2 ====][=== buf@2' ===]...... 8 .......  line 2, was 50
    free buf@2      # ...... 8 .......[=== buf@2' ===]...... 8 .......  line 3
    alloc buf 9     # ...... 8 .......[=== buf@2' ===]...... 8 .......  line 4, was 120
    #                 [============ buf =============] fits nowhere
    #
    # It needs 16 bytes. The heap has 16 free, but in 2 pieces, and the largest is 8.

    """
  arguments = "--fit first --align 8 --header 0 --region 200 --blockers 1"
  expect_result(arguments, input, CommandResult { stdout })
}
