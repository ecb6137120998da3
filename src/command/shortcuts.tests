// The shortcut, of either kind, and a budget that runs out.
import server/scenarios { CommandResult, run_command }
import ../main { expect_result, with_tool }
import ../recording { lines_of }
import ../traces

// Each batch allocates its blocks in order, and then frees all but every `kept_every`th.
fn batches(count: Int, blocks: Int, kept_every: Int, size_of: fn(Int) -> Int) -> Text {
  var text = ""
  for first in 0..count * blocks by blocks {
    for i in first..first + blocks { text.add("alloc b{i} {size_of(i)}\n") }
    for i in first..first + blocks {
      if i % kept_every != 0 { text.add("free b{i}\n") }
    }
  }

  text
}

// The report gives this account of the first failure, and then a minimal trace of a few events.
fn expect_few_events(arguments: Str, input: Str, account: Str) {
  with_tool(() => {
    ran = run_command(arguments, input: input)
    expect ran.exit_code == 0 and ran.stdout.starts_with("{account}#\n# Cut from ")
    expect ran.stdout.contains("# Without any one of these lifetimes, the failure disappears.")
    events = traces.parse(ran.stdout).events
    expect events.size <= 10

    settings = ran.stdout.cut_text("# Settings: ").1?.cut('\n').0 else panic("no settings")
    expect run_command(settings, input: ran.stdout).exit_code == 0
    for removed in events {
      others = lines_of(events.filter(event => event.block != removed.block))
      expect run_command(settings, input: others.join("\n")).exit_code == 1
    }
  })
}

test "two batches come down to a few events, where delta debugging leaves 13" with scenarios {
  account = """
    # Line 16 is the first request refused from scattered space: alloc b11 14
    # It needs 32 bytes. The heap has 40 free, but in 2 pieces, and the largest is 24.
    #
    #   0 |#######################-..+################+....| 264
    #     (# all used, + half or more, - less than half, . all free)

    """
  input = batches(2, 6, 5, i => 8 + i * i % 23)
  expect_few_events("--region 264 --align 16 --header 8 --fit first", input, account)
}

test "three batches come down to a few events, where delta debugging leaves 14" with scenarios {
  account = """
    # Line 91 is the first request refused from scattered space: alloc b58 11
    # It needs 24 bytes. The heap has 40 free, but in 4 pieces, and the largest is 16.
    #
    #   0 |#################-######++########++##########+.| 544
    #     (# all used, + half or more, - less than half, . all free)

    """
  input = batches(3, 20, 5, i => 1 + i * i % 13)
  expect_few_events("--region 544 --align 8 --header 8 --fit first", input, account)
}

test "shuffled frees come down to a few events, where delta debugging leaves 290" with scenarios {
  sizes = [
    1, 12, 8, 5, 7, 15, 14, 7, 13, 11, 6, 3, 3, 9, 7, 10, 9, 9, 13, 1, 3, 12, 2, 14, 15, 2, 1, 15,
    6, 14, 3, 12, 6, 1, 13, 2, 10, 9, 5, 16, 8, 15, 12, 15, 9, 15, 7, 7, 3, 16, 8, 16, 11, 3, 4, 11,
    2, 5, 14, 3, 16, 11, 16, 5, 3, 12, 8, 13, 16, 16, 5, 11, 6, 3, 10, 8, 9, 9, 15, 6, 16, 7, 11,
    14, 4, 6, 11, 14, 6, 6, 3, 9, 12, 15, 3, 2, 13, 11, 4, 13, 4, 4, 9, 8, 16, 8, 10, 9, 11, 10, 9,
    8, 5, 6, 7, 16, 11, 3, 11, 10, 3, 7, 7, 4, 8, 13, 10, 14, 1, 11, 5, 16, 9, 4, 3, 5, 10, 7, 11,
    1, 12, 7, 12, 12, 6, 12, 12, 2, 13, 7, 2, 9, 3, 7, 4, 11, 7, 3, 5, 2, 16, 12, 12, 14, 4, 13, 8,
    10, 14, 14, 2, 6, 8, 5, 14, 16, 1, 2, 1, 13, 12, 2, 6, 2, 6, 12, 15, 6, 14, 10, 15, 10, 2, 13,
    6, 7, 6, 3, 13, 9,
  ]

  first_frees = [
    79, 38, 86, 21, 43, 48, 76, 2, 10, 5, 49, 73, 17, 45, 80, 66, 72, 75, 88, 4, 56, 18, 27, 59, 32,
    55, 28, 68, 83, 91, 8, 67, 16, 71, 0, 9, 65, 58, 92, 95, 26, 25, 3, 81, 23, 1, 31, 50, 35, 14,
    47, 63, 93, 99, 30, 64, 22, 77, 15, 96, 87, 54, 78, 61, 24, 89, 74, 37, 36, 57, 42, 51, 39, 90,
    20, 6, 11, 85, 62, 33, 60, 12, 41, 40, 19, 7, 69, 29, 53, 98, 34, 82, 13, 84, 52, 46, 70,
  ]

  second_frees = [
    195, 150, 127, 182, 143, 128, 147, 112, 176, 132, 160, 125, 174, 164, 122, 109, 185, 118, 141,
    179, 156, 140, 166, 148, 144, 108, 101, 135, 170, 105, 177, 175, 172, 123, 136, 155, 183, 134,
    142, 181, 192, 111, 151, 194, 196, 124, 186, 137, 115, 198, 189, 138, 110, 173, 145, 199, 191,
    146, 130, 102, 152, 169, 171, 129, 197, 188, 103, 187, 167, 184, 165, 121, 106, 100, 120, 180,
    154, 168, 107, 162, 159, 117, 190, 161, 139, 193, 119, 116, 163, 113, 104, 158, 157, 131, 133,
    149, 114,
  ]

  var input = ""
  for i in 0..100 { input.add("alloc b{i} {sizes[i]}\n") }
  for i in first_frees { input.add("free b{i}\n") }
  for i in 100..200 { input.add("alloc b{i} {sizes[i]}\n") }
  for i in second_frees { input.add("free b{i}\n") }

  account = """
    # Line 297 is the first request refused from scattered space: alloc b199 9
    # It needs 16 bytes. The heap has 23 free, but in 2 pieces, and the largest is 15.
    #
    #   0 |############################################+##-| 1,231
    #     (# all used, + half or more, - less than half, . all free)

    """
  expect_few_events("--fit best --align 8 --header 0 --region 1231", input, account)
}

test "ten events from delta debugging are few enough" with scenarios {
  stdout = """
    # Line 69 is the first request refused from scattered space: alloc b47 9
    # It needs 32 bytes. The heap has 40 free, but in 2 pieces, and the largest is 24.
    #
    #   0 |#################################++###########+.| 872
    #     (# all used, + half or more, - less than half, . all free)
    #
    # Cut from 80 events to 10, by 253 replays of 2,447 events in all.
    # Without any one of these lifetimes, the failure disappears.
    # These blocks show the pattern, but may not be the ones in your heap's way. See --blockers.
    # Settings: --region 128 --fit first --align 16 --header 8
    #
    #               0           32          64    80    96    112   128
    alloc b1 9    # [=== b1 ===]................ 96 ................  line 2
    alloc b4 9    # [=== b1 ===][=== b4 ===].......... 64 ..........  line 5, was 24
    alloc b5 9    # [=== b1 ===][=== b4 ===][=== b5 ===].... 32 ....  line 6, was 10
    alloc b6 1    # [=== b1 ===][=== b4 ===][=== b5 ===][ b6 ]. 16 .  line 7, was 21
    free b1       # .... 32 ....[=== b4 ===][=== b5 ===][ b6 ]. 16 .  line 17
    free b4       # .......... 64 ..........[=== b5 ===][ b6 ]. 16 .  line 19
    free b5       # ................ 96 ................[ b6 ]. 16 .  line 20
    alloc b37 9   # [== b37 ===].......... 64 ..........[ b6 ]. 16 .  line 59, was 20
    alloc b38 25  # [== b37 ===][===== b38 ======]. 16 .[ b6 ]. 16 .  line 60, was 26
    alloc b47 9   # [== b37 ===][===== b38 ======]. 16 .[ b6 ]. 16 .  line 69
    #               [== b47 ===] fits nowhere
    #
    # It needs 32 bytes. The heap has 32 free, but in 2 pieces, and the largest is 16.

    """
  input = batches(3, 16, 3, i => 8 + i * i % 23)
  with_tool(() => {
    expect run_command("--region 872 --align 16 --header 8 --fit first", input: input)
      == CommandResult { stdout }
  })
}

test "the smallest block gets a few events, where delta debugging leaves 11" with scenarios {
  account = """
    # Line 26 is the first request refused from scattered space: alloc b19 1
    # It needs 16 bytes. The heap has 24 free, but in 3 pieces, and the largest is 8.
    #
    #   0 |#################+.##########-+###############+.| 304
    #     (# all used, + half or more, - less than half, . all free)

    """
  input = batches(2, 10, 3, i => 1 + i * i % 19)
  expect_few_events("--region 304 --align 8 --header 8 --fit first", input, account)
}

test "the smallest block gets a few events, where delta debugging leaves 13" with scenarios {
  input = """
    alloc b0 1
    alloc b1 1
    alloc b2 1
    alloc b3 1
    alloc b4 1
    alloc b5 1
    free b1
    free b2
    free b3
    free b4
    alloc b6 1
    alloc b7 1
    alloc b8 1
    alloc b9 1
    alloc b10 3
    alloc b11 1
    free b6
    free b7
    free b8
    free b9
    free b10
    free b11
    alloc b12 1
    alloc b13 1
    alloc b14 6
    alloc b15 1
    alloc b16 1
    alloc b17 1
    free b12
    free b13
    free b16

    """
  account = """
    # Line 28 is the first request refused from scattered space: alloc b17 1
    # It needs 17 bytes. The heap has 28 free, but in 2 pieces, and the largest is 16.
    #
    #   0 |#######################-...################.....| 152
    #     (# all used, + half or more, - less than half, . all free)

    """
  expect_few_events("--fit worst --align 1 --header 16 --region 152", input, account)
}

test "the shortcut for a shape with one freed block has five events" with scenarios {
  input = """
    alloc b0 1
    alloc b1 40
    alloc b2 1
    alloc b3 1
    alloc b4 1
    alloc b5 1
    free b0
    free b2
    free b1
    alloc b6 1
    alloc b7 22
    alloc b8 1
    alloc b9 1
    alloc b10 1
    alloc b11 1
    free b6
    free b7
    free b10
    free b8
    alloc b12 1
    alloc b13 1
    alloc b14 1
    alloc b15 1
    alloc b16 0
    alloc b17 1

    """
  stdout = """
    # Line 25 is the first request refused from scattered space: alloc b17 1
    # It needs 16 bytes. The heap has 23 free, but in 2 pieces, and the largest is 15.
    #
    #   0 |#####################################+.-####....| 175
    #     (# all used, + half or more, - less than half, . all free)
    #
    # Cut from 25 events to 5, by 192 replays of 1,752 events in all.
    # Without any one of these lifetimes, the failure disappears.
    # These blocks show the pattern, but may not be the ones in your heap's way. See --blockers.
    # Settings: --region 48 --fit first --align 8 --header 8
    #
    #              0               16      24              40      48
    alloc b7 9   # [========= b7 =========].......... 24 ..........  line 11, was 22
    alloc b9 1   # [========= b7 =========][===== b9 =====].. 8 ...  line 13
    free b7      # .......... 24 ..........[===== b9 =====].. 8 ...  line 17
    alloc b15 1  # [==== b15 =====].. 8 ...[===== b9 =====].. 8 ...  line 23
    alloc b17 1  # [==== b15 =====].. 8 ...[===== b9 =====].. 8 ...  line 25
    #              [==== b17 =====] fits nowhere
    #
    # It needs 16 bytes. The heap has 16 free, but in 2 pieces, and the largest is 8.

    """
  arguments = "--fit first --align 8 --header 8 --region 175"
  expect_result(arguments, input, CommandResult { stdout })
}

const two_freed = """
  alloc b0 1
  alloc b1 1
  alloc b2 1
  alloc b3 1
  alloc b4 1
  alloc b5 1
  free b1
  free b4
  free b3
  free b0
  alloc b6 1
  alloc b7 1
  alloc b8 16
  alloc b9 1
  alloc b10 1
  alloc b11 1

  """

test "the shortcut for a shape with two freed blocks has seven events" with scenarios {
  stdout = """
    # Line 16 is the first request refused from scattered space: alloc b11 1
    # It needs 16 bytes. The heap has 23 free, but in 2 pieces, and the largest is 15.
    #
    #   0 |########################-..################.....| 143
    #     (# all used, + half or more, - less than half, . all free)
    #
    # Place 1: freeing 1 block (16 bytes) would make a piece of 16 bytes at 0.
    #   at 0: alloc b6 1, line 11, never freed
    #   Never freed: 1 block.
    #
    # Cut from 16 events to 7, by 137 replays of 1,074 events in all.
    # Without any one of these lifetimes, the failure disappears.
    # These blocks show the pattern, but may not be the ones in your heap's way. See --blockers.
    # Settings: --region 56 --fit first --align 8 --header 8
    #
    #              0            16     24     32            48     56
    alloc b3 1   # [=== b3 ====]............... 40 ................  line 4
    alloc b4 1   # [=== b3 ====][==== b4 ====]........ 24 .........  line 5
    alloc b5 1   # [=== b3 ====][==== b4 ====][==== b5 ====].. 8 ..  line 6
    free b4      # [=== b3 ====]..... 16 .....[==== b5 ====].. 8 ..  line 8
    free b3      # ........... 32 ............[==== b5 ====].. 8 ..  line 9
    alloc b8 9   # [======= b8 =======].. 8 ..[==== b5 ====].. 8 ..  line 13, was 16
    alloc b11 1  # [======= b8 =======].. 8 ..[==== b5 ====].. 8 ..  line 16
    #              [=== b11 ===] fits nowhere
    #
    # It needs 16 bytes. The heap has 16 free, but in 2 pieces, and the largest is 8.

    """
  arguments = "--fit first --align 8 --header 8 --region 143 --blockers 1"
  expect_result(arguments, two_freed, CommandResult { stdout })
}

test "a shape doesn't count if its block of 0 bytes takes less than 1 byte would" with scenarios {
  input = """
    alloc b0 1
    alloc b1 1
    alloc b2 1
    alloc b3 1
    alloc b4 1
    alloc b5 2
    free b4
    free b5
    free b1
    free b2
    free b0
    alloc b6 1
    alloc b7 1
    alloc b8 0
    alloc b9 1
    alloc b10 0
    alloc b11 1

    """
  stdout = """
    # Line 17 is the first request refused from scattered space: alloc b11 1
    # It needs 24 bytes. The heap has 31 free, but in 2 pieces, and the largest is 23.
    #
    #   0 |###################+..###################-......| 159
    #     (# all used, + half or more, - less than half, . all free)
    #
    # Cut from 17 events to 11, by 116 replays of 801 events in all.
    # Without any one of these lifetimes, the failure disappears.
    # These blocks show the pattern, but may not be the ones in your heap's way. See --blockers.
    # Settings: --region 112 --fit first --align 8 --header 16
    #
    #              0         24        48     64 72         96     112
    alloc b0 1   # [== b0 ==]................. 88 .................  line 1
    alloc b1 1   # [== b0 ==][== b1 ==]............ 64 ............  line 2
    alloc b2 1   # [== b0 ==][== b1 ==][== b2 ==]....... 40 .......  line 3
    alloc b3 1   # [== b0 ==][== b1 ==][== b2 ==][== b3 ===]. 16 ..  line 4
    free b1      # [== b0 ==]... 24 ...[== b2 ==][== b3 ===]. 16 ..  line 9
    free b2      # [== b0 ==]........ 48 ........[== b3 ===]. 16 ..  line 10
    free b0      # ............. 72 .............[== b3 ===]. 16 ..  line 11
    alloc b6 1   # [== b6 ==]........ 48 ........[== b3 ===]. 16 ..  line 12
    alloc b7 1   # [== b6 ==][== b7 ==]... 24 ...[== b3 ===]. 16 ..  line 13
    alloc b8 0   # [== b6 ==][== b7 ==][ b8 =] 8 [== b3 ===]. 16 ..  line 14
    alloc b11 1  # [== b6 ==][== b7 ==][ b8 =] 8 [== b3 ===]. 16 ..  line 17
    #              [= b11 ==] fits nowhere
    #
    # It needs 24 bytes. The heap has 24 free, but in 2 pieces, and the largest is 16.

    """
  arguments = "--fit first --align 8 --header 16 --region 159"
  expect_result(arguments, input, CommandResult { stdout })
}

test "a small budget that runs out gets the shortest trace so far" with scenarios {
  stdout = """
    # Line 16 is the first request refused from scattered space: alloc b11 14
    # It needs 32 bytes. The heap has 40 free, but in 2 pieces, and the largest is 24.
    #
    #   0 |#######################-..+################+....| 264
    #     (# all used, + half or more, - less than half, . all free)
    #
    # Cut from 21 events to 14, by 13 replays of 98 events in all.
    # The budget ran out, so this may not be minimal. A larger --budget goes further.
    # These blocks show the pattern, but may not be the ones in your heap's way. See --blockers.
    # Settings: --region 192 --fit first --align 16 --header 8
    #
    #               0   16      48      80      112 128 144     176 192
    alloc b0 8    # [==]................... 176 ....................  line 1
    alloc b1 9    # [==][= b1 =]............... 144 ................  line 2
    alloc b2 12   # [==][= b1 =][= b2 =]........... 112 ............  line 3
    alloc b3 17   # [==][= b1 =][= b2 =][= b3 =]........ 80 ........  line 4
    alloc b4 24   # [==][= b1 =][= b2 =][= b3 =][= b4 =].... 48 ....  line 5
    alloc b5 10   # [==][= b1 =][= b2 =][= b3 =][= b4 =][= b5 =] 16   line 6
    free b1       # [==].. 32 ..[= b2 =][= b3 =][= b4 =][= b5 =] 16   line 7
    free b2       # [==]...... 64 ......[= b3 =][= b4 =][= b5 =] 16   line 8
    free b3       # [==].......... 96 ..........[= b4 =][= b5 =] 16   line 9
    free b4       # [==]............. 128 ..............[= b5 =] 16   line 10
    alloc b6 21   # [==][= b6 =].......... 96 ..........[= b5 =] 16   line 11
    alloc b7 11   # [==][= b6 =][= b7 =]...... 64 ......[= b5 =] 16   line 12
    alloc b8 26   # [==][= b6 =][= b7 =][=== b8 ===] 16 [= b5 =] 16   line 13
    alloc b11 14  # [==][= b6 =][= b7 =][=== b8 ===] 16 [= b5 =] 16   line 16
    #               [ b11 =] fits nowhere
    #
    # It needs 32 bytes. The heap has 32 free, but in 2 pieces, and the largest is 16.

    """
  arguments = "--region 264 --align 16 --header 8 --fit first --budget 100"
  input = batches(2, 6, 5, i => 8 + i * i % 23)
  with_tool(() => {
    expect run_command(arguments, input: input) == CommandResult { stdout }
  })
}

test "a budget that can't pay to check the shortcut still gets its events" with scenarios {
  stdout = """
    # Line 16 is the first request refused from scattered space: alloc b11 1
    # It needs 16 bytes. The heap has 23 free, but in 2 pieces, and the largest is 15.
    #
    #   0 |########################-..################.....| 143
    #     (# all used, + half or more, - less than half, . all free)
    #
    # Cut from 16 events to 7, by 136 replays of 1,069 events in all.
    # The budget ran out, so this may not be minimal. A larger --budget goes further.
    # These blocks show the pattern, but may not be the ones in your heap's way. See --blockers.
    # Settings: --region 56 --fit first --align 8 --header 8
    #
    #              0            16     24     32            48     56
    alloc b3 1   # [=== b3 ====]............... 40 ................  line 4
    alloc b4 1   # [=== b3 ====][==== b4 ====]........ 24 .........  line 5
    alloc b5 1   # [=== b3 ====][==== b4 ====][==== b5 ====].. 8 ..  line 6
    free b4      # [=== b3 ====]..... 16 .....[==== b5 ====].. 8 ..  line 8
    free b3      # ........... 32 ............[==== b5 ====].. 8 ..  line 9
    alloc b8 9   # [======= b8 =======].. 8 ..[==== b5 ====].. 8 ..  line 13, was 16
    alloc b11 1  # [======= b8 =======].. 8 ..[==== b5 ====].. 8 ..  line 16
    #              [=== b11 ===] fits nowhere
    #
    # It needs 16 bytes. The heap has 16 free, but in 2 pieces, and the largest is 8.

    """
  arguments = "--fit first --align 8 --header 8 --region 143 --budget 1073"
  expect_result(arguments, two_freed, CommandResult { stdout })
}
