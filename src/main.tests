// These tests run the real main on a simulated machine.
import random
import server/scenarios { CommandResult, run_command }
import ./helpers { printed_region, printed_work }
import ./model { first_scattered, random_failure }
import ./recording { lines_of, lines_with_reallocs }

const pinned = "alloc a 100\nalloc b 50\nfree a\nalloc c 120\n"
const pinned_report = """
  # Line 4 is the first request refused from scattered space: alloc c 120
  # It needs 120 bytes. The heap has 144 free, but in 2 pieces, and the largest is 104.
  #
  #   0 |.........................#############+.........| 200
  #     (# all used, + half or more, - less than half, . all free)
  #
  # Cut from 4 events to 4, by 39 replays of 141 events in all.
  # Without any one of these lifetimes, the failure disappears.
  # These blocks show the pattern, but may not be the ones in your heap's way. See --blockers.
  # Settings: --region 24 --fit first --align 8 --header 0
  #
  #            0               8               16              24
  alloc a 1  # [===== a ======].............. 16 ..............  line 1, was 100
  alloc b 1  # [===== a ======][===== b ======]...... 8 .......  line 2, was 50
  free a     # ...... 8 .......[===== b ======]...... 8 .......  line 3
  alloc c 9  # ...... 8 .......[===== b ======]...... 8 .......  line 4, was 120
  #            [============= c ==============] fits nowhere
  #
  # It needs 16 bytes. The heap has 16 free, but in 2 pieces, and the largest is 8.

  """

fn with_tool(scene: fn()) {
  scenarios.run(main, autostart: false, files: [("pinned", pinned)], scene)
}

test "shrinks the first failure in a file or on standard input" with scenarios {
  with_tool(() => {
    expect run_command("pinned --region 200") == CommandResult { stdout: pinned_report }
    expect run_command("--region 200", input: pinned) == CommandResult { stdout: pinned_report }
  })
}

// This goes by the printed text alone, as a user who replayed it would.
test "the printed trace fails under the printed settings, and needs each lifetime" (seed: u64)
    with scenarios {
  var rng = random.new(seed)
  given = random_failure(edit rng, count: 100, max_size: 60)
  input = lines_of(given.events).join("\n")
  policy = given.policy
  options = "--fit {policy.fit.name} --align {policy.alignment} --header {policy.header}"

  with_tool(() => {
    budget = [0, 300, 1_000_000][Int(seed % 3)]
    arguments = "--region {given.region} {options} --budget {budget}"
    printed = run_command(arguments, input: input).stdout
    region = printed_region(printed)
    expect printed.contains("# Settings: --region {region} {options}\n")
    expect region <= given.region and printed_work(printed) <= budget

    events = traces.parse(printed).events
    expect first_scattered(events, policy, region) == events.size - 1
    if budget < 1_000_000 and printed.contains("# The budget ran out") { return }
    for removed in events {
      others = events.filter(event => event.block != removed.block)
      expect first_scattered(others, policy, region) is none
    }
  })
}

test "a long trace is read in chunks, from a file or a pipe" with scenarios {
  filler = "alloc brief 8\nfree brief\n".repeat(12_000)
  with_tool(() => {
    scenarios.write_file("long", filler + pinned + filler)
    printed = run_command("long --region 200")
    expect printed.stdout.starts_with("# Line 24004 is the first")
    expect printed.stdout.contains("# Cut from 48,004 events to 4, by ")
    expect run_command("--region 200", input: filler + pinned + filler) == printed
    expect run_command("--region 200", input: "{pinned}{filler}free a\n") == CommandResult {
      exit_code: 2,
      stderr: "shrink-trace: line 24005: no allocated block has this name\n",
    }
  })
}

test "a long trace's block is freed however far past the failure" with scenarios {
  filler = "alloc brief 8\nfree brief\n".repeat(12_000)
  input = "alloc b 7\nfree b\n{filler}{pinned}{filler}free b\nalloc b 9\nfree b"
  place = "#   at 104: alloc b 50, line 24004, freed at line 48007\n#   All freed by line 48007.\n"
  with_tool(() => {
    scenarios.write_file("long", input)
    printed = run_command("long --region 200 --blockers 2")
    expect printed.stdout.contains(place)
    expect run_command("--region 200 --blockers 2", input: input) == printed
    expect run_command("--region 200 --blockers 2", input: "{input}\nfree b\n") == CommandResult {
      exit_code: 2,
      stderr: "shrink-trace: line 48010: no allocated block has this name\n",
    }
  })
}

test "a long result is listed without a row of the diagram for each event" with scenarios {
  with_tool(() => {
    input = "alloc brief 8\nfree brief\n".repeat(20) + pinned
    printed = run_command("--region 200 --budget 0", input: input).stdout
    expect printed.contains("\nfree a  # line 43\nalloc c 120  # line 44\n#\n#   0 |....")
  })
}

test "says when the failure has moved to an earlier request" with scenarios {
  input = "alloc a 7\nalloc b 16\nfree a\nalloc c 8\nalloc pin 4\nfree b\nalloc d 18\nalloc last 2"
  with_tool(() => {
    printed = run_command("--region 32 --fit worst --align 1", input: input).stdout
    expect printed.starts_with("# Line 8 is the first")
    expect printed.contains("# It now fails at an earlier request, from line 7,")
  })
}

test "the largest region can be shrunk and drawn" with scenarios {
  input = "alloc a {1 << 54}\nalloc b {1 << 55}\nfree a\nalloc c {1 << 55}"
  with_tool(() => {
    expect run_command("--region 64P", input: input).stdout.contains("--region 24 ")
    expect run_command("--region 64P --budget 0", input: input).stdout.contains("fits nowhere")
  })
}

test "says when the budget ran out" with scenarios {
  with_tool(() => {
    stopped = run_command("pinned --region 200 --budget 0")
    expect stopped.exit_code == 0 and stopped.stdout.contains("# The budget ran out")
    expect not stopped.stdout.contains("the failure disappears")
  })
}

test "counts the requests that found the heap full" with scenarios {
  with_tool(() => {
    report = run_command("--region 200", input: "alloc huge 18446744073709551615\n{pinned}").stdout
    expect report.contains("# Passed over before it: 1 request refused for lack of free bytes.\n")
  })
}

test "a trace with no such failure exits with 1" with scenarios {
  start = "shrink-trace: no request is refused from scattered space. The heap reaches"
  with_tool(() => {
    expect run_command("pinned --region 1K")
      == CommandResult { exit_code: 1, stderr: "{start} 280 bytes\n" }
    expect run_command("pinned --region 160") == CommandResult {
      exit_code: 1,
      stderr: "{start} 160 bytes, with 1 request refused for lack of free bytes\n",
    }
  })
}

test "the header and the alignment count toward a block's size" with scenarios {
  with_tool(() => {
    expect run_command("pinned --region 1K --align 1 --header 3").stderr.contains("279 bytes")
  })
}

test "a bad setting exits with 2, and is named" with scenarios {
  with_tool(() => {
    for (arguments, message) in [
      ("", "--region"),
      ("--region lots", "must be a size"),
      ("--region 65P", "must be a size"),
      ("--region 1K --align 12", "must be a power of two"),
      ("--region 1K --header -1", "--header"),
      ("--region 1K --fit next", "--fit"),
      ("--region 8K --blockers -1", "--blockers"),
      ("--region 8K --blockers 1.5", "--blockers"),
      ("--region 8K --blockers 1K", "--blockers"),
      ("--region 8K --blockers=", "--blockers"),
      ("--region 8K --blockers", "--blockers"),
    ] {
      refused = run_command("pinned {arguments}")
      expect refused.exit_code == 2 and refused.stderr.contains(message)
    }
  })
}

test "input that can't be read exits with 2" with scenarios {
  with_tool(() => {
    expect run_command("x --region 1K")
      == CommandResult { exit_code: 2, stderr: "shrink-trace: \"x\": no such file or folder\n" }
    expect run_command("--region 1K", input: "\nfree a\n") == CommandResult {
      exit_code: 2,
      stderr: "shrink-trace: line 2: no allocated block has this name\n",
    }
  })
}

// Each batch allocates its blocks in order, and then frees all but every `kept_every`th.
fn batches(count: Int, blocks: Int, kept_every: Int, size_of: fn(Int) -> Int) -> Text {
  var text = ""
  for first in 0..count * blocks by blocks {
    for i in first..first + blocks { text.add("alloc b{i} {size_of(i)}\n") }
    for i in first..first + blocks {
      if i % kept_every != 0 { text.add("free b{i}\n") }
    }
  }

  text
}

// The report gives this account of the first failure, and then a minimal trace of a few events.
fn expect_few_events(arguments: Str, input: Str, account: Str) {
  with_tool(() => {
    ran = run_command(arguments, input: input)
    expect ran.exit_code == 0 and ran.stdout.starts_with("{account}#\n# Cut from ")
    expect ran.stdout.contains("# Without any one of these lifetimes, the failure disappears.")
    events = traces.parse(ran.stdout).events
    expect events.size <= 10

    settings = ran.stdout.cut_text("# Settings: ").1?.cut('\n').0 else panic("no settings")
    expect run_command(settings, input: ran.stdout).exit_code == 0
    for removed in events {
      others = lines_of(events.filter(event => event.block != removed.block))
      expect run_command(settings, input: others.join("\n")).exit_code == 1
    }
  })
}

test "two batches come down to a few events, where delta debugging leaves 13" with scenarios {
  account = """
    # Line 16 is the first request refused from scattered space: alloc b11 14
    # It needs 32 bytes. The heap has 40 free, but in 2 pieces, and the largest is 24.
    #
    #   0 |#######################-..+################+....| 264
    #     (# all used, + half or more, - less than half, . all free)

    """
  input = batches(2, 6, 5, i => 8 + i * i % 23)
  expect_few_events("--region 264 --align 16 --header 8 --fit first", input, account)
}

test "three batches come down to a few events, where delta debugging leaves 14" with scenarios {
  account = """
    # Line 91 is the first request refused from scattered space: alloc b58 11
    # It needs 24 bytes. The heap has 40 free, but in 4 pieces, and the largest is 16.
    #
    #   0 |#################-######++########++##########+.| 544
    #     (# all used, + half or more, - less than half, . all free)

    """
  input = batches(3, 20, 5, i => 1 + i * i % 13)
  expect_few_events("--region 544 --align 8 --header 8 --fit first", input, account)
}

test "shuffled frees come down to a few events, where delta debugging leaves 290" with scenarios {
  sizes = [
    1, 12, 8, 5, 7, 15, 14, 7, 13, 11, 6, 3, 3, 9, 7, 10, 9, 9, 13, 1, 3, 12, 2, 14, 15, 2, 1, 15,
    6, 14, 3, 12, 6, 1, 13, 2, 10, 9, 5, 16, 8, 15, 12, 15, 9, 15, 7, 7, 3, 16, 8, 16, 11, 3, 4, 11,
    2, 5, 14, 3, 16, 11, 16, 5, 3, 12, 8, 13, 16, 16, 5, 11, 6, 3, 10, 8, 9, 9, 15, 6, 16, 7, 11,
    14, 4, 6, 11, 14, 6, 6, 3, 9, 12, 15, 3, 2, 13, 11, 4, 13, 4, 4, 9, 8, 16, 8, 10, 9, 11, 10, 9,
    8, 5, 6, 7, 16, 11, 3, 11, 10, 3, 7, 7, 4, 8, 13, 10, 14, 1, 11, 5, 16, 9, 4, 3, 5, 10, 7, 11,
    1, 12, 7, 12, 12, 6, 12, 12, 2, 13, 7, 2, 9, 3, 7, 4, 11, 7, 3, 5, 2, 16, 12, 12, 14, 4, 13, 8,
    10, 14, 14, 2, 6, 8, 5, 14, 16, 1, 2, 1, 13, 12, 2, 6, 2, 6, 12, 15, 6, 14, 10, 15, 10, 2, 13,
    6, 7, 6, 3, 13, 9,
  ]

  first_frees = [
    79, 38, 86, 21, 43, 48, 76, 2, 10, 5, 49, 73, 17, 45, 80, 66, 72, 75, 88, 4, 56, 18, 27, 59, 32,
    55, 28, 68, 83, 91, 8, 67, 16, 71, 0, 9, 65, 58, 92, 95, 26, 25, 3, 81, 23, 1, 31, 50, 35, 14,
    47, 63, 93, 99, 30, 64, 22, 77, 15, 96, 87, 54, 78, 61, 24, 89, 74, 37, 36, 57, 42, 51, 39, 90,
    20, 6, 11, 85, 62, 33, 60, 12, 41, 40, 19, 7, 69, 29, 53, 98, 34, 82, 13, 84, 52, 46, 70,
  ]

  second_frees = [
    195, 150, 127, 182, 143, 128, 147, 112, 176, 132, 160, 125, 174, 164, 122, 109, 185, 118, 141,
    179, 156, 140, 166, 148, 144, 108, 101, 135, 170, 105, 177, 175, 172, 123, 136, 155, 183, 134,
    142, 181, 192, 111, 151, 194, 196, 124, 186, 137, 115, 198, 189, 138, 110, 173, 145, 199, 191,
    146, 130, 102, 152, 169, 171, 129, 197, 188, 103, 187, 167, 184, 165, 121, 106, 100, 120, 180,
    154, 168, 107, 162, 159, 117, 190, 161, 139, 193, 119, 116, 163, 113, 104, 158, 157, 131, 133,
    149, 114,
  ]

  var input = ""
  for i in 0..100 { input.add("alloc b{i} {sizes[i]}\n") }
  for i in first_frees { input.add("free b{i}\n") }
  for i in 100..200 { input.add("alloc b{i} {sizes[i]}\n") }
  for i in second_frees { input.add("free b{i}\n") }

  account = """
    # Line 297 is the first request refused from scattered space: alloc b199 9
    # It needs 16 bytes. The heap has 23 free, but in 2 pieces, and the largest is 15.
    #
    #   0 |############################################+##-| 1,231
    #     (# all used, + half or more, - less than half, . all free)

    """
  expect_few_events("--fit best --align 8 --header 0 --region 1231", input, account)
}

test "ten events from delta debugging are few enough" with scenarios {
  stdout = """
    # Line 69 is the first request refused from scattered space: alloc b47 9
    # It needs 32 bytes. The heap has 40 free, but in 2 pieces, and the largest is 24.
    #
    #   0 |#################################++###########+.| 872
    #     (# all used, + half or more, - less than half, . all free)
    #
    # Cut from 80 events to 10, by 253 replays of 2,447 events in all.
    # Without any one of these lifetimes, the failure disappears.
    # These blocks show the pattern, but may not be the ones in your heap's way. See --blockers.
    # Settings: --region 128 --fit first --align 16 --header 8
    #
    #               0           32          64    80    96    112   128
    alloc b1 9    # [=== b1 ===]................ 96 ................  line 2
    alloc b4 9    # [=== b1 ===][=== b4 ===].......... 64 ..........  line 5, was 24
    alloc b5 9    # [=== b1 ===][=== b4 ===][=== b5 ===].... 32 ....  line 6, was 10
    alloc b6 1    # [=== b1 ===][=== b4 ===][=== b5 ===][ b6 ]. 16 .  line 7, was 21
    free b1       # .... 32 ....[=== b4 ===][=== b5 ===][ b6 ]. 16 .  line 17
    free b4       # .......... 64 ..........[=== b5 ===][ b6 ]. 16 .  line 19
    free b5       # ................ 96 ................[ b6 ]. 16 .  line 20
    alloc b37 9   # [== b37 ===].......... 64 ..........[ b6 ]. 16 .  line 59, was 20
    alloc b38 25  # [== b37 ===][===== b38 ======]. 16 .[ b6 ]. 16 .  line 60, was 26
    alloc b47 9   # [== b37 ===][===== b38 ======]. 16 .[ b6 ]. 16 .  line 69
    #               [== b47 ===] fits nowhere
    #
    # It needs 32 bytes. The heap has 32 free, but in 2 pieces, and the largest is 16.

    """
  input = batches(3, 16, 3, i => 8 + i * i % 23)
  with_tool(() => {
    expect run_command("--region 872 --align 16 --header 8 --fit first", input: input)
      == CommandResult { stdout }
  })
}

test "the smallest block gets a few events, where delta debugging leaves 11" with scenarios {
  account = """
    # Line 26 is the first request refused from scattered space: alloc b19 1
    # It needs 16 bytes. The heap has 24 free, but in 3 pieces, and the largest is 8.
    #
    #   0 |#################+.##########-+###############+.| 304
    #     (# all used, + half or more, - less than half, . all free)

    """
  input = batches(2, 10, 3, i => 1 + i * i % 19)
  expect_few_events("--region 304 --align 8 --header 8 --fit first", input, account)
}

test "the smallest block gets a few events, where delta debugging leaves 13" with scenarios {
  input = """
    alloc b0 1
    alloc b1 1
    alloc b2 1
    alloc b3 1
    alloc b4 1
    alloc b5 1
    free b1
    free b2
    free b3
    free b4
    alloc b6 1
    alloc b7 1
    alloc b8 1
    alloc b9 1
    alloc b10 3
    alloc b11 1
    free b6
    free b7
    free b8
    free b9
    free b10
    free b11
    alloc b12 1
    alloc b13 1
    alloc b14 6
    alloc b15 1
    alloc b16 1
    alloc b17 1
    free b12
    free b13
    free b16

    """
  account = """
    # Line 28 is the first request refused from scattered space: alloc b17 1
    # It needs 17 bytes. The heap has 28 free, but in 2 pieces, and the largest is 16.
    #
    #   0 |#######################-...################.....| 152
    #     (# all used, + half or more, - less than half, . all free)

    """
  expect_few_events("--fit worst --align 1 --header 16 --region 152", input, account)
}

test "a small budget that runs out gets the shortest trace so far" with scenarios {
  stdout = """
    # Line 16 is the first request refused from scattered space: alloc b11 14
    # It needs 32 bytes. The heap has 40 free, but in 2 pieces, and the largest is 24.
    #
    #   0 |#######################-..+################+....| 264
    #     (# all used, + half or more, - less than half, . all free)
    #
    # Cut from 21 events to 14, by 13 replays of 98 events in all.
    # The budget ran out, so this may not be minimal. A larger --budget goes further.
    # These blocks show the pattern, but may not be the ones in your heap's way. See --blockers.
    # Settings: --region 192 --fit first --align 16 --header 8
    #
    #               0   16      48      80      112 128 144     176 192
    alloc b0 8    # [==]................... 176 ....................  line 1
    alloc b1 9    # [==][= b1 =]............... 144 ................  line 2
    alloc b2 12   # [==][= b1 =][= b2 =]........... 112 ............  line 3
    alloc b3 17   # [==][= b1 =][= b2 =][= b3 =]........ 80 ........  line 4
    alloc b4 24   # [==][= b1 =][= b2 =][= b3 =][= b4 =].... 48 ....  line 5
    alloc b5 10   # [==][= b1 =][= b2 =][= b3 =][= b4 =][= b5 =] 16   line 6
    free b1       # [==].. 32 ..[= b2 =][= b3 =][= b4 =][= b5 =] 16   line 7
    free b2       # [==]...... 64 ......[= b3 =][= b4 =][= b5 =] 16   line 8
    free b3       # [==].......... 96 ..........[= b4 =][= b5 =] 16   line 9
    free b4       # [==]............. 128 ..............[= b5 =] 16   line 10
    alloc b6 21   # [==][= b6 =].......... 96 ..........[= b5 =] 16   line 11
    alloc b7 11   # [==][= b6 =][= b7 =]...... 64 ......[= b5 =] 16   line 12
    alloc b8 26   # [==][= b6 =][= b7 =][=== b8 ===] 16 [= b5 =] 16   line 13
    alloc b11 14  # [==][= b6 =][= b7 =][=== b8 ===] 16 [= b5 =] 16   line 16
    #               [ b11 =] fits nowhere
    #
    # It needs 32 bytes. The heap has 32 free, but in 2 pieces, and the largest is 16.

    """
  arguments = "--region 264 --align 16 --header 8 --fit first --budget 100"
  input = batches(2, 6, 5, i => 8 + i * i % 23)
  with_tool(() => {
    expect run_command(arguments, input: input) == CommandResult { stdout }
  })
}

// The report is the one without the option, with these places after the first overview's key.
fn expect_places(arguments: Str, count: Str, input: Str, places: Str) {
  key = "all free)\n"
  with_tool(() => {
    (before, some(after)) =
      run_command(arguments, input: input).stdout.cut_text(key) else panic("no overview")
    expect run_command("{arguments} --blockers {count}", input: input)
      == CommandResult { stdout: "{before}{key}{places}{after}" }
  })
}

const tagged = """
  alloc table 2000
  alloc buf1 1000
  alloc tag1 16
  alloc buf2 1000
  alloc tag2 24
  alloc buf3 1000
  alloc index 1500
  alloc spare 600
  alloc last 800
  free buf1
  free buf2
  free buf3
  free spare
  alloc image 2500
  free tag2
  alloc tag2 8
  free image
  free tag1
  free tag2
  free table
  """

test "names the block that stands in the request's way" with scenarios {
  input = """
    alloc cache 4000
    alloc scratch 300
    free scratch
    alloc session 48
    alloc log 200
    free cache
    free log
    alloc frame 6000
    """
  stdout = """
    # Line 8 is the first request refused from scattered space: alloc frame 6000
    # It needs 6,000 bytes. The heap has 8,144 free, but in 2 pieces, and the largest is 4,144.
    #
    #   0 |.......................-........................| 8,192
    #     (# all used, + half or more, - less than half, . all free)
    #
    # Place 1: freeing 1 block (48 bytes) would make a piece of 8,192 bytes at 0.
    #   at 4,000: alloc session 48, line 4, never freed
    #   Never freed: 1 block.
    #
    # Cut from 8 events to 4, by 69 replays of 258 events in all.
    # Without any one of these lifetimes, the failure disappears.
    # These blocks show the pattern, but may not be the ones in your heap's way. See --blockers.
    # Settings: --region 24 --fit first --align 8 --header 0
    #
    #                  0               8               16              24
    alloc cache 1    # [=== cache ====].............. 16 ..............  line 1, was 4000
    alloc session 1  # [=== cache ====][== session ===]...... 8 .......  line 4, was 48
    free cache       # ...... 8 .......[== session ===]...... 8 .......  line 6
    alloc frame 9    # ...... 8 .......[== session ===]...... 8 .......  line 8, was 6000
    #                  [=========== frame ============] fits nowhere
    #
    # It needs 16 bytes. The heap has 16 free, but in 2 pieces, and the largest is 8.

    """
  with_tool(() => {
    scenarios.write_file("example.trace", input)
    expect run_command("example.trace --region 8192 --blockers 3") == CommandResult { stdout }
  })
}

test "gives each block its own lines, however its name is used again" with scenarios {
  places = """
    #
    # Place 1: freeing 2 blocks (40 bytes) would make a piece of 3,040 bytes at 2,000.
    #   at 3,000: alloc tag1 16, line 3, freed at line 18
    #   at 4,016: alloc tag2 24, line 5, freed at line 15
    #   All freed by line 18.
    #
    # Place 2: freeing 1 block (1,504 bytes) would make a piece of 3,104 bytes at 4,040.
    #   at 5,040: alloc index 1500, line 7, never freed
    #   Never freed: 1 block.
    #
    # Place 3: freeing 1 block (2,000 bytes) would make a piece of 3,000 bytes at 0.
    #   at 0: alloc table 2000, line 1, freed at line 20
    #   All freed by line 20.

    """
  expect_places("--region 7944", "5", tagged, places)
}

test "ties go to the fewest blocks, and then to the lowest address" with scenarios {
  input = """
    alloc h0 40
    alloc a 8
    alloc b 8
    alloc h1 40
    alloc wall1 500
    alloc h2 40
    alloc c 24
    alloc h3 40
    alloc wall2 500
    alloc h4 40
    alloc d 17
    alloc h5 40
    alloc wall3 500
    free h0
    free h1
    free h2
    free h3
    free h4
    free h5
    alloc big 120
    free a
    free d
    """
  places = """
    #
    # Place 1: freeing 1 block (32 bytes) would make a piece of 128 bytes at 640.
    #   at 688: alloc c 24, line 7, never freed
    #   Never freed: 1 block.
    #
    # Place 2: freeing 1 block (32 bytes) would make a piece of 128 bytes at 1,280.
    #   at 1,328: alloc d 17, line 11, freed at line 22
    #   All freed by line 22.
    #
    # Place 3: freeing 2 blocks (32 bytes) would make a piece of 128 bytes at 0.
    #   at 48: alloc a 8, line 2, freed at line 21
    #   at 64: alloc b 8, line 3, never freed
    #   Never freed: 1 block.

    """
  expect_places("--region 1920 --align 16 --header 8 --fit best", "3", input, places)
}

test "a request that was passed over is in no place, and the space on top counts" with scenarios {
  input = """
    # recorded at start-up
    alloc p 30
    alloc q 100
    free p
    alloc huge 5000

    alloc r 60  # stays
    alloc p 41
    alloc z 0
    alloc s 40
    alloc t 33
    free s
    free r
    alloc want 90
    free huge
    # shutting down
    free t
    free want
    """
  places = """
    #
    # Place 1: freeing 1 block (40 bytes) would make a piece of 109 bytes at 248.
    #   at 288: alloc t 33, line 11, freed at line 17
    #   All freed by line 17.
    #
    # Place 2: freeing 1 block (48 bytes) would make a piece of 152 bytes at 136.
    #   at 200: alloc p 41, line 8, never freed
    #   Never freed: 1 block.

    """
  expect_places("--region 357 --fit worst", "2", input, places)
}

test "the places don't need any budget" with scenarios {
  places = """
    #
    # Place 1: freeing 2 blocks (40 bytes) would make a piece of 3,040 bytes at 2,000.
    #   at 3,000: alloc tag1 16, line 3, freed at line 18
    #   at 4,016: alloc tag2 24, line 5, freed at line 15
    #   All freed by line 18.

    """
  expect_places("--region 7944 --budget 0", "1", tagged, places)
}

test "two places may share free space, and there may be fewer than were asked for" with scenarios {
  input = """
    alloc h0 10
    alloc a 2
    alloc h1 10
    alloc b 1
    alloc h2 10
    alloc c 3
    alloc h3 10
    alloc d 4
    alloc h4 10
    alloc e 6
    free h0
    free h1
    free h2
    free h3
    free h4
    alloc x 30
    free d
    free c
    free b
    """
  places = """
    #
    # Place 1: freeing 2 blocks (3 bytes) would make a piece of 33 bytes at 0.
    #   at 10: alloc a 2, line 2, never freed
    #   at 22: alloc b 1, line 4, freed at line 19
    #   Never freed: 1 block.
    #
    # Place 2: freeing 2 blocks (7 bytes) would make a piece of 37 bytes at 23.
    #   at 33: alloc c 3, line 6, freed at line 18
    #   at 46: alloc d 4, line 8, freed at line 17
    #   All freed by line 18.

    """
  expect_places("--region 66 --align 1", "9", input, places)
}

test "the places are at the first request, even if the short trace moves to an earlier one"
    with scenarios {
  input = """
    alloc b1 115
    alloc b4 203
    alloc b3 98
    free b1
    alloc b2 423
    free b4
    alloc b4 225
    alloc b0 114
    """
  places = """
    #
    # Place 1: freeing 1 block (112 bytes) would make a piece of 208 bytes at 240.
    #   at 336: alloc b3 98, line 3, never freed
    #   Never freed: 1 block.
    #
    # Place 2: freeing 1 block (240 bytes) would make a piece of 336 bytes at 0.
    #   at 0: alloc b4 225, line 7, never freed
    #   Never freed: 1 block.
    #
    # Place 3: freeing 1 block (432 bytes) would make a piece of 535 bytes at 448.
    #   at 448: alloc b2 423, line 5, never freed
    #   Never freed: 1 block.

    """
  expect_places("--fit best --align 16 --header 3 --region 983", "3", input, places)
}

test "any whole number of places can be asked for" with scenarios {
  places = """
    #
    # Place 1: freeing 1 block (1 byte) would make a piece of 3 bytes at 0.
    #   at 1: alloc b 0, line 2, never freed
    #   Never freed: 1 block.

    """
  count = each("0", "01", "18446744073709551616")
  input = "alloc a 1\nalloc b 0\nfree a\nalloc c 2"
  expect_places("--region 3 --align 1", count, input, if count == "0" { "" } else { places })
}

test "a place's numbers have commas, except for its lines and asked sizes" with scenarios {
  var input = ""
  for i in 0..2002 { input.add("alloc b{i} 1000\n") }
  for i in 0..2002 by 2 { input.add("free b{i}\n") }
  last_place = """
    # Place 1,000: freeing 1 block (1,000 bytes) would make a piece of 3,000 bytes at 1,998,000.
    #   at 1,999,000: alloc b1999 1000, line 2000, freed at line 3005
    #   All freed by line 3005.
    #
    # Cut from
    """
  with_tool(() => {
    scenarios.write_file("wide", "{input}alloc big 1001\nfree b1999")
    expect run_command("wide --region 2002000 --blockers 1000").stdout.contains(last_place)
  })
}

fn expect_result(arguments: Str, input: Str, result: CommandResult) {
  with_tool(() => { expect run_command(arguments, input: input) == result })
}

test "a realloc can be the refused request" with scenarios {
  input = """
    alloc 0x10 400
    alloc 0x20 64
    alloc 0x30 300
    alloc 0x40 16
    free 0x10
    free 0x30
    realloc 0x20 0x50 600
    free 0x50

    """
  stdout = """
    # Line 7 is the first request refused from scattered space: alloc 0x50 600
    # It needs 600 bytes. The heap has 944 free, but in 3 pieces, and the largest is 400.
    #
    #   0 |..................-##+..............+...........| 1,024
    #     (# all used, + half or more, - less than half, . all free)
    #
    # Cut from 9 events to 4, by 50 replays of 182 events in all.
    # Without any one of these lifetimes, the failure disappears.
    # These blocks show the pattern, but may not be the ones in your heap's way. See --blockers.
    # Settings: --region 24 --fit first --align 8 --header 0
    #
    #               0               8               16              24
    alloc 0x10 1  # [==== 0x10 ====].............. 16 ..............  line 1, was 400
    alloc 0x20 1  # [==== 0x10 ====][==== 0x20 ====]...... 8 .......  line 2, was 64
    free 0x10     # ...... 8 .......[==== 0x20 ====]...... 8 .......  line 5
    alloc 0x50 9  # ...... 8 .......[==== 0x20 ====]...... 8 .......  line 7, was 600
    #               [============ 0x50 ============] fits nowhere
    #
    # It needs 16 bytes. The heap has 16 free, but in 2 pieces, and the largest is 8.

    """
  expect_result("--region 1024", input, CommandResult { stdout })
}

test "a realloc's events have its line, in the places too" with scenarios {
  input = """
    # a table that grows
    alloc table 1000
    alloc note 10
    realloc note memo 24
    realloc table grown 1200
    free grown
    alloc frame 2000
    realloc memo essay 80
    free frame

    """
  stdout = """
    # Line 7 is the first request refused from scattered space: alloc frame 2000
    # It needs 2,016 bytes. The heap has 2,968 free, but in 2 pieces, and the largest is 1,928.
    #
    #   0 |................--..............................| 3,000
    #     (# all used, + half or more, - less than half, . all free)
    #
    # Place 1: freeing 1 block (32 bytes) would make a piece of 3,000 bytes at 0.
    #   at 1,040: alloc memo 24, line 4, freed at line 8
    #   All freed by line 8.
    #
    # Cut from 11 events to 4, by 58 replays of 214 events in all.
    # Without any one of these lifetimes, the failure disappears.
    # These blocks show the pattern, but may not be the ones in your heap's way. See --blockers.
    # Settings: --region 48 --fit best --align 16 --header 8
    #
    #                0               16              32              48
    alloc table 1  # [=== table ====].............. 32 ..............  line 2, was 1000
    alloc memo 1   # [=== table ====][==== memo ====]...... 16 ......  line 4, was 24
    free table     # ...... 16 ......[==== memo ====]...... 16 ......  line 5
    alloc frame 9  # ...... 16 ......[==== memo ====]...... 16 ......  line 7, was 2000
    #                [=========== frame ============] fits nowhere
    #
    # It needs 32 bytes. The heap has 32 free, but in 2 pieces, and the largest is 16.

    """
  expect_result(
    "--region 3000 --header 8 --align 16 --fit best --blockers 2",
    input,
    CommandResult { stdout },
  )
}

test "a realloc that finds the heap full still frees its old block" with scenarios {
  input = """
    alloc cache 500
    alloc pin 8
    realloc cache huge 5000
    alloc frame 700
    free huge

    """
  stdout = """
    # Line 4 is the first request refused from scattered space: alloc frame 700
    # It needs 704 bytes. The heap has 1,016 free, but in 2 pieces, and the largest is 512.
    # Passed over before it: 1 request refused for lack of free bytes.
    #
    #   0 |.......................-........................| 1,024
    #     (# all used, + half or more, - less than half, . all free)
    #
    # Cut from 6 events to 4, by 46 replays of 169 events in all.
    # Without any one of these lifetimes, the failure disappears.
    # These blocks show the pattern, but may not be the ones in your heap's way. See --blockers.
    # Settings: --region 24 --fit first --align 8 --header 0
    #
    #                0               8               16              24
    alloc cache 1  # [=== cache ====].............. 16 ..............  line 1, was 500
    alloc pin 1    # [=== cache ====][==== pin =====]...... 8 .......  line 2, was 8
    free cache     # ...... 8 .......[==== pin =====]...... 8 .......  line 3
    alloc frame 9  # ...... 8 .......[==== pin =====]...... 8 .......  line 4, was 700
    #                [=========== frame ============] fits nowhere
    #
    # It needs 16 bytes. The heap has 16 free, but in 2 pieces, and the largest is 8.

    """
  expect_result("--region 1024", input, CommandResult { stdout })
}

test "a bad realloc exits with 2" with scenarios {
  with_tool(() => {
    for (input, message) in [
      ("alloc a 8\nrealloc a b 16\nrealloc a c 32\n", "line 3: no allocated block has this name"),
      (
        "alloc a 8\nalloc b 8\n\nrealloc a b 16\n",
        "line 4: this name's block hasn't been freed yet",
      ),
      ("alloc a 8\nrealloc a 16\n", "line 2: {known_forms}"),
      ("calloc a 8\n", "line 1: {known_forms}"),
    ] {
      stderr = "shrink-trace: {message}\n"
      expect run_command("--region 4096", input: input) == CommandResult { exit_code: 2, stderr }
    }
  })
}

test "the help gives each kind of line" with scenarios {
  with_tool(() => {
    help = run_command("--help").stdout
    expect ["alloc NAME SIZE", "free NAME", "realloc OLD NEW SIZE"].all(form => help.contains(form))
  })
}

test "a realloc can keep its name" with scenarios {
  input = """
    alloc log 16
    realloc log log 100
    realloc log log 0  # emptied
    realloc log log 900
    alloc tag 16
    free log
    alloc frame 1500

    """
  stdout = """
    # Line 7 is the first request refused from scattered space: alloc frame 1500
    # It needs 1,504 bytes. The heap has 2,032 free, but in 2 pieces, and the largest is 1,120.
    #
    #   0 |.....................-..........................| 2,048
    #     (# all used, + half or more, - less than half, . all free)
    #
    # Place 1: freeing 1 block (16 bytes) would make a piece of 2,048 bytes at 0.
    #   at 912: alloc tag 16, line 5, never freed
    #   Never freed: 1 block.
    #
    # Cut from 10 events to 4, by 51 replays of 192 events in all.
    # Without any one of these lifetimes, the failure disappears.
    # These blocks show the pattern, but may not be the ones in your heap's way. See --blockers.
    # Settings: --region 24 --fit worst --align 8 --header 0
    #
    #                0               8               16              24
    alloc log 1    # [==== log =====].............. 16 ..............  line 4, was 900
    alloc tag 1    # [==== log =====][==== tag =====]...... 8 .......  line 5, was 16
    free log       # ...... 8 .......[==== tag =====]...... 8 .......  line 6
    alloc frame 9  # ...... 8 .......[==== tag =====]...... 8 .......  line 7, was 1500
    #                [=========== frame ============] fits nowhere
    #
    # It needs 16 bytes. The heap has 16 free, but in 2 pieces, and the largest is 8.

    """
  expect_result("--region 2048 --fit worst --blockers 1", input, CommandResult { stdout })
}

test "a realloc's old block is still held when the new one is placed" with scenarios {
  input = "alloc buf 100\nrealloc buf buf 200\nrealloc buf buf 50\n"
  stderr = "shrink-trace: no request is refused from scattered space. The heap reaches 304 bytes\n"
  expect_result("--region 4096", input, CommandResult { exit_code: 1, stderr })
}

test "a block that's in its own realloc's way is renamed, so the report replays" with scenarios {
  input = "alloc a 100\nalloc buf 50\nfree a\nrealloc buf buf 120\nfree buf\n"
  stdout = """
    # Line 4 is the first request refused from scattered space: alloc buf 120
    # It needs 120 bytes. The heap has 144 free, but in 2 pieces, and the largest is 104.
    #
    #   0 |.........................#############+.........| 200
    #     (# all used, + half or more, - less than half, . all free)
    #
    # Place 1: freeing 1 block (56 bytes) would make a piece of 200 bytes at 0.
    #   at 104: alloc buf 50, line 2, freed at line 4
    #   All freed by line 4.
    #
    # Cut from 6 events to 4, by 39 replays of 141 events in all.
    # Without any one of these lifetimes, the failure disappears.
    # These blocks show the pattern, but may not be the ones in your heap's way. See --blockers.
    # Settings: --region 24 --fit first --align 8 --header 0
    # NAME@LINE is that line's block, whose name a realloc gave to a new one.
    #
    #                0               8               16              24
    alloc a 1      # [===== a ======].............. 16 ..............  line 1, was 100
    alloc buf@2 1  # [===== a ======][=== buf@2 ====]...... 8 .......  line 2, was 50
    free a         # ...... 8 .......[=== buf@2 ====]...... 8 .......  line 3
    alloc buf 9    # ...... 8 .......[=== buf@2 ====]...... 8 .......  line 4, was 120
    #                [============ buf =============] fits nowhere
    #
    # It needs 16 bytes. The heap has 16 free, but in 2 pieces, and the largest is 8.

    """
  with_tool(() => {
    expect run_command("--region 200 --blockers 1", input: input) == CommandResult { stdout }
    expect run_command("--region 24", input: stdout).exit_code == 0
  })
}

// It's `session` that keeps `frame` out.
test "warns that the short trace's blocks may not be the ones in the way" with scenarios {
  input = """
    alloc tmp 16
    alloc tag 16
    free tmp
    alloc cache 4000
    alloc session 48
    free cache
    alloc frame 6000

    """
  stdout = """
    # Line 7 is the first request refused from scattered space: alloc frame 6000
    # It needs 6,000 bytes. The heap has 8,128 free, but in 3 pieces, and the largest is 4,112.
    #
    #   0 |-......................-........................| 8,192
    #     (# all used, + half or more, - less than half, . all free)
    #
    # Cut from 7 events to 4, by 48 replays of 174 events in all.
    # Without any one of these lifetimes, the failure disappears.
    # These blocks show the pattern, but may not be the ones in your heap's way. See --blockers.
    # Settings: --region 24 --fit first --align 8 --header 0
    #
    #                0               8               16              24
    alloc tmp 1    # [==== tmp =====].............. 16 ..............  line 1, was 16
    alloc tag 1    # [==== tmp =====][==== tag =====]...... 8 .......  line 2, was 16
    free tmp       # ...... 8 .......[==== tag =====]...... 8 .......  line 3
    alloc frame 9  # ...... 8 .......[==== tag =====]...... 8 .......  line 7, was 6000
    #                [=========== frame ============] fits nowhere
    #
    # It needs 16 bytes. The heap has 16 free, but in 2 pieces, and the largest is 8.

    """
  expect_result("--region 8K", input, CommandResult { stdout })
}

test "the refused block is drawn wider than a free piece that's a byte too small" with scenarios {
  input = "alloc a 1\nalloc b 1\nfree a\nalloc c 0\nalloc d 0\n"
  stdout = """
    # Line 5 is the first request refused from scattered space: alloc d 0
    # It needs 32 bytes. The heap has 32 free, but in 2 pieces, and the largest is 31.
    #
    #   0 |################+################...............| 97
    #     (# all used, + half or more, - less than half, . all free)
    #
    # Cut from 5 events to 5, by 20 replays of 64 events in all.
    # Without any one of these lifetimes, the failure disappears.
    # These blocks show the pattern, but may not be the ones in your heap's way. See --blockers.
    # Settings: --region 97 --fit first --align 1 --header 32
    #
    #            0              32               66              97
    alloc a 1  # [====== a ======]............. 64 ..............  line 1
    alloc b 1  # [====== a ======][===== b =====]...... 31 ......  line 2
    free a     # ...... 33 .......[===== b =====]...... 31 ......  line 3
    alloc c 0  # [===== c =====]..[===== b =====]...... 31 ......  line 4
    alloc d 0  # [===== c =====]..[===== b =====]...... 31 ......  line 5
    #            [====== d ======] fits nowhere
    #
    # It needs 32 bytes. The heap has 32 free, but in 2 pieces, and the largest is 31.

    """
  expect_result("--region 97 --align 1 --header 32", input, CommandResult { stdout })
}

const recorded = "alloc cache 4000\nalloc session 48\nfree cache\nalloc frame 6000\n"
const known_forms = "expected 'alloc NAME SIZE', 'free NAME' or 'realloc OLD NEW SIZE'"

fn skipped(line: Int, problem: Str) -> Text {
  "shrink-trace: line {line} is unfinished, and was skipped: {problem}\n"
}

test "a last line is skipped only if it's bad and has no newline" with scenarios {
  stdout = """
    # Line 4 is the first request refused from scattered space: alloc frame 6000
    # It needs 6,000 bytes. The heap has 8,144 free, but in 2 pieces, and the largest is 4,144.
    #
    #   0 |.......................-........................| 8,192
    #     (# all used, + half or more, - less than half, . all free)
    #
    # Cut from 4 events to 4, by 59 replays of 221 events in all.
    # Without any one of these lifetimes, the failure disappears.
    # These blocks show the pattern, but may not be the ones in your heap's way. See --blockers.
    # Settings: --region 24 --fit first --align 8 --header 0
    #
    #                  0               8               16              24
    alloc cache 1    # [=== cache ====].............. 16 ..............  line 1, was 4000
    alloc session 1  # [=== cache ====][== session ===]...... 8 .......  line 2, was 48
    free cache       # ...... 8 .......[== session ===]...... 8 .......  line 3
    alloc frame 9    # ...... 8 .......[== session ===]...... 8 .......  line 4, was 6000
    #                  [=========== frame ============] fits nowhere
    #
    # It needs 16 bytes. The heap has 16 free, but in 2 pieces, and the largest is 8.

    """
  problem = "no allocated block has this name"
  with_tool(() => {
    expect run_command("--region 8K", input: recorded.trim_end()) == CommandResult { stdout }
    expect run_command("--region 8K", input: "{recorded}free sess\n")
      == CommandResult { exit_code: 2, stderr: "shrink-trace: line 5: {problem}\n" }
    expect run_command("--region 8K", input: "{recorded}free sess")
      == CommandResult { stdout, stderr: skipped(5, problem) }
  })
}

test "a realloc that's cut off doesn't free its block" with scenarios {
  stdout = """
    # Line 4 is the first request refused from scattered space: alloc frame 6000
    # It needs 6,000 bytes. The heap has 8,144 free, but in 2 pieces, and the largest is 4,144.
    #
    #   0 |.......................-........................| 8,192
    #     (# all used, + half or more, - less than half, . all free)
    #
    # Place 1: freeing 1 block (48 bytes) would make a piece of 8,192 bytes at 0.
    #   at 4,000: alloc session 48, line 2, never freed
    #   Never freed: 1 block.
    #
    # Cut from 4 events to 4, by 59 replays of 221 events in all.
    # Without any one of these lifetimes, the failure disappears.
    # These blocks show the pattern, but may not be the ones in your heap's way. See --blockers.
    # Settings: --region 24 --fit first --align 8 --header 0
    #
    #                  0               8               16              24
    alloc cache 1    # [=== cache ====].............. 16 ..............  line 1, was 4000
    alloc session 1  # [=== cache ====][== session ===]...... 8 .......  line 2, was 48
    free cache       # ...... 8 .......[== session ===]...... 8 .......  line 3
    alloc frame 9    # ...... 8 .......[== session ===]...... 8 .......  line 4, was 6000
    #                  [=========== frame ============] fits nowhere
    #
    # It needs 16 bytes. The heap has 16 free, but in 2 pieces, and the largest is 8.

    """
  with_tool(() => {
    scenarios.write_file("cut.trace", "{recorded}realloc session gro")
    expect run_command("cut.trace --region 8K --blockers 1")
      == CommandResult { stdout, stderr: skipped(5, known_forms) }
  })
}

test "a recording that's cut off before any failure exits with 1" with scenarios {
  stderr = skipped(3, known_forms)
    + "shrink-trace: no request is refused from scattered space. The heap reaches 4,048 bytes\n"
  input = "alloc cache 4000\nalloc session 48\nfre"
  expect_result("--region 8K", input, CommandResult { exit_code: 1, stderr })
}

// A newline after the last line shows whether it's bad, and what's wrong with it.
fn expect_read_or_skipped(options: Str, finished: Str, last: Str) {
  number = finished.count("\n") + 1
  var expected = run_command(options, input: "{finished}{last}\n")
  if expected.stderr.strip_prefix("shrink-trace: line {number}: ") is some(problem) {
    warning = skipped(number, problem.trim_end())
    expected = run_command(options, input: finished)
    expected.stderr = warning + expected.stderr
  }

  scenarios.write_file("cut", finished + last)
  expect run_command("cut {options}") == expected
  expect run_command(options, input: finished + last) == expected
}

test "wherever a recording is cut, its last line is read, or else skipped with a warning" (
  seed: u64,
) with scenarios {
  var rng = random.new(seed)
  given = random_failure(edit rng, count: 40, max_size: 60)
  policy = given.policy
  options = "--region {given.region} --fit {policy.fit.name} --align {policy.alignment} "
    + "--header {policy.header} --blockers 3"

  var lines = lines_with_reallocs(given.events, edit rng)
  lines.extend(["alloc late 10 # note", "realloc late later 20\r", "free later"])
  if rng.below(8) == 0 { lines.insert(rng.below(lines.size), "free nothing") }
  text = lines.join("\n")
  cut = text[..text.size - rng.below(80)]
  start = cut.find_last('\n').map(at => at + 1) else 0
  with_tool(() => expect_read_or_skipped(options, cut[..start], cut[start..]))
}

// Either half of a realloc may be good, and would then add an event or free the block in the way.
test "all of a bad last line is skipped, in a short trace or a long one" with scenarios {
  filler = "alloc brief 8\nfree brief\n".repeat(each(0, 12_000))
  last = each("realloc x y 1", "realloc x x 1", "realloc b c 1", "realloc b y 1K", "alloc b 1")
  with_tool(() => expect_read_or_skipped("--region 200 --blockers 1", pinned + filler, last))
}

test "an unfinished line can be the only one, or longer than a chunk" with scenarios {
  finished = each("", pinned, "free a\n")
  last = "\u{0}".repeat(each(1, 600_000))
  with_tool(() => expect_read_or_skipped("--region 200", finished, last))
}

test "the shortcut for a shape with one freed block has five events" with scenarios {
  input = """
    alloc b0 1
    alloc b1 40
    alloc b2 1
    alloc b3 1
    alloc b4 1
    alloc b5 1
    free b0
    free b2
    free b1
    alloc b6 1
    alloc b7 22
    alloc b8 1
    alloc b9 1
    alloc b10 1
    alloc b11 1
    free b6
    free b7
    free b10
    free b8
    alloc b12 1
    alloc b13 1
    alloc b14 1
    alloc b15 1
    alloc b16 0
    alloc b17 1

    """
  stdout = """
    # Line 25 is the first request refused from scattered space: alloc b17 1
    # It needs 16 bytes. The heap has 23 free, but in 2 pieces, and the largest is 15.
    #
    #   0 |#####################################+.-####....| 175
    #     (# all used, + half or more, - less than half, . all free)
    #
    # Cut from 25 events to 5, by 192 replays of 1,752 events in all.
    # Without any one of these lifetimes, the failure disappears.
    # These blocks show the pattern, but may not be the ones in your heap's way. See --blockers.
    # Settings: --region 48 --fit first --align 8 --header 8
    #
    #              0               16      24              40      48
    alloc b7 9   # [========= b7 =========].......... 24 ..........  line 11, was 22
    alloc b9 1   # [========= b7 =========][===== b9 =====].. 8 ...  line 13
    free b7      # .......... 24 ..........[===== b9 =====].. 8 ...  line 17
    alloc b15 1  # [==== b15 =====].. 8 ...[===== b9 =====].. 8 ...  line 23
    alloc b17 1  # [==== b15 =====].. 8 ...[===== b9 =====].. 8 ...  line 25
    #              [==== b17 =====] fits nowhere
    #
    # It needs 16 bytes. The heap has 16 free, but in 2 pieces, and the largest is 8.

    """
  arguments = "--fit first --align 8 --header 8 --region 175"
  expect_result(arguments, input, CommandResult { stdout })
}

const two_freed = """
  alloc b0 1
  alloc b1 1
  alloc b2 1
  alloc b3 1
  alloc b4 1
  alloc b5 1
  free b1
  free b4
  free b3
  free b0
  alloc b6 1
  alloc b7 1
  alloc b8 16
  alloc b9 1
  alloc b10 1
  alloc b11 1

  """

test "the shortcut for a shape with two freed blocks has seven events" with scenarios {
  stdout = """
    # Line 16 is the first request refused from scattered space: alloc b11 1
    # It needs 16 bytes. The heap has 23 free, but in 2 pieces, and the largest is 15.
    #
    #   0 |########################-..################.....| 143
    #     (# all used, + half or more, - less than half, . all free)
    #
    # Place 1: freeing 1 block (16 bytes) would make a piece of 16 bytes at 0.
    #   at 0: alloc b6 1, line 11, never freed
    #   Never freed: 1 block.
    #
    # Cut from 16 events to 7, by 137 replays of 1,074 events in all.
    # Without any one of these lifetimes, the failure disappears.
    # These blocks show the pattern, but may not be the ones in your heap's way. See --blockers.
    # Settings: --region 56 --fit first --align 8 --header 8
    #
    #              0            16     24     32            48     56
    alloc b3 1   # [=== b3 ====]............... 40 ................  line 4
    alloc b4 1   # [=== b3 ====][==== b4 ====]........ 24 .........  line 5
    alloc b5 1   # [=== b3 ====][==== b4 ====][==== b5 ====].. 8 ..  line 6
    free b4      # [=== b3 ====]..... 16 .....[==== b5 ====].. 8 ..  line 8
    free b3      # ........... 32 ............[==== b5 ====].. 8 ..  line 9
    alloc b8 9   # [======= b8 =======].. 8 ..[==== b5 ====].. 8 ..  line 13, was 16
    alloc b11 1  # [======= b8 =======].. 8 ..[==== b5 ====].. 8 ..  line 16
    #              [=== b11 ===] fits nowhere
    #
    # It needs 16 bytes. The heap has 16 free, but in 2 pieces, and the largest is 8.

    """
  arguments = "--fit first --align 8 --header 8 --region 143 --blockers 1"
  expect_result(arguments, two_freed, CommandResult { stdout })
}

test "a budget that can't pay to check the shortcut still gets its events" with scenarios {
  stdout = """
    # Line 16 is the first request refused from scattered space: alloc b11 1
    # It needs 16 bytes. The heap has 23 free, but in 2 pieces, and the largest is 15.
    #
    #   0 |########################-..################.....| 143
    #     (# all used, + half or more, - less than half, . all free)
    #
    # Cut from 16 events to 7, by 136 replays of 1,069 events in all.
    # The budget ran out, so this may not be minimal. A larger --budget goes further.
    # These blocks show the pattern, but may not be the ones in your heap's way. See --blockers.
    # Settings: --region 56 --fit first --align 8 --header 8
    #
    #              0            16     24     32            48     56
    alloc b3 1   # [=== b3 ====]............... 40 ................  line 4
    alloc b4 1   # [=== b3 ====][==== b4 ====]........ 24 .........  line 5
    alloc b5 1   # [=== b3 ====][==== b4 ====][==== b5 ====].. 8 ..  line 6
    free b4      # [=== b3 ====]..... 16 .....[==== b5 ====].. 8 ..  line 8
    free b3      # ........... 32 ............[==== b5 ====].. 8 ..  line 9
    alloc b8 9   # [======= b8 =======].. 8 ..[==== b5 ====].. 8 ..  line 13, was 16
    alloc b11 1  # [======= b8 =======].. 8 ..[==== b5 ====].. 8 ..  line 16
    #              [=== b11 ===] fits nowhere
    #
    # It needs 16 bytes. The heap has 16 free, but in 2 pieces, and the largest is 8.

    """
  arguments = "--fit first --align 8 --header 8 --region 143 --budget 1073"
  expect_result(arguments, two_freed, CommandResult { stdout })
}

test "a shape doesn't count if its block of 0 bytes takes less than 1 byte would" with scenarios {
  input = """
    alloc b0 1
    alloc b1 1
    alloc b2 1
    alloc b3 1
    alloc b4 1
    alloc b5 2
    free b4
    free b5
    free b1
    free b2
    free b0
    alloc b6 1
    alloc b7 1
    alloc b8 0
    alloc b9 1
    alloc b10 0
    alloc b11 1

    """
  stdout = """
    # Line 17 is the first request refused from scattered space: alloc b11 1
    # It needs 24 bytes. The heap has 31 free, but in 2 pieces, and the largest is 23.
    #
    #   0 |###################+..###################-......| 159
    #     (# all used, + half or more, - less than half, . all free)
    #
    # Cut from 17 events to 11, by 116 replays of 801 events in all.
    # Without any one of these lifetimes, the failure disappears.
    # These blocks show the pattern, but may not be the ones in your heap's way. See --blockers.
    # Settings: --region 112 --fit first --align 8 --header 16
    #
    #              0         24        48     64 72         96     112
    alloc b0 1   # [== b0 ==]................. 88 .................  line 1
    alloc b1 1   # [== b0 ==][== b1 ==]............ 64 ............  line 2
    alloc b2 1   # [== b0 ==][== b1 ==][== b2 ==]....... 40 .......  line 3
    alloc b3 1   # [== b0 ==][== b1 ==][== b2 ==][== b3 ===]. 16 ..  line 4
    free b1      # [== b0 ==]... 24 ...[== b2 ==][== b3 ===]. 16 ..  line 9
    free b2      # [== b0 ==]........ 48 ........[== b3 ===]. 16 ..  line 10
    free b0      # ............. 72 .............[== b3 ===]. 16 ..  line 11
    alloc b6 1   # [== b6 ==]........ 48 ........[== b3 ===]. 16 ..  line 12
    alloc b7 1   # [== b6 ==][== b7 ==]... 24 ...[== b3 ===]. 16 ..  line 13
    alloc b8 0   # [== b6 ==][== b7 ==][ b8 =] 8 [== b3 ===]. 16 ..  line 14
    alloc b11 1  # [== b6 ==][== b7 ==][ b8 =] 8 [== b3 ===]. 16 ..  line 17
    #              [= b11 ==] fits nowhere
    #
    # It needs 24 bytes. The heap has 24 free, but in 2 pieces, and the largest is 16.

    """
  arguments = "--fit first --align 8 --header 16 --region 159"
  expect_result(arguments, input, CommandResult { stdout })
}

test "a renamed block gets a mark if another has its new name" with scenarios {
  input = "alloc buf@2 100\nalloc buf 50\nfree buf@2\nrealloc buf buf 120\n"
  stdout = """
    # Line 4 is the first request refused from scattered space: alloc buf 120
    # It needs 120 bytes. The heap has 144 free, but in 2 pieces, and the largest is 104.
    #
    #   0 |.........................#############+.........| 200
    #     (# all used, + half or more, - less than half, . all free)
    #
    # Place 1: freeing 1 block (56 bytes) would make a piece of 200 bytes at 0.
    #   at 104: alloc buf 50, line 2, freed at line 4
    #   All freed by line 4.
    #
    # Cut from 5 events to 4, by 39 replays of 141 events in all.
    # Without any one of these lifetimes, the failure disappears.
    # These blocks show the pattern, but may not be the ones in your heap's way. See --blockers.
    # Settings: --region 24 --fit first --align 8 --header 0
    # NAME@LINE is that line's block, whose name a realloc gave to a new one.
    #
    #                 0               8               16              24
    alloc buf@2 1   # [=== buf@2 ====].............. 16 ..............  line 1, was 100
    alloc buf@2' 1  # [=== buf@2 ====][=== buf@2' ===]...... 8 .......  line 2, was 50
    free buf@2      # ...... 8 .......[=== buf@2' ===]...... 8 .......  line 3
    alloc buf 9     # ...... 8 .......[=== buf@2' ===]...... 8 .......  line 4, was 120
    #                 [============ buf =============] fits nowhere
    #
    # It needs 16 bytes. The heap has 16 free, but in 2 pieces, and the largest is 8.

    """
  arguments = "--fit first --align 8 --header 0 --region 200 --blockers 1"
  expect_result(arguments, input, CommandResult { stdout })
}

test "a result of 41 events is listed with one overview" with scenarios {
  var lines = List.filled_by(27, i => "alloc b{i} 8")
  for i in 0..26 by 2 { lines.push("free b{i}") }
  lines.push("alloc big 9")
  listed = List.filled_by(41, at => "{lines[at]}  # line {at + 1}").join("\n")
  stdout = """
    # Line 41 is the first request refused from scattered space: alloc big 9
    # It needs 16 bytes. The heap has 104 free, but in 13 pieces, and the largest is 8.
    #
    #   0 |.-#+.+#-.#+.+#-.#+.-#-.+#.-#+.+#.-#+.+#-.#+.+###| 216
    #     (# all used, + half or more, - less than half, . all free)
    #
    # Cut from 41 events to 41, by 0 replays of 0 events in all.
    # The budget ran out, so this may not be minimal. A larger --budget goes further.
    # These blocks show the pattern, but may not be the ones in your heap's way. See --blockers.
    # Settings: --region 216 --fit first --align 8 --header 0
    #
    {listed}
    #
    #   0 |.-#+.+#-.#+.+#-.#+.-#-.+#.-#+.+#.-#+.+#-.#+.+###| 216
    #     (# all used, + half or more, - less than half, . all free)
    #
    # It needs 16 bytes. The heap has 104 free, but in 13 pieces, and the largest is 8.

    """
  arguments = "--fit first --align 8 --header 0 --region 216 --budget 0"
  expect_result(arguments, "{lines.join("\n")}\n", CommandResult { stdout })
}

test "a bad last line that's cut between CR and LF is skipped" with scenarios {
  input = "alloc a 100\r\nalloc b 50\r\nfree a\r\nalloc c 120\r\nfree a\r"
  stderr = skipped(5, "no allocated block has this name")
  arguments = "--fit first --align 8 --header 0 --region 200"
  expect_result(arguments, input, CommandResult { stdout: pinned_report, stderr })
}

test "if both of a realloc's names are wrong, the message is about NEW" with scenarios {
  stderr = "shrink-trace: line 5: this name's block hasn't been freed yet\n"
  input = "{pinned}realloc a b 16\nfree b\n"
  expect_result("--region 200", input, CommandResult { exit_code: 2, stderr })
}
