// The places that --blockers lists.
import server/scenarios { CommandResult, run_command }
import ../main { pinned, with_tool }

// The report is the one without the option, with these places after the first overview's key.
fn expect_places(arguments: Str, count: Str, input: Str, places: Str) {
  key = "all free)\n"
  with_tool(() => {
    (before, some(after)) =
      run_command(arguments, input: input).stdout.cut_text(key) else panic("no overview")
    expect run_command("{arguments} --blockers {count}", input: input)
      == CommandResult { stdout: "{before}{key}{places}{after}" }
  })
}

const tagged = """
  alloc table 2000
  alloc buf1 1000
  alloc tag1 16
  alloc buf2 1000
  alloc tag2 24
  alloc buf3 1000
  alloc index 1500
  alloc spare 600
  alloc last 800
  free buf1
  free buf2
  free buf3
  free spare
  alloc image 2500
  free tag2
  alloc tag2 8
  free image
  free tag1
  free tag2
  free table
  """

test "names the block that stands in the request's way" with scenarios {
  input = """
    alloc cache 4000
    alloc scratch 300
    free scratch
    alloc session 48
    alloc log 200
    free cache
    free log
    alloc frame 6000
    """
  stdout = """
    # Line 8 is the first request refused from scattered space: alloc frame 6000
    # It needs 6,000 bytes. The heap has 8,144 free, but in 2 pieces, and the largest is 4,144.
    #
    #   0 |.......................-........................| 8,192
    #     (# all used, + half or more, - less than half, . all free)
    #
    # Place 1: freeing 1 block (48 bytes) would make a piece of 8,192 bytes at 0.
    #   at 4,000: alloc session 48, line 4, never freed
    #   Never freed: 1 block.
    #
    # Cut from 8 events to 4, by 69 replays of 258 events in all.
    # Without any one of these lifetimes, the failure disappears.
    # These blocks show the pattern, but may not be the ones in your heap's way. See --blockers.
    # Settings: --region 24 --fit first --align 8 --header 0
    #
    #                  0               8               16              24
    alloc cache 1    # [=== cache ====].............. 16 ..............  line 1, was 4000
    alloc session 1  # [=== cache ====][== session ===]...... 8 .......  line 4, was 48
    free cache       # ...... 8 .......[== session ===]...... 8 .......  line 6
    alloc frame 9    # ...... 8 .......[== session ===]...... 8 .......  line 8, was 6000
    #                  [=========== frame ============] fits nowhere
    #
    # It needs 16 bytes. The heap has 16 free, but in 2 pieces, and the largest is 8.

    """
  with_tool(() => {
    scenarios.write_file("example.trace", input)
    expect run_command("example.trace --region 8192 --blockers 3") == CommandResult { stdout }
  })
}

test "gives each block its own lines, however its name is used again" with scenarios {
  places = """
    #
    # Place 1: freeing 2 blocks (40 bytes) would make a piece of 3,040 bytes at 2,000.
    #   at 3,000: alloc tag1 16, line 3, freed at line 18
    #   at 4,016: alloc tag2 24, line 5, freed at line 15
    #   All freed by line 18.
    #
    # Place 2: freeing 1 block (1,504 bytes) would make a piece of 3,104 bytes at 4,040.
    #   at 5,040: alloc index 1500, line 7, never freed
    #   Never freed: 1 block.
    #
    # Place 3: freeing 1 block (2,000 bytes) would make a piece of 3,000 bytes at 0.
    #   at 0: alloc table 2000, line 1, freed at line 20
    #   All freed by line 20.

    """
  expect_places("--region 7944", "5", tagged, places)
}

test "ties go to the fewest blocks, and then to the lowest address" with scenarios {
  input = """
    alloc h0 40
    alloc a 8
    alloc b 8
    alloc h1 40
    alloc wall1 500
    alloc h2 40
    alloc c 24
    alloc h3 40
    alloc wall2 500
    alloc h4 40
    alloc d 17
    alloc h5 40
    alloc wall3 500
    free h0
    free h1
    free h2
    free h3
    free h4
    free h5
    alloc big 120
    free a
    free d
    """
  places = """
    #
    # Place 1: freeing 1 block (32 bytes) would make a piece of 128 bytes at 640.
    #   at 688: alloc c 24, line 7, never freed
    #   Never freed: 1 block.
    #
    # Place 2: freeing 1 block (32 bytes) would make a piece of 128 bytes at 1,280.
    #   at 1,328: alloc d 17, line 11, freed at line 22
    #   All freed by line 22.
    #
    # Place 3: freeing 2 blocks (32 bytes) would make a piece of 128 bytes at 0.
    #   at 48: alloc a 8, line 2, freed at line 21
    #   at 64: alloc b 8, line 3, never freed
    #   Never freed: 1 block.

    """
  expect_places("--region 1920 --align 16 --header 8 --fit best", "3", input, places)
}

test "a request that was passed over is in no place, and the space on top counts" with scenarios {
  input = """
    # recorded at start-up
    alloc p 30
    alloc q 100
    free p
    alloc huge 5000

    alloc r 60  # stays
    alloc p 41
    alloc z 0
    alloc s 40
    alloc t 33
    free s
    free r
    alloc want 90
    free huge
    # shutting down
    free t
    free want
    """
  places = """
    #
    # Place 1: freeing 1 block (40 bytes) would make a piece of 109 bytes at 248.
    #   at 288: alloc t 33, line 11, freed at line 17
    #   All freed by line 17.
    #
    # Place 2: freeing 1 block (48 bytes) would make a piece of 152 bytes at 136.
    #   at 200: alloc p 41, line 8, never freed
    #   Never freed: 1 block.

    """
  expect_places("--region 357 --fit worst", "2", input, places)
}

test "the places don't need any budget" with scenarios {
  places = """
    #
    # Place 1: freeing 2 blocks (40 bytes) would make a piece of 3,040 bytes at 2,000.
    #   at 3,000: alloc tag1 16, line 3, freed at line 18
    #   at 4,016: alloc tag2 24, line 5, freed at line 15
    #   All freed by line 18.

    """
  expect_places("--region 7944 --budget 0", "1", tagged, places)
}

test "two places may share free space, and there may be fewer than were asked for" with scenarios {
  input = """
    alloc h0 10
    alloc a 2
    alloc h1 10
    alloc b 1
    alloc h2 10
    alloc c 3
    alloc h3 10
    alloc d 4
    alloc h4 10
    alloc e 6
    free h0
    free h1
    free h2
    free h3
    free h4
    alloc x 30
    free d
    free c
    free b
    """
  places = """
    #
    # Place 1: freeing 2 blocks (3 bytes) would make a piece of 33 bytes at 0.
    #   at 10: alloc a 2, line 2, never freed
    #   at 22: alloc b 1, line 4, freed at line 19
    #   Never freed: 1 block.
    #
    # Place 2: freeing 2 blocks (7 bytes) would make a piece of 37 bytes at 23.
    #   at 33: alloc c 3, line 6, freed at line 18
    #   at 46: alloc d 4, line 8, freed at line 17
    #   All freed by line 18.

    """
  expect_places("--region 66 --align 1", "9", input, places)
}

test "the places are at the first request, even if the short trace moves to an earlier one"
    with scenarios {
  input = """
    alloc b1 115
    alloc b4 203
    alloc b3 98
    free b1
    alloc b2 423
    free b4
    alloc b4 225
    alloc b0 114
    """
  places = """
    #
    # Place 1: freeing 1 block (112 bytes) would make a piece of 208 bytes at 240.
    #   at 336: alloc b3 98, line 3, never freed
    #   Never freed: 1 block.
    #
    # Place 2: freeing 1 block (240 bytes) would make a piece of 336 bytes at 0.
    #   at 0: alloc b4 225, line 7, never freed
    #   Never freed: 1 block.
    #
    # Place 3: freeing 1 block (432 bytes) would make a piece of 535 bytes at 448.
    #   at 448: alloc b2 423, line 5, never freed
    #   Never freed: 1 block.

    """
  expect_places("--fit best --align 16 --header 3 --region 983", "3", input, places)
}

test "any whole number of places can be asked for" with scenarios {
  places = """
    #
    # Place 1: freeing 1 block (1 byte) would make a piece of 3 bytes at 0.
    #   at 1: alloc b 0, line 2, never freed
    #   Never freed: 1 block.

    """
  count = each("0", "01", "18446744073709551616")
  input = "alloc a 1\nalloc b 0\nfree a\nalloc c 2"
  expect_places("--region 3 --align 1", count, input, if count == "0" { "" } else { places })
}

test "a place's numbers have commas, except for its lines and asked sizes" with scenarios {
  var input = ""
  for i in 0..2002 { input.add("alloc b{i} 1000\n") }
  for i in 0..2002 by 2 { input.add("free b{i}\n") }
  last_place = """
    # Place 1,000: freeing 1 block (1,000 bytes) would make a piece of 3,000 bytes at 1,998,000.
    #   at 1,999,000: alloc b1999 1000, line 2000, freed at line 3005
    #   All freed by line 3005.
    #
    # Cut from
    """
  with_tool(() => {
    scenarios.write_file("wide", "{input}alloc big 1001\nfree b1999")
    expect run_command("wide --region 2002000 --blockers 1000").stdout.contains(last_place)
  })
}

test "a long trace's block is freed however far past the failure" with scenarios {
  filler = "alloc brief 8\nfree brief\n".repeat(12_000)
  input = "alloc b 7\nfree b\n{filler}{pinned}{filler}free b\nalloc b 9\nfree b"
  place = "#   at 104: alloc b 50, line 24004, freed at line 48007\n#   All freed by line 48007.\n"
  with_tool(() => {
    scenarios.write_file("long", input)
    printed = run_command("long --region 200 --blockers 2")
    expect printed.stdout.contains(place)
    expect run_command("--region 200 --blockers 2", input: input) == printed
    expect run_command("--region 200 --blockers 2", input: "{input}\nfree b\n") == CommandResult {
      exit_code: 2,
      stderr: "shrink-trace: line 48010: no allocated block has this name\n",
    }
  })
}
