# shrink-trace
Cuts a long trace of allocations and frees down to a few that fragment a heap in the same way. It
replays the trace on a built-in free-list heap, finds the first request that's refused although
there are enough free bytes, and shrinks the trace by delta debugging: first whole lifetimes, then
sizes and the region. Ten million events usually take under a second and 90 MB on four cores. A hard
case takes a few seconds, and one that uses nearly all of the default budget about 15.

    stet release -o out/shrink-trace

    cat > example.trace <<END
    alloc cache 4000
    alloc scratch 300
    free scratch
    alloc session 48
    alloc log 200
    free cache
    free log
    alloc frame 6000
    END
    out/shrink-trace example.trace --region 8K

That prints:

    # Line 8 is the first request refused from scattered space: alloc frame 6000
    # It needs 6,000 bytes. The heap has 8,144 free, but in 2 pieces, and the largest is 4,144.
    #
    #   0 |.......................-........................| 8,192
    #     (# all used, + half or more, - less than half, . all free)
    #
    # Cut from 8 events to 4, by 69 replays of 258 events in all.
    # Without any one of these lifetimes, the failure disappears.
    # Settings: --region 24 --fit first --align 8 --header 0
    #
    #                  0               8               16              24
    alloc cache 1    # [=== cache ====].............. 16 ..............  line 1, was 4000
    alloc session 1  # [=== cache ====][== session ===]...... 8 .......  line 4, was 48
    free cache       # ...... 8 .......[== session ===]...... 8 .......  line 6
    alloc frame 9    # ...... 8 .......[== session ===]...... 8 .......  line 8, was 6000
    #                  [=========== frame ============] fits nowhere
    #
    # It needs 16 bytes. The heap has 16 free, but in 2 pieces, and the largest is 8.

The report is itself a trace. Save it, and replay it with the settings that it gives. A result of
more than 40 events gets one overview of the heap in place of a row for each event.

## The trace
Each line is `alloc NAME SIZE` or `free NAME`, and `#` starts a comment. A name is any word of
printable ASCII, such as an address, and can be used again once it's freed. A size is a decimal
number of bytes. With no file, the trace is read from standard input.

## The settings
| Option | Meaning | Default |
|-|-|-|
| `--region SIZE` | The heap's size, such as `4096` or `64M`, where K is 1,024 | required |
| `--fit first\|best\|worst` | Take the lowest, the smallest or the largest hole that fits | `first` |
| `--header N` | Add N bytes to each block | 0 |
| `--align N` | Then round it up to a multiple of N, a power of two | 8 |
| `--budget N` | Replay at most N events while shrinking | 500000000 |

A block takes the start of its hole, and a freed block joins the free space on both sides. As in
dlmalloc, the space after the last block is used only if no hole fits. If the budget runs out, the
report says so, and has the shortest trace so far.

It exits with 0 if it printed a result, 1 if no request is refused from scattered space, 2 for a bad
trace or option, and 3 if output was lost.

## Long traces
A trace of more than 256 KB takes a quick path, which gives the same report as the plain one. It
packs each event into 4 bytes, replays on a heap that's specialized for the fit, and uses spare
cores to replay the candidates that are likely to come next. Once about a hundred blocks are left,
the plain search takes over. src/jobs.stet is the place to start reading.

- A file isn't kept in memory. The lines of the result are read from it again, so leave it as it is
  until the command ends. What comes through a pipe is kept whole.
- Lines are read fastest if they have single spaces, no comment and a name of at most 16 bytes.
- A heap that reaches 2^31 times the alignment, which is 16 GB by default, takes the plain path. So
  do over 100 million blocks at once. That's about ten times as slow, and takes over 100 bytes an
  event.
- src/main.counts is a profile that the build uses. After changing the hot loops, take it again with
  `stet build --profile`, on traces of each fit.

## What's checked
**Proved**
- No result, and no candidate that the plain search replays, frees a block that it hasn't allocated,
  or frees one twice. The quick path's candidates, and printing the result, are only tested.
- The work that the search counts never exceeds the budget. What each replay counts for is only
  tested.
- In the plain path's heap, a block takes its size and header, rounded up to the alignment and no
  further.
- That heap calls itself full exactly when its count of free bytes is too low, and a refusal leaves
  it unchanged. Keeping that count right is only tested.

**Checked on every run.** Before it's printed, the result is replayed from its start on the plain
path's heap, without checkpoints. Its last request, and no other, has to be refused, from scattered
space.

**Only tested,** on generated traces, against a slow and obvious heap:
- Where each block goes, and that the failure found is the first.
- Removing any one lifetime from the result makes the failure disappear, unless the budget ran out.
- The result is made of the trace's own events, in order, and no size or region has grown.
- A replay from a checkpoint ends as one from the start does.

**Also only tested,** on generated traces, against the plain path:
- The quick path reads each line, places each block and words its report just as the plain one does.
- With its guesses, it never replays more events than it has counted, and so stays within the
  budget.

test/run.sh shrinks million-event traces with the built program, and replays the results.
test/long.sh holds its reports on ten-million-event traces to those that the plain path gave.
