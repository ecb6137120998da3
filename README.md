# shrink-trace
Cuts a long trace of allocations and frees down to a few that fragment a heap in the same way. It
replays the trace on a built-in free-list heap, finds the first request that's refused although
there are enough free bytes, and shrinks the trace by delta debugging: first whole lifetimes, then
sizes and the region. If that gets stuck, it picks a short failure directly. Ten million events
usually take under a second and 90 MB on four cores. A hard case of that length can take 15
seconds and over 1 GB (see "Long traces"). One that uses up the default budget takes from 15 seconds
to about two minutes.

    stet release -o out/shrink-trace

    cat > example.trace <<END
    alloc cache 4000
    alloc scratch 300
    free scratch
    alloc session 48
    alloc log 200
    free cache
    free log
    alloc frame 6000
    END
    out/shrink-trace example.trace --region 8K --blockers 3

That prints:

    # Line 8 is the first request refused from scattered space: alloc frame 6000
    # It needs 6,000 bytes. The heap has 8,144 free, but in 2 pieces, and the largest is 4,144.
    #
    #   0 |.......................-........................| 8,192
    #     (# all used, + half or more, - less than half, . all free)
    #
    # Place 1: freeing 1 block (48 bytes) would make a piece of 8,192 bytes at 0.
    #   at 4,000: alloc session 48, line 4, never freed
    #   Never freed: 1 block.
    #
    # Cut from 8 events to 4, by 69 replays of 258 events in all.
    # Without any one of these lifetimes, the failure disappears.
    # These blocks show the pattern, but may not be the ones in your heap's way. See --blockers.
    # Settings: --region 24 --fit first --align 8 --header 0
    #
    #                  0               8               16              24
    alloc cache 1    # [=== cache ====].............. 16 ..............  line 1, was 4000
    alloc session 1  # [=== cache ====][== session ===]...... 8 .......  line 4, was 48
    free cache       # ...... 8 .......[== session ===]...... 8 .......  line 6
    alloc frame 9    # ...... 8 .......[== session ===]...... 8 .......  line 8, was 6000
    #                  [=========== frame ============] fits nowhere
    #
    # It needs 16 bytes. The heap has 16 free, but in 2 pieces, and the largest is 8.

The report is itself a trace. Save it, and replay it with the settings that it gives. A result of
more than 40 events gets one overview of the heap in place of a row for each event.

## The trace
Each line is `alloc NAME SIZE`, `free NAME` or `realloc OLD NEW SIZE`, and `#` starts a comment. A
name is any word of printable ASCII, such as an address, and can be used again once it's freed. A
size is a decimal number of bytes. With no file, the trace is read from standard input.

A program that dies can leave a recording that's cut off in mid-line. So if the last line is bad and
has no newline, all of it is skipped, with a warning on standard error, and the report and exit code
are those of the trace without it. Any other bad line is an error. **A cut name or size can go
unnoticed,** since a last line that's still good is read as it stands: `alloc buf 4096` may have
become `alloc buf 40`, or `free b12` a free of `b1`.

A realloc is two events, wherever events are counted. First NEW is allocated, while OLD's block is
still held, and then OLD's block is freed, even if the heap was too full for NEW. No block is
resized where it is. OLD has to be allocated, and NEW mustn't be, unless it's the same name, which
then means the new block.

The report shows the two as an alloc and a free, each with the realloc's line. If the short trace
keeps both blocks of `realloc buf buf 120`, it calls the old one `buf@2`, where 2 is the line that
allocated it, so that it still replays.

## The settings
| Option | Meaning | Default |
|-|-|-|
| `--region SIZE` | The heap's size, such as `4096` or `64M`, where K is 1,024 | required |
| `--fit first\|best\|worst` | Take the lowest, the smallest or the largest hole that fits | `first` |
| `--header N` | Add N bytes to each block | 0 |
| `--align N` | Then round it up to a multiple of N, a power of two | 8 |
| `--budget N` | Replay at most N events while shrinking | 500000000, or twice the allowance if that's more |
| `--blockers N` | List up to N places whose blocks keep the request out | 0 |

A block takes the start of its hole, and a freed block joins the free space on both sides. As in
dlmalloc, the space after the last block is used only if no hole fits. If the budget runs out, the
report says so, and has the shortest trace so far. Printing that takes about 200 bytes of memory
for each of its events.

It exits with 0 if it printed a result, 1 if no request is refused from scattered space, 2 for a bad
trace or option or a file that changes as it's read, and 3 if output was lost. If its reader stops
early, as `head` does, it ends quietly with 141.

## The blocks in the request's way
The short trace shows how a heap fragments, and `--blockers` shows what to change in the program. A
place is a set of blocks that your real heap holds at the refused request, and whose freeing would
leave a free piece that's large enough for it. Place 1 has the fewest bytes, counting headers and
alignment. Ties go to the fewest blocks, and then to the lowest address. Each later place is chosen
in the same way from the blocks that are in no earlier one, and is enough by itself.

Each block's line gives its start, its name, the size that it asked for, and the lines of its alloc
and of its own free, however late that is. The rest of the report is as without the option.

On ten million events, five places usually add under a tenth to the time and memory. In a heap of
millions of blocks they can add over half, and a place that itself has millions can double the time.

## When delta debugging is stuck
Hardly any portion can go from some traces, such as those that allocate in batches. So delta
debugging has an allowance of ten million replayed events, plus ten for each event in the trace. If
it would need more, or if it finishes with more than 10 events, the command takes a shortcut. It
picks a freed block, a block that pins its hole, and the refused request, which makes four of your
events. The result then has at most 10 events either way, and the search replays at most twice its
allowance, unless a smaller budget runs out first.

Those four do for a request that's *larger*, which means that it takes more than a request for 1
byte would, counting the header and the alignment. By default, that's more than 8 bytes. A request
for the smallest block needs a hole that's nearly filled again. Say that a block *stays* if it's
held at the refused request. The shortcut then has five or seven events, from either of these shapes
anywhere before the request:
- A block that stays is allocated while a larger one is held. The larger one is freed, and afterward
  another block that stays is allocated.
- A block that stays is allocated while two others are held. Both are freed, and afterward a larger
  block that stays is allocated.

There are two limits:
- **A request that isn't larger may get a long result if your trace has neither shape,** or has one
  only where the request or one of those blocks asks for 0 bytes. With no shortcut, delta debugging
  has the whole budget.
- If delta debugging runs out of a budget that's no larger than the allowance, there's no shortcut,
  and the report has the shortest trace so far. The default budget is never that small.

## Long traces
A trace of more than 256 KB takes a quick path, which gives the same report as the plain one. It
packs each event into 4 bytes, replays on a heap that's specialized for the fit, and uses spare
cores to replay the candidates that are likely to come next. Once about a hundred blocks are left,
the plain search takes over. src/jobs.stet is the place to start reading.

- **For a hard case, plan on 130 bytes of memory an event,** or 1.5 GB for 11.4 million, and the
  text's size on top if it's piped. That's from measurements, and isn't a limit. The case was four
  batches of 1.5 million blocks of 8 to 32 bytes, with nine tenths of each freed in random order,
  under worst fit in a region one byte too small. On four cores, 16 such files peaked at 700 to 720
  MB. Seven more, whose sizes were all multiples of 8, peaked at 1,150 to 1,230 MB.
- A file isn't kept in memory. The lines of the result and of the places are read from it again, so
  leave it as it is until the command ends. What comes through a pipe is kept whole.
- If an unfinished line is skipped, the rest of the trace is read again, which can double the time.
- Allocs and frees are read fastest if they have single spaces, no comment and a name of at most 16
  bytes. With one line in twenty a realloc, a run usually takes under a tenth longer than with an
  alloc line and a free line for each, and about the same memory.
- A region of 2^31 times the alignment or more, which is 16 GB by default, takes the plain path if
  any request would reach that far. So do over 100 million blocks at once. That's about ten times as
  slow, and takes over 100 bytes an event.
- src/main.counts is a profile that the build uses. After changing the hot loops, take it again with
  `stet build --profile`, on traces of each fit. Counting is very slow, so a million events are
  enough.

## What's checked
The claims are about a model of the heap that has nothing but its blocks. src/layouts.stet says what
a hole is and which one each fit takes, and src/outcomes.stet what it means for a trace to fail.
They cover every input on which the command doesn't panic. That it never panics or runs forever is
only tested.

All the proofs start from events, and end before the report is worded. So reading events from your
text, making an alloc and then a free of each realloc, and the names, line numbers, diagrams and
wording that are printed are only tested.

**Proved of every heap,** the plain one and the three quick ones:
- Each block goes where its fit says. No two overlap, and none is outside the region.
- The holes are exactly the gaps between the blocks, so a freed block is joined to the free space on
  both sides.
- The count of free bytes is right, and a refusal is put down to scattered space exactly when that's
  enough for the request. A refusal changes no block.
- A block takes its size and header, rounded up to the alignment and no further. Counting in
  multiples of the alignment, as the quick heaps do, changes no answer.

**Proved of the first failure,** on both paths:
- It's the first request that's refused from scattered space, and if there's one, it's found. The
  count of requests that were passed over, because the heap was really full, is right.
- The free pieces are just the holes and the space on top, and add up to the free bytes.

**Proved of the search,** which tries shorter traces, called candidates:
- No candidate, on either path, frees a block that it hasn't allocated, or frees one twice.
- A replay from a checkpoint ends as one from the start does. On the quick path, that's as far as
  the last block that it places. Deciding from there whether the candidate fails is only tested.
- On the plain path, the result fails from scattered space at its last request, and at no other. On
  the quick path, that's checked on every run. On both, it frees only blocks that it has allocated.
- Unless the report says that the budget ran out, every request is served once any one lifetime is
  removed from the result.
- If the refused request takes a larger block than 1 byte would, the work is at most twice the
  allowance, and the result has at most 10 events unless the budget runs out. It can run out only if
  you gave a budget of less than twice the allowance.
- So too for the smallest block, if the requests that were served have either shape. On the plain
  path, it's proved that no shape is missed. On the quick path, finding one is only tested.
- The result is made of the trace's own events, in their order, and no size has grown. On the quick
  path, the proof starts from the lines that are read again, and picking those is only tested.
- The search never replays more events than it counts, on all cores together, and never counts more
  than the budget. Finding the first failure and the places, and the last check of the result,
  aren't counted. Nor are the events that a quick replay skips, such as refused requests. That
  skipping them takes little time is only tested.
- The result has the fit, alignment and header that were given, and no larger a region.

The result fails with its own sizes, in its own region. Its blocks needn't be the ones that keep the
request out of your real heap. `--blockers` names those.

**Proved of the places,** for any blocks in address order that leave no room for the request:
- Once a place's blocks are freed, the request is served. The place's count of bytes is right, and
  the piece that it would make is a whole hole or all the space on top.
- No set of blocks with fewer bytes than place 1 would do that, whether they're neighbors or not.
- No two places share a block. Each is the best run of neighbors that's left, by bytes, then blocks
  and then address. There are fewer than you asked for only if no such run is left.

It's also proved, on both paths, that the addresses and sizes noted at the failure are just those of
the held blocks. That the places are chosen from those very blocks, and which of your allocs each
one came from, are only tested.

**Proved of an unfinished line:** the text is never cut short without the warning, which is given at
most once. Where it's cut is only tested.

**Checked on every run,** so that the command would panic rather than print a wrong result:
- The result fails from scattered space at its last request, and at no other. On both paths, it's
  replayed from its start on the plain heap before it's printed, and that check is proved right.
- The shortcut's picks are whole lifetimes in the right order, need no larger a request or region,
  and can be checked within the allowance. The proofs about its result rely on that.
- The quick path keeps each block in a numbered slot, and its proofs rely on a request's slot being
  empty. That's checked at each request that it replays.

**Only tested,** on generated traces, against a slow and obvious heap:
- The printed result fails under the printed settings, and needs each of its lifetimes.
- Each of the result's blocks keeps its free, if the trace has one before the failure.
- The printed result still replays when a realloc's two blocks share a name.
- The result's region is the least in which it fails.
- For a larger request there are always blocks for the shortcut to pick, and for the smallest, only
  if there's a shape. The shortcut ends at the original request.
- The refused block is drawn wider than every free piece in the row above it.
- Wherever a recording is cut, its last line is read, or else skipped with no mark but the warning.
- Each listed block is held at the failure, and has its own address, name, size and lines.
- Asking for places changes nothing else in the report, and the budget doesn't change the places.
- The options on the command line are the settings that the search gets.

**Only tested,** on generated traces, against a search with no allowance:
- A search that finishes within its allowance with at most 10 events is unchanged by it, and so is
  one that runs out of a budget that's no larger, or that has no shortcut.

**Only tested,** on generated traces, against the plain path:
- The quick path reads each line, and matches each free to its alloc, as the plain one does. Its
  stages pass every event on, in order, and copying a log's blocks to a smaller one loses none.
- It tries the same candidates, comes to the same verdicts, takes the same shortcut, counts the same
  work, lists the same places and words the same report.
- Lines that are added to a file aren't read. A file that's cut short is an error, and so is any
  change to a chunk that's read again.

test/run.sh shrinks million-event traces with the built program, and replays the results.
test/long.sh holds its reports on ten-million-event traces to those that the plain path gave.
test/stalls.sh limits its time on millions of refused requests, and of holes.
test/batches.sh gives it traces that need the shortcut, and checks the size of the allowance.
test/places.sh checks the places in ten-million-event traces against their text.
test/reallocs.sh compares ten million events that have reallocs with an alloc and a free for each.
It also ends them with an unfinished line.
slow/budget.sh checks the default budget on 52 million events. It's run by hand, with $PROGRAM set.
