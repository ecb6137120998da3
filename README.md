# shrink-trace
A heap can refuse a request although it has enough free bytes, because they're scattered. This
command takes a long trace of allocations and frees, replays it on a built-in free-list heap, and
finds the first such refusal. It then cuts the trace down to a few events that fail in the same way,
and draws them. It can also name the blocks that kept the request out of your real heap.

## An example
Build the command, write a trace, and give it the heap's size:

    stet release -o out/shrink-trace

    cat > example.trace <<END
    alloc cache 4000
    alloc scratch 300
    free scratch
    alloc session 48
    alloc log 200
    free cache
    free log
    alloc frame 6000
    END
    out/shrink-trace example.trace --region 8K --blockers 3

That prints:

    # Line 8 is the first request refused from scattered space: alloc frame 6000
    # It needs 6,000 bytes. The heap has 8,144 free, but in 2 pieces, and the largest is 4,144.
    #
    #   0 |.......................-........................| 8,192
    #     (# all used, + half or more, - less than half, . all free)
    #
    # Place 1: freeing 1 block (48 bytes) would make a piece of 8,192 bytes at 0.
    #   at 4,000: alloc session 48, line 4, never freed
    #   Never freed: 1 block.
    #
    # Cut from 8 events to 4, by 69 replays of 258 events in all.
    # Without any one of these lifetimes, the failure disappears.
    # These blocks show the pattern, but may not be the ones in your heap's way. See --blockers.
    # Settings: --region 24 --fit first --align 8 --header 0
    #
    #                  0               8               16              24
    alloc cache 1    # [=== cache ====].............. 16 ..............  line 1, was 4000
    alloc session 1  # [=== cache ====][== session ===]...... 8 .......  line 4, was 48
    free cache       # ...... 8 .......[== session ===]...... 8 .......  line 6
    alloc frame 9    # ...... 8 .......[== session ===]...... 8 .......  line 8, was 6000
    #                  [=========== frame ============] fits nowhere
    #
    # It needs 16 bytes. The heap has 16 free, but in 2 pieces, and the largest is 8.

The report describes the failure in your heap, then the blocks in its way, and then the short trace.
That shows the pattern, but its blocks needn't be the ones in your heap's way. The report is itself
a trace, so you can save it and replay it with the settings that it gives. A result of more than 40
events gets one overview of the heap, and not a row for each event.

## The trace
Each line is `alloc NAME SIZE`, `free NAME` or `realloc OLD NEW SIZE`, and `#` starts a comment. A
name is any word of printable ASCII, such as an address, and can be used again once it's freed. A
size is a decimal number of bytes. With no file, the trace is read from standard input.

A realloc counts as two events. First NEW is allocated while OLD is still held, and then OLD is
freed, even if the heap was too full for NEW. OLD has to be allocated, and NEW mustn't be, unless
it's the same name, which then means the new block. The report shows an alloc and a free, each with
the realloc's line. If it keeps both blocks of `realloc buf buf 120`, it calls the old one `buf@2`,
after the line that allocated it.

A bad line is an error, with one exception, for a recording that was cut off. If the last line is
bad and has no newline, it's skipped with a warning on standard error. A last line that's still good
is read as it stands, so **a cut name or size can go unnoticed,** as when `alloc buf 4096` has
become `alloc buf 40`.

## The settings
| Option | Meaning | Default |
|-|-|-|
| `--region SIZE` | The heap's size, such as `4096` or `64M`, where K is 1,024 | required |
| `--fit first\|best\|worst` | Take the lowest, the smallest or the largest hole that fits | `first` |
| `--header N` | Add N bytes to each block | 0 |
| `--align N` | Then round it up to a multiple of N, a power of two | 8 |
| `--budget N` | Replay at most N events while shrinking | 500000000, or twice the allowance (see below) if that's more |
| `--blockers N` | List up to N places whose blocks keep the request out | 0 |

A block takes the start of its hole, and a freed block joins the free space on both sides. As in
dlmalloc, the space after the last block is used only if no hole fits.

A *place* is a set of blocks that your heap holds at the refused request, and whose freeing would
let it in. Place 1 has the fewest bytes, counting headers and alignment. Ties go to the fewest
blocks, and then to the lowest address. Each later place is chosen in the same way from the blocks
in no earlier one. Each block is listed with its address, its name, the size that it asked for, and
the lines of its alloc and its free, however late that is.

The command exits with 0 if it printed a result, 1 if no request is refused from scattered space, 2
for a bad trace or option or a file that changes as it's read, and 3 if output was lost. If its
reader stops early, as `head` does, it ends quietly with 141.

## The limits
### How short the result is
The search is delta debugging, which drops whole lifetimes, and then cuts sizes and the region. It
has an *allowance* of ten million replayed events, plus ten for each event in the trace. If it needs
more, or leaves more than 10 events, the command takes a *shortcut*, and picks a few of your events
directly. There are two kinds:

- A request is *larger* if it takes a larger block than 1 byte would, which by default means more
  than 8 bytes. It always has a shortcut, of four events.
- A request for the smallest block has one, of five or seven events, if either of these *shapes*
  comes before it. A block *stays* if it's still held at the request.
  - A block that stays is allocated while a larger one is held. The larger one is freed, and then
    another block that stays is allocated.
  - A block that stays is allocated while two others are held. Both are freed, and then a larger
    block that stays is allocated.

With a shortcut, you get at most 10 events, and the search replays at most twice its allowance,
unless a smaller budget runs out first. With none, delta debugging has the whole budget, and **the
result may be long.** That can also happen if the request, or a block of the only shape, asks for 0
bytes.

If the budget runs out, the report says so, and has the shortest trace so far. Running out of a
budget that's no larger than the allowance doesn't lead to the shortcut.

### Time and memory
These were measured on four cores, with about ten million events.

| Trace | Seconds | Memory |
|-|-|-|
| A server or a cache, as in test/long.sh | 0.1 to 3.2 | 20 to 90 MB |
| Batches of blocks that are freed in order | 0.6 to 2.7 | 130 to 320 MB |
| Batches of 1.5 million that are freed at random, under worst fit | 3 to 15 | 410 to 1,230 MB |

For a hard case, plan on 130 bytes an event. Using up the default budget has taken from 9 seconds to
two minutes, and printing a long result takes about 200 bytes for each of its events. Five places
usually add under a tenth to the time and memory. In a heap of millions of blocks they can add over
half, and a place that has millions can double the time. Skipping an unfinished line can double the
time too.

A long file isn't kept in memory, so leave it as it is until the command ends. What comes through a
pipe is kept whole. Lines are read fastest if they have single spaces, no comment and a name of at
most 16 bytes. A heap that reaches 2^31 times its alignment, which is 16 GB by default, or that
holds over 100 million blocks, can be ten times as slow, and takes over 100 bytes an event.

## What's proved, and what's only tested
A trace of more than 256 KB takes a *quick path*, unless its heap is too large, and any other takes
the *plain path*. The proofs start from events, end before the report is worded, and cover every run
that doesn't panic.

### Proved
- **The heap.** Each block has the right size and goes where its fit says. No two overlap, and none
  is outside the region. The holes are exactly the gaps between the blocks. A refusal is put down to
  scattered space exactly when there are enough free bytes.
- **The first failure.** It's the first request that's refused from scattered space, and if there's
  one, it's found. Its free pieces are right, and so is the count of earlier requests that found the
  heap full.
- **The short trace.** It's made of the trace's own events, in their order, with the same fit,
  alignment and header. No size has grown, and nor has the region. Unless the budget ran out, every
  request is served once any one lifetime is removed. On the quick path, this proof starts from the
  lines that are read again, and picking those is only tested.
- **The search.** No trace that it tries frees a block that it hasn't allocated, or frees one twice.
  It never replays more events than it counts, on all cores together, and never counts more than the
  budget. A replay from a checkpoint ends as one from the start does. On the quick path, that's as
  far as the last block that it places, and the verdict from there is only tested.
- **The shortcut.** For a larger request, or a shape among the requests that were served, the work
  is at most twice the allowance. The result has at most 10 events, unless you gave a budget of less
  than that and it ran out. On the quick path, finding the shape is only tested.
- **The places.** Given blocks that leave no room, freeing a place lets the request in, and its
  bytes and its piece are right. No set of blocks with fewer bytes than place 1 would do. No two
  places share a block, each is the best run of neighbors that's left, and you get fewer than you
  asked for only if no run is left. The addresses and sizes that are noted at the failure are those
  of the held blocks. That the places are chosen from those very blocks is only tested.
- **An unfinished line.** The text is never cut short without the warning, which is given at most
  once.

### Checked on every run
The command would panic rather than go on if one of these were false, and the proofs rely on that.
- The result fails from scattered space at its last request, and at no other. It's replayed on the
  plain heap before it's printed, by a check that's proved right. On the plain path, the rule itself
  is proved too.
- The shortcut's events are whole lifetimes, need no larger a request or region, and can be checked
  within the allowance.
- The slot in which the quick path keeps a new block is empty.

### Only tested
- The command never panics or runs forever, and its times are as above.
- The options and the text are read rightly, including reallocs, where an unfinished line is cut,
  and a file that changes.
- The names, sizes, line numbers, diagrams and wording that are printed are right, and the printed
  trace replays under the printed settings.
- Each block of the result keeps its free, if the trace has one before the failure. The region of a
  search that finished is the least in which its result fails.
- A larger request always has events for the shortcut to pick. A shortcut ends at the original
  request, and changes only a search that's stuck.
- Asking for places changes nothing else in the report, and the budget doesn't change the places.
- The quick path gives the same report as the plain one. The events that it skips without counting
  them, such as refused requests, take little time.

## For programmers
Start with src/jobs.stet. `Job.answer_plainly` is the whole job in a few steps, and
`Job.answer_quickly` takes the same steps for a long trace. That packs each event into 4 bytes,
replays on a heap that's made for the fit, and uses spare cores to try the likely next candidates.
Once about a hundred blocks are left, the plain search takes over. NOTES.md has the finer rules.

| Job | The plain path | The quick path |
|-|-|-|
| Read the text | traces | intake, tokens, names, segments, contents |
| Find the failure | failures | logs, endings |
| Be the heap | free_list, free_space, holes, maxima | playbacks, placing, first_fit, best_fit, worst_fit |
| Search | shrink, candidates, replay | thinning, passes, selections, judges, trials, compaction |
| List the places' blocks | blockers | sightings, sequels |

- Those are modules in src/. The *plain heap* is `FreeList`. The quick first fit is built on
  free_runs, directories, frames, pages and rows, and the other two on chains, queues, size_sets and
  backlogs.
- Both paths use main, jobs, sources, shortcuts, places, report, diagrams and aliases.
- The proofs' terms are in layouts (holes and fits), outcomes (what it means to fail), lifetimes,
  cuts and clearings. Those for the quick path are in ledgers, tracks, readings, passages and
  scaling.
- A module's tests are beside it, and those of the whole command are in src/command/, by subject.
  Many compare the code with `SlowHeap`, in src/model.tests. The scripts in test/ give the built
  program millions of events.

To check a change, run `stet prove --thorough` and `stet test --thorough --scripts`. Run
slow/budget.sh by hand, with $PROGRAM set, to check the default budget on 52 million events.

src/main.counts is a profile that the build uses. After changing or renaming the hot code, take it
again with `stet build --profile`, on both paths, each fit, and both steady heaps and batches.
Counting is slow, so use traces of a million events for the most part, and compare times afterward.
