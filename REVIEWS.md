# Reviews

## 2027-01-07, at 022aec8
**No bug found.**

### What was tried
- 25,000 random traces of up to 30,000 lines, of which 13,500 fail. Each report was checked against
  a separate model of the reader, the heap and the places: the first failure, every place, and that
  the short trace is the trace's own, replays, is minimal, has the least region and keeps to the
  budget. They had every fit, sizes from 0 to 2^64 - 1, alignments up to 2^30, budgets from 0,
  reallocs that keep their name, names such as `free` and `a@3'`, CR LF, and comments of 256 KB.
- The same traces, 8,700 with an odd or damaged line, and seven of a million events, against a build
  that always takes the plain path. The output never differed, nor did it for a pipe on one core.
- Ten million events in 14 workloads, under each fit and in two regions, with `--blockers 5`. Each
  gave 4 or 5 events in under 3 seconds, except that a heap of 200 GB took up to 19.
- A file that's cut short, rewritten, replaced, removed or added to during a run. Each gave the
  right report or exit code 2. Also a link, a named pipe, half-read standard input, a full disk, the
  extremes of each option, and a report piped back in.

### Gaps for the owner to decide
README.md or NOTES.md allows each of these.

1. **The short trace can name blocks that play no part in the real failure, and the report doesn't
   say so.** With `--region 8K`:

       alloc tmp 16
       alloc tag 16
       free tmp
       alloc cache 4000
       alloc session 48
       free cache
       alloc frame 6000

   The short trace has `tmp`, `tag` and `frame`. Yet without `tmp` and `tag`, the real trace still
   fails, and without `session` it doesn't. `--blockers 1` names `session`, but is off by default.
   You accepted that the region may shrink early, but SPEC.md says "for the same reason", and a
   reader could go and change the wrong allocation. Should the report warn of that?
2. **A request for the smallest block can still get a long result.** With headers, 19 of the random
   traces finished with more than 10 events. The worst had 73, from 6,000, and so had no row of the
   diagram for each event. No such request was slow, even on ten million events.

## 2027-01-07, at a20420f
**No bug found.** This review looked where the one above didn't.

### What was tried
- Real recordings of Python, gcc, awk and the shell, of up to 4.9 million lines, in 720 runs. Each
  took under 2 seconds, and gave the same output as a build that always takes the plain path.
- Guessing on spare cores, which needs a long search. 600 traces of 40,000 to over a million lines
  mixed phases of batches, queues, stacks, sweeps and growing reallocs, with alignments up to 2^50.
  The release build on 4 cores, the usual one on 2 or 3, and a build told that it had 64 all agreed
  with the plain path. So did 3,800 short traces, in a build with tiny pieces and slices.
- The rows of 32,000 diagrams, against a separate heap. Every block, hole, label and address was
  right, but see gap 3.
- Every byte at every position of each kind of line, where two pieces of a file meet. Line numbers
  past 2^32, in a file of 4.4 GB. A bad line halfway through ten million, on 1 to 4 cores.
- Input from a terminal, a socket and a non-blocking pipe, output to a slow non-blocking pipe,
  closed standard streams, stopping and continuing a run, odd file names, and ways to spell a size.
- Thousands of batch traces that fail at a request for the smallest block, and the hardest shape
  again at ten million events. The slowest run used up the default budget in 66 seconds.

### Gaps for the owner to decide
SPEC.md, README.md and NOTES.md rule out none of these.

1. **A request for the smallest block can leave thousands of events, or a million.** That's gap 2
   above, but far worse than it looked there. It takes only a header, and batches of two sizes:

       awk 'BEGIN { for (f = 0; f < 499998; f += 166666) {
         for (i = f; i < f + 166666; i++) print "alloc b" i, (i % 10000 ? 8 : 16)
         for (i = f; i < f + 166666; i++) if (i % 10000) print "free b" i } }' > batches
       tmp/main batches --region 2667695 --fit best --header 8

   After 16 seconds, the budget runs out with 14,332 events left. A larger budget, as the report
   advises, ends with just as many. Yet seven of the trace's events fail at the same request, with
   `--region 56`: `alloc b1 1`, `alloc b2 1`, `alloc b10000 1`, `free b1`, `free b2`,
   `alloc b170000 9`, `alloc b499997 1`. A similar trace of ten million events left 1,065,082.
   Should the shortcut cover these requests too?
2. **A recording that's cut off in mid-line is usually refused whole.** A program that dies for lack
   of memory may well leave one. A real recording that fails at line 561 lost its last three bytes,
   and got only "line 531759: no allocated block has this name". Should the message say that the
   last line is unfinished, or should that line be skipped with a warning?
3. **The refused block can be drawn narrower than a free piece that's too small for it.** That was
   so in 188 of the diagrams. With `--region 97 --align 1 --header 32`, the trace `alloc a 1`,
   `alloc b 1`, `free a`, `alloc c 0`, `alloc d 0` ends like this, where `d` needs 32 bytes:

       alloc d 0  # [===== c =====]..[===== b =====]...... 31 ......  line 5
       #            [===== d =====] fits nowhere

4. **A hard case can take nine times the usual memory,** where README.md says "twice the memory or
   more". Batch traces of nine and ten million events took 859 and 725 MB, although their heaps were
   under 100 MB and their results had 5 and 4 events.
