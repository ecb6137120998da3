# Reviews

## 2027-01-07, at 022aec8
**No bug found.**

### What was tried
- 25,000 random traces of up to 30,000 lines, of which 13,500 fail. Each report was checked against
  a separate model of the reader, the heap and the places: the first failure, every place, and that
  the short trace is the trace's own, replays, is minimal, has the least region and keeps to the
  budget. They had every fit, sizes from 0 to 2^64 - 1, alignments up to 2^30, budgets from 0,
  reallocs that keep their name, names such as `free` and `a@3'`, CR LF, and comments of 256 KB.
- The same traces, 8,700 with an odd or damaged line, and seven of a million events, against a build
  that always takes the plain path. The output never differed, nor did it for a pipe on one core.
- Ten million events in 14 workloads, under each fit and in two regions, with `--blockers 5`. Each
  gave 4 or 5 events in under 3 seconds, except that a heap of 200 GB took up to 19.
- A file that's cut short, rewritten, replaced, removed or added to during a run. Each gave the
  right report or exit code 2. Also a link, a named pipe, half-read standard input, a full disk, the
  extremes of each option, and a report piped back in.

### Gaps for the owner to decide
README.md or NOTES.md allows each of these.

1. **The short trace can name blocks that play no part in the real failure, and the report doesn't
   say so.** With `--region 8K`:

       alloc tmp 16
       alloc tag 16
       free tmp
       alloc cache 4000
       alloc session 48
       free cache
       alloc frame 6000

   The short trace has `tmp`, `tag` and `frame`. Yet without `tmp` and `tag`, the real trace still
   fails, and without `session` it doesn't. `--blockers 1` names `session`, but is off by default.
   You accepted that the region may shrink early, but SPEC.md says "for the same reason", and a
   reader could go and change the wrong allocation. Should the report warn of that?
2. **A request for the smallest block can still get a long result.** With headers, 19 of the random
   traces finished with more than 10 events. The worst had 73, from 6,000, and so had no row of the
   diagram for each event. No such request was slow, even on ten million events.
