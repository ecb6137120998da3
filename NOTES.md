# Notes

## Open questions
None.

## Rules that must always hold
1. The failure that I'm shown is the first request in my trace that the heap refuses although it has
   enough free bytes in total.
2. No candidate, and so no result, frees a block that it hasn't allocated, or frees one twice.
3. When I replay the short trace, it fails from scattered space, with enough free bytes in total.
4. Unless I'm told that the budget ran out, removing any one lifetime from the short trace makes the
   failure disappear, however it was found.
5. The short trace is made of my own events, in their order. No size has grown, and nor has the
   region.
6. A replay from a checkpoint ends just as a replay from the start would.
7. The search never does more work than the budget that I gave it, which is never raised.
8. Unless I'm told that the budget ran out, I get at most 10 events if the refused request takes a
   larger block than a 1-byte request would, or if my trace has either shape that README.md gives.
9. If I free one place's blocks just before the refused request, it's served, and no set of held
   blocks with fewer bytes than place 1 would do that.
10. Each listed block is one of mine that's held at that moment, with its true address and lines.
11. Asking for places never changes the rest of the report, which still replays as a trace.
12. A realloc does to the heap just what its alloc and then its free would do.
13. No line is ever skipped silently, and a skipped line changes nothing in the report.

## Other rules
### Reading the trace
- The whole trace is checked, so a bad line is an error even if it comes after the failure. A free
  of a name that isn't allocated is a bad line, and so is an alloc of one that still is.
- A line with the wrong number of words is told so, whatever its words are. If both of a realloc's
  names are wrong, the message is about NEW.
- Only LF finishes a line, so a bad last line that's cut between CR and LF is skipped too. The
  warning comes before any other output.
- A file is read only as far as its size when the command opened it. It's an error if the file is
  cut short before a part is read, or if a part that the quick path reads twice has changed in
  between. A reading that starts afresh, because the quick path gave up or an unfinished line was
  skipped, isn't compared with the one before it.

### The heap
- A request for 0 bytes still takes up a block.
- Of holes that suit equally well, best and worst fit take the lowest.
- A request that's refused because the heap is really full is passed over, as if malloc had returned
  NULL, and so is its free. The report counts those. They aren't blocks, so they're in no place or
  shape.

### The search
- The same trace and settings always give the same report, on any number of cores.
- The short trace fails at my original request. The search moves to an earlier one only when it
  can't otherwise be minimal, and the report then says so. A shortcut never does.
- The region may shrink while lifetimes are still being dropped: a candidate counts if it fails in
  the given region or in a smaller one. So the result's holes needn't be ones that my heap had.
- Sizes are cut for as long as that gains much, so they aren't always the least possible. None is
  cut below 1.
- A realloc's two events belong to different lifetimes, so the short trace may keep either alone.
- The budget and the report count the same work: the events that the plain search would replay, and
  the check of a shortcut, but not finding the failure or the places, or the last check of the
  result. On a long trace, fewer may really be replayed, and spare cores only guess ahead with the
  difference. If a replay ever needed more than that, the rest would be counted too.

### The shortcut
- The allowance goes by every event in the trace, including those after the failure and those that
  were passed over.
- For a larger request, it picks from the lifetimes that delta debugging had left before it cut any
  size. It takes the newest freed block during whose lifetime a block that stays was allocated, and
  the first such block.
- For the smallest block, it picks from my whole trace. It takes the shape whose oldest block is the
  newest, and if that starts both, the shorter. Its last block is the newest that would do.
- A request for 0 bytes counts in a shape only if it takes as much as one for 1 byte would.
- Checking it counts as 3 replays of 9 events in all, or 4 of 16 if it has five events, or 5 of 29
  if it has seven. If the budget can't pay for those, I still get its events, and am told that the
  budget ran out.

### The report
- If the short trace already has a block called `NAME@LINE`, a renamed one gets `'` added until its
  name is its own. The report's first line and the places always have my own names.
- The refused block is drawn to scale, unless it would then be no wider than the widest free piece
  in the row above. Then it's one column wider than that piece.

### The places
- They're at the request in the report's first line, even if the short trace moves to an earlier
  one. If that's a realloc, its OLD block is still held, so it can be in a place, where it's freed
  at the request's own line.
- When a later place is chosen, the blocks of the earlier ones are still held.
- `--blockers` takes any whole number, however large.
- In a place, line numbers and asked sizes have no commas. Other numbers do, as in "Place 1,000".

### Speed, on ten million events
- `--blockers 5` takes at most twice the time and memory of a run without it. That time isn't meant
  for a place of millions of blocks.
- With one line in twenty a realloc, a run takes at most 1.5 times the time and memory that it would
  with an alloc line and a free line for each.
