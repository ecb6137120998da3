// What it means for freeing some blocks to let a request in, and why only runs of neighbors need be
// tried. None of this is compiled.
import ./free_list { Fit }
import ./holes { Span }
import ./layouts { are_apart, end_of, is_hole, is_sound, start_for, top, total }

// A heap with these blocks serves a request that takes `need` bytes.
pub spec fn serves(blocks: [Span], fit: Fit, need: Int, region: Int) -> Bool {
  start_for(blocks, fit, need) + need <= region
}

// The blocks are in address order, and inside the region.
pub spec fn are_in_order(blocks: [Span], region: Int) -> Bool {
  every j, block in blocks {
    block.size > 0
      and end_of(block) <= region
      and every i in 0..j { end_of(blocks[i]) <= block.start }
  }
}

// No fit serves a request that another refuses, so any one will do here.
pub spec fn is_refused(blocks: [Span], need: Int, region: Int) -> Bool {
  are_in_order(blocks, region)
    and need > 0
    and any fit: Fit { not serves(blocks, fit, need, region) }
}

// The piece is a whole hole, or all of the space on top.
pub spec fn is_free_piece(blocks: [Span], piece: Span, region: Int) -> Bool {
  is_hole(blocks, piece) or (piece.start == top(blocks) and end_of(piece) == region)
}

pub spec fn without_run(blocks: [Span], first: Int, end: Int) -> [Span] {
  if 0 <= first <= end <= blocks.size { blocks[..first] + blocks[end..] } else { blocks }
}

pub spec fn bytes_of(blocks: [Span], first: Int, end: Int) -> Int {
  if 0 <= first <= end <= blocks.size { total(blocks[first..end]) } else { 0 }
}

// Freeing a run makes a piece that starts at the end of the block before it, and ends at the next.
pub spec fn piece_start(blocks: [Span], first: Int) -> Int {
  if 0 < first <= blocks.size { end_of(blocks[first - 1]) } else { 0 }
}

pub spec fn piece_end(blocks: [Span], end: Int, region: Int) -> Int {
  if 0 <= end < blocks.size { blocks[end].start } else { region }
}

pub spec fn makes_room(blocks: [Span], first: Int, end: Int, need: Int, region: Int) -> Bool {
  0 <= first <= end <= blocks.size
    and piece_end(blocks, end, region) - piece_start(blocks, first) >= need
}

// The rest of this file is lemmas.

pub proof fn room_is_enough(
  blocks: [Span],
  first: Int,
  end: Int,
  fit: Fit,
  need: Size,
  region: Size,
) {
  spec rest = without_run(blocks, first, end)
  spec start = piece_start(blocks, first)

  require are_in_order(blocks, region), need > 0, makes_room(blocks, first, end, need, region)

  spec piece = Span { start: Size(start), size: Size(piece_end(blocks, end, region) - start) }
  claim is_free_piece(rest, piece, region)
  claim serves(rest, fit, need, region)

  layouts.starts_somewhere(rest, fit, need)
}

pub proof fn has_no_room(blocks: [Span], need: Size, region: Size) {
  require is_refused(blocks, need, region)
  claim every at: Int { not makes_room(blocks, at, at, need, region) } by {
    prove every fit: Fit {
      not makes_room(blocks, at, at, need, region) or serves(blocks, fit, need, region)
    } by {
      if makes_room(blocks, at, at, need, region) {
        room_is_enough(blocks, at, at, fit, need, region)
      }
    }
  }
}

// The run of the blocks that were where the request goes, once these are freed.
pub spec fn run_among(blocks: [Span], freed: [Span], fit: Fit, need: Size) -> (Int, Int) {
  start = start_for(blocks.filter(block => not freed.has(block)), fit, need)
  first = blocks.find_where(block => end_of(block) > start) else blocks.size
  (first, blocks.find_where(block => block.start >= start + need) else blocks.size)
}

// Whichever blocks are freed to let a request in, some run of them makes room by itself.
pub proof fn some_run_is_enough(blocks: [Span], freed: [Span], fit: Fit, need: Size, region: Size) {
  spec kept = blocks.filter(block => not freed.has(block))
  spec first = run_among(blocks, freed, fit, need).0
  spec end = run_among(blocks, freed, fit, need).1

  require are_in_order(blocks, region), need > 0, serves(kept, fit, need, region)

  claim makes_room(blocks, first, end, need, region)
  claim bytes_of(blocks, first, end) <= total(blocks) - total(kept)

  served = Span { start: Size(start_for(kept, fit, need)), size: need }
  layouts.placing(kept, fit, served)

  // Each of the run's blocks overlaps the request's, so it can't have been kept.
  prove every at in first..end { freed.has(blocks[at]) }

  are_all_freed(blocks, freed, first, end)
}

proof fn are_all_freed(blocks: [Span], freed: [Span], first: Int, end: Int) {
  require 0 <= first <= end <= blocks.size, every at in first..end { freed.has(blocks[at]) }
  claim bytes_of(blocks, first, end)
    <= total(blocks) - total(blocks.filter(block => not freed.has(block)))
}

pub proof fn longer_costs_more(blocks: [Span], first: Int, end: Int, later: Int) {
  require 0 <= first <= end <= later <= blocks.size
  claim bytes_of(blocks, first, end) <= bytes_of(blocks, first, later)
}
