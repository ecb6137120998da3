// Chooses the places in a heap: the cheapest sets of blocks whose freeing would let a refused
// request in.
//
// Only neighbors can make one piece, so each place is a run of blocks in address order. Of the runs
// that start at a block, only the shortest that makes room can be the cheapest.
import ./holes { Span }

// Freeing the blocks from `first` up to `end`, which take up `bytes`, would make this piece.
pub data Place { first: Size, end: Size, bytes: Size, piece: Span }

type Run { first: Size, end: Size, bytes: Size }

fn Run.cost(self) -> (Int, Int, Int) { (@bytes, @end - @first, @first) }

// Returns up to `count` places, for a request that takes `need` bytes. The blocks have to be in
// address order.
pub fn find(blocks: [Span], need: Size, region: Size, count: Size) -> List<Place> {
  var runs = shortest_runs(blocks, need, region)
  runs.sort_with((a, b) => a.cost() < b.cost())

  var places = List<Place>(), is_taken = List.filled(blocks.size, false)
  for Run { first, end, bytes } in runs {
    if places.size == count { break }

    // A run that starts earlier ends no later, so no place lies between this one's ends.
    if is_taken[first] or is_taken[end - 1] { continue }
    for at in first..end { is_taken[at] = true }
    places.push(Place { first, end, bytes, piece: piece(blocks, first, end, region) })
  }

  places
}

// Lists the shortest run from each block that has one.
fn shortest_runs(blocks: [Span], need: Size, region: Size) -> List<Run> {
  var runs = List<Run>(), end = 0, bytes = 0
  for first, block in blocks {
    while piece(blocks, first, end, region).size < need {
      if end == blocks.size { return runs }
      bytes += blocks[end].size
      end += 1
    }

    runs.push(Run { first, end, bytes })
    bytes -= block.size
  }

  runs
}

// The piece reaches from the block before the run to the one after it.
fn piece(blocks: [Span], first: Size, end: Size, region: Size) -> Span {
  start = if first > 0 { blocks[first - 1].end() } else { 0 }
  Span { start, size: (blocks.get(end)?.start else region) - start }
}
