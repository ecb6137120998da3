// Chooses the places in a heap: the cheapest sets of blocks whose freeing would let a refused
// request in.
//
// Only neighbors can make one piece, so each place is a run of blocks in address order. Of the runs
// that start at a block, only the shortest that makes room can be the cheapest.
import ./clearings { bytes_of, is_free_piece, is_refused, makes_room, serves, without_run }
import ./free_list { Fit }
import ./holes { Span }
import ./layouts { end_of, total }

// Freeing the blocks from `first` up to `end`, which take up `bytes`, would make this piece.
pub data Place { first: Size, end: Size, bytes: Size, piece: Span }

type Run { first: Size, end: Size, bytes: Size }

fn Run.cost(self) -> (Int, Int, Int) { (@bytes, @end - @first, @first) }

// Returns up to `count` places, for a request that takes `need` bytes. The blocks have to be in
// address order.
pub fn find(blocks: [Span], need: Size, region: Size, count: Size) -> List<Place> {
  claim result.size <= count
  claim if is_refused(blocks, need, region) { are_chosen(result, blocks, need, region, count) }

  // Once a place's blocks are freed, its piece is free, and the request is served.
  claim if is_refused(blocks, need, region) {
    every place in result { lets_in(place, blocks, need, region) }
  }

  // No set of blocks with fewer bytes than the first place would do, neighbors or not.
  claim every freed: List<Span> {
    every fit: Fit {
      if is_refused(blocks, need, region) and count > 0 {
        is_no_cheaper(freed, fit, result, blocks, need, region)
      }
    }
  } by {
    first_is_cheapest(freed, fit, result, blocks, need, region, count)
  }

  runs = runs_by_cost(blocks, need, region)
  spec is_real = is_refused(blocks, need, region)
  var places = List<Place>(), is_taken = List.filled(blocks.size, false)
  for done, Run { first, end, bytes } in runs {
    invariant every at in 0..blocks.size {
      is_taken[at] == any place in places { place.first <= at < place.end }
    }

    invariant if is_real { are_so_far(places, runs, done, blocks, need, region) }

    if places.size == count {
      proof if is_real { ending(places, runs, done, blocks, need, region, count) }
      return places
    }

    // A run that starts earlier ends no later, so no place can lie wholly between this one's ends.
    proof if is_real { next_run(places, runs, done, blocks, need, region) }
    if is_taken[first] or is_taken[end - 1] { continue }
    for at in first..end {
      invariant is_taken.size == blocks.size

      is_taken[at] = true
    }

    place = Place { first, end, bytes, piece: piece(blocks, first, end, region) }
    places.push(place)
  }

  proof if is_real { ending(places, runs, runs.size, blocks, need, region, count) }
  places
}

fn runs_by_cost(blocks: [Span], need: Size, region: Size) -> List<Run> {
  claim if is_refused(blocks, need, region) { are_all_shortest(result, blocks, need, region) }
  claim is_by_cost(result)

  var runs = shortest_runs(blocks, need, region)
  runs.sort_with((a, b) => a.cost() < b.cost())
  runs
}

// Lists the shortest run from each block that has one.
fn shortest_runs(blocks: [Span], need: Size, region: Size) -> List<Run> {
  spec is_real = is_refused(blocks, need, region)
  claim if is_real { are_all_shortest(result, blocks, need, region) }

  proof if is_real { clearings.has_no_room(blocks, need, region) }
  var runs = List<Run>(), end = 0, bytes = 0
  for first, block in blocks {
    invariant if is_real {
      every run in runs { is_shortest(run, blocks, need, region) }
    }

    while piece(blocks, first, end, region).size < need {
      invariant if is_real {
        first <= end <= blocks.size and bytes == bytes_of(blocks, first, end)
      }

      invariant if is_real { not makes_room(blocks, first, end - 1, need, region) }

      if end == blocks.size { return runs }
      bytes += blocks[end].size
      end += 1
    }

    runs.push(Run { first, end, bytes })
    bytes -= block.size
  }

  runs
}

// The piece reaches from the block before the run to the one after it.
fn piece(blocks: [Span], first: Size, end: Size, region: Size) -> Span {
  start = if first > 0 { blocks[first - 1].end() } else { 0 }
  Span { start, size: (blocks.get(end)?.start else region) - start }
}

// The rest of this file is what the claims mean, and why they hold. None of it is compiled.

spec fn lets_in(place: Place, blocks: [Span], need: Size, region: Size) -> Bool {
  rest = without_run(blocks, place.first, place.end)
  place.first < place.end <= blocks.size
    and place.bytes == total(blocks) - total(rest)
    and is_free_piece(rest, place.piece, region)
    and place.piece.size >= need
    and every fit: Fit { serves(rest, fit, need, region) }
}

spec fn is_no_cheaper(
  freed: [Span],
  fit: Fit,
  places: [Place],
  blocks: [Span],
  need: Size,
  region: Size,
) -> Bool {
  kept = blocks.filter(block => not freed.has(block))
  if serves(kept, fit, need, region) {
    places.size > 0 and total(blocks) - total(kept) >= places[0].bytes
  } else {
    true
  }
}

// No two places share a block. Any run that makes room, and has no block of the first few places,
// is no better than the next. If there's no next, then enough were found.
spec fn are_chosen(places: [Place], blocks: [Span], need: Size, region: Size, count: Size) -> Bool {
  are_apart(places) and every first: Int {
    every end: Int {
      if makes_room(blocks, first, end, need, region) {
        every at in 0..places.size + 1 { is_outdone(places, at, first, end, blocks, count) }
      }
    }
  }
}

spec fn is_outdone(
  places: [Place],
  at: Int,
  first: Int,
  end: Int,
  blocks: [Span],
  count: Size,
) -> Bool {
  opaque

  if at <= places.size and any i in 0..at { overlaps(places[i], first, end) } { return true }
  next = places.get(at) else return places.size == count
  is_no_worse(next, bytes_of(blocks, first, end), first, end)
}

spec fn are_apart(places: [Place]) -> Bool {
  every j, place in places {
    every i in 0..j { not overlaps(places[i], place.first, place.end) }
  }
}

spec fn overlaps(place: Place, first: Int, end: Int) -> Bool {
  place.first < end and first < place.end
}

// The fewest bytes come first, then the fewest blocks, and then the lowest address.
spec fn is_no_worse(place: Place, bytes: Int, first: Int, end: Int) -> Bool {
  if place.bytes != bytes { return place.bytes < bytes }
  if place.end - place.first != end - first { return place.end - place.first < end - first }
  place.first <= first
}

spec fn is_by_cost(runs: [Run]) -> Bool {
  every j, run in runs {
    every i in 0..j { not run.cost() < runs[i].cost() }
  }
}

spec fn is_shortest(run: Run, blocks: [Span], need: Size, region: Size) -> Bool {
  run.first < run.end
    and run.bytes == bytes_of(blocks, run.first, run.end)
    and makes_room(blocks, run.first, run.end, need, region)
    and not makes_room(blocks, run.first, run.end - 1, need, region)
}

spec fn are_all_shortest(runs: [Run], blocks: [Span], need: Size, region: Size) -> Bool {
  (every run in runs { is_shortest(run, blocks, need, region) }) and every first in 0..blocks.size {
    if makes_room(blocks, first, blocks.size, need, region) {
      any run in runs { run.first == first }
    }
  }
}

spec fn is_place(place: Place, blocks: [Span], need: Size, region: Size) -> Bool {
  is_shortest(Run { first: place.first, end: place.end, bytes: place.bytes }, blocks, need, region)
    and place.piece.start == clearings.piece_start(blocks, place.first)
    and end_of(place.piece) == clearings.piece_end(blocks, place.end, region)
}

// Each of the runs that are done has a block in some place. A run is better than a place only if
// it's done, and has a block in an earlier one.
spec fn are_so_far(
  places: [Place],
  runs: [Run],
  done: Int,
  blocks: [Span],
  need: Size,
  region: Size,
) -> Bool {
  0 <= done <= runs.size
    and are_apart(places)
    and (every place in places { is_place(place, blocks, need, region) })
    and (every at in 0..done { is_blocked(runs[at], places, places.size) })
    and every k, place in places {
      every run in runs {
        is_no_worse(place, run.bytes, run.first, run.end) or is_blocked(run, places, k)
      }
    }
}

spec fn is_blocked(run: Run, places: [Place], count: Int) -> Bool {
  count <= places.size and any i in 0..count { overlaps(places[i], run.first, run.end) }
}

proof fn next_run(
  places: [Place],
  runs: [Run],
  done: Int,
  blocks: [Span],
  need: Size,
  region: Size,
) {
  require is_refused(blocks, need, region), are_all_shortest(runs, blocks, need, region)
  require 0 <= done < runs.size, are_so_far(places, runs, done, blocks, need, region)

  spec run = runs[done]
  claim is_blocked(run, places, places.size) == any place in places {
    place.first <= run.first < place.end or place.first <= run.end - 1 < place.end
  }

  claim if is_blocked(run, places, places.size) {
    are_so_far(places, runs, done + 1, blocks, need, region)
  }
}

proof fn ending(
  places: [Place],
  runs: [Run],
  done: Int,
  blocks: [Span],
  need: Size,
  region: Size,
  count: Size,
) {
  require is_refused(blocks, need, region), are_all_shortest(runs, blocks, need, region)
  require are_so_far(places, runs, done, blocks, need, region),
    done == runs.size or places.size == count
  claim are_chosen(places, blocks, need, region, count)
  claim every place in places { lets_in(place, blocks, need, region) } by {
    is_enough(place, blocks, need, region)
  }

  prove every first: Int {
    every end: Int {
      if makes_room(blocks, first, end, need, region) {
        any run in runs {
          run.first == first and run.end <= end and run.bytes <= bytes_of(blocks, first, end)
        }
      }
    }
  } by {
    has_shortest(runs, first, end, blocks, need, region)
  }
}

proof fn has_shortest(runs: [Run], first: Int, end: Int, blocks: [Span], need: Size, region: Size) {
  require is_refused(blocks, need, region), are_all_shortest(runs, blocks, need, region)
  require makes_room(blocks, first, end, need, region)
  claim any run in runs {
    run.first == first and run.end <= end and run.bytes <= bytes_of(blocks, first, end)
  }

  if runs.first_where(run => run.first == first) is some(run) {
    clearings.longer_costs_more(blocks, first, run.end, end)
  }
}

proof fn is_enough(place: Place, blocks: [Span], need: Size, region: Size) {
  require is_refused(blocks, need, region), is_place(place, blocks, need, region)
  claim lets_in(place, blocks, need, region)

  clearings.room_is_enough(blocks, place.first, place.end, :first, need, region)
  prove every fit: Fit {
    serves(without_run(blocks, place.first, place.end), fit, need, region)
  } by {
    clearings.room_is_enough(blocks, place.first, place.end, fit, need, region)
  }
}

proof fn first_is_cheapest(
  freed: [Span],
  fit: Fit,
  places: [Place],
  blocks: [Span],
  need: Size,
  region: Size,
  count: Size,
) {
  require is_refused(blocks, need, region),
    count > 0,
    are_chosen(places, blocks, need, region, count)
  claim is_no_cheaper(freed, fit, places, blocks, need, region)

  if serves(blocks.filter(block => not freed.has(block)), fit, need, region) {
    run = clearings.run_among(blocks, freed, fit, need)
    clearings.some_run_is_enough(blocks, freed, fit, need, region)
    prove is_outdone(places, 0, run.0, run.1, blocks, count)
  }
}
