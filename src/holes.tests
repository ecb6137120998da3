import random

type Address = Int where 0 <= it < 24
type SmallSize = Int where 1 <= it <= 6
type SmallLimit = Int where 1 <= it <= 4
type Step = put(Address, SmallSize) | delete(Address)

// The pages are tiny, so that they often split and empty.
test "agrees with a sorted list" (page_limit: SmallLimit, steps: List<Step>) {
  var holes = Holes(page_limit), model = List<Span>()
  for step in steps {
    match step {
      :put(start, size) => {
        hole = Span { start, size }
        match cursor_of(holes, start) {
          some(cursor) => holes.replace(cursor, hole)
          none => holes.insert(holes.gap_at(start), hole)
        }

        model.retain(other => other.start != start)
        model.push(hole)
        model.sort_by(other => other.start)
      }
      :delete(start) => {
        if cursor_of(holes, start) is some(cursor) { holes.remove(cursor) }
        model.retain(other => other.start != start)
      }
    }

    expect_same(holes, model)
  }
}

test "fills and empties many pages of the real size" {
  var holes = Holes()
  for i in 0..1000 {
    start = i * 7 % 1000
    holes.insert(holes.gap_at(start), Span { start, size: start + 1 })
  }

  for size in reverse 1..=1000 {
    expect holes.largest() == size
    cursor = holes.first_with(size) else panic("no hole of {size} bytes")
    expect holes.at(cursor) == Span { start: size - 1, size }
    holes.remove(cursor)
  }

  expect holes.count == 0 and holes.first_with(1) is none
}

// An edit costs its page's size, and then the number of pages if that has changed.
test "no order of edits costs more than about the square root of their number for each" (
  page_limit: SmallLimit,
  seed: u64,
) {
  var rng = random.new(seed), holes = Holes(page_limit), cost = 0
  edits = 2500
  stride = [1, 4095, 1 + 2 * rng.below(2048)][rng.below(3)]
  starts = List<Size>.filled_by(edits, i => i * stride % 4096)
  for start in starts + starts[..rng.below(edits)] {
    page_count = holes.pages.size
    gap = holes.gap_at(start)
    cost += holes.pages.get(gap.page)?.size else 0
    match cursor_of(holes, start) {
      some(cursor) => holes.remove(cursor)
      none => holes.insert(gap, Span { start, size: 1 })
    }

    if holes.pages.size != page_count { cost += page_count }
  }

  expect cost <= 3 * edits * edits.isqrt()
}

fn cursor_of(holes: Holes, start: Size) -> Cursor? {
  cursor = try holes.hole_after(holes.gap_at(start))
  if holes.at(cursor).start == start { cursor } else { none }
}

fn expect_same(holes: Holes, model: [Span]) {
  expect holes.list() == model and holes.count == model.size
  expect holes.largest() == (model.map(hole => hole.size).max() else 0)
  for size in 1..=7 {
    found = holes.first_with(size).map(cursor => holes.at(cursor))
    expect found == model.filter(hole => hole.size >= size).first()
  }

  for address in 0..=24 {
    gap = holes.gap_at(address)
    before = holes.hole_before(gap).map(cursor => holes.at(cursor))
    after = holes.hole_after(gap).map(cursor => holes.at(cursor))
    expect before == model.filter(hole => hole.start < address).last()
    expect after == model.filter(hole => hole.start >= address).first()
  }
}
