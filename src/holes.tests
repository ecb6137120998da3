type Address = Int where 0 <= it < 24
type SmallSize = Int where 1 <= it <= 6
type SmallLimit = Int where 1 <= it <= 4
type Step = put(Address, SmallSize) | delete(Address)

// The pages are tiny, so that they often split and empty.
test "agrees with a sorted list" (page_limit: SmallLimit, steps: List<Step>) {
  var holes = Holes(page_limit), model = List<Span>()
  for step in steps {
    match step {
      :put(start, size) => {
        hole = Span { start, size }
        match place_of(holes, start) {
          some(place) => holes.replace(place, hole)
          none => holes.insert(holes.gap_at(start), hole)
        }

        model.retain(other => other.start != start)
        model.push(hole)
        model.sort_by(other => other.start)
      }
      :delete(start) => {
        if place_of(holes, start) is some(place) { holes.remove(place) }
        model.retain(other => other.start != start)
      }
    }

    expect_same(holes, model)
  }
}

test "fills and empties many pages of the real size" {
  var holes = Holes()
  for i in 0..1000 {
    start = i * 7 % 1000
    holes.insert(holes.gap_at(start), Span { start, size: start + 1 })
  }

  for size in reverse 1..=1000 {
    expect holes.largest() == size
    place = holes.first_with(size) else panic("no hole of {size} bytes")
    expect holes.at(place) == Span { start: size - 1, size }
    holes.remove(place)
  }

  expect holes.count == 0 and holes.first_with(1) is none
}

fn place_of(holes: Holes, start: Size) -> Place? {
  place = try holes.hole_after(holes.gap_at(start))
  if holes.at(place).start == start { place } else { none }
}

fn expect_same(holes: Holes, model: [Span]) {
  expect holes.list() == model and holes.count == model.size
  expect holes.largest() == (model.map(hole => hole.size).max() else 0)
  for size in 1..=7 {
    found = holes.first_with(size).map(place => holes.at(place))
    expect found == model.filter(hole => hole.size >= size).first()
  }

  for address in 0..=24 {
    gap = holes.gap_at(address)
    before = holes.hole_before(gap).map(place => holes.at(place))
    after = holes.hole_after(gap).map(place => holes.at(place))
    expect before == model.filter(hole => hole.start < address).last()
    expect after == model.filter(hole => hole.start >= address).first()
  }
}
