import random

// A heap of a few blocks, and a request that it has no room for.
type Refusal { blocks: List<Span>, need: Size, region: Size }

// The sizes are small, so that there are many ties.
fn random_refusal(edit rng: random.Rng) -> Refusal {
  var blocks = List<Span>(), end = 0
  most = 1 + rng.below(4)
  for _ in 0..1 + rng.below(9) {
    block = Span { start: end + rng.below(2) * rng.below(4), size: 1 + rng.below(most) }
    blocks.push(block)
    end = block.end()
  }

  region = end + rng.below(4)
  largest = gaps(blocks, region).map(gap => gap.size).max() else panic("there's a gap on top")
  Refusal { blocks, need: largest + 1 + rng.below(8), region }
}

fn gaps(blocks: [Span], region: Size) -> List<Span> {
  var found = List<Span>(), end = 0
  for block in blocks + [Span { start: region, size: 0 }] {
    found.push(Span { start: end, size: block.start - end })
    end = block.start + block.size
  }

  found
}

type Choice { freed: List<Span>, bytes: Size, piece: Span }

// Tries every set of the blocks, whether they're neighbors or not.
fn cheapest_set(refusal: Refusal, earlier: [Choice]) -> Choice? {
  Refusal { blocks, need, region } = refusal
  open = blocks.filter(block => not earlier.any(choice => choice.freed.has(block)))
  var choices = List<Choice>()
  for bits in 1..1 << open.size {
    var freed = List<Span>()
    for at, block in open {
      if (bits >> at) & 1 == 1 { freed.push(block) }
    }

    left = gaps(blocks.filter(block => not freed.has(block)), region)
    if left.first_where(gap => gap.size >= need) is some(gap) {
      choices.push(Choice { freed, bytes: freed.sum(block => block.size), piece: gap })
    }
  }

  try choices.min_by(choice => (choice.bytes, choice.freed.size, choice.freed[0].start))
}

test "each place is the cheapest of all the sets that are left" (seed: u64) {
  var rng = random.new(seed)
  refusal = random_refusal(edit rng)
  count = rng.below(8)
  var expected = List<Choice>()
  while expected.size < count and cheapest_set(refusal, expected) is some(choice) {
    expected.push(choice)
  }

  found = find(refusal.blocks, refusal.need, refusal.region, count).map(place => Choice {
    freed: copy refusal.blocks[place.first..place.end],
    bytes: place.bytes,
    piece: place.piece,
  })

  expect found == expected
}

test "two places may share free space, and the space on top counts" {
  blocks = [Span { start: 0, size: 2 }, Span { start: 5, size: 1 }]
  expect find(blocks, need: 5, region: 7, count: 9) == [
    Place { first: 1, end: 2, bytes: 1, piece: Span { start: 2, size: 5 } },
    Place { first: 0, end: 1, bytes: 2, piece: Span { start: 0, size: 5 } },
  ]
}
