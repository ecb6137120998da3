import random

// A free ends two holes at once, so both stop being current before either is removed.
test "removing a rank that a refill has already discarded removes no other" {
  var queue = Queue()
  for rank in 0..20 { queue.add(rank, _ => true) }
  for rank in 0..lanes - 1 { queue.remove(rank, other => other > rank) }
  for rank in [lanes - 1, lanes] { queue.remove(rank, other => other > lanes) }
  expect queue.least() == lanes + 1
}

test "agrees with a set" (seed: u64) {
  var rng = random.new(seed), queue = Queue(), model = Set<Int>()
  range = [3, 40, 400][rng.below(3)]
  for step in 0..1000 {
    if rng.below(10) < [9, 4][step / 100 % 2] {
      rank = rng.below(range)
      if model.add(rank) { queue.add(rank, other => model.has(other)) }
    } else {
      ranks = model.keys().sorted().filter(_ => rng.below(2) == 0)
      gone = if rng.below(2) == 0 { ranks.first_items(2) } else { ranks.last_items(1) }
      for rank in gone { _ = model.swap_remove(rank) }
      for rank in gone {
        is_empty = queue.remove(rank, other => model.has(other))
        expect is_empty == (queue.least() == no_rank)
      }
    }

    expect queue.least() == (model.keys().min() else no_rank)
  }
}
