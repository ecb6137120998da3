import random
import ./helpers { bytewise }
import ./traces { Block }

test "a name can be freed only while it's allocated" {
  name = each("a", "a_name_of_more_than_16_bytes")
  expect resolve("free {name}") fails BadName { at: 0, problem: :not_allocated }
  expect resolve("alloc {name} 1\nfree {name}\nfree {name}") fails BadName {
    at: 2,
    problem: :not_allocated,
  }

  expect resolve("alloc {name} 1\nalloc {name} 1") fails BadName {
    at: 1,
    problem: :still_allocated,
  }
}

test "a realloc can keep only a name that's allocated" {
  name = each("a", "a_name_of_more_than_16_bytes")
  kept = "alloc {name} 1\nrealloc {name} {name} 2"
  expect resolve("{kept}\nfree {name}") == 4
  expect resolve("{kept}\nalloc {name} 1") fails BadName { at: 3, problem: :still_allocated }
  expect resolve("{kept}\nrealloc b b 1") fails BadName { at: 4, problem: :not_allocated }
  expect resolve("{kept}\nalloc b 1\nrealloc b {name} 1") fails BadName {
    at: 4,
    problem: :still_allocated,
  }
}

test "each of the plain parser's blocks has one slot to itself" (seed: u64) {
  var rng = random.new(seed)
  var lines = List<Text>(), allocated = Set<Text>()
  for _ in 0..600 {
    name = "{"n".repeat([0, 7, 14, 20][rng.below(4)])}{rng.below(150)}"
    if allocated.has(name) and rng.below(3) == 0 { lines.push("realloc {name} {name} 1") }
    is_free = allocated.has(name)
    lines.push(if is_free { "free {name}" } else { "alloc {name} 1" })
    if is_free { _ = allocated.swap_remove(name) } else { _ = allocated.add(name) }
  }

  var names = Names(), slots = List<Slot>()
  for chunk in lines.chunks(1 + rng.below(40)) {
    segment = names.resolve(tokens.read(chunk.join("\n"), bytewise))
    for at in 0..segment.size() { slots.push(segment.slot(at)) }
  }

  var owners = Map<Slot, Block>(), most_allocated = 0
  for at, event in traces.parse(lines.join("\n")).events {
    if event.action is :free {
      expect owners.swap_remove(slots[at]) == event.block
    } else {
      expect slots[at] > 0 and owners.get_or_insert(slots[at], event.block) == event.block
      most_allocated = max(most_allocated, owners.size)
    }
  }

  expect names.slot_count() == most_allocated + 1
}

fn resolve(text: Str) -> Size {
  var names = Names()
  names.resolve(tokens.read(text, bytewise)).size()
}
