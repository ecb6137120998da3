import ./contents { Changed }
import ./helpers { bytewise }
import ./intake

test "a change to a blocker's alloc or free is noticed" {
  text = "alloc a 4\nalloc b 4\nfree a\nalloc c 5\nalloc d 1\nfree b\n"
  taken = intake.read(:memory(copy text.bytes), 10, bytewise, 10, wants_sequel: true)
  (some(found), some(sequel)) = (taken.found, taken.sequel) else panic("it fails")
  sightings = Sightings(found, sequel, alignment: 1, region: 10, place_count: 1)
  listing = sightings.look_up(taken.contents, :memory(copy text.bytes))
  expect listing.blockers is [blocker] and listing.name(blocker) == "b"
  expect listing.blockers is [Blocker { start: 4, size: 4, alloc_line: 2, free_line: some(6), .. }]

  changed = each(text.replace("alloc b 4", "alloc b 3"), text.replace("free b", "free d"))
  expect sightings.look_up(taken.contents, :memory(copy changed.bytes)) fails Changed {}
}
