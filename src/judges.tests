// A trial is filed under its course, so it must never go further than that says.
test "a candidate's course goes as far as its checkpoint, even if that's past a gap" {
  blocks = Selection.all(5).without(2, 3)
  expect courses_of(Pass(blocks)) == List.filled(2, Course { blocks: Selection.all(2), until: 3 })
}
