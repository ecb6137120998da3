test "tries halves, then quarters by themselves, and then the trace without each quarter" {
  expect tried(8, List.filled(11, false))
    == ["0123", "4567", "67", "45", "23", "01", "012345", "012367", "014567", "234567", "7"]
}

test "a portion that fails by itself starts again from halves" {
  expect tried(8, [false, false, false, true, false]) == ["0123", "4567", "67", "45", "4"]
}

test "a pass that drops a portion goes on, and the next one is coarser" {
  answers = List.filled(7, false) + [true, false, false, false]
  expect tried(8, answers)[7..] == ["012367", "0167", "2367", "012"]
}

fn tried(count: Size, answers: [Bool]) -> List<Text> {
  var pass = Pass(Selection.all(count)), candidates = List<Text>()
  for still_fails in answers {
    blocks = pass.candidate()
    candidates.push(List.filled_by(blocks.count, rank => "{blocks.block_at(rank)}").join(""))
    pass = pass.after(still_fails)
  }

  candidates
}
