test "agrees with a list of blocks" (count: u8, cuts: List<(Bool, u8, u8)>) {
  var selection = Selection.all(count), model = List.filled_by(count, block => block)
  for (keeps, a, b) in cuts {
    from = a % (model.size + 1)
    to = from + 1 + b % 9
    end = min(to, model.size)
    selection = if keeps { selection.only(from, to) } else { selection.without(from, to) }
    model = if keeps { copy model[from..end] } else { model[..from] + model[end..] }

    expect List.filled_by(selection.count, rank => selection.block_at(rank)) == model
    if model.last() is some(last) { expect selection.end() == last + 1 }
    for block in model {
      expect selection.interval_from(block) is some(interval)
        and interval.start <= block < interval.end
    }
  }
}
