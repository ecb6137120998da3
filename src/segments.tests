test "gives back each event, whether or not its need fits beside its slot" (
  steps: List<(u8, u32)>,
  extra_bits: u8,
) {
  var segment = Segment(steps.size, 256 << (extra_bits % 19))
  for (slot, need) in steps { segment.push(Step { slot, need }) }
  for at, (slot, need) in steps {
    expect segment.slot(at) == slot and segment.need(at) == need
    expect segment.is_alloc(at) == (need > 0)
  }
}

test "the largest need that a code could hold is kept apart" {
  var segment = Segment(2, 255)
  for need in [u32(0xff_fffe), 0xff_ffff] { segment.push(Step { slot: 254, need }) }
  expect segment.need(0) == 0xff_fffe and segment.need(1) == 0xff_ffff
}

test "a canceled request becomes a free" {
  var segment = Segment(1, 8)
  segment.push(Step { slot: 7, need: 1 << 31 })
  segment.cancel(0)
  expect segment.slot(0) == 7 and not segment.is_alloc(0)
}
