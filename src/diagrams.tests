fn span(start: Size, size: Size) -> Span { Span { start, size } }

test "an overview shades each stretch by how much of it is used" {
  expect overview([span(10, 5), span(24, 16)], 480) == "#+-.{"#".repeat(44)}"
  expect overview([span(0, 1), span(2, 1)], 3) == ".#."
  expect overview([span(0, 1 << 55)], 1 << 56) == ".".repeat(24) + "#".repeat(24)
}

test "a row is to scale, under its ruler" {
  scale = Scale([span(0, 8), span(8, 8)], 24)
  expect scale.ruler() == "0               8               16              24"
  blocks = [NamedSpan { name: "b", span: span(8, 8) }]
  expect scale.row(blocks) == "...... 8 .......[===== b ======]...... 8 ......."
  expect scale.unplaced("c", 16, blocks) == "[============= c ==============]"
}

test "a tiny block or hole stays visible, without its label" {
  blocks = [NamedSpan { name: "b", span: span(2, 1) }, NamedSpan { name: "a", span: span(0, 1) }]
  scale = Scale(blocks.map(block => block.span), 1000)
  expect scale.ruler() == "0 1 2 3                                         1000"
  expect scale.row(blocks) == "[]..[].................. 997 ..................."
}
