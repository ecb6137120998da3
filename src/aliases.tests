// The short trace has these of the text's blocks.
fn names(text: Str, blocks: [Block]) -> List<Text> {
  trace = traces.parse(text)
  aliases = Aliases(trace, trace.events.filter(event => blocks.has(event.block)))
  blocks.map(block => "{aliases.name(trace, block)}")
}

test "a block is renamed only if the one that took its name is listed too" {
  text = "alloc a 1\n\nrealloc a a 2\nrealloc a a 3\nrealloc a b 4"
  expect names(text, [0, 1, 2, 3]) == ["a@1", "a@3", "a", "b"]
  expect names(text, [0, 1]) == ["a@1", "a"]
  expect names(text, [0, 2]) == ["a", "a"]
  expect names(text, [1]) == ["a"]
}

test "an alias is never another listed block's name" {
  text = "alloc a 1\nalloc a@1 1\nrealloc a a 2\nalloc a@1' 1\nrealloc a@1 a@1 2"
  expect names(text, [0, 1, 2, 3, 4]) == ["a@1''", "a@1@2", "a", "a@1'", "a@1"]
  expect names(text, [0, 2]) == ["a@1", "a"]
}
