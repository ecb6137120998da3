import random
import sim
import ./helpers { bytewise }
import ./model { policy_from }

// Lets `add_usual_lines` take the lines before it, since that stops short of a text's end.
const margin = "\n#{" ".repeat(64)}"

test "reads each line's name and need" {
  policy = Policy { fit: :first, alignment: 16, header: 8 }
  tokens = read("alloc a 8\nalloc 0x7f3a10000000 9\r\n\nfree a\nalloc b 99999999{margin}", policy)
  expect tokens.list.map(token => token.need) == [1, 2, 0, 6_250_001]
  expect tokens.list[0].name == tokens.list[2].name and tokens.list[0].name.low == 'a'
  expect tokens.summary.lines == 6 and tokens.summary.events == 4
}

test "a realloc is two tokens on one line" {
  tokens = read("realloc a b 9\nfree b{margin}", bytewise)
  expect tokens.list == read("alloc b 9\nfree a\nfree b", bytewise).list
  expect tokens.summary.lines == 3 and tokens.summary.events == 3
}

test "keeps a long name whole, and stops at a bad line" {
  tokens = read("alloc 0x00007f3a10000000 1\nfree\nfree a{margin}", bytewise)
  expect tokens.long_names == ["0x00007f3a10000000"] and tokens.list.size == 1
  expect tokens.problem == :unknown_event and tokens.summary.lines == 2
}

test "a need that's beyond every region is the same, however its line is read" {
  policy = Policy { fit: :first, alignment: 1 << 52, header: 1 << 56 }
  expect_same_tokens("alloc a 77{margin}", policy)
  expect read("alloc a 77", policy).list[0].need * policy.alignment > 1 << 56
}

test "a usual line is read as any other would be" (seed: u64) {
  var rng = random.new(seed)
  policy = if rng.below(8) > 0 {
    policy_from(edit rng)
  } else {
    Policy { fit: :first, alignment: 1 << rng.below(57), header: 1 << rng.below(57) }
  }

  for _ in 0..100 {
    var line = any_line(edit rng)
    if rng.below(3) > 0 { damage(edit line, edit rng) }
    expect_same_tokens(concat([line, margin]), policy)
  }
}

test "no byte in any position is misread" {
  line = each("alloc abcdefghijklmnop 12345678", "alloc a 1", "free a", "free abcdefghijklmnop")
  for at in 0..=line.size {
    for byte in 0..256 {
      var text = concat([line, "\n", margin])
      text[at] = u8(byte)
      expect_same_tokens(text, bytewise)
    }
  }
}

fn expect_same_tokens(text: [u8], policy: Policy) {
  var expected = Tokens {}
  for line in text.split('\n') {
    if expected.problem is none { expected.add_any_line(line, policy) }
  }

  expected.summary.events = expected.list.size
  expected.summary.digest = xxh.xxh64(text)
  expect read(text, policy) == expected
}

fn any_line(edit rng: random.Rng) -> List<u8> {
  name = List.filled_by(1 + rng.below(19), _ => u8('$' + rng.below(91)))
  digits = List.filled_by(1 + rng.below(11), _ => u8('0' + rng.below(10)))
  ending = ["", "", "\r", " ", "#"][rng.below(5)]
  if rng.below(2) == 0 { return concat(["free ", name, ending]) }
  concat([["alloc ", "alloc ", "realloc a "][rng.below(3)], name, " ", digits, ending])
}

fn damage(edit line: List<u8>, edit rng: random.Rng) {
  at = rng.below(line.size)
  byte = " \t\r\n#/:0a\u{7f}\u{0}".bytes[rng.below(11)]
  match rng.below(3) {
    0 => line[at] = byte
    1 => line.insert(at, byte)
    else => _ = line.remove(at)
  }
}
