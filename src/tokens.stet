// Reads a chunk of a long trace into tokens, each of which stands for one event.
import masks
import xxh
import ./free_list { Policy }
import ./placing { Units, most_units }
import ./traces { Problem }

// A name of up to 16 bytes, padded with zeros. For a longer one, `high` is `long_name`, which isn't
// ASCII, and `low` is its index in the chunk's list.
pub data Name { low: u64, high: u64 }

pub const long_name = u64.max_value()
const most_name_bytes = 16

// A realloc that keeps its name frees its old block by this one, which isn't ASCII either.
pub const stand_in = Name { low: u64.max_value(), high: 0 }

// `need` is 0 for a free, and `too_large` for a request that no quick heap's region could hold.
pub data Token { name: Name, hash: u32, need: Units }

fn too_large(policy: Policy) -> Units { Units(min((1 << 56) / policy.alignment, most_units) + 1) }

// Enough to find a chunk's lines again, and to tell whether any of its bytes have changed.
pub data Summary { lines: Size = 0, events: Size = 0, digest: u64 = 0 }

pub fn Summary.is_of(self, text: [u8]) -> Bool { @digest == xxh.xxh64(text) }

// The reading stops at a line with a problem, and that's then the last line that's counted.
pub data Tokens {
  list: List<Token> = [],
  long_names: List<Text> = [],
  summary: Summary = Summary {},
  problem: Problem? = none,
}

// A line that `add_usual_lines` reads fits in this many bytes.
const window = 32

pub fn read(text: [u8], policy: Policy) -> Tokens {
  var tokens = Tokens {}, at = 0
  tokens.list.reserve(text.size / 14)
  while at < text.size and tokens.problem is none {
    at = tokens.add_usual_lines(text, at, policy)
    if at == text.size { break }
    line = text[at..][..text[at..].find_or_end('\n')]
    tokens.add_any_line(line, policy)
    at += line.size + 1
  }

  tokens.summary.events = tokens.list.size
  tokens.summary.digest = xxh.xxh64(text)
  tokens
}

fn Tokens.add_any_line(edit self, line: [u8], policy: Policy) {
  @summary.lines += 1
  parsed = traces.parse_line(line) catch problem {
    @problem = problem
    return
  }

  entry = parsed else return
  if entry.request is some(request) { @add(@pack(request.name), need_of(request.size, policy)) }
  if entry.freed is some(name) {
    @add(if entry.request?.name == name { stand_in } else { @pack(name) }, need: 0)
  }
}

fn Tokens.add(edit self, name: Name, need: Units) {
  @list.push(Token { name, hash: hash(name), need })
}

fn Tokens.pack(edit self, name: Str) -> Name {
  bytes = name.bytes
  if bytes.size > most_name_bytes {
    @long_names.push(name)
    return Name { low: u64(@long_names.size - 1), high: long_name }
  }

  Name { low: bytes.load_le64_padded(), high: bytes[min(bytes.size, 8)..].load_le64_padded() }
}

// A request's need is its footprint in multiples of the alignment, unless that's too large.
spec fn is_need_of(need: Int, size: u64, policy: Policy) -> Bool {
  if policy.need(size) > min(1 << 56, most_units * policy.alignment) {
    need == min((1 << 56) / policy.alignment, most_units) + 1
  } else {
    need * policy.alignment == policy.need(size)
  }
}

fn need_of(size: u64, policy: Policy) -> Units {
  claim is_need_of(result, size, policy)

  bytes = policy.footprint(size) else return too_large(policy)
  Units(min(bytes / policy.alignment, too_large(policy)))
}

// The same, with no division or branch.
inline fn usual_need_of(size: Size, policy: Policy, shift: Int, most_need: Units) -> Units {
  proved require 0 <= shift <= 56, policy.alignment == 1 << shift, most_need == too_large(policy)
  claim is_need_of(result, u64(size), policy) by { cases shift }

  proof unfold policy.need(u64(size))
  Units(min((max(size + policy.header - 1, 0) >> shift) + 1, most_need))
}

const verbs = ["free ".bytes.load_le64_padded(), "alloc ".bytes.load_le64_padded()]
const zeros = "00000000".bytes.load_le64_padded()

// For each length of a name, the bits of 16 bytes that are part of it.
const name_masks =
  List.filled_by(window + 1, size => Name { low: ones(size), high: ones(size - 8) })

fn ones(bytes: Int) -> u64 {
  if bytes >= 8 { u64.max_value() } else { (1 << (8 * max(bytes, 0))) - 1 }
}

// Reads allocs and frees that have single spaces, a short name, at most 8 digits and no comment. It
// returns where the first other line starts, or one that's near the end. The two come in no order
// that a processor could predict, so both go the same way through the loop.
simd fn Tokens.add_usual_lines(edit self, text: [u8], from: Size, policy: Policy) -> Size {
  var at = from
  var list = replace(edit @list, [])  // As a local, it stays in registers.
  first = list.size
  shift = policy.alignment.trailing_zeros()
  most_need = too_large(policy)
  while at + 2 * window <= text.size {
    line = text[at..at + 2 * window]
    newlines = masks.bitmask_x32(k => line[k] == '\n')
    breaks = masks.bitmask_x32(k => (line[k] -% '!' > '~' - '!') | (line[k] == '#'))
    length = newlines.trailing_zeros()
    end = length - Int(line[(length - 1) & (window - 1)] == '\r')

    // One bit tells 'a' from 'f'.
    verb = line.load_le64(0)
    is_alloc = Int(~verb & 4) >> 2
    if_alloc = u64.wrap(-is_alloc)
    name_start = 5 + is_alloc
    name_size = (breaks >> name_start).trailing_zeros()
    name_end = name_start + name_size
    after_name = end - name_end
    digits = (line.load_le64(name_end + 1) ^ zeros) <<% ((72 - 8 * after_name) & 63)

    // Each of these is 0 if the line is as it should be.
    size_flaws = u64(line[name_end] ^ ' ') | (u64.wrap(after_name - 2) >> 3) | non_digits(digits)
    end_flaws = (size_flaws & if_alloc) | (u64.wrap(after_name) & ~if_alloc)
    verb_flaws = (verb ^ verbs[is_alloc]) <<% (24 - 8 * is_alloc)
    if end_flaws | verb_flaws | (u64.wrap(name_size - 1) >> 4) | u64(length >> 5) != 0 { break }

    name = Name {
      low: line.load_le64(name_start) & name_masks[name_size].low,
      high: line.load_le64(name_start + 8) & name_masks[name_size].high,
    }

    size = number_of(digits & if_alloc)
    need = usual_need_of(size, policy, shift, most_need) & u32.wrap(if_alloc)
    list.push(Token { name, hash: hash(name), need })
    at += length + 1
  }

  @summary.lines += list.size - first
  @list = list
  at
}

// Returns 0 if each byte is less than 10.
inline fn non_digits(bytes: u64) -> u64 {
  ((bytes +% 0x7676_7676_7676_7676) | bytes) & 0x8080_8080_8080_8080
}

// Joins 8 decimal digits, of which the lowest byte has the first.
inline fn number_of(digits: u64) -> Int {
  pairs = ((digits *% (10 * 256 + 1)) >> 8) & 0x00ff_00ff_00ff_00ff
  fours = ((pairs *% (100 * 65_536 + 1)) >> 16) & 0x0000_ffff_0000_ffff
  Int((fours *% (10_000 * 4_294_967_296 + 1)) >> 32)
}

pub inline fn hash(name: Name) -> u32 {
  (a, b) = (name.low ^ 0xa076_1d64_78bd_642f, name.high ^ 0xe703_7ed1_a0b4_28db)
  u32((((a *% b) ^ a.mul_high(b)) *% 0x9e37_79b9_7f4a_7c15) >> 32)
}
