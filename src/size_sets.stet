// A set of sizes below 4,096, as two levels of bits.
import ./placing { Units }

pub const size_limit = 64 * 64

pub type SizeSet {
  words: [u64; 64] = [0; 64],  // A bit for each size.
  summary: u64 = 0,            // A bit for each word that isn't 0.
}
  claim every at, word in @words { has_bit(@summary, at) == (word != 0) }

spec fn has_bit(word: u64, bit: Int) -> Bool {
  opaque

  0 <= bit < 64 and (word >> bit) & 1 == 1
}

pub spec fn SizeSet.has(self, size: Int) -> Bool {
  0 <= size < size_limit and has_bit(@words[size / 64], size % 64)
}

pub fn SizeSet.new() -> SizeSet {
  claim every size: Units { not result.has(size) }

  SizeSet {}
}

pub inline fn SizeSet.add(edit self, size: Units) {
  claim every other: Units { @has(other) == (other == size or (old self).has(other)) }

  @words[size / 64] = with_bit(@words[size / 64], size % 64)
  @summary = with_bit(@summary, size / 64)
}

// This doesn't branch on the condition, which a processor couldn't predict.
pub inline fn SizeSet.remove_if(edit self, condition: Bool, size: Units) {
  claim every other: Units {
    @has(other) == ((old self).has(other) and not (condition and other == size))
  }

  word = without_bit_if(condition, @words[size / 64], size % 64)
  @words[size / 64] = word
  @summary = without_bit_if(word == 0, @summary, size / 64)
}

pub inline fn SizeSet.least_from(self, least: Units) -> Units? {
  claim if result is some(size) { size >= least and @has(size) }
  claim every size: Units {
    if size >= least and @has(size) { result is some(found) and found <= size }
  } by {
    if size < size_limit { has_no_bits(@words[size / 64], size % 64) }
  }

  if least >= size_limit { return none }
  near = @words[least / 64] >> (least % 64)
  proof finds_bit(@words[least / 64], least % 64)
  if near != 0 { return least + Units(near.trailing_zeros()) }
  later = @summary >> (least / 64) >> 1
  proof if least / 64 < 63 { finds_bit(@summary, least / 64 + 1) }
  prove later == if least / 64 < 63 { @summary >> (least / 64 + 1) } else { 0 } by bits
  if later == 0 { return none }
  word = least / 64 + 1 + later.trailing_zeros()
  proof finds_bit(@words[word], 0)
  Units(word * 64 + @words[word].trailing_zeros())
}

inline fn with_bit(word: u64, bit: Units) -> u64 {
  proved require bit < 64
  claim result != 0
  claim every other in 0..64 {
    has_bit(result, other) == (other == bit or has_bit(word, other))
  }

  word | (u64(1) << bit)
}

inline fn without_bit_if(condition: Bool, word: u64, bit: Units) -> u64 {
  proved require bit < 64
  claim word != 0 or result == 0
  claim every other in 0..64 {
    has_bit(result, other) == (has_bit(word, other) and not (condition and other == bit))
  }

  word & ~(u64(condition) << bit)
}

proof fn has_no_bits(word: u64, bit: Int) { claim word != 0 or not has_bit(word, bit) }

proof fn finds_bit(word: u64, from: Int) {
  require 0 <= from < 64

  spec rest = word >> from
  claim rest == 0
    or (from + rest.trailing_zeros() < 64 and has_bit(word, from + rest.trailing_zeros()))
  claim every bit in 0..64 {
    if bit >= from and has_bit(word, bit) { rest != 0 and bit >= from + rest.trailing_zeros() }
  }
}
