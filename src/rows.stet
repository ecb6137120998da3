// Short arrays that stand for vectors. Inside a `simd fn`, each loop here is a few instructions
// with no branch.
import masks

pub const lanes = 16
pub type Row = [u32; lanes]

// Fills the rest of a sorted row.
pub const unused: u32 = u32.max_value()

pub spec fn is_largest(row: Row, most: Int) -> Bool {
  (every k in 0..lanes { row[k] <= most }) and any k in 0..lanes { row[k] == most }
}

pub fn starting_with(first: u32, filler: u32) -> Row {
  claim every k in 0..lanes {
    result[k] == if k == 0 { first } else { filler }
  }

  var row = [filler; lanes]
  row[0] = first
  row
}

pub fn insert(edit row: Row, lane: Int, value: u32) {
  claim 0 <= lane < lanes
  claim every k in 0..lanes {
    row[k] == if k == lane { value } else { (old row)[k - Int(k > lane)] }
  }

  for k in reverse lane + 1..lanes { row[k] = row[k - 1] }

  row[lane] = value
}

// Moves the upper half of a row to the start of a new one.
pub fn split(edit row: Row, filler: u32) -> Row {
  claim every k in 0..lanes {
    row[k] == if k < lanes / 2 { (old row)[k] } else { filler }
  }

  claim every k in 0..lanes {
    result[k] == if k < lanes / 2 { (old row)[lanes / 2 + k] } else { filler }
  }

  var upper = [filler; lanes]
  for k in 0..lanes / 2 { upper[k] = replace(edit row[lanes / 2 + k], filler) }
  upper
}

pub inline fn largest(row: Row) -> u32 {
  claim is_largest(row, result)

  var most: u32 = 0
  for k in 0..lanes { most = max(most, row[k]) }
  most
}

pub inline fn at_least(row: Row, least: u32) -> u16 { masks.bitmask_x16(k => row[k] >= least) }

// Returns 16 if there's no such lane.
pub inline fn first_at_least(row: Row, least: u32) -> Int {
  claim 0 <= result <= lanes and (result == lanes or row[result] >= least)
  claim every k in 0..result { row[k] < least }

  at_least(row, least).trailing_zeros()
}

// Returns the first lane after this one that isn't 0.
pub inline fn next_nonzero(row: Row, lane: u32) -> u32? {
  proved require lane < lanes
  claim if result is some(next) { lane < next < lanes and row[next] > 0 }
  claim every k in lane + 1..(result else lanes) { row[k] == 0 }

  later = Int(at_least(row, 1)) >> (lane + 1)
  if later == 0 { none } else { lane + 1 + u32(later.trailing_zeros()) }
}

pub inline fn has(row: Row, value: u32) -> Bool {
  claim result == any k in 0..lanes { row[k] == value }

  masks.bitmask_x16(k => row[k] == value) != 0
}

pub inline fn with_lane(row: Row, lane: u32, value: u32) -> Row {
  claim every k in 0..lanes {
    result[k] == if k == lane { value } else { row[k] }
  }

  var changed = row
  for k in 0..lanes {
    changed[k] = if u32(k) == lane { value } else { row[k] }
  }

  changed
}

pub inline fn unused_if(condition: Bool, value: u32) -> u32 {
  claim result == if condition { unused } else { value }

  value | u32.wrap(-Int(condition))
}

// Takes a value out of a sorted row whose last lane is unused. `unused` changes nothing.
pub inline fn without(row: Row, value: u32) -> Row {
  claim every k in 0..lanes {
    result[k] == if row[k] < value { row[k] } else { row[min(k + 1, lanes - 1)] }
  }

  var later = row, rest = row
  for k in 0..lanes { later[k] = row[min(k + 1, lanes - 1)] }
  for k in 0..lanes {
    rest[k] = if row[k] < value { row[k] } else { later[k] }
  }

  rest
}

// Puts a value in a sorted row whose last lane is unused. `unused` changes nothing.
pub inline fn with_value(row: Row, value: u32) -> Row {
  proved require row[lanes - 1] == unused
  claim every k in 0..lanes {
    result[k] == max(if k == 0 { 0 } else { row[k - 1] }, min(row[k], value))
  }

  var earlier = row, all = row
  for k in 0..lanes { earlier[k] = row[(k + lanes - 1) % lanes] }
  for k in 0..lanes { all[k] = max(earlier[k] +% u32(k == 0), min(row[k], value)) }
  all
}
