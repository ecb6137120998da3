// Short arrays that stand for vectors. Inside a `simd fn`, each loop here is a few instructions
// with no branch.
import masks

pub const lanes = 16
pub type Row = [u32; lanes]

// Fills the rest of a sorted row.
pub const unused: u32 = u32.max_value()

pub fn starting_with(first: u32, filler: u32) -> Row {
  var row = [filler; lanes]
  row[0] = first
  row
}

pub fn insert(edit row: Row, lane: Int, value: u32) {
  for k in reverse lane + 1..lanes { row[k] = row[k - 1] }
  row[lane] = value
}

// Moves the upper half of a row to the start of a new one.
pub fn split(edit row: Row, filler: u32) -> Row {
  var upper = [filler; lanes]
  for k in 0..lanes / 2 { upper[k] = replace(edit row[lanes / 2 + k], filler) }
  upper
}

pub inline fn largest(row: Row) -> u32 {
  var most: u32 = 0
  for k in 0..lanes { most = max(most, row[k]) }
  most
}

pub inline fn at_least(row: Row, least: u32) -> u16 { masks.bitmask_x16(k => row[k] >= least) }

// Returns 16 if there's no such lane.
pub inline fn first_at_least(row: Row, least: u32) -> Int { at_least(row, least).trailing_zeros() }

pub inline fn has(row: Row, value: u32) -> Bool { masks.bitmask_x16(k => row[k] == value) != 0 }

pub inline fn with_lane(row: Row, lane: u32, value: u32) -> Row {
  var changed = row
  for k in 0..lanes {
    changed[k] = if u32(k) == lane { value } else { row[k] }
  }

  changed
}

pub inline fn unused_if(condition: Bool, value: u32) -> u32 { value | u32.wrap(-Int(condition)) }

// Takes a value out of a sorted row whose last lane is unused. `unused` changes nothing.
pub inline fn without(row: Row, value: u32) -> Row {
  var later = row, rest = row
  for k in 0..lanes { later[k] = row[min(k + 1, lanes - 1)] }
  for k in 0..lanes {
    rest[k] = if row[k] < value { row[k] } else { later[k] }
  }

  rest
}

// Puts a value in a sorted row whose last lane is unused. `unused` changes nothing.
pub inline fn with_value(row: Row, value: u32) -> Row {
  var earlier = row, all = row
  for k in 0..lanes { earlier[k] = row[(k + lanes - 1) % lanes] }
  for k in 0..lanes { all[k] = max(earlier[k] +% u32(k == 0), min(row[k], value)) }
  all
}
