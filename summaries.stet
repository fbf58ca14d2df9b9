// The summaries of a range, other than its sum.
//
// A value is a number or an integer. Blanks, booleans, strings and errors aren't values.

part of cells

// How many values there are, the NaN included, as an integer. Like COUNT, it skips errors.
pub simd fn count(range: [Cell]) -> Cell {
  claim result.as_integer() is some(total) and total == values_in(range)
  claim never allocates
  claim terminates

  integer_cell(range.count(cell => cell.is_value()))
}

// How many cells aren't blank, as an integer. Like COUNTA, it counts errors.
pub simd fn counta(range: [Cell]) -> Cell {
  claim result.as_integer() is some(total) and total == range.count(cell => not cell.is_blank())
  claim never allocates
  claim terminates

  integer_cell(range.count(cell => not cell.is_blank()))
}

inline fn Cell.is_value(self) -> Bool { @is_number() | @is_integer() }
