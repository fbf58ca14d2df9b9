// The sum of a range of cells, at about the speed that memory can deliver them.

part of cells

// Adds up a range as a spreadsheet's SUM does: blanks, booleans and strings are skipped, and the
// first error is the answer.
//
// Integers are added exactly. If there's no number in the range and their total fits, the answer is
// that integer. Otherwise the numbers are added from first to last and the integers' total after
// them, which gives a number, or #NUM! in place of a NaN.
pub fn sum(range: [Cell]) -> Cell {
  claim is_sum_of(range, result)
  claim is_fit_to_show(result)
  claim result != Cell.from_number(-0.0)
  claim never allocates
  claim terminates

  // The numbers' total is never -0.0, and adding the integers' total can't make it that.
  proof numbers_alone_count(range, 0.0)
  prove every integers: F64 { is_running_total(sum_of_numbers(range, 0.0) + integers) }

  if range.size <= block_size { sum_short(range) } else { sum_long(range) }
}

// A single block needs no 128-bit total.
simd fn sum_short(range: [Cell]) -> Cell {
  require range.size <= block_size
  claim is_sum_of(range, result)

  block = sum_block(range, 0.0)
  if block.first_error is some(error) { return error }
  total_cell(block.has_number, block.integers, () => block.numbers + F64(block.integers))
}

simd fn sum_long(range: [Cell]) -> Cell {
  claim is_sum_of(range, result)

  var numbers = 0.0, integers: i128 = 0, has_number = false
  for start in 0..range.size by block_size {
    invariant has_no_error(range, start)
    invariant integers == sum_of_integers(range[..start])
    invariant has_number == has_a_number(range[..start])
    invariant identical(numbers, sum_of_numbers(range[..start], 0.0))

    proof numbers_alone_count(range[..start], 0.0)
    proof block_adds_on(range, start, min(start + block_size, range.size))
    block = sum_block(range[start..min(start + block_size, range.size)], numbers)
    if block.first_error is some(error) { return error }

    numbers = block.numbers
    integers += block.integers
    has_number = has_number or block.has_number
  }

  total_cell(has_number, integers, () => numbers + F64(integers))
}

// The sum of a range that has no error. `rounded_total` adds the integers' total to the numbers'.
// That's left to the caller, since converting from 128 bits would slow a short sum.
inline fn total_cell(has_number: Bool, integers: i128, rounded_total: fn() -> F64) -> Cell {
  if not has_number and Integer.of(integers) is some(exact) { return integer_cell(exact) }

  total = rounded_total()
  if total.is_nan() { Cell.from_error(:bad_number) } else { Cell.from_number(total) }
}
