// The sum of a range of cells, at about the speed that memory can deliver them.

part of cells

// Adds up a range as a spreadsheet's SUM does: blanks, booleans and strings are skipped, and the
// first error is the answer.
//
// Integers are added exactly. If there's no number in the range and their total fits, the answer is
// that integer. Otherwise the numbers are added from first to last and the integers' total after
// them, which gives a number, or #NUM! in place of a NaN.
pub fn sum(range: [Cell]) -> Cell {
  claim is_sum_of(range, result)
  claim if range.any(cell => cell.is_error()) { result.is_error() }
  claim is_fit_to_show(result)
  claim result != Cell.from_number(-0.0)
  claim never allocates
  claim terminates

  proof numbers_alone_count(range, 0.0)
  prove every integers: F64 { is_running_total(sum_of_numbers(range, 0.0) + integers) }

  if range.size <= block_size { sum_short(range) } else { sum_long(range) }
}

// A single block needs no 128-bit total.
simd fn sum_short(range: [Cell]) -> Cell {
  require range.size <= block_size
  claim is_sum_of(range, result)

  block = sum_block(range, 0.0)
  if block.first_error is some(error) { return error }
  if not block.has_number and Integer.of(block.integers) is some(total) {
    return integer_cell(total)
  }

  number_result(block.numbers + F64(block.integers))
}

simd fn sum_long(range: [Cell]) -> Cell {
  claim is_sum_of(range, result)

  var numbers = 0.0, integers: i128 = 0, has_number = false
  for start in 0..range.size by block_size {
    invariant has_no_error(range, start)
    invariant integers == sum_of_integers(range[..start])
    invariant has_number == has_a_number(range[..start])
    invariant identical(numbers, sum_of_numbers(range[..start], 0.0))

    proof numbers_alone_count(range[..start], 0.0)
    proof block_adds_on(range, start, min(start + block_size, range.size))
    block = sum_block(range[start..min(start + block_size, range.size)], numbers)
    if block.first_error is some(error) { return error }

    numbers = block.numbers
    integers += block.integers
    has_number = has_number or block.has_number
  }

  if not has_number and min_integer <= integers <= max_integer {
    return integer_cell(Int(integers))
  }

  number_result(numbers + F64(integers))
}

fn number_result(number: F64) -> Cell {
  if number.is_nan() { Cell.from_error(:bad_number) } else { Cell.from_number(number) }
}
