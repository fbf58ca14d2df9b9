// The sum of a range of cells, at about the speed that memory can deliver them.

part of cells

// This many integers below 2^50 add up to less than 2^62, so a block's total fits in an Int.
const block_size = 4096

// How many cells have their kinds checked at once. Four was faster than eight.
const lanes = 4

// How many cells ahead to ask memory for. Without it, a long range takes nearly twice as long.
const prefetch_distance = 512

// Adds up a range as a spreadsheet's SUM does: booleans and strings are skipped, and the first
// error is the answer.
//
// Integers are added exactly. If there's no number in the range and their total fits, the answer is
// that integer. Otherwise the numbers are added from first to last and the integers' total after
// them, which gives a number, or #NUM! in place of a NaN.
pub fn sum(range: [Cell]) -> Cell {
  tested claim if range.first_where(cell => cell.is_error()) is some(first) { result == first }

  var numbers = 0.0, integers: i128 = 0, has_number = false
  for start in 0..range.size by block_size {
    block = sum_block(range[start..], min(block_size, range.size - start), numbers)
    if block.first_error is some(error) { return error }

    numbers = block.numbers
    integers += block.integers
    has_number = has_number or block.has_number
  }

  if not has_number and min_integer <= integers <= max_integer {
    return integer_cell(Int(integers))
  }

  number_result(numbers + F64(integers))
}

type BlockSum { numbers: F64, integers: Int, has_number: Bool, first_error: Cell? }

// Sums the first `count` cells of `rest`, adding their numbers on to `numbers_before`. The later
// cells are only prefetched.
//
// A branch on each cell's kind would often be mispredicted, so every cell adds to both totals, and
// adds zero to one that it doesn't belong in. The doubles share a single total, so that the answer
// doesn't depend on where the skipped cells lie. The integers can't wrap, thanks to block_size, and
// `+%` only keeps overflow guards out of the vector loop.
simd fn sum_block(rest: [Cell], count: Size, numbers_before: F64) -> BlockSum {
  require count <= block_size, count <= rest.size

  var numbers = numbers_before, row = [0.0; lanes], integers = [0; lanes]
  var saw_number = [u64(0); lanes], saw_error = [u64(0); lanes], at: Size = 0
  while at + lanes <= count {
    rest.prefetch(at + prefetch_distance)
    for k in 0..lanes {
      cell = rest[at + k]
      row[k] = cell.as_number() else 0.0
      integers[k] = integers[k] +% (cell.as_integer() else 0)
      saw_number[k] |= u64(cell.is_number())
      saw_error[k] |= u64(cell.is_error())
    }

    for k in 0..lanes { numbers += row[k] }
    at += lanes
  }

  var block = BlockSum { numbers, integers: 0, has_number: false, first_error: none }
  var has_error = false
  for k in 0..lanes {
    block.integers = block.integers +% integers[k]
    block.has_number |= saw_number[k] != 0
    has_error |= saw_error[k] != 0
  }

  for cell in rest[at..count] {
    block.numbers += cell.as_number() else 0.0
    block.integers = block.integers +% (cell.as_integer() else 0)
    block.has_number |= cell.is_number()
    has_error |= cell.is_error()
  }

  // Errors are rare, and one ends the sum, so it's cheaper to go back for it.
  if has_error {
    block.first_error = rest[..count].first_where(cell => cell.is_error())
  }

  block
}
