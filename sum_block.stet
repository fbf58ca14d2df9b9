// The vector loops that sum one block of a range, a row of four cells at a time.
//
// Integers are totaled as u64s in two's complement, which is why `+%` is used. Thanks to
// block_size, the true total always fits in an Int, as `lanes_hold` in proofs/sum.stet says.

part of cells

// This many integers below 2^50 add up to less than 2^62.
const block_size = 4096

// How many cells are in a row. Four was faster than eight.
const lanes = 4

// How many cells ahead to ask memory for. It reaches past the end of a short range on purpose,
// since the next subtotal is likely to be there.
const prefetch_distance = 1024

// The bits of neighboring cells.
type Row = [u64; lanes]

// If there's an error, the other fields mean nothing.
type BlockSum {
  numbers: F64 = 0.0,
  integers: Int = 0,
  has_number: Bool = false,
  first_error: Cell? = none,
}

// Sums a block, adding its numbers on to `numbers_before` from first to last.
//
// Most columns hold only numbers or only integers, so a quicker loop for each of those goes first.
// Each loop starts where the one before it met a row that it couldn't handle. The loop for integers
// handles blanks too, but the one for numbers doesn't, since that would slow it by a fifth.
inline fn sum_block(block: [Cell], numbers_before: F64) -> BlockSum {
  require block.size <= block_size
  proved require is_running_total(numbers_before)
  claim result.describes(block, numbers_before)

  if block.size < lanes { return sum_few(block, numbers_before) }

  var totals = Totals { numbers: numbers_before }, at: Size = 0
  while at + lanes < block.size {
    // So far there have been only numbers, which leaves nothing for the other totals.
    invariant has_no_error(block, at) and sum_of_integers(block[..at]) == 0

    // Each of them has been added once.
    invariant identical(totals.numbers, sum_of_numbers(block[..at], numbers_before))

    numbers = add_as_numbers(totals.numbers, block, at)
    if numbers.is_nan() { break }
    totals.numbers = numbers
    at += lanes
  }

  starts_with_numbers = at > 0
  while at + lanes < block.size {
    invariant totals.describes(block, at, numbers_before, starts_with_numbers)

    proof row_adds_on(block, at, numbers_before)
    row = row_at(block, at)
    if first_lane(row, lane_is_below_blank) is not none { break }
    totals.add_integers(row)
    at += lanes
  }

  while at + lanes < block.size {
    invariant totals.describes(block, at, numbers_before, starts_with_numbers)

    proof row_adds_on(block, at, numbers_before)
    row = row_at(block, at)
    if error_lane(row) is some(k) { return BlockSum { first_error: block[at + k] } }
    totals.add_mixed(row)
    at += lanes
  }

  row = last_row(block, at)
  if error_lane(row) is some(k) {
    return BlockSum { first_error: block[block.size - lanes + k] }
  }

  proof last_row_adds_on(block, at, row, numbers_before)
  totals.add_mixed(row)

  saw_number = first_lane(totals.saw_number, bits => bits != 0) is not none
  BlockSum {
    numbers: totals.numbers,
    integers: integer_total(totals.integers),
    has_number: starts_with_numbers | saw_number,
  }
}

// Sums a block that's shorter than a row.
inline fn sum_few(block: [Cell], numbers_before: F64) -> BlockSum {
  proved require block.size < lanes
  proved require is_running_total(numbers_before)
  claim result.describes(block, numbers_before)

  var numbers = numbers_before, integers: u64 = 0, has_number = false
  for at, cell in block {
    proof cell_adds_on(block, at, numbers_before)
    if cell.is_error() { return BlockSum { first_error: cell } }
    numbers += F64.from_bits(bits_if(cell.is_number(), cell.bits))
    integers = integers +% bits_if(cell.is_integer(), cell.bits -% zero_integer_bits)
    has_number |= cell.is_number()
  }

  BlockSum { numbers, integers: Int.wrap(integers), has_number }
}

// The doubles share a single total, so that the answer doesn't depend on where the skipped cells
// lie.
type Totals { numbers: F64, integers: Row = [0; lanes], saw_number: Row = [0; lanes] }

// Adds a row that has only integers and blanks.
inline fn Totals.add_integers(edit self, row: Row) {
  proved require every k in 0..lanes { row[k] == blank_bits or row[k] >= first_integer_bits }
  proved require has_room(@integers)
  claim every k in 0..lanes {
    Int.wrap(@integers[k]) == Int.wrap(old @integers[k]) + integer_in(row[k])
  }

  for k in 0..lanes {
    @integers[k] = @integers[k] +% (blank_to_zero(row[k]) -% zero_integer_bits)
  }
}

// A branch on each cell's kind would often be mispredicted, so every cell adds to both totals, and
// adds zero to one that it doesn't belong in.
inline fn Totals.add_mixed(edit self, row: Row) {
  proved require has_room(@integers)
  claim every k in 0..lanes {
    Int.wrap(@integers[k]) == Int.wrap(old @integers[k]) + integer_in(row[k])
  }

  claim any_is_set(@saw_number) == (any_is_set(old @saw_number) or has_number_lane(row))
  claim identical(@numbers, plus_numbers_in(old @numbers, row))

  var numbers = [0.0; lanes]
  for k in 0..lanes {
    is_number = lane_is_number(row[k])
    is_integer = lane_is_integer(row[k])
    numbers[k] = F64.from_bits(bits_if(is_number, row[k]))
    @integers[k] = @integers[k] +% bits_if(is_integer, row[k] -% zero_integer_bits)
    @saw_number[k] |= bits_if(is_number, u64.max_value())
  }

  for k in 0..lanes { @numbers += numbers[k] }
}

// Gives a NaN if a cell in the row isn't a number. It's written out, because four loads are quicker
// than taking a vector apart.
inline fn add_as_numbers(total: F64, block: [Cell], at: Size) -> F64 {
  require at + lanes <= block.size
  claim result.is_nan() or every i in at..at + lanes { block[i].is_number() }
  claim result.is_nan() or identical(result, plus_numbers_in(total, bits_at(block, at)))

  block.prefetch(at + prefetch_distance)
  total
    + F64.from_bits(block[at].bits)
    + F64.from_bits(block[at + 1].bits)
    + F64.from_bits(block[at + 2].bits)
    + F64.from_bits(block[at + 3].bits)
}

inline fn row_at(block: [Cell], at: Size) -> Row {
  require at + lanes <= block.size
  claim every k in 0..lanes { result[k] == block[at + k].bits }

  block.prefetch(at + prefetch_distance)
  var row = [u64(0); lanes]
  for k in 0..lanes { row[k] = block[at + k].bits }
  row
}

// The block's last four cells, with the integer 0 in place of those before `at`, which have been
// summed. That saves a loop over the leftover cells, whose end would be mispredicted.
inline fn last_row(block: [Cell], at: Size) -> Row {
  require lanes <= block.size
  claim is_last_row(result, block, at)

  start = block.size - lanes
  var row = row_at(block, start)
  for k in 0..lanes {
    row[k] = if k < at - start { zero_integer_bits } else { row[k] }
  }

  row
}

inline fn error_lane(row: Row) -> Int? { first_lane(row, lane_is_error) }

inline fn first_lane(row: Row, matches: fn(u64) -> Bool) -> Int? {
  claim if result is some(first) { 0 <= first < lanes and matches(row[first]) }
  claim every k in 0..(result else lanes) { not matches(row[k]) }

  var found: u32 = 0
  for k in 0..lanes {
    found |= if matches(row[k]) { u32(1) << k } else { 0 }
  }

  first = found.trailing_zeros()
  if first < lanes { first } else { none }
}

inline fn integer_total(totals: Row) -> Int {
  claim if Int.min_value() <= sum_of_lanes(totals) <= Int.max_value() {
    result == sum_of_lanes(totals)
  }

  var total: u64 = 0
  for k in 0..lanes { total = total +% totals[k] }
  Int.wrap(total)
}
