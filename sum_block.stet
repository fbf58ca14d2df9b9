// The vector loops that sum one block of a range, a row of four cells at a time.
//
// Integers are totaled as u64s in two's complement, which is why `+%` is used. Thanks to
// block_size, the true total always fits in an Int.

part of cells

// This many integers below 2^50 add up to less than 2^62.
const block_size = 4096

// How many cells are in a row. Four was faster than eight.
const lanes = 4

// How many cells ahead to ask memory for. It reaches past the end of a short range on purpose,
// since the next subtotal is likely to be there.
const prefetch_distance = 1024

// The bits of neighboring cells.
type Row = [u64; lanes]

// If there's an error, the other fields mean nothing.
type BlockSum {
  numbers: F64,
  integers: Int = 0,
  has_number: Bool = false,
  first_error: Cell? = none,
}

// Sums a block, adding its numbers on to `numbers_before` from first to last.
//
// Most columns hold only numbers or only integers. So if the first row does, a loop for that kind
// is tried first, and gives up when it meets another.
inline fn sum_block(block: [Cell], numbers_before: F64) -> BlockSum {
  require block.size <= block_size

  if block.size < lanes { return sum_few(block, numbers_before) }

  if not add_as_numbers(0.0, block, 0).is_nan() {
    if sum_numbers(block, numbers_before) is some(numbers) {
      return BlockSum { numbers, has_number: true }
    }
  } else if block[0].bits & block[1].bits & block[2].bits & block[3].bits >= integer_tag {
    if sum_integers(block) is some(integers) {
      return BlockSum { numbers: numbers_before, integers }
    }
  }

  sum_mixed(block, numbers_before)
}

inline fn sum_few(block: [Cell], numbers_before: F64) -> BlockSum {
  var numbers = numbers_before, integers: u64 = 0, has_number = false
  for cell in block {
    if cell.is_error() { return BlockSum { numbers, first_error: cell } }
    numbers += number_or_zero(cell.bits)
    integers = integers +% integer_or_zero(cell.bits)
    has_number |= cell.is_number()
  }

  BlockSum { numbers, integers: Int.wrap(integers), has_number }
}

// Returns none if the total is a NaN, as it is if any cell isn't a number.
inline fn sum_numbers(block: [Cell], numbers_before: F64) -> F64? {
  require lanes <= block.size

  var total = numbers_before, at: Size = 0
  while at + lanes < block.size {
    block.prefetch(at + prefetch_distance)
    if not block[at].is_number() { return none }  // This only serves to give up early.
    total = add_as_numbers(total, block, at)
    at += lanes
  }

  for bits in last_row(block, at, filler: 0) { total += F64.from_bits(bits) }
  if total.is_nan() { none } else { total }
}

// This is written out, because four loads are quicker than taking a vector apart.
inline fn add_as_numbers(total: F64, block: [Cell], at: Size) -> F64 {
  require at + lanes <= block.size

  total
    + F64.from_bits(block[at].bits)
    + F64.from_bits(block[at + 1].bits)
    + F64.from_bits(block[at + 2].bits)
    + F64.from_bits(block[at + 3].bits)
}

// Returns none if any cell isn't an integer.
inline fn sum_integers(block: [Cell]) -> Int? {
  require lanes <= block.size

  var totals = [u64(0); lanes]
  other = visit_rows(
    block,
    bits => bits & integer_tag != integer_tag,
    row => {
      for k in 0..lanes { totals[k] = totals[k] +% (row[k] -% zero_integer_bits) }
    },
  )

  if other is none { integer_total(totals) } else { none }
}

// A branch on each cell's kind would often be mispredicted, so every cell adds to both totals, and
// adds zero to one that it doesn't belong in.
inline fn sum_mixed(block: [Cell], numbers_before: F64) -> BlockSum {
  require lanes <= block.size

  var numbers = numbers_before, integers = [u64(0); lanes], saw_number = [u64(0); lanes]
  first_error = visit_rows(
    block,
    bits => bits & tag_mask == error_tag,
    row => {
      var terms = [0.0; lanes]
      for k in 0..lanes {
        terms[k] = number_or_zero(row[k])
        integers[k] = integers[k] +% integer_or_zero(row[k])
        saw_number[k] |= bits_if(is_below(row[k], boolean_tag), u64.max_value())
      }

      for k in 0..lanes { numbers += terms[k] }
    },
  )

  has_number = first_lane(saw_number, bits => bits != 0) is not none
  BlockSum { numbers, integers: integer_total(integers), has_number, first_error }
}

// Visits a block's rows in order, up to the first that has a cell to stop at, and returns that
// cell.
inline fn visit_rows(block: [Cell], stops: fn(u64) -> Bool, visit: fn(Row)) -> Cell? {
  require lanes <= block.size

  var at: Size = 0
  while at + lanes < block.size {
    row = row_at(block, at)
    if first_lane(row, stops) is some(k) { return block[at + k] }
    visit(row)
    at += lanes
  }

  row = last_row(block, at, filler: zero_integer_bits)
  if first_lane(row, stops) is some(k) { return block[block.size - lanes + k] }
  visit(row)
  none
}

inline fn row_at(block: [Cell], at: Size) -> Row {
  require at + lanes <= block.size

  block.prefetch(at + prefetch_distance)
  var row = [u64(0); lanes]
  for k in 0..lanes { row[k] = block[at + k].bits }
  row
}

// The block's last four cells, with `filler` in place of those before `at`, which have been summed.
// That saves a loop over the leftover cells, whose end would be mispredicted.
inline fn last_row(block: [Cell], at: Size, filler: u64) -> Row {
  require lanes <= block.size

  start = block.size - lanes
  var row = row_at(block, start)
  for k in 0..lanes {
    row[k] = if k < at - start { filler } else { row[k] }
  }

  row
}

inline fn first_lane(row: Row, matches: fn(u64) -> Bool) -> Int? {
  var found: u32 = 0
  for k in 0..lanes {
    found |= if matches(row[k]) { u32(1) << k } else { 0 }
  }

  first = found.trailing_zeros()
  if first < lanes { first } else { none }
}

inline fn integer_total(totals: Row) -> Int {
  var total: u64 = 0
  for k in 0..lanes { total = total +% totals[k] }
  Int.wrap(total)
}

inline fn number_or_zero(bits: u64) -> F64 {
  F64.from_bits(bits_if(is_below(bits, boolean_tag), bits))
}

inline fn integer_or_zero(bits: u64) -> u64 {
  bits_if(is_below(integer_tag, bits), bits -% zero_integer_bits)
}

// This is `a < b` as a signed comparison, which is the only kind that AVX2 has.
inline fn is_below(a: u64, b: u64) -> Bool { Int.wrap(a ^ (1 << 63)) < Int.wrap(b ^ (1 << 63)) }
