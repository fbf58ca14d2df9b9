// What `sum`'s loops know about the cells that they've passed.

part of cells

spec fn BlockSum.describes(self, block: [Cell], numbers_before: F64) -> Bool {
  @first_error == first_error_in(block)
    and if @first_error is none {
      @integers == sum_of_integers(block)
        and @has_number == has_a_number(block)
        and identical(@numbers, sum_of_numbers(block, numbers_before))
    }
}

// Each cell before `at` has been counted once, and no other has. Each loop hands this on.
spec fn Totals.describes(
  self,
  block: [Cell],
  at: Int,
  numbers_before: F64,
  starts_with_numbers: Bool,
) -> Bool {
  has_no_error(block, at)
    and lanes_hold(@integers, sum_of_integers(block[..at]), at)
    and has_a_number(block[..at]) == (starts_with_numbers or any_is_set(@saw_number))
    and identical(@numbers, sum_of_numbers(block[..at], numbers_before))
}

spec fn has_no_error(range: [Cell], end: Int) -> Bool {
  0 <= end <= range.size and every i in 0..end { not range[i].is_error() }
}

// What the cell with these bits adds to the integers' total.
spec fn integer_in(bits: u64) -> Int {
  claim min_integer <= result <= max_integer

  if bits >= first_integer_bits { bits - zero_integer_bits } else { 0 }
}

spec fn integers_in(row: Row) -> Int {
  integer_in(row[0]) + integer_in(row[1]) + integer_in(row[2]) + integer_in(row[3])
}

spec fn sum_of_lanes(totals: Row) -> Int {
  Int.wrap(totals[0]) + Int.wrap(totals[1]) + Int.wrap(totals[2]) + Int.wrap(totals[3])
}

// After `count` cells, the lanes add up to `total`, and each has had only its share of the cells.
spec fn lanes_hold(totals: Row, total: Int, count: Int) -> Bool {
  sum_of_lanes(totals) == total and every k in 0..lanes {
    -count * max_integer <= lanes * Int.wrap(totals[k]) <= count * max_integer
  }
}

// Adding another integer to any lane can't wrap.
spec fn has_room(totals: Row) -> Bool {
  every k in 0..lanes { -(1 << 62) <= Int.wrap(totals[k]) <= 1 << 62 }
}

spec fn any_is_set(flags: Row) -> Bool {
  flags[0] != 0 or flags[1] != 0 or flags[2] != 0 or flags[3] != 0
}

spec fn has_number_lane(row: Row) -> Bool {
  row[0] <= last_number_bits
    or row[1] <= last_number_bits
    or row[2] <= last_number_bits
    or row[3] <= last_number_bits
}

spec fn bits_at(block: [Cell], at: Int) -> Row {
  require 0 <= at, at + lanes <= block.size

  [block[at].bits, block[at + 1].bits, block[at + 2].bits, block[at + 3].bits]
}

spec fn is_last_row(row: Row, block: [Cell], at: Int) -> Bool {
  start = block.size - lanes
  start >= 0 and every k in 0..lanes {
    row[k] == if start + k < at { zero_integer_bits } else { block[start + k].bits }
  }
}

// What the cell with these bits adds to the numbers' total.
spec fn number_in(bits: u64) -> F64 {
  if bits <= last_number_bits { F64.from_bits(bits) } else { 0.0 }
}

spec fn plus_numbers_in(total: F64, row: Row) -> F64 {
  total + number_in(row[0]) + number_in(row[1]) + number_in(row[2]) + number_in(row[3])
}

// The loops skip a cell by adding 0.0, which changes no total but -0.0. A total that starts as 0.0
// never becomes that.
spec fn is_running_total(total: F64) -> Bool { not identical(total, -0.0) }

proof fn total_keeps_running(total: F64, number: F64) {
  require is_running_total(total)
  claim is_running_total(total + number)
  claim identical(total + 0.0, total)
}

// A range never makes the total -0.0, and one with no number leaves it as it was.
proof fn numbers_alone_count(range: [Cell], start: F64) {
  require is_running_total(start)
  claim is_running_total(sum_of_numbers(range, start))
  claim has_a_number(range) or identical(sum_of_numbers(range, start), start)

  if range.last() is some(last) {
    before = range[..range.size - 1]
    numbers_alone_count(before, start)
    total_keeps_running(sum_of_numbers(before, start), last.as_number() else 0.0)
  }
}

// The next four lemmas say how the rules' totals grow by a cell, a row, the last row and a block.
proof fn cell_adds_on(range: [Cell], at: Int, start: F64) {
  require 0 <= at < range.size, is_running_total(start)
  claim is_running_total(sum_of_numbers(range[..at], start))
  claim identical(
    sum_of_numbers(range[..at + 1], start),
    sum_of_numbers(range[..at], start) + number_in(range[at].bits),
  )
  claim sum_of_integers(range[..at + 1])
    == sum_of_integers(range[..at]) + integer_in(range[at].bits)
  claim has_a_number(range[..at + 1])
    == (has_a_number(range[..at]) or range[at].bits <= last_number_bits)

  numbers_alone_count(range[..at], start)
}

proof fn row_adds_on(block: [Cell], at: Int, start: F64) {
  require 0 <= at, at + lanes <= block.size, is_running_total(start)
  claim is_running_total(sum_of_numbers(block[..at], start))
  claim identical(
    sum_of_numbers(block[..at + lanes], start),
    plus_numbers_in(sum_of_numbers(block[..at], start), bits_at(block, at)),
  )
  claim sum_of_integers(block[..at + lanes])
    == sum_of_integers(block[..at]) + integers_in(bits_at(block, at))
  claim has_a_number(block[..at + lanes])
    == (has_a_number(block[..at]) or has_number_lane(bits_at(block, at)))

  cell_adds_on(block, at, start)
  cell_adds_on(block, at + 1, start)
  cell_adds_on(block, at + 2, start)
  cell_adds_on(block, at + 3, start)
}

proof fn last_row_adds_on(block: [Cell], at: Int, row: Row, start: F64) {
  require 0 <= block.size - lanes <= at <= block.size, is_running_total(start)
  require is_last_row(row, block, at)
  claim sum_of_integers(block) == sum_of_integers(block[..at]) + integers_in(row)
  claim identical(
    sum_of_numbers(block, start),
    plus_numbers_in(sum_of_numbers(block[..at], start), row),
  )
  claim has_a_number(block) == (has_a_number(block[..at]) or has_number_lane(row))

  // Each of the row's four cells adds on in turn.
  cell_adds_on(block, block.size - 4, start)
  cell_adds_on(block, block.size - 3, start)
  cell_adds_on(block, block.size - 2, start)
  cell_adds_on(block, block.size - 1, start)
  numbers_alone_count(block[..at], start)
  total_keeps_running(sum_of_numbers(block[..at], start), 0.0)
}

proof fn block_adds_on(range: [Cell], start: Int, end: Int) {
  require 0 <= start <= end <= range.size
  claim sum_of_integers(range[..end])
    == sum_of_integers(range[..start]) + sum_of_integers(range[start..end])
  claim has_a_number(range[..end])
    == (has_a_number(range[..start]) or has_a_number(range[start..end]))
  claim identical(
    sum_of_numbers(range[..end], 0.0),
    sum_of_numbers(range[start..end], sum_of_numbers(range[..start], 0.0)),
  )
}
