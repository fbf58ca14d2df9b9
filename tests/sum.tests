import random
import ../cells { Cell, Value, max_integer, min_integer, sum }
import ./helpers { blank, boolean, error, integer, number, string }
import ./plain { edge_values, plain_sum }

test "booleans and strings are skipped" {
  expect sum([]) == integer(0)
  expect sum([boolean(true), string()]) == integer(0)
  expect sum([integer(2), boolean(true), string(), integer(-5)]) == integer(-3)
  expect sum([integer(2), string(), number(0.5)]) == number(2.5)
  expect sum([number(-0.0), string()]) == number(0.0)
}

test "blanks are skipped" {
  expect sum([blank()]) == integer(0)
  expect sum([blank(), boolean(true), string()]) == integer(0)
  expect sum([integer(4), blank(), number(2.5), boolean(true), string(), blank(), integer(-2)])
    == number(4.5)
}

test "infinities are summed, but a NaN is #NUM!" {
  infinity = number(F64.infinity())
  expect sum([infinity, integer(1)]) == infinity
  expect sum([infinity, infinity.negate()]) == error(:bad_number)
  expect sum([number(F64.nan())]) == error(:bad_number)
  expect sum([number(F64.nan()), error(:not_available)]) == error(:not_available)
}

test "numbers are added in order, so large ones that cancel don't overflow" {
  expect sum(List.filled_by(100, i => number(if i % 2 == 0 { 1e308 } else { -1e308 })))
    == number(0.0)
}

test "the integers' total is added after the numbers, wherever the integers are" {
  expect sum([integer(100), number(-100.0), number(0.1)]) == number(0.09999999999999432)
  expect integer(100).add(number(-100.0)).add(number(0.1)) == number(0.1)
}

test "a small number is lost where an integer cancels a number, but not where two numbers do" {
  rest: List<Cell> = [number(-999_999_999_999_999.0), number(0.05)]
  expect sum([integer(999_999_999_999_999)] + rest) == number(0.0)
  expect sum([number(999_999_999_999_999.0)] + rest) == number(0.05)
}

test "an integer total that's too wide becomes the nearest double" {
  expect sum([integer(max_integer - 1), integer(1)]) == integer(max_integer)
  expect sum([integer(min_integer + 1), integer(-1)]) == integer(min_integer)
  expect sum([integer(max_integer), integer(1)]) == number(1_125_899_906_842_624.0)
  expect sum([integer(min_integer), integer(-1)]) == number(-1_125_899_906_842_624.0)
}

test "integers are exact, even if their total passes 64 bits on the way" {
  highs = List.filled(20_000, integer(max_integer))
  lows = List.filled(20_000, integer(min_integer))
  expect sum(highs) == number(F64(i128(max_integer) * 20_000))
  expect sum(lows) == number(F64(i128(min_integer) * 20_000))
  expect sum(highs + [integer(3)] + lows) == integer(3)
}

test "one number or error is noticed in any lane, block or tail" {
  var range = List.filled(8199, integer(1))
  at = each(0, 1, 2, 3, 4, 4095, 4096, 8191, 8192, 8195, 8196, 8198)
  range[at] = number(0.0)
  expect sum(range) == number(8198.0)

  range[at] = error(:bad_reference)
  expect sum(range) == error(:bad_reference)

  range.push(error(:empty_intersection))
  expect sum(range) == error(:bad_reference)
}

fn expect_plain_sum(values: [Value]) {
  expect sum(values.map(value => Cell.pack(value))) == Cell.pack(plain_sum(values))
}

test "any range gives the plain version's sum, with its errors and without" (values: List<Value>) {
  expect_plain_sum(values)
  expect_plain_sum(values.filter(value => value is not :error(_)))
}

test "every pair of edge values gives the plain version's sum, in the lanes and in the tail" {
  for a in edge_values() {
    for b in edge_values() {
      expect_plain_sum([a, b])
      expect_plain_sum([a, :boolean(true), :string(1), b])
    }
  }
}

test "long mixed ranges give the plain version's sum, to the last bit" {
  size = each(4095, 4096, 4097, 12_291)
  var rng = random.new(size)
  expect_plain_sum(List.filled_by(size, _ => match rng.below(4) {
    0 => Value.number((rng.float() - 0.5) * 1e9)
    1 => Value.integer(rng.below(2_000_001) - 1_000_000)
    2 => Value.boolean(true)
    else => Value.string(9)
  }))
}

// Puts each edge value at each place in the column, one at a time.
fn expect_odd_cells_noticed(column: [Value]) {
  for at in 0..column.size {
    var values = copy column
    for odd in edge_values() {
      values[at] = odd
      expect_plain_sum(values)
    }
  }
}

test "an odd cell is noticed at any place among numbers or integers" {
  size = each(1, 2, 3, 4, 5, 6, 7, 8, 9, 13)
  are_numbers = each(true, false)
  column = List.filled_by(size, i => if are_numbers {
    Value.number(0.1 * F64(i + 1))
  } else {
    Value.integer(i * i - 5)
  })

  expect_plain_sum(column)
  expect_odd_cells_noticed(column)
}

test "an odd cell is noticed at any place among blanks, with integers or without" {
  size = each(4, 5, 8, 9, 13)
  spacing = each(2, 5, 100)
  column = List.filled_by(size, i => if i % spacing == 1 { Value.integer(i - 5) } else { :blank })
  expect_odd_cells_noticed(column)
}

test "any numbers alone, or integers alone, give the plain version's sum" (
  numbers: List<F64>,
  integers: List<cells.Integer>,
) {
  expect_plain_sum(numbers.map(x => Value.number(x)))
  expect_plain_sum(integers.map(n => Value.integer(n)))
}

test "negative zeros never sum to negative zero" {
  expect sum(List.filled(each(1, 4, 5, 4097), number(-0.0))) == number(0.0)
}

test "numbers, then integers, then mixed cells give the plain version's sum, wherever they meet" {
  numbers = List.filled_by(each(0..=9), i => Value.number(0.1 * F64(i)))
  integers = List.filled_by(each(0..=9), i => Value.integer(i * i - 5))
  mixed: List<Value> = [:string(1), :integer(7), :boolean(true), :integer(-2), :number(0.3)]
  for count in 0..=mixed.size { expect_plain_sum(numbers + integers + mixed[..count]) }
}
